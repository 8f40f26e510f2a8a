import ./picture

fn scaled(color: Color, by: F32) -> Color {
  texel = of_color(color)
  (r, g, b) = (red(texel), green(texel), blue(texel))
  to_color(of_light(r * r * by, g * g * by, b * b * by))
}

test "every value of every channel survives in a texel, with far more error than the filter makes" {
  for value in 0..256 {
    color = picture.rgb(u8(value), u8(255 - value), u8((value + 100) % 256))
    for error in [F32(0.9995), 1.0, 1.0005] { expect scaled(color, error) == color }
  }
}

test "a quarter of white's light is sRGB's 137, and not 64" {
  expect scaled(0xffffff, 0.25) == 0x898989
}

test "light beyond white doesn't spill into the next channel" {
  expect scaled(0x00ff00, 9.0) == 0x00ff00
  expect scaled(0x0000ff, 9.0) == 0x0000ff
}

test "a vector of colors has the light of their texels" {
  for value in 0..256 {
    var colors = [Color(0); lanes]
    colors[value % lanes] = picture.rgb(u8(value), u8(255 - value), u8((value + 100) % 256))
    expect colors_of(light_of(colors), [1.0; 3]) == colors
    for channel, light in light_of(colors) {
      root = (of_color(colors[value % lanes]) >> (20 - 10 * channel)) & max_root
      expect light[value % lanes] == F32(root * root)
    }
  }
}
