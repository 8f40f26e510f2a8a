import random
import ./inputs

// Up to five spans, and three bands of rows.
type SmallWidth = Int where 1 <= it <= 160
type SmallHeight = Int where 1 <= it <= 70

// One pixel at a time, with every rounding that the vector code has.
fn scalar_halved(picture: Picture) -> Picture {
  Picture.filled_by(picture.width.ceil_div(2), picture.height.ceil_div(2), (x, y) => {
    light = [texel.red, texel.green, texel.blue].map(root => {
      [a, b, c, d] = List.filled_by(4, i => scalar_column(picture, 2 * x - 1 + i, y, root))
        else panic("there are four")
      (a + d + 3.0 * (b + c)) / 8.0
    })

    texel.to_color(texel.of_light(light[0], light[1], light[2]))
  })
}

fn scalar_column(picture: Picture, x: Int, y: Int, root: fn(texel.Texel) -> F32) -> F32 {
  var light = F32(0)
  for tap, weight in [F32(1), 3.0, 3.0, 1.0] {
    color =
      picture.at(x.clamp(0, picture.width - 1), (2 * y - 1 + tap).clamp(0, picture.height - 1))
    light += weight * root(texel.of_color(color)) * root(texel.of_color(color))
  }

  light / 8.0
}

test "noise is halved exactly as the scalar version does it" (
  width: SmallWidth,
  height: SmallHeight,
  seed: u32,
) {
  picture = inputs.noise(width, height, seed)
  expect picture.halved() == scalar_halved(picture)
}

test "a backdrop with edges and specks is halved exactly as the scalar version does it" (
  width: SmallWidth,
  height: SmallHeight,
  seed: u32,
) {
  var rng = random.new(seed)
  (edge_x, edge_y) = (rng.below(width), rng.below(height))
  picture = Picture.filled_by(width, height, (x, y) => {
    if rng.below(500) == 0 { return 0xff8000 }
    if (x < edge_x) == (y < edge_y) { 0x0080ff } else { 0xe4e0da }
  })

  expect picture.halved() == scalar_halved(picture)
}

test "the widest and the tallest pictures are halved exactly as the scalar version does it" {
  (width, height) = each((32_768, 3), (3, 32_768))
  picture = inputs.noise(width, height, 1)
  expect picture.halved() == scalar_halved(picture)
}
