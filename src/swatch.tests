import ./picture
import ./plain

// Up to three bands of rows.
type SmallSide = Int where 1 <= it <= 40

// The border is at -1, and at the level's width or height.
fn Swatch.color_at(self, level: Level, x: Int, y: Int) -> Color {
  stride = side_at(@width, level) + 2
  texel.to_color(@texels[@starts[level] + (y + 1) * stride + x + 1])
}

test "each level and its border match the plain ladder" (
  width: SmallSide,
  height: SmallSide,
  seed: u32,
) {
  repeat = plain.noise(width, height, seed)
  swatch = Swatch.new(repeat, 50.0)
  rungs = plain.ladder(repeat)
  expect swatch.top == rungs.size - 1
  for level, rung in rungs {
    for y in -1..=rung.height {
      for x in -1..=rung.width {
        expect plain.steps_apart(swatch.color_at(level, x, y), rung.at(x, y)) < 1.0
      }
    }
  }
}

test "a plain swatch is the same on every level" (
  width: SmallSide,
  height: SmallSide,
  color: Color,
) {
  swatch = Swatch.new(Picture.filled(width, height, color), 50.0)
  expect swatch.texels.all(found => texel.to_color(found) == color)
}

test "the longest swatch fills every level" {
  swatch = Swatch.new(Picture.filled(picture.max_side, 1, 0x8a2b01), 50.0)
  expect swatch.top == max_levels - 1
  expect swatch.color_at(swatch.top, 0, 0) == 0x8a2b01
}

test "a swatch has to have a real width" {
  width_mm = each(F32(0), -1.0, F32.infinity(), F32.nan())
  expect Swatch.new(Picture.filled(1, 1, 0), width_mm) fails :bad_repeat_width
}
