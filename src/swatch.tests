import ./picture
import ./inputs
import ./measures { steps_apart }
import ./slow

// Up to three bands of rows.
type SmallSide = Int where 1 <= it <= 40

// The border is at -1, and at the level's width or height.
fn Swatch.texel_at(self, level: Level, x: Int, y: Int) -> Texel {
  stride = side_at(@width, level) + 2
  @texels[@starts[level] + (y + 1) * stride + x + 1]
}

fn Swatch.color_at(self, level: Level, x: Int, y: Int) -> Color {
  texel.to_color(@texel_at(level, x, y))
}

test "each level and its border match the slow ladder" (
  width: SmallSide,
  height: SmallSide,
  seed: u32,
) {
  repeat = inputs.noise(width, height, seed)
  swatch = Swatch.new(repeat, 50.0)
  rungs = slow.ladder(repeat)
  expect swatch.top == rungs.size - 1
  for level, rung in rungs {
    for y in -1..=rung.height {
      for x in -1..=rung.width {
        expect steps_apart(swatch.color_at(level, x, y), rung.at(x, y)) < 1.0
      }
    }
  }
}

// The texel below a level, with every rounding that the vector code has.
fn Swatch.scalar_below(self, level: Level, x: Int, y: Int) -> Texel {
  (width, height) = (side_at(@width, level), side_at(@height, level))
  light = [texel.red, texel.green, texel.blue].map(root_of => {
    var sum = F32(0)
    for i, across in tent(x, width) {
      var column = F32(0)
      for j, down in tent(y, height) {
        root = root_of(
          @texel_at(level, (2 * x - 1 + i).floor_mod(width), (2 * y - 1 + j).floor_mod(height))
        )
        column += root * root * down
      }

      sum += column * across
    }

    sum
  })

  texel.of_light(light[0], light[1], light[2])
}

// Up to three vectors of the second level.
type SmallWidth = Int where 1 <= it <= 80

test "each texel is exactly what the scalar version gives" (
  width: SmallWidth,
  height: SmallSide,
  seed: u32,
  has_weave: Bool,
) {
  repeat = inputs.design(width, height, seed, has_weave)
  (swatch, woven) = (Swatch.new(repeat, 50.0), slow.woven_cells(repeat))
  for level in 0..=swatch.top {
    for y in 0..side_at(height, level) {
      for x in 0..side_at(width, level) {
        expected = if level == 0 {
          texel.of_color(repeat.at(x, y)) | (if woven.has((x, y)) { texel.woven } else { 0 })
        } else {
          swatch.scalar_below(level - 1, x, y)
        }

        expect swatch.texel_at(level, x, y) == expected
      }
    }
  }
}

// The root of a level's mean light, in each channel.
fn Swatch.mean_roots(self, level: Level) -> List<F64> {
  (width, height) = (side_at(@width, level), side_at(@height, level))
  texels = List.filled_by(width * height, i => @texel_at(level, i % width, i / width))
  [20, 10, 0].map(shift => {
    lights = texels.map(found => F64((found >> shift) & texel.max_root).powi(2))
    (lights.sum() / F64(lights.size)).sqrt()
  })
}

test "every level has the mean light of the one above, apart from rounding to whole roots" (
  width: SmallWidth,
  height: SmallSide,
  seed: u32,
) {
  swatch = Swatch.new(inputs.noise(width, height, seed), 50.0)
  for level in 1..=swatch.top {
    above = swatch.mean_roots(level - 1)
    for channel, root in swatch.mean_roots(level) { expect (root - above[channel]).abs() < 0.501 }
  }
}

test "a plain swatch is the same on every level" (
  width: SmallSide,
  height: SmallSide,
  color: Color,
) {
  swatch = Swatch.new(Picture.filled(width, height, color), 50.0)
  expect swatch.texels.all(found => texel.to_color(found) == color)
}

test "the longest swatch fills every level" {
  swatch = Swatch.new(Picture.filled(picture.max_side, 1, 0x8a2b01), 50.0)
  expect swatch.top == max_levels - 1
  expect swatch.color_at(swatch.top, 0, 0) == 0x8a2b01
}

test "a swatch has to have a real width" {
  width_mm = each(F32(0), -1.0, F32.infinity(), F32.nan())
  expect Swatch.new(Picture.filled(1, 1, 0), width_mm) fails :bad_repeat_width
}
