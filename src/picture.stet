import ./problem { Problem }
import ./texel { Texel }

// An sRGB color, written as 0xRRGGBB.
pub type Color = u32 where it <= 0xff_ffff

// The filter finds a texel by a 32-bit index, and this is the largest power of two for which a
// whole ladder can be indexed that way.
pub const max_side = 32_768

// A picture's width or height, in pixels.
pub type Side = Int where 1 <= it <= max_side

// The pixels go row by row from the top left.
pub data Picture { width: Side, height: Side, pixels: List<Color> }
  where pixels.size == width * height

pub fn rgb(red: u8, green: u8, blue: u8) -> Color {
  (u32(red) << 16) | (u32(green) << 8) | u32(blue)
}

// Returns a color's red, green and blue.
pub fn channels(color: Color) -> [u8; 3] { [u8(color >> 16), u8.wrap(color >> 8), u8.wrap(color)] }

pub fn Picture.filled(width: Side, height: Side, color: Color) -> Picture {
  Picture { width, height, pixels: List.filled(width * height, color) }
}

// Makes a picture by asking for the color at each x and y.
pub fn Picture.filled_by(width: Side, height: Side, color_at: fn(Int, Int) -> Color) -> Picture {
  Picture {
    width,
    height,
    pixels: List.filled_by(width * height, i => color_at(i % width, i / width)),
  }
}

// Reads three bytes for each pixel, as image decoders give them.
pub fn Picture.from_rgb(width: Int, height: Int, bytes: [u8]) -> Picture fails Problem {
  claim succeeds
    == (1 <= width <= max_side and 1 <= height <= max_side and bytes.size == 3 * width * height)

  if not (1 <= width <= max_side and 1 <= height <= max_side) {
    fail :bad_picture_size(width, height)
  }

  count = width * height
  if bytes.size != 3 * count { fail :wrong_byte_count(3 * count, bytes.size) }
  pixels = List.filled_by(count, i => rgb(bytes[3 * i], bytes[3 * i + 1], bytes[3 * i + 2]))
  Picture { width, height, pixels }
}

// Returns three bytes for each pixel, as image encoders take them.
pub fn Picture.to_rgb(self) -> List<u8> {
  var bytes = List<u8>()
  for color in @pixels { bytes.extend(channels(color)) }
  bytes
}

pub fn Picture.at(self, x: Int, y: Int) -> Color {
  require 0 <= x < @width, 0 <= y < @height

  @pixels[y * @width + x]
}

// Averages the light of each two by two pixels. For smooth outlines and seams, make the View twice
// as wide and high as you want, and show this. An odd last row or column is averaged with itself.
pub fn Picture.halved(self) -> Picture {
  var small = Picture.filled(@width.ceil_div(2), @height.ceil_div(2), 0)
  width = small.width
  small.pixels.parallel_chunks(width, (start, edit row) => {
    y = 2 * (start / width)
    upper = @even_row(y)
    lower = @even_row(min(y + 1, @height - 1))
    texel.to_colors(means(upper, lower), edit row)
  })

  small
}

// A row as texels, with its last one repeated if their number is odd.
fn Picture.even_row(self, y: Int) -> List<Texel> {
  var row = List<Texel>.filled(@width.round_up(2), 0)
  texel.of_colors(@pixels.chunk(y, @width), edit row[..@width])
  row[row.size - 1] = row[@width - 1]
  row
}

simd fn means(upper: [Texel], lower: [Texel]) -> List<Texel> {
  require upper.size == lower.size

  var row = List<Texel>.filled(upper.size / 2, 0)
  for x in 0..upper.size / 2 {
    four = [upper[2 * x], upper[2 * x + 1], lower[2 * x], lower[2 * x + 1]]
    row[x] = texel.of_light(
      mean_square(four, texel.red),
      mean_square(four, texel.green),
      mean_square(four, texel.blue),
    )
  }

  row
}

inline fn mean_square(four: [Texel; 4], root: fn(Texel) -> F32) -> F32 {
  (a, b, c, d) = (root(four[0]), root(four[1]), root(four[2]), root(four[3]))
  (a * a + b * b + c * c + d * d) / 4.0
}
