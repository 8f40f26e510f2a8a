import cpu/simd512
import ./problem { Problem }
import ./texel { Texel }

// An sRGB color, written as 0xRRGGBB.
pub type Color = u32 where it <= 0xff_ffff

// The filter finds a texel by a 32-bit index, and this is the largest power of two for which a
// whole ladder can be indexed that way.
pub const max_side = 32_768

// How many rows one thread halves at a time.
const band_rows = 8

// How many pixels one thread converts to or from bytes at a time.
const batch_pixels = 16_384

// A picture's width or height, in pixels.
pub type Side = Int where 1 <= it <= max_side

// The pixels go row by row from the top left.
pub data Picture { width: Side, height: Side, pixels: List<Color> }
  where pixels.size == width * height

pub fn rgb(red: u8, green: u8, blue: u8) -> Color {
  (u32(red) << 16) | (u32(green) << 8) | u32(blue)
}

// Returns a color's red, green and blue.
pub fn channels(color: Color) -> [u8; 3] { [u8(color >> 16), u8.wrap(color >> 8), u8.wrap(color)] }

pub fn Picture.filled(width: Side, height: Side, color: Color) -> Picture {
  Picture { width, height, pixels: List.filled(width * height, color) }
}

// Makes a picture by asking for the color at each x and y.
pub fn Picture.filled_by(width: Side, height: Side, color_at: fn(Int, Int) -> Color) -> Picture {
  Picture {
    width,
    height,
    pixels: List.filled_by(width * height, i => color_at(i % width, i / width)),
  }
}

// Reads three bytes for each pixel, as image decoders give them.
pub fn Picture.from_rgb(width: Int, height: Int, bytes: [u8]) -> Picture fails Problem {
  claim succeeds
    == (1 <= width <= max_side and 1 <= height <= max_side and bytes.size == 3 * width * height)

  if not (1 <= width <= max_side and 1 <= height <= max_side) {
    fail :bad_picture_size(width, height)
  }

  count = width * height
  if bytes.size != 3 * count { fail :wrong_byte_count(3 * count, bytes.size) }
  var pixels = List<Color>.filled(count, 0)
  pixels.parallel_chunks(batch_pixels, (start, edit batch) => {
    read_rgb(bytes[3 * start..3 * (start + batch.size)], edit batch)
  })

  Picture { width, height, pixels }
}

simd fn read_rgb(bytes: [u8], edit colors: [Color]) {
  require bytes.size == 3 * colors.size

  simd512.enable()
  for i in 0..colors.size {
    colors[i] = rgb(bytes[3 * i], bytes[3 * i + 1], bytes[3 * i + 2])
  }
}

// Returns three bytes for each pixel, as image encoders take them.
pub fn Picture.to_rgb(self) -> List<u8> {
  var bytes = List<u8>.filled(3 * @pixels.size, 0)
  bytes.parallel_chunks(3 * batch_pixels, (start, edit batch) => {
    write_rgb(@pixels[start / 3..(start + batch.size) / 3], edit batch)
  })

  bytes
}

simd fn write_rgb(colors: [Color], edit bytes: [u8]) {
  require bytes.size == 3 * colors.size

  simd512.enable()
  for i, color in colors {
    [red, green, blue] = channels(color)
    bytes[3 * i] = red
    bytes[3 * i + 1] = green
    bytes[3 * i + 2] = blue
  }
}

pub fn Picture.at(self, x: Int, y: Int) -> Color {
  require 0 <= x < @width, 0 <= y < @height

  @pixels[y * @width + x]
}

// For smooth outlines and seams, make the View twice as wide and high as you want, and show this.
// An odd side is rounded up.
//
// Each pixel blends the light of four by four, weighted 1, 3, 3, 1 each way as in a swatch's
// ladder. A plain mean of two by two would bring back the shimmer that the filter took out.
pub fn Picture.halved(self) -> Picture {
  var small = Picture.filled(@width.ceil_div(2), @height.ceil_div(2), 0)
  width = small.width
  small.pixels.parallel_chunks(band_rows * width, (start, edit band) => {
    top = 2 * (start / width)
    rows = List.filled_by(2 * (band.size / width) + 2, i => @padded_row(top - 1 + i))
    for y in 0..band.size / width {
      texel.to_colors(blend_rows(rows[2 * y..2 * y + 4], width), edit band.chunk(y, width))
    }
  })

  small
}

// A row as texels, with one more on its left and two on its right. Beyond the picture, its edge
// carries on.
fn Picture.padded_row(self, y: Int) -> List<Texel> {
  colors = @pixels.chunk(y.clamp(0, @height - 1), @width)
  var row = List.filled(@width + 3, texel.of_color(colors[@width - 1]))
  texel.of_colors(colors, edit row[1..=@width])
  row[0] = row[1]
  row
}

// Blends four padded rows into `width` texels.
simd fn blend_rows(rows: [List<Texel>], width: Side) -> List<Texel> {
  n = 2 * width + 2
  (a, b, c, d) = (rows[0][..n], rows[1][..n], rows[2][..n], rows[3][..n])
  var red = List.filled(n, F32(0)), green = copy red, blue = copy red
  for x in 0..n {
    column = [a[x], b[x], c[x], d[x]]
    red[x] = blend_down(column, texel.red)
    green[x] = blend_down(column, texel.green)
    blue[x] = blend_down(column, texel.blue)
  }

  var row = List<Texel>.filled(width, 0)
  for x in 0..width {
    row[x] = texel.of_light(
      blend_across(red, 2 * x),
      blend_across(green, 2 * x),
      blend_across(blue, 2 * x),
    )
  }

  row
}

inline fn blend_down(column: [Texel; 4], root: fn(Texel) -> F32) -> F32 {
  (a, b, c, d) = (root(column[0]), root(column[1]), root(column[2]), root(column[3]))
  (a * a + d * d + 3.0 * (b * b + c * c)) / 8.0
}

inline fn blend_across(light: [F32], at: Int) -> F32 {
  (light[at] + light[at + 3] + 3.0 * (light[at + 1] + light[at + 2])) / 8.0
}
