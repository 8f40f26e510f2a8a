import cpu/simd512
import ./halving
import ./problem { Problem }

// An sRGB color, written as 0xRRGGBB.
pub type Color = u32 where it <= 0xff_ffff

// The filter finds a texel by a 32-bit index, and this is the largest power of two for which a
// whole ladder can be indexed that way.
pub const max_side = 32_768

// How many rows one thread halves at a time.
const band_rows = 16

// How many pixels one thread converts to or from bytes at a time.
const batch_pixels = 16_384

// A picture's width or height, in pixels.
pub type Side = Int where 1 <= it <= max_side

// The pixels go row by row from the top left.
pub data Picture { width: Side, height: Side, pixels: List<Color> }
  where pixels.size == width * height

pub fn rgb(red: u8, green: u8, blue: u8) -> Color {
  (u32(red) << 16) | (u32(green) << 8) | u32(blue)
}

// Returns a color's red, green and blue.
pub fn channels(color: Color) -> [u8; 3] { [u8(color >> 16), u8.wrap(color >> 8), u8.wrap(color)] }

pub fn Picture.filled(width: Side, height: Side, color: Color) -> Picture {
  claim never panics

  Picture { width, height, pixels: List.filled(width * height, color) }
}

// Makes a picture by asking for the color at each x and y.
pub fn Picture.filled_by(width: Side, height: Side, color_at: fn(Int, Int) -> Color) -> Picture {
  Picture {
    width,
    height,
    pixels: List.filled_by(width * height, i => color_at(i % width, i / width)),
  }
}

// Reads three bytes for each pixel, as image decoders give them.
pub fn Picture.from_rgb(width: Int, height: Int, bytes: [u8]) -> Picture fails Problem {
  claim never panics
  claim succeeds
    == (1 <= width <= max_side and 1 <= height <= max_side and bytes.size == 3 * width * height)

  if not (1 <= width <= max_side and 1 <= height <= max_side) {
    fail :bad_picture_size(width, height)
  }

  count = width * height
  if bytes.size != 3 * count { fail :wrong_byte_count(3 * count, bytes.size) }
  var pixels = List<Color>.filled(count, 0)
  pixels.parallel_chunks(batch_pixels, (start, edit batch) => {
    read_rgb(bytes[3 * start..3 * (start + batch.size)], edit batch)
  })

  Picture { width, height, pixels }
}

simd fn read_rgb(bytes: [u8], edit colors: [Color]) {
  require bytes.size == 3 * colors.size

  simd512.enable()
  for i in 0..colors.size {
    colors[i] = rgb(bytes[3 * i], bytes[3 * i + 1], bytes[3 * i + 2])
  }
}

// Returns three bytes for each pixel, as image encoders take them.
pub fn Picture.to_rgb(self) -> List<u8> {
  claim never panics

  var bytes = List<u8>.filled(3 * @pixels.size, 0)
  bytes.parallel_chunks(3 * batch_pixels, (start, edit batch) => {
    write_rgb(@pixels[start / 3..(start + batch.size) / 3], edit batch)
  })

  bytes
}

simd fn write_rgb(colors: [Color], edit bytes: [u8]) {
  require bytes.size == 3 * colors.size

  simd512.enable()
  for i, color in colors {
    [red, green, blue] = channels(color)
    bytes[3 * i] = red
    bytes[3 * i + 1] = green
    bytes[3 * i + 2] = blue
  }
}

pub fn Picture.at(self, x: Int, y: Int) -> Color {
  require 0 <= x < @width, 0 <= y < @height
  claim never panics

  @pixels[y * @width + x]
}

// For smooth outlines and seams, make the View twice as wide and high as you want, and show this.
// An odd side is rounded up.
//
// Each pixel blends the light of four by four, weighted 1, 3, 3, 1 each way as in a swatch's
// ladder. A simple mean of two by two would bring back the shimmer that the filter took out.
pub fn Picture.halved(self) -> Picture {
  claim never panics

  var small = Picture.filled(@width.ceil_div(2), @height.ceil_div(2), 0)
  width = small.width
  small.pixels.parallel_chunks(band_rows * width, (start, edit band) => {
    halving.halve_rows(self, start / width, edit band)
  })

  small
}
