import ./problem { Problem }
import ./texel

// An sRGB color, written as 0xRRGGBB.
pub type Color = u32 where it <= 0xff_ffff

// The filter finds a texel by a 32-bit index, and this is the largest power of two for which a
// whole ladder can be indexed that way.
pub const max_side = 32_768

// A picture's width or height, in pixels.
pub type Side = Int where 1 <= it <= max_side

// The pixels go row by row from the top left.
pub data Picture { width: Side, height: Side, pixels: List<Color> }
  where pixels.size == width * height

pub fn rgb(red: u8, green: u8, blue: u8) -> Color {
  (u32(red) << 16) | (u32(green) << 8) | u32(blue)
}

// Returns a color's red, green and blue.
pub fn channels(color: Color) -> [u8; 3] { [u8(color >> 16), u8.wrap(color >> 8), u8.wrap(color)] }

pub fn Picture.filled(width: Side, height: Side, color: Color) -> Picture {
  Picture { width, height, pixels: List.filled(width * height, color) }
}

// Makes a picture by asking for the color at each x and y.
pub fn Picture.filled_by(width: Side, height: Side, color_at: fn(Int, Int) -> Color) -> Picture {
  Picture {
    width,
    height,
    pixels: List.filled_by(width * height, i => color_at(i % width, i / width)),
  }
}

// Reads three bytes for each pixel, as image decoders give them.
pub fn Picture.from_rgb(width: Int, height: Int, bytes: [u8]) -> Picture fails Problem {
  claim succeeds
    == (1 <= width <= max_side and 1 <= height <= max_side and bytes.size == 3 * width * height)

  if not (1 <= width <= max_side and 1 <= height <= max_side) {
    fail :bad_picture_size(width, height)
  }

  count = width * height
  if bytes.size != 3 * count { fail :wrong_byte_count(3 * count, bytes.size) }
  pixels = List.filled_by(count, i => rgb(bytes[3 * i], bytes[3 * i + 1], bytes[3 * i + 2]))
  Picture { width, height, pixels }
}

// Returns three bytes for each pixel, as image encoders take them.
pub fn Picture.to_rgb(self) -> List<u8> {
  var bytes = List<u8>()
  for color in @pixels { bytes.extend(channels(color)) }
  bytes
}

pub fn Picture.at(self, x: Int, y: Int) -> Color {
  require 0 <= x < @width, 0 <= y < @height

  @pixels[y * @width + x]
}

// Averages the light of each two by two pixels. For smooth outlines and seams, make the View twice
// as wide and high as you want, and show this. An odd last row or column is averaged with itself.
pub fn Picture.halved(self) -> Picture {
  var small = Picture.filled(@width.ceil_div(2), @height.ceil_div(2), 0)
  width = small.width
  small.pixels.parallel_chunks(width, (start, edit row) => {
    y = 2 * (start / width)
    (upper, lower) = (@pixels.chunk(y, @width), @pixels.chunk(min(y + 1, @height - 1), @width))
    for x in 0..width {
      right = min(2 * x + 1, @width - 1)
      row[x] = mean([upper[2 * x], upper[right], lower[2 * x], lower[right]])
    }
  })

  small
}

inline fn mean(colors: [Color; 4]) -> Color {
  var red = F32(0), green = F32(0), blue = F32(0)
  for color in colors {
    roots = texel.of_color(color)
    (r, g, b) = (texel.red(roots), texel.green(roots), texel.blue(roots))
    (red, green, blue) = (red + r * r, green + g * g, blue + b * b)
  }

  texel.to_color(texel.of_light(red / 4.0, green / 4.0, blue / 4.0))
}
