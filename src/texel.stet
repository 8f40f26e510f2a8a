// How a swatch's colors are stored.
//
// Colors have to be averaged as amounts of light, or a fine black and white weave would come out
// too dark. Amounts of light need 12 bits each to tell the dark sRGB values apart, but their square
// roots need only 10. So a texel holds three roots in one word, and a multiply turns each to light.
import ./picture { Color }
import ./row { Row, lanes, zeros }

pub const max_root = 1023

// The square root of an amount of light, where max_root is the light of sRGB's 255.
pub type Root = u32 where it <= max_root

// Red's root in bits 20 to 29, green's in 10 to 19, and blue's in 0 to 9.
pub type Texel = u32

// A bit that's set in a texel of level 0 if its cell is in a tabby. See weave.stet.
pub const woven: Texel = 1 << 31

// An sRGB channel, as wide as a gather instruction needs it to be.
type Channel = u32 where it <= 255

// Red, green and blue for each lane.
pub type Lights = [Row; 3]

const root_of_channel: [Root; 256] = roots_by_channel()
const channel_of_root: [Channel; 1024] = channels_by_root()

// A root is close to four times its channel, so the difference fits in a byte. A vector can look up
// all of its bytes at once in a table of up to 64, so this one is in quarters.
const offsets: [[u8; 64]; 4] = offsets_by_quarter()

fn offsets_by_quarter() -> [[u8; 64]; 4] {
  var found = [[u8(0); 64]; 4]
  for channel, root in roots_by_channel() {
    found[channel / 64][channel % 64] = u8.wrap(i8(Int(root) - 4 * channel))
  }

  found
}

// An sRGB channel's share of white's light.
fn decoded(channel: Int) -> F64 {
  level = F64(channel) / 255.0
  if level <= 0.04045 { level / 12.92 } else { ((level + 0.055) / 1.055).pow(2.4) }
}

fn roots_by_channel() -> [Root; 256] {
  var found: [Root; 256] = [0; 256]
  for channel in 0..256 {
    found[channel] =
      u32((decoded(channel).sqrt() * F64(max_root)).round().to_int() else panic("not finite"))
  }

  found
}

fn channels_by_root() -> [Channel; 1024] {
  var found: [Channel; 1024] = [0; 1024]
  for root in 0..=max_root {
    light = (F64(root) / F64(max_root)).powi(2)
    level = if light <= 0.0031308 { light * 12.92 } else { 1.055 * light.pow(1.0 / 2.4) - 0.055 }
    found[root] = u32((level * 255.0).round().to_int() else panic("not finite"))
  }

  found
}

pub inline fn of_color(color: Color) -> Texel {
  (root_of_channel[Int(color >> 16)] << 20)
    | (root_of_channel[Int((color >> 8) & 255)] << 10)
    | root_of_channel[Int(color & 255)]
}

pub inline fn to_color(texel: Texel) -> Color {
  (channel_of_root[Int((texel >> 20) & max_root)] << 16)
    | (channel_of_root[Int((texel >> 10) & max_root)] << 8)
    | channel_of_root[Int(texel & max_root)]
}

// Storing a color as a texel loses nothing.
claim every color: Color { to_color(of_color(color)) == color }

// Converts a row of colors.
pub inline fn of_colors(colors: [Color], edit texels: [Texel]) {
  require colors.size == texels.size

  if colors.size < lanes {
    for i, color in colors { texels[i] = of_color(color) }
    return
  }

  // The last step overlaps the one before it.
  for step in 0..colors.size.ceil_div(lanes) {
    at = min(step * lanes, colors.size - lanes)
    var row = [Color(0); lanes]
    for k in 0..lanes { row[k] = colors[at + k] }
    [r, g, b] = roots_of(row)
    for k in 0..lanes { texels[at + k] = (r[k] << 20) | (g[k] << 10) | b[k] }
  }
}

// A texel's roots, each left at its place in the word, which saves a shift in the filter's inner
// loop. `of_light` takes sums of their squares, and allows for those places.
pub inline fn red(texel: Texel) -> F32 { F32(i32(texel & (max_root << 20))) }
pub inline fn green(texel: Texel) -> F32 { F32(i32(texel & (max_root << 10))) }
pub inline fn blue(texel: Texel) -> F32 { F32(i32(texel & max_root)) }

// What takes each of those roots out of its place.
pub const unplacing: [F32; 3] = [1.0 / 1_048_576.0, 1.0 / 1024.0, 1.0]

// A color's light in every lane, at those places. A root's rounding would show under a bright lamp.
pub fn exact_light(color: Color) -> Lights {
  var light = [zeros; 3]
  for i, channel in picture.channels(color) {
    light[i] = [F32(decoded(channel) * (F64(max_root) / F64(unplacing[i])).powi(2)); lanes]
  }

  light
}

// Returns the nearest texel. Light that's brighter than white is cut off there, as a screen would.
pub inline fn of_light(red_light: F32, green_light: F32, blue_light: F32) -> Texel {
  (nearest_root(red_light.sqrt(), unplacing[0]) << 20)
    | (nearest_root(green_light.sqrt(), unplacing[1]) << 10)
    | nearest_root(blue_light.sqrt(), unplacing[2])
}

// Rounding here is what keeps a plain swatch exact: a mean of equal amounts would have to be off by
// a part in a thousand to reach another root, and an F32 sum is off by a few parts in a million.
inline fn nearest_root(exact: F32, scale: F32) -> Root {
  u32(exact.mul_add(scale, 0.5).to_int_clamped(0, max_root))
}

// Each color's red, green and blue roots.
inline fn roots_of(colors: [Color; lanes]) -> [[u32; lanes]; 3] {
  claim same as gathered_roots
  claim every k in 0..lanes {
    result[0][k] == root_of_channel[Int(colors[k] >> 16)]
      and result[1][k] == root_of_channel[Int((colors[k] >> 8) & 255)]
      and result[2][k] == root_of_channel[Int(colors[k] & 255)]
  }

  if has_avx512() { shuffled_roots(colors) } else { gathered_roots(colors) }
}

// Before AVX-512, a shuffle only reads a table of 16 bytes, and gathers are quicker.
inline fn gathered_roots(colors: [Color; lanes]) -> [[u32; lanes]; 3] {
  var found = [[u32(0); lanes]; 3]
  for k in 0..lanes { found[0][k] = root_of_channel[Int(colors[k] >> 16)] }
  for k in 0..lanes { found[1][k] = root_of_channel[Int((colors[k] >> 8) & 255)] }
  for k in 0..lanes { found[2][k] = root_of_channel[Int(colors[k] & 255)] }
  found
}

inline fn shuffled_roots(colors: [Color; lanes]) -> [[u32; lanes]; 3] {
  var bytes = [u8(0); 4 * lanes], offset = [u8(0); 4 * lanes]
  for k in 0..lanes { bytes.store_le32(4 * k, colors[k]) }
  for k, byte in bytes {
    at = Int(byte & 63)
    low = if byte < 64 { offsets[0][at] } else { offsets[1][at] }
    high = if byte < 192 { offsets[2][at] } else { offsets[3][at] }
    offset[k] = if byte < 128 { low } else { high }
  }

  // Blue and red are the even bytes, and green and a zero are the odd ones. An offset may be
  // negative, so it's widened with its sign, and adding it wraps around.
  var even = [u16(0); 2 * lanes], odd = [u16(0); 2 * lanes]
  for k in 0..2 * lanes {
    (pair, offset_pair) = (bytes.load_le16(2 * k), i16.wrap(offset.load_le16(2 * k)))
    even[k] = ((pair & 255) << 2) +% u16.wrap((offset_pair <<% 8) >> 8)
    odd[k] = ((pair >> 8) << 2) +% u16.wrap(offset_pair >> 8)
  }

  var found = [[u32(0); lanes]; 3]
  for k in 0..lanes {
    found[0][k] = u32(even[2 * k + 1])
    found[1][k] = u32(odd[2 * k])
    found[2][k] = u32(even[2 * k])
  }

  found
}

// The squares of each color's roots.
pub inline fn light_of(colors: [Color; lanes]) -> Lights {
  found = roots_of(colors)
  var light = [zeros; 3]
  for channel in 0..3 {
    for k in 0..lanes {
      root = F32(i32(found[channel][k]))
      light[channel][k] = root * root
    }
  }

  light
}

// The nearest colors to amounts of light, whose roots are multiplied by `scales`.
pub inline fn colors_of(light: Lights, scales: [F32; 3]) -> [Color; lanes] {
  var found = [zeros; 3]
  for channel in 0..3 {
    for k in 0..lanes { found[channel][k] = light[channel][k].sqrt() }
  }

  colors_of_roots(found, scales)
}

// The same, given the light's square roots.
pub inline fn colors_of_roots(exact: [Row; 3], scales: [F32; 3]) -> [Color; lanes] {
  claim every k in 0..lanes { result[k] == color_at(exact, scales, k) }

  var found = [[Channel(0); lanes]; 3], colors = [Color(0); lanes]
  for channel in 0..3 {
    var root = [i32(0); lanes]
    for k in 0..lanes {
      root[k] = i32(nearest_root(exact[channel][k], scales[channel]))
    }

    for k in 0..lanes { found[channel][k] = channel_of_root[Int(root[k])] }
  }

  for k in 0..lanes {
    colors[k] = (found[0][k] << 16) | (found[1][k] << 8) | found[2][k]
  }

  colors
}

pub spec fn color_at(exact: [Row; 3], scales: [F32; 3], k: Int) -> Int {
  require 0 <= k < lanes

  channel_of_root[nearest_root(exact[0][k], scales[0])] * 65_536
    + channel_of_root[nearest_root(exact[1][k], scales[1])] * 256
    + channel_of_root[nearest_root(exact[2][k], scales[2])]
}

pub spec fn is_near(found: F32, root: F32) -> Bool {
  0.0 <= root <= 2e9 and (found - root).abs() <= root * 0.0003 + 1e-6
}

// Roots that are off by up to three parts in ten thousand still give the color that they came from.
pub proof fn near_roots_give_color(color: Color, exact: [Row; 3], k: Int) {
  require 0 <= k < lanes
  require is_near(exact[0][k], red(of_color(color)))
  require is_near(exact[1][k], green(of_color(color)))
  require is_near(exact[2][k], blue(of_color(color)))
  claim color_at(exact, unplacing, k) == color

  texel = of_color(color)
  prove texel & (max_root << 20) == ((texel >> 20) & max_root) * 1_048_576
  prove texel & (max_root << 10) == ((texel >> 10) & max_root) * 1024
  prove nearest_root(exact[0][k], unplacing[0]) == (texel >> 20) & max_root
  prove nearest_root(exact[1][k], unplacing[1]) == (texel >> 10) & max_root
  prove nearest_root(exact[2][k], unplacing[2]) == texel & max_root
  prove to_color(texel) == color
}
