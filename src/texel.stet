// How a swatch's colors are stored.
//
// Colors have to be averaged as amounts of light, or a fine black and white weave would come out
// too dark. Amounts of light need 12 bits each to tell the dark sRGB values apart, but their square
// roots need only 10. So a texel holds three roots in one word, and a multiply turns each to light.
import cpu/simd
import cpu/simd512
import ./picture { Color }

pub const max_root = 1023

// The square root of an amount of light, where max_root is the light of sRGB's 255.
pub type Root = u32 where it <= max_root

// Red's root in bits 20 to 29, green's in 10 to 19, and blue's in 0 to 9.
pub type Texel = u32

// An sRGB channel, as wide as a gather instruction needs it to be.
type Channel = u32 where it <= 255

const root_of_channel: [Root; 256] = roots()
const channel_of_root: [Channel; 1024] = channels()

fn roots() -> [Root; 256] {
  var found: [Root; 256] = [0; 256]
  for channel in 0..256 {
    level = F64(channel) / 255.0
    light = if level <= 0.04045 { level / 12.92 } else { ((level + 0.055) / 1.055).pow(2.4) }
    found[channel] = u32((light.sqrt() * F64(max_root)).round().to_int() else panic("not finite"))
  }

  found
}

fn channels() -> [Channel; 1024] {
  var found: [Channel; 1024] = [0; 1024]
  for root in 0..=max_root {
    light = (F64(root) / F64(max_root)).powi(2)
    level = if light <= 0.0031308 { light * 12.92 } else { 1.055 * light.pow(1.0 / 2.4) - 0.055 }
    found[root] = u32((level * 255.0).round().to_int() else panic("not finite"))
  }

  found
}

pub inline fn of_color(color: Color) -> Texel {
  (root_of_channel[Int(color >> 16)] << 20)
    | (root_of_channel[Int((color >> 8) & 255)] << 10)
    | root_of_channel[Int(color & 255)]
}

pub inline fn to_color(texel: Texel) -> Color {
  (channel_of_root[Int((texel >> 20) & max_root)] << 16)
    | (channel_of_root[Int((texel >> 10) & max_root)] << 8)
    | channel_of_root[Int(texel & max_root)]
}

// Storing a color as a texel loses nothing.
claim every color: Color { to_color(of_color(color)) == color }

pub fn of_colors(colors: [Color], edit texels: [Texel]) { look_up(colors, edit texels, of_color) }
pub fn to_colors(texels: [Texel], edit colors: [Color]) { look_up(texels, edit colors, to_color) }

// A loop's lookups only become gathers if it works on a small array.
simd fn look_up<From: Plain, To: Plain>(from: [From], edit to: [To], convert: pure fn(From) -> To) {
  require from.size == to.size

  simd.enable_gathers()
  simd512.enable()
  for at in 0..from.size / 16 {
    source = from.chunk(at, 16)
    var row = [convert(source[0]); 16]
    for k in 0..16 { row[k] = convert(source[k]) }
    to.chunk(at, 16).copy_from(row)
  }

  for i in from.size / 16 * 16..from.size { to[i] = convert(from[i]) }
}

// A texel's roots, each left at its place in the word, which saves a shift in the filter's inner
// loop. `of_light` takes sums of their squares, and allows for those places.
pub inline fn red(texel: Texel) -> F32 { F32(i32(texel & (max_root << 20))) }
pub inline fn green(texel: Texel) -> F32 { F32(i32(texel & (max_root << 10))) }
pub inline fn blue(texel: Texel) -> F32 { F32(i32(texel & max_root)) }

// Returns the nearest texel. Light that's brighter than white is cut off there, as a screen would.
pub inline fn of_light(red_light: F32, green_light: F32, blue_light: F32) -> Texel {
  (nearest_root(red_light, 1.0 / 1_048_576.0) << 20)
    | (nearest_root(green_light, 1.0 / 1024.0) << 10)
    | nearest_root(blue_light, 1.0)
}

// Rounding here is what keeps a plain swatch exact: a mean of equal amounts would have to be off by
// a part in a thousand to reach another root, and an F32 sum is off by a few parts in a million.
inline fn nearest_root(light: F32, scale: F32) -> Root {
  u32((light.sqrt() * scale + 0.5).to_int_clamped(0, max_root))
}
