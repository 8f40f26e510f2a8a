// A fabric's repeat, and its ladder of smaller copies.
part proofs/swatch

import cpu/simd
import cpu/simd512
import ./finish { Finish }
import ./picture { Color, Picture, Side, max_side }
import ./problem { Problem }
import ./row { Row, lanes, zeros }
import ./texel { Texel }
import ./weave

// Enough rungs to halve the largest picture down to one texel.
pub const max_levels = 16

pub type Level = Int where 0 <= it < max_levels

// How many times as high as wide a repeat's pixel can be, or as wide as high.
pub const max_aspect = 8

// How many rows one thread builds at a time.
const band_rows = 16

// What a finish adds to a swatch.
pub data Sheen { finish: Finish, tint: Tint }

// A sheen's one color, or else its picture's ladder, which is laid out just as the swatch's own is.
pub type Tint = color(Color) | ladder(List<Texel>)

// Level 0 is the picture, and each later one is half as wide and high, rounded down, until `top`
// has a single texel. Every level spans the whole repeat, so rounding never resizes the pattern.
//
// The levels lie one after another in `texels`. Each has a border of one texel, copied from its
// opposite side, so that the filter can read a texel's neighbors without wrapping around.
pub type Swatch {
  pub readonly width: Side,
  pub readonly height: Side,
  pub readonly width_mm: F32,
  pub readonly height_mm: F32,
  internal readonly top: Level,
  internal readonly starts: [i32; max_levels],
  internal readonly texels: List<Texel>,

  // The color of every pixel, if it's plain.
  internal readonly only_color: Color?,

  // It's matte if it has none.
  internal readonly sheen: Sheen? = none,
}
  claim 0 < @texels.size < 1 << 31 and @texels.size == ladder_size(@width, @height)
  claim if @sheen is some(it) and it.tint is :ladder(texels) { texels.size == @texels.size }
  claim every level in 0..=@top {
    0 <= @starts[level] and @starts[level] + area_at(@width, @height, level) <= @texels.size
  }

// How many texels a level has, with its border.
pub spec fn area_at(width: Side, height: Side, level: Level) -> Int {
  (side_at(width, level) + 2) * (side_at(height, level) + 2)
}

spec fn is_only_color(found: Color?, repeat: Picture) -> Bool {
  every color: Color {
    (found == color) == every pixel in repeat.pixels { pixel == color }
  }
}

spec fn Swatch.has_size_of(self, repeat: Picture, width_mm: F32, height_mm: F32) -> Bool {
  @width == repeat.width
    and @height == repeat.height
    and identical(@width_mm, width_mm)
    and identical(@height_mm, height_mm)
}

// Whether a repeat can have this real size, going by the sides of one of its pixels. Both are
// multiplied by the number of pixels, so that nothing is rounded. They may be over 8 to 1 by a
// part in a million.
spec fn is_sound_size(repeat: Picture, width_mm: F32, height_mm: F32) -> Bool {
  (wide, high) = (F64(width_mm) * F64(repeat.height), F64(height_mm) * F64(repeat.width))
  height_mm.is_finite()
    and height_mm > 0.0
    and not (1e6 * high > 8_000_008.0 * wide or 1e6 * wide > 8_000_008.0 * high)
}

// `repeat` is one repeat of the pattern, which is `width_mm` by `height_mm` on the real cloth.
// Without a height, its pixels are taken to be square.
pub fn Swatch.new(repeat: Picture, width_mm: F32, height_mm: F32? = none) -> Swatch fails Problem {
  claim never panics
  claim succeeds
    == (width_mm.is_finite()
      and width_mm > 0.0
      and (height_mm.map(given => is_sound_size(repeat, width_mm, given)) else true))

  claim (fails :bad_repeat_width) == not (width_mm.is_finite() and width_mm > 0.0)
  claim succeeds or fails :bad_repeat_width or fails :bad_repeat_height
  claim if succeeds { is_only_color(result.only_color, repeat) }
  claim if succeeds {
    result.has_size_of(
      repeat,
      width_mm,
      height_mm else square_height(repeat.width, repeat.height, width_mm),
    ) and result.sheen is none
  }

  if not (width_mm.is_finite() and width_mm > 0.0) { fail :bad_repeat_width }
  if height_mm is some(given) and not can_be_height(repeat, width_mm, given) {
    fail :bad_repeat_height
  }

  build(repeat, width_mm, height_mm else square_height(repeat.width, repeat.height, width_mm))
}

fn can_be_height(repeat: Picture, width_mm: F32, height_mm: F32) -> Bool {
  // These are in the ratio of a pixel's sides. The limit is a part in a million over `max_aspect`,
  // since a size that's just at that in decimals may be over it as F32s.
  (wide, high) = (F64(width_mm) * F64(repeat.height), F64(height_mm) * F64(repeat.width))
  millionths = F64(max_aspect * 1_000_001)
  height_mm.is_finite()
    and height_mm > 0.0
    and 1e6 * high <= millionths * wide
    and 1e6 * wide <= millionths * high
}

// The real height of a repeat whose pixels are square, to the nearest F32.
fn square_height(width: Side, height: Side, width_mm: F32) -> F32 {
  F32(F64(width_mm) * F64(height) / F64(width))
}

// How many of its rows there are in a millimeter. Square pixels go by the width alone, since their
// height has been rounded, and may even have overflowed.
internal fn Swatch.rows_per_mm(self) -> F64 {
  if @height_mm == square_height(@width, @height, @width_mm) { return @columns_per_mm() }
  F64(@height) / F64(@height_mm)
}

internal fn Swatch.columns_per_mm(self) -> F64 { F64(@width) / F64(@width_mm) }

// A swatch of one color.
pub fn Swatch.plain(color: Color) -> Swatch {
  claim never panics
  claim result.only_color == color and result.sheen is none

  build(Picture.filled(1, 1, color), 1.0, 1.0)
}

// The same cloth in a finish, in place of any that it had. Its sheen is one color all over, such as
// white for polished leather.
pub fn Swatch.with_sheen(take self, finish: Finish, color: Color) -> Swatch {
  claim never panics
  claim result.has_ground_of(old self)

  @sheen = Sheen { finish, tint: :color(color) }
  self
}

// The same, with a sheen color for each of the repeat's pixels. Black doesn't shine.
pub fn Swatch.with_sheen_picture(take self, finish: Finish, colors: Picture) -> Swatch
    fails Problem {
  claim never panics
  claim succeeds == (colors.width == old @width and colors.height == old @height)
  claim if succeeds { result.has_ground_of(old self) }

  if colors.width != @width or colors.height != @height {
    fail :wrong_sheen_size(colors.width, colors.height, @width, @height)
  }

  built = build(colors, @width_mm, @height_mm)
  if built.only_color is some(only) { return @with_sheen(finish, only) }
  @sheen = Sheen { finish, tint: :ladder(take built.texels) }
  self
}

// Whether the two are the same, apart from their finishes.
spec fn Swatch.has_ground_of(self, other: Swatch) -> Bool {
  @width == other.width
    and @height == other.height
    and identical(@width_mm, other.width_mm)
    and identical(@height_mm, other.height_mm)
    and @top == other.top
    and @starts == other.starts
    and @texels == other.texels
    and @only_color == other.only_color
}

// A level's width or height, given level 0's.
pub inline fn side_at(side: Side, level: Level) -> Side { max(side >> level, 1) }

fn build(repeat: Picture, width_mm: F32, height_mm: F32) -> Swatch {
  claim never panics
  claim is_only_color(result.only_color, repeat) and result.has_size_of(repeat, width_mm, height_mm)
  claim result.sheen is none

  Picture { width, height, .. } = repeat
  top = max(width, height).bit_width() - 1
  var starts = [i32(0); max_levels], size = 0
  for level in 0..=top {
    invariant size == start_of(width, height, level)
    invariant every done in 0..level { starts[done] == start_of(width, height, done) }

    proof ladder_fits(width, height, level + 1)
    starts[level] = i32(size)
    size += (side_at(width, level) + 2) * (side_at(height, level) + 2)
  }

  proof ladder_fits(width, height, top + 1)
  prove every level in 0..=top { starts[level] + area_at(width, height, level) <= size }

  var texels = List<Texel>.filled(size, 0)
  fill_level(edit texels, width, height, (first_row, edit rows) => {
    convert_rows(repeat, first_row, edit rows)
    weave.mark_rows(repeat, first_row, edit rows)
  })

  for level in 1..=top {
    (above, start) = (Int(starts[level - 1]), Int(starts[level]))
    (above_width, above_height) = (side_at(width, level - 1), side_at(height, level - 1))
    prove side_at(width, level) == side_at(above_width, 1)
      and side_at(height, level) == side_at(above_height, 1)

    shrink(texels[above..start], above_width, above_height, edit texels[start..])
  }

  first = repeat.pixels[0]
  only_color = if repeat.pixels.all(color => color == first) { some(first) } else { none }
  Swatch { width, height, width_mm, height_mm, top, starts, texels, only_color }
}

// Builds the level at the start of `level`. `fill` writes each band of rows, and this adds the
// border.
inline fn fill_level(
  edit level: [Texel],
  width: Side,
  height: Side,
  fill: pure fn(Int, edit [Texel]),
) {
  stride = width + 2
  level[stride..(height + 1) * stride].parallel_chunks(band_rows * stride, (start, edit rows) => {
    fill(start / stride, edit rows)
    for y in 0..rows.size / stride {
      edit row = rows.chunk(y, stride)
      (row[0], row[width + 1]) = (row[width], row[1])
    }
  })

  level.copy_items(height * stride, 0, stride)
  level.copy_items(stride, (height + 1) * stride, stride)
}

simd fn convert_rows(repeat: Picture, first_row: Int, edit rows: [Texel]) {
  proved require 0 <= first_row and first_row + rows.size / (repeat.width + 2) <= repeat.height
  claim never panics

  simd.enable_gathers()
  simd512.enable()
  width = repeat.width
  for y in 0..rows.size / (width + 2) {
    texel.of_colors(
      repeat.pixels.chunk(first_row + y, width),
      edit rows.chunk(y, width + 2)[1..=width],
    )
  }
}

// Builds the level below `above` at the start of `below`.
fn shrink(above: [Texel], width: Side, height: Side, edit below: [Texel]) {
  proved require above.size == (width + 2) * (height + 2)
  proved require below.size >= (side_at(width, 1) + 2) * (side_at(height, 1) + 2)
  claim never panics

  across = tents(width)
  fill_level(edit below, side_at(width, 1), side_at(height, 1), (first_row, edit rows) => {
    shrink_rows(above, width, height, across, first_row, edit rows)
  })
}

// The tents of a line's texels, sixteen at a time.
simd fn tents(side: Side) -> List<[Row; 5]> {
  claim never panics
  claim result.size == side_at(side, 1).ceil_div(lanes)

  simd512.enable()
  List.filled_by(side_at(side, 1).ceil_div(lanes), step => {
    var weights = [zeros; 5]
    for k in 0..lanes {
      for tap, weight in tent(step * lanes + k, side) { weights[tap][k] = weight }
    }

    weights
  })
}

// Returns how much the texels from `2 * at - 1` to `2 * at + 3`, in a line of `side`, give to texel
// `at` of the smaller copy. For an even side that's 1, 3, 3, 1 and 0 eighths.
//
// It's the mean of the cloth that the new texel covers, so the copy keeps the line's mean light.
// The line is first blurred by 1, 2, 1, or several times as much of the weave that the copy is too
// small to hold would get through.
inline fn tent(at: Int, side: Side) -> [F32; 5] {
  span = F64(side) / F64(side_at(side, 1))
  (left, right) = (F64(at) * span, (F64(at) + 1.0) * span)
  var heights = [0.0; 5], weights = [F32(0); 5]
  for i in 0..3 {
    edge = F64(2 * at + i)
    covered = max(min(right, edge + 1.0) - max(left, edge), 0.0)
    heights[i] += covered
    heights[i + 1] += 2.0 * covered
    heights[i + 2] += covered
  }

  for tap in 0..5 { weights[tap] = F32(heights[tap] / (4.0 * span)) }
  weights
}

simd fn shrink_rows(
  above: [Texel],
  width: Side,
  height: Side,
  across: [[Row; 5]],
  first_row: Int,
  edit rows: [Texel],
) {
  proved require above.size == (width + 2) * (height + 2)
  proved require across.size == side_at(width, 1).ceil_div(lanes)
  proved require 0 <= first_row
    and first_row + rows.size / (side_at(width, 1) + 2) <= side_at(height, 1)
  claim never panics

  simd512.enable()
  half = side_at(width, 1)
  stride = width + 2

  // One row's light, blended down the columns. Taps that are past the border have a weight of 0.
  size = (across.size + 1) * 2 * lanes
  var reds = List.filled(size, F32(0)), greens = copy reds, blues = copy reds
  var line = List<Texel>.filled(across.size * lanes, 0)
  for y in 0..rows.size / (half + 2) {
    down = tent(first_row + y, height)
    source = above[2 * (first_row + y) * stride..]
    if height == 1 {
      blend_down<3>(source, stride, down, edit reds, edit greens, edit blues)
    } else if height % 2 == 1 {
      blend_down<5>(source, stride, down, edit reds, edit greens, edit blues)
    } else {
      blend_down<4>(source, stride, down, edit reds, edit greens, edit blues)
    }

    for step, weights in across {
      at = 2 * lanes * step
      (r, g, b) = (
        blend_across(reds[at..at + 3 * lanes], weights),
        blend_across(greens[at..at + 3 * lanes], weights),
        blend_across(blues[at..at + 3 * lanes], weights),
      )

      edit out = line.chunk(step, lanes)
      for k in 0..lanes { out[k] = texel.of_light(r[k], g[k], b[k]) }
    }

    rows.chunk(y, half + 2)[1..=half].copy_from(line[..half])
  }
}

inline fn blend_down<taps>(
  source: [Texel],
  stride: Size,
  weights: [F32; 5],
  edit reds: [F32],
  edit greens: [F32],
  edit blues: [F32],
) {
  rows = [
    source.chunk(0, stride),
    source.chunk(1, stride),
    source.chunk(2, stride),
    source.chunk(min(3, taps - 1), stride),
    source.chunk(min(4, taps - 1), stride),
  ]

  for x in 0..stride {
    var red = F32(0), green = F32(0), blue = F32(0)
    for tap in 0..taps {
      one = rows[tap][x]
      (r, g, b) = (texel.red(one), texel.green(one), texel.blue(one))
      red += r * r * weights[tap]
      green += g * g * weights[tap]
      blue += b * b * weights[tap]
    }

    (reds[x], greens[x], blues[x]) = (red, green, blue)
  }
}

inline fn blend_across(light: [F32], weights: [Row; 5]) -> Row {
  require light.size == 3 * lanes

  var sum = zeros
  for k in 0..lanes {
    sum[k] = light[2 * k] * weights[0][k]
      + light[2 * k + 1] * weights[1][k]
      + light[2 * k + 2] * weights[2][k]
      + light[2 * k + 3] * weights[3][k]
      + light[2 * k + 4] * weights[4][k]
  }

  sum
}
