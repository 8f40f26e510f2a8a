// A fabric's repeat, and its ladder of smaller copies.
import ./picture { Color, Picture, Side }
import ./problem { Problem }
import ./texel { Texel }

// Enough rungs to halve the largest picture down to one texel.
pub const max_levels = 16

pub type Level = Int where 0 <= it < max_levels

// How many rows one thread builds at a time.
const band_rows = 16

// Level 0 is the picture, and each later one is half as wide and high, rounded down, until `top`
// has a single texel. Every level spans the whole repeat, so rounding never resizes the pattern.
//
// The levels lie one after another in `texels`. Each has a border of one texel, copied from its
// opposite side, so that the filter can read a texel's neighbors without wrapping around.
pub type Swatch {
  pub readonly width: Side,
  pub readonly height: Side,
  pub readonly width_mm: F32,
  internal readonly top: Level,
  internal readonly starts: [i32; max_levels],
  internal readonly texels: List<Texel>,

  // Whether every texel is the same.
  internal readonly is_plain: Bool,
}

// `repeat` is one repeat of the pattern, and `width_mm` is how wide that is on the real cloth. Its
// pixels are taken to be square.
pub fn Swatch.new(repeat: Picture, width_mm: F32) -> Swatch fails Problem {
  if not (width_mm.is_finite() and width_mm > 0.0) { fail :bad_repeat_width }
  build(repeat, width_mm)
}

// A swatch of one color.
pub fn Swatch.plain(color: Color) -> Swatch { build(Picture.filled(1, 1, color), 1.0) }

// A level's width or height, given level 0's.
pub inline fn side_at(side: Side, level: Level) -> Side { max(side >> level, 1) }

fn build(repeat: Picture, width_mm: F32) -> Swatch {
  Picture { width, height, .. } = repeat
  top = max(width, height).bit_width() - 1
  var starts = [i32(0); max_levels], size = 0
  for level in 0..=top {
    starts[level] = i32(size)
    size += (side_at(width, level) + 2) * (side_at(height, level) + 2)
  }

  var texels = List<Texel>.filled(size, 0)
  fill_level(edit texels, width, height, (first_row, edit rows) => {
    convert_rows(repeat, first_row, edit rows)
  })

  for level in 1..=top {
    (above, start) = (Int(starts[level - 1]), Int(starts[level]))
    (above_width, above_height) = (side_at(width, level - 1), side_at(height, level - 1))
    shrink(texels[above..start], above_width, above_height, edit texels[start..])
  }

  is_plain = repeat.pixels.all(color => color == repeat.pixels[0])
  Swatch { width, height, width_mm, top, starts, texels, is_plain }
}

// Builds the level at the start of `level`. `fill` writes each band of rows, and this adds the
// border.
inline fn fill_level(
  edit level: [Texel],
  width: Side,
  height: Side,
  fill: pure fn(Int, edit [Texel]),
) {
  stride = width + 2
  level[stride..(height + 1) * stride].parallel_chunks(band_rows * stride, (start, edit rows) => {
    fill(start / stride, edit rows)
    for row in 0..rows.size by stride {
      rows[row] = rows[row + width]
      rows[row + width + 1] = rows[row + 1]
    }
  })

  level.copy_items(height * stride, 0, stride)
  level.copy_items(stride, (height + 1) * stride, stride)
}

fn convert_rows(repeat: Picture, first_row: Int, edit rows: [Texel]) {
  width = repeat.width
  for y in 0..rows.size / (width + 2) {
    texel.of_colors(
      repeat.pixels.chunk(first_row + y, width),
      edit rows.chunk(y, width + 2)[1..=width],
    )
  }
}

// Builds the level below `above` at the start of `below`.
fn shrink(above: [Texel], width: Side, height: Side, edit below: [Texel]) {
  var across = [List<F32>(), List<F32>(), List<F32>(), List<F32>(), List<F32>()]
  for x in 0..side_at(width, 1) {
    for tap, weight in tent(x, width) { across[tap].push(weight) }
  }

  fill_level(edit below, side_at(width, 1), side_at(height, 1), (first_row, edit rows) => {
    shrink_rows(above, width, height, across, first_row, edit rows)
  })
}

// Returns how much the texels from `2 * at - 1` to `2 * at + 3`, in a line of `side`, give to texel
// `at` of the smaller copy. For an even side that's 1, 3, 3, 1 and 0 eighths. A plain mean of two
// would let through several times as much of the weave that the copy is too small to hold.
fn tent(at: Int, side: Side) -> [F32; 5] {
  radius = F64(side) / F64(side_at(side, 1))
  center = (F64(at) + 0.5) * radius
  var heights = [0.0; 5], weights = [F32(0); 5]
  for tap in 0..5 {
    heights[tap] = max(radius - (F64(2 * at + tap) - 0.5 - center).abs(), 0.0)
  }

  total = heights.sum()
  for tap in 0..5 { weights[tap] = F32(heights[tap] / total) }
  weights
}

simd fn shrink_rows(
  above: [Texel],
  width: Side,
  height: Side,
  across: [List<F32>; 5],
  first_row: Int,
  edit rows: [Texel],
) {
  half = side_at(width, 1)
  stride = width + 2

  // One row's light, blended down the columns. The last texel's fifth tap can be past the border,
  // where its weight is 0.
  var red = List.filled(width + 4, F32(0)), green = copy red, blue = copy red
  for y in 0..rows.size / (half + 2) {
    red.fill(0.0)
    green.fill(0.0)
    blue.fill(0.0)
    for tap, weight in tent(first_row + y, height) {
      if weight == 0.0 { continue }
      source = above.chunk(2 * (first_row + y) + tap, stride)
      for x in 0..stride {
        (r, g, b) = (texel.red(source[x]), texel.green(source[x]), texel.blue(source[x]))
        red[x] += r * r * weight
        green[x] += g * g * weight
        blue[x] += b * b * weight
      }
    }

    blend_across(red, green, blue, across, edit rows.chunk(y, half + 2)[1..=half])
  }
}

inline fn blend_across(
  red: [F32],
  green: [F32],
  blue: [F32],
  across: [List<F32>; 5],
  edit row: [Texel],
) {
  n = row.size
  (a, b, c, d, e) = (across[0][..n], across[1][..n], across[2][..n], across[3][..n], across[4][..n])
  (reds, greens, blues) = (red[..2 * n + 3], green[..2 * n + 3], blue[..2 * n + 3])
  for x in 0..n {
    weights = [a[x], b[x], c[x], d[x], e[x]]
    row[x] = texel.of_light(
      blend(reds, 2 * x, weights),
      blend(greens, 2 * x, weights),
      blend(blues, 2 * x, weights),
    )
  }
}

inline fn blend(light: [F32], at: Int, weights: [F32; 5]) -> F32 {
  light[at] * weights[0]
    + light[at + 1] * weights[1]
    + light[at + 2] * weights[2]
    + light[at + 3] * weights[3]
    + light[at + 4] * weights[4]
}
