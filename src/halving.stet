// The hot loop of `Picture.halved`. It reads each row once, and makes sixteen pixels at a time.
//
// Until they're blended across, amounts of light are whole numbers under 2^24, which an F32 holds
// exactly. So the order of the sums down a column doesn't matter.
import masks
import cpu/simd
import cpu/simd512
import ./picture { Color, Picture }
import ./row { Row, lanes, zeros }
import ./texel { Lights }

// A span is the 32 columns that one step reads. It starts at an odd column, since small pixel x
// blends columns 2x - 1 to 2x + 2, and the first two of those then come from the lane before.
const span_columns = 2 * lanes

type Span = [Color; span_columns]

// The light in a span's odd and even columns.
data Columns { odd: Lights = [zeros; 3], even: Lights = [zeros; 3] }

// Stands for pixels that aren't all one color.
const mixed = u32.max_value()

// Fills `band` with rows of the halved picture, from row `top`.
pub simd fn halve_rows(picture: Picture, top: Int, edit band: [Color]) {
  simd.enable_gathers()
  simd512.enable()
  width = picture.width.ceil_div(2)

  // For each span, what its last two rows give to the next row of the band, and their color if
  // they had just one. Span 0 ends at column 0.
  count = width.ceil_div(lanes) + 1
  var carried = List.filled(count, Columns {}), last_colors = List.filled(count, mixed)
  var line = List<Color>.filled(count * lanes, 0)
  for y in -1..band.size / width {
    upper = row_of(picture, 2 * (top + y) + 1)
    lower = row_of(picture, 2 * (top + y) + 2)
    var left = Columns {}, left_color = mixed
    for span in 0..count {
      start = (span - 1) * span_columns + 1
      edit out = line.chunk(span, lanes)
      (upper_colors, lower_colors) = (colors_at(upper, start), colors_at(lower, start))
      first = upper[start.clamp(0, upper.size - 1)]
      color = if are_all(first, upper_colors, lower_colors) { first } else { mixed }
      lasting_color = if replace(edit last_colors[span], color) == color { color } else { mixed }

      // A backdrop is often one color. That comes through as it is, and what's carried down and
      // across is the same as before.
      if replace(edit left_color, lasting_color) == lasting_color and lasting_color != mixed {
        for k in 0..lanes { out[k] = first }
        continue
      }

      (above, below) = (light_in(upper_colors), light_in(lower_colors))
      var sums = Columns {}
      blend_down(above.odd, below.odd, edit carried[span].odd, edit sums.odd)
      blend_down(above.even, below.even, edit carried[span].even, edit sums.even)
      if y >= 0 { out.copy_from(blend_across(left, sums)) }
      left = sums
    }

    if y >= 0 { band.chunk(y, width).copy_from(line[lanes..lanes + width]) }
  }
}

inline fn are_all(color: Color, upper: Span, lower: Span) -> Bool {
  var differences = [u32(0); lanes]
  for k in 0..lanes {
    differences[k] = (upper[k] ^ color)
      | (upper[k + lanes] ^ color)
      | (lower[k] ^ color)
      | (lower[k + lanes] ^ color)
  }

  masks.bitmask_x16(k => differences[k] != 0) == 0
}

// Beyond the picture, its edge carries on.
inline fn row_of(picture: Picture, y: Int) -> [Color] {
  picture.pixels.chunk(y.clamp(0, picture.height - 1), picture.width)
}

inline fn colors_at(row: [Color], start: Int) -> Span {
  var colors = [Color(0); span_columns]
  if 0 <= start <= row.size - span_columns {
    for k in 0..span_columns { colors[k] = row[start + k] }
  } else {
    (first, last) = (i32(start), i32(row.size - 1))
    for k in 0..span_columns { colors[k] = row[Int(min(max(first + i32(k), 0), last))] }
  }

  colors
}

inline fn light_in(colors: Span) -> Columns {
  var odd = [Color(0); lanes], even = [Color(0); lanes]
  for k in 0..lanes { (odd[k], even[k]) = (colors[2 * k], colors[2 * k + 1]) }
  Columns { odd: texel.light_of(odd), even: texel.light_of(even) }
}

// Two rows are weighted 3 and 1 in the row that they finish, and 1 and 3 in the one they start.
inline fn blend_down(above: Lights, below: Lights, edit carry: Lights, edit sums: Lights) {
  for channel in 0..3 {
    for k in 0..lanes {
      sums[channel][k] = above[channel][k].mul_add(3.0, carry[channel][k]) + below[channel][k]
      carry[channel][k] = below[channel][k].mul_add(3.0, above[channel][k])
    }
  }
}

inline fn blend_across(left: Columns, here: Columns) -> [Color; lanes] {
  var light = [zeros; 3]
  for channel in 0..3 {
    (third, fourth) = (here.odd[channel], here.even[channel])
    (first, second) = (shifted(left.odd[channel], third), shifted(left.even[channel], fourth))
    for k in 0..lanes {
      light[channel][k] = first[k] + fourth[k] + 3.0 * (second[k] + third[k])
    }
  }

  // The weights add up to 64.
  texel.colors_of(light, [1.0 / 8.0; 3])
}

// Each lane's neighbor on the left.
inline fn shifted(left: Row, here: Row) -> Row {
  var row = zeros
  for k in 0..lanes {
    row[k] = if k == 0 { left[lanes - 1] } else { here[k - 1] }
  }

  row
}
