// Finds where a repeat is a *tabby*, with a pixel for each crossing of its threads. README.md calls
// that a plain weave, but in the code "plain" only means cloth of one color.
//
// Such a weave's stripes are its diagonals, which are closer together than any others that a
// picture can hold. So they're too fine to see while the rest of level 0 has to stay sharp, and
// fading.stet fades them on their own. It does that by the *cell*, which is a texel, the next one
// to the right, and the two below them.
import cpu/simd512
import ./picture { Color, Picture }
import ./texel { Texel }

// Marks each texel whose cell is in a patch of three by three that are all crossed. A diagonal
// pinstripe or a scan's grain has crossed cells too, but not so many together. `rows` are level 0's
// from `first_row` on, each with its border.
internal simd fn mark_rows(repeat: Picture, first_row: Int, edit rows: [Texel]) {
  proved require 0 <= first_row and first_row + rows.size / (repeat.width + 2) <= repeat.height
  proved require rows.size >= repeat.width + 2
  claim never panics

  simd512.enable()
  width = repeat.width

  // Those patches reach two texels above the rows and to their left, and three past them.
  (count, stride) = (rows.size / (width + 2), width + 5)
  size = (count + 5) * stride
  var reds = List.filled(size, u8(0))
  var greens = List.filled(size, u8(0))
  var blues = List.filled(size, u8(0))
  for y in 0..count + 5 {
    split_row(
      repeat.pixels.chunk((first_row + y - 2).floor_mod(repeat.height), width),
      edit reds.chunk(y, stride),
      edit greens.chunk(y, stride),
      edit blues.chunk(y, stride),
    )
  }

  patches = over_patches(crossed_cells(reds, greens, blues, stride), stride, (a, b) => min(a, b))
  if patches.max() == 0 { return }
  woven = over_patches(patches, stride, (a, b) => max(a, b))
  for y in 0..count {
    found = woven[y * stride..][..width]
    for x, edit one in rows.chunk(y, width + 2)[1..=width] {
      one |= if found[x] != 0 { texel.woven } else { 0 }
    }
  }
}

// Takes a row's channels apart, so that a vector holds four times as many pixels. It starts two
// pixels early, and ends three late.
inline fn split_row(colors: [Color], edit reds: [u8], edit greens: [u8], edit blues: [u8]) {
  width = colors.size
  for x, color in colors {
    [red, green, blue] = picture.channels(color)
    (reds[x + 2], greens[x + 2], blues[x + 2]) = (red, green, blue)
  }

  for x in [0, 1, width + 2, width + 3, width + 4] {
    [red, green, blue] = picture.channels(colors[(x - 2).floor_mod(width)])
    (reds[x], greens[x], blues[x]) = (red, green, blue)
  }
}

// Gives more than 0 for each cell that's *crossed*: the gap between its two diagonals is over half
// of their spread, taking the greatest of each in any channel. So threads can vary in color, but
// the edge of a stripe is never crossed.
inline fn crossed_cells(reds: [u8], greens: [u8], blues: [u8], stride: Size) -> List<u8> {
  proved require stride < reds.size and reds.size == greens.size == blues.size
  claim result.size == reds.size - stride - 1

  List.filled_by(reds.size - stride - 1, at => {
    (r, g, b) =
      (diagonals(reds, at, stride), diagonals(greens, at, stride), diagonals(blues, at, stride))
    max(r.gap, max(g.gap, b.gap)).saturating_sub(max(r.spread, max(g.spread, b.spread)) / 2)
  })
}

// How much lighter both ends of one diagonal are than both of the other, and the most that either's
// own ends differ.
data Diagonals { gap: u8, spread: u8 }

inline fn diagonals(channel: [u8], at: Size, stride: Size) -> Diagonals {
  (a, b, c, d) = (channel[at], channel[at + 1], channel[at + stride], channel[at + stride + 1])
  Diagonals {
    gap: max(min(a, d).saturating_sub(max(b, c)), min(b, c).saturating_sub(max(a, d))),
    spread: max(max(a, d) - min(a, d), max(b, c) - min(b, c)),
  }
}

// Joins each patch of three by three in a grid, and puts the answer at its top left corner.
inline fn over_patches(grid: [u8], stride: Size, join: fn(u8, u8) -> u8) -> List<u8> {
  proved require grid.size >= 2 * stride + 2
  claim result.size == grid.size - 2 * stride - 2

  across = List.filled_by(grid.size - 2, at => join(join(grid[at], grid[at + 1]), grid[at + 2]))
  List.filled_by(
    across.size - 2 * stride,
    at => join(join(across[at], across[at + stride]), across[at + 2 * stride]),
  )
}
