// A smaller form of a block, which loses nothing. Along a row of one triangle, each part of the
// footprint is within a few of an F32's steps of a parabola, so this keeps that and the
// differences.
import masks
import cpu/simd512
import ./block { Block }
import ./texel { Row, lanes, zeros }

const parts = 6

// Each part's difference is a signed number of this many bits, so a word holds them all.
const difference_bits = 5

// The lane where a parabola's `t` is 0.
const middle = lanes / 2

data Parabola { height: F32 = 0.0, slope: F32 = 0.0, bend: F32 = 0.0 }

inline fn Parabola.through(row: Row) -> Parabola {
  (before, after) = (row[1] - row[middle], row[lanes - 1] - row[middle])
  reach = F32(middle - 1)
  Parabola {
    height: row[middle],
    slope: (after - before) * (0.5 / reach),
    bend: (after + before) * (0.5 / (reach * reach)),
  }
}

inline fn Parabola.bits_at(self, lane: Int) -> u32 {
  t = F32(lane - middle)
  @bend.mul_add(t, @slope).mul_add(t, @height).bits()
}

pub type Smooth { shade: Row, differences: [u32; lanes], parabolas: [Parabola; parts] }

// Returns none if the block isn't smooth enough.
pub simd fn Smooth.of(pixels: Block) -> Smooth? {
  simd512.enable()
  rows = [pixels.x, pixels.y, pixels.slant_x, pixels.slant_y, pixels.length, pixels.breadth]
  var differences = [u32(0); lanes], parabolas = [Parabola {}; parts], misfits = [u32(0); lanes]
  for part in 0..parts {
    curve = Parabola.through(rows[part])
    for k in 0..lanes {
      difference = rows[part][k].bits() -% curve.bits_at(k)
      misfits[k] |= difference ^ widened(difference, 0)
      differences[k] |= (difference & ((1 << difference_bits) - 1)) << (part * difference_bits)
    }

    parabolas[part] = curve
  }

  if masks.bitmask_x16(k => misfits[k] != 0) != 0 { return none }
  Smooth { shade: pixels.shade, differences, parabolas }
}

// One part's difference, with its sign carried up through the word.
inline fn widened(differences: u32, part: Int) -> u32 {
  u32.wrap(i32.wrap(differences <<% (32 - (part + 1) * difference_bits)) >> (32 - difference_bits))
}

pub simd fn blocks_of(smooths: [Smooth]) -> List<Block> {
  simd512.enable()
  smooths.map(one => {
    var rows = [zeros; parts]
    for part in 0..parts {
      curve = one.parabolas[part]
      for k in 0..lanes {
        rows[part][k] = F32.from_bits(curve.bits_at(k) +% widened(one.differences[k], part))
      }
    }

    [x, y, slant_x, slant_y, length, breadth] = rows
    Block { x, y, slant_x, slant_y, length, breadth, shade: one.shade }
  })
}
