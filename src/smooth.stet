// A smaller form of a block, which loses nothing. Along a row of one triangle, each part of the
// footprint is within a few of an F32's steps of a parabola, so this keeps that and the
// differences.
import masks
import cpu/simd512
import ./block { Block, Lane }
import ./row { Row, lanes, zeros }

const parts = 6

// Each part's difference is a signed number of this many bits, so a word holds them all.
const difference_bits = 5

// The lane where a parabola's `t` is 0.
const middle = lanes / 2

data Parabola { height: F32 = 0.0, slope: F32 = 0.0, bend: F32 = 0.0 }

inline fn Parabola.through(row: Row) -> Parabola {
  (before, after) = (row[1] - row[middle], row[lanes - 1] - row[middle])
  reach = F32(middle - 1)
  Parabola {
    height: row[middle],
    slope: (after - before) * (0.5 / reach),
    bend: (after + before) * (0.5 / (reach * reach)),
  }
}

inline fn Parabola.bits_at(self, lane: Int) -> u32 {
  require 0 <= lane < lanes
  claim never panics

  t = F32(lane - middle)
  @bend.mul_add(t, @slope).mul_add(t, @height).bits()
}

pub type Smooth { shade: Row, differences: [u32; lanes], parabolas: [Parabola; parts] }

// What unpacking gives for one pixel.
pub spec fn Smooth.lane(self, k: Int) -> Lane {
  Lane {
    x: @part_at(0, k),
    y: @part_at(1, k),
    slant_x: @part_at(2, k),
    slant_y: @part_at(3, k),
    length: @part_at(4, k),
    breadth: @part_at(5, k),
    shade: @shade[k],
  }
}

pub spec fn Smooth.holds(self, pixels: Block) -> Bool {
  every k in 0..lanes { identical(@lane(k), pixels.lane(k)) }
}

spec fn Smooth.part_at(self, part: Int, lane: Int) -> F32 {
  require 0 <= part < parts, 0 <= lane < lanes

  F32.from_bits(@parabolas[part].bits_at(lane) +% widened(@differences[lane], part))
}

// Returns none if the block isn't smooth enough.
pub simd fn Smooth.of(pixels: Block) -> Smooth? {
  claim if result is some(packed) { packed.holds(pixels) }

  simd512.enable()
  rows = [pixels.x, pixels.y, pixels.slant_x, pixels.slant_y, pixels.length, pixels.breadth]
  var differences = [u32(0); lanes], parabolas = [Parabola {}; parts], misfits = [u32(0); lanes]
  for part in 0..parts {
    invariant every k in 0..lanes { differences[k] >> (part * difference_bits) == 0 }
    invariant every k in 0..lanes {
      every done in 0..part {
        misfits[k] != 0
          or rows[done][k].bits() == parabolas[done].bits_at(k) +% widened(differences[k], done)
      }
    }

    curve = Parabola.through(rows[part])
    spec earlier = differences
    spec missed = misfits
    for k in 0..lanes {
      invariant every j in 0..k {
        every done in 0..part { widened(differences[j], done) == widened(earlier[j], done) }
      }

      invariant every j in 0..k {
        misfits[j] != 0
          or (missed[j] == 0
            and rows[part][j].bits() == curve.bits_at(j) +% widened(differences[j], part))
      }

      difference = rows[part][k].bits() -% curve.bits_at(k)
      misfits[k] |= difference ^ widened(difference, 0)
      differences[k] = with_difference(differences[k], part, difference)
      prove misfits[k] != 0 or (missed[k] == 0 and difference == widened(difference, 0))
    }

    parabolas[part] = curve
  }

  if masks.bitmask_x16(k => misfits[k] != 0) != 0 { return none }
  Smooth { shade: pixels.shade, differences, parabolas }
}

// Adds the low bits of one more part's difference to a word.
inline fn with_difference(differences: u32, part: Int, difference: u32) -> u32 {
  proved require 0 <= part < parts and differences >> (part * difference_bits) == 0
  claim result >> ((part + 1) * difference_bits) == 0
  claim widened(result, part) == widened(difference, 0)
  claim every done in 0..part { widened(result, done) == widened(differences, done) }

  differences | ((difference & ((1 << difference_bits) - 1)) << (part * difference_bits))
}

// One part's difference, with its sign carried up through the word.
inline fn widened(differences: u32, part: Int) -> u32 {
  require 0 <= part < parts
  claim never panics

  u32.wrap(i32.wrap(differences <<% (32 - (part + 1) * difference_bits)) >> (32 - difference_bits))
}

pub simd fn blocks_of(smooths: [Smooth]) -> List<Block> {
  claim result.size == smooths.size
  claim every i, one in smooths { one.holds(result[i]) }

  simd512.enable()
  smooths.map(one => {
    var rows = [zeros; parts]
    for part in 0..parts {
      curve = one.parabolas[part]
      for k in 0..lanes {
        rows[part][k] = F32.from_bits(curve.bits_at(k) +% widened(one.differences[k], part))
      }
    }

    [x, y, slant_x, slant_y, length, breadth] = rows
    Block { x, y, slant_x, slant_y, length, breadth, shade: one.shade }
  })
}

// A block that's packed comes back as it was, bit for bit.
pub proof fn comes_back(pixels: Block) {
  claim if Smooth.of(pixels) is some(packed) { identical(blocks_of([packed])[0], pixels) }
}
