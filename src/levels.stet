// Finds a texel in a swatch's ladder, on a level of its own for each lane.
import ./row { Row, lanes, zeros }
import ./swatch { Swatch, max_levels }

// From here up to twice this, an F32 is a whole number, which its low bits count.
const whole: F32 = 8_388_608.0
const whole_bits = Int(whole.bits())

// A level's number, as wide as a vector's lane.
pub type LaneLevel = u32 where it < max_levels

pub type Indexes = [i32; lanes]

// One level of the ladder for each lane. Its texel at a row and a column is at `origin + row *
// stride + column`, where those two are the bits of `whole` plus their numbers. The sum wraps
// around to the true index, because a whole ladder has fewer than 2^31 texels.
pub data Levels {
  origin: Indexes = [0; lanes],
  stride: Indexes = [0; lanes],
  width: Row = zeros,
  height: Row = zeros,
}

// Every level from `lowest` up. Above the ladder's top, a sample covers whole repeats, and the
// top's one texel is their mean.
pub fn Levels.of(cloth: Swatch, lowest: Int) -> Levels {
  require 0 <= lowest <= 1
  claim never panics
  claim every k in 0..max_levels { result.has(k, cloth, min(lowest + k, cloth.top)) }

  var levels = Levels {}
  for k in 0..max_levels {
    level = min(lowest + k, cloth.top)
    width = swatch.side_at(cloth.width, level)
    levels.stride[k] = i32(width + 2)
    levels.origin[k] = i32.wrap(cloth.starts[level] - whole_bits * (width + 3))
    levels.width[k] = F32(width)
    levels.height[k] = F32(swatch.side_at(cloth.height, level))
  }

  levels
}

// Whether lane k has this level of a swatch.
spec fn Levels.has(self, k: Int, cloth: Swatch, level: swatch.Level) -> Bool {
  require 0 <= k < lanes

  (width, height) = (swatch.side_at(cloth.width, level), swatch.side_at(cloth.height, level))
  @stride[k] == width + 2
    and (@origin[k] + whole_bits * (width + 3) - cloth.starts[level]) % (1 << 32) == 0
    and identical(@width[k], F32(width))
    and identical(@height[k], F32(height))
}

// Where a texel is in the ladder, given its row and column as the bits of `whole` plus each.
pub inline fn Levels.index(self, k: Int, row_bits: u32, column_bits: u32) -> i32 {
  @origin[k] +% i32.wrap(row_bits) *% @stride[k] +% i32.wrap(column_bits)
}

// Though the sum wraps around, it finds the right texel, and the three that are read with that one
// are in the ladder too. That `split` gives such a row and column is only tested.
pub proof fn taps_are_in_ladder(cloth: Swatch, lowest: Int, k: Int, row: Int, column: Int) {
  spec level = min(lowest + k, cloth.top)
  spec stride = swatch.side_at(cloth.width, level) + 2

  require 0 <= lowest <= 1 and 0 <= k < max_levels
  require 0 <= row <= swatch.side_at(cloth.height, level) and 0 <= column < stride - 1

  claim Levels.of(cloth, lowest).index(k, u32(whole_bits + row), u32(whole_bits + column))
    == cloth.starts[level] + row * stride + column
  claim cloth.starts[level] + (row + 1) * stride + column + 1 < cloth.texels.size
}

pub inline fn Levels.pick(self, wanted: [LaneLevel; lanes]) -> Levels {
  var levels = Levels {}
  for k in 0..lanes {
    levels.origin[k] = @origin[Int(wanted[k])]
    levels.stride[k] = @stride[Int(wanted[k])]
    levels.width[k] = @width[Int(wanted[k])]
    levels.height[k] = @height[Int(wanted[k])]
  }

  levels
}

// Splits a place into the bits of `whole` plus a whole number, and the rest. That rounds down,
// except that a whole number may give the one before it. That texel then has no share, so the light
// is the same, unless only one of the two cells is in a tabby.
pub inline fn split(place: F32) -> (u32, F32) {
  rounded = place + (whole - 0.5)
  (rounded.bits(), place - (rounded - whole))
}
