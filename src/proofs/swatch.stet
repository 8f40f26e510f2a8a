// Terms and lemmas for the proof that a ladder's levels fit in its texels.
part of swatch

// How many texels come before a level.
spec fn start_of(width: Side, height: Side, level: Int) -> Int {
  decreases level
  claim result >= 0

  if not (0 < level <= max_levels) { return 0 }
  start_of(width, height, level - 1) + area_at(width, height, level - 1)
}

spec fn ladder_size(width: Side, height: Side) -> Int {
  start_of(width, height, max(width, height).bit_width())
}

// The largest swatch's texels fit the filter's indexes, and so do those of any other.
proof fn ladder_fits(width: Side, height: Side, level: Int) {
  require 0 <= level <= max_levels
  claim start_of(width, height, level) < 1 << 31

  is_within_largest(width, height, level)
  starts_rise(max_side, max_side, level, max_levels)
}

proof fn is_within_largest(width: Side, height: Side, level: Int) {
  require 0 <= level <= max_levels
  claim start_of(width, height, level) <= start_of(max_side, max_side, level)

  if level > 0 {
    is_within_largest(width, height, level - 1)
    prove side_at(width, level - 1) <= side_at(max_side, level - 1)
    prove side_at(height, level - 1) <= side_at(max_side, level - 1)
  }
}

proof fn starts_rise(width: Side, height: Side, level: Int, later: Int) {
  require 0 <= level <= later <= max_levels
  claim start_of(width, height, level) <= start_of(width, height, later)
}
