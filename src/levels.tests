import ./picture

// With `taps_are_in_ladder`, this is why the filter never reads outside a level.
test "every F32 that a sample can be at is split exactly into a texel and a share of the next" {
  set_time_limit(120s)
  var right = 0
  for bits in F32(0.5).bits()..=(F32(picture.max_side) + 0.5).bits() {
    place = F32.from_bits(bits)
    (rounded, rest) = split(place)
    right += Int(0.0 <= rest <= 1.0 and F64(rounded - whole_bits) + F64(rest) == F64(place))
  }

  // That's sixteen doublings, and then 32,768 to 32,768.5.
  expect right == (16 << 23) + 129
}
