import random
import vectors { vec2 }
import ./footprint { Footprint }

// A row of pixels across a floor that slants away.
fn on_a_floor(start: F64) -> Block {
  var pixels = Block {}
  for k in 0..lanes {
    distance = 1.0 / (1.0 - (start + F64(k)) / 4000.0)
    center = vec2(300.0 + start + F64(k), 900.0).scale(distance)
    pixels.set(k, Footprint.of(center, vec2(distance, 0.2), vec2(1.0, 3.0 * distance * distance)))
    pixels.shade[k] = F32(k % 3)
  }

  pixels
}

test "a row of a flat panel is smooth, and comes back as it was" (start: u8) {
  pixels = on_a_floor(F64(start))
  expect blocks_of([Smooth.of(pixels) else panic("it isn't smooth")]) == [pixels]
}

test "a block that's been disturbed is refused, or else comes back as it was" (
  start: u8,
  seed: u32,
) {
  var rng = random.new(seed), pixels = on_a_floor(F64(start))
  (lane, steps) = (rng.below(lanes), u32.wrap(rng.below(49) - 24))
  edit row = match rng.below(3) {
    0 => pixels.x
    1 => pixels.slant_y
    else => pixels.breadth
  }

  row[lane] = F32.from_bits(row[lane].bits() +% steps)
  if Smooth.of(pixels) is some(packed) { expect blocks_of([packed]) == [pixels] }
}

test "a block with a number that's out of all proportion isn't smooth" {
  var pixels = on_a_floor(0.0)
  pixels.length[each(0..lanes)] = each(F32(0), -1.0, F32.infinity(), F32.max_value())
  expect Smooth.of(pixels) is none
}
