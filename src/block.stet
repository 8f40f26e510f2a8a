// How a View stores its pixels.
import ./footprint { Footprint, max_reach }
import ./row { Row, lanes, zeros }

// Sixteen pixels, stored field by field so that each field is a vector. Lanes that aren't set are
// black points.
pub data Block {
  x: Row = zeros,
  y: Row = zeros,
  slant_x: Row = zeros,
  slant_y: Row = zeros,
  length: Row = zeros,
  breadth: Row = zeros,

  // This multiplies the cloth's light, so 1 leaves its color as it is.
  shade: Row = zeros,
}

// All that's stored of one pixel.
pub spec data Lane {
  x: F32,
  y: F32,
  slant_x: F32,
  slant_y: F32,
  length: F32,
  breadth: F32,
  shade: F32,
}

pub spec fn Block.lane(self, k: Int) -> Lane {
  Lane {
    x: @x[k],
    y: @y[k],
    slant_x: @slant_x[k],
    slant_y: @slant_y[k],
    length: @length[k],
    breadth: @breadth[k],
    shade: @shade[k],
  }
}

// A lane, counting through some blocks.
pub spec fn lane_at(blocks: [Block], place: Int) -> Lane {
  pixels = blocks.get(place.floor_div(lanes)) else Block {}
  pixels.lane(place.floor_mod(lanes))
}

// Whether a shade is 1, give or take some rounding.
pub spec fn is_full(shade: F32) -> Bool { 0.9999 <= shade <= 1.0001 }

pub spec fn Block.is_in_full_light(self) -> Bool {
  every k in 0..lanes { is_full(@shade[k]) }
}

pub inline fn Block.set(edit self, lane: Int, covered: Footprint) {
  @x[lane] = covered.center.x
  @y[lane] = covered.center.y
  @slant_x[lane] = covered.slant.x
  @slant_y[lane] = covered.slant.y
  @length[lane] = covered.length
  @breadth[lane] = covered.breadth
}

pub inline fn Block.copy_lane(edit self, lane: Int, from: Block, its_lane: Int) {
  claim every k in 0..lanes {
    identical(@lane(k), if k == lane { from.lane(its_lane) } else { (old self).lane(k) })
  }

  @x[lane] = from.x[its_lane]
  @y[lane] = from.y[its_lane]
  @slant_x[lane] = from.slant_x[its_lane]
  @slant_y[lane] = from.slant_y[its_lane]
  @length[lane] = from.length[its_lane]
  @breadth[lane] = from.breadth[its_lane]
  @shade[lane] = from.shade[its_lane]
}

// The most samples that each lane takes on each side of its center, in any swatch.
pub simd fn Block.steepness(self) -> [u8; lanes] {
  claim every samples in result { samples < max_reach }

  var found = [u8(0); lanes]
  for k in 0..lanes {
    found[k] = u8(((@length[k] / @breadth[k]).ceil() - 1.0).to_int_clamped(0, max_reach - 1))
  }

  found
}

// Starts to bring the block into the cache.
pub inline fn Block.prefetch(self) {
  @x.prefetch(0)
  @y.prefetch(0)
  @slant_x.prefetch(0)
  @slant_y.prefetch(0)
  @length.prefetch(0)
  @breadth.prefetch(0)
  @shade.prefetch(0)
}
