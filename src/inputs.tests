// Made-up cloth and pixels, which the tests share.
import random
import vectors { Vec3, vec2, vec3 }
import ./block { Block }
import ./finish { Shines }
import ./footprint { Footprint }
import ./picture { Color, Picture, Side }
import ./row { lanes }
import ./slow
import ./swatch { Swatch }

// A black stripe and then a white one, which run down the cloth.
pub fn stripes_down(texels: Side, period_mm: F32) -> Swatch {
  Swatch.new(Picture.filled_by(texels, 3, (x, _) => stripe_at(x, texels)), period_mm)
}

// A black stripe and then a white one, which run across the cloth.
pub fn stripes_across(texels: Side, period_mm: F32) -> Swatch {
  Swatch.new(Picture.filled_by(texels, texels, (_, y) => stripe_at(y, texels)), period_mm)
}

fn stripe_at(texel: Int, period: Side) -> Color {
  if 2 * texel < period { 0 } else { 0xffffff }
}

// Five black stripes and five white ones, so that the ladder's texels don't line up with them.
pub fn five_stripes(texels_each: Int) -> Swatch {
  side = 10 * texels_each
  Swatch.new(
    Picture.filled_by(side, side, (_, y) => if y / texels_each % 2 == 0 { 0 } else { 0xffffff }),
    5.0,
  )
}

// The smallest repeat of a black and white tabby, with a pixel for each crossing.
pub fn tabby() -> Picture {
  Picture.filled_by(2, 2, (x, y) => if x == y { 0 } else { 0xffffff })
}

pub fn noise(width: Side, height: Side, seed: u32) -> Picture {
  var rng = random.new(seed)
  Picture.filled_by(width, height, (_, _) => u32(rng.below(1 << 24)))
}

// Noise, or noise with a tabby of uneven threads in some of it, which may wrap around.
pub fn design(width: Side, height: Side, seed: u32, has_weave: Bool) -> Picture {
  grain = noise(width, height, seed)
  if not has_weave { return grain }
  var rng = random.new(~seed)
  (left, top) = (rng.below(width), rng.below(height))
  (wide, high) = (1 + rng.below(width + 4), 1 + rng.below(height + 4))
  (threads, uneven) = (noise(2, 1, ~seed), Color(((1 << rng.below(8)) - 1) * 0x01_0101))
  Picture.filled_by(width, height, (x, y) => {
    (column, row) = ((x + left) % width, (y + top) % height)
    if column >= wide or row >= high { return grain.at(x, y) }
    threads.at((column + row) % 2, 0) ^ (grain.at(x, y) & uneven)
  })
}

// A shape of pixel, from nearly 8 times as wide as high to nearly 8 times as high as wide. It's
// none for a repeat that's given no height.
pub type Aspect = i8?

// The height to give a repeat whose pixels have this shape.
pub fn height_for(repeat: Picture, width_mm: F32, aspect: Aspect) -> F32? {
  F32(slow.size_of(repeat, width_mm, none).y * 7.99.pow(F64(try aspect) / 128.0))
}

// Each finish's shine is 0, or anything from a billionth to 2.
pub fn any_shines(edit rng: random.Rng) -> Shines {
  var shines: Shines = 0
  for i in 0..3 {
    shine = if rng.below(4) == 0 { 0.0 } else { 2.0 * 5e-10.pow(rng.float().powi(3)) }
    shines |= u64(F32(shine).bits() >> 10) << (21 * i)
  }

  shines
}

// Pixels that cover from a hundredth of a millimeter to a hundred, at any slant.
pub fn any_footprints(count: Size, seed: u32) -> List<Footprint> {
  var rng = random.new(seed)
  List.filled_by(count, _ => {
    size = 10.0.pow(4.0 * rng.float() - 2.0)
    center = vec2(rng.float() - 0.5, rng.float() - 0.5).scale(400.0)
    right = vec2(rng.float() - 0.5, rng.float() - 0.5).scale(size)
    Footprint.of(center, right, vec2(rng.float() - 0.5, rng.float() - 0.5).scale(size))
  })
}

// The last block may have lanes to spare.
pub fn in_blocks(footprints: [Footprint], shades: [F32]) -> List<Block> {
  var blocks = List.filled(footprints.size.ceil_div(lanes), Block {})
  for i, covered in footprints {
    blocks[i / lanes].set(i % lanes, covered)
    blocks[i / lanes].shade[i % lanes] = shades[i]
  }

  blocks
}

// A point in the cube around the origin whose sides are 1.
pub fn any_point(edit rng: random.Rng) -> Vec3<F64> {
  vec3(rng.float() - 0.5, rng.float() - 0.5, rng.float() - 0.5)
}
