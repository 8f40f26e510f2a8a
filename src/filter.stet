// Turns pixels' footprints and shading into colors, for one swatch. This is the hot loop.
//
// A pixel takes samples in a line along its slant, its own breadth apart, with weights that fall
// off evenly to 0 at its length. So as cloth turns away, new samples fade in, and no seam shows
// where their number changes. Each sample blends four texels on each of two levels.
import vectors { Vec2, vec2 }
import cpu/simd
import cpu/simd512
import ./footprint { Footprint, max_reach }
import ./picture { Color, max_side }
import ./swatch { Swatch, max_levels }
import ./texel { Row, Texel, lanes, zeros }

// Each sample is this much wider than the gap between them. With no overlap, a weave that's close
// to that gap would beat against the samples.
const overlap = 1.25

// Sixteen pixels, stored field by field so that each field is a vector. Lanes that aren't set are
// black points.
pub data Block {
  x: Row = zeros,
  y: Row = zeros,
  slant_x: Row = zeros,
  slant_y: Row = zeros,
  length: Row = zeros,
  breadth: Row = zeros,
  shade: Row = zeros,
}

// `shade` multiplies the cloth's light, so 1 leaves its color as it is.
pub fn Block.set(edit self, lane: Int, covered: Footprint, shade: F32) {
  @x[lane] = covered.center.x
  @y[lane] = covered.center.y
  @slant_x[lane] = covered.slant.x
  @slant_y[lane] = covered.slant.y
  @length[lane] = covered.length
  @breadth[lane] = covered.breadth
  @shade[lane] = shade
}

pub inline fn Block.copy_lane(edit self, lane: Int, from: Block, its_lane: Int) {
  @x[lane] = from.x[its_lane]
  @y[lane] = from.y[its_lane]
  @slant_x[lane] = from.slant_x[its_lane]
  @slant_y[lane] = from.slant_y[its_lane]
  @length[lane] = from.length[its_lane]
  @breadth[lane] = from.breadth[its_lane]
  @shade[lane] = from.shade[its_lane]
}

// The most samples that a lane takes on each side of its center, in any swatch.
pub inline fn Block.steepness(self, lane: Int) -> Int {
  ((@length[lane] / @breadth[lane]).ceil() - 1.0).to_int_clamped(0, max_reach - 1)
}

// How a pattern is laid on a panel: first turned clockwise about its top left corner, and then
// moved so that the corner is at `origin_mm` on the cloth.
pub data Placement { degrees: F32 = 0.0, origin_mm: Vec2<F32> = vec2(0.0, 0.0) }

// Takes millimeters on the cloth to repeats of the swatch.
pub type Mapping { origin: Vec2<F32>, to_u: Vec2<F32>, to_v: Vec2<F32>, texels_per_mm: F32 }

pub fn Mapping.of(cloth: Swatch, placement: Placement) -> Mapping {
  angle = F64(placement.degrees).to_radians()
  texels_per_mm = F64(cloth.width) / F64(cloth.width_mm)
  Mapping {
    origin: placement.origin_mm,
    to_u: vec2(angle.cos(), angle.sin()).scale(texels_per_mm / F64(cloth.width)).to_f32(),
    to_v: vec2(-angle.sin(), angle.cos()).scale(texels_per_mm / F64(cloth.height)).to_f32(),
    texels_per_mm: F32(texels_per_mm),
  }
}

// Returns a color for each lane of each block.
pub fn colors(blocks: [Block], cloth: Swatch, mapping: Mapping) -> List<Color> {
  var out = List<Color>.filled(blocks.size * lanes, 0)
  filter_blocks(blocks, cloth, mapping, edit out)
  out
}

// Where each lane's samples are, in repeats. Sample i is at `u + i * step_u`, with a weight of
// `reach - |i|`. Its light is mostly from `level`, and `blend` of it is from the next.
data Samples {
  u: Row = zeros,
  v: Row = zeros,
  step_u: Row = zeros,
  step_v: Row = zeros,
  reach: Row = zeros,
  level: [i32; lanes] = [0; lanes],
  blend: Row = zeros,
}

// One level of the ladder for each lane.
data Levels {
  start: [i32; lanes] = [0; lanes],
  stride: [i32; lanes] = [0; lanes],
  width: Row = zeros,
  height: Row = zeros,
}

simd fn filter_blocks(blocks: [Block], cloth: Swatch, mapping: Mapping, edit out: [Color]) {
  require out.size == blocks.size * lanes

  simd.enable_gathers()
  simd512.enable()
  texels = cloth.texels[..]
  for at, block in blocks {
    samples = plan_samples(block, mapping)
    (fine, coarse) = (levels_at(cloth, samples.level, 0), levels_at(cloth, samples.level, 1))
    var farthest = i32(0)
    for k in 0..lanes {
      farthest =
        max(farthest, i32((samples.reach[k].ceil() - 1.0).to_int_clamped(0, max_reach - 1)))
    }

    var light = [zeros; 3], total = zeros
    for sample in -Int(farthest)..Int(farthest) + 1 {
      i = F32(sample)
      var u = zeros, v = zeros, fine_weight = zeros, coarse_weight = zeros
      for k in 0..lanes {
        u[k] = wrapped(samples.step_u[k].mul_add(i, samples.u[k]))
        v[k] = wrapped(samples.step_v[k].mul_add(i, samples.v[k]))
        weight = at_least(samples.reach[k] - i.abs(), 0.0)
        total[k] += weight
        coarse_weight[k] = weight * samples.blend[k]
        fine_weight[k] = weight - coarse_weight[k]
      }

      add_sample(texels, fine, u, v, fine_weight, edit light)
      add_sample(texels, coarse, u, v, coarse_weight, edit light)
    }

    var shaded = [Texel(0); lanes]
    for k in 0..lanes {
      gain = block.shade[k] / total[k]
      shaded[k] = texel.of_light(light[0][k] * gain, light[1][k] * gain, light[2][k] * gain)
    }

    edit row = out.chunk(at, lanes)
    for k in 0..lanes { row[k] = texel.to_color(shaded[k]) }
  }
}

inline fn plan_samples(block: Block, mapping: Mapping) -> Samples {
  Mapping { origin, to_u, to_v, texels_per_mm } = mapping
  var samples = Samples {}
  for k in 0..lanes {
    (x, y) = (block.x[k] - origin.x, block.y[k] - origin.y)
    samples.u[k] = x * to_u.x + y * to_u.y
    samples.v[k] = x * to_v.x + y * to_v.y

    // Samples are at least a texel apart, so a coarse swatch takes fewer of them.
    step = at_least(block.breadth[k], 1.0 / texels_per_mm)
    samples.step_u[k] = (block.slant_x[k] * to_u.x + block.slant_y[k] * to_u.y) * step
    samples.step_v[k] = (block.slant_x[k] * to_v.x + block.slant_y[k] * to_v.y) * step
    samples.reach[k] = at_most(at_least(block.length[k] / step, 1.0), F32(max_reach))

    // The float's own exponent and fraction say that texels_wide is 2^level * (1 + blend).
    texels_wide = at_least(block.breadth[k] * texels_per_mm * overlap, 1.0)
    bits = texels_wide.bits()
    samples.level[k] = i32.wrap(bits >> 23) -% 127
    samples.blend[k] = F32.from_bits((bits & 0x7f_ffff) | 0x3f80_0000) - 1.0
  }

  samples
}

// Above the ladder's top, a sample covers whole repeats, and the top's one texel is their mean.
inline fn levels_at(cloth: Swatch, wanted: [i32; lanes], further: i32) -> Levels {
  var levels = Levels {}
  (top, full_width, full_height) = (i32(cloth.top), i32(cloth.width), i32(cloth.height))
  for k in 0..lanes {
    level = min(wanted[k] +% further, top) & (max_levels - 1)
    width = max(full_width >> level, 1)
    levels.start[k] = cloth.starts[Int(level)]
    levels.stride[k] = width + 2
    levels.width[k] = F32(width)
    levels.height[k] = F32(max(full_height >> level, 1))
  }

  levels
}

// Adds the four texels around each lane's point. Its indexes can't wrap, because a whole ladder has
// fewer than 2^31 texels.
inline fn add_sample(
  texels: [Texel],
  levels: Levels,
  u: Row,
  v: Row,
  weight: Row,
  edit light: [Row; 3],
) {
  var at = [[i32(0); lanes]; 4], share = [zeros; 4]
  for k in 0..lanes {
    // Texels' centers are half a texel in, and the border moves them by a whole one.
    (x, y) = (u[k].mul_add(levels.width[k], 0.5), v[k].mul_add(levels.height[k], 0.5))
    (column, row) = (i32(x.to_int_clamped(0, max_side)), i32(y.to_int_clamped(0, max_side)))
    at[0][k] = levels.start[k] +% row *% levels.stride[k] +% column
    at[1][k] = at[0][k] +% 1
    at[2][k] = at[0][k] +% levels.stride[k]
    at[3][k] = at[2][k] +% 1

    rightward = x - F32(column)
    lower = weight[k] * (y - F32(row))
    upper = weight[k] - lower
    share[1][k] = upper * rightward
    share[0][k] = upper - share[1][k]
    share[3][k] = lower * rightward
    share[2][k] = lower - share[3][k]
  }

  for corner in 0..4 {
    var found = [Texel(0); lanes]
    for k in 0..lanes { found[k] = texels[Int(at[corner][k])] }
    for k in 0..lanes {
      (r, g, b) = (texel.red(found[k]), texel.green(found[k]), texel.blue(found[k]))
      light[0][k] = (r * share[corner][k]).mul_add(r, light[0][k])
      light[1][k] = (g * share[corner][k]).mul_add(g, light[1][k])
      light[2][k] = (b * share[corner][k]).mul_add(b, light[2][k])
    }
  }
}

// The place within a repeat, from 0 to 1. From 2^23 repeats out, an F32 has no fraction and this is
// 0, so it's 0 as well for a place that has overflowed.
inline fn wrapped(repeats: F32) -> F32 { at_least(repeats - repeats.floor(), 0.0) }

// Unlike max and min, these take one instruction, and give the limit for a NaN.
inline fn at_least(x: F32, low: F32) -> F32 {
  if x > low { x } else { low }
}

inline fn at_most(x: F32, high: F32) -> F32 {
  if x < high { x } else { high }
}
