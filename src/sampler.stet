// Finds the light of the cloth under each pixel's footprint. This is the hot loop.
//
// A pixel takes samples in a line along its slant, its own breadth apart, with weights that fall
// off evenly to 0 at its length. So as cloth turns away, new samples fade in, and no seam shows
// where their number changes. Each sample blends four texels on each of two levels. Where those
// four are in a tabby that's too fine to see, it fades to their mean.
part proofs/rounding

import masks
import vectors { vec2 }
import cpu/simd
import cpu/simd512
import ./block { Block }
import ./fading
import ./footprint { max_reach, overlap }
import ./levels { Indexes, LaneLevel, Levels, split }
import ./limits { at_least, at_most }
import ./picture { Color }
import ./placement { Mapping }
import ./row { Row, lanes, zeros }
import ./stretch { max_stretched_reach }
import ./swatch { max_levels }
import ./texel { Lights, Texel }

// The most samples that any pixel takes on each side of its middle one.
const farthest = max_stretched_reach - 1

// Each sample's offset from the middle one, and its distance. Reading these as floats saves the
// vector units some work. The table runs on past the last sample, where there's no weight.
const positions: [(F32, F32); 3 * farthest + 1] = sample_positions()

fn sample_positions() -> [(F32, F32); 3 * farthest + 1] {
  var found = [(F32(0), F32(0)); 3 * farthest + 1]
  for i, edit position in found { position = (F32(i - farthest), F32(i - farthest).abs()) }
  found
}

// A pixel's light has been rounded at most 145 times, each by a part in 2^24, and its root has half
// of that error. This leaves room for a few more roundings. `sampled_root` proves that it's enough.
pub const max_root_error: F32 = 80.0 / 16_777_216.0

// How many blocks ahead the sampler asks for its input.
const prefetch_blocks = 3

// Whether a pixel's light is multiplied by its shade. A ground's is, and a sheen's isn't.
pub type Shading = shaded | unshaded

// Returns a shaded color for each lane of each block.
pub fn colors(blocks: [Block], texels: [Texel], mapping: Mapping) -> List<Color> {
  require 0 < texels.size < 1 << 31
  claim result.size == blocks.size * lanes

  var out = List<Color>.filled(blocks.size * lanes, 0)
  sample(blocks, texels, mapping, :shaded, (at, light) => {
    out.chunk(at, lanes).copy_from(texel.colors_of(light, texel.unplacing))
  })

  out
}

// Returns each block's light, before it's rounded to colors or cut off at white.
pub fn lights(
  blocks: [Block],
  texels: [Texel],
  mapping: Mapping,
  shading: Shading,
) -> List<Lights> {
  require 0 < texels.size < 1 << 31
  claim result.size == blocks.size

  var found = List.filled(blocks.size, [zeros; 3])
  sample(blocks, texels, mapping, shading, (at, light) => { found[at] = light })
  found
}

// Gives `put` each block's position and its light.
inline fn sample(
  blocks: [Block],
  texels: [Texel],
  mapping: Mapping,
  shading: Shading,
  put: fn(Int, Lights),
) {
  if mapping.stretch is some(it) {
    sample_blocks<max_stretched_reach>(it.remeasure(blocks), texels, mapping, shading, put)
  } else {
    sample_blocks<max_reach>(blocks, texels, mapping, shading, put)
  }
}

// `reach` is how many times as long as it's broad a footprint can be.
//
// Each pass aims one block's taps while it reads those of the block before. So a gather never waits
// for its indexes, and there's arithmetic to do while it runs.
simd fn sample_blocks<reach>(
  blocks: [Block],
  texels: [Texel],
  mapping: Mapping,
  shading: Shading,
  put: fn(Int, Lights),
) {
  require 0 < texels.size < 1 << 31

  simd.enable_gathers()
  simd512.enable()
  if blocks.is_empty() { return }
  (lefts, rights) = (texels[..texels.size - 1], texels[1..])
  var fine_taps = [Tap {}; 2 * reach - 1], coarse_taps = [Tap {}; 2 * reach - 1]
  var ready = 0, has_coarse_ready = false, fade = zeros, gain = zeros
  for at in 0..=blocks.size {
    if at + prefetch_blocks < blocks.size { blocks[at + prefetch_blocks].prefetch() }
    next = blocks[min(at, blocks.size - 1)]
    samples = plan_samples<reach>(next, mapping)
    (fine, coarse) = (mapping.fine.pick(samples.level), mapping.coarse.pick(samples.level))
    each_side = samples.each_side<reach>()
    count = 2 * each_side + 1

    // A swatch that's magnified has nothing to add from the coarser level.
    has_coarse = masks.bitmask_x16(k => samples.blend[k] > 0.0) != 0

    var light = [zeros; 3], total = zeros
    for n in 0..max(count, ready) {
      if n < ready { fine_taps[n].add_light(lefts, rights, fade, edit light) }
      point = samples.point(n - each_side)
      for k in 0..lanes { total[k] += point.weight[k] }
      fine_taps[n].aim(fine, point, point.fine_weight)
      if n < ready and has_coarse_ready {
        coarse_taps[n].add_light(lefts, rights, none, edit light)
      }

      if has_coarse { coarse_taps[n].aim(coarse, point, point.coarse_weight) }
    }

    for k in 0..lanes {
      for channel in 0..3 { light[channel][k] *= gain[k] }
      gain[k] = (if shading is :shaded { next.shade[k] } else { 1.0 }) / total[k]
    }

    if at > 0 { put(at - 1, light) }
    (ready, has_coarse_ready, fade) = (count, has_coarse, samples.fade)
  }
}

// Where each lane's samples are, in repeats. Sample i is at `u + i * step_u`, with a weight of
// `reach - |i|`. Its light is mostly from `level`, and `blend` of it is from the next. A tabby
// loses `fade` of its contrast.
data Samples {
  u: Row = zeros,
  v: Row = zeros,
  step_u: Row = zeros,
  step_v: Row = zeros,
  reach: Row = zeros,
  level: [LaneLevel; lanes] = [0; lanes],
  blend: Row = zeros,
  fade: Row = zeros,
}

inline fn plan_samples<reach>(pixels: Block, mapping: Mapping) -> Samples {
  Mapping { start, to_u, to_v, texels_per_mm, to_column, to_row, .. } = mapping
  var samples = Samples {}
  for k in 0..lanes {
    samples.u[k] = pixels.x[k] * to_u.x + pixels.y[k] * to_u.y + start.x
    samples.v[k] = pixels.x[k] * to_v.x + pixels.y[k] * to_v.y + start.y

    // A sample is at least a texel wide, so a coarse swatch takes fewer, with the same overlap.
    step = at_least(pixels.breadth[k], 1.0 / (texels_per_mm * overlap))
    samples.step_u[k] = (pixels.slant_x[k] * to_u.x + pixels.slant_y[k] * to_u.y) * step
    samples.step_v[k] = (pixels.slant_x[k] * to_v.x + pixels.slant_y[k] * to_v.y) * step
    samples.reach[k] = at_most(at_least(pixels.length[k] / step, 1.0), F32(reach))

    // The float's own exponent and fraction say that texels_wide is 2^level * (1 + blend).
    texels_wide = at_least(pixels.breadth[k] * texels_per_mm * overlap, 1.0)
    bits = texels_wide.bits()
    samples.level[k] = min((bits >> 23) -% 127, max_levels - 1)
    samples.blend[k] = F32.from_bits((bits & 0x7f_ffff) | 0x3f80_0000) - 1.0

    slant = vec2(pixels.slant_x[k], pixels.slant_y[k])
    course = vec2(slant.dot(to_column), slant.dot(to_row))
    samples.fade[k] = fading.fade_for(course, pixels.length[k], pixels.breadth[k], texels_per_mm)
  }

  samples
}

// How many samples on each side of the middle one have any weight in any lane.
inline fn Samples.each_side<reach>(self) -> Int {
  var count = 0
  while count < reach - 1
      and masks.bitmask_x16(k => @reach[k] > positions[farthest + count + 1].1) != 0 {
    count += 1
  }

  count
}

// One sample for each lane. Its place within a repeat is from 0 to 1, or a NaN if it overflowed.
data Point {
  u: Row = zeros,
  v: Row = zeros,
  weight: Row = zeros,
  fine_weight: Row = zeros,
  coarse_weight: Row = zeros,
}

inline fn Samples.point(self, number: Int) -> Point {
  (offset, distance) = positions[farthest + number]
  var point = Point {}
  for k in 0..lanes {
    (u, v) = (@step_u[k].mul_add(offset, @u[k]), @step_v[k].mul_add(offset, @v[k]))
    point.u[k] = u - u.floor()
    point.v[k] = v - v.floor()
    point.weight[k] = at_least(@reach[k] - distance, 0.0)
    (point.fine_weight[k], point.coarse_weight[k]) = divided(point.weight[k], @blend[k])
  }

  point
}

// One sample on one level: the left two of its four texels, and the share that each of the four
// has.
data Tap { above: Indexes = [0; lanes], below: Indexes = [0; lanes], shares: [Row; 4] = [zeros; 4] }

inline fn Tap.aim(edit self, levels: Levels, point: Point, weight: Row) {
  var above = [i32(0); lanes], shares = [zeros; 4]
  for k in 0..lanes {
    // Texels' centers are half a texel in, and the border moves them by a whole one. From 2^23
    // repeats out, an F32 has no fraction, so a place that has overflowed is at the start too.
    x = at_least(point.u[k].mul_add(levels.width[k], 0.5), 0.5)
    y = at_least(point.v[k].mul_add(levels.height[k], 0.5), 0.5)

    (column, rightward) = split(x)
    (row, downward) = split(y)
    above[k] = levels.index(k, row, column)

    (upper, lower) = divided(weight[k], downward)
    (shares[0][k], shares[1][k]) = divided(upper, rightward)
    (shares[2][k], shares[3][k]) = divided(lower, rightward)
  }

  for k in 0..lanes { @above[k] = above[k] }
  for k in 0..lanes { @below[k] = above[k] +% levels.stride[k] }
  for corner in 0..4 {
    for k in 0..lanes { @shares[corner][k] = shares[corner][k] }
  }
}

// `rights` is one texel on from `lefts`, and as long, so one test of an index serves for both. A
// coarser level has no weave to fade.
inline fn Tap.add_light(self, lefts: [Texel], rights: [Texel], fade: Row?, edit light: Lights) {
  Tap { above, below, .. } = self
  var found = [[Texel(0); lanes]; 4]
  for k in 0..lanes {
    (found[0][k], found[1][k]) = (lefts[Int(above[k])], rights[Int(above[k])])
  }

  for k in 0..lanes {
    (found[2][k], found[3][k]) = (lefts[Int(below[k])], rights[Int(below[k])])
  }

  var shares = @shares
  if fade is some(it) { fading.even_out(found[0], it, edit shares) }
  for corner in 0..4 {
    for k in 0..lanes {
      (one, share) = (found[corner][k], shares[corner][k])
      light[0][k] = with_light(light[0][k], texel.red(one), share)
      light[1][k] = with_light(light[1][k], texel.green(one), share)
      light[2][k] = with_light(light[2][k], texel.blue(one), share)
    }
  }
}

// Takes a part out of a weight, and returns what's left and what was taken.
inline fn divided(weight: F32, part: F32) -> (F32, F32) {
  taken = weight * part
  (weight - taken, taken)
}

// Adds a share of a texel's light.
inline fn with_light(light: F32, root: F32, share: F32) -> F32 {
  (root * share).mul_add(root, light)
}
