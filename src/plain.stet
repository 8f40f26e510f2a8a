// The shortcut for a plain swatch, which gives just the colors that the sampler would.
import masks
import cpu/simd
import cpu/simd512
import ./block { Block, is_full, lane_at }
import ./picture { Color }
import ./placement { Mapping }
import ./row { Row, lanes, zeros }
import ./sampler { max_root_error }
import ./texel { Texel }

// How many blocks ahead it asks for their shades.
const prefetch_blocks = 12

// Returns a color for each lane of each block. `texels` is the ladder of a swatch that's all
// `only`.
pub fn colors(blocks: [Block], only: Color, texels: [Texel], mapping: Mapping) -> List<Color> {
  require 0 < texels.size < 1 << 31
  claim never panics except [sampler.Tap.add_light]
  claim are_exact(result, blocks, blocks.size, only)

  var out = List<Color>.filled(blocks.size * lanes, 0)
  doubtful = shade_plain(blocks, only, edit out)

  // One color needs no stretching, and `max_root_error` only allows for `max_reach`.
  redone = sampler.colors(doubtful.map(doubt => blocks[doubt.at]), texels, mapping.unstretched())
  for i, doubt in doubtful {
    for k in 0..lanes {
      if doubt.has(k) { out[doubt.at * lanes + k] = redone[i * lanes + k] }
    }
  }

  out
}

// Whether each lane that's in full light, in the first `count` blocks, has this color.
spec fn are_exact(found: [Color], blocks: [Block], count: Int, only: Color) -> Bool {
  found.size == blocks.size * lanes and every place in 0..count * lanes {
    if is_full(lane_at(blocks, place).shade) { found.get(place) == only }
  }
}

// A block, and a bit for each of its lanes whose color isn't settled.
data Doubt { at: Size, lane_bits: u16 }

inline fn Doubt.has(self, k: Int) -> Bool {
  require 0 <= k < lanes

  (@lane_bits >> k) & 1 == 1
}

spec fn Doubt.spares_full_light(self, blocks: [Block]) -> Bool {
  @at < blocks.size and every k in 0..lanes { not (@has(k) and is_full(blocks[@at].shade[k])) }
}

// A plain swatch needs no samples, since their mean is its own light, apart from rounding. This
// returns the lanes in which that rounding could decide a color, for the sampler to do.
simd fn shade_plain(blocks: [Block], only: Color, edit out: [Color]) -> List<Doubt> {
  require out.size == blocks.size * lanes
  claim result.size <= blocks.size and every doubt in result { doubt.spares_full_light(blocks) }
  claim are_exact(out, blocks, blocks.size, only)

  simd.enable_gathers()
  simd512.enable()
  var doubtful = List<Doubt>()
  for at, pixels in blocks {
    if at + prefetch_blocks < blocks.size { blocks[at + prefetch_blocks].shade.prefetch(0) }
    var gains = zeros
    for k in 0..lanes { gains[k] = pixels.shade[k].sqrt() }
    prove every k in 0..lanes {
      if is_full(pixels.shade[k]) { is_full(gains[k]) }
    }

    darkest = shaded(only, gains, 1.0 - max_root_error)
    lightest = shaded(only, gains, 1.0 + max_root_error)
    out.chunk(at, lanes).copy_from(darkest)
    lane_bits = masks.bitmask_x16(k => darkest[k] != lightest[k])
    if lane_bits != 0 { doubtful.push(Doubt { at, lane_bits }) }
  }

  doubtful
}

// A color whose roots are multiplied by `error`, and by each lane's gain.
inline fn shaded(color: Color, gains: Row, error: F32) -> [Color; lanes] {
  proved require is_full(error)
  claim every k in 0..lanes {
    if is_full(gains[k]) { result[k] == color }
  }

  stored = texel.of_color(color)
  found = [
    scaled(texel.red(stored), gains, error),
    scaled(texel.green(stored), gains, error),
    scaled(texel.blue(stored), gains, error),
  ]

  prove every k in 0..lanes {
    if is_full(gains[k]) { texel.color_at(found, texel.unplacing, k) == color }
  } by {
    texel.near_roots_give_color(color, found, k)
  }

  texel.colors_of_roots(found, texel.unplacing)
}

inline fn scaled(root: F32, gains: Row, error: F32) -> Row {
  proved require 0.0 <= root <= 2e9 and is_full(error)
  claim every k in 0..lanes {
    if is_full(gains[k]) { texel.is_near(result[k], root) }
  }

  var row = zeros
  for k in 0..lanes { row[k] = gains[k] * (root * error) }

  row
}
