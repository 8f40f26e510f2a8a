// Adds a finish's light to what the filter finds for matte cloth.
import cpu/simd
import cpu/simd512
import ./block { Block, Lane, is_full, lane_at }
import ./filter
import ./finish { Finish, Shines, shine_of }
import ./limits { at_least }
import ./picture { Color }
import ./placement { Mapping }
import ./row { lanes, zeros }
import ./sampler
import ./swatch { Swatch }
import ./texel { Lights }

// Whether `colors` gives this color to a lane that has this footprint and shade, and these shines.
// That the lanes around it make no difference is only tested.
pub spec fn gives(cloth: Swatch, mapping: Mapping, seen: Lane, own: Shines, color: Color) -> Bool {
  opaque

  any blocks: List<Block> {
    any shines: List<Shines> {
      shines.size == blocks.size * lanes
        and colors(blocks, shines, cloth, mapping) returns _
        and any place, it in colors(blocks, shines, cloth, mapping) {
          it == color and identical(lane_at(blocks, place), seen) and shines[place] == own
        }
    }
  }
}

// Whether a pixel with these shines gets no light from this cloth's finish.
pub spec fn is_dull(cloth: Swatch, own: Shines) -> Bool { cloth.sheen is none or own == 0 }

// All that it gives for a plain swatch in full light, with no shine, is that swatch's color.
pub proof fn plain_is_exact(
  cloth: Swatch,
  mapping: Mapping,
  seen: Lane,
  own: Shines,
  color: Color,
) {
  about gives
  claim if gives(cloth, mapping, seen, own, color)
      and is_full(seen.shade)
      and is_dull(cloth, own)
      and cloth.only_color is some(only) {
    color == only
  }
}

// The same colors, with a claim that `colors` couldn't make of itself.
pub inline fn colors_for(
  blocks: [Block],
  shines: [Shines],
  cloth: Swatch,
  mapping: Mapping,
) -> List<Color> {
  require shines.size == blocks.size * lanes
  claim result.size == blocks.size * lanes
  claim every place, color in result {
    gives(cloth, mapping, lane_at(blocks, place), shines[place], color)
  }

  colors(blocks, shines, cloth, mapping)
}

// Returns a color for each lane of each block.
pub fn colors(blocks: [Block], shines: [Shines], cloth: Swatch, mapping: Mapping) -> List<Color> {
  require shines.size == blocks.size * lanes
  claim never panics except [sampler.Tap.add_light]
  claim result.size == blocks.size * lanes
  claim if cloth.only_color is some(only) {
    every place, color in result {
      if is_full(lane_at(blocks, place).shade) and is_dull(cloth, shines[place]) { color == only }
    }
  }

  // On a plain ground, a finish darkens no channel, and changes no pixel that doesn't shine.
  claim if cloth.only_color is not none and cloth.sheen is some(it) {
    every place, color in result {
      is_brightened(color, filter.colors(blocks, cloth, mapping)[place], shines[place], it.finish)
    }
  }

  given = cloth.sheen else return filter.colors(blocks, cloth, mapping)
  sheens = match given.tint {
    :color(only) => [texel.exact_light(only)].list()
    :ladder(texels) => sampler.lights(blocks, texels, mapping, :unshaded)
  }

  if cloth.only_color is some(only) {
    var out = filter.colors(blocks, cloth, mapping)
    brighten_plain(blocks, only, shines, given.finish, sheens, edit out)
    return out
  }

  brightened(sampler.lights(blocks, cloth.texels, mapping, :shaded), shines, given.finish, sheens)
}

// `sheens` has the sheen's light for each block, or one for them all.
simd fn brightened(
  grounds: [Lights],
  shines: [Shines],
  kind: Finish,
  sheens: [Lights],
) -> List<Color> {
  require shines.size == grounds.size * lanes, sheens.size == grounds.size or sheens.size == 1
  claim never panics
  claim result.size == shines.size

  simd.enable_gathers()
  simd512.enable()
  var out = List<Color>.filled(shines.size, 0)
  for at, ground in grounds {
    out.chunk(at, lanes).copy_from(
      with_added(
        ground,
        added_light(sheens[min(at, sheens.size - 1)], shines.chunk(at, lanes), kind),
      )
    )
  }

  out
}

// A plain ground needs no samples, but without them its light may round the other way. So this
// starts from the matte colors, and only raises the channels that the finish gives light.
simd fn brighten_plain(
  blocks: [Block],
  only: Color,
  shines: [Shines],
  kind: Finish,
  sheens: [Lights],
  edit out: [Color],
) {
  require out.size == shines.size == blocks.size * lanes,
    sheens.size == blocks.size or sheens.size == 1
  claim never panics
  claim every place, color in out { is_brightened(color, (old out)[place], shines[place], kind) }

  simd.enable_gathers()
  simd512.enable()
  stored = texel.of_color(only)
  roots = [texel.red(stored), texel.green(stored), texel.blue(stored)]
  for at, pixels in blocks {
    var ground = [zeros; 3]
    for channel, root in roots {
      for k in 0..lanes { ground[channel][k] = root * root * pixels.shade[k] }
    }

    added = added_light(sheens[min(at, sheens.size - 1)], shines.chunk(at, lanes), kind)
    edit row = out.chunk(at, lanes)
    row.copy_from(raised(row, with_added(ground, added), added))
  }
}

inline fn raised(matte: [Color], shining: [Color; lanes], added: Lights) -> [Color; lanes] {
  require matte.size == lanes
  claim every k in 0..lanes {
    is_no_darker(result[k], matte[k]) and (gains_light(added, k) or result[k] == matte[k])
  }

  var found = [Color(0); lanes]
  for k in 0..lanes {
    found[k] =
      raised_color(matte[k], shining[k], [added[0][k] > 0.0, added[1][k] > 0.0, added[2][k] > 0.0])
  }

  found
}

inline fn raised_color(matte: Color, shining: Color, gains: [Bool; 3]) -> Color {
  claim is_no_darker(result, matte)
  claim gains[0] or gains[1] or gains[2] or result == matte

  raised_channel(matte, shining, 0xff_0000, gains[0])
    | raised_channel(matte, shining, 0x00_ff00, gains[1])
    | raised_channel(matte, shining, 0x00_00ff, gains[2])
}

inline fn raised_channel(matte: Color, shining: Color, mask: Color, gains: Bool) -> Color {
  if gains { max(matte & mask, shining & mask) } else { matte & mask }
}

spec fn gains_light(added: Lights, k: Int) -> Bool {
  require 0 <= k < lanes

  added[0][k] > 0.0 or added[1][k] > 0.0 or added[2][k] > 0.0
}

// Whether a color is no darker than the matte one, and is just that if the pixel doesn't shine.
spec fn is_brightened(color: Color, matte: Color, own: Shines, kind: Finish) -> Bool {
  is_no_darker(color, matte) and (shine_of(own, kind) > 0.0 or color == matte)
}

spec fn is_no_darker(color: Color, other: Color) -> Bool {
  color & 0xff_0000 >= other & 0xff_0000
    and color & 0xff00 >= other & 0xff00
    and color & 0xff >= other & 0xff
}

// In light that has overflowed, black gives a NaN, which counts as no light here and below.
inline fn added_light(sheen: Lights, shines: [Shines], kind: Finish) -> Lights {
  require shines.size == lanes
  claim every k in 0..lanes {
    shine_of(shines[k], kind) > 0.0 or not gains_light(result, k)
  }

  var shine = zeros, added = [zeros; 3]
  for k in 0..lanes { shine[k] = shine_of(shines[k], kind) }
  for channel in 0..3 {
    for k in 0..lanes {
      added[channel][k] = at_least(sheen[channel][k] * shine[k], 0.0)
    }
  }

  added
}

inline fn with_added(ground: Lights, added: Lights) -> [Color; lanes] {
  var light = [zeros; 3]
  for channel in 0..3 {
    for k in 0..lanes {
      light[channel][k] = at_least(ground[channel][k], 0.0) + added[channel][k]
    }
  }

  texel.colors_of(light, texel.unplacing)
}
