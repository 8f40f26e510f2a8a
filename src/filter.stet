// Turns pixels' footprints and shading into colors, for one swatch.
//
// placement.stet lays the pattern on the cloth, and stretch.stet allows for texels that aren't
// square. sampler.stet takes the samples, with levels.stet to find their texels and fading.stet for
// tabbies. plain.stet skips most of that work for cloth of one color.
import ./block { Block, is_full, lane_at }
import ./picture { Color }
import ./placement { Mapping }
import ./plain
import ./row { lanes }
import ./sampler
import ./swatch { Swatch }

// Returns a color for each lane of each block, as if the cloth were matte.
pub fn colors(blocks: [Block], cloth: Swatch, mapping: Mapping) -> List<Color> {
  claim never panics except [sampler.Tap.add_light]
  claim result.size == blocks.size * lanes

  // In full light a plain swatch keeps exactly its color, whatever the footprint is.
  claim if cloth.only_color is some(only) {
    every place, color in result {
      if is_full(lane_at(blocks, place).shade) { color == only }
    }
  }

  only = cloth.only_color else return sampler.colors(blocks, cloth.texels, mapping)
  plain.colors(blocks, only, cloth.texels, mapping)
}
