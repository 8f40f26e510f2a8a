// Puts single pixels through the filter, with no model or camera. The filter's tests share these.
import ./filter
import ./footprint { Footprint }
import ./inputs { in_blocks }
import ./picture { Color }
import ./placement { Mapping, Placement }
import ./sampler
import ./swatch { Swatch }

// The color of each pixel.
pub fn filtered(
  footprints: [Footprint],
  shade: F32,
  cloth: Swatch,
  placement: Placement = Placement {},
) -> List<Color> {
  blocks = in_blocks(footprints, footprints.map(_ => shade))
  mapping = Mapping.of(cloth, placement)
  found = filter.colors(blocks, cloth, mapping)

  // A plain swatch skips the sampler where it can, so put it through that too.
  if cloth.only_color is not none {
    expect found == sampler.colors(blocks, cloth.texels, mapping.unstretched())
  }

  copy found[..footprints.size]
}
