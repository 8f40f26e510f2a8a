// Puts single pixels through the filter, with no model or camera. The filter's tests share these.
import vectors { vec2 }
import ./filter
import ./footprint { Footprint }
import ./inputs { in_blocks }
import ./picture { Color }
import ./placement { Mapping, Placement }
import ./sampler
import ./swatch { Swatch }

// The color of each pixel.
pub fn filtered(
  footprints: [Footprint],
  shade: F32,
  cloth: Swatch,
  placement: Placement = Placement {},
) -> List<Color> {
  blocks = in_blocks(footprints, footprints.map(_ => shade))
  mapping = Mapping.of(cloth, placement)
  found = filter.colors(blocks, cloth, mapping)

  // A plain swatch skips the sampler where it can, so put it through that too.
  if cloth.only_color is not none {
    expect found == sampler.colors(blocks, cloth.texels, mapping.unstretched())
  }

  copy found[..footprints.size]
}

// The grays of pixels all across stripes whose period is 1 mm, and `period` pixels on the screen.
// The cloth is foreshortened by `slant`, in a direction that's `degrees` from across the stripes.
pub fn across_stripes(
  cloth: Swatch,
  period: F64,
  slant: F64,
  degrees: F64,
  placement: Placement = Placement {},
) -> List<Color> {
  (sine, cosine) = (degrees.to_radians().sin(), degrees.to_radians().cos())
  (right, down) = (vec2(cosine, sine).scale(1.0 / slant), vec2(-sine, cosine))
  size = 1.0 / period / right.y.hypot(down.y)
  footprints = List.filled_by(
    240,
    i => Footprint.of(vec2(0.3, F64(i) / 48.0), right.scale(size), down.scale(size)),
  )
  filtered(footprints, 1.0, cloth, placement)
}
