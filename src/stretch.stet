// Lets the filter sample a swatch whose texels aren't square. Its ladder is halved as if they were,
// so each footprint is measured again, on cloth that's been stretched until they are.
import vectors { Vec2, vec2 }
import cpu/simd512
import ./block { Block }
import ./footprint { Footprint, max_reach }
import ./limits { at_least }
import ./row { lanes }
import ./swatch { max_aspect }

// Stretching can make a footprint this many times as long as it's broad. Fewer samples than that
// calls for would blur stripes that stay sharp in square texels.
pub const max_stretched_reach = max_reach * max_aspect

// Makes the cloth `factor` times as long in the direction of `down`, which is a unit vector.
pub data Stretch { down: Vec2<F64>, factor: F64 }

inline fn Stretch.apply(self, step: Vec2<F64>) -> Vec2<F64> {
  step + @down.scale(step.dot(@down) * (@factor - 1.0))
}

// The same pixels, with their lengths and breadths on the stretched cloth. Their centers and slants
// are still on the real cloth, where a slant is now the step for one stretched millimeter.
pub simd fn Stretch.remeasure(self, blocks: [Block]) -> List<Block> {
  claim never panics
  claim result.size == blocks.size

  simd512.enable()
  back = Stretch { ..self, factor: 1.0 / @factor }
  var found = copy blocks
  for edit pixels in found {
    for k in 0..lanes {
      // This works on a footprint of length 1, since the real one's may be 0 or have overflowed.
      length = pixels.length[k]
      breadth = at_least(pixels.breadth[k] / length, 1.0 / F32(max_reach))
      along = vec2(pixels.slant_x[k], pixels.slant_y[k]).to_f64()
      across = along.perpendicular().scale(F64(breadth))
      shape = Footprint.of(Vec2.zero(), @apply(along), @apply(across), max_stretched_reach)
      slant = back.apply(shape.slant.to_f64()).to_f32()
      (pixels.slant_x[k], pixels.slant_y[k]) = (slant.x, slant.y)
      (pixels.length[k], pixels.breadth[k]) = (shape.length * length, shape.breadth * length)
    }
  }

  found
}
