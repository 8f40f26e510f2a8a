// Fades a tabby as it gets too fine to see. weave.stet marks the cells that are in one.
import masks
import vectors { Vec2 }
import ./footprint { overlap }
import ./limits { at_least, at_most }
import ./row { Row, lanes }
import ./texel { Texel }

// A long line of samples fades a tabby by itself, so a long footprint is *spared* some of the
// fading. That also spares stripes that only seem fine because a steep footprint was made broader.
// The three numbers for it are tuned, and the tests of weaves hold them to README.md's figures.

// Up to this many texels long, a footprint has too few samples to fade the weave. Sparing it would
// bring back the shimmer.
const max_unspared_texels: F32 = 2.0

// How much is spared for each texel beyond that. With half as much, a wide diagonal that runs
// steeply away from the camera loses over five steps of contrast.
const spared_per_texel: F32 = 0.25

// The most that's spared, so that a weave that's fine enough fades fully under any footprint. With
// much less, that diagonal blurs too. It has nothing to do with `overlap`.
const max_spared: F32 = 1.25

// How much of a tabby's contrast a footprint takes away, from 0 to 1. `course` is how many columns
// and rows it crosses for each millimeter of its length.
pub inline fn fade_for(course: Vec2<F32>, length: F32, breadth: F32, texels_per_mm: F32) -> F32 {
  // This is how many stripes a pixel covers, light and dark, of the diagonal that looks wider.
  (columns, rows) = (course.x.abs(), course.y.abs())
  (along, across) = ((columns - rows) * length, (columns + rows) * breadth)
  stripes = (along * along + across * across).sqrt()

  for_length = spared_per_texel * length * texels_per_mm - spared_per_texel * max_unspared_texels
  spared = at_most(at_least(for_length, 0.0), max_spared)

  // Otherwise it fades just as stripes of one texel do on their way to level 1.
  at_most(at_least(stripes * overlap - 1.0 - spared, 0.0), 1.0)
}

// Where a lane's cell is in a tabby, moves the shares of its four texels toward their mean, by
// `fade` of the way. `cells` has the top left texel of each.
pub inline fn even_out(cells: [Texel; lanes], fade: Row, edit shares: [Row; 4]) {
  if masks.bitmask_x16(k => cells[k] & texel.woven != 0) == 0 { return }
  for k in 0..lanes {
    part = if cells[k] & texel.woven != 0 { fade[k] } else { 0.0 }
    even = 0.25 * (shares[0][k] + shares[1][k] + shares[2][k] + shares[3][k])
    for corner in 0..4 {
      shares[corner][k] = (even - shares[corner][k]).mul_add(part, shares[corner][k])
    }
  }
}
