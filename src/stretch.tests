// Texels that aren't square are filtered as well as square ones.
import ./figures
import ./inputs { five_stripes, tabby }
import ./measures { contrast, mean_light, steps_apart }
import ./picture { Picture }
import ./placement { Placement }
import ./probes { across_stripes, filtered }
import ./swatch { Swatch }

// The stripes of `five_stripes`, in texels that are `aspect` times as long along them as across.
// Turned, they run down the repeat, and a placement of 90 degrees lays them the same way.
fn stretched_stripes(texels_each: Int, aspect: F32, is_turned: Bool) -> (Swatch, Placement) {
  side = 10 * texels_each
  repeat = Picture.filled_by(side, side, (x, y) => {
    if (if is_turned { x } else { y }) / texels_each % 2 == 0 { 0 } else { 0xffffff }
  })

  if is_turned {
    return (Swatch.new(repeat, 5.0, 5.0 * aspect), Placement { degrees: 90.0 })
  }

  (Swatch.new(repeat, 5.0 * aspect, 5.0), Placement {})
}

test "stripes fade within README.md's figures in texels of any shape, and keep their mean light" {
  period = each(figures.periods + [0.4])
  most = figures.at(period)
  aspect = each(F32(0.125), 0.6, 1.3, 2.5, 8.0)
  for (texels_each, is_turned) in [(1, false), (1, true), (2, true), (7, false)] {
    (cloth, placement) = stretched_stripes(texels_each, aspect, is_turned)
    for slant in [1.0, 1.54, 3.91, 8.0, 30.0] {
      for degrees in [0.0, 45.0, 90.0] {
        grays = across_stripes(cloth, period, slant, degrees, placement)
        expect contrast(grays) <= if texels_each == 1 { most.thin } else { most.wide_stretched }
        expect mean_light(grays).is_near(0.5, 0.01)
      }
    }
  }
}

test "stripes that run away from the camera are as sharp in stretched texels as in square ones" {
  // With only `max_reach`, long texels at a steep slant would turn them gray.
  aspect = each(F32(0.125), 0.3, 0.7, 1.01, 1.5, 2.5, 8.0)
  (cloth, placement) = stretched_stripes(7, aspect, each(false, true))
  for slant in [1.0, 1.54, 3.8, 8.0] {
    square = contrast(across_stripes(five_stripes(7), 8.0, slant, 90.0))
    expect contrast(across_stripes(cloth, 8.0, slant, 90.0, placement)) >= square - 12
  }
}

test "texels that aren't square have their mean light under a footprint that has overflowed" {
  cloth = Swatch.new(tabby(), 8.0, each(F32(1), 64.0))
  (wide, high) = each((3e38, 3e38), (1e60, 1.0), (1.0, 1e60), (1e60, 1e60))
  covered = Footprint.of(vec2(2.0, 0.25), vec2(wide, 0.0), vec2(0.0, high))
  expect steps_apart(filtered([covered], 1.0, cloth)[0], vectors.vec3(0.5, 0.5, 0.5)) < 1.0
}

test "in texels that aren't square, a pixel that covers no cloth shows the one that it's on" {
  repeat = inputs.noise(4, 4, 1)
  covered = Footprint.of(vec2(1.5, 20.0), vec2(0.0, 0.0), vec2(0.0, 0.0))
  expect filtered([covered], 1.0, Swatch.new(repeat, 4.0, 32.0)) == [repeat.at(1, 2)]
}
