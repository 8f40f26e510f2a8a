// Stripes fade as they get too fine to see, and stay sharp until then.
import random
import vectors { vec2 }
import ./figures
import ./footprint { Footprint }
import ./inputs { five_stripes, stripes_across, tabby }
import ./measures { contrast, mean_light, steps_apart }
import ./probes { across_stripes, filtered }
import ./swatch { Swatch }

// A column of 64 pixels, each of which covers `wide` by `high` millimeters.
fn column(wide: F64, high: F64) -> List<Footprint> {
  List.filled_by(64, i => Footprint.of(vec2(0.3, F64(i) * high), vec2(wide, 0.0), vec2(0.0, high)))
}

test "stripes that are too fine to see don't shimmer" {
  // A pixel covers from one period to seventeen. Sampling just its center would give 255.
  // Stripes of a single texel are the worst case, since no level has softened them, and the weights
  // alone let a ninth of them through.
  (texels, most) = each((2, 24), (6, 12), (16, 12), (50, 12))
  cloth = stripes_across(texels, 1.0)
  slant = each(1.0, 1.5, 2.0, 5.0, 30.0)
  for step in 0..30 {
    high = 1.01 * 1.1.powi(step)
    expect contrast(filtered(column(high / slant, high), 1.0, cloth)) <= most
  }
}

test "stripes fade as their period falls from two pixels to one, and keep their mean light" {
  period = each(figures.periods + [0.75, 0.4])
  most = figures.at(period)
  for texels_each in [1, 2, 3, 7, 32] {
    cloth = five_stripes(texels_each)
    for slant in [1.0, 1.08, 1.27, 1.54, 1.99, 2.03, 2.28, 3.8, 3.91, 3.99, 5.2, 8.0, 30.0] {
      for degrees in [0.0, 45.0, 60.0, 80.0, 90.0] {
        grays = across_stripes(cloth, period, slant, degrees)
        expect contrast(grays) <= if texels_each == 1 { most.thin } else { most.wide }
        expect mean_light(grays).is_near(0.5, 0.01)
      }
    }
  }
}

test "at most slants, stripes at periods of 1.5 and 1.75 stay under README.md's figures" {
  // Those figures allow for the worst slants, so they'd miss a little more moiré at these.
  (period, widths, most) = each((1.5, [1].list(), 64), (1.75, [2, 3, 7, 32].list(), 67))
  for texels_each in widths {
    cloth = five_stripes(texels_each)
    for slant in [1.0, 1.08, 1.27, 1.54, 2.03, 2.28, 3.8, 5.2, 8.0, 30.0] {
      for degrees in [0.0, 45.0, 80.0, 90.0] {
        expect contrast(across_stripes(cloth, period, slant, degrees)) <= most
      }
    }
  }
}

test "threads of one texel don't shimmer at full strength on cloth that's turned a little" {
  // The limit is what they vary by when they face the camera.
  expect contrast(across_stripes(five_stripes(1), 1.99, 1.3, 0.0)) <= figures.at(1.99).thin
}

test "at any slant, stripes that are too fine to see are no stronger than the finest that show" (
  seed: u32,
) {
  finest_that_show = contrast(across_stripes(five_stripes(1), 2.0, 1.0, 0.0))
  var rng = random.new(seed)
  for texels_each in 1..=4 {
    period = 1.999 - 1.9 * rng.float().powi(3)
    (slant, degrees) = (30.0.pow(rng.float()), 180.0 * rng.float())
    expect contrast(across_stripes(five_stripes(texels_each), period, slant, degrees))
      <= finest_that_show
  }
}

test "a weave that's too fine to see has its mean light" {
  for color in filtered(column(9.0, 20.0), 1.0, Swatch.new(tabby(), 1.0)) {
    expect steps_apart(color, vectors.vec3(0.5, 0.5, 0.5)) < 1.0
  }
}

test "stripes that run away from the camera stay sharp" {
  // The stripes are 4 pixels wide, and each pixel covers a whole period along them.
  footprints =
    List.filled_by(64, i => Footprint.of(vec2(0.3, F64(i)), vec2(8.0, 0.0), vec2(0.0, 1.0)))
  expect contrast(filtered(footprints, 1.0, stripes_across(64, 8.0))) >= 170
}
