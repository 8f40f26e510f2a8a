// The sampler's rounding, and where it reads. filter.tests compares it with slower versions.
import ./footprint { Footprint }
import ./inputs { any_footprints }
import ./picture { Picture }
import ./placement { Placement }
import ./probes { filtered }
import ./swatch { Swatch }

// How the sampler shares out the weight of each of a pixel's samples.
fn shares_of(covered: Footprint, mapping: Mapping) -> [Shares; max_samples] {
  var pixels = Block {}
  pixels.set(0, covered)
  samples = plan_samples<max_reach>(pixels, mapping)
  (fine, coarse) = (mapping.fine.pick(samples.level), mapping.coarse.pick(samples.level))
  var found = [Shares {
    weight: 0,
    blend: samples.blend[0],
    downward: [0; 2],
    rightward: [0; 2],
  }; max_samples]

  for n, edit shares in found {
    point = samples.point(n - middle)
    shares.weight = point.weight[0]
    for i, levels in [fine, coarse] {
      shares.rightward[i] = split(point.u[0].mul_add(levels.width[0], 0.5)).1
      shares.downward[i] = split(point.v[0].mul_add(levels.height[0], 0.5)).1
    }
  }

  found
}

test "the sampler rounds just as the model that its error is proved on" (seed: u32, blue: u8) {
  color = Color(max(blue, 1))
  cloth = Swatch.new(Picture.filled(50, 30, color), 7.0)
  root = texel.blue(texel.of_color(color))
  for covered in any_footprints(8, seed) {
    shares = shares_of(covered, Mapping.of(cloth, Placement {}))
    expect shares[middle].weight >= 1.0
    for one in shares {
      expect 0.0 <= one.weight <= F32(max_reach)
      expect ([one.blend] + one.downward.list() + one.rightward.list()).all(
        part => 0.0 <= part <= 1.0
      )
    }

    // Roots of 509 and 510 have different colors, so these shades show the last bit of the light.
    edge = (509.5 / root).powi(2).bits()
    for bits in edge - 12..=edge + 12 {
      shade = F32.from_bits(bits)
      found = filtered([covered], shade, cloth)[0]
      expect found == if sampled_root(root, shade, shares) + 0.5 < 510.0 { 136 } else { 137 }
    }

    // Beyond `max_root_error`, the color is settled.
    expect filtered([covered], F32.from_bits(edge - 170), cloth) == [136]
    expect filtered([covered], F32.from_bits(edge + 170), cloth) == [137]
  }
}

test "a sample at either end of a repeat, or one that overflowed, reads inside its level" {
  (width, height) = each((1, 1), (5, 3), (picture.max_side, 2), (2, picture.max_side))
  cloth = Swatch.new(Picture.filled(width, height, 0), 1.0)
  levels = Levels.of(cloth, 0)
  for place in [F32(0), -1e-30, 0.999_999_94, 3e38, -F32.infinity(), F32.nan()] {
    var tap = Tap {}
    tap.aim(levels, Samples { u: [place; lanes], v: [place; lanes] }.point(0), zeros)
    for level in 0..=cloth.top {
      end = if level < cloth.top { Int(cloth.starts[level + 1]) } else { cloth.texels.size }
      expect cloth.starts[level] <= tap.above[level] and tap.below[level] + 1 < end
    }
  }
}
