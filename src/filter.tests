// The filter gives the same colors as a slow model of it, and exactly those of a scalar version.
import vectors { Vec2, vec2 }
import ./fading
import ./footprint { Footprint }
import ./inputs { any_footprints, tabby }
import ./limits { at_least, at_most }
import ./measures { steps_apart }
import ./picture { Color, Picture }
import ./placement { Mapping, Placement }
import ./probes { filtered }
import ./slow
import ./stretch { Stretch }
import ./swatch { Swatch }
import ./texel

type SmallSide = Int where 1 <= it <= 24

// One pixel at a time, with every rounding that the vector code has.
fn scalar_color(seen: Footprint, shade: F32, cloth: Swatch, placement: Placement) -> Color {
  Mapping { start, to_u, to_v, texels_per_mm, to_column, to_row, stretch, .. } =
    Mapping.of(cloth, placement)
  (covered, most) = if stretch is some(it) { (scalar_remeasured(seen, it), 64) } else { (seen, 8) }
  step = at_least(covered.breadth, 1.0 / (texels_per_mm * 1.25))
  reach = at_most(at_least(covered.length / step, 1.0), F32(most))
  bits = at_least(covered.breadth * texels_per_mm * 1.25, 1.0).bits()
  (level, blend) = (Int(bits >> 23) - 127, F32(bits & 0x7f_ffff) / 8_388_608.0)
  course = vec2(covered.slant.dot(to_column), covered.slant.dot(to_row))
  fade = fading.fade_for(course, covered.length, covered.breadth, texels_per_mm)
  var light = [F32(0); 3], total = F32(0)
  for i in 1 - most..most {
    weight = at_least(reach - F32(i.abs()), 0.0)
    place = [(to_u, start.x), (to_v, start.y)].map(((axis, at_zero)) => {
      repeats = (covered.slant.dot(axis) * step).mul_add(F32(i), covered.center.dot(axis) + at_zero)
      at_least(repeats - repeats.floor(), 0.0)
    })

    total += weight
    add_scalar_sample(
      cloth,
      min(level, cloth.top),
      place,
      weight - weight * blend,
      fade,
      edit light,
    )
    add_scalar_sample(cloth, min(level + 1, cloth.top), place, weight * blend, fade, edit light)
  }

  gain = shade / total
  texel.to_color(texel.of_light(light[0] * gain, light[1] * gain, light[2] * gain))
}

fn scalar_remeasured(seen: Footprint, by: Stretch) -> Footprint {
  along = seen.slant.to_f64()
  across = along.perpendicular().scale(F64(at_least(seen.breadth / seen.length, 0.125)))
  steps = [along, across].map(step => step + by.down.scale(step.dot(by.down) * (by.factor - 1.0)))
  shape = Footprint.of(Vec2.zero(), steps[0], steps[1], 64)
  slant = shape.slant.to_f64()
  Footprint {
    center: seen.center,
    slant: (slant + by.down.scale(slant.dot(by.down) * (1.0 / by.factor - 1.0))).to_f32(),
    length: shape.length * seen.length,
    breadth: shape.breadth * seen.length,
  }
}

fn add_scalar_sample(
  cloth: Swatch,
  level: Int,
  place: [F32],
  weight: F32,
  fade: F32,
  edit light: [F32; 3],
) {
  (width, height) = (swatch.side_at(cloth.width, level), swatch.side_at(cloth.height, level))
  (x, y) = (place[0].mul_add(F32(width), 0.5), place[1].mul_add(F32(height), 0.5))
  (column, row) = (cell_at(x), cell_at(y))
  lower = weight * (y - F32(row))
  shares = [weight - lower, lower].flat_map(row_share => {
    right_share = row_share * (x - F32(column))
    [row_share - right_share, right_share].list()
  })

  first = cloth.starts[level] + row * (width + 2) + column
  even = 0.25 * (shares[0] + shares[1] + shares[2] + shares[3])
  is_woven = cloth.texels[first] & texel.woven != 0
  for corner, unfaded in shares {
    share = if is_woven { (even - unfaded).mul_add(fade, unfaded) } else { unfaded }
    found = cloth.texels[first + corner / 2 * (width + 2) + corner % 2]
    for channel, root in [texel.red(found), texel.green(found), texel.blue(found)] {
      light[channel] = (root * share).mul_add(root, light[channel])
    }
  }
}

// A place that's on the line between two cells is in the even one.
fn cell_at(place: F32) -> Int {
  below = place.to_int() else panic("not finite")
  if F32(below) == place { below - below % 2 } else { below }
}

test "the filter matches the slow one" (
  width: SmallSide,
  height: SmallSide,
  seed: u32,
  turn: i16,
  shift: i8,
  dimming: u8,
  aspect: inputs.Aspect,
  has_weave: Bool,
) {
  repeat = inputs.design(width, height, seed, has_weave)
  height_mm = inputs.height_for(repeat, 30.0, aspect)
  rungs = slow.ladder(repeat)
  placement = Placement { degrees: F32(turn), origin_mm: vec2(F32(shift), 3.0) }
  shade = 1.25 - F32(dimming) / 256.0
  footprints = any_footprints(50, seed)
  for i, color in filtered(footprints, shade, Swatch.new(repeat, 30.0, height_mm), placement) {
    light = slow.filtered(rungs, slow.size_of(repeat, 30.0, height_mm), placement, footprints[i])
    expect steps_apart(color, light.scale(F64(shade))) < 1.0
  }
}

test "the filter gives exactly the scalar version's colors" (
  width: SmallSide,
  height: SmallSide,
  seed: u32,
  turn: i16,
  dimming: u8,
  aspect: inputs.Aspect,
  has_weave: Bool,
) {
  repeat = inputs.design(width, height, seed, has_weave)
  cloth = Swatch.new(repeat, 30.0, inputs.height_for(repeat, 30.0, aspect))
  placement = Placement { degrees: F32(turn), origin_mm: vec2(-7.0, 3.0) }
  shade = 1.25 - F32(dimming) / 256.0

  // In order of length, blocks differ in how many samples and levels they need.
  sorted = any_footprints(80, seed).sorted_by(covered => covered.length)
  footprints = sorted + sorted.reversed()
  expect filtered(footprints, shade, cloth, placement)
    == footprints.map(covered => scalar_color(covered, shade, cloth, placement))
}

test "the filter matches the scalar version on texels' centers and edges, and at F32's limits" {
  repeat = each(inputs.noise(8, 4, 1), tabby())
  cloth = Swatch.new(repeat, each(F32(1e-45), 8.0, F32.max_value()))
  step = each(0.0, 1e-40, 1.0, 2.0, 3e38, 1e60)
  footprints = [-1e-30, 0.0, 0.5, 1.0, 1.5, 2.5, 7.5, 8.0, 1e9, 3e38].map(
    x => Footprint.of(vec2(x, x), vec2(step, 0.0), vec2(0.0, 1.0))
  )
  expect filtered(footprints, 0.9, cloth)
    == footprints.map(covered => scalar_color(covered, 0.9, cloth, Placement {}))
}

test "a plain swatch has the scalar version's color, even in a shade that's between two" (
  color: Color,
  seed: u32,
  edge: u8,
) {
  cloth = Swatch.new(Picture.filled(5, 3, color), 7.0)
  root = max(texel.blue(texel.of_color(color)), 1.0)
  footprints = any_footprints(32, seed)
  for above in 0..4 {
    shade = ((4.0 * F32(edge) + F32(above) + 0.5) / root).powi(2)
    expect filtered(footprints, shade, cloth)
      == footprints.map(covered => scalar_color(covered, shade, cloth, Placement {}))
  }
}

test "a pixel's color doesn't depend on the block that it's in" {
  cloth = Swatch.new(inputs.design(16, 16, 1, each(false, true)), 30.0, each(F32(30), 4.0, 200.0))
  footprints = any_footprints(2069, 2)
  expect filtered(footprints.reversed(), 0.8, cloth) == filtered(footprints, 0.8, cloth).reversed()
}

test "the sampler keeps the exact color of a wide, plain ground in a pattern" {
  // The swatch is 200 mm wide, and its one spot is at least 60 mm from every footprint's center.
  aspect: inputs.Aspect = each(none, some(i8(-20)), some(i8(127)))
  for value in 0..256 {
    color = picture.rgb(u8(value), u8(255 - value), u8((value + 100) % 256))
    repeat = Picture.filled_by(90 + value % 13, 90 + value % 7, (x, y) => {
      if x < 2 and y < 2 { color ^ 0xff_ffff } else { color }
    })

    cloth = Swatch.new(repeat, 200.0, inputs.height_for(repeat, 200.0, aspect))
    expect cloth.only_color is none
    footprints = any_footprints(160, u32(value))
      .filter(covered => covered.length < 30.0 and covered.breadth < 8.0)
      .map(covered => Footprint {
        ..covered,
        center: covered.center.scale(0.1) + vec2(F32(100), 100.0),
      })

    expect footprints.size > 100 and filtered(footprints, 1.0, cloth).all(found => found == color)
  }
}
