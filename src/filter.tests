import random
import vectors { Vec2, vec2 }
import ./fading
import ./figures
import ./footprint { Footprint }
import ./inputs { any_footprints, stripes_across, tabby }
import ./limits { at_least, at_most }
import ./measures { contrast, mean_light, steps_apart }
import ./picture { Color, Picture }
import ./placement { Mapping, Placement }
import ./probes { filtered }
import ./slow
import ./stretch { Stretch }
import ./swatch { Swatch }
import ./texel

type SmallSide = Int where 1 <= it <= 24

// One pixel at a time, with every rounding that the vector code has.
fn scalar_color(seen: Footprint, shade: F32, cloth: Swatch, placement: Placement) -> Color {
  Mapping { start, to_u, to_v, texels_per_mm, to_column, to_row, stretch, .. } =
    Mapping.of(cloth, placement)
  (covered, most) = if stretch is some(it) { (scalar_remeasured(seen, it), 64) } else { (seen, 8) }
  step = at_least(covered.breadth, 1.0 / (texels_per_mm * 1.25))
  reach = at_most(at_least(covered.length / step, 1.0), F32(most))
  bits = at_least(covered.breadth * texels_per_mm * 1.25, 1.0).bits()
  (level, blend) = (Int(bits >> 23) - 127, F32(bits & 0x7f_ffff) / 8_388_608.0)
  course = vec2(covered.slant.dot(to_column), covered.slant.dot(to_row))
  fade = fading.fade_for(course, covered.length, covered.breadth, texels_per_mm)
  var light = [F32(0); 3], total = F32(0)
  for i in 1 - most..most {
    weight = at_least(reach - F32(i.abs()), 0.0)
    place = [(to_u, start.x), (to_v, start.y)].map(((axis, at_zero)) => {
      repeats = (covered.slant.dot(axis) * step).mul_add(F32(i), covered.center.dot(axis) + at_zero)
      at_least(repeats - repeats.floor(), 0.0)
    })

    total += weight
    add_scalar_sample(
      cloth,
      min(level, cloth.top),
      place,
      weight - weight * blend,
      fade,
      edit light,
    )
    add_scalar_sample(cloth, min(level + 1, cloth.top), place, weight * blend, fade, edit light)
  }

  gain = shade / total
  texel.to_color(texel.of_light(light[0] * gain, light[1] * gain, light[2] * gain))
}

fn scalar_remeasured(seen: Footprint, by: Stretch) -> Footprint {
  along = seen.slant.to_f64()
  across = along.perpendicular().scale(F64(at_least(seen.breadth / seen.length, 0.125)))
  steps = [along, across].map(step => step + by.down.scale(step.dot(by.down) * (by.factor - 1.0)))
  shape = Footprint.of(Vec2.zero(), steps[0], steps[1], 64)
  slant = shape.slant.to_f64()
  Footprint {
    center: seen.center,
    slant: (slant + by.down.scale(slant.dot(by.down) * (1.0 / by.factor - 1.0))).to_f32(),
    length: shape.length * seen.length,
    breadth: shape.breadth * seen.length,
  }
}

fn add_scalar_sample(
  cloth: Swatch,
  level: Int,
  place: [F32],
  weight: F32,
  fade: F32,
  edit light: [F32; 3],
) {
  (width, height) = (swatch.side_at(cloth.width, level), swatch.side_at(cloth.height, level))
  (x, y) = (place[0].mul_add(F32(width), 0.5), place[1].mul_add(F32(height), 0.5))
  (column, row) = (cell_at(x), cell_at(y))
  lower = weight * (y - F32(row))
  shares = [weight - lower, lower].flat_map(row_share => {
    right_share = row_share * (x - F32(column))
    [row_share - right_share, right_share].list()
  })

  first = cloth.starts[level] + row * (width + 2) + column
  even = 0.25 * (shares[0] + shares[1] + shares[2] + shares[3])
  is_woven = cloth.texels[first] & texel.woven != 0
  for corner, unfaded in shares {
    share = if is_woven { (even - unfaded).mul_add(fade, unfaded) } else { unfaded }
    found = cloth.texels[first + corner / 2 * (width + 2) + corner % 2]
    for channel, root in [texel.red(found), texel.green(found), texel.blue(found)] {
      light[channel] = (root * share).mul_add(root, light[channel])
    }
  }
}

// A place that's on the line between two cells is in the even one.
fn cell_at(place: F32) -> Int {
  below = place.to_int() else panic("not finite")
  if F32(below) == place { below - below % 2 } else { below }
}

// A column of 64 pixels, each of which covers `wide` by `high` millimeters.
fn column(wide: F64, high: F64) -> List<Footprint> {
  List.filled_by(64, i => Footprint.of(vec2(0.3, F64(i) * high), vec2(wide, 0.0), vec2(0.0, high)))
}

test "the filter matches the slow one" (
  width: SmallSide,
  height: SmallSide,
  seed: u32,
  turn: i16,
  shift: i8,
  dimming: u8,
  aspect: inputs.Aspect,
  has_weave: Bool,
) {
  repeat = inputs.design(width, height, seed, has_weave)
  height_mm = inputs.height_for(repeat, 30.0, aspect)
  rungs = slow.ladder(repeat)
  placement = Placement { degrees: F32(turn), origin_mm: vec2(F32(shift), 3.0) }
  shade = 1.25 - F32(dimming) / 256.0
  footprints = any_footprints(50, seed)
  for i, color in filtered(footprints, shade, Swatch.new(repeat, 30.0, height_mm), placement) {
    light = slow.filtered(rungs, slow.size_of(repeat, 30.0, height_mm), placement, footprints[i])
    expect steps_apart(color, light.scale(F64(shade))) < 1.0
  }
}

test "the filter gives exactly the scalar version's colors" (
  width: SmallSide,
  height: SmallSide,
  seed: u32,
  turn: i16,
  dimming: u8,
  aspect: inputs.Aspect,
  has_weave: Bool,
) {
  repeat = inputs.design(width, height, seed, has_weave)
  cloth = Swatch.new(repeat, 30.0, inputs.height_for(repeat, 30.0, aspect))
  placement = Placement { degrees: F32(turn), origin_mm: vec2(-7.0, 3.0) }
  shade = 1.25 - F32(dimming) / 256.0

  // In order of length, blocks differ in how many samples and levels they need.
  sorted = any_footprints(80, seed).sorted_by(covered => covered.length)
  footprints = sorted + sorted.reversed()
  expect filtered(footprints, shade, cloth, placement)
    == footprints.map(covered => scalar_color(covered, shade, cloth, placement))
}

test "it does so on texels' centers and edges, and at the ends of F32's range" {
  repeat = each(inputs.noise(8, 4, 1), tabby())
  cloth = Swatch.new(repeat, each(F32(1e-45), 8.0, F32.max_value()))
  step = each(0.0, 1e-40, 1.0, 2.0, 3e38, 1e60)
  footprints = [-1e-30, 0.0, 0.5, 1.0, 1.5, 2.5, 7.5, 8.0, 1e9, 3e38].map(
    x => Footprint.of(vec2(x, x), vec2(step, 0.0), vec2(0.0, 1.0))
  )
  expect filtered(footprints, 0.9, cloth)
    == footprints.map(covered => scalar_color(covered, 0.9, cloth, Placement {}))
}

test "so does a plain swatch, even in a shade that's on the edge between two colors" (
  color: Color,
  seed: u32,
  edge: u8,
) {
  cloth = Swatch.new(Picture.filled(5, 3, color), 7.0)
  root = max(texel.blue(texel.of_color(color)), 1.0)
  footprints = any_footprints(32, seed)
  for above in 0..4 {
    shade = ((4.0 * F32(edge) + F32(above) + 0.5) / root).powi(2)
    expect filtered(footprints, shade, cloth)
      == footprints.map(covered => scalar_color(covered, shade, cloth, Placement {}))
  }
}

test "a pixel's color doesn't depend on the block that it's in" {
  cloth = Swatch.new(inputs.design(16, 16, 1, each(false, true)), 30.0, each(F32(30), 4.0, 200.0))
  footprints = any_footprints(2069, 2)
  expect filtered(footprints.reversed(), 0.8, cloth) == filtered(footprints, 0.8, cloth).reversed()
}

test "the sampler keeps the exact color of a wide, plain ground in a pattern" {
  // The swatch is 200 mm wide, and its one spot is at least 60 mm from every footprint's center.
  aspect: inputs.Aspect = each(none, some(i8(-20)), some(i8(127)))
  for value in 0..256 {
    color = picture.rgb(u8(value), u8(255 - value), u8((value + 100) % 256))
    repeat = Picture.filled_by(90 + value % 13, 90 + value % 7, (x, y) => {
      if x < 2 and y < 2 { color ^ 0xff_ffff } else { color }
    })

    cloth = Swatch.new(repeat, 200.0, inputs.height_for(repeat, 200.0, aspect))
    expect cloth.only_color is none
    footprints = any_footprints(160, u32(value))
      .filter(covered => covered.length < 30.0 and covered.breadth < 8.0)
      .map(covered => Footprint {
        ..covered,
        center: covered.center.scale(0.1) + vec2(F32(100), 100.0),
      })

    expect footprints.size > 100 and filtered(footprints, 1.0, cloth).all(found => found == color)
  }
}

test "stripes that are too fine to see don't shimmer" {
  // A pixel covers from one period to seventeen. Sampling just its center would give 255.
  // Stripes of a single texel are the worst case, since no level has softened them, and the weights
  // alone let a ninth of them through.
  (texels, most) = each((2, 24), (6, 12), (16, 12), (50, 12))
  cloth = stripes_across(texels, 1.0)
  slant = each(1.0, 1.5, 2.0, 5.0, 30.0)
  for step in 0..30 {
    high = 1.01 * 1.1.powi(step)
    expect contrast(filtered(column(high / slant, high), 1.0, cloth)) <= most
  }
}

// The grays of pixels all across stripes whose period is 1 mm, and `period` pixels on the screen.
// The cloth is foreshortened by `slant`, in a direction that's `degrees` from across the stripes.
fn across_stripes(
  cloth: Swatch,
  period: F64,
  slant: F64,
  degrees: F64,
  placement: Placement = Placement {},
) -> List<Color> {
  (sine, cosine) = (degrees.to_radians().sin(), degrees.to_radians().cos())
  (right, down) = (vec2(cosine, sine).scale(1.0 / slant), vec2(-sine, cosine))
  size = 1.0 / period / right.y.hypot(down.y)
  footprints = List.filled_by(
    240,
    i => Footprint.of(vec2(0.3, F64(i) / 48.0), right.scale(size), down.scale(size)),
  )
  filtered(footprints, 1.0, cloth, placement)
}

// Five black stripes and five white ones, so that the ladder's texels don't line up with them.
fn five_stripes(texels_each: Int) -> Swatch {
  side = 10 * texels_each
  Swatch.new(
    Picture.filled_by(side, side, (_, y) => if y / texels_each % 2 == 0 { 0 } else { 0xffffff }),
    5.0,
  )
}

test "stripes fade as their period falls from two pixels to one, and keep their mean light" {
  period = each(figures.periods + [0.75, 0.4])
  most = figures.at(period)
  for texels_each in [1, 2, 3, 7, 32] {
    cloth = five_stripes(texels_each)
    for slant in [1.0, 1.08, 1.27, 1.54, 1.99, 2.03, 2.28, 3.8, 3.91, 3.99, 5.2, 8.0, 30.0] {
      for degrees in [0.0, 45.0, 60.0, 80.0, 90.0] {
        grays = across_stripes(cloth, period, slant, degrees)
        expect contrast(grays) <= if texels_each == 1 { most.thin } else { most.wide }
        expect mean_light(grays).is_near(0.5, 0.01)
      }
    }
  }
}

test "at most slants, two of those figures are lower" {
  // The limits above allow for the worst slants, so they'd miss a little more moiré at these.
  (period, widths, most) = each((1.5, [1].list(), 64), (1.75, [2, 3, 7, 32].list(), 67))
  for texels_each in widths {
    cloth = five_stripes(texels_each)
    for slant in [1.0, 1.08, 1.27, 1.54, 2.03, 2.28, 3.8, 5.2, 8.0, 30.0] {
      for degrees in [0.0, 45.0, 80.0, 90.0] {
        expect contrast(across_stripes(cloth, period, slant, degrees)) <= most
      }
    }
  }
}

test "threads of one texel don't shimmer at full strength on cloth that's turned a little" {
  // The limit is what they vary by when they face the camera.
  expect contrast(across_stripes(five_stripes(1), 1.99, 1.3, 0.0)) <= figures.at(1.99).thin
}

test "at any slant, stripes that are too fine to see are no stronger than the finest that show" (
  seed: u32,
) {
  finest_that_show = contrast(across_stripes(five_stripes(1), 2.0, 1.0, 0.0))
  var rng = random.new(seed)
  for texels_each in 1..=4 {
    period = 1.999 - 1.9 * rng.float().powi(3)
    (slant, degrees) = (30.0.pow(rng.float()), 180.0 * rng.float())
    expect contrast(across_stripes(five_stripes(texels_each), period, slant, degrees))
      <= finest_that_show
  }
}

test "a weave that's too fine to see has its mean light" {
  for color in filtered(column(9.0, 20.0), 1.0, Swatch.new(tabby(), 1.0)) {
    expect steps_apart(color, vectors.vec3(0.5, 0.5, 0.5)) < 1.0
  }
}

// A repeat that's laid at any angle and slant, in pixels of any shape. `right` and `down` are how
// far the cloth moves for a step of one pixel.
data Sight {
  repeat: Picture,
  size_mm: Vec2<F32>,
  placement: Placement,
  right: Vec2<F64>,
  down: Vec2<F64>,
}

// Each of `waves` is a set of stripes in the repeat, as its cycles for each column and for each
// row. The set that looks widest gets this period, in pixels.
fn Sight.any(
  repeat: Picture,
  waves: [Vec2<F64>],
  period: F64,
  edit rng: random.Rng,
  max_slant: F64 = 30.0,
) -> Sight {
  texel_mm = vec2(1.0, if rng.below(2) == 0 { 1.0 } else { 7.99.pow(2.0 * rng.float() - 1.0) })
  (turn, lean) = (any_degrees(edit rng), any_degrees(edit rng))
  right = heading(lean).scale(max_slant.pow(rng.float().powi(3)))
  down = heading(lean).perpendicular()
  cycles = waves.map(wave => {
    per_mm = wave.over(texel_mm).rotate(heading(turn))
    per_mm.dot(right).hypot(per_mm.dot(down))
  })

  size = 1.0 / period / (cycles.min() else panic("empty"))
  Sight {
    repeat,
    size_mm: texel_mm.times(vec2(F64(repeat.width), F64(repeat.height))).to_f32(),
    placement: Placement { degrees: F32(turn) },
    right: right.scale(size),
    down: down.scale(size),
  }
}

// Half of these are along a repeat's sides or its diagonals.
fn any_degrees(edit rng: random.Rng) -> F64 {
  if rng.below(2) == 0 { 45.0 * F64(rng.below(8)) } else { 360.0 * rng.float() }
}

fn heading(degrees: F64) -> Vec2<F64> {
  vec2(degrees.to_radians().cos(), degrees.to_radians().sin())
}

// Pixels that are spread evenly over the repeat, and never quite on the line between two texels.
fn Sight.footprints(self) -> List<Footprint> {
  List.filled_by(610, i => {
    place = vec2(F64(i) + 0.3, F64(i * 377 % 610) + 0.3).times(@size_mm.to_f64()).scale(1.0 / 610.0)
    Footprint.of(place.rotate(heading(F64(@placement.degrees))), @right, @down)
  })
}

fn Sight.colors(self) -> List<Color> {
  filtered(@footprints(), 1.0, Swatch.new(@repeat, @size_mm.x, @size_mm.y), @placement)
}

const diagonals: [Vec2<F64>; 2] = [vec2(0.5, 0.5), vec2(0.5, -0.5)]

test "a tabby fades as thin stripes do, in any colors, however it's laid and seen" (seed: u32) {
  var rng = random.new(seed)
  for period in figures.periods + [0.6] {
    // Each channel is full in one set of threads and black in the other, or else the same in both.
    [warp, weft] = [0, 1].map(
      _ => picture.rgb(u8(255 * rng.below(2)), u8(255 * rng.below(2)), u8(255 * rng.below(2)))
    ) else panic("there are two")

    // A crossing is one pixel, or a few.
    side = [1, 1, 1, 2, 3][rng.below(5)]
    (width, height) = (2 * side * (1 + rng.below(5)), 2 * side * (1 + rng.below(5)))
    repeat = Picture.filled_by(width, height, (x, y) => [warp, weft][(x / side + y / side) % 2])
    waves = diagonals.map(wave => wave.scale(1.0 / F64(side)))
    found = Sight.any(repeat, waves, period, edit rng).colors()
    for shift in [0, 8, 16] {
      expect contrast(found.map(color => (color >> shift) & 255)) <= figures.at(period).tabby()
    }
  }
}

test "so does one whose crossings differ a little, in a corner of a design" (seed: u32) {
  var rng = random.new(seed)
  repeat = Picture.filled_by(21, 17, (x, y) => {
    gray = if x >= 14 or y >= 14 { 90 } else { 240 * ((x + y) % 2) + rng.below(16) }
    Color(gray * 0x01_0101)
  })

  for period in [1.99, 1.5, 1.25] {
    right = heading(any_degrees(edit rng)).scale(2.0.sqrt() / period)
    footprints = List.filled_by(200, _ => {
      center = vec2(rng.float(), rng.float()).scale(8.0) + vec2(3.0, 3.0)
      Footprint.of(center, right, right.perpendicular())
    })

    expect contrast(filtered(footprints, 1.0, Swatch.new(repeat, 21.0)))
      <= figures.at(period).tabby()
  }
}

test "twills and other weaves go no further over those figures than README.md says" {
  period = each(figures.periods)
  most = figures.at(period)
  var rng = random.new(1)
  for (side, white_count) in [(3, 1), (3, 2), (4, 1), (4, 2), (5, 1), (7, 1)] {
    twill = Picture.filled_by(side, side, (x, y) => if (x + y) % side < white_count {
      0xffffff
    } else {
      0
    })

    wave = vec2(1.0, 1.0).scale(1.0 / F64(side))
    for _ in 0..20 {
      expect contrast(Sight.any(twill, [wave], period, edit rng).colors()) <= most.twill
    }
  }

  for (wide, high) in [(1, 2), (1, 3), (4, 4), (16, 16)] {
    checks = Picture.filled_by(2 * wide, 2 * high, (x, y) => tabby().at(x / wide, y / high))
    waves = diagonals.map(wave => wave.over(vec2(F64(wide), F64(high))))
    for _ in 0..20 {
      expect contrast(Sight.any(checks, waves, period, edit rng).colors()) <= most.rib
    }
  }
}

// How many steps of contrast the filter loses, beside one that knows nothing of weaves.
fn Sight.lost_contrast(self) -> F64 {
  rungs = slow.ladder(@repeat).map(rung => slow.Rung { ..rung, woven: Set() })
  size_mm = @size_mm.to_f64()
  lights = @footprints().map(covered => slow.filtered(rungs, size_mm, @placement, covered))
  grays = lights.map(light => slow.srgb_of(light).x)
  (grays.max() else panic("empty")) - (grays.min() else panic("empty")) - F64(contrast(@colors()))
}

test "stripes with a period of four pixels or more stay sharp, in any direction, thin or broad" (
  seed: u32,
) {
  var rng = random.new(seed)
  side = 3 + rng.below(8)
  (across, down, white_count) = (rng.below(3) - 1, 1 + rng.below(2), 1 + rng.below(side - 1))
  repeat = Picture.filled_by(side, side, (x, y) => {
    if (across * x + down * y).floor_mod(side) < white_count { 0xffffff } else { 0 }
  })

  wave = vec2(F64(across), F64(down)).scale(1.0 / F64(side))
  expect Sight.any(repeat, [wave], 4.0 + 4.0 * rng.float().powi(4), edit rng).lost_contrast() < 1.5
}

test "so do a tabby's own diagonals" (seed: u32) {
  // Beyond 8 to 1, NOTES.md lets cloth blur.
  var rng = random.new(seed)
  sight = Sight.any(tabby(), diagonals, 4.0 + 4.0 * rng.float().powi(4), edit rng, 8.0)
  expect sight.lost_contrast() < 1.5
}

test "in square texels, they do so even as they run steeply away from the camera" {
  breadth = 2.0.sqrt() / each(4.0, 5.0, 8.0)
  sight = Sight {
    repeat: tabby(),
    size_mm: vec2(2.0, 2.0),
    placement: Placement { degrees: 45.0 },
    right: vec2(breadth, 0.0),
    down: vec2(0.0, breadth * each(8.0, 13.0, 16.0, 20.0, 25.0, 30.0)),
  }

  expect sight.lost_contrast() <= 5.0
}

test "stripes that run away from the camera stay sharp" {
  // The stripes are 4 pixels wide, and each pixel covers a whole period along them.
  footprints =
    List.filled_by(64, i => Footprint.of(vec2(0.3, F64(i)), vec2(8.0, 0.0), vec2(0.0, 1.0)))
  expect contrast(filtered(footprints, 1.0, stripes_across(64, 8.0))) >= 170
}

// The stripes of `five_stripes`, in texels that are `aspect` times as long along them as across.
// Turned, they run down the repeat, and a placement of 90 degrees lays them the same way.
fn stretched_stripes(texels_each: Int, aspect: F32, is_turned: Bool) -> (Swatch, Placement) {
  side = 10 * texels_each
  repeat = Picture.filled_by(side, side, (x, y) => {
    if (if is_turned { x } else { y }) / texels_each % 2 == 0 { 0 } else { 0xffffff }
  })

  if is_turned {
    return (Swatch.new(repeat, 5.0, 5.0 * aspect), Placement { degrees: 90.0 })
  }

  (Swatch.new(repeat, 5.0 * aspect, 5.0), Placement {})
}

test "stripes fade as much in texels of any shape, and keep their mean light" {
  period = each(figures.periods + [0.4])
  most = figures.at(period)
  aspect = each(F32(0.125), 0.6, 1.3, 2.5, 8.0)
  for (texels_each, is_turned) in [(1, false), (1, true), (2, true), (7, false)] {
    (cloth, placement) = stretched_stripes(texels_each, aspect, is_turned)
    for slant in [1.0, 1.54, 3.91, 8.0, 30.0] {
      for degrees in [0.0, 45.0, 90.0] {
        grays = across_stripes(cloth, period, slant, degrees, placement)
        expect contrast(grays) <= if texels_each == 1 { most.thin } else { most.wide_stretched }
        expect mean_light(grays).is_near(0.5, 0.01)
      }
    }
  }
}

test "stripes that run away from the camera are as sharp in texels of any shape" {
  // With only `max_reach`, long texels at a steep slant would turn them gray.
  aspect = each(F32(0.125), 0.3, 0.7, 1.01, 1.5, 2.5, 8.0)
  (cloth, placement) = stretched_stripes(7, aspect, each(false, true))
  for slant in [1.0, 1.54, 3.8, 8.0] {
    square = contrast(across_stripes(five_stripes(7), 8.0, slant, 90.0))
    expect contrast(across_stripes(cloth, 8.0, slant, 90.0, placement)) >= square - 12
  }
}

test "texels that aren't square have their mean light under a footprint that has overflowed" {
  cloth = Swatch.new(tabby(), 8.0, each(F32(1), 64.0))
  (wide, high) = each((3e38, 3e38), (1e60, 1.0), (1.0, 1e60), (1e60, 1e60))
  covered = Footprint.of(vec2(2.0, 0.25), vec2(wide, 0.0), vec2(0.0, high))
  expect steps_apart(filtered([covered], 1.0, cloth)[0], vectors.vec3(0.5, 0.5, 0.5)) < 1.0
}

test "and a pixel that covers no cloth shows the texel that it's on" {
  repeat = inputs.noise(4, 4, 1)
  covered = Footprint.of(vec2(1.5, 20.0), vec2(0.0, 0.0), vec2(0.0, 0.0))
  expect filtered([covered], 1.0, Swatch.new(repeat, 4.0, 32.0)) == [repeat.at(1, 2)]
}
