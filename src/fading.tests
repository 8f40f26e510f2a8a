// A tabby fades, and the stripes around it don't. tests/weaves.tests tries them on a whole view.
import random
import vectors { vec2 }
import ./figures
import ./footprint { Footprint }
import ./inputs { tabby }
import ./measures { contrast }
import ./picture { Color, Picture }
import ./placement { Placement }
import ./probes { filtered }
import ./slow
import ./swatch { Swatch }

// A repeat that's laid at any angle and slant, in pixels of any shape. `right` and `down` are how
// far the cloth moves for a step of one pixel.
data Sight {
  repeat: Picture,
  size_mm: Vec2<F32>,
  placement: Placement,
  right: Vec2<F64>,
  down: Vec2<F64>,
}

// Each of `waves` is a set of stripes in the repeat, as its cycles for each column and for each
// row. The set that looks widest gets this period, in pixels.
fn Sight.any(
  repeat: Picture,
  waves: [Vec2<F64>],
  period: F64,
  edit rng: random.Rng,
  max_slant: F64 = 30.0,
) -> Sight {
  texel_mm = vec2(1.0, if rng.below(2) == 0 { 1.0 } else { 7.99.pow(2.0 * rng.float() - 1.0) })
  (turn, lean) = (any_degrees(edit rng), any_degrees(edit rng))
  right = heading(lean).scale(max_slant.pow(rng.float().powi(3)))
  down = heading(lean).perpendicular()
  cycles = waves.map(wave => {
    per_mm = wave.over(texel_mm).rotate(heading(turn))
    per_mm.dot(right).hypot(per_mm.dot(down))
  })

  size = 1.0 / period / (cycles.min() else panic("empty"))
  Sight {
    repeat,
    size_mm: texel_mm.times(vec2(F64(repeat.width), F64(repeat.height))).to_f32(),
    placement: Placement { degrees: F32(turn) },
    right: right.scale(size),
    down: down.scale(size),
  }
}

// Half of these are along a repeat's sides or its diagonals.
fn any_degrees(edit rng: random.Rng) -> F64 {
  if rng.below(2) == 0 { 45.0 * F64(rng.below(8)) } else { 360.0 * rng.float() }
}

fn heading(degrees: F64) -> Vec2<F64> {
  vec2(degrees.to_radians().cos(), degrees.to_radians().sin())
}

// Pixels that are spread evenly over the repeat, and never quite on the line between two texels.
fn Sight.footprints(self) -> List<Footprint> {
  List.filled_by(610, i => {
    place = vec2(F64(i) + 0.3, F64(i * 377 % 610) + 0.3).times(@size_mm.to_f64()).scale(1.0 / 610.0)
    Footprint.of(place.rotate(heading(F64(@placement.degrees))), @right, @down)
  })
}

fn Sight.colors(self) -> List<Color> {
  filtered(@footprints(), 1.0, Swatch.new(@repeat, @size_mm.x, @size_mm.y), @placement)
}

const diagonals: [Vec2<F64>; 2] = [vec2(0.5, 0.5), vec2(0.5, -0.5)]

test "a tabby fades as thin stripes do, in any colors, however it's laid and seen" (seed: u32) {
  var rng = random.new(seed)
  for period in figures.periods + [0.6] {
    // Each channel is full in one set of threads and black in the other, or else the same in both.
    [warp, weft] = [0, 1].map(
      _ => picture.rgb(u8(255 * rng.below(2)), u8(255 * rng.below(2)), u8(255 * rng.below(2)))
    ) else panic("there are two")

    // A crossing is one pixel, or a few.
    side = [1, 1, 1, 2, 3][rng.below(5)]
    (width, height) = (2 * side * (1 + rng.below(5)), 2 * side * (1 + rng.below(5)))
    repeat = Picture.filled_by(width, height, (x, y) => [warp, weft][(x / side + y / side) % 2])
    waves = diagonals.map(wave => wave.scale(1.0 / F64(side)))
    found = Sight.any(repeat, waves, period, edit rng).colors()
    for shift in [0, 8, 16] {
      expect contrast(found.map(color => (color >> shift) & 255)) <= figures.at(period).tabby()
    }
  }
}

test "a tabby whose crossings differ a little fades, even in a corner of a design" (seed: u32) {
  var rng = random.new(seed)
  repeat = Picture.filled_by(21, 17, (x, y) => {
    gray = if x >= 14 or y >= 14 { 90 } else { 240 * ((x + y) % 2) + rng.below(16) }
    Color(gray * 0x01_0101)
  })

  for period in [1.99, 1.5, 1.25] {
    right = heading(any_degrees(edit rng)).scale(2.0.sqrt() / period)
    footprints = List.filled_by(200, _ => {
      center = vec2(rng.float(), rng.float()).scale(8.0) + vec2(3.0, 3.0)
      Footprint.of(center, right, right.perpendicular())
    })

    expect contrast(filtered(footprints, 1.0, Swatch.new(repeat, 21.0)))
      <= figures.at(period).tabby()
  }
}

test "twills, ribs and larger checks fade within README.md's figures for them" {
  period = each(figures.periods)
  most = figures.at(period)
  var rng = random.new(1)
  for (side, white_count) in [(3, 1), (3, 2), (4, 1), (4, 2), (5, 1), (7, 1)] {
    twill = Picture.filled_by(side, side, (x, y) => if (x + y) % side < white_count {
      0xffffff
    } else {
      0
    })

    wave = vec2(1.0, 1.0).scale(1.0 / F64(side))
    for _ in 0..20 {
      expect contrast(Sight.any(twill, [wave], period, edit rng).colors()) <= most.twill
    }
  }

  for (wide, high) in [(1, 2), (1, 3), (4, 4), (16, 16)] {
    checks = Picture.filled_by(2 * wide, 2 * high, (x, y) => tabby().at(x / wide, y / high))
    waves = diagonals.map(wave => wave.over(vec2(F64(wide), F64(high))))
    for _ in 0..20 {
      expect contrast(Sight.any(checks, waves, period, edit rng).colors()) <= most.rib
    }
  }
}

// How many steps of contrast the filter loses, beside one that knows nothing of weaves.
fn Sight.lost_contrast(self) -> F64 {
  rungs = slow.ladder(@repeat).map(rung => slow.Rung { ..rung, woven: Set() })
  size_mm = @size_mm.to_f64()
  lights = @footprints().map(covered => slow.filtered(rungs, size_mm, @placement, covered))
  grays = lights.map(light => slow.srgb_of(light).x)
  (grays.max() else panic("empty")) - (grays.min() else panic("empty")) - F64(contrast(@colors()))
}

test "stripes with a period of four pixels or more stay sharp, in any direction, thin or broad" (
  seed: u32,
) {
  var rng = random.new(seed)
  side = 3 + rng.below(8)
  (across, down, white_count) = (rng.below(3) - 1, 1 + rng.below(2), 1 + rng.below(side - 1))
  repeat = Picture.filled_by(side, side, (x, y) => {
    if (across * x + down * y).floor_mod(side) < white_count { 0xffffff } else { 0 }
  })

  wave = vec2(F64(across), F64(down)).scale(1.0 / F64(side))
  expect Sight.any(repeat, [wave], 4.0 + 4.0 * rng.float().powi(4), edit rng).lost_contrast() < 1.5
}

test "a tabby's own diagonals stay sharp at a period of four pixels or more" (seed: u32) {
  // NOTES.md lets cloth blur if it's foreshortened more than 8 to 1.
  var rng = random.new(seed)
  sight = Sight.any(tabby(), diagonals, 4.0 + 4.0 * rng.float().powi(4), edit rng, 8.0)
  expect sight.lost_contrast() < 1.5
}

test "in square texels, a tabby's wide diagonal stays sharp as it runs steeply away" {
  breadth = 2.0.sqrt() / each(4.0, 5.0, 8.0)
  sight = Sight {
    repeat: tabby(),
    size_mm: vec2(2.0, 2.0),
    placement: Placement { degrees: 45.0 },
    right: vec2(breadth, 0.0),
    down: vec2(0.0, breadth * each(8.0, 13.0, 16.0, 20.0, 25.0, 30.0)),
  }

  expect sight.lost_contrast() <= 5.0
}
