// The slow, obvious version of the ladder and the filter, which the fast one is tested against. It
// works in F64 light, and calls none of the package's color or filter code.
import vectors { Vec2, Vec3, vec2, vec3 }
import ./finish { Finish }
import ./footprint { Footprint }
import ./picture { Color, Picture }
import ./placement { Placement }

pub type Light = Vec3<F64>

pub fn light_of(color: Color) -> Light {
  vec3(F64(color / 65_536), F64(color / 256 % 256), F64(color % 256)).map(channel => {
    level = channel / 255.0
    if level <= 0.04045 { level / 12.92 } else { ((level + 0.055) / 1.055).pow(2.4) }
  })
}

// Each channel of a light in sRGB steps, which aren't rounded.
pub fn srgb_of(light: Light) -> Vec3<F64> {
  light.map(amount => {
    255.0
      * if amount <= 0.0031308 {
        amount * 12.92
      } else {
        1.055 * min(amount, 1.0).pow(1.0 / 2.4) - 0.055
      }
  })
}

// `woven` has the top left corner of each cell that's in a tabby.
pub data Rung { width: Int, height: Int, lights: List<Light>, woven: Set<(Int, Int)> = Set() }

// The cloth repeats forever, so any x and y will do.
pub fn Rung.at(self, x: Int, y: Int) -> Light {
  @lights[y.floor_mod(@height) * @width + x.floor_mod(@width)]
}

// Blends the four texels around a point, which is measured in repeats. A tabby loses `fade`
// of its contrast.
pub fn Rung.around(self, u: F64, v: F64, fade: F64 = 0.0) -> Light {
  (x, y) = (u * F64(@width) - 0.5, v * F64(@height) - 0.5)
  (column, row) = (floor_of(x), floor_of(y))
  upper = @at(column, row).mix(@at(column + 1, row), x - x.floor())
  lower = @at(column, row + 1).mix(@at(column + 1, row + 1), x - x.floor())
  light = upper.mix(lower, y - y.floor())
  if not @woven.has((column.floor_mod(@width), row.floor_mod(@height))) { return light }
  sum = @at(column, row) + @at(column + 1, row) + @at(column, row + 1) + @at(column + 1, row + 1)
  light.mix(sum.scale(0.25), fade)
}

fn is_crossed(repeat: Picture, x: Int, y: Int) -> Bool {
  var gap = 0, spread = 0
  for unit in [65_536, 256, 1] {
    [falling, rising] = [[(x, y), (x + 1, y + 1)], [(x + 1, y), (x, y + 1)]].map(ends => {
      ends
        .map(((i, j)) => Int(repeat.at(i % repeat.width, j % repeat.height)) / unit % 256)
        .sorted()
    }) else panic("there are two")

    gap = max(gap, max(falling[0] - rising[1], rising[0] - falling[1]))
    spread = max(spread, max(falling[1] - falling[0], rising[1] - rising[0]))
  }

  2 * gap > spread
}

// The cells of every patch of three by three that are all crossed.
pub fn woven_cells(repeat: Picture) -> Set<(Int, Int)> {
  Picture { width, height, .. } = repeat
  var found = Set<(Int, Int)>()
  for at in 0..width * height {
    patch = List.filled_by(9, i => ((at % width + i % 3) % width, (at / width + i / 3) % height))
    if patch.all(((x, y)) => is_crossed(repeat, x, y)) { found.extend(patch) }
  }

  found
}

fn floor_of(place: F64) -> Int { place.floor().to_int() else panic("not finite") }

// Blurs each row by 1, 2, 1, and cuts it into half as many equal parts. The rows become columns.
fn Rung.narrowed_and_turned(self) -> Rung {
  parts = max(@width / 2, 1)
  lights = List.filled_by(parts * @height, i => {
    (part, y) = (i / @height, i % @height)

    // With each texel cut into `parts` slices, a part has `width` whole ones.
    var sum = vec3(0.0, 0.0, 0.0)
    for slice in part * @width..(part + 1) * @width {
      x = slice / parts
      sum = sum + @at(x - 1, y) + @at(x, y).scale(2.0) + @at(x + 1, y)
    }

    sum.scale(0.25 / F64(@width))
  })

  Rung { width: @height, height: parts, lights }
}

pub fn ladder(repeat: Picture) -> List<Rung> {
  var rungs: List<Rung> = [
    Rung {
      width: repeat.width,
      height: repeat.height,
      lights: repeat.pixels.map(light_of),
      woven: woven_cells(repeat),
    },
  ]
  while rungs.last() is some(above) and above.lights.size > 1 {
    rungs.push(above.narrowed_and_turned().narrowed_and_turned())
  }

  rungs
}

// The light from the cloth under one pixel, before it's shaded. `size_mm` is the repeat's.
pub fn filtered(
  rungs: [Rung],
  size_mm: Vec2<F64>,
  placement: Placement,
  covered: Footprint,
) -> Light {
  // From here on, everything is measured in the repeat's own pixels.
  angle = -F64(placement.degrees).to_radians()
  (back, sides) = (vec2(angle.cos(), angle.sin()), vec2(F64(rungs[0].width), F64(rungs[0].height)))
  slant = covered.slant.to_f64()
  [center, along, across] = [
    covered.center.to_f64() - placement.origin_mm.to_f64(),
    slant.scale(F64(covered.length)),
    slant.perpendicular().scale(F64(covered.breadth)),
  ].map(mm => mm.rotate(back).over(size_mm).times(sides)) else panic("there are three")

  // The pixel covers an ellipse, whose radius at t is `along * cos t + across * sin t`.
  t = (2.0 * along.dot(across)).atan2(along.length_squared() - across.length_squared()) / 2.0
  longest = along.scale(t.cos()) + across.scale(t.sin())
  shortest = across.scale(t.cos()) - along.scale(t.sin())

  sample = max(1.25 * shortest.length(), 1.0)
  gap = sample / 1.25
  var level = 0, texel = 1.0
  while 2.0 * texel <= sample { (level, texel) = (level + 1, 2.0 * texel) }
  (fine, coarse) = (rungs[min(level, rungs.size - 1)], rungs[min(level + 1, rungs.size - 1)])

  // A tabby's period is that of whichever diagonal looks wider. It fades as that falls from
  // 2.5 pixels to 1.25, and later under a footprint that's over two texels long.
  periods =
    [vec2(0.5, 0.5), vec2(0.5, -0.5)].map(wave => 1.0 / wave.dot(along).hypot(wave.dot(across)))
  delay = ((longest.length() - 2.0) / 4.0).clamp(0.0, 1.25)
  fade = (2.5 / max(periods[0], periods[1]) - 1.0 - delay).clamp(0.0, 1.0)

  var sum = vec3(0.0, 0.0, 0.0), total = 0.0
  for i in -70..=70 {
    weight = max(longest.length(), gap) - F64(i.abs()) * gap
    if weight <= 0.0 { continue }
    at = (center + longest.normalize_or_zero().scale(F64(i) * gap)).over(sides)
    light = fine.around(at.x, at.y, fade).mix(coarse.around(at.x, at.y), sample / texel - 1.0)
    sum = sum + light.scale(weight)
    total += weight
  }

  sum.scale(1.0 / total)
}

pub fn size_of(repeat: Picture, width_mm: F32, height_mm: F32?) -> Vec2<F64> {
  if height_mm is some(given) { return vec2(width_mm, given).to_f64() }
  vec2(1.0, F64(repeat.height) / F64(repeat.width)).scale(F64(width_mm))
}

// What a finish multiplies a lamp's light by. All three are unit vectors.
pub fn gloss(finish: Finish, n: Vec3<F64>, e: Vec3<F64>, l: Vec3<F64>) -> F64 {
  h = (l + e).normalize_or_zero()
  match finish {
    :satin => max(n.dot(h), 0.0).powi(8)
    :leather => max(n.dot(h), 0.0).powi(64)
    :velvet => (1.0 - max(n.dot(e), 0.0)).powi(2)
  }
}
