// How much light reaches each point of the cloth. It's all white, so that a fabric keeps its hue.
import masks
import parallel
import vectors { Vec3, vec3 }
import cpu/simd
import cpu/simd512
import ./block { Block }
import ./finish { Gleam, Shines }
import ./model { Panel }
import ./picture { Side }
import ./problem { Problem }
import ./row { Row, lanes, tile_rows, zeros }
import ./shadow { Casters, Frame, ShadowMap }
import ./surface { Spots, Wide }

// A lamp that's far away. At a brightness of 1, it gives cloth that faces it the swatch's color.
pub data Lamp { toward: Vec3<F32>, brightness: F32 }

pub data Lighting {
  // Light that reaches everything, on the same scale as a lamp's.
  ambient: F32,
  lamps: List<Lamp> = [],

  // Each lamp draws the model at this many pixels a side to find its shadows.
  shadow_detail: Side = 512,
}

// No shading at all, so every pixel has the cloth's own color.
pub fn Lighting.even() -> Lighting {
  claim never panics
  claim result.is_even() and result.is_sound()

  Lighting { ambient: 1.0 }
}

spec fn Lamp.is_sound(self) -> Bool {
  Frame.around(@toward) is not none and @brightness.is_finite() and @brightness >= 0.0
}

internal spec fn Lighting.is_sound(self) -> Bool {
  @ambient.is_finite() and @ambient >= 0.0 and every lamp in @lamps { lamp.is_sound() }
}

internal spec fn Lighting.is_even(self) -> Bool { @lamps.is_empty() and @ambient == 1.0 }

// A broad key light, and a dome of fill light around y, which darkens the creases. Cloth that faces
// the key gets about the swatch's own color.
pub fn Lighting.studio(toward_key: Vec3<F32> = vec3(-0.55, 0.75, 0.6)) -> Lighting {
  claim never panics

  var lighting = Lighting { ambient: 0.06 }
  lighting.add_soft_lamp(Lamp { toward: toward_key, brightness: 0.6 }, 20.0, 24)
  lighting.add_soft_lamp(Lamp { toward: vec3(0.0, 1.0, 0.0), brightness: 0.85 }, 90.0, 40)
  lighting
}

// Adds a lamp with soft shadows, as `count` small ones spread up to `degrees` from its direction.
// So 180 is all around, and more is the same.
pub fn Lighting.add_soft_lamp(edit self, lamp: Lamp, degrees: F32, count: Int) {
  require count > 0
  claim never panics

  // A lamp with no direction is kept as it is, for `View.new` to refuse.
  frame = Frame.around(lamp.toward) else return @lamps.push(lamp)

  // An angle that isn't finite gives lamps with no direction, which it refuses too.
  spread = if degrees.is_finite() { min(degrees.abs(), 180.0) } else { degrees }
  golden_angle = 137.507_764.to_radians()
  for i in 0..count {
    height = 1.0 - (1.0 - F64(spread).to_radians().cos()) * (F64(i) + 0.5) / F64(count)
    (radius, angle) = ((1.0 - height * height).sqrt(), golden_angle * F64(i))
    toward = frame.z.scale(height)
      + frame.x.scale(radius * angle.cos())
      + frame.y.scale(radius * angle.sin())
    @lamps.push(Lamp { toward: toward.to_f32(), brightness: lamp.brightness / F32(count) })
  }
}

// The lighting of one model, with its shadows worked out.
pub type Rig { ambient: F64, lamps: List<(F64, ShadowMap)> }

// Whether it gives everything full light.
pub spec fn Rig.is_even(self) -> Bool { @lamps.is_empty() and 0.99999 <= @ambient <= 1.00001 }

internal fn Rig.new(lighting: Lighting, panels: [Panel]) -> Rig fails Problem {
  proved require every panel in panels { panel.has_its_corners() }
  claim never panics except [model.check_count]
  claim succeeds == lighting.is_sound()
  claim if succeeds and lighting.is_even() { result.is_even() }

  if not is_brightness(lighting.ambient) { fail :bad_lighting }
  Rig { ambient: F64(lighting.ambient), lamps: with_shadows(lighting, Casters.of(panels)) }
}

fn with_shadows(lighting: Lighting, casters: Casters) -> List<(F64, ShadowMap)> fails Problem {
  claim never panics
  claim succeeds == every lamp in lighting.lamps { lamp.is_sound() }
  claim if succeeds { result.size == lighting.lamps.size }

  parallel.map(lighting.lamps, lamp => {
    frame = Frame.around(lamp.toward) else fail Problem.bad_lighting
    if not is_brightness(lamp.brightness) { fail Problem.bad_lighting }
    (F64(lamp.brightness), ShadowMap.new(casters, frame, lighting.shadow_detail))
  })
}

fn is_brightness(amount: F32) -> Bool { amount.is_finite() and amount >= 0.0 }

// Works out the shade of a tile's pixels, and returns their shines. Most lamps light all of a tile
// or none of it.
pub simd fn Rig.shade(self, spots: [Spots], edit blocks: [Block]) -> [[Shines; lanes]; tile_rows] {
  require blocks.size == spots.size, 0 < spots.size <= tile_rows
  claim never panics
  claim if @is_even() {
    every pixels in blocks { pixels.is_in_full_light() }
  }

  claim if @is_even() {
    every row in result {
      every own in row { own == 0 }
    }
  }

  simd.enable_gathers()
  simd512.enable()
  (center, half) = box_around(spots)
  var totals = [[@ambient; lanes]; tile_rows], gleam = Gleam.of(spots), lights = [zeros; tile_rows]
  for (brightness, map) in @lamps {
    invariant if @lamps.is_empty() { identical(totals, [[@ambient; lanes]; tile_rows]) }

    match map.exposure_of_box(center, half) {
      :all_dark => continue
      :all_lit => {
        for y, row in spots {
          facing = shadow.along_axis(row.normal, map.frame.z)
          lights[y] = add_lamp(brightness, facing, [1.0; lanes], edit totals[y])
        }
      }
      :unknown => {
        for y, row in spots {
          facing = shadow.along_axis(row.normal, map.frame.z)
          lights[y] = if masks.bitmask_x16(k => facing[k] > 0.0) == 0 {
            zeros
          } else {
            add_lamp(brightness, facing, map.exposures(row.position, row.front), edit totals[y])
          }
        }
      }
    }

    gleam.add(map.frame.z, lights[..spots.size])
  }

  for y, edit pixels in blocks {
    invariant if @is_even() {
      every done in blocks[..y] { done.is_in_full_light() }
    }

    for k in 0..lanes { pixels.shade[k] = F32(totals[y][k]) }
  }

  var shines = [[Shines(0); lanes]; tile_rows]
  for y in 0..spots.size { shines[y] = gleam.shines(y) }
  shines
}

// Returns the light that it added.
inline fn add_lamp(brightness: F64, facing: Wide, exposure: Wide, edit total: Wide) -> Row {
  var light = zeros, sum = [0.0; lanes]
  for k in 0..lanes {
    added = brightness * facing[k] * exposure[k]
    given = if facing[k] > 0.0 { added } else { 0.0 }
    (sum[k], light[k]) = (total[k] + given, F32(given))
  }

  for k in 0..lanes { total[k] = sum[k] }
  light
}

// The center of a box that holds the spots, and half its size. It leaves out those with no normal,
// which no lamp can light.
inline fn box_around(spots: [Spots]) -> (Vec3<F64>, Vec3<F64>) {
  var lows = [[F64.infinity(); lanes]; 3], highs = [[-F64.infinity(); lanes]; 3]
  for Spots { position, normal, .. } in spots {
    for i in 0..3 {
      for k in 0..lanes {
        is_shown = normal[0][k].abs() + normal[1][k].abs() + normal[2][k].abs() > 0.0
        lows[i][k] = if is_shown { min(lows[i][k], position[i][k]) } else { lows[i][k] }
        highs[i][k] = if is_shown { max(highs[i][k], position[i][k]) } else { highs[i][k] }
      }
    }
  }

  var low = [F64.infinity(); 3], high = [-F64.infinity(); 3]
  for i in 0..3 {
    for k in 0..lanes {
      (low[i], high[i]) = (min(low[i], lows[i][k]), max(high[i], highs[i][k]))
    }
  }

  (first, last) = (vec3(low[0], low[1], low[2]), vec3(high[0], high[1], high[2]))
  ((first + last).scale(0.5), (last - first).scale(0.5))
}
