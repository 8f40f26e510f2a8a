// How much light reaches each point of the cloth. It's all white, so that a fabric keeps its hue.
import parallel
import vectors { Vec3, vec3 }
import ./block { Block }
import ./model { Panel }
import ./picture { Side }
import ./problem { Problem }
import ./shadow { Casters, Frame, ShadowMap }
import ./surface { Spots }
import ./texel { lanes }

// A lamp that's far away. At a brightness of 1, it gives cloth that faces it the swatch's color.
pub data Lamp { toward: Vec3<F32>, brightness: F32 }

pub data Lighting {
  // Light that reaches everything, on the same scale as a lamp's.
  ambient: F32,
  lamps: List<Lamp> = [],

  // Each lamp draws the model at this many pixels a side to find its shadows.
  shadow_detail: Side = 512,
}

// No shading at all, so every pixel has the cloth's own color.
pub fn Lighting.even() -> Lighting { Lighting { ambient: 1.0 } }

// A broad key light, and a dome of fill light around y, which darkens the creases. Cloth that faces
// the key gets about the swatch's own color.
pub fn Lighting.studio(toward_key: Vec3<F32> = vec3(-0.55, 0.75, 0.6)) -> Lighting {
  var lighting = Lighting { ambient: 0.06 }
  lighting.add_soft_lamp(Lamp { toward: toward_key, brightness: 0.6 }, 20.0, 24)
  lighting.add_soft_lamp(Lamp { toward: vec3(0.0, 1.0, 0.0), brightness: 0.85 }, 90.0, 40)
  lighting
}

// Adds a lamp with soft shadows, as `count` small ones spread up to `degrees` from its direction.
pub fn Lighting.add_soft_lamp(edit self, lamp: Lamp, degrees: F32, count: Int) {
  require count > 0

  // A lamp with no direction is kept as it is, for `View.new` to refuse.
  frame = Frame.around(lamp.toward) else return @lamps.push(lamp)
  golden_angle = 137.507_764.to_radians()
  for i in 0..count {
    height = 1.0 - (1.0 - F64(degrees).to_radians().cos()) * (F64(i) + 0.5) / F64(count)
    (radius, angle) = ((1.0 - height * height).sqrt(), golden_angle * F64(i))
    toward = frame.z.scale(height)
      + frame.x.scale(radius * angle.cos())
      + frame.y.scale(radius * angle.sin())
    @lamps.push(Lamp { toward: toward.to_f32(), brightness: lamp.brightness / F32(count) })
  }
}

// The lighting of one model, with its shadows worked out.
pub type Rig { ambient: F64, lamps: List<(F64, ShadowMap)> }

pub fn Rig.new(lighting: Lighting, panels: [Panel]) -> Rig fails Problem {
  if not is_brightness(lighting.ambient) { fail :bad_lighting }
  casters = Casters.of(panels)
  lamps = parallel.map(lighting.lamps, lamp => {
    frame = Frame.around(lamp.toward) else fail Problem.bad_lighting
    if not is_brightness(lamp.brightness) { fail Problem.bad_lighting }
    (F64(lamp.brightness), ShadowMap.new(casters, frame, lighting.shadow_detail))
  })

  Rig { ambient: F64(lighting.ambient), lamps }
}

fn is_brightness(amount: F32) -> Bool { amount.is_finite() and amount >= 0.0 }

// Works out the shade of a tile's pixels.
pub fn Rig.shade(self, spots: [Spots], edit blocks: [Block]) {
  for y, row in spots {
    for k in 0..lanes {
      position = vec3(row.position[0][k], row.position[1][k], row.position[2][k])
      blocks[y].shade[k] =
        @shade_at(position, vec3(row.normal[0][k], row.normal[1][k], row.normal[2][k]))
    }
  }
}

// What to multiply the cloth's light by. `normal` is a unit vector.
fn Rig.shade_at(self, position: Vec3<F64>, normal: Vec3<F64>) -> F32 {
  var total = @ambient
  for (brightness, map) in @lamps {
    facing = map.frame.locate(normal)
    if facing.z > 0.0 {
      total += brightness * facing.z * map.exposure(position, facing)
    }
  }

  F32(total)
}
