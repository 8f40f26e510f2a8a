// How much light reaches each point of the cloth. It's all white, so that a fabric keeps its hue.
import parallel
import vectors { Vec2, Vec3, vec2, vec3 }
import ./model { Panel }
import ./picture { Side }
import ./problem { Problem }
import ./raster { Depths, Triangle }

// A lamp that's far away. At a brightness of 1, it gives cloth that faces it the swatch's color.
pub data Lamp { toward: Vec3<F32>, brightness: F32 }

pub data Lighting {
  // Light that reaches everything, on the same scale as a lamp's.
  ambient: F32,
  lamps: List<Lamp> = [],

  // Each lamp draws the model at this many pixels a side to find its shadows.
  shadow_detail: Side = 512,
}

// No shading at all, so every pixel has the cloth's own color.
pub fn Lighting.even() -> Lighting { Lighting { ambient: 1.0 } }

// A broad key light, and a dome of fill light around y, which darkens the creases. Cloth that faces
// the key gets about the swatch's own color.
pub fn Lighting.studio(toward_key: Vec3<F32> = vec3(-0.55, 0.75, 0.6)) -> Lighting {
  var lighting = Lighting { ambient: 0.06 }
  lighting.add_soft_lamp(Lamp { toward: toward_key, brightness: 0.6 }, 20.0, 24)
  lighting.add_soft_lamp(Lamp { toward: vec3(0.0, 1.0, 0.0), brightness: 0.85 }, 90.0, 40)
  lighting
}

// Adds a lamp with soft shadows, as `count` small ones spread up to `degrees` from its direction.
pub fn Lighting.add_soft_lamp(edit self, lamp: Lamp, degrees: F32, count: Int) {
  require count > 0

  // A lamp with no direction is kept as it is, for `View.new` to refuse.
  frame = Frame.around(lamp.toward) else return @lamps.push(lamp)
  golden_angle = 137.507_764.to_radians()
  for i in 0..count {
    height = 1.0 - (1.0 - F64(degrees).to_radians().cos()) * (F64(i) + 0.5) / F64(count)
    (radius, angle) = ((1.0 - height * height).sqrt(), golden_angle * F64(i))
    toward = frame.z.scale(height)
      + frame.x.scale(radius * angle.cos())
      + frame.y.scale(radius * angle.sin())
    @lamps.push(Lamp { toward: toward.to_f32(), brightness: lamp.brightness / F32(count) })
  }
}

// Unit axes, with z toward a lamp.
data Frame { x: Vec3<F64>, y: Vec3<F64>, z: Vec3<F64> }

fn Frame.around(toward: Vec3<F32>) -> Frame? {
  z = try toward.to_f64().normalize()
  x = try z.unit_perpendicular()
  Frame { x, y: z.cross(x), z }
}

inline fn Frame.locate(self, point: Vec3<F64>) -> Vec3<F64> {
  vec3(point.dot(@x), point.dot(@y), point.dot(@z))
}

// What one lamp sees of the panels that cast shadows. It's measured in the map's pixels, even in z.
type ShadowMap { frame: Frame, origin: Vec3<F64>, pixels_per_unit: F64, depths: Depths }

fn ShadowMap.new(panels: [Panel], frame: Frame, side: Side) -> ShadowMap {
  far = vec3(1.0, 1.0, 1.0).scale(F64.infinity())
  var low = far, high = -far
  for panel in panels {
    if not panel.casts_shadow { continue }
    for vertex in panel.vertices {
      at = frame.locate(vertex.position.to_f64())
      (low, high) = (low.min(at), high.max(at))
    }
  }

  extent = max(high.x - low.x, high.y - low.y)
  if not (extent > 0.0) {
    return ShadowMap { frame, origin: Vec3.zero(), pixels_per_unit: 1.0, depths: Depths.new(1, 1) }
  }

  // The origin is a pixel beyond the farthest corner, since a nearness of 0 means nothing's there.
  pixels_per_unit = F64(side) / extent
  origin = low - vec3(0.0, 0.0, 1.0 / pixels_per_unit)
  var depths = Depths.new(side, side)
  for panel in panels {
    if not panel.casts_shadow { continue }
    points = panel.vertices.map(
      vertex => (frame.locate(vertex.position.to_f64()) - origin).scale(pixels_per_unit)
    )
    for corners in panel.triangles {
      (a, b, c) = (points[corners[0]], points[corners[1]], points[corners[2]])
      triangle =
        Triangle.of(vec3(a.x, a.y, 1.0), vec3(b.x, b.y, 1.0), vec3(c.x, c.y, 1.0)) else continue
      depths.draw(triangle, [a.z, b.z, c.z], _ => {})
    }
  }

  ShadowMap { frame, origin, pixels_per_unit, depths }
}

// How much of the lamp a point can see, from 0 to 1. `normal` is in the lamp's frame.
inline fn ShadowMap.exposure(self, position: Vec3<F64>, normal: Vec3<F64>) -> F64 {
  // The four pixels that are read are within 1.5 of the point, so lifting it by 2 keeps a surface
  // from shadowing itself.
  at = (@frame.locate(position) - @origin).scale(@pixels_per_unit) + normal.scale(2.0)
  (left, top) = ((at.x - 0.5).floor(), (at.y - 0.5).floor())
  x = left.to_int(-1, @depths.width) else return 1.0
  y = top.to_int(-1, @depths.height) else return 1.0
  (rightward, downward) = (at.x - 0.5 - left, at.y - 0.5 - top)
  upper = @lit(x, y, at.z) * (1.0 - rightward) + @lit(x + 1, y, at.z) * rightward
  lower = @lit(x, y + 1, at.z) * (1.0 - rightward) + @lit(x + 1, y + 1, at.z) * rightward
  upper * (1.0 - downward) + lower * downward
}

inline fn ShadowMap.lit(self, x: Int, y: Int, height: F64) -> F64 {
  if not (0 <= x < @depths.width and 0 <= y < @depths.height) { return 1.0 }
  nearest = F64(@depths.nearness[y * @depths.width + x])
  if nearest > max(height, 0.0) { 0.0 } else { 1.0 }
}

// The lighting of one model, with its shadows worked out.
pub type Rig { ambient: F64, lamps: List<(F64, ShadowMap)> }

pub fn Rig.new(lighting: Lighting, panels: [Panel]) -> Rig fails Problem {
  if not is_brightness(lighting.ambient) { fail :bad_lighting }
  lamps = parallel.map(lighting.lamps, lamp => {
    frame = Frame.around(lamp.toward) else fail Problem.bad_lighting
    if not is_brightness(lamp.brightness) { fail Problem.bad_lighting }
    (F64(lamp.brightness), ShadowMap.new(panels, frame, lighting.shadow_detail))
  })

  Rig { ambient: F64(lighting.ambient), lamps }
}

fn is_brightness(amount: F32) -> Bool { amount.is_finite() and amount >= 0.0 }

// What to multiply the cloth's light by. `normal` is a unit vector.
pub fn Rig.shade(self, position: Vec3<F64>, normal: Vec3<F64>) -> F32 {
  var total = @ambient
  for (brightness, map) in @lamps {
    facing = map.frame.locate(normal)
    if facing.z > 0.0 {
      total += brightness * facing.z * map.exposure(position, facing)
    }
  }

  F32(total)
}
