// Cameras that are drawn at random, and the rays that say what they should see.
import random
import upholstery { Camera, Panel }
import vectors { Vec2, Vec3 }
import ../src/inputs { any_point }

// Looks at a model 50 units wide from any side, from inside it or from up to a billion units away.
pub fn any_camera(edit rng: random.Rng) -> Camera {
  distance = 10.0 * 1e8.pow(rng.float().powi(2))
  Camera {
    width: 1 + rng.below(50),
    height: 1 + rng.below(50),
    eye: any_point(edit rng).normalize_or_zero().scale(distance).to_f32(),
    target: any_point(edit rng).scale(5.0).to_f32(),
    up: any_point(edit rng).to_f32(),
    degrees: F32(2.0 * (25.0 / distance).atan().to_degrees()),
  }
}

// The direction from the eye through a pixel's center.
pub fn ray_through(camera: Camera, x: Int, y: Int) -> Vec3<F64> {
  ahead = (camera.target.to_f64() - camera.eye.to_f64()).normalize_or_zero()
  right = ahead.cross(camera.up.to_f64()).normalize_or_zero()
  pixel = 2.0 * (F64(camera.degrees) / 2.0).to_radians().tan() / F64(camera.height)
  ahead
    + right.scale(pixel * (F64(x) + 0.5 - F64(camera.width) / 2.0))
    + right.cross(ahead).scale(pixel * (F64(camera.height) / 2.0 - F64(y) - 0.5))
}

pub data Hit { distance: F64, cloth_mm: Vec2<F64> }

// The slow version of the rasterizer: where a ray meets a panel, if it passes within `margin` of
// one of its triangles.
pub fn hit_on(panel: Panel, eye: Vec3<F64>, ray: Vec3<F64>, margin: F64) -> Hit? {
  positions = panel.vertices.map(vertex => vertex.position.to_f64())
  places = panel.vertices.map(vertex => vertex.cloth_mm.to_f64())
  hits = panel.triangles.filter_map(corners => {
    (a, b, c) = (positions[corners[0]], positions[corners[1]], positions[corners[2]])
    (at_a, at_b, at_c) = (places[corners[0]], places[corners[1]], places[corners[2]])
    normal = (b - a).cross(c - a)
    distance = (a - eye).dot(normal) / ray.dot(normal)
    offset = eye + ray.scale(distance) - a
    u = offset.cross(c - a).dot(normal) / normal.dot(normal)
    v = (b - a).cross(offset).dot(normal) / normal.dot(normal)
    is_hit = distance > 0.0 and u >= -margin and v >= -margin and u + v <= 1.0 + margin
    cloth_mm = at_a + (at_b - at_a).scale(u) + (at_c - at_a).scale(v)
    if is_hit { some(Hit { distance, cloth_mm }) } else { none }
  })

  hits.min_by(hit => hit.distance)
}
