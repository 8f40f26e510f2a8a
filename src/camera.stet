import vectors { Vec3, vec3 }
import ./picture { Side }
import ./plane
import ./problem { Problem }
import ./raster { Corner }

// The axes are right-handed: with y up and the camera looking along -z, x is to the right.
pub data Camera {
  width: Side,
  height: Side,
  eye: Vec3<F32>,
  target: Vec3<F32>,
  up: Vec3<F32> = vec3(0.0, 1.0, 0.0),

  // The angle from the top of the picture to its bottom.
  degrees: F32 = 30.0,
}

// Takes a point in the model to a corner in the picture.
pub type Lens {
  pub readonly eye: Vec3<F64>,
  to_x: Vec3<F64>,
  to_y: Vec3<F64>,
  ahead: Vec3<F64>,

  // How much nearer than it is a triangle may be drawn, as a part of its distance. It's a
  // thousandth of a pixel's width there, so only one that's within 0.1 degrees of edge on has to be
  // moved back.
  pub readonly leeway: F64,

  // A ray through the picture's top left corner, and what one pixel to the right or down adds to
  // it.
  corner: Vec3<F64>,
  right: Vec3<F64>,
  down: Vec3<F64>,
}

pub fn Lens.of(camera: Camera) -> Lens fails Problem {
  if not (0.0 < camera.degrees < 180.0) { fail :bad_camera }
  eye = camera.eye.to_f64()
  sight = camera.target.to_f64() - eye
  ahead = sight.normalize() else fail :bad_camera
  right = sight.cross(camera.up.to_f64()).normalize() else fail :bad_camera
  (middle_x, middle_y) = (F64(camera.width) / 2.0, F64(camera.height) / 2.0)
  focal_length = middle_y / (F64(camera.degrees) / 2.0).to_radians().tan()
  down = ahead.cross(right)
  Lens {
    eye,
    to_x: right.scale(focal_length) + ahead.scale(middle_x),
    to_y: down.scale(focal_length) + ahead.scale(middle_y),
    ahead,
    leeway: 0.001 / focal_length,
    corner: ahead.scale(focal_length) - right.scale(middle_x) - down.scale(middle_y),
    right,
    down,
  }
}

pub fn Lens.project(self, position: Vec3<F32>) -> Corner {
  offset = position.to_f64() - @eye
  vec3(offset.dot(@to_x), offset.dot(@to_y), offset.dot(@ahead))
}

// How near the plane of three corners is, as `Depths.draw` takes it. It goes as one over the
// distance, and is the same for any three in that plane.
pub fn Lens.nearness_of(self, corners: [Vec3<F32>; 3]) -> Vec3<F64> {
  facing = plane.seen_from(@eye, corners)
  vec3(facing.dot(@right), facing.dot(@down), facing.dot(@corner))
}

// The unit vector to the eye from whatever is at this place in the picture. Starting from a point
// on a vast triangle would lose digits.
pub inline fn Lens.to_eye(self, x: F64, y: F64) -> Vec3<F64> {
  ray = @corner + @right.scale(x) + @down.scale(y)
  ray.scale(-1.0 / ray.length())
}

// Whether the eye is so nearly in a triangle's plane that rounding could put it on either side.
pub fn Lens.is_level_with(self, a: Vec3<F32>, b: Vec3<F32>, c: Vec3<F32>) -> Bool {
  (offset, to_b, to_c) = (a.to_f64() - @eye, b.to_f64() - a.to_f64(), c.to_f64() - a.to_f64())
  normal = to_b.cross(to_c)
  reach = offset.abs().max(to_b.abs()).max(to_c.abs()).max_abs_component()
  offset.dot(normal).abs() <= 1e-14 * reach * normal.max_abs_component()
}
