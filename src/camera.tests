const camera = Camera {
  width: 200,
  height: 100,
  eye: vec3(0.0, 0.0, 10.0),
  target: vec3(0.0, 0.0, 0.0),
  degrees: 90.0,
}

test "x goes right, y goes up, and the angle spans the height" {
  corner = Lens.of(camera).project(vec3(4.0, 10.0, 0.0))
  expect corner.z == 10.0
  expect (corner.x / corner.z).is_near(120.0, 1e-9) and (corner.y / corner.z).abs() < 1e-9
}

test "the way to the eye from a point's place in the picture is the way from the point" (
  x: i8,
  y: i8,
  z: i8,
) {
  lens = Lens.of(Camera { ..camera, eye: vec3(300.0, -200.0, 500.0), up: vec3(1.0, 2.0, 0.0) })
  point = vec3(F32(x), F32(y), F32(z))
  corner = lens.project(point)
  expected = (lens.eye - point.to_f64()).normalize_or_zero()
  expect (lens.to_eye(corner.x / corner.z, corner.y / corner.z) - expected).length() < 1e-12
}

test "a camera that can't make a picture is refused" {
  bad = each(
    Camera { ..camera, target: camera.eye },
    Camera { ..camera, up: vec3(0.0, 0.0, 3.0) },
    Camera { ..camera, up: vec3(F32.infinity(), 1.0, 0.0) },
    Camera { ..camera, eye: vec3(F32.nan(), 0.0, 1.0) },
    Camera { ..camera, target: vec3(F32.infinity(), 0.0, 1.0) },
    Camera { ..camera, degrees: 0.0 },
    Camera { ..camera, degrees: 180.0 },
    Camera { ..camera, degrees: F32.nan() },
  )

  expect Lens.of(bad) fails :bad_camera
}
