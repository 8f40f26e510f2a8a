const camera = Camera {
  width: 200,
  height: 100,
  eye: vec3(0.0, 0.0, 10.0),
  target: vec3(0.0, 0.0, 0.0),
  degrees: 90.0,
}

test "x goes right, y goes up, and the angle spans the height" {
  corner = Lens.of(camera).project(vec3(4.0, 10.0, 0.0))
  expect corner.z == 10.0
  expect (corner.x / corner.z).is_near(120.0, 1e-9) and (corner.y / corner.z).abs() < 1e-9
}

test "a camera that can't make a picture is refused" {
  bad = each(
    Camera { ..camera, target: camera.eye },
    Camera { ..camera, up: vec3(0.0, 0.0, 3.0) },
    Camera { ..camera, up: vec3(F32.infinity(), 1.0, 0.0) },
    Camera { ..camera, eye: vec3(F32.nan(), 0.0, 1.0) },
    Camera { ..camera, target: vec3(F32.infinity(), 0.0, 1.0) },
    Camera { ..camera, degrees: 0.0 },
    Camera { ..camera, degrees: 180.0 },
    Camera { ..camera, degrees: F32.nan() },
  )

  expect Lens.of(bad) fails :bad_camera
}
