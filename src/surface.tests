import vectors { vec2 }
import ./camera { Camera }
import ./model { Vertex }

test "a pixel's stretch is the cloth between its neighbors" {
  vertices = [
    Vertex { position: vec3(-9.0, -4.0, 3.0), normal: Vec3.zero(), cloth_mm: vec2(0.0, 0.0) },
    Vertex { position: vec3(12.0, -7.0, -9.0), normal: Vec3.zero(), cloth_mm: vec2(240.0, 30.0) },
    Vertex { position: vec3(1.0, 15.0, -30.0), normal: Vec3.zero(), cloth_mm: vec2(90.0, 700.0) },
  ]

  lens = Lens.of(Camera { width: 400, height: 400, eye: vec3(0.0, 0.0, 20.0), target: Vec3.zero() })
  face = Face.of(Panel { vertices, triangles: [[0, 1, 2]] }, 0, lens)
  (x, y) = each((200, 200), (120, 260), (250, 90))
  right = face.spot(x + 1, y).covered.center - face.spot(x - 1, y).covered.center
  down = face.spot(x, y + 1).covered.center - face.spot(x, y - 1).covered.center
  expected = Footprint.of(Vec2.zero(), right.to_f64().scale(0.5), down.to_f64().scale(0.5))
  found = face.spot(x, y).covered
  expect found.length.is_near(expected.length, 1e-3)
    and found.breadth.is_near(expected.breadth, 1e-3)
  expect found.slant.dot(expected.slant).abs() > 0.9999
}
