import vectors { vec2, vec3 }

fn triangle() -> Panel {
  vertex = Vertex { position: vec3(1.0, 2.0, 3.0), normal: Vec3.zero(), cloth_mm: vec2(4.0, 5.0) }
  Panel { vertices: [vertex, vertex, vertex], triangles: [[0, 1, 2]] }
}

test "a vertex that isn't finite is named" {
  var bad = triangle()
  match each(0..3) {
    0 => bad.vertices[2].position.z = F32.infinity()
    1 => bad.vertices[2].normal.x = F32.nan()
    else => bad.vertices[2].cloth_mm.y = -F32.infinity()
  }

  expect check([triangle()]) succeeds
  expect check([triangle(), bad]) fails :bad_vertex(1, 2)
}

test "a triangle with a missing vertex is named" {
  var bad = triangle()
  bad.triangles.push([0, 3, 1])
  expect check([bad]) fails :bad_triangle(0, 1)
}
