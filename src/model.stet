// The piece of furniture, as panels of triangles.
import vectors { Vec2, Vec3 }
import ./problem { Problem }

pub data Vertex {
  position: Vec3<F32>,

  // It needn't be a unit vector. A triangle whose three normals are zero is shaded flat.
  normal: Vec3<F32>,

  // Where this point was on the flat cloth, with x to the right and y down, as in a swatch.
  cloth_mm: Vec2<F32>,
}

// A part that's covered in one fabric. Its triangles are positions in `vertices`, in either winding
// order, and are seen from both sides.
pub data Panel {
  vertices: List<Vertex>,
  triangles: List<[u32; 3]>,

  // Turn this off for a floor, or the shadows' detail is spread over all of it.
  casts_shadow: Bool = true,
}

internal spec fn Panel.has_its_corners(self) -> Bool {
  every corners in @triangles {
    every corner in corners { corner < @vertices.size }
  }
}

internal spec fn Panel.is_sound(self) -> Bool {
  @has_its_corners() and every vertex in @vertices {
    vertex.position.is_finite() and vertex.normal.is_finite() and vertex.cloth_mm.is_finite()
  }
}

// Panels, triangles and vertices are numbered in 31 bits.
pub const max_count = Int(i32.max_value())

pub fn check_count(count: Int) {
  claim count <= max_count

  if count > max_count {
    panic("the model has over two billion panels, triangles or vertices")
  }
}

// The same triangles, without the vertices that none of them uses.
internal fn Panel.trimmed(self) -> Panel {
  proved require @has_its_corners()
  claim never panics except [check_count]
  claim result.has_its_corners()

  check_count(@vertices.size)
  var is_used = List.filled(@vertices.size, false)
  for number, corners in @triangles {
    invariant every done in @triangles[..number] {
      every corner in done { is_used[corner] }
    }

    (is_used[corners[0]], is_used[corners[1]], is_used[corners[2]]) = (true, true, true)
  }

  var vertices = List<Vertex>(), numbers = List.filled(@vertices.size, u32(0))
  for at, vertex in @vertices {
    invariant every done in 0..at { not is_used[done] or numbers[done] < vertices.size }

    if not is_used[at] { continue }
    numbers[at] = u32(vertices.size)
    vertices.push(vertex)
  }

  triangles =
    @triangles.map(corners => [numbers[corners[0]], numbers[corners[1]], numbers[corners[2]]])
  Panel { vertices, triangles, casts_shadow: @casts_shadow }
}

pub fn check(panels: [Panel]) fails Problem {
  claim never panics
  claim succeeds == every panel in panels { panel.is_sound() }

  for number, panel in panels {
    for i, vertex in panel.vertices {
      if not (vertex.position.is_finite()
          and vertex.normal.is_finite()
          and vertex.cloth_mm.is_finite()) {
        fail :bad_vertex(number, i)
      }
    }

    for i, corners in panel.triangles {
      if corners.any(corner => corner >= panel.vertices.size) { fail :bad_triangle(number, i) }
    }
  }
}
