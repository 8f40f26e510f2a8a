// Panels that lie in one plane.
import upholstery { Camera, Panel }
import vectors { Vec3, vec3 }
import ./scenes { evenly_lit, polygon }

fn square(reach: F32, y: F32 = 0.0) -> Panel {
  polygon([
    vec3(-reach, y, -reach),
    vec3(reach, y, -reach),
    vec3(reach, y, reach),
    vec3(-reach, y, reach),
  ])
}

// Some convex pieces as one panel.
fn joined(pieces: [Panel]) -> Panel {
  var whole = Panel { vertices: [], triangles: [] }
  for piece in pieces {
    first = u32(whole.vertices.size)
    whole.vertices.extend(piece.vertices)
    whole.triangles.extend(piece.triangles.map(([a, b, c]) => [first + a, first + b, first + c]))
  }

  whole
}

// The pixels that show a panel.
fn pixels_of(panel: Int, panels: [Panel], camera: Camera) -> List<Int> {
  view = evenly_lit(panels, camera)
  List
    .filled_by(view.width * view.height, i => i)
    .filter(i => view.panel_at(i % view.width, i / view.width) == panel)
}

test "a rug shows on a very wide floor if it's listed first, or if it's raised" {
  camera = Camera { width: 640, height: 480, eye: vec3(1500, 1380, 2350), target: Vec3.zero() }
  (rug, floor) = (square(600.0), square(1e9))
  expect pixels_of(0, [rug], camera).size == 56_318
  expect pixels_of(0, [rug, floor], camera).size == 56_318
  expect pixels_of(1, [floor, rug], camera).size == 0
  expect pixels_of(1, [floor, square(600.0, 0.001)], camera).size == 56_318
}

test "a rug of thin strips shows on a floor just if it's listed first" {
  camera = Camera {
    width: 1000,
    height: 1000,
    eye: vec3(1500, 150, 2350),
    target: vec3(10, 380, 0),
    degrees: 26.5,
  }

  rug = joined(List.filled_by(2000, i => {
    (back, front) = (F32(0.6 * F64(i) - 600.0), F32(0.6 * F64(i + 1) - 600.0))
    polygon([
      vec3(-600.0, 0.0, back),
      vec3(600.0, 0.0, back),
      vec3(600.0, 0.0, front),
      vec3(-600.0, 0.0, front),
    ])
  }))

  expect pixels_of(0, [rug, square(30_000.0)], camera).size == 48_160
  expect pixels_of(1, [square(30_000.0), rug], camera).size == 0
}
