// Panels that lie in one plane.
import random
import upholstery { Camera, Panel }
import vectors { Vec3, vec3 }
import ../src/inputs { any_point }
import ./scenes { evenly_lit, facing, level_square, polygon, sheet, wall }

// Some convex pieces as one panel.
fn joined(pieces: [Panel]) -> Panel {
  var whole = Panel { vertices: [], triangles: [] }
  for piece in pieces {
    first = u32(whole.vertices.size)
    whole.vertices.extend(piece.vertices)
    whole.triangles.extend(piece.triangles.map(([a, b, c]) => [first + a, first + b, first + c]))
  }

  whole
}

// The pixels that show a panel.
fn pixels_of(panel: Int, panels: [Panel], camera: Camera) -> List<Int> {
  view = evenly_lit(panels, camera)
  List
    .filled_by(view.width * view.height, i => i)
    .filter(i => view.panel_at(i % view.width, i / view.width) == panel)
}

test "two panels in the very same plane don't speckle each other" (seed: u32) {
  var rng = random.new(seed)
  patch = sheet(vec3(-10.0, 10.0, 0.0), vec3(17.0, -3.0, 0.0), vec3(2.0, -19.0, 0.0))
  view = evenly_lit([wall(), patch], Camera {
    ..facing(20.0),
    eye: any_point(edit rng).scale(90.0).to_f32(),
  })

  for i in 0..1600 { expect view.panel_at(i % 40, i / 40) != 1 }
}

test "a rug shows on a very wide floor if it's listed first, or if it's raised" {
  camera = Camera { width: 640, height: 480, eye: vec3(1500, 1380, 2350), target: Vec3.zero() }
  (rug, floor) = (level_square(600.0), level_square(1e9))
  expect pixels_of(0, [rug], camera).size == 56_318
  expect pixels_of(0, [rug, floor], camera).size == 56_318
  expect pixels_of(1, [floor, rug], camera).size == 0
  expect pixels_of(1, [floor, level_square(600.0, center: vec3(0.0, 0.001, 0.0))], camera).size
    == 56_318
}

test "a rug of thin strips shows on a floor just if it's listed first" {
  camera = Camera {
    width: 1000,
    height: 1000,
    eye: vec3(1500, 150, 2350),
    target: vec3(10, 380, 0),
    degrees: 26.5,
  }

  rug = joined(List.filled_by(2000, i => {
    (back, front) = (F32(0.6 * F64(i) - 600.0), F32(0.6 * F64(i + 1) - 600.0))
    polygon([
      vec3(-600.0, 0.0, back),
      vec3(600.0, 0.0, back),
      vec3(600.0, 0.0, front),
      vec3(-600.0, 0.0, front),
    ])
  }))

  expect pixels_of(0, [rug, level_square(30_000.0)], camera).size == 48_160
  expect pixels_of(1, [level_square(30_000.0), rug], camera).size == 0
}

test "in a plane of any tilt, the earlier panel shows, however wide or thin its triangles are" (
  seed: u32,
) {
  var rng = random.new(seed)

  // Every corner is a sum of these two with few enough digits for an F32, so it's exactly in their
  // plane. That never holds the y axis.
  along = vec3(F64(1 + rng.below(4)), F64(rng.below(9) - 4), 0.0)
  across = vec3(F64(rng.below(9) - 4), F64(rng.below(9) - 4), F64(1 + rng.below(4)))
  up = across.cross(along).normalize_or_zero()

  // The eye may be so low that it only just grazes the plane.
  distance = 10.0 * 1000.0.pow(rng.float())
  height = distance * 1e-5.pow(rng.float())
  eye = up.cross(any_point(edit rng)).normalize_or_zero().scale(distance) + up.scale(height)
  camera = Camera {
    width: 30,
    height: 30,
    eye: eye.to_f32(),
    target: Vec3.zero(),
    up: up.to_f32(),
    degrees: F32(min(100.0 * height / distance.powi(2), 90.0) * 10.0.pow(rng.float())),
  }

  reach = 16.0 + F64(rng.below(1 << 20)) / 65_536.0
  floor = in_strips(along, across, reach.ldexp(rng.below(22)), [-1.0, 1.0])
  var cuts = [-1.0, 1.0].list()
  for _ in 0..rng.below(100) {
    cuts.push(F64(rng.below(8192) - 4096).ldexp(-12 - rng.below(8)))
  }

  rug = in_strips(along, across, 2.0, cuts.sorted())
  alone = pixels_of(0, [rug], camera)
  expect alone.size > 0 and pixels_of(0, [rug, floor], camera) == alone
  expect pixels_of(1, [floor, rug], camera) == []

  var raised = rug
  for edit vertex in raised.vertices { vertex.position.y += 1.0 / 65_536.0 }
  expect pixels_of(1, [floor, raised], camera) == pixels_of(0, [raised], camera)
}

// A parallelogram around the origin, which is cut into strips at these parts of its reach.
fn in_strips(along: Vec3<F64>, across: Vec3<F64>, reach: F64, cuts: [F64]) -> Panel {
  joined(List.filled_by(cuts.size - 1, i => {
    corners = [(-1.0, cuts[i]), (1.0, cuts[i]), (1.0, cuts[i + 1]), (-1.0, cuts[i + 1])]
    polygon(corners.map(((a, b)) => (along.scale(a) + across.scale(b)).scale(reach).to_f32()))
  }))
}
