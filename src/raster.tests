import random
import vectors { vec3 }

fn corner(x: F64, y: F64, distance: F64) -> Corner { vec3(x * distance, y * distance, distance) }

// Draws triangles a, b and so on, and returns the rows with spaces between them.
fn drawn(width: Side, height: Side, triangles: [[Corner; 3]]) -> Text {
  var depths = Depths.new(width, 0, height)
  for i, corners in triangles {
    triangle = Triangle.of(corners[0], corners[1], corners[2]) else continue
    [a, b, c] = triangle.weights
    depths.draw(triangle, a + b + c, 0.0, u32(i))
  }

  letters = depths.marks.map(mark => if mark == unmarked { u8('.') } else { 'a' + u8(mark % 26) })
  letters.chunks(width).map(row => row.utf8_lossy()).join(" ")
}

test "a triangle gets the pixels whose centers it covers, whichever way it faces" {
  (a, b, c) = (corner(0.0, 0.0, 1.0), corner(3.2, 0.0, 7.0), corner(0.0, 3.2, 2.0))
  expect drawn(4, 4, [each([a, b, c], [a, c, b])]) == "aaa. aa.. a... ...."
}

test "triangles that pass through each other are each seen where they're nearer" {
  flat = [corner(-9.0, -9.0, 2.0), corner(40.0, 0.0, 2.0), corner(0.0, 40.0, 2.0)]
  tilted = [corner(0.0, -9.0, 1.5), corner(4.0, 0.5, 3.0), corner(0.0, 9.0, 1.5)]
  expect drawn(4, 1, [flat, tilted]) == "bbaa"
  expect drawn(4, 1, [tilted, flat]) == "aabb"
}

test "only the part of a triangle that's in front of the eye is drawn" {
  // A floor, one unit below an eye whose horizon is 2 pixels down.
  floor = [vec3(-900.0, -19.0, -10.0), vec3(900.0, -19.0, -10.0), vec3(0.0, 2001.0, 1000.0)]
  expect drawn(2, 4, [floor]) == ".. .. aa aa"
  expect drawn(2, 2, [[corner(-9.0, -9.0, -1.0), corner(30.0, 0.0, -1.0), corner(0.0, 30.0, -1.0)]])
    == ".. .."
}

test "a triangle that's edge on leaves no specks" {
  sliver = [corner(0.5, 0.5, 1.1), corner(2.5, 2.5, 0.3), corner(1.5, 1.5, 7.7)]
  expect drawn(3, 3, [sliver]) == "... ... ..."
}

test "a sheet has no pinholes, even with its corners on pixels' centers" (seed: u32) {
  var rng = random.new(seed)
  grid = List.filled_by(49, i => {
    (x, y) = (3 * (i % 7) - 2 + rng.below(2), 3 * (i / 7) - 2 + rng.below(2))
    corner(F64(x) + 0.5, F64(y) + 0.5, 0.1 + 10.0 * rng.float())
  })

  var triangles = List<[Corner; 3]>()
  for i in 0..42 {
    if i % 7 == 6 { continue }
    triangles.push([grid[i], grid[i + 1], grid[i + 8]])
    triangles.push([grid[i], grid[i + 8], grid[i + 7]])
  }

  expect not drawn(16, 16, triangles).has('.')
}
