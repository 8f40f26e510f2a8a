// What the camera sees at each pixel.
import masks
import parallel
import vectors { Vec2, Vec3, vec2, vec3 }
import cpu/simd512
import ./block { Block }
import ./camera { Lens }
import ./footprint { Footprint }
import ./layout { Owner }
import ./model { Panel, check_count, max_count }
import ./picture { Side }
import ./raster { Depths, Triangle, unmarked }
import ./row { lanes }

// A triangle, by its panel's position in the model and its own in the panel.
pub data Name { panel: u32, number: u32 }

// Whether these all name triangles that the camera can see.
pub spec fn are_seen(names: [Name], panels: [Panel], lens: Lens) -> Bool {
  every name in names { is_seen(name, panels, lens) }
}

spec fn is_seen(name: Name, panels: [Panel], lens: Lens) -> Bool {
  name.panel <= max_count
    and panels.get(name.panel) is some(panel)
    and can_draw(panel, name.number, lens)
}

spec fn can_draw(panel: Panel, number: Int, lens: Lens) -> Bool {
  panel.has_its_corners()
    and panel.triangles.get(number) is some(corners)
    and seen(panel, corners, lens) is not none
}

// Lists the triangles that may reach each band of `rows` rows, in the model's order.
internal fn sort_into_bands(
  panels: [Panel],
  lens: Lens,
  height: Side,
  rows: Side,
) -> List<List<Name>> {
  proved require every panel in panels { panel.has_its_corners() }
  claim never panics except [check_count]
  claim result.size == height.ceil_div(rows)
  claim every names in result { names.size <= max_count and are_seen(names, panels, lens) }

  check_count(panels.size)
  var bands = List.filled(height.ceil_div(rows), List<Name>())
  for owner, panel in panels {
    invariant every names in bands { are_seen(names, panels, lens) }

    check_count(panel.triangles.size)
    for number, (first, end) in bands_reached(panel, lens, height, rows) {
      for at in first..end {
        bands[at].push(Name { panel: u32(owner), number: u32(number) })
      }
    }
  }

  for names in bands { check_count(names.size) }
  bands
}

// The bands that each of a panel's triangles may reach, as a start and an end.
fn bands_reached(panel: Panel, lens: Lens, height: Side, rows: Side) -> List<(Int, Int)> {
  proved require panel.has_its_corners()
  claim never panics
  claim result.size == panel.triangles.size
  claim every number, reached in result {
    0 <= reached.0 <= reached.1 <= height.ceil_div(rows)
      and (reached.1 == 0 or can_draw(panel, number, lens))
  }

  parallel.map(panel.triangles, corners => {
    (top, bottom) = (seen(panel, corners, lens) else return (0, 0)).rows(height)
    if top < bottom { (top / rows, bottom.ceil_div(rows)) } else { (0, 0) }
  })
}

fn seen(panel: Panel, corners: [u32; 3], lens: Lens) -> Triangle? {
  proved require every corner in corners { corner < panel.vertices.size }
  claim never panics

  [a, b, c] = per_corner(corners, at => panel.vertices[at].position)
  if lens.is_level_with(a, b, c) { return none }
  Triangle.of(lens.project(a), lens.project(b), lens.project(c))
}

// What's nearest at each pixel of a band: its panel, and its position in `faces`.
pub data Nearest { owners: List<Owner>, marks: List<u32>, faces: List<Face> }

internal fn find_nearest(
  panels: [Panel],
  names: [Name],
  lens: Lens,
  take depths: Depths,
) -> Nearest {
  proved require names.size <= max_count and are_seen(names, panels, lens)
  proved require every mark in depths.marks { mark == unmarked }
  claim never panics
  claim every owner in result.owners { layout.nobody <= owner < panels.size }
  claim every pixel, mark in result.marks {
    if mark == unmarked { result.owners[pixel] == layout.nobody } else { mark < result.faces.size }
  }

  claim result.owners.size == old depths.marks.size and result.marks.size == result.owners.size

  for mark, name in names {
    invariant every it in depths.marks { it == unmarked or it < mark }

    panel = panels[name.panel]
    corners = panel.triangles[name.number]
    triangle = seen(panel, corners, lens) else panic("it was seen before")
    slope = lens.nearness_of(per_corner(corners, at => panel.vertices[at].position))
    depths.draw(triangle, slope, lens.leeway, u32(mark))
  }

  var owners = List.filled(depths.marks.size, layout.nobody), marks = copy depths.marks
  var faces = List<Face>(), face_of = List.filled(names.size, unmarked)
  for pixel, edit mark in marks {
    invariant faces.size <= pixel
    invariant every face in face_of { face == unmarked or face < faces.size }

    invariant every i in 0..pixel {
      if marks[i] == unmarked { owners[i] == layout.nobody } else { marks[i] < faces.size }
    }

    if mark == unmarked { continue }
    name = names[mark]
    if face_of[mark] == unmarked {
      face_of[mark] = u32(faces.size)
      faces.push(Face.of(panels[name.panel], name.number, lens))
    }

    owners[pixel] = i32(name.panel)
    mark = face_of[mark]
  }

  Nearest { owners, marks, faces }
}

// A triangle that won a pixel, made ready to say what's there.
pub type Face {
  triangle: Triangle,
  cloth: [Vec2<F64>; 3],
  positions: [Vec3<F64>; 3],
  normals: [Vec3<F64>; 3],

  // The triangle's own normal, on the side that the camera sees.
  front: Vec3<F64>,
}

internal fn Face.of(panel: Panel, number: u32, lens: Lens) -> Face {
  proved require can_draw(panel, number, lens)
  claim never panics

  vertices = per_corner(panel.triangles[number], at => panel.vertices[at])
  positions = per_corner(vertices, vertex => vertex.position.to_f64())
  across = (positions[1] - positions[0]).cross(positions[2] - positions[0]).normalize_or_zero()

  // From the far tip of a needle, rounding could put the eye on the wrong side.
  var to_eye = lens.eye - positions[0]
  for position in positions {
    if (lens.eye - position).length_squared() < to_eye.length_squared() {
      to_eye = lens.eye - position
    }
  }

  front = turned_toward(across, to_eye)
  Face {
    triangle: seen(panel, panel.triangles[number], lens)
      else panic("a triangle that won a pixel can be drawn"),
    cloth: per_corner(vertices, vertex => vertex.cloth_mm.to_f64()),
    positions,
    normals: per_corner(vertices, vertex => vertex.normal.to_f64().normalize_or_zero()),
    front,
  }
}

fn turned_toward(normal: Vec3<F64>, side: Vec3<F64>) -> Vec3<F64> {
  if normal.dot(side) < 0.0 { -normal } else { normal }
}

// A number for each lane.
pub type Wide = [F64; lanes]

// Where each lane's pixel is on the model. `normal` is blended from its vertices', and `front` is
// its triangle's own. Both are unit vectors on the side that the camera sees, or zero if the pixel
// shows nothing. `to_eye` is a unit vector too.
pub data Spots {
  position: [Wide; 3] = [[0.0; lanes]; 3],
  normal: [Wide; 3] = [[0.0; lanes]; 3],
  front: [Wide; 3] = [[0.0; lanes]; 3],
  to_eye: [Wide; 3] = [[0.0; lanes]; 3],
}

// What a face says about each lane's pixel. `right` and `down` are how far the cloth moves for a
// step of one pixel.
data Blends {
  center: [Wide; 2] = [[0.0; lanes]; 2],
  right: [Wide; 2] = [[0.0; lanes]; 2],
  down: [Wide; 2] = [[0.0; lanes]; 2],
  position: [Wide; 3] = [[0.0; lanes]; 3],
  normal: [Wide; 3] = [[0.0; lanes]; 3],
  front: [Wide; 3] = [[0.0; lanes]; 3],
}

// Looks at up to sixteen pixels from x and y, whose faces are given by `marks`.
internal simd fn look(
  faces: [Face],
  marks: [u32],
  lens: Lens,
  x: Int,
  y: Int,
  edit pixels: Block,
  edit spots: Spots,
) {
  require marks.size <= lanes
  proved require every mark in marks { mark == unmarked or mark < faces.size }
  claim never panics

  simd512.enable()
  var row = [unmarked; lanes], blends = Blends {}
  row[..marks.size].copy_from(marks)
  var waiting = masks.bitmask_x16(k => row[k] != unmarked)
  while waiting != 0 {
    invariant every k in 0..lanes { not has_bit32(waiting, k) or row[k] < faces.size }

    mark = row[waiting.trailing_zeros()]
    faces[mark].blend(x, y, row, mark, edit blends)
    waiting &= masks.bitmask_x16(k => row[k] != mark)
  }

  Blends { center, right, down, position, normal, front } = blends
  for k in 0..lanes {
    pixels.set(
      k,
      Footprint.of(
        vec2(center[0][k], center[1][k]),
        vec2(right[0][k], right[1][k]),
        vec2(down[0][k], down[1][k]),
      ),
    )
  }

  var unit = [[0.0; lanes]; 3]
  for k in 0..lanes {
    size = vec3(normal[0][k], normal[1][k], normal[2][k]).length()
    has_normal = (size > 0.0) & (size < F64.infinity())
    for i in 0..3 {
      unit[i][k] = if has_normal { normal[i][k] * (1.0 / size) } else { front[i][k] }
    }
  }

  for k in 0..lanes {
    facing = unit[0][k] * front[0][k] + unit[1][k] * front[1][k] + unit[2][k] * front[2][k]
    for i in 0..3 {
      spots.normal[i][k] = if facing < 0.0 { -unit[i][k] } else { unit[i][k] }
    }
  }

  var to_eye = [[0.0; lanes]; 3]
  for k in 0..lanes {
    back = lens.to_eye(F64(x) + 0.5 + F64(k), F64(y) + 0.5)
    (to_eye[0][k], to_eye[1][k], to_eye[2][k]) = (back.x, back.y, back.z)
  }

  spots.to_eye = to_eye
  spots.position = position
  spots.front = front
}

// Fills in the lanes that have this face's mark.
inline fn Face.blend(self, x: Int, y: Int, marks: [u32; lanes], mark: u32, edit blends: Blends) {
  [a, b, c] = @triangle.weights
  (left, middle, sum) = (F64(x) + 0.5, F64(y) + 0.5, a + b + c)
  var distance = [0.0; lanes], shares = [[0.0; lanes]; 3]
  for k in 0..lanes {
    pixel = vec3(left + F64(k), middle, 1.0)
    distance[k] = 1.0 / pixel.dot(sum)
    shares[0][k] = pixel.dot(a) * distance[k]
    shares[1][k] = pixel.dot(b) * distance[k]
    shares[2][k] = pixel.dot(c) * distance[k]
  }

  // The stretch is the exact slope of this triangle's cloth. Comparing neighboring pixels would
  // blur every seam and outline, where the neighbor is on another piece of cloth.
  for i in 0..2 {
    [at_a, at_b, at_c] = per_corner(@cloth, corner => [corner.x, corner.y][i])
    for k in 0..lanes {
      center = at_a * shares[0][k] + at_b * shares[1][k] + at_c * shares[2][k]
      to = vec3(at_a - center, at_b - center, at_c - center).scale(distance[k])
      (right, down) = (to.dot(vec3(a.x, b.x, c.x)), to.dot(vec3(a.y, b.y, c.y)))
      is_mine = marks[k] == mark
      blends.center[i][k] = if is_mine { center } else { blends.center[i][k] }
      blends.right[i][k] = if is_mine { right } else { blends.right[i][k] }
      blends.down[i][k] = if is_mine { down } else { blends.down[i][k] }
    }
  }

  for i in 0..3 {
    positions = vec3(axis(@positions[0], i), axis(@positions[1], i), axis(@positions[2], i))
    normals = vec3(axis(@normals[0], i), axis(@normals[1], i), axis(@normals[2], i))
    front = axis(@front, i)
    for k in 0..lanes {
      share = vec3(shares[0][k], shares[1][k], shares[2][k])
      (position, normal) = (positions.dot(share), normals.dot(share))
      is_mine = marks[k] == mark
      blends.position[i][k] = if is_mine { position } else { blends.position[i][k] }
      blends.normal[i][k] = if is_mine { normal } else { blends.normal[i][k] }
      blends.front[i][k] = if is_mine { front } else { blends.front[i][k] }
    }
  }
}

inline fn axis(vector: Vec3<F64>, i: Int) -> F64 { [vector.x, vector.y, vector.z][i] }

inline fn per_corner<From: Plain, To: Plain>(
  corners: [From; 3],
  convert: fn(From) -> To,
) -> [To; 3] {
  [convert(corners[0]), convert(corners[1]), convert(corners[2])]
}
