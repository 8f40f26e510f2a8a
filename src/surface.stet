// What the camera sees at each pixel.
import vectors { Vec2, Vec3, vec3 }
import ./camera { Lens }
import ./footprint { Footprint }
import ./layout { Owner }
import ./model { Panel }
import ./picture { Side }
import ./raster { Corner, Depths, Triangle }

// For each pixel, the nearest panel, and which of that panel's triangles it is.
pub data Nearest { owners: List<Owner>, triangles: List<u32> }

pub fn find_nearest(panels: [Panel], lens: Lens, width: Side, height: Side) -> Nearest {
  var depths = Depths.new(width, height)
  var owners = List.filled(width * height, layout.nobody)
  var triangles = List.filled(width * height, u32(0))
  for owner, panel in panels {
    corners = panel.vertices.map(vertex => lens.project(vertex.position))
    for number, [a, b, c] in panel.triangles {
      triangle = Triangle.of(corners[a], corners[b], corners[c]) else continue
      depths.draw(triangle, [1.0, 1.0, 1.0], pixel => {
        owners[pixel] = i32(owner)
        triangles[pixel] = u32(number)
      })
    }
  }

  Nearest { owners, triangles }
}

// A triangle that won a pixel, made ready to say what's there.
pub type Face {
  triangle: Triangle,
  cloth: [Vec2<F64>; 3],
  positions: [Vec3<F64>; 3],
  normals: [Vec3<F64>; 3],

  // The triangle's own normal, on the side that the camera sees.
  front: Vec3<F64>,
}

pub fn Face.of(panel: Panel, number: u32, lens: Lens) -> Face {
  vertices = per_corner(panel.triangles[number], at => panel.vertices[at])
  [a, b, c] = per_corner(vertices, vertex => lens.project(vertex.position))
  positions = per_corner(vertices, vertex => vertex.position.to_f64())
  across = (positions[1] - positions[0]).cross(positions[2] - positions[0]).normalize_or_zero()
  front = turned_toward(across, lens.eye - positions[0])
  Face {
    triangle: Triangle.of(a, b, c) else panic("a triangle that won a pixel can be drawn"),
    cloth: per_corner(vertices, vertex => vertex.cloth_mm.to_f64()),
    positions,
    normals: per_corner(vertices, vertex => vertex.normal.to_f64().normalize_or_zero()),
    front,
  }
}

fn turned_toward(normal: Vec3<F64>, side: Vec3<F64>) -> Vec3<F64> {
  if normal.dot(side) < 0.0 { -normal } else { normal }
}

// What one pixel shows. Its normal is a unit vector, on the side that the camera sees.
pub data Spot { covered: Footprint, position: Vec3<F64>, normal: Vec3<F64> }

pub fn Face.spot(self, x: Int, y: Int) -> Spot {
  [a, b, c] = @triangle.weights
  pixel = vec3(F64(x) + 0.5, F64(y) + 0.5, 1.0)
  distance = 1.0 / pixel.dot(a + b + c)
  shares = vec3(pixel.dot(a), pixel.dot(b), pixel.dot(c)).scale(distance)
  center = @cloth[0].scale(shares.x) + @cloth[1].scale(shares.y) + @cloth[2].scale(shares.z)

  // The stretch is the exact slope of this triangle's cloth. Comparing neighboring pixels would
  // blur every seam and outline, where the neighbor is on another piece of cloth.
  [to_a, to_b, to_c] = per_corner(@cloth, corner => (corner - center).scale(distance))
  right = to_a.scale(a.x) + to_b.scale(b.x) + to_c.scale(c.x)
  down = to_a.scale(a.y) + to_b.scale(b.y) + to_c.scale(c.y)
  Spot {
    covered: Footprint.of(center, right, down),
    position: blend(@positions, shares),
    normal: turned_toward(blend(@normals, shares).normalize() else @front, @front),
  }
}

fn blend(corners: [Vec3<F64>; 3], shares: Vec3<F64>) -> Vec3<F64> {
  corners[0].scale(shares.x) + corners[1].scale(shares.y) + corners[2].scale(shares.z)
}

inline fn per_corner<From: Plain, To: Plain>(
  corners: [From; 3],
  convert: fn(From) -> To,
) -> [To; 3] {
  [convert(corners[0]), convert(corners[1]), convert(corners[2])]
}
