// What the camera sees at each pixel.
import arrays
import vectors { Vec2, Vec3, vec3 }
import ./camera { Lens }
import ./footprint { Footprint }
import ./layout { Owner }
import ./model { Panel }
import ./picture { Side }
import ./raster { Corner, Depths, Triangle }

// For each pixel, the nearest panel, and which of that panel's triangles it is.
pub data Nearest { owners: List<Owner>, triangles: List<u32> }

pub fn find_nearest(panels: [Panel], lens: Lens, width: Side, height: Side) -> Nearest {
  var depths = Depths.new(width, height)
  var owners = List.filled(width * height, layout.nobody)
  var triangles = List.filled(width * height, u32(0))
  for owner, panel in panels {
    corners = panel.vertices.map(vertex => lens.project(vertex.position))
    for number, [a, b, c] in panel.triangles {
      triangle = Triangle.of(corners[a], corners[b], corners[c]) else continue
      depths.draw(triangle, [1.0, 1.0, 1.0], pixel => {
        owners[pixel] = i32(owner)
        triangles[pixel] = u32(number)
      })
    }
  }

  Nearest { owners, triangles }
}

// A triangle that won a pixel, made ready to say what's there.
pub type Face { triangle: Triangle, cloth: [Vec2<F64>; 3] }

pub fn Face.of(panel: Panel, number: u32, lens: Lens) -> Face {
  vertices = arrays.map(panel.triangles[number], at => panel.vertices[at])
  [a, b, c] = arrays.map(vertices, vertex => lens.project(vertex.position))
  Face {
    triangle: Triangle.of(a, b, c) else panic("a triangle that won a pixel can be drawn"),
    cloth: arrays.map(vertices, vertex => vertex.cloth_mm.to_f64()),
  }
}

// The stretch is the exact slope of this triangle's cloth. Comparing neighboring pixels would blur
// every seam and outline, where the neighbor is on another piece of cloth.
pub fn Face.footprint(self, x: Int, y: Int) -> Footprint {
  [a, b, c] = @triangle.weights
  pixel = vec3(F64(x) + 0.5, F64(y) + 0.5, 1.0)
  distance = 1.0 / pixel.dot(a + b + c)
  shares = vec3(pixel.dot(a), pixel.dot(b), pixel.dot(c)).scale(distance)
  center = @cloth[0].scale(shares.x) + @cloth[1].scale(shares.y) + @cloth[2].scale(shares.z)
  [to_a, to_b, to_c] = arrays.map(@cloth, corner => (corner - center).scale(distance))
  Footprint.of(
    center,
    to_a.scale(a.x) + to_b.scale(b.x) + to_c.scale(c.x),
    to_a.scale(a.y) + to_b.scale(b.y) + to_c.scale(c.y),
  )
}
