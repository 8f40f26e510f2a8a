import random
import vectors { Vec2 }
import ./model { Vertex }
import ./raster { Depths, Triangle }

type SmallSide = Int where 1 <= it <= 40

// Triangles of all sizes. On a grid, many have level edges, no area, or corners on pixels' centers.
fn any_panel(seed: u32, is_on_grid: Bool) -> Panel {
  var rng = random.new(seed)
  vertices = List.filled_by(20, _ => {
    at = vec3(rng.float(), rng.float(), rng.float()).scale(8.0 * rng.float())
    position = if is_on_grid { at.map(part => part.round()) } else { at }
    Vertex { position: position.to_f32(), normal: Vec3.zero(), cloth_mm: Vec2.zero() }
  })

  triangles =
    List.filled_by(rng.below(20), _ => [u32(rng.below(20)), u32(rng.below(20)), u32(rng.below(20))])
  Panel { vertices, triangles }
}

test "a shadow map has just what the camera's rasterizer would draw, and an empty margin" (
  seed: u32,
  side: SmallSide,
  is_on_grid: Bool,
) {
  panels = [any_panel(seed, is_on_grid), any_panel(seed / 2, is_on_grid)]
  frame = Frame.around(if is_on_grid { vec3(0, 0, 1) } else { vec3(1, 2, 3) }) else panic("not 0")
  map = ShadowMap.new(Casters.of(panels), frame, side)
  var depths = Depths.new(side, 0, side)
  for panel in panels {
    points = panel.vertices.map(
      vertex => (frame.locate(vertex.position.to_f64()) - map.origin).scale(map.pixels_per_unit)
    )
    for corners in panel.triangles {
      (a, b, c) = (points[corners[0]], points[corners[1]], points[corners[2]])
      triangle =
        Triangle.of(vec3(a.x, a.y, 1.0), vec3(b.x, b.y, 1.0), vec3(c.x, c.y, 1.0)) else continue
      [of_a, of_b, of_c] = triangle.weights
      depths.draw(triangle, of_a.scale(a.z) + of_b.scale(b.z) + of_c.scale(c.z), 0.0, 0)
    }
  }

  for i, found in map.nearness {
    (x, y) = (i % stride_of(side) - margin, i / stride_of(side) - margin)
    expect found
      == if 0 <= x < side and 0 <= y < side { F32(depths.nearness[y * side + x]) } else { 0.0 }
  }
}
