// Checks that the time to dress a panel doesn't grow with the pixels around it.
import upholstery { Camera, Lighting, Panel, Picture, Swatch, Vertex, View }
import vectors { Vec3, vec2, vec3 }

fn main() {
  cloth = Swatch.new(Picture.filled_by(8, 8, (x, y) => u32(30 * x + 2 * y)), 20.0)
  (small, large) = (view_of_button(32), view_of_button(4096))
  var small_picture = small.blank(0), large_picture = large.blank(0)

  // The best of many turns isn't affected by a busy machine.
  var in_small = 1h, in_large = 1h
  for _ in 0..500 {
    in_small = min(in_small, time_to_dress(small, edit small_picture, cloth))
    in_large = min(in_large, time_to_dress(large, edit large_picture, cloth))
  }

  if large_picture.pixels.count(color => color != 0) != 16 { panic("the button isn't 16 pixels") }
  if in_large > in_small * 3 + 2us {
    panic("a button takes {in_small} in a small view, but {in_large} in a large one")
  }
}

// Panel 0 is a button four pixels a side, which is within one band. Panel 1 fills the rest.
fn view_of_button(side: Int) -> View {
  half = F32(side / 2)
  camera = Camera {
    width: side,
    height: side,
    eye: vec3(0, 0, half),
    target: Vec3.zero(),
    degrees: 90.0,
  }

  View.new([square(0.0, 4.0, 0.0), square(-2.0 * half, 2.0 * half, -1.0)], camera, Lighting.even())
}

fn square(low: F32, high: F32, z: F32) -> Panel {
  vertices = [(low, low), (high, low), (high, high), (low, high)].map(((x, y)) => Vertex {
    position: vec3(x, y, z),
    normal: Vec3.zero(),
    cloth_mm: vec2(x, y),
  })

  Panel { vertices, triangles: [[0, 1, 2], [0, 2, 3]] }
}

fn time_to_dress(view: View, edit picture: Picture, cloth: Swatch) -> Duration {
  start = Clock.monotonic()
  view.dress(edit picture, 0, cloth)
  Clock.monotonic() - start
}
