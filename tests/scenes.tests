// Small models and fabrics that the tests share. Their unit is the millimeter.
import random
import upholstery {
  Camera, Color, Finish, Lamp, Lighting, Panel, Picture, Placement, Side, Swatch, Vertex, View,
}
import vectors { Vec2, Vec3, vec2, vec3 }
import ../src/inputs { any_point, stripes_down }

// A flat piece of cloth, with its top left corner at `corner`.
pub fn sheet(corner: Vec3<F32>, right: Vec3<F32>, down: Vec3<F32>) -> Panel {
  corners: [Vec2<F32>; 4] = [vec2(0.0, 0.0), vec2(1.0, 0.0), vec2(1.0, 1.0), vec2(0.0, 1.0)]
  vertices = corners.map(at => Vertex {
    position: corner + right.scale(at.x) + down.scale(at.y),
    normal: Vec3.zero(),
    cloth_mm: vec2(right.length() * at.x, down.length() * at.y),
  })

  Panel { vertices, triangles: [[0, 1, 2], [0, 2, 3]] }
}

// A flat, convex piece with these corners, as a fan of triangles.
pub fn polygon(corners: [Vec3<F32>]) -> Panel {
  Panel {
    vertices: corners.map(position => Vertex {
      position,
      normal: Vec3.zero(),
      cloth_mm: Vec2.zero(),
    }),
    triangles: List.filled_by(corners.size - 2, i => [0, u32(i + 1), u32(i + 2)]),
  }
}

// A level square, which reaches this far from its center. Its cloth is laid out by x and z.
pub fn level_square(
  reach: F32,
  center: Vec3<F32> = Vec3.zero(),
  normal: Vec3<F32> = Vec3.zero(),
) -> Panel {
  corners = [(-reach, -reach), (reach, -reach), (reach, reach), (-reach, reach)]
  vertices = corners.map(((x, z)) => Vertex {
    position: center + vec3(x, 0.0, z),
    normal,
    cloth_mm: vec2(center.x + x, center.z + z),
  })

  Panel { vertices, triangles: [[0, 1, 2], [0, 2, 3]] }
}

// The board in README.md's program.
pub fn board(normal: Vec3<F32> = vec3(0, 1, 0)) -> Panel { level_square(300.0, normal: normal) }

// The camera in README.md's program.
pub fn over_the_board() -> Camera { seen_from(vec3(0, 500, 1200)) }

pub fn seen_from(eye: Vec3<F32>) -> Camera {
  Camera { width: 640, height: 480, eye, target: Vec3.zero() }
}

// A sheet at z = 0, whose top left corner is at the top left of `facing(20.0)`.
pub fn wall() -> Panel {
  sheet(vec3(-20.0, 20.0, 0.0), vec3(400.0, 0.0, 0.0), vec3(0.0, -400.0, 0.0))
}

// Looks at the origin. At z = 0, a pixel is a twentieth of the distance.
pub fn facing(distance: F32) -> Camera {
  Camera {
    width: 40,
    height: 40,
    eye: vec3(0.0, 0.0, distance),
    target: Vec3.zero(),
    degrees: 90.0,
  }
}

// Three sheets that may overlap, cross, or reach behind the eye of `facing(20.0)`.
pub fn jumble(seed: u32) -> List<Panel> {
  var rng = random.new(seed)
  points = List.filled_by(9, _ => any_point(edit rng).scale(50.0).to_f32())
  points.chunks(3).map(three => sheet(three[0].scale(0.5), three[1], three[2]))
}

pub type PanelNumber = Int where 0 <= it < 3

// A new fabric for one of a jumble's panels.
pub data Change { panel: PanelNumber, color: Color, is_striped: Bool }

pub fn Change.cloth(self) -> Swatch {
  if @is_striped { stripes_down(6, 5.0) } else { Swatch.plain(@color) }
}

// One of the sheens is a color, and the other a picture. Neither has any green.
pub fn finished(cloth: Swatch, finish: Finish, is_damask: Bool) -> Swatch {
  if not is_damask { return cloth.with_sheen(finish, 0xff0080) }
  colors = Picture.filled_by(cloth.width, cloth.height, (_, y) => if y == 0 { 0x8000ff } else { 0 })
  cloth.with_sheen_picture(finish, colors)
}

// A wall that fills a picture of 600 by 600, each of whose pixels shows one square millimeter.
pub fn wide_wall(lighting: Lighting = Lighting.even()) -> View {
  var panel = sheet(vec3(-300.0, 300.0, 0.0), vec3(600.0, 0.0, 0.0), vec3(0.0, -600.0, 0.0))
  for edit vertex in panel.vertices { vertex.normal = vec3(0.0, 0.0, 1.0) }
  View.new([panel], Camera { ..facing(300.0), width: 600, height: 600 }, lighting)
}

pub fn on_wall(cloth: Swatch, placement: Placement = Placement {}) -> Picture {
  view = wide_wall()
  var picture = view.blank(0)
  view.dress(edit picture, 0, cloth, placement)
  picture
}

pub fn evenly_lit(panels: [Panel], camera: Camera) -> View {
  View.new(panels, camera, Lighting.even())
}

// A quarter of full light everywhere, and the rest from one lamp.
pub fn one_lamp(toward: Vec3<F32>, shadow_detail: Side = 512) -> Lighting {
  Lighting { ambient: 0.25, lamps: [Lamp { toward, brightness: 0.75 }], shadow_detail }
}

// Every panel in one fabric, on blue.
pub fn dressed(view: View, cloth: Swatch) -> Picture {
  var picture = view.blank(0x0000ff)
  for panel in 0..view.panel_count() { view.dress(edit picture, panel, cloth) }
  picture
}

pub fn in_white(panels: [Panel], camera: Camera, lighting: Lighting) -> Picture {
  dressed(View.new(panels, camera, lighting), Swatch.plain(0xffffff))
}

// Whether a gray has over half of white's light.
pub fn is_light(gray: Color) -> Bool { gray >= 0xbcbcbc }
