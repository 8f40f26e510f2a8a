// What dressing a panel changes, and what it leaves alone.
import upholstery { Color, Finish, Lamp, Lighting, Panel, Picture, Swatch, Vertex, View }
import vectors { vec2, vec3 }
import ../src/inputs { stripes_down }
import ./scenes {
  Change, board, dressed, evenly_lit, facing, finished, jumble, over_the_board, sheet, wall,
}

type Changes = List<Change> where it.size <= 6

test "each pixel shows the last fabric of its own panel" (seed: u32, changes: Changes) {
  view = evenly_lit(jumble(seed), facing(20.0))
  all_striped = dressed(view, stripes_down(6, 5.0))
  var picture = view.blank(0x123456), latest = Map<Int, Change>()
  for change in changes {
    view.dress(edit picture, change.panel, change.cloth())
    latest[change.panel] = change
  }

  expect picture == Picture.filled_by(40, 40, (x, y) => {
    change = latest.get(view.panel_at(x, y) else return 0x123456) else return 0x123456
    if change.is_striped { all_striped.at(x, y) } else { change.color }
  })
}

test "a board that's dressed straight onto a photo covers just its own pixels" {
  photo = Picture.filled_by(640, 480, (x, y) => Color(640 * y + x))
  view = evenly_lit([board()], over_the_board())
  var picture = copy photo
  view.dress(edit picture, 0, Swatch.plain(0x8a2b01))
  expect picture.pixels.count(color => color == 0x8a2b01) == 72_272
  expect picture.at(639, 479) == 0x04afff
  expect picture == Picture.filled_by(640, 480, (x, y) => {
    if view.panel_at(x, y) == 0 { 0x8a2b01 } else { photo.at(x, y) }
  })
}

test "empty and hidden panels draw nothing" {
  behind = sheet(vec3(0.0, 0.0, -5.0), vec3(9.0, 0.0, 0.0), vec3(0.0, 9.0, 0.0))
  view = evenly_lit([Panel { vertices: [], triangles: [] }, behind, wall()], facing(20.0))
  var picture = view.blank(7)
  view.dress(edit picture, each(0, 1), Swatch.plain(0xff0000))
  expect picture == view.blank(7)
  expect view.panel_at(39, 39) == 2
    and view.panel_at(40, 0) is none
    and view.panel_at(0, -1) is none
  expect evenly_lit([], facing(20.0)).panel_count() == 0
}

// An exponent and a sign, which between them reach both ends of F32's range.
type Extreme { exponent: i8, is_negative: Bool }

test "a model at any scale can be drawn, and a plain swatch on it is exact" (
  numbers: [Extreme; 15],
) {
  values = numbers.map(n => F32(if n.is_negative { -1.5 } else { 1.5 }).ldexp(n.exponent))
  vertices = values.chunks(5).map(five => Vertex {
    position: vec3(five[0], five[1], five[2]),
    normal: vec3(five[4], five[3], five[0]),
    cloth_mm: vec2(five[3], five[4]),
  })

  lamp = Lamp { toward: vertices[0].normal, brightness: 0.0 }
  lighting = Lighting { ambient: 1.0, lamps: [lamp], shadow_detail: 8 }
  view = View.new([Panel { vertices, triangles: [[0, 1, 2]] }], facing(3.0), lighting)
  matte = Swatch.new(Picture.filled(5, 3, 0x01fe80), 7.0)
  for cloth in [matte].list() + Finish.all.map(finish => finished(matte, finish, true)) {
    expect dressed(view, cloth).pixels.all(color => color == 0x01fe80 or color == 0x0000ff)
  }
}
