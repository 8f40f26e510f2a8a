import random
import upholstery {
  Camera, Color, Finish, Lamp, Lighting, Panel, Picture, Placement, Swatch, Vertex, View,
}
import vectors { Vec2, Vec3, vec2, vec3 }
import ../src/inputs { any_point, stripes_down }
import ../src/measures { steps_apart }
import ../src/slow
import ./rays { Hit, any_camera, hit_on, ray_through }
import ./scenes {
  Change, dressed, evenly_lit, facing, finished, is_light, jumble, level_square, polygon, sheet,
  wall,
}

type Changes = List<Change> where it.size <= 6

test "each pixel shows the last fabric of its own panel" (seed: u32, changes: Changes) {
  view = evenly_lit(jumble(seed), facing(20.0))
  all_striped = dressed(view, stripes_down(6, 5.0))
  var picture = view.blank(0x123456), latest = Map<Int, Change>()
  for change in changes {
    view.dress(edit picture, change.panel, change.cloth())
    latest[change.panel] = change
  }

  expect picture == Picture.filled_by(40, 40, (x, y) => {
    change = latest.get(view.panel_at(x, y) else return 0x123456) else return 0x123456
    if change.is_striped { all_striped.at(x, y) } else { change.color }
  })
}

test "each pixel shows the panel that a ray through it meets first" (seed: u32) {
  var rng = random.new(~seed)
  panels = jumble(seed)
  for camera in [facing(20.0), any_camera(edit rng)] {
    view = evenly_lit(panels, camera)
    for i in 0..camera.width * camera.height {
      (x, y) = (i % camera.width, i / camera.width)
      (eye, ray) = (camera.eye.to_f64(), ray_through(camera, x, y))
      surely_hit = panels.filter_map(panel => hit_on(panel, eye, ray, -1e-4)?.distance).min()
      if view.panel_at(x, y) is some(shown) {
        Hit { distance, .. } = hit_on(panels[shown], eye, ray, 1e-4) else panic("the ray misses it")
        expect distance <= (1.0 + 1e-10) * (surely_hit else distance)
      } else {
        expect surely_hit is none
      }
    }
  }
}

test "each pixel shows the check that its ray meets, for any camera, swatch and placement" (
  seed: u32,
  has_height: Bool,
) {
  var rng = random.new(~seed)
  (panels, camera) = (jumble(seed), any_camera(edit rng))
  placement = Placement {
    degrees: F32(720.0 * rng.float() - 360.0),
    origin_mm: any_point(edit rng).xy().scale(1e11.pow(rng.float())).to_f32(),
  }

  // A repeat has one white check and three black ones.
  (columns, rows) = (8 + rng.below(30), 8 + rng.below(30))
  repeat = Picture.filled_by(2 * columns, 2 * rows, (x, y) => if x < columns and y < rows {
    0xffffff
  } else {
    0
  })

  width_mm = F32(20.0 + 40.0 * rng.float())
  var cloth = Swatch.new(repeat, width_mm)
  var repeat_mm = vec2(1.0, F64(rows) / F64(columns)).scale(F64(width_mm))
  if has_height {
    height_mm = F32(repeat_mm.y * 7.99.pow(2.0 * rng.float() - 1.0))
    (cloth, repeat_mm.y) = (Swatch.new(repeat, width_mm, height_mm), F64(height_mm))
  }

  view = evenly_lit(panels, camera)
  var picture = view.blank(0)
  for panel in 0..3 { view.dress(edit picture, panel, cloth, placement) }

  angle = -F64(placement.degrees).to_radians()
  for i, color in picture.pixels {
    (x, y) = (i % camera.width, i / camera.width)
    panel = panels[view.panel_at(x, y) else continue]

    // A sheet is flat, so it can be carried on past its edges.
    [here, right, below] = [(x, y), (x + 1, y), (x, y + 1)].filter_map(((column, row)) => {
      hit_on(panel, camera.eye.to_f64(), ray_through(camera, column, row), 1e9)?.cloth_mm
    }) else continue

    // Near the edge of a check, a pixel is a blend.
    blur_mm = 2.0 * max((right - here).length(), (below - here).length())
    place =
      (here - placement.origin_mm.to_f64()).rotate(vec2(angle.cos(), angle.sin())).over(repeat_mm)
    to_edge_mm = place.map(part => 0.25 - (part.floor_mod(0.5) - 0.25).abs()).times(repeat_mm)
    if to_edge_mm.x < max(blur_mm, repeat_mm.x / F64(columns)) { continue }
    if to_edge_mm.y < max(blur_mm, repeat_mm.y / F64(rows)) { continue }
    expect is_light(color) == (place.x.floor_mod(1.0) < 0.5 and place.y.floor_mod(1.0) < 0.5)
  }
}

test "a cover hides what's under it, from so far away that there's no perspective" {
  camera = Camera { ..facing(1e9), degrees: 2e-6 }
  cover = sheet(vec3(-20.0, 20.0, 5.0), vec3(40.0, 0.0, 0.0), vec3(0.0, -40.0, 0.0))
  expect evenly_lit([wall(), cover], camera).panel_at(20, 20) == 1
  expect evenly_lit([cover, wall()], camera).panel_at(20, 20) == 0
}

test "a cover of any slope hides a sheet that's all but edge on, along a line of pixels' centers" (
  seed: u32,
) {
  var rng = random.new(seed)
  (slope, gap) = (F32(rng.float() - 0.5), F32(0.01 + rng.float()))
  aside = F32(1e-4 * 0.01.pow(rng.float()))

  // The sheet stands upright, or else it's level.
  (right, up) = (vec3(F32(1), 0, 0), vec3(F32(0), 1, 0))
  for (along, across) in [(up, right), (right, up)] {
    edge = along + vec3(0.0, 0.0, slope)
    cover = sheet((edge + across).scale(-200.0), edge.scale(400.0), across.scale(400.0))
    behind = sheet(edge.scale(-9.0) - vec3(0.0, 0.0, gap), edge.scale(18.0), vec3(0.0, 0.0, -200.0))
    camera = Camera {
      ..facing(40.0),
      width: 41,
      height: 41,
      eye: across.scale(aside) + facing(40.0).eye,
    }

    for view in [evenly_lit([cover, behind], camera), evenly_lit([behind, cover], camera)] {
      for i in 0..41 * 41 { expect view.panel_at(i % 41, i / 41) == view.panel_at(0, 0) }
    }
  }
}

test "a floor that's a billion units wide fills the picture below the horizon" {
  camera = Camera { ..facing(3.0), eye: vec3(1.0, 1.5, 3.0), target: vec3(0.0, 1.5, 0.0) }
  expect dressed(evenly_lit([level_square(5e8)], camera), Swatch.plain(0xff0000))
    == Picture.filled_by(40, 40, (_, y) => if y < 20 { 0x0000ff } else { 0xff0000 })
}

test "a floor of any width shows wherever a ray meets it, with no pinholes" (seed: u32) {
  var rng = random.new(seed)
  eye = any_point(edit rng).scale(8.0)
  camera = Camera {
    ..any_camera(edit rng),
    eye: eye.to_f32(),
    degrees: F32(1.0 + 150.0 * rng.float()),
  }

  reach = eye.y.abs() * 1e12.pow(rng.float().sqrt())
  view = evenly_lit([level_square(F32(reach))], camera)
  for i in 0..camera.width * camera.height {
    (x, y) = (i % camera.width, i / camera.width)
    ray = ray_through(camera, x, y)
    distance = -eye.y / ray.y
    out = (eye + ray.scale(distance)).max_abs_component() / reach
    if (out - 1.0).abs() > 0.01 and ray.y.abs() > 1e-5 {
      expect (view.panel_at(x, y) == 0) == (distance > 0.0 and out < 1.0)
    }
  }
}

test "a needle that passes close by the eye is the same whichever corner is first" {
  tip = vec3(F32(-22_275_806), 95_440_696, -100_822_752).scale(F32(each(1..=10)))
  needle = polygon([vec3(-3.741, 2.171, 0.592), vec3(-15.473, -0.014, -15.696), tip])
  camera = Camera { ..facing(1.0), eye: vec3(-9.306, -0.894, -5.51) }
  tip_first = Panel { ..needle, triangles: [[2, 0, 1]] }
  expected = dressed(evenly_lit([needle], camera), Swatch.plain(0xffffff))
  expect dressed(evenly_lit([tip_first], camera), Swatch.plain(0xffffff)) == expected
}

test "a needle shows just where a ray meets it, on its lit side, whichever corner is first" (
  seed: u32,
) {
  var rng = random.new(seed)
  (a, b) = (any_point(edit rng).scale(40.0), any_point(edit rng).scale(40.0))
  tip = any_point(edit rng).scale(1e10.pow(rng.float().sqrt()))
  needle = polygon([a, b, tip].map(at => at.to_f32()))
  up = (b - a).cross(tip - a).normalize_or_zero()
  eye = ((a + b).scale(0.5) + up.scale(0.1 + rng.float())).to_f32()
  camera = Camera { ..any_camera(edit rng), eye, degrees: 120.0 }
  lamps = [Lamp { toward: up.to_f32(), brightness: 1.0 }].list()
  pictures = [[u32(0), 1, 2], [u32(1), 2, 0], [u32(2), 0, 1]].map(corners => {
    panel = Panel { ..needle, triangles: [corners], casts_shadow: false }
    dressed(View.new([panel], camera, Lighting { ambient: 0.0, lamps }), Swatch.plain(0xffffff))
  })

  for i in 0..camera.width * camera.height {
    // A ray that grazes an edge could go either way.
    ray = ray_through(camera, i % camera.width, i / camera.width)
    nudges = [
      vec3(1.0, 1.0, 1.0),
      vec3(1.0, -1.0, -1.0),
      vec3(-1.0, 1.0, -1.0),
      vec3(-1.0, -1.0, 1.0),
    ]
    hits =
      nudges.count(nudge => hit_on(needle, eye.to_f64(), ray + nudge.scale(1e-4), 0.0) is not none)
    if hits == 0 {
      expect pictures.all(picture => picture.pixels[i] == 0x0000ff)
    }

    if hits == 4 {
      expect pictures.all(picture => picture.pixels[i] == 0xffffff)
    }
  }
}

test "a floor that the eye is level with isn't seen" (seed: u32) {
  var rng = random.new(seed)
  eye = any_point(edit rng).times(vec3(8.0, 0.0, 8.0)).to_f32()
  camera = Camera { ..any_camera(edit rng), eye, degrees: F32(1.0 + 150.0 * rng.float()) }
  view = evenly_lit([level_square(F32(1e12.pow(rng.float())))], camera)
  expect dressed(view, Swatch.plain(0)) == view.blank(0x0000ff)
}

// The same triangles, with their vertices in another order and among some that they don't use.
fn relisted(panel: Panel, edit rng: random.Rng) -> Panel {
  strays = List.filled_by(rng.below(4), _ => Vertex {
    position: any_point(edit rng).scale(1e6.pow(rng.float())).to_f32(),
    normal: any_point(edit rng).to_f32(),
    cloth_mm: any_point(edit rng).xy().to_f32(),
  })

  var vertices = panel.vertices + strays
  rng.shuffle(edit vertices)
  numbers = panel.vertices.map(vertex => u32(vertices.find(vertex) else panic("it's listed")))
  triangles =
    panel.triangles.map(corners => [numbers[corners[0]], numbers[corners[1]], numbers[corners[2]]])
  Panel { ..panel, vertices, triangles }
}

test "a picture depends on the triangles, and not on how their vertices are listed" (seed: u32) {
  var rng = random.new(seed)
  lamps = List.filled_by(2, _ => Lamp { toward: any_point(edit rng).to_f32(), brightness: 0.6 })
  lighting = Lighting { ambient: 0.1, lamps, shadow_detail: 32 }
  panels = jumble(seed)
  others = panels.map(panel => relisted(panel, edit rng))
  expect dressed(View.new(others, facing(20.0), lighting), stripes_down(6, 5.0))
    == dressed(View.new(panels, facing(20.0), lighting), stripes_down(6, 5.0))
}

test "a stripe keeps its real size, at any distance and however finely it was scanned" {
  distance = each(F32(10), 20.0, 40.0, 80.0)
  view = evenly_lit(
    [sheet(vec3(-320.0, 320.0, 0.0), vec3(640.0, 0.0, 0.0), vec3(0.0, -640.0, 0.0))],
    facing(distance),
  )
  picture = dressed(view, stripes_down(each(4, 22, 64, 1000), 32.0))
  for x in 0..40 {
    across_mm = (F32(x) - 19.5) * distance / 20.0
    expect is_light(picture.at(x, 7)) == (across_mm.floor_mod(32.0) > 16.0)
  }
}

test "checks keep their size and the nearer panel shows, in the widest and tallest views" {
  // A view that's over 4,096 wide has fewer rows in each band.
  (width, height) = each((4099, 35), (32_768, 5), (19, 32_768))
  (wide, high) = (F32(width), F32(height))

  // At z = 0 a pixel is a millimeter. The card is half as far away, and hides the last three rows
  // from column 10 on.
  camera = Camera { ..facing(high / 2.0), width, height }
  backdrop = sheet(vec3(-wide / 2.0, high / 2.0, 0.0), vec3(wide, 0.0, 0.0), vec3(0.0, -high, 0.0))
  card_corner = vec3(10.0 - wide / 2.0, 3.0 - high / 2.0, high / 2.0).scale(0.5)
  card = sheet(card_corner, vec3(wide, 0.0, 0.0), vec3(0.0, -9.0, 0.0))
  view = evenly_lit([backdrop, card], camera)

  checks = Picture.filled_by(28, 28, (x, y) => if x / 14 == y / 14 { 0xffffff } else { 0 })
  var picture = view.blank(0x0000ff)
  view.dress(edit picture, 1, Swatch.plain(0x802010))
  view.dress(edit picture, 0, Swatch.new(checks, 14.0))
  for i, color in picture.pixels {
    (x, y) = (i % width, i / width)
    if x >= 10 and y >= height - 3 {
      expect view.panel_at(x, y) == 1 and color == 0x802010
    } else {
      expect view.panel_at(x, y) == 0 and is_light(color) == (x / 7 % 2 == y / 7 % 2)
    }
  }
}

test "on a floor, stripes shrink with distance and then fade to their mean" {
  floor = sheet(vec3(-8000.0, -10.0, -8000.0), vec3(16_000.0, 0.0, 0.0), vec3(0.0, 0.0, 16_000.0))
  picture = dressed(evenly_lit([floor], facing(20.0)), stripes_down(64, 8.0))
  for y in 0..40 {
    pixel_mm = 10.0 / (F64(y) - 19.5)
    for x in 0..40 {
      within_mm = ((F64(x) - 19.5) * pixel_mm).floor_mod(8.0)
      if y < 20 {
        expect picture.at(x, y) == 0x0000ff
      } else if pixel_mm > 6.0 {
        expect 0xb8b8b8 <= picture.at(x, y) <= 0xbfbfbf
      } else if pixel_mm < 1.0 and 0.5 < within_mm.floor_mod(4.0) < 3.5 {
        expect is_light(picture.at(x, y)) == (within_mm > 4.0)
      }
    }
  }
}

test "a pinstripe that's too fine to see has its mean color, wherever its repeat was cut" {
  // Eighteen parts in 127 of white's light is sRGB 105.2.
  view = evenly_lit([wall()], facing(20.0))
  for cut in 0..127 {
    repeat = Picture.filled_by(127, 1, (x, _) => if (x + cut) % 127 < 18 { 0xffffff } else { 0 })
    expect dressed(view, Swatch.new(repeat, 0.2)).at(5, 5) == 0x696969
  }
}

test "a pattern is the right way round, and can be turned and moved" {
  (red, green, blue, white) = (Color(0xff0000), Color(0x00ff00), Color(0x0000ff), Color(0xffffff))
  quarters = Picture.filled_by(16, 16, (x, y) => [red, green, blue, white][y / 8 * 2 + x / 8])
  (placement, expected) = each(
    (Placement {}, [red, green, blue, white]),
    (Placement { degrees: 90.0 }, [blue, red, white, green]),
    (Placement { origin_mm: vec2(10.0, 10.0) }, [blue, white, red, green]),
  )

  view = evenly_lit([wall()], facing(20.0))
  var picture = view.blank(0)
  view.dress(edit picture, 0, Swatch.new(quarters, 40.0), placement)
  expect [picture.at(15, 5), picture.at(35, 5), picture.at(15, 25), picture.at(35, 25)] == expected
}

test "moving a pattern by ten million whole repeats leaves it as it was" {
  view = evenly_lit([wall()], facing(20.0))
  var picture = view.blank(0)
  view.dress(edit picture, 0, stripes_down(64, 8.0), Placement { origin_mm: vec2(8e7, 0.0) })
  expect picture == dressed(view, stripes_down(64, 8.0))
}

test "a change that's refused leaves the picture as it was" {
  view = evenly_lit([wall()], facing(20.0))
  var picture = view.blank(7), narrow = Picture.filled(20, 80, 7)
  red = Swatch.plain(0xff0000)
  expect view.dress(edit picture, 1, red) fails :no_such_panel(1)
  expect view.dress(edit picture, -1, red) fails :no_such_panel(-1)
  expect view.dress(edit picture, 0, red, Placement { degrees: F32.nan() }) fails :bad_placement
  expect view.dress(edit narrow, 0, red) fails :wrong_picture_size
  expect picture == view.blank(7) and narrow == Picture.filled(20, 80, 7)
}

test "empty and hidden panels draw nothing" {
  behind = sheet(vec3(0.0, 0.0, -5.0), vec3(9.0, 0.0, 0.0), vec3(0.0, 9.0, 0.0))
  view = evenly_lit([Panel { vertices: [], triangles: [] }, behind, wall()], facing(20.0))
  var picture = view.blank(7)
  view.dress(edit picture, each(0, 1), Swatch.plain(0xff0000))
  expect picture == view.blank(7)
  expect view.panel_at(39, 39) == 2
    and view.panel_at(40, 0) is none
    and view.panel_at(0, -1) is none
  expect evenly_lit([], facing(20.0)).panel_count() == 0
}

// An exponent and a sign, which between them reach both ends of F32's range.
type Extreme { exponent: i8, is_negative: Bool }

test "a model at any scale can be drawn, and a plain swatch on it is exact" (
  numbers: [Extreme; 15],
) {
  values = numbers.map(n => F32(if n.is_negative { -1.5 } else { 1.5 }).ldexp(n.exponent))
  vertices = values.chunks(5).map(five => Vertex {
    position: vec3(five[0], five[1], five[2]),
    normal: vec3(five[4], five[3], five[0]),
    cloth_mm: vec2(five[3], five[4]),
  })

  lamp = Lamp { toward: vertices[0].normal, brightness: 0.0 }
  lighting = Lighting { ambient: 1.0, lamps: [lamp], shadow_detail: 8 }
  view = View.new([Panel { vertices, triangles: [[0, 1, 2]] }], facing(3.0), lighting)
  matte = Swatch.new(Picture.filled(5, 3, 0x01fe80), 7.0)
  for cloth in [matte].list() + Finish.all.map(finish => finished(matte, finish, true)) {
    expect dressed(view, cloth).pixels.all(color => color == 0x01fe80 or color == 0x0000ff)
  }
}
