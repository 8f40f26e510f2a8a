// Which panel each pixel shows.
import random
import upholstery { Camera, Lamp, Lighting, Panel, Picture, Swatch, Vertex, View }
import vectors { vec3 }
import ../src/inputs { any_point, stripes_down }
import ./rays { Hit, any_camera, hit_on, ray_through }
import ./scenes { dressed, evenly_lit, facing, jumble, level_square, polygon, sheet, wall }

test "each pixel shows the panel that a ray through it meets first" (seed: u32) {
  var rng = random.new(~seed)
  panels = jumble(seed)
  for camera in [facing(20.0), any_camera(edit rng)] {
    view = evenly_lit(panels, camera)
    for i in 0..camera.width * camera.height {
      (x, y) = (i % camera.width, i / camera.width)
      (eye, ray) = (camera.eye.to_f64(), ray_through(camera, x, y))
      surely_hit = panels.filter_map(panel => hit_on(panel, eye, ray, -1e-4)?.distance).min()
      if view.panel_at(x, y) is some(shown) {
        Hit { distance, .. } = hit_on(panels[shown], eye, ray, 1e-4) else panic("the ray misses it")
        expect distance <= (1.0 + 1e-10) * (surely_hit else distance)
      } else {
        expect surely_hit is none
      }
    }
  }
}

test "a cover hides what's under it, from so far away that there's no perspective" {
  camera = Camera { ..facing(1e9), degrees: 2e-6 }
  cover = sheet(vec3(-20.0, 20.0, 5.0), vec3(40.0, 0.0, 0.0), vec3(0.0, -40.0, 0.0))
  expect evenly_lit([wall(), cover], camera).panel_at(20, 20) == 1
  expect evenly_lit([cover, wall()], camera).panel_at(20, 20) == 0
}

test "a cover of any slope hides a sheet that's all but edge on, along a line of pixels' centers" (
  seed: u32,
) {
  var rng = random.new(seed)
  (slope, gap) = (F32(rng.float() - 0.5), F32(0.01 + rng.float()))
  aside = F32(1e-4 * 0.01.pow(rng.float()))

  // The sheet stands upright, or else it's level.
  (right, up) = (vec3(F32(1), 0, 0), vec3(F32(0), 1, 0))
  for (along, across) in [(up, right), (right, up)] {
    edge = along + vec3(0.0, 0.0, slope)
    cover = sheet((edge + across).scale(-200.0), edge.scale(400.0), across.scale(400.0))
    behind = sheet(edge.scale(-9.0) - vec3(0.0, 0.0, gap), edge.scale(18.0), vec3(0.0, 0.0, -200.0))
    camera = Camera {
      ..facing(40.0),
      width: 41,
      height: 41,
      eye: across.scale(aside) + facing(40.0).eye,
    }

    for view in [evenly_lit([cover, behind], camera), evenly_lit([behind, cover], camera)] {
      for i in 0..41 * 41 { expect view.panel_at(i % 41, i / 41) == view.panel_at(0, 0) }
    }
  }
}

test "a floor that's a billion units wide fills the picture below the horizon" {
  camera = Camera { ..facing(3.0), eye: vec3(1.0, 1.5, 3.0), target: vec3(0.0, 1.5, 0.0) }
  expect dressed(evenly_lit([level_square(5e8)], camera), Swatch.plain(0xff0000))
    == Picture.filled_by(40, 40, (_, y) => if y < 20 { 0x0000ff } else { 0xff0000 })
}

test "a floor of any width shows wherever a ray meets it, with no pinholes" (seed: u32) {
  var rng = random.new(seed)
  eye = any_point(edit rng).scale(8.0)
  camera = Camera {
    ..any_camera(edit rng),
    eye: eye.to_f32(),
    degrees: F32(1.0 + 150.0 * rng.float()),
  }

  reach = eye.y.abs() * 1e12.pow(rng.float().sqrt())
  view = evenly_lit([level_square(F32(reach))], camera)
  for i in 0..camera.width * camera.height {
    (x, y) = (i % camera.width, i / camera.width)
    ray = ray_through(camera, x, y)
    distance = -eye.y / ray.y
    out = (eye + ray.scale(distance)).max_abs_component() / reach
    if (out - 1.0).abs() > 0.01 and ray.y.abs() > 1e-5 {
      expect (view.panel_at(x, y) == 0) == (distance > 0.0 and out < 1.0)
    }
  }
}

test "a needle that passes close by the eye is the same whichever corner is first" {
  tip = vec3(F32(-22_275_806), 95_440_696, -100_822_752).scale(F32(each(1..=10)))
  needle = polygon([vec3(-3.741, 2.171, 0.592), vec3(-15.473, -0.014, -15.696), tip])
  camera = Camera { ..facing(1.0), eye: vec3(-9.306, -0.894, -5.51) }
  tip_first = Panel { ..needle, triangles: [[2, 0, 1]] }
  expected = dressed(evenly_lit([needle], camera), Swatch.plain(0xffffff))
  expect dressed(evenly_lit([tip_first], camera), Swatch.plain(0xffffff)) == expected
}

test "a needle shows just where a ray meets it, on its lit side, whichever corner is first" (
  seed: u32,
) {
  var rng = random.new(seed)
  (a, b) = (any_point(edit rng).scale(40.0), any_point(edit rng).scale(40.0))
  tip = any_point(edit rng).scale(1e10.pow(rng.float().sqrt()))
  needle = polygon([a, b, tip].map(at => at.to_f32()))
  up = (b - a).cross(tip - a).normalize_or_zero()
  eye = ((a + b).scale(0.5) + up.scale(0.1 + rng.float())).to_f32()
  camera = Camera { ..any_camera(edit rng), eye, degrees: 120.0 }
  lamps = [Lamp { toward: up.to_f32(), brightness: 1.0 }].list()
  pictures = [[u32(0), 1, 2], [u32(1), 2, 0], [u32(2), 0, 1]].map(corners => {
    panel = Panel { ..needle, triangles: [corners], casts_shadow: false }
    dressed(View.new([panel], camera, Lighting { ambient: 0.0, lamps }), Swatch.plain(0xffffff))
  })

  for i in 0..camera.width * camera.height {
    // A ray that grazes an edge could go either way.
    ray = ray_through(camera, i % camera.width, i / camera.width)
    nudges = [
      vec3(1.0, 1.0, 1.0),
      vec3(1.0, -1.0, -1.0),
      vec3(-1.0, 1.0, -1.0),
      vec3(-1.0, -1.0, 1.0),
    ]
    hits =
      nudges.count(nudge => hit_on(needle, eye.to_f64(), ray + nudge.scale(1e-4), 0.0) is not none)
    if hits == 0 {
      expect pictures.all(picture => picture.pixels[i] == 0x0000ff)
    }

    if hits == 4 {
      expect pictures.all(picture => picture.pixels[i] == 0xffffff)
    }
  }
}

test "a floor that the eye is level with isn't seen" (seed: u32) {
  var rng = random.new(seed)
  eye = any_point(edit rng).times(vec3(8.0, 0.0, 8.0)).to_f32()
  camera = Camera { ..any_camera(edit rng), eye, degrees: F32(1.0 + 150.0 * rng.float()) }
  view = evenly_lit([level_square(F32(1e12.pow(rng.float())))], camera)
  expect dressed(view, Swatch.plain(0)) == view.blank(0x0000ff)
}

// The same triangles, with their vertices in another order and among some that they don't use.
fn relisted(panel: Panel, edit rng: random.Rng) -> Panel {
  strays = List.filled_by(rng.below(4), _ => Vertex {
    position: any_point(edit rng).scale(1e6.pow(rng.float())).to_f32(),
    normal: any_point(edit rng).to_f32(),
    cloth_mm: any_point(edit rng).xy().to_f32(),
  })

  var vertices = panel.vertices + strays
  rng.shuffle(edit vertices)
  numbers = panel.vertices.map(vertex => u32(vertices.find(vertex) else panic("it's listed")))
  triangles =
    panel.triangles.map(corners => [numbers[corners[0]], numbers[corners[1]], numbers[corners[2]]])
  Panel { ..panel, vertices, triangles }
}

test "a picture depends on the triangles, and not on how their vertices are listed" (seed: u32) {
  var rng = random.new(seed)
  lamps = List.filled_by(2, _ => Lamp { toward: any_point(edit rng).to_f32(), brightness: 0.6 })
  lighting = Lighting { ambient: 0.1, lamps, shadow_detail: 32 }
  panels = jumble(seed)
  others = panels.map(panel => relisted(panel, edit rng))
  expect dressed(View.new(others, facing(20.0), lighting), stripes_down(6, 5.0))
    == dressed(View.new(panels, facing(20.0), lighting), stripes_down(6, 5.0))
}
