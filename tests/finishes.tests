// Satin, leather and velvet: how they shine, and that they only ever add light.
import random
import upholstery { Camera, Color, Finish, Lamp, Lighting, Panel, Picture, Placement, Swatch, View }
import vectors { Vec3, vec2, vec3 }
import ../src/inputs { any_point }
import ../src/measures { is_near, steps_apart }
import ../src/slow
import ./rays { any_camera, ray_through }
import ./scenes { Change, board, dressed, facing, finished, jumble, level_square, over_the_board }

const brown: Color = 0x602818
const white: Color = 0xffffff
const up: Vec3<F32> = vec3(0.0, 1.0, 0.0)
const key = Lamp { toward: vec3(0.0, 3.0, -4.0), brightness: 0.75 }

const seen_by = Camera {
  width: 641,
  height: 481,
  eye: vec3(0.0, 600.0, 800.0),
  target: vec3(0.0, 0.0, 0.0),
}

// It shadows the middle of the board.
fn card() -> Panel {
  level_square(50.0, center: vec3(0.0, 150.0, -200.0), normal: up)
}

fn lit(panels: [Panel], lamps: List<Lamp> = [key]) -> View {
  View.new(panels, seen_by, Lighting { ambient: 0.25, lamps })
}

// The view in matte, satin, leather and velvet.
fn in_each_finish(view: View, sheen: Color = white) -> List<Picture> {
  [dressed(view, Swatch.plain(brown))].list()
    + Finish.all.map(finish => dressed(view, Swatch.plain(brown).with_sheen(finish, sheen)))
}

fn expect_at(pictures: [Picture], x: Int, y: Int, wanted: [Color; 4]) {
  for i, color in wanted { expect is_near(pictures[i].at(x, y), color) }
}

fn expect_off_center(pictures: [Picture]) {
  expect_at(pictures, 520, 340, [0x512113, 0xb7abaa, 0x867270, 0x654843])
}

test "one view shows each finish, with either winding and in any unit" {
  (is_flipped, unit) = each((false, F32(1)), (true, F32(1)), (false, F32(1000)))
  var panel = board(if is_flipped { -up } else { up })
  if is_flipped { panel.triangles = [[2, 1, 0], [3, 2, 0]] }
  for edit vertex in panel.vertices { vertex.position = vertex.position.map(part => part / unit) }
  camera = Camera { ..seen_by, eye: seen_by.eye.map(part => part / unit) }
  pictures = in_each_finish(View.new([panel], camera, Lighting { ambient: 0.25, lamps: [key] }))
  expect_at(pictures, 320, 240, [0x512113, 0xc1b5b4, 0xc1b5b4, 0x6d534f])
  expect_off_center(pictures)
}

test "two lamps' shines add up, in the sheen's color" {
  pictures = in_each_finish(lit([board()], [key, Lamp { toward: up, brightness: 0.75 }]), 0xffc040)
  expect_at(pictures, 320, 240, [0x72311e, 0xf7af41, 0xce8d36, 0xa2662a])
}

test "normals that lean away from the eye give velvet all of the lamp's light" {
  pictures = in_each_finish(lit([board(vec3(0.0, 1.0, -1.0))]))
  expect_at(pictures, 320, 240, [0x602818, 0x704943, 0x602818, 0xeee2e1])
}

test "nothing shines in a shadow" {
  pictures = in_each_finish(lit([board(), card()]))
  expect is_near(pictures[0].at(320, 240), 0x301008)
  expect pictures.all(picture => picture.at(320, 240) == pictures[0].at(320, 240))
  expect_off_center(pictures)
}

test "nothing shines in even light" {
  view = View.new([board(), card()], seen_by, Lighting.even())
  expected = Picture.filled_by(641, 481, (x, y) => if view.panel_at(x, y) is none {
    0x0000ff
  } else {
    brown
  })

  expect in_each_finish(view).all(picture => picture == expected)
}

test "a black sheen is exactly matte" {
  view = lit([board()])
  pictures = in_each_finish(view, 0)
  expect pictures.all(picture => picture == pictures[0])
  for finish in Finish.all {
    expect dressed(view, ground().with_sheen_picture(finish, Picture.filled(64, 64, 0)))
      == pictures[0]
  }
}

test "a sheen picture of one color gives exactly what that sheen color does" {
  view = View.new([board()], over_the_board(), Lighting.studio())
  repeat = Picture.filled_by(64, 64, (x, _) => if x < 32 { 0x27457a } else { white })
  stripes = Swatch.new(repeat, 40.0, 100.0)
  for finish in Finish.all {
    found = dressed(view, stripes.with_sheen_picture(finish, Picture.filled(64, 64, 0xffc040)))
    expect found == dressed(view, stripes.with_sheen(finish, 0xffc040))
    expect found != dressed(view, stripes)
  }
}

fn ground(width_mm: F32 = 40.0) -> Swatch { Swatch.new(Picture.filled(64, 64, brown), width_mm) }

// The left half of each repeat shines.
fn damask(width_mm: F32 = 40.0) -> Swatch {
  ground(width_mm)
    .with_sheen_picture(:satin, Picture.filled_by(64, 64, (x, _) => if x < 32 { white } else { 0 }))
}

test "a damask's pattern has its real size, and moves and turns with its placement" {
  (placement, shiny, dull) = each(
    (Placement {}, 329, 311),
    (Placement { origin_mm: vec2(20.0, 0.0) }, 311, 329),
    (Placement { degrees: 180.0 }, 311, 329),
  )

  view = lit([board()])
  var picture = view.blank(0)
  view.dress(edit picture, 0, damask(), placement)
  expect is_near(picture.at(shiny, 240), 0xc1b5b4)
  expect picture.at(dull, 240) == dressed(view, ground()).at(dull, 240)
  expect is_near(picture.at(dull, 240), 0x512113)
}

test "a damask that's too fine to see has its mean sheen" {
  view = lit([board()])
  (fine, mean) = (dressed(view, damask(0.2)), dressed(view, ground().with_sheen(:satin, 0xbcbcbc)))
  expect is_near(fine.at(320, 240), 0x968684)
  for i, color in fine.pixels { expect is_near(color, mean.pixels[i], steps: 2) }
}

test "a sheen picture of another size is refused" {
  (width, height) = each((64, 63), (63, 64), (1, 1))
  expect ground()
    .with_sheen_picture(:satin, Picture.filled(width, height, white)) fails :wrong_sheen_size(
      width,
      height,
      64,
      64,
    )
}

test "the refusal of a sheen picture gives its size and the repeat's" {
  _ = Swatch.new(Picture.filled(3, 4, 0), 1.0)
      .with_sheen_picture(:velvet, Picture.filled(4, 3, 0)) catch e {
    expect "{e}" == "the sheen is 4 by 3 pixels, and its repeat is 3 by 4"
    return
  }

  expect false
}

test "changing a finish alters no other pixel, and leaves no trace" {
  view = lit([board(), card()])
  kept = dressed(view, Swatch.plain(brown))
  var picture = copy kept
  for cloth in [Swatch.plain(brown).with_sheen(:velvet, white), damask()] {
    view.dress(edit picture, 0, cloth)
    alone = dressed(view, cloth)
    expect picture != kept
    expect picture == Picture.filled_by(641, 481, (x, y) => {
      if view.panel_at(x, y) == 0 { alone.at(x, y) } else { kept.at(x, y) }
    })
  }

  view.dress(edit picture, 0, Swatch.plain(brown))
  expect picture == kept
}

test "a swatch has only the last finish that it was given" {
  view = lit([board()])
  expect dressed(view, damask().with_sheen(:velvet, white))
    == dressed(view, ground().with_sheen(:velvet, white))
}

test "a lamp that's right opposite the eye gives satin and leather no shine" {
  // The normals lean toward the lamp, and the board doesn't block it.
  normal = vec3(each(F32(-1), 0.0, 1.0), 1.0, -1.0)
  eye = each(vec3(F32(0), 3.0, 4.0), vec3(F32(1), 3.0, 7.0), vec3(F32(-0.3), 0.7, 1.9))
  camera = Camera { ..seen_by, width: each(33, 41), height: 43, eye: eye.scale(256.0) }
  lighting = Lighting { ambient: 0.25, lamps: [Lamp { toward: -eye, brightness: 5.0 }] }
  view = View.new([Panel { ..board(normal), casts_shadow: false }], camera, lighting)
  [matte, satin, leather, velvet] = in_each_finish(view)
      .map(picture => picture.at(camera.width / 2, 21))
    else panic("there are four")
  expect satin == matte and leather == matte and velvet > matte
}

test "a dark sheen is right under a very bright lamp" {
  // sRGB 4 is 0.001214 of white's light, and the middle pixel's shine is 600. That makes sRGB
  // 221.7.
  view = lit([board()], [Lamp { ..key, brightness: 1000.0 }])
  expect dressed(view, Swatch.plain(0).with_sheen(:satin, 0x040404)).at(320, 240) == 0xdedede
}

test "light that overflows an F32 leaves black channels black, and makes the others white" {
  view = lit([board()], List.filled(9, Lamp { ..key, brightness: F32.max_value() }))
  cloth = Swatch.plain(0x800000).with_sheen(each(Finish.all), 0x008000)
  expect dressed(view, cloth).at(320, 240) == 0xffff00
}

fn with_any_lamps(panels: [Panel], seed: u32, ambient: F32 = 0.2, brightness: F32 = 0.8) -> View {
  var rng = random.new(~seed)
  lamps = List.filled_by(2, _ => Lamp { toward: any_point(edit rng).to_f32(), brightness })
  View.new(panels, facing(20.0), Lighting { ambient, lamps, shadow_detail: 32 })
}

type Refit { change: Change, finish: Finish?, is_damask: Bool }
type Refits = List<Refit> where it.size <= 6

test "under lamps, each pixel shows the last fabric and finish of its own panel" (
  seed: u32,
  refits: Refits,
) {
  view = with_any_lamps(jumble(seed), seed)
  var picture = view.blank(0x123456), latest = Map<Int, Picture>()
  for Refit { change, finish, is_damask } in refits {
    var cloth = change.cloth()
    if finish is some(it) { cloth = finished(cloth, it, is_damask) }
    view.dress(edit picture, change.panel, cloth)
    latest[change.panel] = dressed(view, cloth)
  }

  expect picture == Picture.filled_by(40, 40, (x, y) => {
    (latest.get(view.panel_at(x, y) else return 0x123456) else return 0x123456).at(x, y)
  })
}

test "a finish only adds light, and only where a lamp reaches" (
  seed: u32,
  refit: Refit,
  finish: Finish,
) {
  matte = refit.change.cloth()

  view = with_any_lamps(jumble(seed), seed)
  (before, after) = (dressed(view, matte), dressed(view, finished(matte, finish, refit.is_damask)))

  // These lamps are so bright that a pixel is only black if none of their light gets there.
  lamplight = dressed(with_any_lamps(jumble(seed), seed, 0.0, 1e30), Swatch.plain(0xffffff))
  for i, color in after.pixels {
    expect color >> 16 >= before.pixels[i] >> 16 and color & 0xff >= before.pixels[i] & 0xff
    expect color & 0xff00 == before.pixels[i] & 0xff00
    if lamplight.pixels[i] == 0 { expect color == before.pixels[i] }
  }
}

test "each pixel shines as its ray says, for any camera, lamps and normals" (
  seed: u32,
  finish: Finish,
) {
  var rng = random.new(~seed)
  (camera, leaning) = (any_camera(edit rng), any_point(edit rng).to_f32())
  var panel = Panel { ..jumble(seed)[0], casts_shadow: false }
  for edit vertex in panel.vertices { vertex.normal = leaning }
  lamps = List.filled_by(3, _ => Lamp { toward: any_point(edit rng).to_f32(), brightness: 0.8 })
  view = View.new([panel], camera, Lighting { ambient: 0.5, lamps })

  // The normal is turned to the side of the sheet that the eye is on.
  corners = panel.vertices.map(vertex => vertex.position.to_f64())
  across = (corners[1] - corners[0]).cross(corners[2] - corners[0])
  side = across.dot(camera.eye.to_f64() - corners[0]) * across.dot(leaning.to_f64())
  n = leaning.to_f64().normalize_or_zero().scale(side.sign())
  for i, gray in dressed(view, Swatch.plain(0).with_sheen(finish, 0xffffff)).pixels {
    (x, y) = (i % camera.width, i / camera.width)
    if view.panel_at(x, y) is none { continue }
    e = -ray_through(camera, x, y).normalize_or_zero()
    shine = lamps.sum(lamp => {
      l = lamp.toward.to_f64().normalize_or_zero()
      0.8 * max(n.dot(l), 0.0) * slow.gloss(finish, n, e, l)
    })

    expect steps_apart(gray, vec3(shine, shine, shine)) < 1.0
  }
}
