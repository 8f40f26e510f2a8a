import upholstery { Color, Lamp, Lighting, Panel, Picture, Swatch, View }
import vectors { Vec3, vec3 }
import ../src/measures { is_near }
import ./scenes { dressed, facing, in_white, sheet, wall, wide_wall }

const camera = facing(20.0)

// White cloth in a quarter and in three quarters of full light.
const quarter: Color = 0x898989
const three_quarters: Color = 0xe1e1e1

// The lamp is 60 degrees from the wall's normal, so it adds half of full light.
fn from_the_left() -> Lighting {
  Lighting {
    ambient: 0.25,
    lamps: [Lamp { toward: vec3(-F32(3).sqrt(), 0.0, 1.0), brightness: 1.0 }],
  }
}

fn with_normal(take panel: Panel, normal: Vec3<F32>) -> Panel {
  Panel { ..panel, vertices: panel.vertices.map(vertex => upholstery.Vertex { ..vertex, normal }) }
}

test "a wall is lit by its angle to the lamp from either side, and doesn't shadow itself" {
  var panel = with_normal(wall(), vec3(0.0, 0.0, each(F32(0), 1.0, -5.0)))
  if each(false, true) { panel.triangles = [[2, 1, 0], [3, 2, 0]] }
  expect in_white([panel], camera, from_the_left()) == Picture.filled(40, 40, three_quarters)
}

test "cloth whose normals lean away from the lamp gets only the ambient light" {
  leaning = with_normal(wall(), vec3(1.0, 0.0, 1.0))
  expect in_white([leaning], camera, from_the_left()) == Picture.filled(40, 40, quarter)
}

test "light beyond white is cut off in each channel by itself" {
  picture = dressed(wide_wall(Lighting { ambient: 5.0 }), Swatch.plain(0x804020))
  expect picture.pixels.all(color => is_near(color, 0xff8b4c))
}

test "a shadow falls where it should" {
  // The card is out of sight, and its shadow is 17.3 to the right of it: columns 7 to 26.
  casts_shadow = each(true, false)
  card = sheet(vec3(-30.32, 10.0, 10.0), vec3(20.0, 0.0, 0.0), vec3(0.0, -15.0, 0.0))
  panels = [Panel { ..wall(), casts_shadow: false }, Panel { ..card, casts_shadow }]
  expect in_white(panels, camera, from_the_left()) == Picture.filled_by(40, 40, (x, y) => {
    if casts_shadow and 7 <= x < 27 and 10 <= y < 25 { quarter } else { three_quarters }
  })
}

test "a shadow stays sharp if its panel also lists a wide floor's vertices" {
  // Model files often have one list of vertices, which all of their parts index.
  floor = sheet(vec3(-30_000.0, 30_000.0, 0.0), vec3(60_000.0, 0.0, 0.0), vec3(0.0, -60_000.0, 0.0))
  card = sheet(vec3(-30.32, 10.0, 10.0), vec3(20.0, 0.0, 0.0), vec3(0.0, -15.0, 0.0))
  panels = [
    Panel { ..floor, casts_shadow: false },
    Panel { ..card, vertices: card.vertices + floor.vertices },
  ]

  expect in_white(panels, camera, from_the_left()).pixels.count(gray => gray == quarter) == 20 * 15
}

test "the studio shows cloth that faces its key light in about its own color" {
  lighting = Lighting { ..Lighting.studio(vec3(0.0, 0.6, 0.8)), shadow_detail: 16 }
  tilted = sheet(vec3(-20.0, 16.0, -12.0), vec3(40.0, 0.0, 0.0), vec3(0.0, -32.0, 24.0))
  picture = dressed(View.new([tilted], camera, lighting), Swatch.plain(0x808080))
  expect 0x7c7c7c <= picture.at(20, 20) <= 0x848484
}

test "a soft lamp is as bright as a single one" {
  var soft = Lighting { ambient: 0.25, shadow_detail: 16 }
  soft.add_soft_lamp(from_the_left().lamps[0], 1.0, each(2, 7))
  expect in_white([wall()], camera, soft).pixels.all(gray => 0xe0e0e0 <= gray <= 0xe2e2e2)
}

test "lighting that makes no sense is refused" {
  up: Vec3<F32> = vec3(0.0, 1.0, 0.0)
  bad = each(
    Lighting { ambient: -0.1 },
    Lighting { ambient: F32.nan() },
    Lighting { ambient: 0.0, lamps: [Lamp { toward: up, brightness: F32.infinity() }] },
    Lighting { ambient: 0.0, lamps: [Lamp { toward: Vec3.zero(), brightness: 1.0 }] },
    Lighting { ..Lighting.studio(Vec3.zero()), shadow_detail: 1 },
  )

  expect View.new([wall()], camera, bad) fails :bad_lighting
}

fn soft_lamp(degrees: F32) -> Lighting {
  var lighting = Lighting { ambient: 0.0, shadow_detail: 16 }
  lighting.add_soft_lamp(Lamp { toward: vec3(0.0, 0.0, 1.0), brightness: 1.0 }, degrees, 40)
  lighting
}

test "a soft lamp that's spread over 180 degrees or more shines from all around" {
  all_around = in_white([wall()], camera, soft_lamp(180.0))
  expect all_around.pixels.all(gray => 0x888888 <= gray <= 0x8a8a8a)
  expect in_white([wall()], camera, soft_lamp(each(F32(270), 360.0, -360.0))) == all_around
  expect in_white([wall()], camera, soft_lamp(20.0)) == Picture.filled(40, 40, 0xfbfbfb)
}

test "a soft lamp whose angle isn't finite is refused" {
  degrees = each(F32.infinity(), -F32.infinity(), F32.nan())
  expect View.new([wall()], camera, soft_lamp(degrees)) fails :bad_lighting
}

test "at any angle, a soft lamp's small lamps evenly fill the directions that are within it" (
  whole: i16,
  any_size: F32,
) {
  for degrees in [F32(whole), any_size].filter(it => it.is_finite()) {
    // Each has an equal part of a sphere's cap, so their heights on it are evenly spaced.
    depth = if degrees.abs() >= 180.0 { 2.0 } else { 1.0 - F64(degrees).to_radians().cos() }
    for i, height in soft_lamp(degrees).lamps.map(lamp => F64(lamp.toward.z)).sorted_by(z => -z) {
      expect (1.0 - height - depth * (F64(i) + 0.5) / 40.0).abs() < 1e-6
    }

    if degrees.abs() >= 180.0 { expect soft_lamp(degrees) == soft_lamp(180.0) }
  }
}
