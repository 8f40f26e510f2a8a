// Where a pattern falls on the cloth, and at what size.
import random
import upholstery { Camera, Color, Picture, Placement, Swatch }
import vectors { vec2, vec3 }
import ../src/inputs { any_point, stripes_down }
import ./rays { any_camera, hit_on, ray_through }
import ./scenes { dressed, evenly_lit, facing, is_light, jumble, sheet, wall }

test "each pixel shows the check that its ray meets, for any camera, swatch and placement" (
  seed: u32,
  has_height: Bool,
) {
  var rng = random.new(~seed)
  (panels, camera) = (jumble(seed), any_camera(edit rng))
  placement = Placement {
    degrees: F32(720.0 * rng.float() - 360.0),
    origin_mm: any_point(edit rng).xy().scale(1e11.pow(rng.float())).to_f32(),
  }

  // A repeat has one white check and three black ones.
  (columns, rows) = (8 + rng.below(30), 8 + rng.below(30))
  repeat = Picture.filled_by(2 * columns, 2 * rows, (x, y) => if x < columns and y < rows {
    0xffffff
  } else {
    0
  })

  width_mm = F32(20.0 + 40.0 * rng.float())
  var cloth = Swatch.new(repeat, width_mm)
  var repeat_mm = vec2(1.0, F64(rows) / F64(columns)).scale(F64(width_mm))
  if has_height {
    height_mm = F32(repeat_mm.y * 7.99.pow(2.0 * rng.float() - 1.0))
    (cloth, repeat_mm.y) = (Swatch.new(repeat, width_mm, height_mm), F64(height_mm))
  }

  view = evenly_lit(panels, camera)
  var picture = view.blank(0)
  for panel in 0..3 { view.dress(edit picture, panel, cloth, placement) }

  angle = -F64(placement.degrees).to_radians()
  for i, color in picture.pixels {
    (x, y) = (i % camera.width, i / camera.width)
    panel = panels[view.panel_at(x, y) else continue]

    // A sheet is flat, so it can be carried on past its edges.
    [here, right, below] = [(x, y), (x + 1, y), (x, y + 1)].filter_map(((column, row)) => {
      hit_on(panel, camera.eye.to_f64(), ray_through(camera, column, row), 1e9)?.cloth_mm
    }) else continue

    // Near the edge of a check, a pixel is a blend.
    blur_mm = 2.0 * max((right - here).length(), (below - here).length())
    place =
      (here - placement.origin_mm.to_f64()).rotate(vec2(angle.cos(), angle.sin())).over(repeat_mm)
    to_edge_mm = place.map(part => 0.25 - (part.floor_mod(0.5) - 0.25).abs()).times(repeat_mm)
    if to_edge_mm.x < max(blur_mm, repeat_mm.x / F64(columns)) { continue }
    if to_edge_mm.y < max(blur_mm, repeat_mm.y / F64(rows)) { continue }
    expect is_light(color) == (place.x.floor_mod(1.0) < 0.5 and place.y.floor_mod(1.0) < 0.5)
  }
}

test "a stripe keeps its real size, at any distance and however finely it was scanned" {
  distance = each(F32(10), 20.0, 40.0, 80.0)
  view = evenly_lit(
    [sheet(vec3(-320.0, 320.0, 0.0), vec3(640.0, 0.0, 0.0), vec3(0.0, -640.0, 0.0))],
    facing(distance),
  )
  picture = dressed(view, stripes_down(each(4, 22, 64, 1000), 32.0))
  for x in 0..40 {
    across_mm = (F32(x) - 19.5) * distance / 20.0
    expect is_light(picture.at(x, 7)) == (across_mm.floor_mod(32.0) > 16.0)
  }
}

test "checks keep their size and the nearer panel shows, in the widest and tallest views" {
  // A view that's over 4,096 wide has fewer rows in each band.
  (width, height) = each((4099, 35), (32_768, 5), (19, 32_768))
  (wide, high) = (F32(width), F32(height))

  // At z = 0 a pixel is a millimeter. The card is half as far away, and hides the last three rows
  // from column 10 on.
  camera = Camera { ..facing(high / 2.0), width, height }
  backdrop = sheet(vec3(-wide / 2.0, high / 2.0, 0.0), vec3(wide, 0.0, 0.0), vec3(0.0, -high, 0.0))
  card_corner = vec3(10.0 - wide / 2.0, 3.0 - high / 2.0, high / 2.0).scale(0.5)
  card = sheet(card_corner, vec3(wide, 0.0, 0.0), vec3(0.0, -9.0, 0.0))
  view = evenly_lit([backdrop, card], camera)

  checks = Picture.filled_by(28, 28, (x, y) => if x / 14 == y / 14 { 0xffffff } else { 0 })
  var picture = view.blank(0x0000ff)
  view.dress(edit picture, 1, Swatch.plain(0x802010))
  view.dress(edit picture, 0, Swatch.new(checks, 14.0))
  for i, color in picture.pixels {
    (x, y) = (i % width, i / width)
    if x >= 10 and y >= height - 3 {
      expect view.panel_at(x, y) == 1 and color == 0x802010
    } else {
      expect view.panel_at(x, y) == 0 and is_light(color) == (x / 7 % 2 == y / 7 % 2)
    }
  }
}

test "on a floor, stripes shrink with distance and then fade to their mean" {
  floor = sheet(vec3(-8000.0, -10.0, -8000.0), vec3(16_000.0, 0.0, 0.0), vec3(0.0, 0.0, 16_000.0))
  picture = dressed(evenly_lit([floor], facing(20.0)), stripes_down(64, 8.0))
  for y in 0..40 {
    pixel_mm = 10.0 / (F64(y) - 19.5)
    for x in 0..40 {
      within_mm = ((F64(x) - 19.5) * pixel_mm).floor_mod(8.0)
      if y < 20 {
        expect picture.at(x, y) == 0x0000ff
      } else if pixel_mm > 6.0 {
        expect 0xb8b8b8 <= picture.at(x, y) <= 0xbfbfbf
      } else if pixel_mm < 1.0 and 0.5 < within_mm.floor_mod(4.0) < 3.5 {
        expect is_light(picture.at(x, y)) == (within_mm > 4.0)
      }
    }
  }
}

test "a pinstripe that's too fine to see has its mean color, wherever its repeat was cut" {
  // Eighteen parts in 127 of white's light is sRGB 105.2.
  view = evenly_lit([wall()], facing(20.0))
  for cut in 0..127 {
    repeat = Picture.filled_by(127, 1, (x, _) => if (x + cut) % 127 < 18 { 0xffffff } else { 0 })
    expect dressed(view, Swatch.new(repeat, 0.2)).at(5, 5) == 0x696969
  }
}

test "a pattern is the right way round, and can be turned and moved" {
  (red, green, blue, white) = (Color(0xff0000), Color(0x00ff00), Color(0x0000ff), Color(0xffffff))
  quarters = Picture.filled_by(16, 16, (x, y) => [red, green, blue, white][y / 8 * 2 + x / 8])
  (placement, expected) = each(
    (Placement {}, [red, green, blue, white]),
    (Placement { degrees: 90.0 }, [blue, red, white, green]),
    (Placement { origin_mm: vec2(10.0, 10.0) }, [blue, white, red, green]),
  )

  view = evenly_lit([wall()], facing(20.0))
  var picture = view.blank(0)
  view.dress(edit picture, 0, Swatch.new(quarters, 40.0), placement)
  expect [picture.at(15, 5), picture.at(35, 5), picture.at(15, 25), picture.at(35, 25)] == expected
}

test "moving a pattern by ten million whole repeats leaves it as it was" {
  view = evenly_lit([wall()], facing(20.0))
  var picture = view.blank(0)
  view.dress(edit picture, 0, stripes_down(64, 8.0), Placement { origin_mm: vec2(8e7, 0.0) })
  expect picture == dressed(view, stripes_down(64, 8.0))
}
