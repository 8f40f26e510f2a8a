// Repeats that have their own real height.
import upholstery { Color, Lamp, Lighting, Picture, Placement, Swatch }
import vectors { vec2, vec3 }
import ../src/inputs
import ../src/measures { is_near }
import ./scenes { dressed, on_wall, wide_wall }

const red: Color = 0xff0000
const green: Color = 0x00ff00
const blue: Color = 0x0000ff
const white: Color = 0xffffff

fn quarters(rows: Int = 64) -> Picture {
  Picture.filled_by(64, rows, (x, y) => [red, green, blue, white][y / 32 * 2 + x / 32])
}

fn expect_quarters(picture: Picture, places: [(Int, Int); 4]) {
  for i, (x, y) in places {
    expect is_near(picture.at(x, y), [red, green, blue, white][i])
  }
}

test "a repeat fills a tall rectangle" {
  cloth = Swatch.new(quarters(), 80.0, 200.0)
  picture = on_wall(cloth)
  expect_quarters(picture, [(20, 50), (60, 50), (20, 150), (60, 150)])
  expect is_near(picture.at(20, 490), red) and is_near(picture.at(20, 510), blue)
  expect (cloth.width, cloth.height, cloth.width_mm, cloth.height_mm) == (64, 64, 80.0, 200.0)
}

test "a repeat that's given no height has square pixels" {
  cloth = Swatch.new(quarters(), 80.0)
  expect is_near(on_wall(cloth).at(20, 50), blue) and cloth.height_mm == 80.0
  expect Swatch.plain(red).height_mm == Swatch.plain(red).width_mm
}

test "a repeat fills a wide rectangle" {
  picture = on_wall(Swatch.new(quarters(), 200.0, 80.0))
  expect_quarters(picture, [(50, 20), (150, 20), (50, 60), (150, 60)])
}

test "a repeat's width and height turn with it" {
  (degrees, places) = each(
    (F32(90), [(250, 120), (250, 160), (150, 120), (150, 160)]),
    (F32(30), [(292, 153), (327, 173), (242, 240), (277, 260)]),
  )

  placement = Placement { degrees, origin_mm: vec2(300.0, 100.0) }
  expect_quarters(on_wall(Swatch.new(quarters(), 80.0, 200.0), placement), places)
}

test "a height that makes a repeat's pixels square changes nothing" {
  (given, left_out) = (Swatch.new(quarters(32), 80.0, 40.0), Swatch.new(quarters(32), 80.0))
  expect on_wall(given) == on_wall(left_out)
  expect given.height_mm == 40.0 and left_out.height_mm == 40.0
}

test "giving a repeat the rounded height that it reads back changes nothing" {
  repeat = inputs.noise(21, 13, 1)
  left_out = Swatch.new(repeat, 10.0)
  expect left_out.height_mm == F32(130.0 / 21.0)
  expect on_wall(Swatch.new(repeat, 10.0, left_out.height_mm)) == on_wall(left_out)
}

test "square pixels are taken even if their height is beyond an F32" {
  expect Swatch.new(Picture.filled(1, 4, red), F32.max_value()).height_mm == F32.infinity()
  expect Swatch.new(Picture.filled(4, 1, red), 1e-45).height_mm == 0.0
}

test "a sheen picture has the repeat's size in pixels, and fills the same rectangle" {
  lamps = [Lamp { toward: vec3(0.0, 0.0, 1.0), brightness: 0.75 }].list()
  ground = Swatch.new(Picture.filled(64, 64, 0x602818), 80.0, 200.0)
  figure = Picture.filled_by(64, 64, (_, y) => if y < 32 { white } else { 0 })
  damask = ground.with_sheen_picture(:satin, figure)
  picture = dressed(wide_wall(Lighting { ambient: 0.25, lamps }), damask)
  expect is_near(picture.at(300, 290), 0xefe3e2) and is_near(picture.at(300, 310), 0x602818)
  expect damask.height_mm == 200.0
  stretched = Picture.filled(64, 160, white)
  expect ground.with_sheen_picture(:satin, stretched) fails :wrong_sheen_size(64, 160, 64, 64)
}

test "a pixel can be 8 times as high as wide, or as wide as high" {
  (rows, height_mm) = each((64, F32(640)), (64, F32(10)), (3, F32(30)), (3, F32(0.46875)))
  expect Swatch.new(quarters(rows), 80.0, height_mm).height_mm == height_mm
}

test "a pixel's sides can be 8 to 1 in decimals, though they're over that as F32s" {
  expect Swatch.new(Picture.filled(300, 100, red), 24.3, 64.8).height_mm == 64.8
  expect Swatch.new(Picture.filled(100, 300, red), 64.8, 24.3).height_mm == 24.3
}

test "a pixel's sides can be 8 to 1 in any decimals, however many pixels the repeat has" (
  microns: u16,
  columns: u8,
  rows: u8,
) {
  (repeat, short) = (Picture.filled(1 + Int(columns), 1 + Int(rows), red), 1 + Int(microns))
  for (wide, high) in [(short, 8 * short), (8 * short, short)] {
    (width_mm, height_mm) = (F64(wide * repeat.width) / 1000.0, F64(high * repeat.height) / 1000.0)
    expect Swatch.new(repeat, F32(width_mm), F32(height_mm)).height_mm == F32(height_mm)
  }
}

test "a pixel's sides can be over 8 to 1 by a part in a million" {
  height_mm = each(F32(640.000_06), 640.000_6, 9.999_999, 9.999_991)
  expect Swatch.new(quarters(), 80.0, height_mm).height_mm == height_mm
}

test "a height is refused if a pixel would be too far over 8 to 1, or it isn't finite and above 0" {
  height_mm =
    each(F32(641), 640.01, 640.000_7, 9.9, 9.999, 9.999_989, 0.0, -1.0, F32.infinity(), F32.nan())
  expect Swatch.new(quarters(), 80.0, height_mm) fails :bad_repeat_height
}

test "the limit of 8 to 1 is on a pixel's shape, and not the repeat's" {
  expect Swatch.new(quarters(3), 80.0, each(F32(80), 30.1, 0.46)) fails :bad_repeat_height
}

test "if a repeat's width and height are both bad, the problem is the width's" {
  width_mm = each(F32(0), -1.0, F32.infinity(), F32.nan())
  expect Swatch.new(quarters(), width_mm, each(F32(0), 80.0, F32.nan())) fails :bad_repeat_width
}
