// A loom's file of a tabby, which has a pixel for each crossing, and stripes like it.
import upholstery { Lamp, Lighting, Picture, Placement, Swatch }
import vectors { vec2, vec3 }
import ../src/figures
import ../src/inputs { tabby }
import ../src/measures { contrast, is_near, mean_light, steps_apart }
import ../src/slow
import ./scenes { dressed, on_wall, wide_wall }

test "a tabby fades within README.md's figures, and keeps its mean light" {
  // At each width, the weave's diagonals have about this period.
  (width_mm, period) = each((F32(2.8), 1.99), (2.48, 1.75), (2.13, 1.5), (1.77, 1.25), (1.41, 1.0))
  placement = Placement { degrees: each(F32(45), 0.0) }
  grays = on_wall(Swatch.new(tabby(), width_mm), placement).pixels
  expect contrast(grays) <= figures.at(period).tabby() and mean_light(grays).is_near(0.5, 0.01)
}

test "a tabby that's a sheen picture fades within README.md's figures, and keeps its mean light" {
  // Near the middle of the wall, satin's shine is 1.
  lamps = [Lamp { toward: vec3(0.0, 0.0, 1.0), brightness: 1.0 }].list()
  damask = Swatch.new(Picture.filled(2, 2, 0), 2.13).with_sheen_picture(:satin, tabby())
  picture = dressed(wide_wall(Lighting { ambient: 0.0, lamps }), damask)
  grays = Picture.filled_by(20, 20, (x, y) => picture.at(290 + x, 290 + y)).pixels
  expect contrast(grays) <= figures.at(1.5).tabby() and mean_light(grays).is_near(0.5, 0.01)
}

test "in a striped tabby, the weave fades and the stripes stay" {
  repeat = Picture.filled_by(32, 2, (x, y) => {
    if (x + y) % 2 == 0 { 0x808080 } else if x < 16 { 0 } else { 0xffffff }
  })

  picture = on_wall(Swatch.new(repeat, 28.0))
  for y in 0..600 {
    for x in 2..=11 { expect is_near(picture.at(x, y), 92 * 0x01_0101) }
    for x in 16..=25 { expect is_near(picture.at(x, y), 205 * 0x01_0101) }
  }
}

test "stripes with a period of four pixels keep their contrast" {
  (side, wanted) = each((2, 251), (4, 177), (64, 104))
  repeat = Picture.filled_by(side, side, (x, _) => if 2 * x < side { 0xffffff } else { 0 })
  expect contrast(on_wall(Swatch.new(repeat, 4.01)).pixels) >= wanted - 5
}

test "diagonal stripes and pinstripes with a period of four pixels keep their contrast" {
  (white_count, wanted) = each((2, 255), (1, 255), (3, 249))
  repeat = Picture.filled_by(4, 4, (x, y) => if (x + y) % 4 < white_count { 0xffffff } else { 0 })
  expect contrast(on_wall(Swatch.new(repeat, 5.67)).pixels) >= wanted - 5
}

test "a tabby whose crossings are three pixels wide is just blended between them" {
  weave = slow.ladder(tabby())[0]
  for i, gray in on_wall(Swatch.new(tabby(), 6.0)).pixels {
    place = vec2(F64(i % 600) + 0.5, F64(i / 600) + 0.5).scale(1.0 / 6.0)
    expect steps_apart(gray, weave.around(place.x, place.y)) < 1.0
  }
}
