// What a caller is told about bad input, and which problem comes first.
import upholstery { Camera, Lighting, Panel, Picture, Placement, Swatch, View }
import ./scenes { board, evenly_lit, facing, over_the_board, wall }

fn refusal_of<T>(call: fn() -> T fails upholstery.Problem) -> Text {
  _ = call() catch problem { return "{problem}" }
  "it wasn't refused"
}

test "a view is refused for its model first, then its camera, and then its lighting" {
  torn = Panel { ..board(), triangles: [[0, 1, 2], [0, 2, 4]] }
  (too_wide, negative) = (Camera { ..over_the_board(), degrees: 180.0 }, Lighting { ambient: -1.0 })
  expect refusal_of(() => View.new([torn], too_wide, negative))
    == "triangle 1 of panel 0 names a missing vertex"
  expect refusal_of(() => View.new([board()], too_wide, negative))
    == "the camera needs a direction, an up that's not along it, and a view under 180 degrees"
  expect refusal_of(() => View.new([board()], over_the_board(), negative))
    == "each lamp needs a direction, and each brightness has to be finite and not negative"
}

test "dressing is refused for its panel first, then its picture, and then its placement" {
  view = evenly_lit([board()], over_the_board())
  (cloth, no_angle) = (Swatch.plain(0xff0000), Placement { degrees: F32.nan() })
  var tiny = Picture.filled(1, 1, 0), picture = view.blank(0)
  expect refusal_of(() => view.dress(edit tiny, 1, cloth, no_angle)) == "the model has no panel 1"
  expect refusal_of(() => view.dress(edit tiny, 0, cloth, no_angle))
    == "the picture isn't the size of the view"
  expect refusal_of(() => view.dress(edit picture, 0, cloth, no_angle))
    == "the pattern's angle and origin have to be finite"
}

test "a change that's refused leaves the picture as it was" {
  view = evenly_lit([wall()], facing(20.0))
  var picture = view.blank(7), narrow = Picture.filled(20, 80, 7)
  red = Swatch.plain(0xff0000)
  expect view.dress(edit picture, 1, red) fails :no_such_panel(1)
  expect view.dress(edit picture, -1, red) fails :no_such_panel(-1)
  expect view.dress(edit picture, 0, red, Placement { degrees: F32.nan() }) fails :bad_placement
  expect view.dress(edit narrow, 0, red) fails :wrong_picture_size
  expect picture == view.blank(7) and narrow == Picture.filled(20, 80, 7)
}
