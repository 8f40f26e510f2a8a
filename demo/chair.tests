import upholstery { View }

test "every part of the chair can be seen, and the floor fills the rest of the picture" {
  view = View.new(panels(), camera(80, 80), Lighting.even())
  seen = Set.of(List.filled_by(80 * 80, i => view.panel_at(i % 80, i / 80)))
  expect seen == Set.of(Part.all.map(part => Size.of(Int(part))))
}
