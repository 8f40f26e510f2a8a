type FewOwners = Owner where -1 <= it <= 2

test "neighbors of one panel share a run" {
  layout = Layout.new([nobody, 1, 1, 0, nobody, 1], 3)
  expect layout.runs[0] == [Run { start: 3, end: 4 }]
  expect layout.runs[1] == [Run { start: 1, end: 3 }, Run { start: 5, end: 6 }]
  expect layout.runs[2].is_empty()
}

test "each of a panel's pixels gets its own color, and the rest are kept" (
  owners: List<FewOwners>,
) {
  panel = each(0..3)
  layout = Layout.new(owners.map(owner => i32(owner)), 3)
  var pixels = List<Color>.filled(owners.size, 0xffffff)
  layout.paint(panel, layout.pixels_of(panel).map(pixel => Color(pixel)), edit pixels)
  for i, owner in owners {
    expect pixels[i] == if owner == panel { i } else { 0xffffff }
  }
}
