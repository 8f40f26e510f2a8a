type FewOwners = Owner where -1 <= it <= 2

test "neighbors of one panel share a run" {
  layout = Layout.new([nobody, 3, 3, 0, nobody, 3])
  expect layout.runs_for(0) == [Run { start: 3, end: 4, owner: 0 }]
  expect layout.runs_for(3)
    == [Run { start: 1, end: 3, owner: 3 }, Run { start: 5, end: 6, owner: 3 }]
  expect not layout.strips.has(2)
}

type RunSize = Int where 1 <= it <= 40

test "each of a panel's pixels gets its own color, and the rest are kept" (
  runs: List<(FewOwners, RunSize)>,
) {
  panel = i32(each(0..3))
  owners = runs.flat_map(((owner, size)) => List.filled(size, i32(owner)))

  // Each pixel's color is its position, and the colors are in reverse order.
  colors = List.filled_by(owners.size, i => Color(i)).filter(i => owners[i] == panel).reversed()
  places = List.filled_by(colors.size, n => u16(colors.size - 1 - n))
  var pixels = List<Color>.filled(owners.size, 0xffffff)
  Layout.new(owners).paint(panel, places, colors, edit pixels)
  for i, owner in owners {
    expect pixels[i] == if owner == panel { i } else { 0xffffff }
  }
}
