type FewOwners = Owner where -1 <= it <= 2

test "neighbors of one panel share a run" {
  expect strips_of([nobody, 3, 3, 0, nobody, 3]) == [
    Strip { panel: 0, runs: [Run { start: 3, end: 4 }] },
    Strip { panel: 3, runs: [Run { start: 1, end: 3 }, Run { start: 5, end: 6 }] },
  ]
}

type RunSize = Int where 1 <= it <= 40

test "each of a panel's pixels gets its own color, and the rest are kept" (
  runs: List<(FewOwners, RunSize)>,
) {
  owners = runs.flat_map(((owner, size)) => List.filled(size, i32(owner)))
  for strip in strips_of(owners) {
    // Each pixel's color is its position, and the colors are in reverse order.
    colors = List.filled_by(owners.size, i => Color(i)).filter(i => strip.has(i)).reversed()
    var pixels = List<Color>.filled(owners.size, 0xffffff)
    strip.paint(List.filled_by(colors.size, n => u16(colors.size - 1 - n)), colors, edit pixels)
    for i, owner in owners {
      expect pixels[i] == if owner == strip.panel { i } else { 0xffffff }
    }
  }
}
