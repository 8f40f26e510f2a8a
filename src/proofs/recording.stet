// Terms and lemmas for the proof that a recording loses no pixel and mixes none up.
part of recording

// The position in the strip that follows a piece's last pixel.
spec fn Piece.after(self) -> Int { @first + @end - @start }

spec fn size_of(pieces: [Piece]) -> Int { pieces.sum(piece => piece.end - piece.start) }

// Whether the pieces hold just the first `count` of a strip's pixels, and say where each is.
spec fn are_cut_from(pieces: [Piece], pixels: [Int], count: Int, width: Side, height: Int) -> Bool {
  size_of(pieces) == count
    and (every piece in pieces { piece.is_cut_from(pixels, width, height) })
    and every n in 0..count {
      any piece in pieces { piece.first <= n < piece.after() }
    }
}

spec fn Piece.is_cut_from(self, pixels: [Int], width: Side, height: Int) -> Bool {
  @start < @end <= lanes
    and @row < width.ceil_div(lanes) * height
    and @after() <= pixels.size
    and every k in @start..@end {
      place_in_rows(pixels[@first + k - @start], width, height) == @row * lanes + k
    }
}

proof fn is_in_tile(y: Int, tile: Int, k: Int, width: Side, height: Int) {
  require 0 <= y and 0 <= tile and 0 <= k < lanes and tile * lanes + k < width
  claim place_in_rows(y * width + tile * lanes + k, width, height)
    == (tile * height + y) * lanes + k
}

spec fn is_packed(piece: Piece, packed: Smooth, wanted: [Lane]) -> Bool {
  piece.after() == piece.first + lanes
    and piece.after() <= wanted.size
    and every k in 0..lanes { identical(packed.lane(k), wanted[piece.first + k]) }
}

// Whether a piece has what's wanted at its positions in the strip.
spec fn Piece.is_part_of(self, wanted: [Lane], rows: [Block]) -> Bool {
  @start < @end <= lanes
    and @row < rows.size
    and @after() <= wanted.size
    and every k in @start..@end { identical(rows[@row].lane(k), wanted[@first + k - @start]) }
}

spec fn are_parts_of(pieces: [Piece], wanted: [Lane], rows: [Block]) -> Bool {
  every piece in pieces { piece.is_part_of(wanted, rows) }
}

// Whether a form has just these pieces, and each has what's wanted of it.
spec fn Form.is_of(self, pieces: [Piece], wanted: [Lane], rows: [Block]) -> Bool {
  size_of(@rough) + lanes * @smooth.size == size_of(pieces)
    and are_parts_of(@rough, wanted, rows)
    and (every one in @smooth { is_packed(one.0, one.1, wanted) })
    and every piece in pieces {
      @rough.has(piece) or any one in @smooth { one.0 == piece }
    }
}

spec fn Draft.is_empty(self) -> Bool {
  @places.size == @wanted.size
    and @smooths.is_empty()
    and every place: Int { not @holders.has(place) }
}

// Whether the nth pixel has a place of its own, with what's wanted there.
spec fn Draft.has(self, n: Int) -> Bool {
  0 <= n < @places.size == @wanted.size
    and is_at(@blocks, @smooths, @places[n], @wanted[n])
    and @holders.get(@places[n]) == n
}

spec fn Draft.has_range(self, first: Int, end: Int) -> Bool {
  every n in first..end { @has(n) }
}

spec fn Draft.has_piece(self, piece: Piece) -> Bool { @has_range(piece.first, piece.after()) }

spec fn Draft.has_all(self, pieces: [Piece]) -> Bool {
  every piece in pieces { @has_piece(piece) }
}

// Whether it still has each pixel that an earlier draft had.
spec fn Draft.keeps_all_of(self, earlier: Draft) -> Bool {
  every n in 0..earlier.places.size {
    if earlier.has(n) { @has(n) }
  }
}

// How many of the lanes from `start` up to `end` take this many samples.
spec fn count_in(steepness: [u8; lanes], start: Int, end: Int, samples: Int) -> Int {
  decreases end - start
  claim result >= 0

  if not (0 <= start < end <= lanes) { return 0 }
  count_in(steepness, start, end - 1, samples) + Int(steepness[end - 1] == samples)
}

// The same for all the lanes of the first `count` pieces.
spec fn count_before(pieces: [Piece], steepness: [[u8; lanes]], count: Int, samples: Int) -> Int {
  decreases count
  claim result >= 0

  if not (0 < count <= min(pieces.size, steepness.size)) { return 0 }
  Piece { start, end, .. } = pieces[count - 1]
  count_before(pieces, steepness, count - 1, samples)
    + count_in(steepness[count - 1], start, end, samples)
}

// How many pixels of a steepness come before lane k of piece i.
spec fn count_up_to(
  pieces: [Piece],
  steepness: [[u8; lanes]],
  i: Int,
  k: Int,
  samples: Int,
) -> Int {
  before = count_before(pieces, steepness, i, samples)
  if not (0 <= i < min(pieces.size, steepness.size)) { return before }
  before + count_in(steepness[i], pieces[i].start, k, samples)
}

// Whether these count the pixels that come before lane k of piece i.
spec fn are_counts(
  counts: [Int; max_reach],
  pieces: [Piece],
  steepness: [[u8; lanes]],
  i: Int,
  k: Int,
) -> Bool {
  every s in 0..max_reach { counts[s] == count_up_to(pieces, steepness, i, k, s) }
}

// Whether each steepness's next place has moved on from its start by that count.
spec fn are_advanced(
  next: [Int; max_reach + 1],
  starts: [Int; max_reach + 1],
  pieces: [Piece],
  steepness: [[u8; lanes]],
  i: Int,
  k: Int,
) -> Bool {
  every s in 0..max_reach {
    next[s] == starts[s] + count_up_to(pieces, steepness, i, k, s)
  }
}

// Whether the places that the sort has yet to give out are free. Those for pixels of steepness s
// are from `next[s]` up to `starts[s + 1]`.
spec fn Draft.has_room(self, next: [Int; max_reach + 1], starts: [Int; max_reach + 1]) -> Bool {
  every s in 0..max_reach {
    every place in next[s]..starts[s + 1] { not @holders.has(place) }
  }
}

// Whether a place is among those that are left for this steepness, and for no other.
spec fn is_only_in(
  steep: Int,
  place: Int,
  next: [Int; max_reach + 1],
  starts: [Int; max_reach + 1],
) -> Bool {
  every s in 0..max_reach { (next[s] <= place < starts[s + 1]) == (s == steep) }
}

// Fewer pixels of its steepness come before a pixel than there are in all, so it has a place.
proof fn is_counted(pieces: [Piece], steepness: [[u8; lanes]], i: Int, k: Int) {
  require 0 <= i < pieces.size and pieces.size == steepness.size
  require pieces[i].start <= k < pieces[i].end <= lanes
  claim count_up_to(pieces, steepness, i, k, steepness[i][k])
    < count_before(pieces, steepness, pieces.size, steepness[i][k])
}

spec fn are_distinct(places: [u16]) -> Bool {
  every n, place in places {
    every before in 0..n { places[before] != place }
  }
}

// Whether the nth of these pixels has its shines at `places[n]`.
spec fn are_placed(placed: [Shines], places: [u16], pixels: [Int], shines: [Shines]) -> Bool {
  pixels.size <= places.size and every n, pixel in pixels {
    0 <= pixel < shines.size and places[n] < placed.size and placed[places[n]] == shines[pixel]
  }
}
