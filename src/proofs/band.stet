// Terms and lemmas for the proof that a band's recordings lose no pixel and mix none up.
part of band

// The position in the strip that follows a piece's last pixel.
spec fn Piece.after(self) -> Int { @first + @end - @start }

spec fn size_of(pieces: [Piece]) -> Int { pieces.sum(piece => piece.end - piece.start) }

// Whether the pieces hold just the first `count` of a strip's pixels, and say where each is.
spec fn are_cut_from(pieces: [Piece], pixels: [Int], count: Int, width: Side, height: Int) -> Bool {
  size_of(pieces) == count
    and (every piece in pieces { piece.is_cut_from(pixels, width, height) })
    and every n in 0..count {
      any piece in pieces { piece.first <= n < piece.after() }
    }
}

spec fn Piece.is_cut_from(self, pixels: [Int], width: Side, height: Int) -> Bool {
  @start < @end <= lanes
    and @row < width.ceil_div(lanes) * height
    and @after() <= pixels.size
    and every k in @start..@end {
      place_in_rows(pixels[@first + k - @start], width, height) == @row * lanes + k
    }
}

proof fn is_in_tile(y: Int, tile: Int, k: Int, width: Side, height: Int) {
  require 0 <= y and 0 <= tile and 0 <= k < lanes and tile * lanes + k < width
  claim place_in_rows(y * width + tile * lanes + k, width, height)
    == (tile * height + y) * lanes + k
}

spec fn is_packed(piece: Piece, packed: Smooth, wanted: [Lane]) -> Bool {
  piece.after() == piece.first + lanes
    and piece.after() <= wanted.size
    and every k in 0..lanes { identical(packed.lane(k), wanted[piece.first + k]) }
}

// Whether a piece has what's wanted at its positions in the strip.
spec fn Piece.is_part_of(self, wanted: [Lane], rows: [Block]) -> Bool {
  @start < @end <= lanes
    and @row < rows.size
    and @after() <= wanted.size
    and every k in @start..@end { identical(rows[@row].lane(k), wanted[@first + k - @start]) }
}

spec fn has_lane(blocks: [Block], place: Int, wanted: Lane) -> Bool {
  0 <= place < blocks.size * lanes and identical(lane_at(blocks, place), wanted)
}

// How many of the lanes from `start` up to `end` take this many samples.
spec fn count_in(steepness: [u8; lanes], start: Int, end: Int, samples: Int) -> Int {
  decreases end - start
  claim result >= 0

  if not (0 <= start < end <= lanes) { return 0 }
  count_in(steepness, start, end - 1, samples) + Int(steepness[end - 1] == samples)
}

// The same for all the lanes of the first `count` pieces.
spec fn count_before(pieces: [Piece], steepness: [[u8; lanes]], count: Int, samples: Int) -> Int {
  decreases count
  claim result >= 0

  if not (0 < count <= min(pieces.size, steepness.size)) { return 0 }
  Piece { start, end, .. } = pieces[count - 1]
  count_before(pieces, steepness, count - 1, samples)
    + count_in(steepness[count - 1], start, end, samples)
}

// Whether the sort will never give out this place again. Those that are still free for pixels of
// steepness s are from `next[s]` up to `starts[s + 1]`.
spec fn is_taken(place: Int, next: [Int; max_reach + 1], starts: [Int; max_reach + 1]) -> Bool {
  every s in 0..max_reach { not (next[s] <= place < starts[s + 1]) }
}

// Fewer pixels of its steepness come before a pixel than there are in all, so it has a place.
proof fn is_counted(pieces: [Piece], steepness: [[u8; lanes]], i: Int, k: Int) {
  require 0 <= i < pieces.size and pieces.size == steepness.size
  require pieces[i].start <= k < pieces[i].end <= lanes
  claim count_before(pieces, steepness, i, steepness[i][k])
      + count_in(steepness[i], pieces[i].start, k, steepness[i][k])
    < count_before(pieces, steepness, pieces.size, steepness[i][k])
}

// Which of a strip's pixels each place was given to. It shows that no two share one.
type Holders = ProofOnly<SpecMap<Int, Int>>

// The same, with smooth blocks after the others. `firsts` has the first pixel of each of those.
spec fn holder_of(
  place: Int,
  block_count: Int,
  holders: SpecMap<Int, Int>,
  firsts: [Size],
) -> Int? {
  first = firsts.get(place.floor_div(lanes) - block_count) else return holders.get(place)
  first + place.floor_mod(lanes)
}

spec fn are_distinct(places: [u16]) -> Bool {
  every n, place in places {
    every before in 0..n { places[before] != place }
  }
}

// Whether the nth of these pixels has its shines at `places[n]`.
spec fn are_placed(placed: [Shines], places: [u16], pixels: [Int], shines: [Shines]) -> Bool {
  pixels.size <= places.size and every n, pixel in pixels {
    0 <= pixel < shines.size and places[n] < placed.size and placed[places[n]] == shines[pixel]
  }
}
