// Keeps the pixels that one panel has in a band, in the order that suits the filter.
part proofs/recording

import ./block { Block, Lane, lane_at }
import ./finish { Shines }
import ./footprint { max_reach }
import ./layout { Run, pixels_in }
import ./picture { Color, Side }
import ./placement { Mapping }
import ./row { lanes }
import ./sampler
import ./sheen
import ./smooth { Smooth }
import ./swatch { Swatch }

// How many smooth blocks are made whole at a time, so that they stay in the cache.
const batch_blocks = 256

// A strip's pixels, in the order that suits the filter. The nth pixel of its runs is lane
// `places[n]`, counting through `blocks` and then `smooths`. Its shines have the same place in
// a list of their own, so that matte cloth never reads them.
pub data Recording {
  blocks: List<Block>,
  smooths: List<Smooth>,
  places: List<u16>,
  shines: List<Shines>,
}

// Whether the nth pixel has a place, and this is what's stored there.
spec fn Recording.has(self, n: Int, seen: Lane) -> Bool {
  0 <= n < @places.size and is_at(@blocks, @smooths, @places[n], seen)
}

spec fn is_at(blocks: [Block], smooths: [Smooth], place: Int, seen: Lane) -> Bool {
  0 <= place < (blocks.size + smooths.size) * lanes
    and identical(stored_at(blocks, smooths, place), seen)
}

spec fn stored_at(blocks: [Block], smooths: [Smooth], place: Int) -> Lane {
  packed = smooths.get(place.floor_div(lanes) - blocks.size) else return lane_at(blocks, place)
  packed.lane(place.floor_mod(lanes))
}

// How many lanes the filter is given.
pub fn Recording.lane_count(self) -> Int { (@blocks.size + @smooths.size) * lanes }

// Whether this has just these pixels, and less than a block to spare.
pub spec fn Recording.is_of(self, pixels: [Int], seen: [Lane]) -> Bool {
  @places.size == pixels.size
    and @lane_count() < pixels.size + lanes
    and every n, pixel in pixels { 0 <= pixel < seen.size and @has(n, seen[pixel]) }
}

// Whether each of these pixels has its own shines at its place.
pub spec fn Recording.shines_as(self, pixels: [Int], shines: [Shines]) -> Bool {
  @shines.size == @lane_count() and are_placed(@shines, @places, pixels, shines)
}

// Which lane of a band's `rows` has a pixel.
spec fn place_in_rows(pixel: Int, width: Side, height: Int) -> Int {
  (x, y) = (pixel % width, pixel / width)
  (x / lanes * height + y) * lanes + x % lanes
}

pub spec fn seen_in(rows: [Block], width: Side, height: Int, pixel: Int) -> Lane {
  lane_at(rows, place_in_rows(pixel, width, height))
}

// Records the pixels in a strip's runs. `rows` and `shines` are the whole band's.
internal fn Recording.new(
  runs: [Run],
  rows: [Block],
  shines: [Shines],
  width: Side,
  height: Size,
) -> Recording {
  proved require rows.size == width.ceil_div(lanes) * height and shines.size == width * height
  proved require every run in runs { run.start < run.end <= width * height }
  proved require width * height <= layout.max_band_pixels
    and pixels_in(runs).size <= layout.max_band_pixels
  claim never panics
  claim result.places.size == pixels_in(runs).size
  claim every n, pixel in pixels_in(runs) { result.has(n, seen_in(rows, width, height, pixel)) }
  claim result.lane_count() < pixels_in(runs).size + lanes
  claim are_distinct(result.places) and result.shines_as(pixels_in(runs), shines)

  spec wanted = pixels_in(runs).map(pixel => seen_in(rows, width, height, pixel))
  pieces = pieces_of(runs, width, height)
  prove every piece in pieces { piece.is_part_of(wanted, rows) }
  var draft = Draft.new(pieces.sum(piece => piece.end - piece.start), proof_only(wanted))
  form = best_form(pieces, rows, proof_only(wanted))
  draft.sort_into_blocks(form.rough, rows)
  draft.add_smooths(form.smooth)

  prove draft.has_all(pieces)
  prove draft.has_range(0, wanted.size)
  Draft { blocks, smooths, places, .. } = take draft
  placed = placed_shines(runs, shines, places, (blocks.size + smooths.size) * lanes)
  Recording { blocks, smooths, places, shines: placed }
}

// Returns a color for each place.
internal fn Recording.colors(self, cloth: Swatch, mapping: Mapping) -> List<Color> {
  proved require @shines.size == @lane_count()
  claim never panics except [sampler.Tap.add_light]
  claim result.size == @lane_count()
  claim every place, color in result {
    sheen.gives(cloth, mapping, stored_at(@blocks, @smooths, place), @shines[place], color)
  }

  var colors = sheen.colors_for(@blocks, @shines[..@blocks.size * lanes], cloth, mapping)
  colors.reserve_exact(@smooths.size * lanes)
  for number in 0..@smooths.size.ceil_div(batch_blocks) {
    invariant colors.size == (@blocks.size + min(number * batch_blocks, @smooths.size)) * lanes

    batch = smooth.blocks_of(@smooths.chunk_up_to(number, batch_blocks))
    prove every place in 0..batch.size * lanes {
      identical(lane_at(batch, place), stored_at(@blocks, @smooths, colors.size + place))
    }

    shines = @shines[colors.size..][..batch.size * lanes]
    colors.extend(sheen.colors_for(batch, shines, cloth, mapping))
  }

  colors
}

// The part of a run that's in one of `rows`. Its first pixel is the strip's `first`.
data Piece { row: Size, start: Size, end: Size, first: Size }

fn pieces_of(runs: [Run], width: Side, height: Size) -> List<Piece> {
  proved require every run in runs { run.start < run.end <= width * height }
  proved require width * height <= layout.max_band_pixels
    and pixels_in(runs).size <= layout.max_band_pixels
  claim never panics
  claim are_cut_from(result, pixels_in(runs), pixels_in(runs).size, width, height)

  spec pixels = pixels_in(runs)
  var pieces = List<Piece>(), first: Size = 0
  for at, run in runs {
    invariant first == pixels_in(runs[..at]).size
    invariant are_cut_from(pieces, pixels, first, width, height)

    spec offset = first - run.start
    proof layout.earlier_runs_come_first(runs, at + 1)
    prove pixels_in(runs[..at + 1]) == pixels_in(runs[..at]) + range_list(run.start, run.end)
    prove offset + run.end <= pixels.size
    prove every n in offset + run.start..offset + run.end { pixels[n] == n - offset }
    for y in run.start / width..Int(run.end).ceil_div(width) {
      invariant first == offset + min(max(y * width, run.start), run.end)

      (left, right) = (max(run.start - y * width, 0), min(run.end - y * width, width))
      for tile in left / lanes..right.ceil_div(lanes) {
        invariant first == offset + y * width + min(max(tile * lanes, left), right)
        invariant are_cut_from(pieces, pixels, first, width, height)

        (start, end) = (max(left - tile * lanes, 0), min(right - tile * lanes, lanes))
        prove 0 <= y < height and 0 <= tile < width.ceil_div(lanes)
        prove every k in start..end {
          place_in_rows(pixels[first + k - start], width, height) == (tile * height + y) * lanes + k
        } by {
          is_in_tile(y, tile, k, width, height)
        }

        pieces.push(Piece { row: tile * height + y, start, end, first })
        first += end - start
      }
    }
  }

  pieces
}

// Which of a strip's pieces are sorted into blocks, and which are kept packed.
data Form { rough: List<Piece> = [], smooth: List<(Piece, Smooth)> = [] }

fn best_form(pieces: [Piece], rows: [Block], wanted: ProofOnly<List<Lane>>) -> Form {
  proved require are_parts_of(pieces, wanted, rows)
  claim never panics
  claim result.is_of(pieces, wanted, rows)

  var form = Form {}
  for i, piece in pieces {
    invariant form.is_of(pieces[..i], wanted, rows)

    if piece.end - piece.start == lanes and Smooth.of(rows[piece.row]) is some(packed) {
      form.smooth.push((piece, packed))
    } else {
      form.rough.push(piece)
    }
  }

  // Keeping two kinds of block slows the filter a little, which only pays on a flat panel.
  if 4 * form.smooth.size < 3 * pieces.size { Form { rough: copy pieces } } else { form }
}

// A recording whose pixels are still being given their places.
type Draft {
  blocks: List<Block> = [],
  smooths: List<Smooth> = [],
  places: List<u16>,

  // What each of the strip's pixels should have at its place.
  wanted: ProofOnly<List<Lane>>,

  // Which pixel each place was given to. It shows that no two share one.
  holders: ProofOnly<SpecMap<Int, Int>>,
}

fn Draft.new(pixel_count: Size, wanted: ProofOnly<List<Lane>>) -> Draft {
  Draft { places: List.filled(pixel_count, 0), wanted, holders: proof_only(SpecMap<Int, Int>()) }
}

// A block takes as many samples as its steepest pixel needs, so this is a counting sort by
// steepness. Pixels that are as steep go tile by tile, since neighbors share the texels that are in
// the cache.
fn Draft.sort_into_blocks(edit self, pieces: [Piece], rows: [Block]) {
  proved require @is_empty() and are_parts_of(pieces, @wanted, rows)
  proved require size_of(pieces) <= layout.max_band_pixels
  claim never panics
  claim @blocks.size == size_of(pieces).ceil_div(lanes) and @has_all(pieces)

  by_tile = pieces.sorted_by(piece => piece.row)
  prove are_parts_of(by_tile, @wanted, rows) and size_of(by_tile) == size_of(pieces)
  steepness = by_tile.map(piece => rows[piece.row].steepness())
  starts = running_totals(counted(by_tile, steepness))
  var next = copy starts
  @blocks = List.filled(starts[max_reach].ceil_div(lanes), Block {})
  for i, piece in by_tile {
    invariant are_advanced(next, starts, by_tile, steepness, i, 0)
    invariant @has_room(next, starts) and @has_all(by_tile[..i])

    for k in piece.start..piece.end {
      invariant are_advanced(next, starts, by_tile, steepness, i, k)
      invariant @has_room(next, starts) and @has_all(by_tile[..i])
      invariant @has_range(piece.first, piece.first + k - piece.start)

      steep = steepness[i][k]
      prove is_only_in(steep, next[steep], next, starts) by { is_counted(by_tile, steepness, i, k) }
      @put(piece.first + k - piece.start, next[steep], rows[piece.row], k)
      next[steep] += 1
    }
  }
}

// How many of the pieces' pixels have each steepness.
fn counted(pieces: [Piece], steepness: [[u8; lanes]]) -> [Int; max_reach] {
  proved require pieces.size == steepness.size and size_of(pieces) <= layout.max_band_pixels
  proved require every piece in pieces { piece.start < piece.end <= lanes }
  proved require every row in steepness {
    every s in row { s < max_reach }
  }

  claim never panics
  claim result.sum() == size_of(pieces) and are_counts(result, pieces, steepness, pieces.size, 0)

  var counts = [0; max_reach]
  for i, piece in pieces {
    invariant counts.sum() == size_of(pieces[..i]) and are_counts(counts, pieces, steepness, i, 0)

    for k in piece.start..piece.end {
      invariant counts.sum() == size_of(pieces[..i]) + k - piece.start
      invariant are_counts(counts, pieces, steepness, i, k)

      counts[steepness[i][k]] += 1
    }
  }

  counts
}

// Where the pixels of each steepness start, and then where the last of them end.
fn running_totals(counts: [Int; max_reach]) -> [Int; max_reach + 1] {
  proved require (every count in counts { count >= 0 }) and counts.sum() <= layout.max_band_pixels
  claim never panics
  claim result[max_reach] == counts.sum()
  claim every s in 0..max_reach { result[s + 1] == result[s] + counts[s] }
  claim every t in 0..=max_reach {
    every s in 0..=t { 0 <= result[s] <= result[t] }
  }

  var starts = [0; max_reach + 1]
  for s, count in counts { starts[s + 1] = starts[s] + count }
  starts
}

// Gives the strip's nth pixel, which is lane k of `from`, a place in the blocks.
inline fn Draft.put(edit self, n: Int, place: Int, from: Block, k: Int) {
  proved require 0 <= n < @places.size == @wanted.size and 0 <= k < lanes
  proved require 0 <= place < min(@blocks.size * lanes, layout.max_band_pixels)
  proved require not @holders.has(place) and identical(from.lane(k), @wanted[n])
  claim @has(n) and @keeps_all_of(old self)

  @blocks[place / lanes].copy_lane(place % lanes, from, k)
  @places[n] = u16(place)
  @holders = proof_only(@holders.with_entry(place, n))
}

// Puts the smooth pieces after the blocks, tile by tile.
fn Draft.add_smooths(edit self, smooth: [(Piece, Smooth)]) {
  proved require @places.size == @wanted.size and @smooths.is_empty()
  proved require every one in smooth { is_packed(one.0, one.1, @wanted) }
  proved require (@blocks.size + smooth.size) * lanes <= layout.max_band_pixels
  claim never panics
  claim @smooths.size == smooth.size and @keeps_all_of(old self)
  claim every one in smooth { @has_piece(one.0) }

  // This sorts their numbers, since they're large to move.
  order = List.filled_by(smooth.size, i => i).sorted_by(i => smooth[i].0.row)
  prove every i in 0..smooth.size { order.has(i) }
  @smooths.reserve_exact(smooth.size)
  for at, i in order {
    invariant @smooths.size == at and @keeps_all_of(old self)
    invariant every done in order[..at] { @has_piece(smooth[done].0) }

    @add_smooth(smooth[i].0, smooth[i].1)
  }
}

inline fn Draft.add_smooth(edit self, piece: Piece, packed: Smooth) {
  proved require @places.size == @wanted.size and is_packed(piece, packed, @wanted)
  proved require (@blocks.size + @smooths.size + 1) * lanes <= layout.max_band_pixels
  claim @has_piece(piece) and @keeps_all_of(old self)

  first_place = (@blocks.size + @smooths.size) * lanes
  @smooths.push(packed)
  for k in 0..lanes {
    invariant @has_range(piece.first, piece.first + k) and @keeps_all_of(old self)
    invariant every n in 0..@places.size {
      if (old self).has(n) or piece.first <= n < piece.first + k { @places[n] < first_place + k }
    }

    @places[piece.first + k] = u16(first_place + k)
    @holders = proof_only(@holders.with_entry(first_place + k, piece.first + k))
  }
}

// Puts the shines of a strip's pixels at their places.
fn placed_shines(runs: [Run], shines: [Shines], places: [u16], lane_count: Size) -> List<Shines> {
  proved require every run in runs { run.start < run.end <= shines.size }
  proved require places.size == pixels_in(runs).size and are_distinct(places)
  proved require every place in places { place < lane_count }
  claim never panics
  claim result.size == lane_count and are_placed(result, places, pixels_in(runs), shines)

  var placed = List<Shines>.filled(lane_count, 0), used: Size = 0
  for at, run in runs {
    invariant used == pixels_in(runs[..at]).size
    invariant are_placed(placed, places, pixels_in(runs[..at]), shines)

    proof layout.earlier_runs_come_first(runs, at + 1)
    prove pixels_in(runs[..at + 1]) == pixels_in(runs[..at]) + range_list(run.start, run.end)
    for i, own in shines[run.start..run.end] {
      invariant every done in 0..i { placed[places[used + done]] == shines[run.start + done] }

      placed[places[used + i]] = own
    }

    used += run.end - run.start
  }

  placed
}
