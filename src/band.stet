// What a View keeps of a band of rows. One thread records a band, and one redraws it.
part proofs/band

import ./block { Block, Lane, is_full, lane_at }
import ./filter
import ./finish { Shines }
import ./footprint { max_reach }
import ./layout { Layout, Owner, Run, pixels_in }
import ./picture { Color, Side }
import ./placement { Mapping }
import ./plain
import ./row { lanes, tile_rows }
import ./sampler
import ./sheen
import ./smooth { Smooth }
import ./swatch { Swatch }

pub fn rows_per_band(width: Side) -> Int { min(tile_rows, layout.max_band_pixels / width) }

// How many smooth blocks are made whole at a time, so that they stay in the cache.
const batch_blocks = 256

// A strip's pixels, in the order that suits the filter. The nth pixel of its runs is lane
// `places[n]`, counting through `blocks` and then `smooths`. Its shines have the same place in
// a list of their own, so that matte cloth never reads them.
data Recording {
  blocks: List<Block>,
  smooths: List<Smooth>,
  places: List<u16>,
  shines: List<Shines> = [],
}

// Whether the nth pixel has a place, and this is what's stored there.
spec fn Recording.has(self, n: Int, seen: Lane) -> Bool {
  0 <= n < @places.size and is_at(@blocks, @smooths, @places[n], seen)
}

spec fn is_at(blocks: [Block], smooths: [Smooth], place: Int, seen: Lane) -> Bool {
  0 <= place < (blocks.size + smooths.size) * lanes
    and identical(stored_at(blocks, smooths, place), seen)
}

spec fn stored_at(blocks: [Block], smooths: [Smooth], place: Int) -> Lane {
  packed = smooths.get(place.floor_div(lanes) - blocks.size) else return lane_at(blocks, place)
  packed.lane(place.floor_mod(lanes))
}

// How many lanes the filter is given.
fn Recording.lane_count(self) -> Int { (@blocks.size + @smooths.size) * lanes }

pub type Band {
  pub readonly layout: Layout,
  recordings: Map<Owner, Recording>,

  // Each pixel's footprint and shade, and its shines, row by row.
  pub readonly seen: ProofOnly<List<Lane>>,
  pub readonly shines: ProofOnly<List<Shines>>,
}
  claim @shines.size == @seen.size
  claim every run in @layout.runs { run.end <= @seen.size }

  // Each panel that's in the band has a recording, with each of its pixels' own footprint,
  // shade and shines.
  claim every panel, _ in @layout.strips { panel == layout.nobody or @recordings.has(panel) }
  claim every panel, recording in @recordings { recording.is_of(@layout.pixels_of(panel), @seen) }
  claim every panel, recording in @recordings {
    recording.shines_as(@layout.pixels_of(panel), @shines)
  }

pub spec fn Band.shows(self, panel: Int) -> Bool {
  0 <= panel <= Owner.max_value() and @layout.strips.has(i32(panel))
}

spec fn Band.pixel_count(self, panel: Int) -> Int {
  if @shows(panel) { @layout.pixels_of(i32(panel)).size } else { 0 }
}

// Whether every pixel that shows a panel is in full light.
pub spec fn Band.is_in_full_light(self) -> Bool {
  every pixel, it in @seen {
    @layout.owner_at(pixel) == layout.nobody or is_full(it.shade)
  }
}

// Whether this has just these pixels, and less than a block to spare.
spec fn Recording.is_of(self, pixels: [Int], seen: [Lane]) -> Bool {
  @places.size == pixels.size
    and @lane_count() < pixels.size + lanes
    and every n, pixel in pixels { 0 <= pixel < seen.size and @has(n, seen[pixel]) }
}

// Whether each of these pixels has its own shines at its place.
spec fn Recording.shines_as(self, pixels: [Int], shines: [Shines]) -> Bool {
  @shines.size == @lane_count() and are_placed(@shines, @places, pixels, shines)
}

// `owners` and `shines` have the band's pixels row by row. `rows` has them in blocks, tile by tile,
// so that its first blocks are the left end of each row.
internal fn Band.new(owners: [Owner], rows: [Block], shines: [Shines], width: Side) -> Band {
  proved require owners.size % width == 0
    and rows.size == width.ceil_div(lanes) * (owners.size / width)
  proved require shines.size == owners.size <= layout.max_band_pixels
  claim never panics
  claim result.seen.size == owners.size and result.shines == shines
  claim every panel, _ in result.layout.strips { owners.has(panel) }
  claim every pixel, owner in owners {
    result.layout.owner_at(pixel) == owner
      and identical(result.seen[pixel], seen_in(rows, width, owners.size / width, pixel))
  }

  spec seen =
    range_list(0, owners.size).map(pixel => seen_in(rows, width, owners.size / width, pixel))
  drawn = Layout.new(owners)
  var recordings = Map<Owner, Recording>()
  for panel, strip in drawn.strips {
    invariant every done, _ in drawn.strips {
      done == layout.nobody or _rest.has(done) or recordings.has(done)
    }

    invariant every done, recording in recordings { recording.is_of(drawn.pixels_of(done), seen) }
    invariant every done, recording in recordings {
      recording.shines_as(drawn.pixels_of(done), shines)
    }

    if panel == layout.nobody { continue }
    prove every n in strip { n < drawn.runs.size }
    runs = strip.map(n => drawn.runs[n])
    prove runs == drawn.runs_in_strip(panel)
    proof layout.pixels_are_in_runs(runs)
    proof layout.strip_is_exact(drawn, panel)
    proof layout.rising_pixels_fit(pixels_in(runs), owners.size)
    var recording = record(runs, rows, width, owners.size / width)
    recording.shines = placed_shines(runs, shines, recording.places, recording.lane_count())
    recordings[panel] = recording
  }

  Band { layout: drawn, recordings, seen: proof_only(seen), shines: proof_only(shines) }
}

// Puts the shines of a strip's pixels at their places.
fn placed_shines(runs: [Run], shines: [Shines], places: [u16], lane_count: Size) -> List<Shines> {
  proved require every run in runs { run.start < run.end <= shines.size }
  proved require places.size == pixels_in(runs).size and are_distinct(places)
  proved require every place in places { place < lane_count }
  claim never panics
  claim result.size == lane_count and are_placed(result, places, pixels_in(runs), shines)

  var placed = List<Shines>.filled(lane_count, 0), used: Size = 0
  for at, run in runs {
    invariant used == pixels_in(runs[..at]).size
    invariant are_placed(placed, places, pixels_in(runs[..at]), shines)

    proof layout.earlier_runs_come_first(runs, at + 1)
    prove pixels_in(runs[..at + 1]) == pixels_in(runs[..at]) + range_list(run.start, run.end)
    for i, own in shines[run.start..run.end] {
      invariant every done in 0..i { placed[places[used + done]] == shines[run.start + done] }

      placed[places[used + i]] = own
    }

    used += run.end - run.start
  }

  placed
}

// Which lane of a band's `rows` has a pixel.
pub spec fn place_in_rows(pixel: Int, width: Side, height: Int) -> Int {
  (x, y) = (pixel % width, pixel / width)
  (x / lanes * height + y) * lanes + x % lanes
}

pub spec fn seen_in(rows: [Block], width: Side, height: Int, pixel: Int) -> Lane {
  lane_at(rows, place_in_rows(pixel, width, height))
}

// The part of a run that's in one of `rows`. Its first pixel is the strip's `first`.
data Piece { row: Size, start: Size, end: Size, first: Size }

fn pieces_of(runs: [Run], width: Side, height: Size) -> List<Piece> {
  proved require every run in runs { run.start < run.end <= width * height }
  proved require width * height <= layout.max_band_pixels
    and pixels_in(runs).size <= layout.max_band_pixels
  claim never panics
  claim are_cut_from(result, pixels_in(runs), pixels_in(runs).size, width, height)

  spec pixels = pixels_in(runs)
  var pieces = List<Piece>(), first: Size = 0
  for at, run in runs {
    invariant first == pixels_in(runs[..at]).size
    invariant are_cut_from(pieces, pixels, first, width, height)

    spec offset = first - run.start
    proof layout.earlier_runs_come_first(runs, at + 1)
    prove pixels_in(runs[..at + 1]) == pixels_in(runs[..at]) + range_list(run.start, run.end)
    prove offset + run.end <= pixels.size
    prove every n in offset + run.start..offset + run.end { pixels[n] == n - offset }
    for y in run.start / width..Int(run.end).ceil_div(width) {
      invariant first == offset + min(max(y * width, run.start), run.end)

      (left, right) = (max(run.start - y * width, 0), min(run.end - y * width, width))
      for tile in left / lanes..right.ceil_div(lanes) {
        invariant first == offset + y * width + min(max(tile * lanes, left), right)
        invariant are_cut_from(pieces, pixels, first, width, height)

        (start, end) = (max(left - tile * lanes, 0), min(right - tile * lanes, lanes))
        prove 0 <= y < height and 0 <= tile < width.ceil_div(lanes)
        prove every k in start..end {
          place_in_rows(pixels[first + k - start], width, height) == (tile * height + y) * lanes + k
        } by {
          is_in_tile(y, tile, k, width, height)
        }

        pieces.push(Piece { row: tile * height + y, start, end, first })
        first += end - start
      }
    }
  }

  pieces
}

// A block takes as many samples as its steepest pixel needs, so pixels are sorted by that. Then
// they go tile by tile, since neighbors share the texels that are in the cache.
fn record(runs: [Run], rows: [Block], width: Side, height: Size) -> Recording {
  proved require rows.size == width.ceil_div(lanes) * height
  proved require every run in runs { run.start < run.end <= width * height }
  proved require width * height <= layout.max_band_pixels
    and pixels_in(runs).size <= layout.max_band_pixels
  claim never panics
  claim result.places.size == pixels_in(runs).size
  claim every n, pixel in pixels_in(runs) { result.has(n, seen_in(rows, width, height, pixel)) }
  claim result.lane_count() < pixels_in(runs).size + lanes
  claim are_distinct(result.places)

  pieces = pieces_of(runs, width, height)
  spec wanted = pixels_in(runs).map(pixel => seen_in(rows, width, height, pixel))
  prove every piece in pieces { piece.is_part_of(wanted, rows) }
  var places = List<u16>.filled(pieces.sum(piece => piece.end - piece.start), 0)
  var rough = List<Piece>(), smooths = List<(Piece, Smooth)>()
  for i, piece in pieces {
    invariant size_of(rough) + lanes * smooths.size == size_of(pieces[..i])
    invariant every one in rough { one.is_part_of(wanted, rows) }
    invariant every one in smooths { is_packed(one.0, one.1, wanted) }
    invariant every done in pieces[..i] {
      rough.has(done) or any one in smooths { one.0 == done }
    }

    if piece.end - piece.start == lanes and Smooth.of(rows[piece.row]) is some(packed) {
      smooths.push((piece, packed))
    } else {
      rough.push(piece)
    }
  }

  var holders: Holders = proof_only(SpecMap<Int, Int>())

  // Keeping two kinds of block slows the filter a little, which only pays on a flat panel.
  if 4 * smooths.size < 3 * pieces.size {
    all = sorted_blocks(pieces, rows, edit places, proof_only(wanted), edit holders)
    prove every n, place in places { holders.get(place) == n }
    return Recording { blocks: all, smooths: [], places }
  }

  blocks = sorted_blocks(rough, rows, edit places, proof_only(wanted), edit holders)
  order = List.filled_by(smooths.size, i => i).sorted_by(i => smooths[i].0.row)
  packs = order.map(i => smooths[i].1)
  spec firsts = order.map(i => smooths[i].0.first)
  prove every i in 0..smooths.size { order.has(i) }
  for at, i in order {
    invariant places.size == wanted.size
    invariant every piece in rough {
      every n in piece.first..piece.after() { is_at(blocks, packs, places[n], wanted[n]) }
    }

    invariant every done in order[..at] {
      every n in smooths[done].0.first..smooths[done].0.after() {
        is_at(blocks, packs, places[n], wanted[n])
      }
    }

    invariant every piece in rough {
      every n in piece.first..piece.after() {
        holder_of(places[n], blocks.size, holders, firsts) == n
      }
    }

    invariant every done in order[..at] {
      every n in smooths[done].0.first..smooths[done].0.after() {
        holder_of(places[n], blocks.size, holders, firsts) == n
      }
    }

    spec earlier = places
    number_lanes(blocks.size + at, edit places[smooths[i].0.first..][..lanes])
    prove every n in 0..places.size {
      if smooths[i].0.first <= n < smooths[i].0.after() {
        is_at(blocks, packs, places[n], wanted[n])
          and holder_of(places[n], blocks.size, holders, firsts) == n
      } else {
        places[n] == earlier[n]
      }
    }
  }

  prove every n, place in places { is_at(blocks, packs, place, wanted[n]) }
  prove every n, place in places { holder_of(place, blocks.size, holders, firsts) == n }
  Recording { blocks, smooths: packs, places }
}

inline fn number_lanes(block_number: Int, edit places: [u16]) {
  claim every k, place in places { place == block_number * lanes + k }

  for k, edit place in places { place = u16(block_number * lanes + k) }
}

// Sorts the pieces' pixels into blocks, and notes where each went.
fn sorted_blocks(
  pieces: [Piece],
  rows: [Block],
  edit places: [u16],
  wanted: ProofOnly<List<Lane>>,
  edit holders: Holders,
) -> List<Block> {
  proved require places.size == wanted.size
    and every piece in pieces { piece.is_part_of(wanted, rows) }
  proved require size_of(pieces) <= layout.max_band_pixels
  claim never panics
  claim result.size == size_of(pieces).ceil_div(lanes)
  claim every piece in pieces {
    every n in piece.first..piece.after() {
      has_lane(result, places[n], wanted[n]) and holders.get(places[n]) == n
    }
  }

  by_tile = pieces.sorted_by(piece => piece.row)
  prove every piece in by_tile { piece.is_part_of(wanted, rows) }
  prove size_of(by_tile) == size_of(pieces)
  steepness = by_tile.map(piece => rows[piece.row].steepness())
  var next = [0; max_reach + 1]
  for i, piece in by_tile {
    invariant next[0] == 0 and next.sum() == size_of(by_tile[..i])
    invariant every s in 0..max_reach { next[s + 1] == count_before(by_tile, steepness, i, s) }

    for k in piece.start..piece.end {
      invariant next[0] == 0 and next.sum() == size_of(by_tile[..i]) + k - piece.start
      invariant every s in 0..max_reach {
        next[s + 1]
          == count_before(by_tile, steepness, i, s) + count_in(steepness[i], piece.start, k, s)
      }

      prove every count in next { count >= 0 }
      prove size_of(by_tile[..i + 1]) <= size_of(by_tile)
      next[steepness[i][k] + 1] += 1
    }
  }

  spec counts = next
  for samples in 1..next.size {
    invariant next[0] == 0 and next[samples - 1] == counts[..samples].sum()
    invariant every s in 1..samples { next[s] == next[s - 1] + counts[s] }
    invariant every s in samples..next.size { next[s] == counts[s] }

    next[samples] += next[samples - 1]
  }

  spec starts = next
  prove starts[max_reach] == size_of(pieces)
  prove every s in 0..max_reach {
    starts[s + 1] == starts[s] + count_before(by_tile, steepness, by_tile.size, s)
  }

  prove every t in 0..=max_reach {
    every s in 0..=t { 0 <= starts[s] <= starts[t] }
  }

  var blocks = List.filled(next[max_reach].ceil_div(lanes), Block {})
  for i, piece in by_tile {
    invariant every s in 0..max_reach {
      next[s] == starts[s] + count_before(by_tile, steepness, i, s)
    }

    invariant every done in by_tile[..i] {
      every n in done.first..done.after() {
        has_lane(blocks, places[n], wanted[n])
          and is_taken(places[n], next, starts)
          and holders.get(places[n]) == n
      }
    }

    for k in piece.start..piece.end {
      invariant every s in 0..max_reach {
        next[s]
          == starts[s]
            + count_before(by_tile, steepness, i, s)
            + count_in(steepness[i], piece.start, k, s)
      }

      invariant every done in by_tile[..i] {
        every n in done.first..done.after() {
          has_lane(blocks, places[n], wanted[n])
            and is_taken(places[n], next, starts)
            and holders.get(places[n]) == n
        }
      }

      invariant every n in piece.first..piece.first + k - piece.start {
        has_lane(blocks, places[n], wanted[n])
          and is_taken(places[n], next, starts)
          and holders.get(places[n]) == n
      }

      place = next[steepness[i][k]]
      prove starts[steepness[i][k]] <= place < starts[steepness[i][k] + 1] by {
        is_counted(by_tile, steepness, i, k)
      }

      next[steepness[i][k]] += 1
      blocks[place / lanes].copy_lane(place % lanes, rows[piece.row], k)
      places[piece.first + k - piece.start] = u16(place)
      holders = proof_only(holders.with_entry(place, piece.first + k - piece.start))
    }
  }

  blocks
}

internal fn Band.dress(self, panel: Size, cloth: Swatch, mapping: Mapping, edit pixels: [Color]) {
  proved require pixels.size == @seen.size and panel <= Owner.max_value()
  claim never panics except [sampler.Tap.add_light]
  claim every i in 0..pixels.size {
    if @layout.owner_at(i) != panel { pixels[i] == (old pixels)[i] }
  }

  // Each of the panel's pixels gets the new cloth's color for its own footprint, shade and shines.
  claim every i in 0..pixels.size {
    if @layout.owner_at(i) == panel { sheen.gives(cloth, mapping, @seen[i], @shines[i], pixels[i]) }
  }

  // It visits no other pixel: it filters this panel's own once, and less than a block of padding.
  claim Recording.colors.calls.size <= 1
  claim before Recording.colors(recording, _, _) {
    recording.lane_count() < @pixel_count(panel) + lanes
  }

  claim never uses filter.colors except [Recording.colors]
  claim never uses plain.colors except [Recording.colors]
  claim never uses sampler.colors except [Recording.colors]
  claim never uses sampler.lights except [Recording.colors]

  proof layout.strip_is_exact(@layout, i32(panel))
  recording = @recordings.get(i32(panel)) else return
  @layout.paint(i32(panel), recording.places, recording.colors(cloth, mapping), edit pixels)
}

// Returns a color for each place.
fn Recording.colors(self, cloth: Swatch, mapping: Mapping) -> List<Color> {
  proved require @shines.size == @lane_count()
  claim never panics except [sampler.Tap.add_light]
  claim result.size == @lane_count()
  claim every place, color in result {
    sheen.gives(cloth, mapping, stored_at(@blocks, @smooths, place), @shines[place], color)
  }

  var colors = sheen.colors_for(@blocks, @shines[..@blocks.size * lanes], cloth, mapping)
  colors.reserve_exact(@smooths.size * lanes)
  for number in 0..@smooths.size.ceil_div(batch_blocks) {
    invariant colors.size == (@blocks.size + min(number * batch_blocks, @smooths.size)) * lanes

    batch = smooth.blocks_of(@smooths.chunk_up_to(number, batch_blocks))
    prove every place in 0..batch.size * lanes {
      identical(lane_at(batch, place), stored_at(@blocks, @smooths, colors.size + place))
    }

    shines = @shines[colors.size..][..batch.size * lanes]
    colors.extend(sheen.colors_for(batch, shines, cloth, mapping))
  }

  colors
}
