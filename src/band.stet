// What a View keeps of a band of rows. One thread records a band, and one redraws it.
import ./block { Block }
import ./filter { Mapping }
import ./footprint { max_reach }
import ./layout { Layout, Owner, Run }
import ./picture { Color, Side }
import ./smooth { Smooth }
import ./swatch { Swatch }
import ./texel { lanes }

// A band is recorded in tiles of `lanes` columns, and of this many rows if it has room.
pub const tile_rows = 16

pub fn rows_per_band(width: Side) -> Int { min(tile_rows, layout.max_band_pixels / width) }

// How many smooth blocks are made whole at a time, so that they stay in the cache.
const batch_blocks = 256

// A strip's pixels, in the order that suits the filter. The nth pixel of its runs is lane
// `places[n]`, counting through `blocks` and then `smooths`.
data Recording { blocks: List<Block>, smooths: List<Smooth>, places: List<u16> }

pub type Band { pub readonly layout: Layout, recordings: Map<Owner, Recording> }

// `owners` has the band's pixels row by row. `rows` has them in blocks, tile by tile, so that its
// first blocks are the left end of each row.
pub fn Band.new(owners: [Owner], rows: [Block], width: Side) -> Band {
  drawn = Layout.new(owners)
  var recordings = Map<Owner, Recording>()
  for panel, strip in drawn.strips {
    if panel == layout.nobody { continue }
    recordings[panel] = record(strip.map(n => drawn.runs[n]), rows, width, owners.size / width)
  }

  Band { layout: drawn, recordings }
}

// The part of a run that's in one of `rows`. Its first pixel is the strip's `first`.
data Piece { row: Size, start: Size, end: Size, first: Size }

fn pieces_of(runs: [Run], width: Side, height: Size) -> List<Piece> {
  var pieces = List<Piece>(), first: Size = 0
  for run in runs {
    for y in run.start / width..Int(run.end).ceil_div(width) {
      (left, right) = (max(run.start - y * width, 0), min(run.end - y * width, width))
      for tile in left / lanes..right.ceil_div(lanes) {
        (start, end) = (max(left - tile * lanes, 0), min(right - tile * lanes, lanes))
        pieces.push(Piece { row: tile * height + y, start, end, first })
        first += end - start
      }
    }
  }

  pieces
}

// A block takes as many samples as its steepest pixel needs, so pixels are sorted by that. Then
// they go tile by tile, since neighbors share the texels that are in the cache.
fn record(runs: [Run], rows: [Block], width: Side, height: Size) -> Recording {
  pieces = pieces_of(runs, width, height)
  var places = List<u16>.filled(pieces.sum(piece => piece.end - piece.start), 0)
  var rough = List<Piece>(), smooths = List<(Piece, Smooth)>()
  for piece in pieces {
    if piece.end - piece.start == lanes and Smooth.of(rows[piece.row]) is some(packed) {
      smooths.push((piece, packed))
    } else {
      rough.push(piece)
    }
  }

  // Keeping two kinds of block slows the filter a little, which only pays on a flat panel.
  if 4 * smooths.size < 3 * pieces.size {
    return Recording { blocks: sorted_blocks(pieces, rows, edit places), smooths: [], places }
  }

  blocks = sorted_blocks(rough, rows, edit places)
  order = List.filled_by(smooths.size, i => i).sorted_by(i => smooths[i].0.row)
  for at, i in order {
    for k, edit place in places[smooths[i].0.first..][..lanes] {
      place = u16((blocks.size + at) * lanes + k)
    }
  }

  Recording { blocks, smooths: order.map(i => smooths[i].1), places }
}

// Sorts the pieces' pixels into blocks, and notes where each went.
fn sorted_blocks(pieces: [Piece], rows: [Block], edit places: [u16]) -> List<Block> {
  by_tile = pieces.sorted_by(piece => piece.row)
  steepness = by_tile.map(piece => rows[piece.row].steepness())
  var next = [0; max_reach + 1]
  for i, piece in by_tile {
    for k in piece.start..piece.end { next[steepness[i][k] + 1] += 1 }
  }

  for samples in 1..next.size { next[samples] += next[samples - 1] }
  var blocks = List.filled(next[max_reach].ceil_div(lanes), Block {})
  for i, piece in by_tile {
    for k in piece.start..piece.end {
      place = next[steepness[i][k]]
      next[steepness[i][k]] += 1
      blocks[place / lanes].copy_lane(place % lanes, rows[piece.row], k)
      places[piece.first + k - piece.start] = u16(place)
    }
  }

  blocks
}

pub fn Band.dress(self, panel: Size, cloth: Swatch, mapping: Mapping, edit pixels: [Color]) {
  claim every i in 0..pixels.size {
    if @layout.owner_at(i) != panel { pixels[i] == (old pixels)[i] }
  }

  Recording { blocks, smooths, places } = @recordings.get(i32(panel)) else return
  var colors = filter.colors(blocks, cloth, mapping)
  colors.reserve_exact(smooths.size * lanes)
  for batch in smooths.chunks(batch_blocks) {
    colors.extend(filter.colors(smooth.blocks_of(batch), cloth, mapping))
  }

  @layout.paint(i32(panel), places, colors, edit pixels)
}
