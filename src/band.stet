// What a View keeps of a band of rows. One thread records a band, and one redraws it.
import ./block { Block }
import ./filter { Mapping }
import ./footprint { max_reach }
import ./layout { Owner, Strip }
import ./picture { Color, Side }
import ./swatch { Swatch }
import ./texel { lanes }

// A band is recorded in tiles of `lanes` columns, and of this many rows if it has room.
pub const tile_rows = 16

pub fn rows_per_band(width: Side) -> Int { min(tile_rows, layout.max_band_pixels / width) }

// A strip's pixels, in the order that suits the filter. The nth pixel of its runs is lane
// `places[n]`, counting through the blocks.
data Recording { blocks: List<Block>, places: List<u16> }

pub type Band { pub readonly strips: List<Strip>, recordings: List<Recording> }
  where strips.size == recordings.size

// `owners` has the band's pixels row by row. `rows` has them in blocks, tile by tile, so that its
// first blocks are the left end of each row.
pub fn Band.new(owners: [Owner], rows: [Block], width: Side) -> Band {
  strips = layout.strips_of(owners)
  Band { strips, recordings: strips.map(strip => record(strip, rows, width, owners.size / width)) }
}

// A block takes as many samples as its steepest pixel needs, so pixels are sorted by that. Then
// they go tile by tile, since neighbors share the texels that are in the cache.
fn record(strip: Strip, rows: [Block], width: Side, height: Int) -> Recording {
  tiles = width.ceil_div(lanes)
  var sources = List<u32>(), keys = List<u16>(), starts = List.filled(max_reach * tiles + 1, 0)
  for run in strip.runs {
    for pixel in run.start..run.end {
      (x, y) = (Int(pixel) % width, Int(pixel) / width)
      (row, lane) = (x / lanes * height + y, x % lanes)
      key = rows[row].steepness(lane) * tiles + x / lanes
      sources.push(u32(row * lanes + lane))
      keys.push(u16(key))
      starts[key + 1] += 1
    }
  }

  for key in 1..starts.size { starts[key] += starts[key - 1] }
  var blocks = List.filled(sources.size.ceil_div(lanes), Block {})
  places = List.filled_by(sources.size, n => {
    place = starts[keys[n]]
    starts[keys[n]] += 1
    blocks[place / lanes].copy_lane(place % lanes, rows[sources[n] / lanes], sources[n] % lanes)
    u16(place)
  })

  Recording { blocks, places }
}

pub fn Band.panel_at(self, pixel: Int) -> Size? {
  Size.of(try @strips.first_where(strip => strip.has(pixel))?.panel)
}

pub fn Band.dress(self, panel: Size, cloth: Swatch, mapping: Mapping, edit pixels: [Color]) {
  at = @strips.partition_point(strip => strip.panel < panel)
  if @strips.get(at)?.panel != panel { return }
  Recording { blocks, places } = @recordings[at]
  @strips[at].paint(places, filter.colors(blocks, cloth, mapping), edit pixels)
}
