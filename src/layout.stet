// Which panel owns each pixel of a band of rows, as runs. All painting goes through here.
import cpu/simd
import cpu/simd512
import ./picture { Color }
import ./texel { lanes }

// A panel's position in the model, or `nobody` for the background.
pub type Owner = i32

pub const nobody: Owner = -1

// A band has at most this many pixels, so that a u16 can name each of them.
pub const max_band_pixels = 65_536

// The pixels from `start` up to `end`. A run can carry on from one row to the next.
pub data Run { start: u32, end: u32 }

// One panel's pixels in a band, in order.
pub data Strip { panel: Owner, runs: List<Run> }

spec fn is_in(runs: [Run], pixel: Int) -> Bool {
  any run in runs { run.start <= pixel < run.end }
}

// Whether the runs hold just those of the first `count` pixels that belong to the panel.
spec fn lists_exactly(runs: [Run], owners: [Owner], panel: Int, count: Int) -> Bool {
  (every run in runs {
    run.start <= run.end <= count and every i in run.start..run.end { owners.get(i) == panel }
  })
    and every i in 0..count {
      if owners.get(i) == panel { is_in(runs, i) }
    }
}

// Returns a strip for each panel that owns a pixel, in the panels' order.
pub fn strips_of(owners: [Owner]) -> List<Strip> {
  require owners.size <= max_band_pixels

  // A panel's runs hold its own pixels, all of them, and no others.
  tested claim every strip in result { lists_exactly(strip.runs, owners, strip.panel, owners.size) }
  tested claim every owner in owners {
    owner == nobody or any strip in result { strip.panel == owner }
  }

  var strips = List<Strip>(), start: Size = 0
  while start < owners.size {
    panel = owners[start]
    var end = start + 1
    while end < owners.size and owners[end] == panel { end += 1 }
    if panel != nobody {
      at = strips.partition_point(strip => strip.panel < panel)
      if strips.get(at)?.panel != panel { strips.insert(at, Strip { panel, runs: [] }) }
      strips[at].runs.push(Run { start: u32(start), end: u32(end) })
    }

    start = end
  }

  strips
}

pub fn Strip.has(self, pixel: Int) -> Bool {
  @runs.get(@runs.partition_point(run => run.end <= pixel)) is some(run) and run.start <= pixel
}

// Gives the strip's pixels their colors. The nth pixel's is `colors[places[n]]`.
pub simd fn Strip.paint(self, places: [u16], colors: [Color], edit pixels: [Color]) {
  tested claim every i in 0..pixels.size {
    if is_in(@runs, i) { colors.has(pixels[i]) } else { pixels[i] == (old pixels)[i] }
  }

  simd.enable_gathers()
  simd512.enable()
  var used: Size = 0
  for run in @runs {
    size = run.end - run.start
    pick(places[used..used + size], colors, edit pixels[run.start..run.end])
    used += size
  }
}

inline fn pick(places: [u16], colors: [Color], edit pixels: [Color]) {
  require places.size == pixels.size

  if pixels.size < lanes {
    for i, place in places { pixels[i] = colors[place] }
    return
  }

  // The last step overlaps the one before it.
  for step in 0..pixels.size.ceil_div(lanes) {
    at = min(step * lanes, pixels.size - lanes)
    var wanted = [u32(0); lanes], row = [Color(0); lanes]
    for k in 0..lanes { wanted[k] = places[at + k] }
    for k in 0..lanes { row[k] = colors[wanted[k]] }
    for k in 0..lanes { pixels[at + k] = row[k] }
  }
}
