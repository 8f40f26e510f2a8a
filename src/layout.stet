// Which panel owns each pixel of a band of rows, as runs. All painting goes through here.
part proofs/layout

import cpu/simd
import cpu/simd512
import ./picture { Color }
import ./row { lanes }

// A panel's position in the model, or `nobody` for the background.
pub type Owner = i32

pub const nobody: Owner = -1

// A band has at most this many pixels, so that a u16 can name each of them.
pub const max_band_pixels = 65_536

// The pixels from `start` up to `end`. A run can carry on from one row to the next.
pub data Run { start: u32, end: u32, owner: Owner }

// `runs` go through the band in order, and `strips` has the positions there of each owner's.
pub type Layout { pub readonly runs: List<Run>, pub readonly strips: Map<Owner, List<u32>> }
  claim are_in_order(@runs)

  // A panel's strip has its own runs, all of them, and no others.
  claim are_listed(@runs, @strips, @runs.size)

spec fn are_in_order(runs: [Run]) -> Bool {
  every n, run in runs {
    run.start < run.end and every before in 0..n { runs[before].end <= run.start }
  }
}

// Whether the strips list just the first `count` runs, in order, each under its owner.
spec fn are_listed(runs: [Run], strips: Map<Owner, List<u32>>, count: Int) -> Bool {
  (every owner, strip in strips {
    strip.size > 0 and every at, n in strip {
      n < count and runs[n].owner == owner and every before in 0..at { strip[before] < n }
    }
  })
    and every n in 0..count {
      strips.get(runs[n].owner) is some(strip) and strip.any(it => it == n)
    }
}

// The pixels in some runs, one after another.
pub spec fn pixels_in(runs: [Run]) -> [Int] {
  last = runs.last() else return []
  pixels_in(runs[..runs.size - 1]) + range_list(last.start, last.end)
}

pub spec fn Layout.runs_in_strip(self, panel: Owner) -> [Run] {
  strip = @strips.get(panel) else return []
  strip.map(n => @runs[n])
}

// A panel's pixels, in the order of its runs.
pub spec fn Layout.pixels_of(self, panel: Owner) -> [Int] { pixels_in(@runs_in_strip(panel)) }

pub spec fn is_rising(pixels: [Int]) -> Bool {
  every n in 0..pixels.size {
    every before in 0..n { pixels[before] < pixels[n] }
  }
}

// A panel's runs hold each of its pixels once, and no others.
pub proof fn strip_is_exact(drawn: Layout, panel: Owner) {
  require panel != nobody
  claim is_rising(drawn.pixels_of(panel))
  claim every pixel in drawn.pixels_of(panel) { drawn.owner_at(pixel) == panel }
  claim every pixel: Int {
    if drawn.owner_at(pixel) == panel { drawn.pixels_of(panel).has(pixel) }
  }

  runs = drawn.runs_in_strip(panel)
  pixels_rise(runs)
  pixels_are_in_runs(runs)
  prove every at, run in runs {
    every pixel in run.start..run.end { pixels_in(runs).has(pixel) }
  } by {
    run_is_in_pixels(runs, at, pixel)
  }
}

pub fn Layout.new(owners: [Owner]) -> Layout {
  require owners.size <= max_band_pixels
  claim every i, owner in owners { result.owner_at(i) == owner }
  claim every owner, _ in result.strips { owners.has(owner) }
  claim every run in result.runs { run.end <= owners.size }

  runs = runs_of(owners)
  Layout { runs, strips: strips_of(runs) }
}

fn runs_of(owners: [Owner]) -> List<Run> {
  require owners.size <= max_band_pixels
  claim are_in_order(result) and are_true(result, owners, owners.size)

  var runs = List<Run>(), start: Size = 0
  while start < owners.size {
    owner = owners[start]
    var end = start + 1
    while end < owners.size and owners[end] == owner { end += 1 }
    runs.push(Run { start: u32(start), end: u32(end), owner })
    start = end
  }

  runs
}

// Whether the runs hold just the first `count` pixels, each with its owner.
spec fn are_true(runs: [Run], owners: [Owner], count: Int) -> Bool {
  (every run in runs {
    run.end <= count and every i in run.start..run.end { owners.get(i) == run.owner }
  })
    and every i in 0..count {
      any run in runs { run.start <= i < run.end }
    }
}

fn strips_of(runs: [Run]) -> Map<Owner, List<u32>> {
  claim are_listed(runs, result, runs.size)

  var strips = Map<Owner, List<u32>>()
  for n, run in runs {
    invariant are_listed(runs, strips, n)

    strips.get_or_insert(run.owner, []).push(u32(n))
  }

  strips
}

// A panel's runs, in order.
pub fn Layout.runs_for(self, panel: Owner) -> List<Run> {
  claim never panics
  claim result == @runs_in_strip(panel)

  strip = @strips.get(panel) else return []
  strip.map(n => @runs[n])
}

pub fn Layout.owner_at(self, pixel: Int) -> Owner {
  claim every run in @runs {
    if run.start <= pixel < run.end { result == run.owner }
  }

  claim result == nobody
    or any run in @runs { run.start <= pixel < run.end and run.owner == result }

  found = @runs.get(@runs.partition_point(run => run.end <= pixel)) else return nobody
  if found.start <= pixel { found.owner } else { nobody }
}

// Gives a panel's pixels their colors. The nth pixel's is `colors[places[n]]`.
internal simd fn Layout.paint(
  self,
  panel: Owner,
  places: [u16],
  colors: [Color],
  edit pixels: [Color],
) {
  require panel != nobody
  proved require places.size == @pixels_of(panel).size
  proved require every place in places { place < colors.size }
  proved require every run in @runs { run.end <= pixels.size }
  claim never panics
  claim every i in 0..pixels.size {
    if @owner_at(i) != panel { pixels[i] == (old pixels)[i] }
  }

  claim every n, pixel in @pixels_of(panel) { pixels[pixel] == colors[places[n]] }

  simd.enable_gathers()
  simd512.enable()
  strip = @strips.get(panel) else return
  spec own = @runs_in_strip(panel)
  var used: Size = 0
  for at, n in strip {
    invariant used == pixels_in(own[..at]).size <= places.size
    invariant every i, pixel in pixels_in(own[..at]) {
      0 <= pixel < pixels.size and colors.get(places[i]) == pixels[pixel]
    }

    Run { start, end, .. } = @runs[n]
    prove every pixel in pixels_in(own[..at]) { pixel < start } by { pixels_are_in_runs(own[..at]) }
    prove pixels_in(own[..at + 1]) == pixels_in(own[..at]) + range_list(start, end)
    proof earlier_runs_come_first(own, at + 1)
    size = end - start
    pick(places[used..used + size], colors, edit pixels[start..end])
    used += size
  }
}

inline fn pick(places: [u16], colors: [Color], edit pixels: [Color]) {
  require places.size == pixels.size
  claim every i, place in places { colors.get(place) == pixels[i] }

  if pixels.size < lanes {
    for i, place in places { pixels[i] = colors[place] }
    return
  }

  // The last step overlaps the one before it.
  for step in 0..pixels.size.ceil_div(lanes) {
    invariant every i in 0..min(step * lanes, pixels.size) { colors.get(places[i]) == pixels[i] }

    at = min(step * lanes, pixels.size - lanes)
    var wanted = [u32(0); lanes], row = [Color(0); lanes]
    for k in 0..lanes { wanted[k] = places[at + k] }
    for k in 0..lanes { row[k] = colors[wanted[k]] }
    for k in 0..lanes { pixels[at + k] = row[k] }
  }
}
