// Which panel owns each pixel, and each panel's pixels as runs. All painting goes through here.
import ./picture { Color }

// A panel's position in the model, or `nobody` for the background.
pub type Owner = i32

pub const nobody: Owner = -1

// The pixels from `start` up to `end`. A run can carry on from one row to the next.
pub data Run { start: Size, end: Size }

pub type Layout { pub readonly owners: List<Owner>, pub readonly runs: List<List<Run>> }
  // A panel's runs hold its own pixels, all of them, and no others.
  claim every panel, runs in @runs { lists_exactly(runs, @owners, panel, @owners.size) }

spec fn is_in(runs: [Run], pixel: Int) -> Bool {
  any run in runs { run.start <= pixel < run.end }
}

// Whether the runs hold just those of the first `count` pixels that belong to the panel.
spec fn lists_exactly(runs: [Run], owners: [Owner], panel: Int, count: Int) -> Bool {
  (every run in runs {
    run.start <= run.end <= count and every i in run.start..run.end { owners.get(i) == panel }
  })
    and every i in 0..count {
      if owners.get(i) == panel { is_in(runs, i) }
    }
}

pub fn Layout.new(take owners: List<Owner>, panel_count: Size) -> Layout {
  require every owner in owners { owner < panel_count }
  claim result.owners == old owners and result.runs.size == panel_count

  var runs = List.filled(panel_count, List<Run>()), start: Size = 0
  while start < owners.size {
    invariant every panel, found in runs { lists_exactly(found, owners, panel, start) }

    owner = owners[start]
    var end = start + 1
    while end < owners.size and owners[end] == owner { end += 1 }
    if owner >= 0 { runs[owner].push(Run { start, end }) }
    start = end
  }

  Layout { owners, runs }
}

// Lists a panel's pixels, in the order that `paint` takes their colors.
pub fn Layout.pixels_of(self, panel: Size) -> List<Size> {
  var pixels = List<Size>()
  for run in @runs[panel] {
    for pixel in run.start..run.end { pixels.push(pixel) }
  }

  pixels
}

// Copies the colors to the panel's pixels, in order. Any colors that are left over are ignored.
pub fn Layout.paint(self, panel: Size, colors: [Color], edit pixels: [Color]) {
  require panel < @runs.size, pixels.size == @owners.size
  claim every i in 0..pixels.size {
    if @owners[i] != panel { pixels[i] == (old pixels)[i] }
  }

  claim every i in 0..pixels.size {
    if @owners[i] == panel { colors.has(pixels[i]) }
  }

  var used: Size = 0
  for at, run in @runs[panel] {
    invariant every done in @runs[panel][..at] {
      every i in done.start..done.end { colors.has(pixels[i]) }
    }

    size = run.end - run.start
    pixels[run.start..run.end].copy_from(colors[used..used + size])
    used += size
  }
}
