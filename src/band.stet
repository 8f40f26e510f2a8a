// What a View keeps of a band of rows. One thread records a band, and one redraws it.
import ./block { Block, Lane, is_full }
import ./filter
import ./finish { Shines }
import ./layout { Layout, Owner, pixels_in }
import ./picture { Color, Side }
import ./placement { Mapping }
import ./plain
import ./recording { Recording, seen_in }
import ./row { lanes, tile_rows }
import ./sampler
import ./sheen
import ./swatch { Swatch }

pub fn rows_per_band(width: Side) -> Int { min(tile_rows, layout.max_band_pixels / width) }

pub type Band {
  pub readonly layout: Layout,
  recordings: Map<Owner, Recording>,

  // Each pixel's footprint and shade, and its shines, row by row.
  pub readonly seen: ProofOnly<List<Lane>>,
  pub readonly shines: ProofOnly<List<Shines>>,
}
  claim @shines.size == @seen.size
  claim every run in @layout.runs { run.end <= @seen.size }

  // Each panel that's in the band has a recording, with each of its pixels' own footprint,
  // shade and shines.
  claim every panel, _ in @layout.strips { panel == layout.nobody or @recordings.has(panel) }
  claim every panel, recording in @recordings { recording.is_of(@layout.pixels_of(panel), @seen) }
  claim every panel, recording in @recordings {
    recording.shines_as(@layout.pixels_of(panel), @shines)
  }

pub spec fn Band.shows(self, panel: Int) -> Bool {
  0 <= panel <= Owner.max_value() and @layout.strips.has(i32(panel))
}

spec fn Band.pixel_count(self, panel: Int) -> Int {
  if @shows(panel) { @layout.pixels_of(i32(panel)).size } else { 0 }
}

// Whether every pixel that shows a panel is in full light.
pub spec fn Band.is_in_full_light(self) -> Bool {
  every pixel, it in @seen {
    @layout.owner_at(pixel) == layout.nobody or is_full(it.shade)
  }
}

// `owners` and `shines` have the band's pixels row by row. `rows` has them in blocks, tile by tile,
// so that its first blocks are the left end of each row.
internal fn Band.new(owners: [Owner], rows: [Block], shines: [Shines], width: Side) -> Band {
  proved require owners.size % width == 0
    and rows.size == width.ceil_div(lanes) * (owners.size / width)
  proved require shines.size == owners.size <= layout.max_band_pixels
  claim never panics
  claim result.seen.size == owners.size and result.shines == shines
  claim every panel, _ in result.layout.strips { owners.has(panel) }
  claim every pixel, owner in owners {
    result.layout.owner_at(pixel) == owner
      and identical(result.seen[pixel], seen_in(rows, width, owners.size / width, pixel))
  }

  spec seen =
    range_list(0, owners.size).map(pixel => seen_in(rows, width, owners.size / width, pixel))
  drawn = Layout.new(owners)
  var recordings = Map<Owner, Recording>()
  for panel, _ in drawn.strips {
    invariant every done, _ in drawn.strips {
      done == layout.nobody or _rest.has(done) or recordings.has(done)
    }

    invariant every done, recording in recordings { recording.is_of(drawn.pixels_of(done), seen) }
    invariant every done, recording in recordings {
      recording.shines_as(drawn.pixels_of(done), shines)
    }

    if panel == layout.nobody { continue }
    runs = drawn.runs_for(panel)
    proof layout.pixels_are_in_runs(runs)
    proof layout.strip_is_exact(drawn, panel)
    proof layout.rising_pixels_fit(pixels_in(runs), owners.size)
    recordings[panel] = Recording.new(runs, rows, shines, width, owners.size / width)
  }

  Band { layout: drawn, recordings, seen: proof_only(seen), shines: proof_only(shines) }
}

internal fn Band.dress(self, panel: Size, cloth: Swatch, mapping: Mapping, edit pixels: [Color]) {
  proved require pixels.size == @seen.size and panel <= Owner.max_value()
  claim never panics except [sampler.Tap.add_light]
  claim every i in 0..pixels.size {
    if @layout.owner_at(i) != panel { pixels[i] == (old pixels)[i] }
  }

  // Each of the panel's pixels gets the new cloth's color for its own footprint, shade and shines.
  claim every i in 0..pixels.size {
    if @layout.owner_at(i) == panel { sheen.gives(cloth, mapping, @seen[i], @shines[i], pixels[i]) }
  }

  // It visits no other pixel: it filters this panel's own once, and less than a block of padding.
  claim Recording.colors.calls.size <= 1
  claim before Recording.colors(recording, _, _) {
    recording.lane_count() < @pixel_count(panel) + lanes
  }

  claim never uses filter.colors except [Recording.colors]
  claim never uses plain.colors except [Recording.colors]
  claim never uses sampler.colors except [Recording.colors]
  claim never uses sampler.lights except [Recording.colors]

  proof layout.strip_is_exact(@layout, i32(panel))
  recording = @recordings.get(i32(panel)) else return
  @layout.paint(i32(panel), recording.places, recording.colors(cloth, mapping), edit pixels)
}
