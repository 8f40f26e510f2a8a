// A model that has been drawn once, and can be redrawn in any cloth.
part proofs/view

import parallel
import ./band { Band }
import ./block { Block, Lane, is_full }
import ./camera { Camera, Lens }
import ./finish { Shines }
import ./layout { Owner }
import ./lighting { Lighting, Rig }
import ./model { Panel }
import ./picture { Color, Picture, Side }
import ./placement { Mapping, Placement }
import ./problem { Problem }
import ./raster { Depths, unmarked }
import ./recording
import ./row { lanes, tile_rows }
import ./sampler
import ./sheen
import ./surface { Name, Nearest, Spots }
import ./swatch { Swatch }

// The bands from `first` up to `end`, outside which a panel has no pixels.
data Extent { first: Size = 0, end: Size = 0 }

// A View never changes, so any number of pictures and threads can share one.
pub type View {
  pub readonly width: Side,
  pub readonly height: Side,

  // How many pixels each band has, apart from the last.
  band_size: Size,
  bands: List<Band>,
  extents: List<Extent>,
} where band_size > 0 and bands.size * band_size >= width * height
  claim are_stacked(@bands, @band_size, @width * @height)
  claim are_extents(@extents, @bands, @bands.size)

// Whether the bands have each of a picture's pixels once.
spec fn are_stacked(bands: [Band], band_size: Int, pixel_count: Int) -> Bool {
  every at, drawn in bands {
    at * band_size < pixel_count and drawn.seen.size == min(band_size, pixel_count - at * band_size)
  }
}

// Whether each panel in the first `count` bands has an extent, which reaches all of those that it's
// in and no further.
spec fn are_extents(extents: [Extent], bands: [Band], count: Int) -> Bool {
  (every at in 0..count {
    every panel, _ in bands[at].layout.strips { is_covered(extents, panel, at) }
  }) and are_tight(extents, bands, count)
}

spec fn is_covered(extents: [Extent], panel: Owner, at: Int) -> Bool {
  panel == layout.nobody or (extents.get(panel) is some(extent) and extent.first <= at < extent.end)
}

spec fn are_tight(extents: [Extent], bands: [Band], count: Int) -> Bool {
  every panel, extent in extents {
    (extent.first == 0 and extent.end == 0)
      or (extent.first < extent.end <= count
        and bands[extent.first].shows(panel)
        and bands[extent.end - 1].shows(panel))
  }
}

// Draws the model. From here on, a panel is known by its position in `panels`.
pub fn View.new(panels: [Panel], seen_by: Camera, lit_by: Lighting = Lighting.studio()) -> View
    fails Problem {
  // It only refuses a model, a camera or lighting that's unsound.
  claim succeeds
    == ((every panel in panels { panel.is_sound() })
      and Lens.of(seen_by) succeeds
      and lit_by.is_sound())

  claim if succeeds {
    result.width == seen_by.width
      and result.height == seen_by.height
      and result.panel_count() == panels.size
  }

  claim if succeeds and lit_by.is_even() {
    every pixel in 0..result.width * result.height {
      result.owner_at(pixel) == layout.nobody or is_full(result.seen(pixel).shade)
    }
  }

  // Ambient light gives no shine.
  claim if succeeds and lit_by.is_even() {
    every pixel in 0..result.width * result.height { result.shines(pixel) == 0 }
  }

  claim never panics except [model.check_count]

  model.check(panels)
  lens = Lens.of(seen_by)
  rig = Rig.new(lit_by, panels)
  Camera { width, height, .. } = seen_by
  rows = band.rows_per_band(width)
  names = surface.sort_into_bands(panels, lens, height, rows)
  bands = draw_bands(panels, names, lens, rig, width, height)
  View { width, height, band_size: rows * width, bands, extents: extents_of(bands, panels.size) }
}

fn draw_bands(
  panels: [Panel],
  names: [List<Name>],
  lens: Lens,
  rig: Rig,
  width: Side,
  height: Side,
) -> List<Band> {
  proved require names.size == height.ceil_div(band.rows_per_band(width))
  proved require every some_names in names {
    some_names.size <= model.max_count and surface.are_seen(some_names, panels, lens)
  }

  claim never panics
  claim result.size == names.size
  claim if rig.is_even() {
    every drawn in result {
      drawn.is_in_full_light() and every own in drawn.shines { own == 0 }
    }
  }

  claim are_stacked(result, band.rows_per_band(width) * width, width * height)
  claim every drawn in result {
    every panel, _ in drawn.layout.strips { layout.nobody <= panel < panels.size }
  }

  rows = band.rows_per_band(width)
  parallel.filled_by(names.size, at => {
    top = at * rows
    nearest =
      surface.find_nearest(panels, names[at], lens, Depths.new(width, top, min(rows, height - top)))
    (blocks, shines) = shade_tiles(nearest, top, width, lens, rig)
    Band.new(nearest.owners, blocks, shines, width)
  })
}

// Finds the footprints and shades of the band that starts at row `top`, tile by tile, and its
// shines row by row.
fn shade_tiles(
  nearest: Nearest,
  top: Int,
  width: Side,
  lens: Lens,
  rig: Rig,
) -> (List<Block>, List<Shines>) {
  proved require 0 <= top <= picture.max_side and nearest.marks.size / width <= tile_rows
  proved require every mark in nearest.marks { mark == unmarked or mark < nearest.faces.size }
  claim never panics
  claim result.0.size == width.ceil_div(lanes) * (nearest.marks.size / width)
  claim result.1.size == nearest.marks.size
  claim if rig.is_even() {
    every own in result.1 { own == 0 }
  }

  claim if rig.is_even() {
    every pixel in 0..nearest.marks.size / width * width {
      nearest.marks[pixel] == unmarked
        or is_full(recording.seen_in(result.0, width, nearest.marks.size / width, pixel).shade)
    }
  }

  height = nearest.marks.size / width
  var rows = List.filled(width.ceil_div(lanes) * height, Block {})
  var spots = List.filled(height, Spots {}), shines = List<Shines>.filled(nearest.marks.size, 0)
  for tile in 0..width.ceil_div(lanes) {
    // Each tile so far was shaded, unless it shows nothing.
    invariant if rig.is_even() {
      every done in 0..tile { is_lit(rows, nearest.marks, width, height, done) }
    }

    edit blocks = rows.chunk(tile, height)
    var is_empty = true
    for y in 0..height {
      invariant if is_empty { is_blank(nearest.marks, width, y, tile) }

      marks = nearest.marks.chunk(y, width).chunk_up_to(tile, lanes)
      is_empty = is_empty and marks.all(mark => mark == unmarked)
      surface.look(nearest.faces, marks, lens, tile * lanes, top + y, edit blocks[y], edit spots[y])
    }

    if is_empty { continue }
    found = rig.shade(spots, edit blocks)
    for y in 0..height {
      edit row = shines.chunk(y, width).chunk_up_to(tile, lanes)
      row.copy_from(found[y][..row.size])
    }
  }

  prove every pixel in 0..height * width {
    if rig.is_even() {
      nearest.marks[pixel] == unmarked
        or is_full(recording.seen_in(rows, width, height, pixel).shade)
    }
  } by {
    pixel_is_lit(rows, nearest.marks, width, height, pixel)
  }

  (rows, shines)
}

fn extents_of(bands: [Band], panel_count: Size) -> List<Extent> {
  proved require every drawn in bands {
    every panel, _ in drawn.layout.strips { layout.nobody <= panel < panel_count }
  }

  claim never panics
  claim result.size == panel_count and are_extents(result, bands, bands.size)

  var extents = List.filled(panel_count, Extent {})
  for at, drawn in bands {
    // The extents are right for the bands so far.
    invariant extents.size == panel_count and are_extents(extents, bands, at)

    for panel, _ in drawn.layout.strips {
      invariant extents.size == panel_count and are_tight(extents, bands, at + 1)
      invariant every before in 0..at {
        every done, _ in bands[before].layout.strips { is_covered(extents, done, before) }
      }

      if panel == layout.nobody { continue }
      edit extent = extents[panel]
      if extent.end == 0 { extent.first = at }
      extent.end = at + 1
    }
  }

  extents
}

pub fn View.panel_count(self) -> Size { @extents.size }

// Returns the panel that a pixel shows, or none if it shows the background or is out of the
// picture.
pub fn View.panel_at(self, x: Int, y: Int) -> Size? {
  claim never panics
  claim if result is some(panel) {
    panel < @panel_count() and 0 <= x < @width and 0 <= y < @height
  }

  if not (0 <= x < @width and 0 <= y < @height) { return none }
  Size.of(@owner_at(y * @width + x))
}

// The footprint and shade that were recorded for a pixel.
spec fn View.seen_at(self, x: Int, y: Int) -> Lane {
  require 0 <= x < @width, 0 <= y < @height

  @seen(y * @width + x)
}

spec fn View.seen(self, pixel: Int) -> Lane {
  require 0 <= pixel < @width * @height

  @bands[pixel / @band_size].seen[pixel % @band_size]
}

spec fn View.shines_at(self, x: Int, y: Int) -> Shines {
  require 0 <= x < @width, 0 <= y < @height

  @shines(y * @width + x)
}

spec fn View.shines(self, pixel: Int) -> Shines {
  require 0 <= pixel < @width * @height

  @bands[pixel / @band_size].shines[pixel % @band_size]
}

fn View.owner_at(self, pixel: Size) -> Owner {
  require pixel < @width * @height
  claim never panics
  claim layout.nobody <= result < @panel_count()

  @bands[pixel / @band_size].layout.owner_at(pixel % @band_size)
}

// Returns a picture of this view's size, to dress the panels in.
pub fn View.blank(self, background: Color) -> Picture {
  claim never panics

  Picture.filled(@width, @height, background)
}

// Redraws one panel in a fabric. Its time depends on that panel's pixels alone.
pub fn View.dress(
  self,
  edit canvas: Picture,
  panel: Int,
  cloth: Swatch,
  placement: Placement = Placement {},
) fails Problem {
  // Every pixel of another panel or of the background stays as it was.
  claim canvas.width == old canvas.width and canvas.height == old canvas.height
  claim every y in 0..canvas.height {
    every x in 0..canvas.width {
      if fails or @panel_at(x, y) != panel { canvas.at(x, y) == (old canvas).at(x, y) }
    }
  }

  // Every pixel of this panel gets the new cloth's color for its own footprint, shade and shines.
  claim every y in 0..@height {
    every x in 0..@width {
      if succeeds and @panel_at(x, y) == panel {
        sheen.gives(
          cloth,
          Mapping.of(cloth, placement),
          @seen_at(x, y),
          @shines_at(x, y),
          canvas.at(x, y),
        )
      }
    }
  }

  // In full light, a plain swatch keeps exactly its color wherever it doesn't shine.
  claim every y in 0..@height {
    every x in 0..@width {
      if succeeds
          and @panel_at(x, y) == panel
          and is_full(@seen_at(x, y).shade)
          and sheen.is_dull(cloth, @shines_at(x, y))
          and cloth.only_color is some(only) {
        canvas.at(x, y) == only
      }
    }
  }

  claim succeeds
    == (0 <= panel < @panel_count()
      and canvas.width == @width
      and canvas.height == @height
      and placement.degrees.is_finite()
      and placement.origin_mm.is_finite())

  if not (0 <= panel < @panel_count()) { fail :no_such_panel(panel) }
  if canvas.width != @width or canvas.height != @height { fail :wrong_picture_size }
  if not (placement.degrees.is_finite() and placement.origin_mm.is_finite()) { fail :bad_placement }
  @paint(panel, cloth, Mapping.of(cloth, placement), edit canvas.pixels[..])
}

fn View.paint(self, panel: Size, cloth: Swatch, mapping: Mapping, edit pixels: [Color]) {
  require pixels.size == @width * @height, panel < @panel_count()
  claim every i in 0..pixels.size {
    if @owner_at(i) != panel { pixels[i] == (old pixels)[i] }
  }

  claim every i in 0..pixels.size {
    if @owner_at(i) == panel { sheen.gives(cloth, mapping, @seen(i), @shines(i), pixels[i]) }
  }

  Extent { first, end } = @extents[panel]

  // A claim can't allow `add_light`'s panic through a parallel loop, so this shows that the range
  // is valid, and `paint_band` does the rest.
  prove first * @band_size <= min(end * @band_size, pixels.size)
  edit rows = pixels[first * @band_size..min(end * @band_size, pixels.size)]
  rows.parallel_chunks(@band_size, (start, edit own) => {
    @paint_band(first + start / @band_size, panel, cloth, mapping, edit own)
  })
}

inline fn View.paint_band(
  self,
  at: Size,
  panel: Size,
  cloth: Swatch,
  mapping: Mapping,
  edit pixels: [Color],
) {
  // Only the bands from a panel's highest pixel to its lowest are visited.
  proved require is_covered(@extents, i32.wrap(panel), at) and panel < @panel_count()
  proved require at < @bands.size
    and pixels.size == @bands[at].seen.size
    and panel <= Owner.max_value()
  claim never panics except [sampler.Tap.add_light]

  @bands[at].dress(panel, cloth, mapping, edit pixels)
}
