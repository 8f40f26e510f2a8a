// A model that has been drawn once, and can be redrawn in any cloth.
import parallel
import ./band { Band }
import ./camera { Camera, Lens }
import ./block { Block }
import ./filter { Mapping, Placement }
import ./layout { Owner }
import ./lighting { Lighting, Rig }
import ./model { Panel }
import ./picture { Color, Picture, Side }
import ./problem { Problem }
import ./raster { Depths, unmarked }
import ./surface { Nearest, Spots }
import ./swatch { Swatch }
import ./texel { lanes }

// The bands from `first` up to `end`, outside which a panel has no pixels.
data Extent { first: Size = 0, end: Size = 0 }

// A View never changes, so any number of pictures and threads can share one.
pub type View {
  pub readonly width: Side,
  pub readonly height: Side,

  // How many pixels each band has, apart from the last.
  band_size: Size,
  bands: List<Band>,
  extents: List<Extent>,
} where band_size > 0 and bands.size * band_size >= width * height

// Draws the model. From here on, a panel is known by its position in `panels`.
pub fn View.new(panels: [Panel], seen_by: Camera, lit_by: Lighting = Lighting.studio()) -> View
    fails Problem {
  model.check(panels)
  lens = Lens.of(seen_by)
  rig = Rig.new(lit_by, panels)
  Camera { width, height, .. } = seen_by
  rows = band.rows_per_band(width)
  names = surface.sort_into_bands(panels, lens, height, rows)
  bands = parallel.filled_by(names.size, at => {
    top = at * rows
    nearest =
      surface.find_nearest(panels, names[at], lens, Depths.new(width, top, min(rows, height - top)))
    Band.new(nearest.owners, record(nearest, top, width, rig), width)
  })

  View { width, height, band_size: rows * width, bands, extents: extents_of(bands, panels.size) }
}

// Records the pixels of the band that starts at row `top`, tile by tile.
fn record(nearest: Nearest, top: Int, width: Side, rig: Rig) -> List<Block> {
  height = nearest.marks.size / width
  var rows = List.filled(width.ceil_div(lanes) * height, Block {})
  var spots = List.filled(height, Spots {})
  for tile in 0..width.ceil_div(lanes) {
    edit blocks = rows.chunk(tile, height)
    var is_empty = true
    for y in 0..height {
      marks = nearest.marks.chunk(y, width).chunk_up_to(tile, lanes)
      is_empty = is_empty and marks.all(mark => mark == unmarked)
      surface.look(nearest.faces, marks, tile * lanes, top + y, edit blocks[y], edit spots[y])
    }

    if not is_empty { rig.shade(spots, edit blocks) }
  }

  rows
}

fn extents_of(bands: [Band], panel_count: Size) -> List<Extent> {
  var extents = List.filled(panel_count, Extent {})
  for at, drawn in bands {
    for panel, _ in drawn.layout.strips {
      if panel == layout.nobody { continue }
      edit extent = extents[panel]
      if extent.end == 0 { extent.first = at }
      extent.end = at + 1
    }
  }

  extents
}

pub fn View.panel_count(self) -> Size { @extents.size }

// Returns the panel that a pixel shows, or none if it shows the background or is out of the
// picture.
pub fn View.panel_at(self, x: Int, y: Int) -> Size? {
  if not (0 <= x < @width and 0 <= y < @height) { return none }
  Size.of(@owner_at(y * @width + x))
}

fn View.owner_at(self, pixel: Size) -> Owner {
  @bands[pixel / @band_size].layout.owner_at(pixel % @band_size)
}

// Returns a picture of this view's size, to dress the panels in.
pub fn View.blank(self, background: Color) -> Picture {
  Picture.filled(@width, @height, background)
}

// Redraws one panel in a fabric. Its time depends on that panel's pixels alone.
pub fn View.dress(
  self,
  edit canvas: Picture,
  panel: Int,
  cloth: Swatch,
  placement: Placement = Placement {},
) fails Problem {
  // Every pixel of another panel or of the background stays as it was.
  claim canvas.width == old canvas.width and canvas.height == old canvas.height
  claim every y in 0..canvas.height {
    every x in 0..canvas.width {
      if fails or @panel_at(x, y) != panel { canvas.at(x, y) == (old canvas).at(x, y) }
    }
  }

  claim succeeds
    == (0 <= panel < @panel_count()
      and canvas.width == @width
      and canvas.height == @height
      and placement.degrees.is_finite()
      and placement.origin_mm.is_finite())

  if not (0 <= panel < @panel_count()) { fail :no_such_panel(panel) }
  if canvas.width != @width or canvas.height != @height { fail :wrong_picture_size }
  if not (placement.degrees.is_finite() and placement.origin_mm.is_finite()) { fail :bad_placement }
  @paint(panel, cloth, Mapping.of(cloth, placement), edit canvas.pixels[..])
}

fn View.paint(self, panel: Size, cloth: Swatch, mapping: Mapping, edit pixels: [Color]) {
  require pixels.size == @width * @height
  claim every i in 0..pixels.size {
    if @owner_at(i) != panel { pixels[i] == (old pixels)[i] }
  }

  Extent { first, end } = @extents[panel]
  edit rows = pixels[first * @band_size..min(end * @band_size, pixels.size)]
  rows.parallel_chunks(@band_size, (start, edit own) => {
    @bands[first + start / @band_size].dress(panel, cloth, mapping, edit own)
  })
}
