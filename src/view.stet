// A model that has been drawn once, and can be redrawn in any cloth.
import parallel
import ./camera { Camera, Lens }
import ./filter { Block, Placement, lanes }
import ./layout { Layout }
import ./lighting { Lighting, Rig }
import ./model { Panel }
import ./picture { Color, Picture, Side }
import ./problem { Problem }
import ./surface { Face }
import ./swatch { Swatch }

// A View never changes, so any number of pictures and threads can share one.
pub type View {
  pub readonly width: Side,
  pub readonly height: Side,
  layout: Layout,

  // Each panel's pixels, in the order of its runs.
  blocks: List<List<Block>>,
} where layout.owners.size == width * height and blocks.size == layout.runs.size

// Draws the model. From here on, a panel is known by its position in `panels`.
pub fn View.new(panels: [Panel], seen_by: Camera, lit_by: Lighting = Lighting.studio()) -> View
    fails Problem {
  model.check(panels)
  lens = Lens.of(seen_by)
  rig = Rig.new(lit_by, panels)
  Camera { width, height, .. } = seen_by
  surface.Nearest { owners, triangles } = surface.find_nearest(panels, lens, width, height)

  // allow(slow-guard): it's one more pass over pixels that have just been rasterized.
  runs = Layout.new(owners, panels.size)
  blocks = List.filled_by(panels.size, number => {
    pixels = runs.pixels_of(number)
    parallel.filled_by(pixels.size.ceil_div(lanes), at => {
      record(panels[number], pixels.chunk_up_to(at, lanes), triangles, width, lens, rig)
    })
  })

  View { width, height, layout: runs, blocks }
}

// Records up to a block of one panel's pixels.
fn record(
  panel: Panel,
  pixels: [Size],
  triangles: [u32],
  width: Side,
  lens: Lens,
  rig: Rig,
) -> Block {
  var block = Block {}, number = triangles[pixels[0]], face = Face.of(panel, number, lens)
  for lane, pixel in pixels {
    if triangles[pixel] != number {
      number = triangles[pixel]
      face = Face.of(panel, number, lens)
    }

    spot = face.spot(pixel % width, pixel / width)
    block.set(lane, spot.covered, rig.shade(spot.position, spot.normal))
  }

  block
}

pub fn View.panel_count(self) -> Size { @layout.runs.size }

// Returns the panel that a pixel shows, or none if it shows the background or is out of the
// picture.
pub fn View.panel_at(self, x: Int, y: Int) -> Size? {
  if not (0 <= x < @width and 0 <= y < @height) { return none }
  Size.of(@layout.owners[y * @width + x])
}

// Returns a picture of this view's size, to dress the panels in.
pub fn View.blank(self, background: Color) -> Picture {
  Picture.filled(@width, @height, background)
}

// Redraws one panel in a fabric. Its time depends on that panel's pixels alone.
pub fn View.dress(
  self,
  edit canvas: Picture,
  panel: Int,
  cloth: Swatch,
  placement: Placement = Placement {},
) fails Problem {
  // Every pixel of another panel or of the background stays as it was.
  claim canvas.width == old canvas.width and canvas.height == old canvas.height
  claim every y in 0..canvas.height {
    every x in 0..canvas.width {
      if fails or @panel_at(x, y) != panel { canvas.at(x, y) == (old canvas).at(x, y) }
    }
  }

  claim succeeds
    == (0 <= panel < @panel_count()
      and canvas.width == @width
      and canvas.height == @height
      and placement.degrees.is_finite()
      and placement.origin_mm.is_finite())

  if not (0 <= panel < @panel_count()) { fail :no_such_panel(panel) }
  if canvas.width != @width or canvas.height != @height { fail :wrong_picture_size }
  if not (placement.degrees.is_finite() and placement.origin_mm.is_finite()) { fail :bad_placement }
  @layout.paint(panel, filter.colors(@blocks[panel], cloth, placement), edit canvas.pixels[..])
}
