// The spec's rule about plain swatches, proved from a caller's side.
import ./upholstery { Camera, Color, Finish, Lighting, Panel, Picture, Placement, Swatch, View }

// In even light, a plain swatch gives every pixel of its panel exactly its own color, for any
// model, camera, placement, finish and size of swatch, and whatever the picture held before.
pub fn plain_swatch_is_exact(
  panels: [Panel],
  camera: Camera,
  take canvas: Picture,
  panel: Int,
  repeat: Picture,
  width_mm: F32,
  height_mm: F32?,
  placement: Placement,
  color: Color,
  finished: (Finish, Picture)?,
) -> ProofOnly<Bool> {
  require repeat.pixels.all(pixel => pixel == color)
  claim if succeeds { result }

  view = View.new(panels, camera, Lighting.even())
  var cloth = Swatch.new(repeat, width_mm, height_mm)
  if finished is some((finish, sheen)) { cloth = cloth.with_sheen_picture(finish, sheen) }
  view.dress(edit canvas, panel, cloth, placement)
  proof_only(
    every y in 0..camera.height {
      every x in 0..camera.width { view.panel_at(x, y) != panel or canvas.at(x, y) == color }
    }
  )
}
