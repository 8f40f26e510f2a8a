// Checks the rules on the demo's chair at a real size, where the work is spread over threads.
import upholstery { Finish, Lighting, Picture, Swatch, View }
import ../demo/chair { Part }
import ../demo/fabrics

const side = 1024

fn main() {
  view = View.new(chair.panels(), chair.camera(side, side), Lighting.even())
  tartan = fabrics.tartan(0xb0232a, 0x1d5a3c, 0xe8c04a)
  var checked = view.blank(0)
  for panel in 0..view.panel_count() { view.dress(edit checked, panel, tartan) }

  // A scan of one color, whose levels have odd sizes.
  plain = Swatch.new(Picture.filled(1021, 763, 0x01fe80), 90.0)
  for part in Part.all {
    var picture = copy checked
    view.dress(edit picture, Int(part), plain)
    expected = Picture.filled_by(side, side, (x, y) => {
      if view.panel_at(x, y) == Int(part) { 0x01fe80 } else { checked.at(x, y) }
    })

    if picture != expected {
      panic("a plain {part.name} isn't exact, or altered another panel")
    }

    view.dress(edit picture, Int(part), tartan)
    if picture != checked { panic("changing the {part.name} back gave another picture") }
  }

  check_finishes(tartan)
}

// Under lamps, a finish brightens its own panel, and darkens nothing.
fn check_finishes(tartan: Swatch) {
  view = View.new(chair.panels(), chair.camera(side, side), chair.lighting())
  var matte = view.blank(0)
  for panel in 0..view.panel_count() { view.dress(edit matte, panel, tartan) }

  before = matte.to_rgb()
  sheen = Picture.filled_by(tartan.width, tartan.height, (x, y) => if x < y { 0xffffff } else { 0 })
  for finish in Finish.all {
    damask = (copy tartan).with_sheen_picture(finish, sheen)
    for part in Part.all {
      var picture = copy matte
      view.dress(edit picture, Int(part), damask)
      if picture == matte { panic("the {part.name} doesn't shine in {finish.name}") }
      for i, after in picture.to_rgb() {
        if after < before[i]
            or (after > before[i] and view.panel_at(i / 3 % side, i / 3 / side) != Int(part)) {
          panic("a {finish.name} {part.name} darkened a pixel, or altered another panel")
        }
      }

      view.dress(edit picture, Int(part), tartan)
      if picture != matte { panic("the {part.name} kept some of its {finish.name}") }
    }
  }
}
