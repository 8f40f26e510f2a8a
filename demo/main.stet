// Draws one chair in sixteen fabrics, and saves them side by side as a PNG.
import io
import upholstery { Picture, Swatch, View }
import ./chair { Part }
import ./fabrics {
  awning, damask, gingham, herringbone, houndstooth, leather, linen, satin, tartan, ticking, velvet,
}
import ./png

const columns = 4
const cell_side = 500

data Look { body: Swatch, cushions: Swatch, trim: Swatch }

fn all_over(cloth: Swatch, trim: Swatch) -> Look { Look { body: cloth, cushions: cloth, trim } }

fn looks() -> List<Look> {
  [
    all_over(tartan(0xb0232a, 0x1d5a3c, 0xe8c04a), linen(0x1f3d33)),
    all_over(houndstooth(0x1b1b1f, 4.0), linen(0xe0a526)),
    all_over(ticking(0x27457a), linen(0xc8452f)),
    all_over(linen(0x2f8088), linen(0xf0dfc0)),
    all_over(herringbone(0x4d4036, 0xcdbba0), linen(0xb5552b)),
    all_over(gingham(0x4f8a4a), linen(0xf3d460)),
    Look {
      body: linen(0x25375f),
      cushions: tartan(0x2b4f8f, 0x2a6b4f, 0xd8483c),
      trim: linen(0xe9dcc0),
    },
    all_over(
      awning([(36, 0xe2703a), (8, 0xf7ecd6), (16, 0xe9b44c), (8, 0xf7ecd6)]),
      linen(0x2c6e75),
    ),
    Look { body: linen(0xe3aca4), cushions: gingham(0xc9566a), trim: linen(0x7c2742) },
    all_over(houndstooth(0x1b1b1f, 0.5), linen(0x8d2f66)),
    Look {
      body: linen(0xdca62f),
      cushions: herringbone(0x3b3f46, 0xe5e0d2),
      trim: linen(0x2e3138),
    },
    all_over(tartan(0xd2b184, 0xf0e7d6, 0xb3262e), linen(0x9c2229)),
    all_over(leather(0x101010), leather(0x7a3f1c)),
    all_over(velvet(0x032414, 0x68c898), velvet(0x5a3404, 0xffe0a0)),
    all_over(satin(0x2c4078, 0xc0d8ff), satin(0x7c7058, 0xfff4dc)),
    all_over(damask(0x701020, 0xf08878), satin(0x7a5a18, 0xffe0a0)),
  ]
}

fn main() -> u8 {
  [file] = Env.args() else return io.report(2, "usage: demo OUT.png")

  // The model is drawn just once, at twice the size so that its outlines come out smooth.
  view = View.new(chair.panels(), chair.camera(2 * cell_side, 2 * cell_side), chair.lighting())
  var picture = view.blank(0xffffff)
  view.dress(edit picture, Int(Part.floor), Swatch.plain(0xe4e0da))
  view.dress(edit picture, Int(Part.legs), fabrics.walnut())

  // The floor and the legs are never drawn again.
  all = looks()
  var sheet = Picture.filled(columns * cell_side, all.size.ceil_div(columns) * cell_side, 0xffffff)
  for i, look in all {
    for part in [Part.frame, :arms] { view.dress(edit picture, Int(part), look.body) }
    for part in [Part.seat, :back] { view.dress(edit picture, Int(part), look.cushions) }
    for part in [Part.pillow, :piping] { view.dress(edit picture, Int(part), look.trim) }
    paste(picture.halved(), edit sheet, i % columns * cell_side, i / columns * cell_side)
  }

  io.save("{file}", png.encode(sheet))
  0
}

fn paste(picture: Picture, edit sheet: Picture, left: Int, top: Int) {
  for y in 0..picture.height {
    start = (top + y) * sheet.width + left
    sheet.pixels[start..start + picture.width].copy_from(picture.pixels.chunk(y, picture.width))
  }
}
