// Swatches that are woven thread by thread. A real program would decode scans instead.
import random
import upholstery { Color, Picture, Swatch }

// Each thread is this many texels wide.
const thread_texels = 4

// Which thread is on top where a warp and a weft cross.
type Weave = tabby | twill | herringbone

fn Weave.shows_warp(self, x: Int, y: Int) -> Bool {
  match self {
    :tabby => (x + y) % 2 == 0
    :twill => (x + y) % 4 < 2
    :herringbone => (if x / 8 % 2 == 0 { x + y } else { y - x + 1 }).floor_mod(4) < 2
  }
}

// Lists each thread's color, from bands of so many threads.
fn threads(bands: [(Int, Color)]) -> List<Color> {
  bands.flat_map(((count, color)) => List.filled(count, color))
}

fn dimmed(color: Color, by: F64) -> Color {
  var out: u32 = 0
  for shift in [16, 8, 0] {
    out |= u32((F64((color >> shift) & 255) * by).to_int_clamped(0, 255)) << shift
  }

  out
}

fn woven(weave: Weave, warp: [Color], weft: [Color], thread_mm: F32) -> Swatch {
  var rng = random.new(1)
  slubs = List.filled_by(warp.size + weft.size, _ => 0.94 + 0.12 * rng.float())
  roundness = [0.9, 1.04, 1.04, 0.9]
  repeat = Picture.filled_by(warp.size * thread_texels, weft.size * thread_texels, (x, y) => {
    (column, row) = (x / thread_texels, y / thread_texels)
    if weave.shows_warp(column, row) {
      dimmed(warp[column], slubs[column] * roundness[x % thread_texels])
    } else {
      dimmed(weft[row], slubs[warp.size + row] * roundness[y % thread_texels])
    }
  })

  Swatch.new(repeat, F32(warp.size) * thread_mm)
}

fn checked(weave: Weave, bands: [(Int, Color)], thread_mm: F32) -> Swatch {
  woven(weave, threads(bands), threads(bands), thread_mm)
}

fn striped(weave: Weave, bands: [(Int, Color)], weft: Color, thread_mm: F32) -> Swatch {
  woven(weave, threads(bands), threads([(64, weft)]), thread_mm)
}

pub fn linen(color: Color) -> Swatch { striped(:tabby, [(64, color)], dimmed(color, 0.88), 1.6) }

pub fn tartan(ground: Color, band: Color, line: Color) -> Swatch {
  dark: Color = 0x171c2b
  checked(
    :twill,
    [
      (40, ground),
      (8, dark),
      (24, band),
      (4, line),
      (24, band),
      (8, dark),
      (40, ground),
      (4, 0xefe8d8),
    ],
    1.0,
  )
}

pub fn houndstooth(dark: Color, thread_mm: F32) -> Swatch {
  checked(:twill, [(4, dark), (4, 0xf4efe4)], thread_mm)
}

pub fn gingham(color: Color) -> Swatch { checked(:tabby, [(32, color), (32, 0xfaf6ee)], 0.9) }

pub fn herringbone(dark: Color, light: Color) -> Swatch {
  striped(:herringbone, [(64, dark)], light, 2.6)
}

pub fn ticking(line: Color) -> Swatch {
  cream: Color = 0xf2ead8
  awning([(20, cream), (2, line), (3, cream), (8, line), (3, cream), (2, line)])
}

pub fn walnut() -> Swatch {
  awning([(3, 0x7a4d2b), (2, 0x5f391e), (5, 0x87572f), (1, 0x5f391e)])
}

// Stripes of solid color, in bands of so many millimeters. One row of texels is enough for those.
pub fn awning(bands: [(Int, Color)]) -> Swatch {
  colors = threads(bands)
  Swatch.new(Picture { width: colors.size, height: 1, pixels: colors }, F32(colors.size))
}
