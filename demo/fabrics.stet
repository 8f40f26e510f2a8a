// Swatches that are woven thread by thread. A real program would decode scans instead.
import math { tau }
import random
import upholstery { Color, Picture, Swatch }
import vectors { Vec2, vec2 }

// Each thread is this many texels wide.
const thread_texels = 4

// Which thread is on top where a warp and a weft cross.
type Weave = tabby | twill | herringbone

fn Weave.shows_warp(self, x: Int, y: Int) -> Bool {
  match self {
    :tabby => (x + y) % 2 == 0
    :twill => (x + y) % 4 < 2
    :herringbone => (if x / 8 % 2 == 0 { x + y } else { y - x + 1 }).floor_mod(4) < 2
  }
}

// Lists each thread's color, from bands of so many threads.
fn threads(bands: [(Int, Color)]) -> List<Color> {
  bands.flat_map(((count, color)) => List.filled(count, color))
}

fn dimmed(color: Color, by: F64) -> Color {
  var out: u32 = 0
  for shift in [16, 8, 0] {
    out |= u32((F64((color >> shift) & 255) * by).to_int_clamped(0, 255)) << shift
  }

  out
}

fn woven(weave: Weave, warp: [Color], weft: [Color], thread_mm: F32) -> Swatch {
  var rng = random.new(1)
  slubs = List.filled_by(warp.size + weft.size, _ => 0.94 + 0.12 * rng.float())
  roundness = [0.9, 1.04, 1.04, 0.9]
  repeat = Picture.filled_by(warp.size * thread_texels, weft.size * thread_texels, (x, y) => {
    (column, row) = (x / thread_texels, y / thread_texels)
    if weave.shows_warp(column, row) {
      dimmed(warp[column], slubs[column] * roundness[x % thread_texels])
    } else {
      dimmed(weft[row], slubs[warp.size + row] * roundness[y % thread_texels])
    }
  })

  Swatch.new(repeat, F32(warp.size) * thread_mm)
}

fn checked(weave: Weave, bands: [(Int, Color)], thread_mm: F32) -> Swatch {
  woven(weave, threads(bands), threads(bands), thread_mm)
}

fn striped(weave: Weave, bands: [(Int, Color)], weft: Color, thread_mm: F32) -> Swatch {
  woven(weave, threads(bands), threads([(64, weft)]), thread_mm)
}

pub fn linen(color: Color) -> Swatch { striped(:tabby, [(64, color)], dimmed(color, 0.88), 1.6) }

pub fn tartan(ground: Color, band: Color, line: Color) -> Swatch {
  dark: Color = 0x171c2b
  checked(
    :twill,
    [
      (40, ground),
      (8, dark),
      (24, band),
      (4, line),
      (24, band),
      (8, dark),
      (40, ground),
      (4, 0xefe8d8),
    ],
    1.0,
  )
}

pub fn houndstooth(dark: Color, thread_mm: F32) -> Swatch {
  checked(:twill, [(4, dark), (4, 0xf4efe4)], thread_mm)
}

pub fn gingham(color: Color) -> Swatch { checked(:tabby, [(32, color), (32, 0xfaf6ee)], 0.9) }

pub fn herringbone(dark: Color, light: Color) -> Swatch {
  striped(:herringbone, [(64, dark)], light, 2.6)
}

pub fn ticking(line: Color) -> Swatch {
  cream: Color = 0xf2ead8
  awning([(20, cream), (2, line), (3, cream), (8, line), (3, cream), (2, line)])
}

pub fn walnut() -> Swatch {
  awning([(3, 0x7a4d2b), (2, 0x5f391e), (5, 0x87572f), (1, 0x5f391e)])
}

// Stripes of solid color, in bands of so many millimeters. One row of texels is enough for those.
pub fn awning(bands: [(Int, Color)]) -> Swatch {
  colors = threads(bands)
  Swatch.new(Picture { width: colors.size, height: 1, pixels: colors }, F32(colors.size))
}

// A hide's pebbles shine more than the creases between them.
pub fn leather(color: Color) -> Swatch {
  var rng = random.new(1)
  grain = Picture.filled_by(64, 64, (_, _) => dimmed(0xffffff, 0.72 + 0.28 * rng.float()))
  Swatch.new(Picture.filled(64, 64, color), 200.0).with_sheen_picture(:leather, grain)
}

pub fn velvet(color: Color, pile: Color) -> Swatch { Swatch.plain(color).with_sheen(:velvet, pile) }

pub fn satin(color: Color, sheen: Color) -> Swatch { Swatch.plain(color).with_sheen(:satin, sheen) }

// The cloth is all one color, and only its figure shines. Its rows of palmettes are staggered, with
// a vine between them.
pub fn damask(color: Color, sheen: Color) -> Swatch {
  (width, height) = (256, 384)
  figure = Picture.filled_by(width, height, (x, y) => {
    at = vec2(F64(x) + 0.5 - F64(width / 2), F64(height / 2) - F64(y) - 0.5).scale(2.0 / F64(width))
    vine = 0.5 + 0.46 * (tau * at.y / 3.0).cos()
    from_corner = vec2(1.0 - at.x.abs(), at.y - 1.5 * at.y.sign())
    is_figure = (at.x.abs() - vine).abs() < 0.03
      or is_palmette(vec2(at.x.abs(), at.y))
      or is_palmette(from_corner)
    if is_figure { sheen } else { 0 }
  })

  Swatch.new(Picture.filled(width, height, color), 240.0).with_sheen_picture(:satin, figure)
}

// The right half of a palmette: each leaf's angle from upright, its length and how far it curls.
const leaves: List<(F64, F64, F64)> = [
  (0.0, 1.2, 0.0),
  (17.0, 0.86, 22.0),
  (42.0, 0.74, 36.0),
  (76.0, 0.62, 44.0),
  (125.0, 0.46, 24.0),
  (180.0, 0.7, 0.0),
]

fn is_palmette(at: Vec2<F64>) -> Bool {
  from_stem = at + vec2(0.0, 0.2)
  (distance, degrees) = (from_stem.length(), from_stem.x.atan2(from_stem.y).to_degrees())
  distance < 0.08 or leaves.any(((angle, length, curl)) => {
    along = distance / length
    aside = distance * (degrees - angle - curl * along * along).to_radians().abs()
    distance > 0.12 and aside < 0.9 * length * along * along * (1.0 - along)
  })
}
