// Where a swatch's pattern lies on the cloth.
import vectors { Vec2, vec2 }
import ./levels { Levels }
import ./stretch { Stretch }
import ./swatch { Swatch }

// How a pattern is laid on a panel, at its real size: first turned clockwise about its top left
// corner, and then moved so that the corner is at `origin_mm` on the cloth.
pub data Placement { degrees: F32 = 0.0, origin_mm: Vec2<F32> = vec2(0.0, 0.0) }

// Takes millimeters on the cloth to repeats of the swatch, and those to its texels.
pub type Mapping {
  // Where in a repeat the cloth's zero is. Keeping whole repeats would use up an F32's digits.
  pub readonly start: Vec2<F32>,
  pub readonly to_u: Vec2<F32>,
  pub readonly to_v: Vec2<F32>,
  pub readonly texels_per_mm: F32,

  // How many columns and rows a millimeter crosses.
  pub readonly to_column: Vec2<F32>,
  pub readonly to_row: Vec2<F32>,
  pub readonly fine: Levels,
  pub readonly coarse: Levels,

  // What makes the texels as high as they're wide, unless they are already.
  pub readonly stretch: Stretch?,
}

pub fn Mapping.of(cloth: Swatch, placement: Placement) -> Mapping {
  claim never panics

  angle = F64(placement.degrees).to_radians()
  (texels_per_mm, rows_per_mm) = (cloth.columns_per_mm(), cloth.rows_per_mm())
  down = vec2(-angle.sin(), angle.cos())
  to_u = vec2(angle.cos(), angle.sin()).scale(texels_per_mm / F64(cloth.width))
  to_v = down.scale(rows_per_mm / F64(cloth.height))
  zero = -placement.origin_mm.to_f64()
  factor = rows_per_mm / texels_per_mm
  Mapping {
    start: vec2(zero.dot(to_u), zero.dot(to_v)).map(repeats => repeats - repeats.floor()).to_f32(),
    to_u: to_u.to_f32(),
    to_v: to_v.to_f32(),
    texels_per_mm: F32(texels_per_mm),
    to_column: to_u.scale(F64(cloth.width)).to_f32(),
    to_row: to_v.scale(F64(cloth.height)).to_f32(),
    fine: Levels.of(cloth, 0),
    coarse: Levels.of(cloth, 1),
    stretch: if factor == 1.0 { none } else { Stretch { down, factor } },
  }
}

// The same mapping, for cloth that needs no stretching whatever shape its texels are.
pub fn Mapping.unstretched(self) -> Mapping { Mapping { ..self, stretch: none } }
