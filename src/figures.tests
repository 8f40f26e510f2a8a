// README.md's figures for moiré, which rule 3 in NOTES.md holds the filter to.

// The most that black and white cloth may vary, in sRGB steps. `thin` is for stripes that are one
// texel wide, and `wide` is for any others. Stretching changes a slant, and square texels reach the
// figures in `wide_stretched` at slants that their own tests don't try. `rib` covers larger checks.
pub data Figures { period: F64, thin: Int, wide: Int, wide_stretched: Int, twill: Int, rib: Int }

pub const by_period: List<Figures> = [
  Figures { period: 1.99, thin: 140, wide: 91, wide_stretched: 95, twill: 147, rib: 191 },
  Figures { period: 1.9, thin: 125, wide: 83, wide_stretched: 86, twill: 133, rib: 174 },
  Figures { period: 1.75, thin: 102, wide: 69, wide_stretched: 70, twill: 126, rib: 143 },
  Figures { period: 1.5, thin: 66, wide: 42, wide_stretched: 42, twill: 89, rib: 108 },
  Figures { period: 1.25, thin: 40, wide: 22, wide_stretched: 22, twill: 67, rib: 76 },
  Figures { period: 1.0, thin: 27, wide: 16, wide_stretched: 16, twill: 59, rib: 45 },
]

pub const periods: List<F64> = by_period.map(it => it.period)

// The figures for one of those periods. The last holds for any period under it too.
pub fn at(period: F64) -> Figures {
  by_period.first_where(it => it.period == max(period, 1.0)) else panic("it has no figures")
}

// A tabby may vary by five steps more than thin stripes.
pub fn Figures.tabby(self) -> Int { @thin + 5 }
