# Reviews

## 2027-01-07, at 8ad804f
I found one bug, in how fine weaves fade.

### Bug: a plain weave's moiré is far over README.md's figures
**Input.** A loom's design file of a plain weave, with a pixel for each crossing: `Picture.filled_by(2, 2, (x, y) => if (x + y) % 2 == 0 { 0xffffff } else { 0 })`. Its pixels are square, its width is in the table, and its placement is `Placement { degrees: 45.0 }`. The wall is the square from -300 to 300 in the plane z = 0, with its cloth at (x + 300, 300 − y). The camera is 600 by 600, at (0, 0, 300), and looks at the origin with an angle of 90 degrees, so a pixel shows one square millimeter. The light is even. Turned like that, the weave repeats both across and down the picture at the period below.

**The right answer.** Rule 4 in NOTES.md says that a weave doesn't shimmer at a period of one pixel or less, and that from two pixels down to one it fades "within README.md's figures". README.md allows other swatches "a few steps more" than its table.

**What it did.** It varied by up to 2.6 times as much:

| Width, in mm | 2.8 | 2.48 | 2.13 | 1.77 | 1.41 |
|-|-:|-:|-:|-:|-:|
| Period, in pixels | 1.98 | 1.75 | 1.51 | 1.25 | 1.00 |
| README.md's figure | 140 | 102 | 66 | 40 | 27 |
| The picture's grays | 8 to 255 | 28 to 254 | 84 to 245 | 125 to 230 | 167 to 205 |
| So they vary by | 247 | 226 | 161 | 105 | 38 |

It's about the same unturned, and in pixels that aren't square. A twill of 3 by 3 pixels, white where `(x + y) % 3 == 0`, is over too, on cloth that's foreshortened 1.8 to 1 across its diagonal stripes: 57 at a period of 1.25, and 83 at 1.5. The plain weave is within a few steps of the figures if each crossing is 2 by 2 pixels, and well within them if the view is drawn at twice the size and halved.

README.md's table was measured on stripes, and rule 4 applies it to any weave. Rule 4 also says not to soften the picture, so the owner may want the figures to change, and not the filter. If a weave's period is meant to be measured along its threads, it's the width above, and rule 4 should say so.

### For the owner to decide
- **Should a soft lamp that's spread over 180 degrees be refused?** `add_soft_lamp(lamp, 360.0, 40)`, meant as light from all around, puts all 40 lamps in one direction, with no warning. 270 gives the same as 90. README.md doesn't say what the angle is measured from, or give its range.
- **Should a scan's size in pixels change how soon its stripes fade?** NOTES.md names this gap. One black and one white stripe, in a repeat that covers 2.51 pixels, vary by 57 steps if it's 1,024 pixels square, 6 if it's 1,000, and 1 if it's 1,023. At 4 pixels they vary by 104, 92 and 89.
- **Should a pixel of exactly 8 to 1, in decimals, always be taken?** A repeat of 300 by 100 pixels at 24.3 by 64.8 mm is refused, since as F32s it's just over. One of 100 by 300 at 10.1 by 242.4 mm is taken.

### What else I tried, and found right
All of it was through a caller in a project of its own, in an optimized build.
- 3,000 motifs with known colors, of any height and placement, on sheared cloth, as grounds and as sheen pictures. All 4.4 million pixels that were checked were within a step.
- Stripes and pinstripes, in repeats of odd and even sizes and pixels of any shape, at slants up to 30 to 1. They're within a few steps of README.md's figures, and those that run away from the camera are about as sharp in any shape of pixel.
- 95,000 models with cloth places, normals, swatch sizes, placements and lamps from all over an F32's range. Nothing panicked, and rules 1, 10 and 11 held.
- The chair with a panel for each triangle, listed twice over, and dressed by several threads at once. Each gave exactly the same picture.
- Views of 32,768 by 1 and by 2,048, both ways round, a swatch of 32,767 square with pixels of 8 to 1, and a `shadow_detail` of 1 and of 32,768. The slowest took 14 s.
- Bad and extreme cameras, an empty model, and 3,000 halvings against a plain version.
- Two gaps that the owner has accepted, a lamp under a board and a dark sheen picture, are within what README.md says.
