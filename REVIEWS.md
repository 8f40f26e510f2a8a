# Reviews

## 2027-01-07, at 8ad804f
I found one bug, in how fine weaves fade.

### Bug: a plain weave's moiré is far over README.md's figures
**Input.** A loom's design file of a plain weave, with a pixel for each crossing: `Picture.filled_by(2, 2, (x, y) => if (x + y) % 2 == 0 { 0xffffff } else { 0 })`. Its pixels are square, its width is in the table, and its placement is `Placement { degrees: 45.0 }`. The wall is the square from -300 to 300 in the plane z = 0, with its cloth at (x + 300, 300 − y). The camera is 600 by 600, at (0, 0, 300), and looks at the origin with an angle of 90 degrees, so a pixel shows one square millimeter. The light is even. Turned like that, the weave repeats both across and down the picture at the period below.

**The right answer.** Rule 4 in NOTES.md says that a weave doesn't shimmer at a period of one pixel or less, and that from two pixels down to one it fades "within README.md's figures". README.md allows other swatches "a few steps more" than its table.

**What it did.** It varied by up to 2.6 times as much:

| Width, in mm | 2.8 | 2.48 | 2.13 | 1.77 | 1.41 |
|-|-:|-:|-:|-:|-:|
| Period, in pixels | 1.98 | 1.75 | 1.51 | 1.25 | 1.00 |
| README.md's figure | 140 | 102 | 66 | 40 | 27 |
| The picture's grays | 8 to 255 | 28 to 254 | 84 to 245 | 125 to 230 | 167 to 205 |
| So they vary by | 247 | 226 | 161 | 105 | 38 |

It's about the same unturned, and in pixels that aren't square. A twill of 3 by 3 pixels, white where `(x + y) % 3 == 0`, is over too, on cloth that's foreshortened 1.8 to 1 across its diagonal stripes: 57 at a period of 1.25, and 83 at 1.5. The plain weave is within a few steps of the figures if each crossing is 2 by 2 pixels, and well within them if the view is drawn at twice the size and halved.

README.md's table was measured on stripes, and rule 4 applies it to any weave. Rule 4 also says not to soften the picture, so the owner may want the figures to change, and not the filter. If a weave's period is meant to be measured along its threads, it's the width above, and rule 4 should say so.

### For the owner to decide
- **Should a soft lamp that's spread over 180 degrees be refused?** `add_soft_lamp(lamp, 360.0, 40)`, meant as light from all around, puts all 40 lamps in one direction, with no warning. 270 gives the same as 90. README.md doesn't say what the angle is measured from, or give its range.
- **Should a scan's size in pixels change how soon its stripes fade?** NOTES.md names this gap. One black and one white stripe, in a repeat that covers 2.51 pixels, vary by 57 steps if it's 1,024 pixels square, 6 if it's 1,000, and 1 if it's 1,023. At 4 pixels they vary by 104, 92 and 89.
- **Should a pixel of exactly 8 to 1, in decimals, always be taken?** A repeat of 300 by 100 pixels at 24.3 by 64.8 mm is refused, since as F32s it's just over. One of 100 by 300 at 10.1 by 242.4 mm is taken.

### What else I tried, and found right
All of it was through a caller in a project of its own, in an optimized build.
- 3,000 motifs with known colors, of any height and placement, on sheared cloth, as grounds and as sheen pictures. All 4.4 million pixels that were checked were within a step.
- Stripes and pinstripes, in repeats of odd and even sizes and pixels of any shape, at slants up to 30 to 1. They're within a few steps of README.md's figures, and those that run away from the camera are about as sharp in any shape of pixel.
- 95,000 models with cloth places, normals, swatch sizes, placements and lamps from all over an F32's range. Nothing panicked, and rules 1, 10 and 11 held.
- The chair with a panel for each triangle, listed twice over, and dressed by several threads at once. Each gave exactly the same picture.
- Views of 32,768 by 1 and by 2,048, both ways round, a swatch of 32,767 square with pixels of 8 to 1, and a `shadow_detail` of 1 and of 32,768. The slowest took 14 s.
- Bad and extreme cameras, an empty model, and 3,000 halvings against a plain version.
- Two gaps that the owner has accepted, a lamp under a board and a dark sheen picture, are within what README.md says.

## 2027-01-07, at 52c0c4f
The last review was mostly of the filter, so I looked at shadows, shading and ties between panels. I found two small bugs, which both need unusual input. The moiré bug above is still open.

### Bug: of two panels in one plane, the later one can hide the earlier
**Input.** Panel 0 is a rug, the square from -600 to 600 in x and z at y = 0. Panel 1 is a floor, the square from -1e9 to 1e9 at y = 0. Each has its corners and triangles in the order of README.md's board. The camera is `Camera { width: 640, height: 480, eye: vec3(1500, 1380, 2350), target: vec3(0, 0, 0) }`, and the light is even.

**The right answer.** The rug shows on all 56,318 pixels that it has without the floor. The two are exactly equally near, and NOTES.md says that the earlier one then shows. README.md allows floors far wider than this one.

**What it did.** The floor took all of those pixels, so the rug vanished with no warning. From the demo's `chair.camera(1000, 1000)`, half of the rug vanished, along the floor's diagonal. With a floor from -1e8 to 1e8, both were right.

Thin triangles go wrong too, at ordinary sizes. Use the demo's floor, from -30,000 to 30,000, and cut the rug into 2,000 strips that run along x, of two triangles each. From `chair.camera(1000, 1000)` with its eye at (1500, 150, 2350), the floor shows through 1,466 of the rug's 48,160 pixels. If the floor is listed first, the rug shows through on 1,557. A rug of 600 strips, a grid of 600 by 600 and fans of up to 1,024 triangles were right.

### Bug: a box shadows its own top, under a lamp that's overhead
**Input.** A box has its corners at (x, z) = (-300, 0), (0, -300), (300, 0) and (0, 300), and goes from y = 0 to 100. Its top and four sides are each a panel of two triangles, with normals of zero, in `Swatch.plain(0xffffff)`. The ambient light is 0.25, and there's one lamp of 0.75, toward `vec3(angle.cos(), angle.sin(), 0)` where `angle` is `F32(90).to_radians()`. That's (-4.371139e-8, 1, 0), as any caller gets who aims a lamp by its angle. The camera is 2048 by 1536, at (0, 1500, 900), and looks at the origin.

**The right answer.** The whole top is 255. It faces the lamp and nothing is above it, and rule 7 says that a convex piece casts no shadow on such a triangle.

**What it did.** The top has a dark line, about three pixels wide, along its edge from (0, -300) to (300, 0). It has 1,123 pixels under 255, and pixel (1186, 406) is 146, where full shadow is 137. Heights of 60, 70, 80 and 90 have a line too, and so does an octagon that's 60 high. There's none with a lamp toward exactly (0, 1, 0), or with a `shadow_detail` of 256 or 1,024.

### For the owner to decide
- **Should a fold have a dark line where one side casts no shadow?** README.md advises `casts_shadow: false` for a floor, and says that a right angle doesn't shadow itself under a lamp that's 15 degrees above both sides. Stand a wall 800 wide and 400 high in the plane z = 0 on such a floor, with the light above but the lamp toward (2, 2, 1), which is 19 degrees above the wall. The floor gets a thin line at the wall's foot, down to 163 from 225. Away from the wall's ends, there's none if the floor casts shadows. README.md's exception for "the cloth's edge" may be meant to cover this.
- **Should plain cloth in uniform shade be one color?** README.md's board in `Swatch.plain(0xf7f7f7)` and `Lighting { ambient: 0.25 }` is speckled, with 44,427 pixels of 133 and 27,845 of 132. So are 28 of the 256 grays at that ambient light, and none at 0.5. It's only one step, and rule 5 only promises an exact color in full light.

### What else I tried
All of it was through a caller in a project of its own, in an optimized build, apart from the demo.
- The chair against a plain ray tracer, under five lamps with a `shadow_detail` of 4,096. All 8,100 pixels showed the right panel, and at most 9 differed on whether they're in shadow. By eye, it showed no facets under low or overhead lamps.
- The tops of prisms of 3 to 32 sides, under lamps at every 15 degrees. Of 5,184 pictures, 21 had a false shadow like the box's. All but one had the lamp overhead, and that one was two pixels, off by up to two steps.
- A repeat against itself turned by a quarter and placed back, or moved by whole repeats and whole turns, in pixels of several shapes. They were within a step. So was one that's tiled 2 by 2, if its sides are powers of two. One of 37 by 91 differed by up to 56 steps, which looks like the gap that NOTES.md names for such sides.
- Redrawing times at 0, 37 and 90 degrees, on the chair and on a flat wall. The angle made little difference. A sheen took up to 1.5 times as long and a sheen picture up to 2.6, which is within this machine's noise of NOTES.md's limits.
- The demo, with no argument and with a missing folder. Each gave a plain message.
