# Notes

## Open questions
- Where a vertex's normal leans more than about 60 degrees from its triangle's own, as on a coarse mesh with a sharp seam, a low lamp can speckle the cloth with its own shadow. The spec says nothing of shadows. Looking them up by the triangle's own normal should stop that, but would change every shaded picture a little. Is that wanted?

## Rules that must always hold
1. Changing one panel's fabric never alters another panel's pixels, or the background.
2. Changing a panel's fabric redraws all of that panel, so none of the old fabric shows, and it visits no other pixel.
3. A stripe keeps its real size, however far away the cloth is and however finely the swatch was scanned.
4. A weave that's too fine to see shows as its average color and doesn't shimmer, while stripes that run away from the camera stay sharp. It's too fine at a period of one pixel or less. From two pixels down to one it fades, within README.md's figures, and the picture isn't softened to lessen that moiré.
5. A plain swatch comes through filtering with exactly its original color. Lighting shades it, so its color is exact in even, full light.
6. Each pixel shows one panel, the nearest, and there are no pinholes between triangles. A seam or an outline is never a mix of two, so for smooth ones a caller draws at twice the size and halves the picture.

## Other rules
- Colors are averaged and shaded as amounts of light, so a fine black and white weave looks like sRGB 188 and not 128.
- Lamps are white and cloth is matte. Light beyond white is cut off in each channel.
- Triangles are seen and lit from both sides. Where two panels are equally near, to a part in 10^11, the earlier one shows.
- A triangle is taken to be edge on, and isn't drawn, if it's over about 10^14 times as wide as the eye is high above it.
- A pixel takes at most 15 samples. Cloth that's foreshortened more than 8 to 1 blurs across its slant, rather than shimmer.
- A swatch repeats forever in both directions, and its pixels are square. When it's magnified, they blend smoothly.
- Levels' sides are rounded down, so stripes fade a little sooner in a scan that's just under a power of two. A repeat of 1,000 pixels is nearly flat once it covers 2.5 of the picture's, where one of 1,024 still shows.
- A picture or a swatch is from 1 to 32,768 pixels a side, because the filter's indexes have 32 bits.
- Panels, triangles and vertices are numbered in 31 bits, so a model with over two billion of any of them panics.
