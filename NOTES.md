# Notes

## Open questions
- Rule 7 isn't met at the very bottom of a fold that's sharper than a right angle, where the other side can cast a thin, dark line though the lamp shines in. The same line marks the crevices between the chair's cushions, and the triangles don't tell the two apart, so it was kept with the chair's look. Should it go from both?
- The light that gets past an edge (rule 8) is also what keeps the chair from showing facets. On flat cloth with leaning normals it reaches far in, if the lamp is only just behind the cloth (README.md has the figures). Is that close enough? Stopping it would mean finding each triangle's neighbors, to tell flat cloth from curved.

## Rules that must always hold
1. Changing one panel's fabric never alters another panel's pixels, or the background.
2. Changing a panel's fabric redraws all of that panel, so none of the old fabric shows, and it visits no other pixel.
3. A stripe keeps its real size, however far away the cloth is and however finely the swatch was scanned.
4. A weave that's too fine to see shows as its average color and doesn't shimmer, while stripes that run away from the camera stay sharp. It's too fine at a period of one pixel or less. From two pixels down to one it fades, within README.md's figures, and the picture isn't softened to lessen that moiré.
5. A plain swatch comes through filtering with exactly its original color. Lighting shades it, so its color is exact in even, full light.
6. Each pixel shows one panel, the nearest, and there are no pinholes between triangles. A seam or an outline is never a mix of two, so for smooth ones a caller draws at twice the size and halves the picture.
7. Plain cloth never shows a shadow that nothing casts. The caller's normals decide how brightly a lamp lights the cloth, and only the triangles decide whether it reaches it. So a flat or convex piece casts no shadow on those of its own triangles whose seen side faces the lamp, with any normals, winding or unit.
8. A real shadow falls where it should, and starts close to what casts it. A lamp that's behind flat cloth doesn't shine through it, except close to its edge. README.md says how close, for both.
9. The demo's chair shows no facets, in the studio's light or under one lamp.

## Other rules
- Colors are averaged and shaded as amounts of light, so a fine black and white weave looks like sRGB 188 and not 128.
- Lamps are white and cloth is matte. Light beyond white is cut off in each channel.
- Triangles are seen and lit from both sides. Where two panels are equally near, to a part in 10^11, the earlier one shows.
- A panel that casts no shadow doesn't block a lamp that's behind it either, so it's lit wherever its normals lean toward that lamp.
- If what casts shadows is over about ten million shadow pixels deep, as a lamp sees it, light can get through cloth and shadows start further from it.
- A triangle is taken to be edge on, and isn't drawn, if it's over about 10^14 times as wide as the eye is high above it.
- A pixel takes at most 15 samples. Cloth that's foreshortened more than 8 to 1 blurs across its slant, rather than shimmer.
- A swatch repeats forever in both directions, and its pixels are square. When it's magnified, they blend smoothly.
- Levels' sides are rounded down, so stripes fade a little sooner in a scan that's just under a power of two. A repeat of 1,000 pixels is nearly flat once it covers 2.5 of the picture's, where one of 1,024 still shows.
- A picture or a swatch is from 1 to 32,768 pixels a side, because the filter's indexes have 32 bits.
- Panels, triangles and vertices are numbered in 31 bits, so a model with over two billion of any of them panics.
