# Notes

## Rules that must always hold
These hold in every finish, and whatever shape a swatch's pixels are. Rules 2 and 3 hold for a sheen picture as they do for a repeat.

1. Changing a panel's fabric or finish redraws all of that panel, and visits no other pixel. So the panel looks the same whatever it wore before, and the other panels and the background are never altered.
2. A pattern keeps the real width and height that were given, however it's turned, however far away the cloth is and however finely the swatch was scanned.
3. A weave that's too fine to see shows as its average color and doesn't shimmer, while stripes that run away from the camera stay sharp. It's too fine at a period of one pixel or less. From two pixels down to one it fades, within README.md's figures for its kind of weave, and the picture isn't softened to lessen that moiré. A plain weave is held to the figures for the thinnest stripes, or five steps more. Twills, ribs and larger checks have higher figures of their own.
4. A plain swatch comes through filtering with exactly its original color. Lighting shades it, so its color is exact in even, full light.
5. Each pixel shows one panel, the nearest, or the earlier in a tie, and there are no pinholes between triangles. A seam or an outline is never a mix of two panels.
6. Plain cloth never shows a shadow that nothing casts. The caller's normals decide how brightly a lamp lights the cloth, and only the triangles decide whether it reaches it. So a flat or convex piece casts no shadow on those of its own triangles whose seen side faces the lamp, with any normals, winding or unit, and the demo's chair shows no facets, in the studio's light or under one lamp. The one exception is the thin line at the very bottom of a fold, which reads as a crease. README.md says which folds have it.
7. A real shadow falls where it should, and starts close to what casts it. A lamp that's behind flat cloth doesn't shine through it, except close to its edge. README.md's figures say how close both have to be.
8. A finish only adds light, and only a lamp's. No channel of any pixel is darker than in the same cloth matte. Where no lamp reaches, or the sheen is black throughout, the pixel is exactly the matte one.

## Other rules
These are the ones that neither SPEC.md nor README.md gives.

### Light
- Colors are averaged and shaded as amounts of light, so a fine black and white weave looks like sRGB 188 and not 128.
- Lamps are white. Light beyond white is cut off in each channel, after any sheen has been added.
- Plain cloth in uniform shade may vary by one step.
- A soft lamp whose angle is infinite or NaN has the view refused, as bad lighting.
- In README.md's formulas for a pixel's shine, a dot product below 0 counts as 0, and so does n·h if the lamp is right opposite the eye.
- A panel that casts no shadow doesn't block a lamp that's behind it either, so it's lit wherever its normals lean toward that lamp.
- If what casts shadows is over about ten million shadow pixels deep, as a lamp sees it, light can get through cloth and shadows start further from it.

### Models
- Triangles are seen and lit from both sides.
- Two panels are tied if they're equally near to a part in 10^11.
- A triangle is taken to be edge on, and isn't drawn, if it's over about 10^14 times as wide as the eye is high above it.

### Swatches
- A picture or a swatch is from 1 to 32,768 pixels a side, because the filter's indexes have 32 bits.
- A swatch repeats forever in both directions. When it's magnified, its pixels blend smoothly.
- A height that wasn't given reads back rounded to an F32, so beyond that range it reads as 0 or infinity. Giving the height that square pixels read back draws exactly the same picture.
- A pixel takes at most 15 samples of a swatch whose pixels are square. Any other can take up to 127, since fewer would blur stripes that rule 3 keeps sharp. In either, cloth that's foreshortened more than 8 to 1 blurs across its slant, rather than shimmer.
- Levels' sides are rounded down, so stripes fade a little sooner in a scan that's just under a power of two. A repeat of 1,000 pixels is nearly flat once it covers 2.5 of the picture's, where one of 1,024 still shows.
- A plain weave starts to fade at a period of 2.5 pixels, as stripes of one pixel do. The patch that it's found in can run on into the repeats around it.
- Fading a plain weave may cost stripes with a period of 4 pixels or more five steps of contrast, or more on cloth that's foreshortened more than 8 to 1. Where each of the swatch's pixels covers 3 or more of the picture's both ways, it alters a pixel by one step at most.

### Time and memory
- A scan may take 1.5 times as long to redraw with a sheen of one color as it does matte, and 2.5 times with a sheen picture. Matte cloth pays nothing for finishes.
- Finishes may take 12 of the bytes that a view keeps for each pixel. If the model casts shadows, they may take up to half of the time to draw the view.
- Watching for plain weaves may add a tenth to the time to redraw a scan.
