# Notes

## Open questions
- Should a weave whose crossings are 1 by 2 pixels or longer, such as a rib, fade within README.md's first row too? Only a plain weave with a pixel for each crossing is faded on its own, so those stay up to about 50 steps over it. So do larger checks on slanted cloth, by less. README.md has the figures.

## Rules that must always hold
These hold in every finish, and whatever shape a swatch's pixels are. Rules 3, 4 and 12 hold for a sheen picture as they do for a repeat.

1. Changing one panel's fabric never alters another panel's pixels, or the background.
2. Changing a panel's fabric redraws all of that panel, so none of the old fabric shows, and it visits no other pixel.
3. A stripe keeps its real size, however far away the cloth is and however finely the swatch was scanned.
4. A weave that's too fine to see shows as its average color and doesn't shimmer, while stripes that run away from the camera stay sharp. It's too fine at a period of one pixel or less. From two pixels down to one it fades, within README.md's figures, and the picture isn't softened to lessen that moiré. A weave's period is measured across its stripes, and a plain weave's are whichever of its diagonals look wider. That fades within the first row of those figures, or five steps more, and a twill on slanted cloth may be over them.
5. A plain swatch comes through filtering with exactly its original color. Lighting shades it, so its color is exact in even, full light.
6. Each pixel shows one panel, the nearest, or the earlier in a tie, and there are no pinholes between triangles. A seam or an outline is never a mix of two, so for smooth ones a caller draws at twice the size and halves the picture.
7. Plain cloth never shows a shadow that nothing casts. The caller's normals decide how brightly a lamp lights the cloth, and only the triangles decide whether it reaches it. So a flat or convex piece casts no shadow on those of its own triangles whose seen side faces the lamp, with any normals, winding or unit. The one exception is the thin line at the very bottom of a sharp fold, which stays because it reads as a crease. Where cloth meets a panel that casts no shadow, such as a floor, the fold may have that line at any angle of the lamp. README.md says which folds have it.
8. A real shadow falls where it should, and starts close to what casts it. A lamp that's behind flat cloth doesn't shine through it, except close to its edge. The light that gets past an edge is close enough if it's within README.md's figures, which also say how close a shadow starts.
9. The demo's chair shows no facets, in the studio's light or under one lamp.
10. A finish only adds light, and only a lamp's. No channel of any pixel is darker than in the same cloth matte. Where no lamp reaches, or the sheen is black throughout, the pixel is exactly the matte one.
11. A panel looks the same whatever it wore before, and changing its finish alters no other pixel.
12. A motif has the real width and height that were given, however it's turned.

## Other rules
- Colors are averaged and shaded as amounts of light, so a fine black and white weave looks like sRGB 188 and not 128.
- Plain cloth in uniform shade may vary by one step.
- Lamps are white. Light beyond white is cut off in each channel, after any sheen has been added.
- A soft lamp whose angle is infinite or NaN has the view refused, as bad lighting.
- A swatch is matte unless it has a finish: satin, leather or velvet. Any view takes any finish on any panel.
- A pixel's shine is the sum, over the lamps, of the light that each gives it, shadow included, times (n·h)^8 for satin, (n·h)^64 for leather or (1 − n·e)² for velvet. Here n is the normal that shades it, e points to the eye, l to the lamp, and h along l + e, and all are unit vectors. A dot product below 0 counts as 0, and so does n·h if l + e is zero.
- A finish adds its sheen's light times the shine to the matte light, to within one sRGB step. A dark sheen picture may be over one step off where the shine is over 10.
- A sheen is one color, or a picture with the repeat's width and height in pixels. Such a picture has the repeat's real size, placement and filtering, and one of any other size is refused.
- Finishes don't slow the redrawing of matte cloth. A scan may take 1.5 times as long with a sheen of one color, and 2.5 times with a picture. For their sake, a view may keep 12 more bytes a pixel, and take twice as long to draw. That limit on its time is only for models that cast shadows.
- Triangles are seen and lit from both sides. Where two panels are equally near, to a part in 10^11, the earlier one shows. README.md says how wide or thin their triangles can be.
- A panel that casts no shadow doesn't block a lamp that's behind it either, so it's lit wherever its normals lean toward that lamp.
- If what casts shadows is over about ten million shadow pixels deep, as a lamp sees it, light can get through cloth and shadows start further from it.
- A triangle is taken to be edge on, and isn't drawn, if it's over about 10^14 times as wide as the eye is high above it.
- A pixel takes at most 15 samples of a swatch whose pixels are square. Any other can take up to 127, and so is slower to redraw, since fewer would blur stripes that rule 4 keeps sharp. In either, cloth that's foreshortened more than 8 to 1 blurs across its slant, rather than shimmer.
- Fading a plain weave may cost stripes with a period of 4 pixels or more five steps of contrast, unless the cloth is foreshortened more than 8 to 1. It may alter a pixel by one step where each of the swatch's covers 3 or more of the picture's both ways, and make a scan a tenth slower to redraw.
- A plain weave starts to fade at a period of 2.5 pixels, as stripes of one pixel do. It's only found in a patch that's at least 4 of the swatch's pixels a side, counting the repeats around it.
- A swatch repeats forever in both directions. When it's magnified, its pixels blend smoothly.
- A repeat fills the rectangle of its real width and height, and without a height its pixels are square. It's sized first, and then turned and moved, so its width and height turn with it.
- Any swatch's real height can be read back, and its size in pixels reads back as it was given. A height that wasn't given is rounded to an F32, so beyond that range it reads as 0 or infinity. Giving the height that square pixels read back draws exactly the same picture.
- A height is refused, with a problem of its own, if it isn't a finite number above 0, or if it would make a pixel over 8 times as high as wide, or as wide as high, by more than a part in a million. If the width is bad too, the problem is the width's.
- Levels' sides are rounded down, so stripes fade a little sooner in a scan that's just under a power of two. A repeat of 1,000 pixels is nearly flat once it covers 2.5 of the picture's, where one of 1,024 still shows.
- A picture or a swatch is from 1 to 32,768 pixels a side, because the filter's indexes have 32 bits.
- Panels, triangles and vertices are numbered in 31 bits, so a model with over two billion of any of them panics.
