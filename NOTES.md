# Notes

## Open questions
- The spec says that a plain swatch keeps exactly its color, and also that pixels are shaded. This is read as a rule about the filter: in even, full light the color is exact, and only the lighting can change it.
- The spec gives each pixel one panel, so a pixel on a seam or an outline is never a mix of two. For smooth outlines, a caller draws at twice the size and halves the picture.

## Rules that must always hold
1. Changing one panel's fabric never alters another panel's pixels, or the background.
2. Changing a panel's fabric redraws all of that panel, so none of the old fabric shows, and it visits no other pixel.
3. A stripe keeps its real size, however far away the cloth is and however finely the swatch was scanned.
4. A weave that's too fine to see shows as its average color and doesn't shimmer, while stripes that run away from the camera stay sharp.
5. A plain swatch comes through filtering with exactly its original color.
6. Each pixel shows the nearest panel, and there are no pinholes between triangles.
