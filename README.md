# upholstery
This package lets a furniture designer see one chair in hundreds of fabrics, without rendering it hundreds of times. It draws the model once, and records each pixel's place on the cloth and how it's lit. After that, changing a panel's fabric takes a few milliseconds. Patterns come out at their real size, and are filtered so that fine weaves don't shimmer.

## Getting started
A model is a list of *panels*, each of which is a set of triangles that's covered in one fabric. You draw the model into a `View`, make a `Swatch` of each fabric, and then *dress* each panel in a swatch.

To try it, make a project and add this package to it:

    stet new app tool empty
    cd app
    stet add PATH/TO/THIS/FOLDER local/upholstery

Replace src/main.stet with this program, which covers a board in blue and white stripes:

```stet
import local/upholstery { Camera, Panel, Picture, Swatch, Vertex, View }
import vectors { vec2, vec3 }

fn corner(x: F32, z: F32) -> Vertex {
  Vertex { position: vec3(x, 0.0, z), normal: vec3(0.0, 1.0, 0.0), cloth_mm: vec2(x, z) }
}

fn main() {
  board = Panel {
    vertices: [corner(-300, -300), corner(300, -300), corner(300, 300), corner(-300, 300)],
    triangles: [[0, 1, 2], [0, 2, 3]],
  }

  // Once for each model, camera and lighting.
  camera = Camera { width: 640, height: 480, eye: vec3(0, 500, 1200), target: vec3(0, 0, 0) }
  view = View.new([board], camera)

  // Once for each fabric: one repeat of its pattern, and how wide that really is.
  repeat = Picture.filled_by(64, 64, (x, _) => if x < 32 { 0x27457a } else { 0xffffff })
  stripes = Swatch.new(repeat, 40.0)

  // Whenever a panel changes.
  var picture = view.blank(0xeeeeee)
  view.dress(edit picture, 0, stripes)
  Console.print("{picture.at(330, 240).hex(6)} {picture.at(310, 240).hex(6)}")
}
```

Run it with `stet run src/main.stet`. It prints the colors of two pixels, one in a blue stripe and one in a white stripe. Both are a little darker than the cloth, because they're shaded:

    244173 f1f1f1

The demo saves a picture of a club chair in sixteen fabrics, with leather, velvet, satin and damask in the last row. It's a good program to start from. Run it from this folder:

    stet build demo/main.stet -o tmp/demo && tmp/demo tmp/chairs.png

## Your own model
- Each vertex says where it was on the flat cloth, in millimeters. Its position can be in any unit.
- Give a floor `casts_shadow: false`, so that the shadows' detail is spent on the chair.
- Of two panels that lie exactly in one plane, the earlier shows, so list a rug before its floor.
- For smooth outlines and seams, draw the view at twice the size and halve the picture.

## Calls
| Call | What it does |
|-|-|
| `View.new(panels, camera, lighting)` | Draws the model. A panel is known by its position in the list. The lighting is `Lighting.studio()` if it's left out. |
| `Swatch.new(repeat, width_mm, height_mm)` | Makes a fabric from a picture of one *repeat* of its pattern. The repeat can be any shape, and its sides needn't be powers of two. Its pixels are square if the height is left out. |
| `Swatch.plain(color)` | Makes a fabric that's all one color. |
| `view.blank(color)` | Makes a picture to draw in. Any picture of the view's size will do, such as a photo of a room. |
| `view.dress(edit picture, panel, swatch, placement)` | Redraws one panel. The optional `Placement { degrees, origin_mm }` turns and moves the pattern. |
| `Picture.from_rgb(width, height, bytes)`, `picture.to_rgb()` | Convert from and to the bytes that image libraries use. A color is sRGB, as `0xRRGGBB`. |
| `picture.halved()` | Blends the picture down to half of its width and height. |
| `view.panel_at(x, y)`, `view.panel_count()` | Say which panel a pixel shows, as for a click, and how many there are. |
| `swatch.width_mm`, `swatch.height_mm`, `swatch.width`, `swatch.height` | Give any swatch's real size, and its size in pixels. |
| `swatch.with_sheen(finish, color)`, `swatch.with_sheen_picture(finish, picture)` | Give the same cloth a [finish](#finishes), in place of any that it had. |
| `Lighting.studio()`, `Lighting.even()`, `Lighting { ambient, lamps }` | Give soft light with shadows, no shading at all, or your own lamps. |
| `lighting.add_soft_lamp(lamp, degrees, count)` | Adds a lamp with soft shadows, as `count` small ones. The angle is measured from the lamp's direction to the edge of its spread, so 90 is a dome and 180 is all around. |

Bad input fails with a `Problem`, and changes nothing. But a number that's outside its type's range, or that breaks a `require`, panics.

## A repeat's real height
A loom's design file has a pixel for each crossing of warp and weft, and those are seldom spaced alike. Give the height that the mill quotes, after the width, and a round medallion comes out round:

```stet
// The mill quotes a repeat of 320 mm across and 450 mm down.
fn jacquard(design: Picture) -> Swatch { Swatch.new(design, 320.0, 450.0) }
```

The repeat fills that rectangle of cloth, and so does a sheen picture. It's sized first, and then turned and moved by its placement, so its width and height turn with it. A pixel can be up to [8 times](#swatches) as high as wide, or as wide as high. Any that aren't square are [slower](#speed) to redraw, so leave the height out if a scan's pixels are meant to be square.

## Finishes
A swatch is matte unless you give it a finish, which is `:satin`, `:leather` or `:velvet`. Any view takes any finish on any panel. A finish has a *sheen*, which is the color that it shines in:

```stet
fn black_leather() -> Swatch { Swatch.plain(0x101010).with_sheen(:leather, 0xffffff) }

// A damask is all one color, and its pattern is in the sheen. Black doesn't shine.
fn damask(figure: Picture) -> Swatch {
  ground = Picture.filled(figure.width, figure.height, 0x701020)
  Swatch.new(ground, 240.0).with_sheen_picture(:satin, figure)
}
```

A sheen picture has to have the repeat's width and height in pixels, or it's refused with `:wrong_sheen_size`. `Swatch.plain`'s repeat is one pixel, so make a damask's ground with `Swatch.new`. The picture has the repeat's real size, and is placed and filtered with it.

A sheen only adds light, so start with a ground that's darker than the cloth should look:

| Cloth | Finish | Ground | Sheen |
|-|-|-|-|
| Polished black leather | `:leather` | `0x101010` | White, or `0xa0a0a0` for a duller hide. Noise in a picture makes a grain. |
| Tan leather | `:leather` | `0x7a3f1c` | White |
| Green velvet | `:velvet` | `0x032414` | `0x68c898`, a pale tint of the ground |
| Blue satin | `:satin` | `0x2c4078` | `0xc0d8ff`, a tint that's nearly white |
| Red damask | `:satin` | `0x701020` | A figure of `0xf08878` on black |

Each lamp's light at a pixel, shadow included, is multiplied by (n·h)^8 for satin, (n·h)^64 for leather or (1 − n·e)² for velvet. Here n is the normal, e points to the eye, and h is halfway between e and the lamp. The sum is the pixel's *shine*, and the sheen's light times that is added to the matte light. Ambient light gives none, so no finish shows in `Lighting.even()`.

## What's proved
`stet prove` shows that these hold for every input. In them, a panel's pixels are those that `panel_at` gives to it. Picking the right panel for a pixel is only tested, and so is working out its place on the cloth, its shade and its shine. The proofs rely on what Stet's own library claims, and only the last two say anything about panics.
- **Dressing a panel alters no other pixel,** in another panel or in the background. It's refused exactly when the panel is missing, the picture is the wrong size or the placement isn't finite, and then it alters no pixel at all.
- **It redraws all of that panel.** Each of its pixels gets a color that the filter gave for the new swatch, from exactly what the view recorded for that pixel. That this color is right, and doesn't depend on the pixels beside it, is only tested.
- **It only filters that panel's pixels,** and fewer than 16 spare ones in each band of rows. It visits only the bands from the panel's top to its bottom. That a larger picture doesn't slow it in some other way is only tested (test/small_change.stet).
- **A plain swatch keeps exactly its color** in `Lighting.even()`, on every pixel of the panel, for any model, camera, placement, finish and size of swatch (proved.stet). In other lighting, it does so on each pixel that gets exactly full light, if the cloth is matte or no finish would shine there.
- **On a plain ground, a finish darkens no channel,** and a pixel with no shine gets exactly the matte color. That's proved of the function that colors the pixels (`sheen.colors`). The same for a patterned ground or a black sheen, and that there's no shine in a shadow, are only tested.
- **A view has the camera's size and the model's number of panels,** and `panel_at` only gives panels that exist. `View.new` only refuses a vertex that isn't finite, a triangle with a missing vertex, a brightness that's negative or isn't finite, a lamp with no direction, or a bad camera. It never refuses `Lighting.even()`. Which cameras are bad, and which lamps have no direction, are only tested.
- **A swatch keeps the size in pixels, real width and real height that it was given.** It's refused exactly when its width or height is bad, with the width's problem if the width is, and otherwise the height's. The height that's worked out when none is given, and that a pattern is drawn at these sizes, are only tested.
- **Giving a swatch a finish changes nothing else about it,** and a sheen picture is refused exactly when it isn't the repeat's size in pixels. That the swatch keeps the finish and sheen that it was given is only tested.
- **The form that a swatch stores colors in loses nothing:** any color can be converted to it and back. That a swatch holds the right pattern, in the repeat and in its smaller copies, is only tested.
- **These calls never panic:** making a view, a swatch or lighting, `panel_at`, `blank`, and filling a picture with one color, converting it to or from bytes, or halving it. There are three exceptions: a call that breaks its own `require` or a parameter's range, running out of memory, and a model with over two billion panels, triangles or vertices.
- **That dressing never panics is only partly proved.** Within a band of rows, it could only panic by reading outside the swatch, which is checked on every read. That it never reads outside, and that the few lines that hand out the bands never panic, are only tested.

For speed, a plain swatch in shade is only filtered where rounding could decide a pixel's color. The bound on that rounding is proved for a model of the filter (src/proofs/rounding.stet). That the filter matches the model is only tested.

## What's only tested
- Each pixel shows the panel that a ray through it meets first, with no pinholes between triangles. That includes cameras up to a billion units away, triangles up to a billion units long, floors up to a trillion times as wide as the camera is high, and sheets that are all but edge on. Of two panels in one plane, of any tilt, the earlier shows.
- Each pixel shows the place in the pattern that a ray through it meets, for any camera, swatch and placement, with or without a height. So a stripe keeps its real size, and a motif its real width and height.
- A weave that's too fine to see has its mean light, and fades within the figures under [Moiré](#moiré). Stripes that run away from the camera stay sharp. Stripes are about as sharp, and fade as much, in pixels that aren't square. Fading a plain weave leaves stripes with a period of 4 pixels or more as sharp, in any direction.
- A wide, plain ground in a pattern keeps its exact color, for every value of each channel, at many sizes and slants.
- A swatch keeps a *ladder* of smaller copies of its repeat, and each of them has the repeat's mean light. The ladder and the filter are within one sRGB step of slow, obvious versions (src/slow.tests).
- Each finish is within one sRGB step of its formula. It's compared with rays for any camera, lamps and normals, and with the slow filter for any sheen picture, with shines up to 2.
- A finish only adds light, and none where no lamp reaches or the sheen is black. A panel looks the same whatever it wore before.
- Shading matches a few scenes that were worked out by hand, and a soft lamp evenly fills any angle. The order of the vertices, and any that no triangle uses, make no difference.
- All that's said under [Shadows](#shadows) holds for generated sheets, folds and convex pieces with any normals, in any unit, even with sides that are all but edge on to the lamp. The chair's seat shows no facets from its own shadow under one lamp, in any finish.
- The vector code for the filter, the ladder, halving, shadow maps, footprints and matte shading gives exactly what a scalar version does.
- The tests pass on an optimized build too (test/optimized_tests.sh). Optimized builds, with and without AVX-512, draw a few hundred pictures exactly as a build without vectors does (test/vector_code.sh), and as they were recorded (test/same_pictures.sh).

To check all of this, run `stet prove --thorough` and then `stet test --thorough --scripts`. The tests in tests/ use the package as a caller does, those in src/ try its parts, and the scripts in test/ run built programs, such as checksums/main.stet.

## Speed
These times are for the demo's chair (117,000 triangles) and its floor at 2048 by 2048, in 300 fabrics that are mostly scans of 600 to 2,000 pixels a side. Each is the median of five runs of this, all on one AMD EPYC:

    stet build bench/main.stet -o tmp/bench && tmp/bench 2048 300

| | Four cores | One core | Four, without AVX-512 |
|-|-:|-:|-:|
| Drawing the view, once, with 64 lamps' shadows | 0.42 s | 1.2 s | 0.46 s |
| Making a swatch from bytes | 1.3 ms | 3.6 ms | 2.1 ms |
| Redrawing one of the chair's six upholstered panels | 2.3 ms | 8 ms | 2.7 ms |
| Redrawing the whole chair | 12 ms | 43 ms | 15 ms |
| The whole chair, with a sheen of one color | 13 ms | 47 ms | 16 ms |
| The whole chair, with a sheen picture | 25 ms | 91 ms | 33 ms |
| The whole chair, in plain leather | 3.2 ms | 11 ms | 3.5 ms |
| The whole chair, in pixels that are only just off square | 14 ms | 51 ms | 18 ms |
| The whole chair, in pixels of 1.25 to 1 | 14 ms | 53 ms | 19 ms |
| The whole chair, in pixels of 2 to 1 | 16 ms | 61 ms | 21 ms |
| The whole chair, in pixels of 8 to 1 | 31 ms | 116 ms | 41 ms |
| Halving the picture, and taking out its bytes | 1.7 ms | 5.2 ms | 2.5 ms |

The machine was shared, and at its quietest it took a half to two thirds as long, so go by how the rows compare. A swatch's pixels are square unless the row says otherwise.

**A height that's only just off square already makes a redraw slower,** since each of the panel's pixels then has to be measured again. A scan of 1,500 by 1,200 pixels that's 300 mm wide takes about a quarter longer at 241 mm high than at 240. Cloth that's all plain weave takes about 6% longer than a twill of the same size.

A view keeps about 38 bytes for each pixel of a curved panel and 23 for each of a large flat one, of which 8 are for finishes. A swatch keeps 5.3 for each of its own, and a sheen picture doubles that and the time to make it. Each lamp takes 1 MB more while the view is drawn, and four times as much for each doubling of `shadow_detail`.

## Limits
Look here if a picture isn't what you expected, or your input is unusual.

### Panels in one plane
The earlier panel shows at any tilt, for a floor up to a trillion times as wide as the camera is high above it, and for triangles down to a millionth of a pixel thin. A thinner one isn't drawn at all. Rounding to F32s can move a corner out of a tilted plane, and then whichever panel is really nearer shows.

### Swatches
A height is refused with `:bad_repeat_height` if it isn't a finite number above 0, or if it would make a pixel over 8 times as high as wide, or as wide as high, by more than a part in a million. So a pixel that's exactly 8 to 1 in decimals is taken. If the width is bad too, the problem is `:bad_repeat_width`.

A dark sheen picture can be over one sRGB step from its formula where the shine is over 10. A sheen of one color stays within a step.

### Soft lamps
The sign of a soft lamp's angle makes no difference, and any finite angle beyond 180 gives just what 180 does.

### Shadows
Your normals decide how brightly a lamp lights the cloth, and only the triangles decide whether it reaches it. Each lamp draws the panels that cast shadows `shadow_detail` pixels across, which is 512 unless you set it. One of those *shadow pixels* is about 2 mm for the demo's chair, and at most 1.7 mm for the board above.
- A flat or convex piece casts no shadow on those of its own triangles whose seen side faces the lamp, however far the normals lean.
- A shadow's edge is within 3.5 shadow pixels of its true place, as the lamp sees it. Cloth casts its full shadow on whatever is over 4 of them behind it.
- A lamp that's behind flat cloth doesn't shine through it, except within 3.5 shadow pixels of its edge, as the lamp sees it. Along the cloth, that's divided by the sine of the lamp's angle to it. For the board, it's at most 12 mm if the lamp is 30 degrees under it, and 67 mm at 5 degrees, and within about half a degree the lamp can light all of it. That only shows where the normals lean toward the lamp.
- A fold of up to a right angle doesn't shadow itself, if the lamp is at least 15 degrees above both sides. A sharper fold, a lower lamp or the cloth's edge can leave a dark line at the very bottom, where the other side is within 3.5 shadow pixels. Where cloth meets a panel that casts no shadow, such as a floor, the fold may have that thin line at any angle of the lamp.

### Moiré
The *period* of some stripes is the width of a light one and a dark one together, in the picture's pixels. Stripes are too fine to see at a period of one pixel or less, and fade as it falls from two pixels to one. What's left of them shows as moiré. This is the most that black and white ones were found to vary, in sRGB steps of 255, at any of the slants that the tests try:

| Their period, in pixels | 1.99 | 1.9 | 1.75 | 1.5 | 1.25 | 1 or less |
|-|-:|-:|-:|-:|-:|-:|
| Each stripe is one of the swatch's pixels wide | 140 | 125 | 102 | 66 | 40 | 27 |
| Each is wider | 91 | 83 | 69 | 42 | 22 | 16 |

Other slants and swatches can give a few steps more, and a pinstripe falls between the rows. The most that was found at any slant was the same for pixels of any shape as for square ones, and the tests hold other shapes to it: the second row then starts 95, 86 and 70. Drawing at twice the size and halving the picture brings the worst down to about 75.

A weave's period is measured across its stripes, which for a plain weave are whichever of its diagonals look wider. With a pixel for each crossing, as in a loom's file, a plain weave fades within the first row above, however it's turned or slanted, in pixels of any shape, and as a sheen picture too. That holds inside any patch of it that's at least 4 pixels a side, even if its threads vary a little in color, and only such patches are softened for it. With 2 or 3 pixels a side for each crossing, it's within five steps more. Other weaves can go further over, and this is the most that was found:

| Their period, in pixels | 1.99 | 1.9 | 1.75 | 1.5 | 1.25 | 1 or less |
|-|-:|-:|-:|-:|-:|-:|
| A twill, on slanted cloth | 147 | 133 | 126 | 89 | 67 | 59 |
| So it's over the thinnest stripes by | 7 | 8 | 24 | 23 | 27 | 32 |
| Crossings of 1 by 2 pixels or longer, or of 4 by 4 or more on slanted cloth | 191 | 174 | 143 | 108 | 76 | 45 |
