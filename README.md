# upholstery
A package for seeing one chair in hundreds of fabrics. It draws the model once, and records each pixel's panel, place on the cloth, shading and stretch. After that, changing a panel's fabric only filters that panel's pixels, in a way that keeps fine weaves from shimmering.

Add it to a project with `stet add PATH/TO/THIS/FOLDER local/upholstery`. This program covers a slanting board in blue and white stripes:

```stet
import local/upholstery { Camera, Panel, Picture, Swatch, Vertex, View }
import vectors { vec2, vec3 }

fn corner(x: F32, z: F32) -> Vertex {
  Vertex { position: vec3(x, 0.0, z), normal: vec3(0.0, 1.0, 0.0), cloth_mm: vec2(x, z) }
}

fn main() {
  board = Panel {
    vertices: [corner(-300, -300), corner(300, -300), corner(300, 300), corner(-300, 300)],
    triangles: [[0, 1, 2], [0, 2, 3]],
  }

  // Once for each model, camera and lighting.
  camera = Camera { width: 640, height: 480, eye: vec3(0, 500, 1200), target: vec3(0, 0, 0) }
  view = View.new([board], camera)

  // Once for each fabric: one repeat of its pattern, and how wide that really is.
  repeat = Picture.filled_by(64, 64, (x, _) => if x < 32 { 0x27457a } else { 0xffffff })
  stripes = Swatch.new(repeat, 40.0)

  // Whenever a panel changes.
  var picture = view.blank(0xeeeeee)
  view.dress(edit picture, 0, stripes)
  Console.print("{picture.at(330, 240).hex(6)} {picture.at(310, 240).hex(6)}")
}
```

The demo saves a club chair in twelve fabrics, and is a good program to start from:

    stet build demo/main.stet -o tmp/demo && tmp/demo tmp/chairs.png

## Calls
| Call | What it does |
|-|-|
| `View.new(panels, camera, lighting)` | Draws the model. A panel is known by its position in the list. The lighting is `Lighting.studio()` if it's left out. |
| `Swatch.new(repeat, width_mm)`, `Swatch.plain(color)` | Builds a fabric's ladder of smaller copies. The repeat can be any shape, and needn't be a power of two. |
| `view.blank(color)` | Makes a picture to draw in. Any picture of the view's size will do, such as a photo of a room. |
| `view.dress(edit picture, panel, swatch, placement)` | Redraws one panel. The optional `Placement { degrees, origin_mm }` turns and moves the pattern. |
| `view.panel_at(x, y)`, `view.panel_count()` | Say which panel a pixel shows, as for a click, and how many there are. |
| `Lighting.studio()`, `Lighting.even()`, `Lighting { ambient, lamps }` | Soft light with shadows, no shading at all, or your own lamps. `add_soft_lamp` adds one with soft shadows. |
| `Picture.from_rgb(width, height, bytes)`, `picture.to_rgb()` | Convert from and to the bytes that image libraries use. A color is sRGB, as `0xRRGGBB`. |
| `picture.halved()` | Smooths outlines and seams, if you drew the view at twice the size. |

Each vertex says where it was on the flat cloth, in millimeters, so patterns come out at their real size. Positions can be in any unit. Give a floor `casts_shadow: false`, so that the shadows' detail is spent on the chair. Bad input fails with a `Problem`, and changes nothing.

## Speed
For the demo's chair (117,000 triangles) and its floor at 2048 by 2048, in 300 fabrics that are mostly scans of 600 to 2,000 pixels a side, on a shared Xeon:

| | Four cores | One core | Four, without AVX-512 |
|-|-:|-:|-:|
| Drawing the view, once, with 64 lamps' shadows | 0.4 s | 1.4 s | 0.45 s |
| Making a swatch from bytes | 1.7 ms | 5 ms | 2 ms |
| Redrawing the whole chair | 9 ms | 32 ms | 12 ms |
| Redrawing one of its six upholstered panels | 1.5 ms | 5 ms | 2.2 ms |
| Halving the picture, and taking out its bytes | 1.6 ms | 5.5 ms | 2.4 ms |

A view keeps about 30 bytes for each pixel of a curved panel and 15 for each of a large flat one, and a swatch 5.3 for each of its own. Each lamp takes 1 MB more while the view is drawn. To time it yourself:

    stet build bench/main.stet -o tmp/bench && tmp/bench 2048 300

## What's proved
These are proved for calls that return. That no call panics is only tested.
- Dressing a panel never alters a pixel that `panel_at` gives to another panel or to the background. It's refused exactly when the panel is missing, the picture is the wrong size or the placement isn't finite, and then it alters no pixel.
- In each band of rows, a panel's runs hold all of its pixels and no others, and painting them replaces each with one of the new colors. That each gets the right one, and that dressing paints every band that the panel is in, are only tested.
- The tables that take a color to the form that swatches store it in, and back, lose nothing, and the vector code's lookups on the way in give just what the table does. The rest of that vector code, and the averaging between the two steps, are only tested.

## What's only tested
- A plain swatch comes through the filter exactly, for every value of each channel, at many sizes and slants.
- A stripe keeps its real size, stripes that run away from the camera stay sharp, and a weave that's too fine to see has its mean light. It fades only gradually, as the table below shows.
- The ladder and the vector filter are within one sRGB step of slow, plain versions (src/plain.tests).
- The vector code for the filter, the ladder, halving, shadow maps, footprints and shading gives exactly what a scalar version does. Sorting and packing a view's pixels changes no color.
- The tests pass on an optimized build too. Optimized builds, with and without AVX-512, draw a few hundred pictures exactly as a build without vectors does (test/vector_code.sh), and as they were recorded (test/same_pictures.sh).
- Each pixel shows the panel that a ray through it meets first, with no pinholes between triangles.
- Shading and shadows, on a few scenes that were worked out by hand.

Stripes whose period is under two pixels are too fine to show, so ideally they'd be an even gray. This is the most that black and white ones were found to vary, in sRGB steps of 255, at any of the slants that were tried:

| Their period, in pixels | 1.9 | 1.75 | 1.5 | 1.25 | 1 or less |
|-|-:|-:|-:|-:|-:|
| Each stripe is one of the swatch's pixels wide | 159 | 108 | 63 | 40 | 27 |
| Each is wider | 83 | 66 | 42 | 22 | 16 |
