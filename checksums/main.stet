// Prints checksums of many pictures. test/same_pictures.sh compares them with those that were
// recorded, and test/vector_code.sh with those of a build that uses no vectors.
import crc
import random { Rng }
import upholstery {
  Camera, Finish, Lamp, Lighting, Panel, Picture, Placement, Side, Swatch, Vertex, View,
}
import vectors { Vec3, vec3 }
import ../bench/scans
import ../demo/chair

const longest = 32_768

fn main() {
  var rng = random.new(7)
  close_up = Camera { ..chair.camera(601, 333), eye: vec3(200, 700, 420), degrees: 100.0 }
  fine_shadows = Lighting { ..chair.lighting(), shadow_detail: 777 }
  report("chair", catalog(View.new(chair.panels(), chair.camera(1000, 900)), 12, edit rng))
  report("close-up", catalog(View.new(chair.panels(), close_up, fine_shadows), 12, edit rng))
  report("jumbles", jumbles(150, edit rng))

  // The widest bands have as many pixels as a band can.
  for (width, height) in [(longest, 5), (4096, 33), (1, longest)] {
    camera = Camera {
      ..chair.camera(width, height),
      degrees: F32(min(20.0 * F64(height) / F64(width), 20.0)),
    }

    report("{width} by {height}", catalog(View.new(chair.panels(), camera), 3, edit rng))
  }

  evenly_lit = View.new(chair.panels(), chair.camera(300, 300), Lighting.even())
  for (width, height) in [(longest, 35), (35, longest)] {
    cloth = Swatch.new(noise(width, height, edit rng), F32(width))
    report("swatch of {width} by {height}", in_each(evenly_lit, [cloth]))
  }

  report("finishes", in_each(View.new(chair.panels(), chair.camera(500, 450)), finishes(edit rng)))
  small = View.new(chair.panels(), chair.camera(300, 270))
  report("heights", in_each(small, heights(edit rng)))
  report("weaves", in_each(small, weaves(edit rng)))
}

fn report(name: Str, checksum: u32) { Console.print("{name}: {checksum.hex(8)}") }

// The checksum of the view in so many made-up scans.
fn catalog(view: View, count: Int, edit rng: Rng) -> u32 {
  var checksum: u32 = 0
  for _ in 0..count {
    scan = scans.any_scan(edit rng)
    cloth = Swatch.new(scan.repeat(), scan.width_mm)
    placement = Placement {
      degrees: F32(rng.below(360)),
      origin_mm: any_point(edit rng, 900.0).xy(),
    }

    checksum = dressed(view, cloth, placement, checksum)
  }

  checksum
}

// The checksum of the view in each of these fabrics, turned a little.
fn in_each(view: View, cloths: [Swatch]) -> u32 {
  var checksum: u32 = 0
  for cloth in cloths {
    checksum = dressed(view, cloth, Placement { degrees: 30.0 }, checksum)
  }

  checksum
}

// Each finish, with each kind of ground and of sheen.
fn finishes(edit rng: Rng) -> List<Swatch> {
  sheen = noise(61, 47, edit rng)
  [Picture.filled(61, 47, 0x602818), upside_down(sheen)].flat_map(repeat => {
    matte = Swatch.new(repeat, 150.0)
    Finish.all.flat_map(finish => {
      tinted = (copy matte).with_sheen(finish, 0xffc040)
      [copy tinted, tinted.with_sheen_picture(finish, sheen)].list()
    })
  })
}

// Pixels of several shapes. The last two repeats are as long as any can be.
fn heights(edit rng: Rng) -> List<Swatch> {
  shapes = [(61, 47, F32(1.25)), (610, 470, 0.3), (35, longest, 8.0), (longest, 35, 0.125)]
  shapes.flat_map(((width, height, aspect)) => {
    repeat = noise(width, height, edit rng)
    matte_and_damask(Swatch.new(repeat, F32(width), F32(height) * aspect), upside_down(repeat))
  })
}

// Tabbies that are about as fine as a view's pixels, with uneven threads and a patch of noise. The
// last two repeats are as long as any can be.
fn weaves(edit rng: Rng) -> List<Swatch> {
  shapes = [(2, 2, F32(1)), (150, 70, 1.5), (longest, 6, 1.0), (6, longest, 0.5)]
  shapes.flat_map(((width, height, aspect)) => {
    grain = noise(width, height, edit rng)
    repeat = Picture.filled_by(width, height, (x, y) => {
      if x > 20 and y > 20 { return grain.at(x, y) }
      (grain.at(x, y) & 0x3f3f3f) + u32((x + y) % 2) * 0xc0c0c0
    })

    matte_and_damask(Swatch.new(repeat, 5.0 * F32(width), 5.0 * F32(height) * aspect), repeat)
  })
}

fn matte_and_damask(matte: Swatch, sheen: Picture) -> List<Swatch> {
  [matte, matte.with_sheen_picture(:satin, sheen)]
}

fn noise(width: Side, height: Side, edit rng: Rng) -> Picture {
  Picture.filled_by(width, height, (_, _) => u32(rng.below(1 << 24)))
}

fn upside_down(picture: Picture) -> Picture {
  Picture { ..picture, pixels: picture.pixels.reversed() }
}

// Adds the picture to a checksum, at its full size and halved.
fn dressed(view: View, cloth: Swatch, placement: Placement, checksum: u32) -> u32 {
  var picture = view.blank(0x123456)
  for panel in 0..view.panel_count() { view.dress(edit picture, panel, cloth, placement) }
  crc.crc32(crc.crc32(checksum, picture.to_rgb()), picture.halved().to_rgb())
}

// Heaps of triangles of all sizes, which cross each other and reach behind the eye.
fn jumbles(count: Int, edit rng: Rng) -> u32 {
  var checksum: u32 = 0
  for _ in 0..count {
    panels = List.filled_by(1 + rng.below(5), _ => any_panel(edit rng))
    camera = Camera {
      width: 1 + rng.below(400),
      height: 1 + rng.below(200),
      eye: any_point(edit rng, 2000.0),
      target: Vec3.zero(),
      degrees: F32(10 + rng.below(140)),
    }

    lighting = Lighting {
      ambient: 0.1,
      lamps: List.filled_by(rng.below(6), _ => Lamp {
        toward: any_point(edit rng, 1.0),
        brightness: 0.6,
      }),
      shadow_detail: 1 + rng.below(300),
    }

    checksum = checksum.rotate_left(1) ^ catalog(View.new(panels, camera, lighting), 1, edit rng)
  }

  checksum
}

fn any_panel(edit rng: Rng) -> Panel {
  var panel = Panel { vertices: [], triangles: [], casts_shadow: rng.below(4) > 0 }
  for number in 0..rng.below(200) {
    (middle, size) = (any_point(edit rng, 800.0), 3000.0 * rng.float().powi(8))
    smoothness = F64(rng.below(2))
    for _ in 0..3 {
      position = middle + any_point(edit rng, size)
      panel.vertices.push(Vertex {
        position,
        normal: any_point(edit rng, smoothness),
        cloth_mm: position.xy() + any_point(edit rng, size).xy(),
      })
    }

    first = u32(3 * number)
    panel.triangles.push([first, first + 1, first + 2])
  }

  panel
}

fn any_point(edit rng: Rng, spread: F64) -> Vec3<F32> {
  vec3(rng.float() - 0.5, rng.float() - 0.5, rng.float() - 0.5).scale(spread).to_f32()
}
