// Checks that optimized code on real threads draws the very pictures that the package drew before
// it was tuned. A change that's meant to alter them has to record new checksums.
import crc
import random { Rng }
import upholstery { Camera, Lamp, Lighting, Panel, Picture, Placement, Swatch, Vertex, View }
import vectors { Vec3, vec3 }
import ../bench/scans
import ../demo/chair

fn main() -> u8 {
  var rng = random.new(7)
  close_up = Camera { ..chair.camera(601, 333), eye: vec3(200, 700, 420), degrees: 100.0 }
  fine_shadows = Lighting { ..chair.lighting(), shadow_detail: 777 }
  found = [
    catalog(View.new(chair.panels(), chair.camera(1000, 900)), 12, edit rng),
    catalog(View.new(chair.panels(), close_up, fine_shadows), 12, edit rng),
    jumbles(150, edit rng),
  ]

  if found == [0x66f7_6961, 0x71fe_cf36, 0x6713_4af1] { return 0 }
  Console.print("the checksums are now {found.map(checksum => checksum.hex(8))}")
  1
}

// The checksum of the view in several fabrics, at its full size and halved.
fn catalog(view: View, count: Int, edit rng: Rng) -> u32 {
  var picture = view.blank(0x123456), checksum: u32 = 0
  for _ in 0..count {
    scan = scans.any_scan(edit rng)
    cloth = Swatch.new(Picture.from_rgb(scan.width, scan.height, scan.bytes), scan.width_mm)
    placement = Placement {
      degrees: F32(rng.below(360)),
      origin_mm: any_point(edit rng, 900.0).xy(),
    }

    for panel in 0..view.panel_count() { view.dress(edit picture, panel, cloth, placement) }
    checksum = crc.crc32(crc.crc32(checksum, picture.to_rgb()), picture.halved().to_rgb())
  }

  checksum
}

// Heaps of triangles of all sizes, which cross each other and reach behind the eye.
fn jumbles(count: Int, edit rng: Rng) -> u32 {
  var checksum: u32 = 0
  for _ in 0..count {
    panels = List.filled_by(1 + rng.below(5), _ => any_panel(edit rng))
    camera = Camera {
      width: 1 + rng.below(400),
      height: 1 + rng.below(200),
      eye: any_point(edit rng, 2000.0),
      target: Vec3.zero(),
      degrees: F32(10 + rng.below(140)),
    }

    lighting = Lighting {
      ambient: 0.1,
      lamps: List.filled_by(rng.below(6), _ => Lamp {
        toward: any_point(edit rng, 1.0),
        brightness: 0.6,
      }),
      shadow_detail: 1 + rng.below(300),
    }

    checksum = checksum.rotate_left(1) ^ catalog(View.new(panels, camera, lighting), 1, edit rng)
  }

  checksum
}

fn any_panel(edit rng: Rng) -> Panel {
  var panel = Panel { vertices: [], triangles: [], casts_shadow: rng.below(4) > 0 }
  for number in 0..rng.below(200) {
    (middle, size) = (any_point(edit rng, 800.0), 3000.0 * rng.float().powi(8))
    smoothness = F64(rng.below(2))
    for _ in 0..3 {
      position = middle + any_point(edit rng, size)
      panel.vertices.push(Vertex {
        position,
        normal: any_point(edit rng, smoothness),
        cloth_mm: position.xy() + any_point(edit rng, size).xy(),
      })
    }

    first = u32(3 * number)
    panel.triangles.push([first, first + 1, first + 2])
  }

  panel
}

fn any_point(edit rng: Rng, spread: F64) -> Vec3<F32> {
  vec3(rng.float() - 0.5, rng.float() - 0.5, rng.float() - 0.5).scale(spread).to_f32()
}
