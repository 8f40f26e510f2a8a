// Where a lamp reaches plain cloth, and where it doesn't.
import upholstery { Camera, Lamp, Lighting, Panel, Picture, Swatch, Vertex, View }
import vectors { Vec2, Vec3, vec3 }
import ./scenes { dressed, facing, sheet }

fn one_lamp(toward: Vec3<F32>, shadow_detail: upholstery.Side = 512) -> Lighting {
  Lighting { ambient: 0.25, lamps: [Lamp { toward, brightness: 0.75 }], shadow_detail }
}

fn in_white(panels: [Panel], camera: Camera, lighting: Lighting) -> Picture {
  dressed(View.new(panels, camera, lighting), Swatch.plain(0xffffff))
}

fn casting_none(panels: [Panel]) -> List<Panel> {
  panels.map(panel => Panel { ..panel, casts_shadow: false })
}

fn count_shadowed(panels: [Panel], camera: Camera, lighting: Lighting) -> Int {
  unshadowed = in_white(casting_none(panels), camera, lighting)
  var count = 0
  for i, color in in_white(panels, camera, lighting).pixels {
    count += Int(color != unshadowed.pixels[i])
  }

  count
}

test "cloth isn't striped by a piece that's far behind it, as the lamp sees it" {
  near = sheet(vec3(-20.0, 20.0, 5.0), vec3(40.0, 0.0, -10.0), vec3(0.0, -40.0, 0.0))
  far = sheet(vec3(0.0, 0.0, -1e7), vec3(1.0, 0.0, 0.0), vec3(0.0, 1.0, 0.0))
  expect count_shadowed([near, far], facing(20.0), one_lamp(vec3(0.0, 0.0, 1.0))) == 0
}
