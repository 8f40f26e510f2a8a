// A club chair made of rounded cushions. It faces +z, with y up, and its unit is the millimeter.
import math { pi, tau }
import upholstery { Camera, Lamp, Lighting, Panel, Side, Vertex }
import vectors { Vec2, Vec3, vec2, vec3 }

pub type Part = frame | arms | seat | back | pillow | piping | legs | floor

pub fn camera(width: Side, height: Side) -> Camera {
  Camera {
    width,
    height,
    eye: vec3(1500.0, 1380.0, 2350.0),
    target: vec3(10.0, 380.0, 0.0),
    degrees: 26.5,
  }
}

// The studio, with a little more light on the side that the camera sees.
pub fn lighting() -> Lighting {
  var lights = Lighting.studio()
  lights.add_soft_lamp(Lamp { toward: vec3(0.9, 0.3, 0.6), brightness: 0.3 }, 25.0, 12)
  lights
}

// A box with rounded edges, whose sides swell by `puff`. It's leaned back, turned and then moved.
data Cushion {
  center: Vec3<F64>,
  half: Vec3<F64>,
  radius: F64,
  puff: Vec3<F64>,
  lean: F64 = 0.0,
  turn: F64 = 0.0,
}

// The panels, in the order of Part's cases.
pub fn panels() -> List<Panel> {
  base = Cushion {
    center: vec3(0.0, 235.0, 0.0),
    half: vec3(310.0, 65.0, 370.0),
    radius: 22.0,
    puff: vec3(0.0, 0.0, 6.0),
  }

  rear = Cushion {
    center: vec3(0.0, 495.0, -385.0),
    half: vec3(330.0, 325.0, 55.0),
    radius: 45.0,
    puff: vec3(0.0, 12.0, 8.0),
    lean: 9.0,
  }

  arm = Cushion {
    center: vec3(365.0, 385.0, -10.0),
    half: vec3(68.0, 215.0, 390.0),
    radius: 55.0,
    puff: vec3(10.0, 8.0, 5.0),
  }

  seat = Cushion {
    center: vec3(0.0, 368.0, 62.0),
    half: vec3(290.0, 66.0, 325.0),
    radius: 34.0,
    puff: vec3(3.0, 30.0, 9.0),
  }

  back = Cushion {
    center: vec3(0.0, 655.0, -268.0),
    half: vec3(288.0, 228.0, 62.0),
    radius: 40.0,
    puff: vec3(3.0, 10.0, 42.0),
    lean: 13.0,
  }

  pillow = Cushion {
    center: vec3(-105.0, 590.0, -55.0),
    half: vec3(170.0, 150.0, 15.0),
    radius: 15.0,
    puff: vec3(-14.0, -14.0, 58.0),
    lean: 27.0,
    turn: 20.0,
  }

  var parts =
    Part.all.map(part => Panel { vertices: [], triangles: [], casts_shadow: part != :floor })
  add_cushion(edit parts[Int(Part.frame)], base)
  add_cushion(edit parts[Int(Part.frame)], rear)
  add_cushion(edit parts[Int(Part.seat)], seat)
  add_cushion(edit parts[Int(Part.back)], back)
  add_cushion(edit parts[Int(Part.pillow)], pillow)

  for side in [-1.0, 1.0] {
    add_cushion(edit parts[Int(Part.arms)], Cushion {
      ..arm,
      center: arm.center.times(vec3(side, 1.0, 1.0)),
    })

    add_piping(edit parts[Int(Part.piping)], seat, vec3(0.0, side, 0.0), vec3(1.0, 0.0, 0.0))
    add_piping(edit parts[Int(Part.piping)], back, vec3(0.0, 0.0, side), vec3(1.0, 0.0, 0.0))
    for end in [-1.0, 1.0] { add_leg(edit parts[Int(Part.legs)], vec3(side, 0.0, end)) }
  }

  room = [-30_000.0, 30_000.0]
  add_patch(edit parts[Int(Part.floor)], room, room, (u, v) => vec3(u, 0.0, v))
  parts
}

// Adds a piece of cloth, with a vertex at each of `us` and `vs`. `place` says where each goes.
fn add_patch(edit panel: Panel, us: [F64], vs: [F64], place: fn(F64, F64) -> Vec3<F64>) {
  for row, v in vs {
    for column, u in us {
      normal =
        (place(u, v + 0.01) - place(u, v - 0.01)).cross(place(u + 0.01, v) - place(u - 0.01, v))
      here = u32(panel.vertices.size)
      panel.vertices.push(Vertex {
        position: place(u, v).to_f32(),
        normal: normal.to_f32(),
        cloth_mm: vec2(u, v).to_f32(),
      })

      if row == 0 or column == 0 { continue }
      above = here - u32(us.size)
      panel.triangles.extend([[above - 1, above, here], [above - 1, here, here - 1]])
    }
  }
}

fn evenly(from: F64, to: F64, steps: Size) -> List<F64> {
  List.filled_by(steps + 1, i => from + (to - from) * F64(i) / F64(steps))
}

// Each side is its own piece of cloth, which goes halfway around the rounded edges.
fn add_cushion(edit panel: Panel, cushion: Cushion) {
  (x, y, z) = (vec3(1.0, 0.0, 0.0), vec3(0.0, 1.0, 0.0), vec3(0.0, 0.0, 1.0))
  for (right, down) in [(x, -y), (-x, -y), (z, -y), (-z, -y), (x, z), (x, -z)] {
    (wide, high) = (cushion.flat(right), cushion.flat(down))
    add_patch(edit panel, cushion.marks(wide), cushion.marks(high), (u, v) => {
      (along, below) = (u.clamp(-wide, wide), v.clamp(-high, high))
      out = down.cross(right)
      bend = out
        + right.scale(((u - along) / cushion.radius).tan())
        + down.scale(((v - below) / cushion.radius).tan())
      core = out.scale(cushion.flat(out)) + right.scale(along) + down.scale(below)
      cushion.place(core + bend.scale(cushion.radius / bend.length()))
    })
  }
}

// How far the flat part reaches along an axis.
fn Cushion.flat(self, axis: Vec3<F64>) -> F64 { @half.dot(axis.abs()) - @radius }

// Where a side's vertices go, closer together around the edges.
fn Cushion.marks(self, flat: F64) -> List<F64> {
  edge = flat + @radius * pi / 4.0
  evenly(-edge, -flat, 6)[..6] + evenly(-flat, flat, 24) + evenly(flat, edge, 6)[1..]
}

fn Cushion.place(self, point: Vec3<F64>) -> Vec3<F64> {
  share = point.over(@half)
  slack = share.map(part => 1.0 - part * part)
  puffed =
    point + @puff.times(share).times(vec3(slack.y * slack.z, slack.x * slack.z, slack.x * slack.y))
  leaned = vec2(puffed.z, puffed.y).rotate(direction(@lean.to_radians()))
  turned = vec2(leaned.x, puffed.x).rotate(direction(@turn.to_radians()))
  @center + vec3(turned.y, leaned.y, turned.x)
}

fn direction(radians: F64) -> Vec2<F64> { vec2(radians.cos(), radians.sin()) }

// A cord around the side of a cushion that faces `out`.
fn add_piping(edit panel: Panel, cushion: Cushion, out: Vec3<F64>, right: Vec3<F64>) {
  cord = 5.0
  down = right.cross(out)
  flat = vec2(cushion.flat(right), cushion.flat(down))
  inset = cushion.radius * 0.5.sqrt()

  // Each quarter is a straight run, and then a corner.
  for quarter in 0..4 {
    start = F64(quarter) * pi / 2.0
    corner = flat.times(direction(start + pi / 4.0).map(part => part.sign()))
    straight = 2.0 * if quarter % 2 == 0 { flat.y } else { flat.x }
    marks = evenly(-straight, 0.0, 16) + evenly(0.0, inset * pi / 2.0, 8)[1..]
    add_patch(edit panel, marks, evenly(0.0, tau * cord, 10), (u, v) => {
      outward = direction(start + max(u, 0.0) / inset)
      around = direction(v / cord).scale(cord)
      at = corner + outward.scale(inset + around.x) + direction(start + pi / 2.0).scale(min(u, 0.0))
      cushion.place(
        right.scale(at.x) + down.scale(at.y) + out.scale(cushion.flat(out) + inset + around.y)
      )
    })
  }
}

// A tapered leg, which splays toward its corner.
fn add_leg(edit panel: Panel, corner: Vec3<F64>) {
  add_patch(edit panel, evenly(0.0, 140.0, 20), [0.0, 185.0], (u, v) => {
    around = direction(tau * u / 140.0).scale(30.0 - v * 0.08)
    corner.times(vec3(345.0 + v * 0.14, 0.0, 305.0 + v * 0.14))
      + vec3(around.x, 185.0 - v, around.y)
  })
}
