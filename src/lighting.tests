import random
import vectors { Vec2 }
import ./finish { Finish, shine_of }
import ./inputs { any_point }
import ./model { Vertex }
import ./slow

type SmallSide = Int where 1 <= it <= 100

// One point and one lamp at a time, with no shortcut for a tile.
fn Rig.scalar_shade(self, position: Vec3<F64>, normal: Vec3<F64>, front: Vec3<F64>) -> F32 {
  var total = @ambient
  for (brightness, map) in @lamps {
    facing = map.frame.locate(normal)
    if facing.z > 0.0 {
      total += brightness * facing.z * scalar_exposure(map, position, front)
    }
  }

  F32(total)
}

fn Rig.scalar_shine(self, finish: Finish, spots: Spots, k: Int) -> F64 {
  [position, normal, front, to_eye] = [spots.position, spots.normal, spots.front, spots.to_eye].map(
    axes => vec3(axes[0][k], axes[1][k], axes[2][k])
  ) else panic("there are four")
  @lamps.sum(((brightness, map)) => {
    light = brightness * max(normal.dot(map.frame.z), 0.0) * scalar_exposure(map, position, front)
    light * slow.gloss(finish, normal, to_eye, map.frame.z)
  })
}

fn scalar_exposure(map: ShadowMap, position: Vec3<F64>, front: Vec3<F64>) -> F64 {
  lifted = position + front.scale(2.0 / map.pixels_per_unit)
  at = (map.frame.locate(lifted) - map.origin).scale(map.pixels_per_unit)
  (left, top) = ((at.x - 0.5).floor(), (at.y - 0.5).floor())
  x = left.to_int(-1, map.side) else return 1.0
  y = top.to_int(-1, map.side) else return 1.0
  (rightward, downward) = (F32(at.x - 0.5 - left), F32(at.y - 0.5 - top))
  height = F32(max(at.z, 0.0))
  four = [(x, y), (x + 1, y), (x, y + 1), (x + 1, y + 1)].map(((i, j)) => nearness_at(map, i, j))
  depths = four.chunks(2).map(two => two[0] - height + (two[1] - two[0]) * rightward)
  is_slope = four.all(one => one > 0.0 and four.all(other => other - one < 8.0))
  if is_slope and depths[0] + (depths[1] - depths[0]) * downward < 0.25 { return 1.0 }

  lit = four.map(nearest => F32(if nearest > height { 0.0 } else { 1.0 }))
  rows = lit.chunks(2).map(two => two[0] * (1.0 - rightward) + two[1] * rightward)
  F64(rows[0] * (1.0 - downward) + rows[1] * downward)
}

fn nearness_at(map: ShadowMap, x: Int, y: Int) -> F32 {
  if not (0 <= x < map.side and 0 <= y < map.side) { return 0.0 }
  map.nearness[(y + shadow.margin) * shadow.stride_of(map.side) + x + shadow.margin]
}

test "a tile is shaded exactly as its pixels would be one by one, and shines as they would" (
  seed: u32,
  side: SmallSide,
) {
  var rng = random.new(seed)
  vertices = List.filled_by(9, _ => Vertex {
    position: any_point(edit rng).to_f32(),
    normal: Vec3.zero(),
    cloth_mm: Vec2.zero(),
  })

  lamps = List.filled_by(3, _ => Lamp { toward: any_point(edit rng).to_f32(), brightness: 0.7 })
  rig = Rig.new(Lighting { ambient: 0.1, lamps, shadow_detail: side }, [
    Panel { vertices, triangles: [[0, 1, 2], [3, 4, 5], [6, 7, 8]] },
  ])

  // Small tiles are often all lit or all dark, and large ones reach off the map.
  for size in [0.0, 0.001, 0.01, 0.03, 0.1, 3.0] {
    center = any_point(edit rng).scale(0.7)
    eye = any_point(edit rng).scale(9.0)
    var spots = [Spots {}; 2], blocks = [Block {}; 2], expected = List<F32>()
    for i in 0..2 * lanes {
      position = center + any_point(edit rng).scale(size)
      normal = if i % 7 == 0 { Vec3.zero() } else { any_point(edit rng).normalize_or_zero() }
      front = if i % 7 == 0 { Vec3.zero() } else { any_point(edit rng).normalize_or_zero() }
      to_eye = (eye - position).normalize_or_zero()
      for axis in 0..3 {
        spots[i / lanes].position[axis][i % lanes] = [position.x, position.y, position.z][axis]
        spots[i / lanes].normal[axis][i % lanes] = [normal.x, normal.y, normal.z][axis]
        spots[i / lanes].front[axis][i % lanes] = [front.x, front.y, front.z][axis]
        spots[i / lanes].to_eye[axis][i % lanes] = [to_eye.x, to_eye.y, to_eye.z][axis]
      }

      expected.push(rig.scalar_shade(position, normal, front))
    }

    shines = rig.shade(spots, edit blocks)
    expect blocks[0].shade.list() + blocks[1].shade.list() == expected

    // The shines are rounded, but one that should be 0 is exactly that.
    for i in 0..2 * lanes {
      for finish in Finish.all {
        found = F64(shine_of(shines[i / lanes][i % lanes], finish))
        wanted = rig.scalar_shine(finish, spots[i / lanes], i % lanes)
        expect (found - wanted).abs() <= 2e-4 * wanted + if wanted > 0.0 { 1e-8 } else { 0.0 }
      }
    }
  }
}
