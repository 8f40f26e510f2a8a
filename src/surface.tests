import random
import ./camera { Camera }
import ./model { Vertex }

const seen_by = Camera {
  width: 400,
  height: 400,
  eye: vec3(0.0, 0.0, 3.0),
  target: vec3(0.0, 0.0, 0.0),
}

data Spot { covered: Footprint, position: Vec3<F64>, normal: Vec3<F64>, front: Vec3<F64> }

// What `look` finds in one lane.
fn spot_in(faces: [Face], marks: [u32], x: Int, y: Int, k: Int) -> Spot {
  var pixels = Block {}, spots = Spots {}
  look(faces, marks, Lens.of(seen_by), x, y, edit pixels, edit spots)
  Spot {
    covered: Footprint {
      center: vec2(pixels.x[k], pixels.y[k]),
      slant: vec2(pixels.slant_x[k], pixels.slant_y[k]),
      length: pixels.length[k],
      breadth: pixels.breadth[k],
    },
    position: vec3(spots.position[0][k], spots.position[1][k], spots.position[2][k]),
    normal: vec3(spots.normal[0][k], spots.normal[1][k], spots.normal[2][k]),
    front: vec3(spots.front[0][k], spots.front[1][k], spots.front[2][k]),
  }
}

fn Face.spot(self, x: Int, y: Int) -> Spot { spot_in([self], [0], x, y, 0) }

// One pixel at a time.
fn Face.scalar_spot(self, x: Int, y: Int) -> Spot {
  [a, b, c] = @triangle.weights
  pixel = vec3(F64(x) + 0.5, F64(y) + 0.5, 1.0)
  distance = 1.0 / pixel.dot(a + b + c)
  shares = vec3(pixel.dot(a), pixel.dot(b), pixel.dot(c)).scale(distance)
  center = @cloth[0].scale(shares.x) + @cloth[1].scale(shares.y) + @cloth[2].scale(shares.z)
  [to_a, to_b, to_c] = per_corner(@cloth, corner => (corner - center).scale(distance))
  right = to_a.scale(a.x) + to_b.scale(b.x) + to_c.scale(c.x)
  down = to_a.scale(a.y) + to_b.scale(b.y) + to_c.scale(c.y)
  Spot {
    covered: Footprint.of(center, right, down),
    position: scalar_blend(@positions, shares),
    normal: turned_toward(scalar_blend(@normals, shares).normalize() else @front, @front),
    front: @front,
  }
}

fn scalar_blend(corners: [Vec3<F64>; 3], shares: Vec3<F64>) -> Vec3<F64> {
  corners[0].scale(shares.x) + corners[1].scale(shares.y) + corners[2].scale(shares.z)
}

test "each lane has just what the scalar version finds on its own face" (seed: u32, size: u8) {
  var rng = random.new(seed)
  points = List.filled_by(27, _ => vec3(rng.float(), rng.float(), rng.float()).to_f32())
  vertices = points.chunks(3).map(three => Vertex {
    position: three[0],
    normal: if seed % 2 == 0 { three[1] } else { Vec3.zero() },
    cloth_mm: three[2].xy(),
  })

  panel = Panel { vertices, triangles: [[0, 1, 2], [3, 4, 5], [6, 7, 8]] }
  lens = Lens.of(seen_by)
  faces = List.filled_by(3, number => Face.of(panel, u32(number), lens))
  marks = List.filled_by(1 + size % 16, _ => [0, 1, 2, unmarked][rng.below(4)])
  for k, mark in marks {
    found = spot_in(faces, marks, 300, 90, k)
    if mark == unmarked {
      expect found.normal == Vec3.zero() and found.front == Vec3.zero()
    } else {
      expect found == faces[mark].scalar_spot(300 + k, 90)
    }
  }
}

test "a pixel's stretch is the cloth between its neighbors" {
  vertices = [
    Vertex { position: vec3(-9.0, -4.0, 3.0), normal: Vec3.zero(), cloth_mm: vec2(0.0, 0.0) },
    Vertex { position: vec3(12.0, -7.0, -9.0), normal: Vec3.zero(), cloth_mm: vec2(240.0, 30.0) },
    Vertex { position: vec3(1.0, 15.0, -30.0), normal: Vec3.zero(), cloth_mm: vec2(90.0, 700.0) },
  ]

  lens = Lens.of(Camera { width: 400, height: 400, eye: vec3(0.0, 0.0, 20.0), target: Vec3.zero() })
  face = Face.of(Panel { vertices, triangles: [[0, 1, 2]] }, 0, lens)
  (x, y) = each((200, 200), (120, 260), (250, 90))
  right = face.spot(x + 1, y).covered.center - face.spot(x - 1, y).covered.center
  down = face.spot(x, y + 1).covered.center - face.spot(x, y - 1).covered.center
  expected = Footprint.of(Vec2.zero(), right.to_f64().scale(0.5), down.to_f64().scale(0.5))
  found = face.spot(x, y).covered
  expect found.length.is_near(expected.length, 1e-3)
    and found.breadth.is_near(expected.breadth, 1e-3)
  expect found.slant.dot(expected.slant).abs() > 0.9999
}
