// How much a pixel shines in each finish. That doesn't depend on the swatch, so a view works out
// all three when it's drawn.
import vectors { Vec3, vec3 }
import ./limits { at_least }
import ./row { Row, lanes, tile_rows, zeros }
import ./surface { Spots }

pub type Finish = satin | leather | velvet

// A pixel's shine in every finish. Each is an F32 without its sign or its last bits, which is
// within a part in 8,000. It's 0 if no lamp reaches the pixel.
pub type Shines = u64

const shine_bits = 21
const shine_mask = (1 << shine_bits) - 1
const dropped_bits = 31 - shine_bits

// These are far too faint to see. They keep out subnormal F32s, which are slow to multiply.
const min_shine: F32 = 1e-20
const min_eighth_power: F32 = 1e-4

pub inline fn shine_of(shines: Shines, finish: Finish) -> F32 {
  claim never panics
  claim not (result < 0.0) and (shines != 0 or result == 0.0)

  F32.from_bits(u32((shines >> (Int(finish) * shine_bits)) & shine_mask) << dropped_bits)
}

inline fn packed(shine: F32, finish: Finish) -> Shines {
  bits = u64((shine.bits() >> dropped_bits) & shine_mask)
  if shine > min_shine { bits << (Int(finish) * shine_bits) } else { 0 }
}

// A number for each pixel of a tile.
type Tile = [Row; tile_rows]

const blank: Tile = [zeros; tile_rows]

// Adds up the shine of a tile's pixels, a lamp at a time.
pub type Gleam {
  normals: [[Row; 3]; tile_rows] = [[zeros; 3]; tile_rows],

  // The direction from the first pixel to the eye, and how much each pixel's differs from it. F64s
  // would be slow, and whole directions in F32s would lose a lamp that's nearly opposite the eye.
  to_eye: Vec3<F64>,
  offsets: [[Row; 3]; tile_rows] = [[zeros; 3]; tile_rows],

  // The lamps' light so far, and how much of it satin and leather send on to the eye.
  lamplight: Tile = blank,
  satin: Tile = blank,
  leather: Tile = blank,

  // (n·h)² for the latest lamp. Both powers are even, so they need no square root.
  squares: Tile = blank,
}

pub inline fn Gleam.of(spots: [Spots]) -> Gleam {
  require 0 < spots.size <= tile_rows

  first = [spots[0].to_eye[0][0], spots[0].to_eye[1][0], spots[0].to_eye[2][0]]
  var gleam = Gleam { to_eye: vec3(first[0], first[1], first[2]) }
  for y, row in spots {
    for i in 0..3 {
      var normal = zeros, offset = zeros
      for k in 0..lanes {
        (normal[k], offset[k]) = (F32(row.normal[i][k]), F32(row.to_eye[i][k] - first[i]))
      }

      (gleam.normals[y][i], gleam.offsets[y][i]) = (normal, offset)
    }
  }

  gleam
}

// Adds the light that one lamp gives each pixel. `toward` is a unit vector.
pub inline fn Gleam.add(edit self, toward: Vec3<F64>, lights: [Row]) {
  require lights.size <= tile_rows

  // A sum that's no longer than its rounding error is zero, and has no direction.
  first = (@to_eye + toward).to_f32()
  min_size = 1e-12 * dot(first, first) + 1e-24

  // As one loop, these two take a third longer, since each row waits for its division.
  for y in 0..lights.size {
    var squares = zeros
    for k in 0..lanes {
      halfway = first + vector_at(@offsets[y], k)
      (along, size) = (dot(vector_at(@normals[y], k), halfway), dot(halfway, halfway))
      squares[k] = if (along > 0.0) & (size > min_size) { squared(along) / size } else { 0.0 }
    }

    for k in 0..lanes { @squares[y][k] = squares[k] }
  }

  for y, light in lights {
    var lamplight = zeros, satin = zeros, leather = zeros
    for k in 0..lanes {
      eighth_power = squared(squared(@squares[y][k]))
      sixty_fourth_power = squared(squared(squared(at_least(eighth_power, min_eighth_power))))
      lamplight[k] = @lamplight[y][k] + light[k]
      satin[k] = light[k].mul_add(eighth_power, @satin[y][k])
      leather[k] = light[k].mul_add(sixty_fourth_power, @leather[y][k])
    }

    for k in 0..lanes { @lamplight[y][k] = lamplight[k] }
    for k in 0..lanes { @satin[y][k] = satin[k] }
    for k in 0..lanes { @leather[y][k] = leather[k] }
  }
}

// The shines of one row.
pub inline fn Gleam.shines(self, y: Int) -> [Shines; lanes] {
  require 0 <= y < tile_rows

  var found = [Shines(0); lanes]
  for k in 0..lanes {
    to_eye = @to_eye.to_f32() + vector_at(@offsets[y], k)
    facing = at_least(dot(vector_at(@normals[y], k), to_eye), 0.0)
    found[k] = packed(@satin[y][k], :satin)
      | packed(@leather[y][k], :leather)
      | packed(@lamplight[y][k] * squared(1.0 - facing), :velvet)
  }

  found
}

inline fn vector_at(vectors: [Row; 3], k: Int) -> Vec3<F32> {
  vec3(vectors[0][k], vectors[1][k], vectors[2][k])
}

// This takes three instructions, where `Vec3.dot` takes five.
inline fn dot(a: Vec3<F32>, b: Vec3<F32>) -> F32 { a.x.mul_add(b.x, a.y.mul_add(b.y, a.z * b.z)) }

inline fn squared(x: F32) -> F32 { x * x }
