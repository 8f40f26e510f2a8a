// Finds the nearest triangle at each pixel.
//
// It works before the division by distance (Olano and Greer, 1997), so a triangle that reaches
// behind the eye needs no clipping, and there's no near or far limit.
import vectors { Vec2, Vec3, vec2 }
import ./limits { at_least, at_most }
import ./picture { Side }

// Each edge is moved out by this many pixels, which is far more than rounding moves it. So a pixel
// on a shared edge or corner is never missed, and if two triangles get it, the nearer one wins.
// Its box is moved out as much, or a sharp corner would be moved much further.
pub const slack = 1e-6

// A triangle has to be nearer by this part of the distance to take a pixel from an earlier one.
// Otherwise rounding would speckle two that lie in the same plane.
const tie = 1e-11

// A corner is at pixel (x / z, y / z), and is behind the eye if z is negative.
pub type Corner = Vec3<F64>

// For each corner, its weight at a pixel is `Vec3(x, y, 1).dot(weights)`. The three add up to one
// over the distance, and none is negative inside the triangle. `low` and `high` are the corners of
// its box in the picture.
pub type Triangle { pub readonly weights: [Vec3<F64>; 3], low: Vec2<F64>, high: Vec2<F64> }

// Returns none for a triangle that's behind the eye, or thinner than the slack.
pub fn Triangle.of(a: Corner, b: Corner, c: Corner) -> Triangle? {
  if a.z <= 0.0 and b.z <= 0.0 and c.z <= 0.0 { return none }

  (across_a, across_b, across_c) = (edge(b, c), edge(c, a), edge(a, b))

  // Either side gives the volume, but rounding would swamp it along the length of a needle.
  is_needle = (c - a).max_abs_component() > 1e4 * (c - b).max_abs_component()
  volume = (if is_needle { c - b } else { c - a }).dot(across_c)
  scale = 1.0 / volume
  weights = [across_a.scale(scale), across_b.scale(scale), across_c.scale(scale)]

  // One that reaches behind the eye can fill half of the picture, even if its corners are nearly in
  // a line, as a vast floor's are on the horizon. `Lens.is_level_with` says whether it's edge on.
  if a.z <= 0.0 or b.z <= 0.0 or c.z <= 0.0 {
    if volume == 0.0 { return none }
    endless = vec2(F64.infinity(), F64.infinity())
    return Triangle { weights, low: -endless, high: endless }
  }

  // A thin one's weights would be mostly rounding error, and its neighbors' slack covers its gap.
  bulk = max(steepness(across_a) * a.z, max(steepness(across_b) * b.z, steepness(across_c) * c.z))
  if not (volume.abs() > slack * bulk) { return none }

  (at_a, at_b, at_c) = (place_of(a), place_of(b), place_of(c))
  Triangle { weights, low: at_a.min(at_b).min(at_c), high: at_a.max(at_b).max(at_c) }
}

fn place_of(corner: Corner) -> Vec2<F64> { vec2(corner.x / corner.z, corner.y / corner.z) }

// This is `from.cross(to)`. Taking the difference keeps a short edge precise, and starting from the
// middle gives two triangles that share a long one exactly the same line.
fn edge(from: Corner, to: Corner) -> Vec3<F64> { (from + to).scale(0.5).cross(to - from) }

fn steepness(weight: Vec3<F64>) -> F64 { weight.x.abs() + weight.y.abs() }

// The pixels from `low` to `high` are those whose centers are in that range. They're cut to the
// picture's side, and returned as a start and an end.
inline fn centers_between(low: F64, high: F64, side: Side) -> (Size, Size) {
  ((low - 0.5).ceil().to_int_clamped(0, side), (high + 0.5).to_int_clamped(0, side))
}

// The part of a row that's inside the triangle.
inline fn Triangle.span(self, y: F64, width: Side) -> (Size, Size) {
  var left = @low.x - slack, right = @high.x + slack
  for weight in @weights {
    at_zero = weight.y * y + weight.z + slack * steepness(weight)
    if weight.x > 0.0 {
      left = max(left, -at_zero / weight.x)
    } else if weight.x < 0.0 {
      right = min(right, -at_zero / weight.x)
    } else if at_zero < 0.0 {
      return (0, 0)
    }
  }

  centers_between(left, right, width)
}

// The rows that a triangle may have pixels in, as a start and an end.
pub inline fn Triangle.rows(self, height: Side) -> (Size, Size) {
  centers_between(@low.y - slack, @high.y + slack, height)
}

// The mark of a pixel that no triangle has won.
pub const unmarked = u32.max_value()

// The rows from `top` of a picture. For each pixel, it has how near the nearest thing is, or 0 if
// nothing is there, and that triangle's mark.
pub type Depths {
  pub readonly width: Side,
  pub readonly top: Size,
  pub readonly height: Side,
  pub readonly nearness: List<F64>,
  pub readonly marks: List<u32>,
} where nearness.size == width * height and marks.size == nearness.size

pub fn Depths.new(width: Side, top: Size, height: Side) -> Depths {
  size = width * height
  Depths {
    width,
    top,
    height,
    nearness: List.filled(size, 0.0),
    marks: List.filled(size, unmarked),
  }
}

// Marks each pixel at which the triangle is now the nearest. Its nearness there is
// `Vec3(x, y, 1).dot(slope)`.
//
// In the slack, a triangle that's nearly edge on would be far nearer than it really is. So it's
// moved back until it can only be too near by `leeway`, which is a part of the distance.
pub simd fn Depths.draw(edit self, triangle: Triangle, slope: Vec3<F64>, leeway: F64, mark: u32) {
  claim never panics
  claim @marks.size == old @marks.size
  claim every i, it in @marks { it == mark or it == (old @marks)[i] }

  (first, end) = triangle.rows(picture.max_side)
  for y in max(first, @top)..min(end, @top + @height) {
    (left, right) = triangle.span(F64(y) + 0.5, @width)
    if left >= right { continue }
    at_zero = slope.y * (F64(y) + 0.5) + slope.z
    least_at_zero = slope.y * (F64(y) + 0.5) + (slope.z - slack * steepness(slope))
    (start, size) = ((y - @top) * @width + left, right - left)
    edit nearest = @nearness[start..start + size]
    edit marks = @marks[start..start + size]
    for i in 0..size {
      across = slope.x * (F64(i32(left + i)) + 0.5)
      nearness = at_most((across + least_at_zero) * (1.0 + leeway), across + at_zero)
      marks[i] = if nearness > nearest[i] * (1.0 + tie) { mark } else { marks[i] }
      nearest[i] = at_least(nearness, nearest[i])
    }
  }
}
