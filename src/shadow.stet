// What one lamp sees of the panels that cast shadows.
import vectors { Vec3, vec3 }
import cpu/simd
import cpu/simd512
import ./limits { at_least, at_most }
import ./model { Panel }
import ./picture { Side }
import ./raster { slack }
import ./row { lanes, zeros }
import ./surface { Wide }

// Unit axes, with z toward a lamp.
pub data Frame { x: Vec3<F64>, y: Vec3<F64>, z: Vec3<F64> }

pub fn Frame.around(toward: Vec3<F32>) -> Frame? {
  z = try toward.to_f64().normalize()
  x = try z.unit_perpendicular()
  Frame { x, y: z.cross(x), z }
}

pub inline fn Frame.locate(self, point: Vec3<F64>) -> Vec3<F64> {
  vec3(point.dot(@x), point.dot(@y), point.dot(@z))
}

// Points, stored coordinate by coordinate.
data Cloud { x: List<F64>, y: List<F64>, z: List<F64> }

// How many triangles are drawn side by side, and how many pixels of a row.
const batch = 8

type Numbers = [F64; batch]

// The panels that cast shadows as one mesh, which all the lamps share. Its last batch is filled up
// with triangles that have no area.
pub type Casters { points: Cloud, batches: List<[[u32; batch]; 3]> }
  claim @points.has_size(@points.x.size) and are_corners(@batches, @points.x.size)

spec fn Cloud.has_size(self, size: Int) -> Bool {
  @x.size == size and @y.size == size and @z.size == size
}

spec fn are_corners(batches: [[[u32; batch]; 3]], point_count: Int) -> Bool {
  every corners in batches {
    every i in 0..3 {
      every k in 0..batch { corners[i][k] < point_count }
    }
  }
}

internal fn Casters.of(panels: [Panel]) -> Casters {
  proved require every panel in panels { panel.has_its_corners() }
  claim never panics except [model.check_count]

  var points = Cloud { x: [], y: [], z: [] }, batches = List<[[u32; batch]; 3]>(), count = 0
  for given in panels {
    if not given.casts_shadow { continue }

    // A map spans all of these points, so a stray one would spread its detail.
    panel = given.trimmed()
    point_count = points.x.size + panel.vertices.size
    model.check_count(point_count)
    for corners in panel.triangles {
      invariant batches.size == count.ceil_div(batch) and are_corners(batches, point_count)

      if count % batch == 0 { batches.push([[0; batch]; 3]) }
      for i, corner in corners {
        batches[count / batch][i][count % batch] = u32(points.x.size + corner)
      }

      count += 1
    }

    for at, vertex in panel.vertices {
      invariant points.has_size(point_count - panel.vertices.size + at)

      points.x.push(F64(vertex.position.x))
      points.y.push(F64(vertex.position.y))
      points.z.push(F64(vertex.position.z))
    }
  }

  Casters { points, batches }
}

// Empty pixels around a map, so that a point that's off it needs no test. On the right, there's
// also room for a batch of pixels to overhang.
pub const margin = 2

// It's measured in the map's pixels, even in z. `nearness` is the highest z at each pixel, or 0 if
// nothing is there.
pub type ShadowMap {
  pub readonly frame: Frame,
  pub readonly origin: Vec3<F64>,
  pub readonly pixels_per_unit: F64,
  pub readonly side: Side,
  pub readonly nearness: List<F32>,

  // The lowest and the highest nearness in each square of `cell_side` pixels, margins included.
  cells: List<(F32, F32)>,
}
  claim @nearness.size == area_of(@side)
  claim @cells.size == cells_per_side(@side) * cells_per_side(@side)

spec fn area_of(side: Side) -> Int { stride_of(side) * cells_per_side(side) * cell_side }

const cell_side = 8

fn cells_per_side(side: Side) -> Size { (side + 2 * margin).ceil_div(cell_side) }

pub inline fn stride_of(side: Side) -> Size { (cells_per_side(side) + 1) * cell_side }

pub fn ShadowMap.new(casters: Casters, frame: Frame, side: Side) -> ShadowMap {
  claim never panics

  var points = located(casters.points, frame)
  (xs, ys, zs) = (range_of(points.x), range_of(points.y), range_of(points.z))
  extent = max(xs.1 - xs.0, ys.1 - ys.0)
  if not (extent > 0.0) {
    return ShadowMap {
      frame,
      origin: Vec3.zero(),
      pixels_per_unit: 1.0,
      side: 1,
      nearness: empty(1),
      cells: cells_of(empty(1), 1),
    }
  }

  // The origin is a pixel beyond the farthest corner, since a nearness of 0 means nothing's there.
  pixels_per_unit = F64(side) / extent
  origin = vec3(xs.0, ys.0, zs.0 - 1.0 / pixels_per_unit)
  rescale(edit points.x, origin.x, pixels_per_unit)
  rescale(edit points.y, origin.y, pixels_per_unit)
  rescale(edit points.z, origin.z, pixels_per_unit)
  var nearness = empty(side)
  draw(casters.batches, points, side, edit nearness)
  cells = cells_of(nearness, side)
  ShadowMap { frame, origin, pixels_per_unit, side, nearness, cells }
}

fn empty(side: Side) -> List<F32> {
  List.filled(stride_of(side) * cells_per_side(side) * cell_side, 0.0)
}

simd fn cells_of(nearness: [F32], side: Side) -> List<(F32, F32)> {
  proved require nearness.size == area_of(side)
  claim never panics
  claim result.size == cells_per_side(side) * cells_per_side(side)

  (count, stride) = (cells_per_side(side), stride_of(side))
  List.filled_by(count * count, cell => {
    corner = (cell / count * stride + cell % count) * cell_side
    var lows = [F32.infinity(); cell_side], highs = [F32(0); cell_side]
    for y in 0..cell_side {
      row = nearness[corner + y * stride..corner + y * stride + cell_side]
      for k in 0..cell_side {
        (lows[k], highs[k]) = (at_most(row[k], lows[k]), at_least(row[k], highs[k]))
      }
    }

    var low = lows[0], high = highs[0]
    for k in 1..cell_side {
      (low, high) = (at_most(lows[k], low), at_least(highs[k], high))
    }

    (low, high)
  })
}

simd fn located(points: Cloud, frame: Frame) -> Cloud {
  proved require points.has_size(points.x.size)
  claim never panics
  claim result.has_size(points.x.size)

  Cloud { x: along(points, frame.x), y: along(points, frame.y), z: along(points, frame.z) }
}

inline fn along(points: Cloud, axis: Vec3<F64>) -> List<F64> {
  n = points.x.size
  (x, y, z) = (points.x[..n], points.y[..n], points.z[..n])
  List.filled_by(n, i => vec3(x[i], y[i], z[i]).dot(axis))
}

// The lowest and the highest of some finite numbers.
simd fn range_of(numbers: [F64]) -> (F64, F64) {
  var low = F64.infinity(), high = -F64.infinity()
  for number in numbers { (low, high) = (min(low, number), max(high, number)) }
  (low, high)
}

simd fn rescale(edit numbers: [F64], origin: F64, scale: F64) {
  for edit number in numbers { number = (number - origin) * scale }
}

// A function of a pixel's x and y for each lane, which is `x * per_x + y * per_y + base`.
data Planes {
  per_x: Numbers = [0.0; batch],
  per_y: Numbers = [0.0; batch],
  base: Numbers = [0.0; batch],
}

// A batch of triangles, with the numbers that `raster.Triangle.of` gives for corners whose distance
// is 1. Each covers the rows from `top` up to `bottom`, and is between `left` and `right`.
data Triangles {
  weights: [Planes; 3] = [Planes {}; 3],
  slacks: [Numbers; 3] = [[0.0; batch]; 3],
  nearness: Planes = Planes {},
  top: Numbers = [0.0; batch],
  bottom: Numbers = [0.0; batch],
  left: Numbers = [0.0; batch],
  right: Numbers = [0.0; batch],
}

// One row of each triangle: `size` pixels from `start`, the first of which has its center at `x`.
data Spans {
  start: [i32; batch] = [0; batch],
  size: [i32; batch] = [0; batch],
  x: Numbers = [0.0; batch],
  at_zero: Numbers = [0.0; batch],
}

spec fn Spans.are_in_map(self, side: Side) -> Bool {
  every k in 0..batch { 0 <= @start[k] <= last_index(side) and 0 <= @size[k] <= side }
}

// How many rows of a batch are worked out before they're filled.
const span_rows = 16

// A lamp's triangles cover a few pixels each, so it draws a batch of them side by side. It gets
// just what `raster.Depths.draw` would with no leeway, rounded to F32s.
simd fn draw(batches: [[[u32; batch]; 3]], points: Cloud, side: Side, edit nearness: [F32]) {
  proved require nearness.size == area_of(side)
  proved require points.has_size(points.x.size) and are_corners(batches, points.x.size)
  claim never panics

  simd.enable_gathers()
  simd512.enable()
  var spans = [Spans {}; span_rows]
  for corners in batches {
    triangles = Triangles.of(corners, points, F64(side))
    var heights = [i32(0); batch], tallest = i32(0)
    for k in 0..batch {
      heights[k] = i32((triangles.bottom[k] - triangles.top[k]).to_int_clamped(0, picture.max_side))
      tallest = max(tallest, heights[k])
    }

    for first in 0..Int(tallest) by span_rows {
      count = min(tallest - first, span_rows)
      for row in 0..count { spans[row].find(triangles, F64(first + row), side) }

      for k in 0..batch {
        per_x = triangles.nearness.per_x[k]
        for found in spans[..count] {
          fill(found.start[k], found.size[k], found.x[k], per_x, found.at_zero[k], edit nearness)
        }
      }
    }
  }
}

inline fn Triangles.of(corners: [[u32; batch]; 3], points: Cloud, side: F64) -> Triangles {
  var x = [[0.0; batch]; 3], y = [[0.0; batch]; 3], z = [[0.0; batch]; 3]
  for i in 0..3 {
    for k in 0..batch { x[i][k] = points.x[Int(corners[i][k])] }
    for k in 0..batch { y[i][k] = points.y[Int(corners[i][k])] }
    for k in 0..batch { z[i][k] = points.z[Int(corners[i][k])] }
  }

  // Each edge is 0 along the side that's opposite its corner.
  var edges = [Planes {}; 3], bulk = [0.0; batch]
  for i in 0..3 {
    (from, to) = ((i + 1) % 3, (i + 2) % 3)
    for k in 0..batch {
      (right, down) = (x[to][k] - x[from][k], y[to][k] - y[from][k])
      edges[i].per_x[k] = -down
      edges[i].per_y[k] = right
      edges[i].base[k] = 0.5 * ((x[from][k] + x[to][k]) * down - (y[from][k] + y[to][k]) * right)
      bulk[k] = at_least(down.abs() + right.abs(), bulk[k])
    }
  }

  var found = Triangles {}, volume = [0.0; batch], scale = [0.0; batch]
  for k in 0..batch {
    volume[k] = (x[2][k] - x[0][k]) * edges[2].per_x[k] + (y[2][k] - y[0][k]) * edges[2].per_y[k]
    scale[k] = 1.0 / volume[k]
  }

  for k in 0..batch {
    top = at_most(y[0][k], at_most(y[1][k], y[2][k])) - slack
    bottom = at_least(y[0][k], at_least(y[1][k], y[2][k])) + slack
    is_drawn = volume[k].abs() > slack * bulk[k]
    found.top[k] = within((top - 0.5).ceil(), side)
    found.bottom[k] = if is_drawn { within((bottom + 0.5).floor(), side) } else { 0.0 }
    found.left[k] = at_most(x[0][k], at_most(x[1][k], x[2][k])) - slack
    found.right[k] = at_least(x[0][k], at_least(x[1][k], x[2][k])) + slack
  }

  for i in 0..3 {
    for k in 0..batch {
      found.weights[i].per_x[k] = edges[i].per_x[k] * scale[k]
      found.weights[i].per_y[k] = edges[i].per_y[k] * scale[k]
      found.weights[i].base[k] = edges[i].base[k] * scale[k]
    }

    Planes { per_x, per_y, base } = found.weights[i]
    for k in 0..batch {
      found.slacks[i][k] = slack * (per_x[k].abs() + per_y[k].abs())
      found.nearness.per_x[k] += per_x[k] * z[i][k]
      found.nearness.per_y[k] += per_y[k] * z[i][k]
      found.nearness.base[k] += base[k] * z[i][k]
    }
  }

  // Otherwise a pixel in the slack could be far above a triangle that's nearly edge on.
  for k in 0..batch {
    found.nearness.base[k] -= slack
      * (found.nearness.per_x[k].abs() + found.nearness.per_y[k].abs())
  }

  found
}

inline fn within(place: F64, side: F64) -> F64 { at_most(at_least(place, 0.0), side) }

// Where a pixel is in a map. The sum is exact, but the claim leaves a pixel's room for rounding.
inline fn index_of(x: F64, y: F64, side: Side) -> i32 {
  proved require -4.0 <= x <= F64(side) + 1.0 and -4.0 <= y <= F64(side)
  claim 0 <= result <= last_index(side)

  stride = stride_of(side)
  index = y.mul_add(F64(stride), x + F64(margin * (stride + 1)))
  i32(index.to_int_clamped(0, i32.max_value()))
}

spec fn last_index(side: Side) -> Int { (side + margin) * stride_of(side) + side + margin + 2 }

// Finds each triangle's span, `row` rows below its top.
inline fn Spans.find(edit self, triangles: Triangles, row: F64, side: Side) {
  claim @are_in_map(side)

  width = F64(side)
  var start = [i32(0); batch], size = [i32(0); batch], x = [0.0; batch], at_zero = [0.0; batch]
  for k in 0..batch {
    invariant every done in 0..k {
      0 <= start[done] <= last_index(side) and 0 <= size[done] <= side
    }

    top = triangles.top[k] + row
    y = top + 0.5
    var left = triangles.left[k]
    var right = if top < triangles.bottom[k] { at_most(triangles.right[k], width) } else { -1.0 }
    for i in 0..3 {
      Planes { per_x, per_y, base } = triangles.weights[i]
      weight = per_y[k] * y + base[k] + triangles.slacks[i][k]
      edge = -weight / per_x[k]
      left = if per_x[k] > 0.0 { at_least(edge, left) } else { left }
      right = if per_x[k] < 0.0 { at_most(edge, right) } else { right }
      right = if (per_x[k] == 0.0) & (weight < 0.0) { -1.0 } else { right }
    }

    first = within((left - 0.5).ceil(), width)
    size[k] = i32(((right + 0.5).floor() - first).to_int_clamped(0, side))

    // A triangle that has run out of rows still gets a place in the map, for its empty span.
    start[k] = index_of(first, within(top, width), side)
    x[k] = first + 0.5
    at_zero[k] = triangles.nearness.per_y[k] * y + triangles.nearness.base[k]
  }

  for k in 0..batch { @start[k] = start[k] }
  for k in 0..batch { @size[k] = size[k] }
  for k in 0..batch { @x[k] = x[k] }
  for k in 0..batch { @at_zero[k] = at_zero[k] }
}

// Each step reads and writes a whole batch of pixels, and keeps those that are past the span's end.
inline fn fill(start: i32, size: i32, x: F64, per_x: F64, at_zero: F64, edit nearness: [F32]) {
  var done = 0, first_x = x
  loop {
    edit pixels = nearness[start + done..start + done + batch]
    var found = [F32(0); batch]
    for k in 0..batch { found[k] = F32(per_x * (first_x + F64(k)) + at_zero) }
    rest = i32(size - done)
    for k in 0..batch {
      pixels[k] = if i32(k) < rest { at_least(found[k], pixels[k]) } else { pixels[k] }
    }

    done += batch
    if done >= size { break }
    first_x += F64(batch)
  }
}

// The four pixels that a point reads are within 1.5 of it, so lifting it by this much along its
// triangle's own normal puts all four on one side of that triangle's plane. It also lets a lamp
// reach a little way past an outline, which is what keeps a curved piece from showing its facets.
const lift = 2.0

// Four pixels whose nearness differs by less than this are taken for one slope, and not for an
// outline. That covers cloth that the lamp is over 10 degrees above.
const max_rise: F32 = 8.0

// A point has to be this far under a slope to be shadowed by it, because the slope between four
// pixels cuts across the bottom of a fold.
const slope_slack: F32 = 0.25

// Looking at more cells than this would take longer than looking at a tile's points.
const max_box_cells = 256

pub type Exposure = all_lit | all_dark | unknown

// Whether the lamp reaches every point in a box, or none of them, whatever their normals are.
pub fn ShadowMap.exposure_of_box(self, center: Vec3<F64>, half: Vec3<F64>) -> Exposure {
  claim never panics

  at = (@frame.locate(center) - @origin).scale(@pixels_per_unit)
  rounding = 1e-12 * (center.abs() + half + @origin.abs()).dot(vec3(1.0, 1.0, 1.0))
  reach = vec3(half.dot(@frame.x.abs()), half.dot(@frame.y.abs()), half.dot(@frame.z.abs()))
    .map(part => (part + rounding) * @pixels_per_unit + lift + 0.01)
  if not (at.is_finite() and reach.is_finite()) { return :unknown }

  // These take in the pixels that each point reads.
  (left, right) = (at.x - reach.x - 0.5, at.x + reach.x + 0.5)
  (top, bottom) = (at.y - reach.y - 0.5, at.y + reach.y + 0.5)
  if right < 0.0 or bottom < 0.0 or left >= F64(@side) or top >= F64(@side) { return :all_lit }

  (first_x, last_x) = (@cell_at(left), @cell_at(right))
  (first_y, last_y) = (@cell_at(top), @cell_at(bottom))
  if (last_x - first_x + 1) * (last_y - first_y + 1) > max_box_cells { return :unknown }

  var low = F32.infinity(), high = F32(0)
  for y in first_y..=last_y {
    row = @cells.chunk(y, cells_per_side(@side))
    for x in first_x..=last_x {
      (low, high) = (at_most(row[x].0, low), at_least(row[x].1, high))
    }
  }

  if high <= F32(at_least(at.z - reach.z, 0.0)) { return :all_lit }

  // Twice the slack leaves room for the rounding of a slope.
  if low - F32(at_least(at.z + reach.z, 0.0)) > 2.0 * slope_slack { :all_dark } else { :unknown }
}

inline fn ShadowMap.cell_at(self, place: F64) -> Size {
  (place + F64(margin)).to_int_clamped(0, @side + 2 * margin - 1) / cell_side
}

// How much of the lamp each point can see, from 0 to 1. `front` is its triangle's own unit normal.
pub inline fn ShadowMap.exposures(self, position: [Wide; 3], front: [Wide; 3]) -> Wide {
  claim never panics

  var lifted = [[0.0; lanes]; 3], at = [[0.0; lanes]; 3]
  distance = lift / @pixels_per_unit
  for i in 0..3 {
    for k in 0..lanes { lifted[i][k] = position[i][k] + front[i][k] * distance }
  }

  for i, axis in [@frame.x, @frame.y, @frame.z] {
    places = along_axis(lifted, axis)
    origin = [@origin.x, @origin.y, @origin.z][i]
    for k in 0..lanes { at[i][k] = (places[k] - origin) * @pixels_per_unit }
  }

  // A point that's off the map reads its margin.
  (stride, side) = (stride_of(@side), F64(@side))
  var corner = [i32(0); lanes]
  var rightward = zeros, downward = zeros, height = zeros
  for k in 0..lanes {
    invariant every done in 0..k { 0 <= corner[done] <= last_index(@side) }

    x = at_most(at_least(at[0][k] - 0.5, -F64(margin)), side)
    y = at_most(at_least(at[1][k] - 0.5, -F64(margin)), side)
    (left, top) = (x.floor(), y.floor())
    corner[k] = index_of(left, top, @side)
    (rightward[k], downward[k]) = (F32(x - left), F32(y - top))

    // It's rounded as the map was, or a pixel that was rounded up could pass it.
    height[k] = F32(if at[2][k] < 0.0 { 0.0 } else { at[2][k] })
  }

  var rows = [zeros; 2], depths = [zeros; 2], low = [F32.infinity(); lanes], high = zeros
  size = @nearness.size - stride - 1
  for i in 0..2 {
    (lefts, rights) = (@nearness[i * stride..][..size], @nearness[i * stride + 1..][..size])
    var left = zeros, right = zeros
    for k in 0..lanes {
      (left[k], right[k]) = (lefts[Int(corner[k])], rights[Int(corner[k])])
    }

    for k in 0..lanes {
      from_left = if left[k] > height[k] { 0.0 } else { 1.0 - rightward[k] }
      from_right = if right[k] > height[k] { 0.0 } else { rightward[k] }
      rows[i][k] = from_left + from_right
      depths[i][k] = left[k] - height[k] + (right[k] - left[k]) * rightward[k]
      low[k] = at_most(at_most(left[k], right[k]), low[k])
      high[k] = at_least(at_least(left[k], right[k]), high[k])
    }
  }

  // In a fold, a point is lifted along the other side, whose pixels further up are nearer to the
  // lamp. They don't shadow it unless it's under the slope between them.
  var exposure = [0.0; lanes]
  for k in 0..lanes {
    share = rows[0][k] * (1.0 - downward[k]) + rows[1][k] * downward[k]
    depth = depths[0][k] + (depths[1][k] - depths[0][k]) * downward[k]
    is_slope = (low[k] > 0.0) & (high[k] - low[k] < max_rise)
    exposure[k] = F64(if is_slope & (depth < slope_slack) { 1.0 } else { share })
  }

  exposure
}

// Each lane's dot product with an axis.
pub inline fn along_axis(vectors: [Wide; 3], axis: Vec3<F64>) -> Wide {
  var found = [0.0; lanes]
  for k in 0..lanes {
    found[k] = vec3(vectors[0][k], vectors[1][k], vectors[2][k]).dot(axis)
  }

  found
}
