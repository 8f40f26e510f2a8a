// Where a lamp reaches plain cloth, and where it doesn't.
import random { Rng }
import upholstery { Camera, Lighting, Panel, Swatch, Vertex, View }
import vectors { Vec2, Vec3, vec2, vec3 }
import ../src/inputs { any_point }
import ./rays { any_camera, hit_on, ray_through }
import ./scenes {
  board, dressed, facing, in_white, level_square, one_lamp, over_the_board, polygon, seen_from,
  sheet,
}

fn casting_none(panels: [Panel]) -> List<Panel> {
  panels.map(panel => Panel { ..panel, casts_shadow: false })
}

fn count_shadowed(panels: [Panel], camera: Camera, lighting: Lighting) -> Int {
  unshadowed = in_white(casting_none(panels), camera, lighting)
  var count = 0
  for i, color in in_white(panels, camera, lighting).pixels {
    count += Int(color != unshadowed.pixels[i])
  }

  count
}

// Its normals lean 81 degrees.
fn leaning_board() -> Panel { board(vec3(6, 1, 0)) }

// The darkest and the lightest gray of the first panel, where its place on the cloth is wanted.
fn grays_of(
  panels: [Panel],
  camera: Camera,
  toward: Vec3<F32>,
  is_wanted: fn(Vec2<F64>) -> Bool,
) -> (Int, Int) {
  view = View.new(panels, camera, one_lamp(toward))
  var darkest = 255, lightest = 0
  for i, color in dressed(view, Swatch.plain(0xffffff)).pixels {
    (x, y) = (i % view.width, i / view.width)
    if view.panel_at(x, y) != 0 { continue }
    hit = hit_on(panels[0], camera.eye.to_f64(), ray_through(camera, x, y), 1e9)
      else panic("it's seen")
    if is_wanted(hit.cloth_mm) {
      (darkest, lightest) = (min(darkest, Int(color & 255)), max(lightest, Int(color & 255)))
    }
  }

  (darkest, lightest)
}

test "a board whose normals lean is lit evenly" {
  expect grays_of([leaning_board()], over_the_board(), vec3(6, 1, 0), _ => true) == (255, 255)
  expect grays_of([leaning_board()], over_the_board(), vec3(3, 1, 2), _ => true) == (241, 241)
}

test "a board is lit evenly if it's wound the other way with its normals under it, or is in meters" {
  turned = Panel { ..board(vec3(-6, -1, 0)), triangles: [[2, 1, 0], [3, 2, 0]] }
  expect grays_of([turned], over_the_board(), vec3(6, 1, 0), _ => true) == (255, 255)

  (small, camera) = (level_square(0.3, normal: vec3(6, 1, 0)), seen_from(vec3(0.0, 0.5, 1.2)))
  expect grays_of([small], camera, vec3(6, 1, 0), _ => true) == (255, 255)
}

test "a lamp that's under the board doesn't shine through it" {
  expect grays_of(
    [leaning_board()],
    over_the_board(),
    vec3(3, -1, 1),
    at => max(at.x.abs(), at.y.abs()) <= 250.0,
  ) == (137, 137)
}

test "a lamp that's under the board lights all of it, but only if the board casts no shadow" {
  under = vec3(F32(3), -1, 1)
  expect grays_of(casting_none([leaning_board()]), over_the_board(), under, _ => true) == (241, 241)
  expect in_white([leaning_board()], over_the_board(), one_lamp(under)).at(320, 240) == 0x898989
}

test "a box whose normals are averaged over its seams has no dark lines" {
  vertices = List.filled_by(8, i => {
    signs = vec3(F32(i / 4), F32(i / 2 % 2), F32(i % 2)).map(bit => 2.0 * bit - 1.0)
    Vertex {
      position: signs.times(vec3(280, 50, 280)),
      normal: signs.times(vec3(1, 6, 1)),
      cloth_mm: Vec2.zero(),
    }
  })

  sides: [[u32; 4]; 6] = [
    [0, 1, 3, 2],
    [4, 6, 7, 5],
    [0, 4, 5, 1],
    [2, 3, 7, 6],
    [0, 2, 6, 4],
    [1, 5, 7, 3],
  ]
  var box = Panel { vertices, triangles: [] }
  for [a, b, c, d] in sides { box.triangles.extend([[a, b, c], [a, c, d]]) }
  expect count_shadowed([box], seen_from(vec3(500, 450, 1100)), one_lamp(vec3(1, 6, 1))) == 0
}

// An upright piece, given the corners of its top. That's its first panel, and each side is another.
fn prism(top: [Vec3<F32>], base_y: F32) -> List<Panel> {
  sides = List.filled_by(top.size, i => {
    (from, to) = (top[i], top[(i + 1) % top.size])
    polygon([vec3(from.x, base_y, from.z), vec3(to.x, base_y, to.z), to, from])
  })

  [polygon(top)].list() + sides
}

test "a box's top is evenly lit by a lamp that's aimed overhead by a cosine" {
  set_time_limit(120s)
  (height, cosine) = each((F32(100), F32(-4.371139e-8)), (60.0, -4.371139e-8), (100.0, 4.371139e-8))
  corners: [(F32, F32); 4] = [(-300, 0), (0, -300), (300, 0), (0, 300)]
  box = prism(corners.map(((x, z)) => vec3(x, height, z)), 0.0)
  camera = Camera { ..seen_from(vec3(0, 1500, 900)), width: 2048, height: 1536 }
  view = View.new(box, camera, one_lamp(vec3(cosine, 1.0, 0.0)))
  var picture = view.blank(0xffffff)
  view.dress(edit picture, 0, Swatch.plain(0xffffff))
  expect view.panel_at(1024, 700) == 0 and picture.pixels.count(gray => gray != 0xffffff) == 0
}

test "a card's shadow falls on the board, and the rest of it is even" {
  card = level_square(100.0, center: vec3(0, 20, 0), normal: vec3(0, 1, 0))
  (panels, toward) = ([leaning_board(), card], vec3(F32(1), 1, 0))
  expect grays_of(
    panels,
    over_the_board(),
    toward,
    at => -112.0 <= at.x <= -106.0 and at.y.abs() <= 50.0,
  ) == (137, 137)
  expect grays_of(panels, over_the_board(), toward, at => at.x <= -130.0) == (239, 239)
}

test "cloth isn't striped by a piece that's far behind it, as the lamp sees it" {
  near = sheet(vec3(-20.0, 20.0, 5.0), vec3(40.0, 0.0, -10.0), vec3(0.0, -40.0, 0.0))
  far = sheet(vec3(0.0, 0.0, -1e7), vec3(1.0, 0.0, 0.0), vec3(0.0, 1.0, 0.0))
  expect count_shadowed([near, far], facing(20.0), one_lamp(vec3(0.0, 0.0, 1.0))) == 0
}

fn any_direction(edit rng: Rng) -> Vec3<F64> { any_point(edit rng).normalize_or_zero() }

fn any_lighting(toward: Vec3<F64>, edit rng: Rng) -> Lighting {
  one_lamp(toward.to_f32(), 1 + rng.below(300))
}

// The same triangles, with normals that point anywhere.
fn with_any_normals(panels: [Panel], edit rng: Rng) -> List<Panel> {
  panels.map(panel => Panel {
    ..panel,
    vertices: panel.vertices.map(vertex => Vertex {
      ..vertex,
      normal: any_point(edit rng).to_f32(),
    }),
  })
}

// A pixel, with the gray that it has, and the one that it would have if nothing cast a shadow.
data Probe { x: Int, y: Int, panel: Int, gray: Int, unshadowed: Int }

// Where a pixel is on its panel, which has to be flat.
fn Probe.position(self, panels: [Panel], camera: Camera) -> Vec3<F64> {
  (eye, ray) = (camera.eye.to_f64(), ray_through(camera, @x, @y))
  hit = hit_on(panels[@panel], eye, ray, 1e9) else panic("the ray misses its plane")
  eye + ray.scale(hit.distance)
}

// Draws some panels in any unit, shaded flat or by any normals.
fn probes_of(panels: [Panel], camera: Camera, lighting: Lighting, edit rng: Rng) -> List<Probe> {
  // A power of two leaves flat cloth flat, and a convex piece convex.
  unit = F32(1).ldexp(rng.below(61) - 30)
  shaded = if rng.below(4) == 0 { copy panels } else { with_any_normals(panels, edit rng) }
  model = shaded.map(panel => Panel {
    ..panel,
    vertices: panel.vertices.map(vertex => Vertex {
      ..vertex,
      position: vertex.position.scale(unit),
    }),
  })

  seen_by = Camera { ..camera, eye: camera.eye.scale(unit), target: camera.target.scale(unit) }
  view = View.new(model, seen_by, lighting)
  unshadowed = in_white(casting_none(model), seen_by, lighting)
  var probes = List<Probe>()
  for i, color in dressed(view, Swatch.plain(0xffffff)).pixels {
    (x, y) = (i % view.width, i / view.width)
    panel = view.panel_at(x, y) else continue
    probes.push(Probe {
      x,
      y,
      panel,
      gray: Int(color & 255),
      unshadowed: Int(unshadowed.pixels[i] & 255),
    })
  }

  probes
}

// A piece that's stretched around some points, with a panel for each triangle, wound either way.
// It comes with the direction that's outward from each.
fn hull_of(points: [Vec3<F32>], edit rng: Rng) -> (List<Panel>, List<Vec3<F64>>) {
  vertices = points.map(position => Vertex { position, normal: Vec3.zero(), cloth_mm: Vec2.zero() })
  at = points.map(point => point.to_f64())
  var panels = List<Panel>(), outwards = List<Vec3<F64>>()
  for a in 0..at.size {
    for b in 0..a {
      for c in 0..b {
        across = (at[b] - at[c]).cross(at[a] - at[c])
        others = at.filter(point => not [at[a], at[b], at[c]].has(point))
        outward = [across, -across].first_where(
          side => others.all(point => (point - at[c]).dot(side) < 0.0)
        ) else continue
        var corners = [u32(a), u32(b), u32(c)]
        rng.shuffle(edit corners)
        panels.push(Panel { vertices, triangles: [corners] })
        outwards.push(outward)
      }
    }
  }

  (panels, outwards)
}

test "a convex piece of any shape casts no shadow on its own triangles that face the lamp" (
  seed: u32,
) {
  var rng = random.new(seed)
  (toward, camera) = (any_direction(edit rng), any_camera(edit rng))
  var points = List.filled_by(3 + rng.below(8), _ => any_point(edit rng).scale(40.0).to_f32())
  points.push(-toward.scale(1e9.pow(rng.float())).to_f32())
  (panels, outwards) = hull_of(points, edit rng)
  for probe in probes_of(panels, camera, any_lighting(toward, edit rng), edit rng) {
    (panel, outward) = (panels[probe.panel], outwards[probe.panel])
    to_eye = camera.eye.to_f64() - panel.vertices[panel.triangles[0][0]].position.to_f64()
    if outward.dot(to_eye) > 0.0 and outward.dot(toward) > 0.0 {
      expect probe.gray == probe.unshadowed
    }
  }
}

test "a prism's top of any slope has no shadow from sides that are all but edge on to the lamp" (
  seed: u32,
) {
  var rng = random.new(seed)
  for _ in 0..10 {
    // A shadow pixel is one unit, so these edges run along rows, columns and diagonals of them.
    detail = 12 + rng.below(30)
    (wide, deep, cut) = (F64(detail), 6.5 + F64(rng.below(5)), 1.5 + F64(rng.below(4)))
    outline = [
      (0.0, 0.0),
      (wide, 0.0),
      (wide, deep - cut),
      (wide - cut, deep),
      (cut, deep),
      (0.0, deep - cut),
    ]
    (turn, slope) = (
      [vec2(1.0, 0.0), vec2(0.0, 1.0), vec2(-1.0, 0.0), vec2(0.0, -1.0)][rng.below(4)],
      vec2(F64(rng.below(9) - 4), F64(rng.below(9) - 4)),
    )
    top = outline.map(((x, z)) => {
      at = vec2(x - wide / 2.0, z - 4.0).rotate(turn)
      vec3(at.x, at.dot(slope), at.y).to_f32()
    })

    height = 200.0 * 100.0.pow(rng.float())
    lean = any_point(edit rng).scale(1e-4 * 0.01.pow(rng.float()) / height)
    lighting = one_lamp(vec3(lean.x, 1.0, lean.z).to_f32(), detail)
    camera = Camera { ..facing(1.0), eye: vec3(0, 400, 1), degrees: F32(0.16 * wide) }
    for probe in probes_of(prism(top, F32(-height)), camera, lighting, edit rng) {
      if probe.panel == 0 { expect probe.gray == probe.unshadowed }
    }
  }
}

test "a fold that the lamp shines into has no dark line along it" {
  (start, along) = (vec3(F32(-3), 30.0, 0.0), vec3(F32(6), -60.0, 0.0))
  sides = [F32(-30), 30.0].map(x => sheet(start, vec3(x, x / 10.0, 30.0), along))
  camera = Camera { ..facing(60.0), degrees: 5.0 }
  expect count_shadowed(sides, camera, one_lamp(vec3(0.2, 0.2, 1.0))) == 0
}

// The most that one of README.md's shadow pixels can be, if all of the panels cast shadows.
fn shadow_pixel(panels: [Panel], lighting: Lighting) -> F64 {
  toward = lighting.lamps[0].toward.to_f64()
  points = panels.flat_map(panel => panel.vertices.map(vertex => vertex.position.to_f64()))
  widths = points.flat_map(from => points.map(to => (to - from).cross(toward).length()))
  (widths.max() else panic("empty")) / toward.length() / F64(lighting.shadow_detail)
}

test "no fold up to a right angle is shadowed, if the lamp is 15 degrees above both sides" (
  seed: u32,
) {
  var rng = random.new(seed)
  along = any_direction(edit rng)
  out = along.cross(any_direction(edit rng)).normalize_or_zero()
  rise = 1.0 - rng.float().powi(3)
  sides =
    [-1.0, 1.0].map(sign => (out.scale(rise) + along.cross(out).scale(sign)).normalize_or_zero())
  fronts = sides.map(side => (out - side.scale(side.dot(out))).normalize_or_zero())
  lowest = 15.0.to_radians().sin()
  var toward = any_direction(edit rng), camera = any_camera(edit rng)
  while fronts.any(front => front.dot(toward) < lowest) { toward = any_direction(edit rng) }
  while fronts.any(front => front.dot(camera.eye.to_f64()) < 1.0) { camera = any_camera(edit rng) }

  reach = 100.0
  (start, length) = (along.scale(-reach).to_f32(), along.scale(2.0 * reach).to_f32())
  panels = sides.map(side => sheet(start, side.scale(reach).to_f32(), length))
  lighting = any_lighting(toward, edit rng)
  clear_of_edges = reach - 3.5 * shadow_pixel(panels, lighting) / lowest
  for probe in probes_of(panels, camera, lighting, edit rng) {
    if probe.position(panels, camera).length() < clear_of_edges {
      expect probe.gray == probe.unshadowed
    }
  }
}

// From one sheet to three, which may cross or nearly touch.
fn any_sheets(edit rng: Rng) -> List<Panel> {
  List.filled_by(1 + rng.below(3), _ => {
    (right, down) = (any_point(edit rng).scale(80.0), any_point(edit rng).scale(80.0))
    corner = any_point(edit rng).scale(20.0) - (right + down).scale(0.5)
    sheet(corner.to_f32(), right.to_f32(), down.to_f32())
  })
}

// How far a point is over a sheet, on the side that a unit vector points to.
fn height_over(panel: Panel, point: Vec3<F64>, side: Vec3<F64>) -> F64 {
  normal = normal_of(panel)
  (point - panel.vertices[0].position.to_f64()).dot(normal) * normal.dot(side).sign()
}

fn normal_of(panel: Panel) -> Vec3<F64> {
  at = panel.vertices.map(vertex => vertex.position.to_f64())
  (at[1] - at[0]).cross(at[2] - at[0]).normalize_or_zero()
}

// How far a point is inside a sheet's outline, as a lamp sees them. It's negative if it's outside.
fn inside_by(panel: Panel, point: Vec3<F64>, toward: Vec3<F64>) -> F64 {
  at = panel.vertices.map(vertex => vertex.position.to_f64())
  distances = List.filled_by(4, i => {
    inward = toward.cross(at[(i + 1) % 4] - at[i]).normalize_or_zero()
    (point - at[i]).dot(inward) * normal_of(panel).dot(toward).sign()
  })

  distances.min() else panic("empty")
}

test "a lamp reaches just the cloth that a ray from it does, to within README.md's figures" (
  seed: u32,
) {
  var rng = random.new(seed)
  (panels, camera, toward) = (any_sheets(edit rng), any_camera(edit rng), any_direction(edit rng))
  lighting = any_lighting(toward, edit rng)
  pixel = shadow_pixel(panels, lighting)
  for probe in probes_of(panels, camera, lighting, edit rng) {
    position = probe.position(panels, camera)
    is_lamp_behind = height_over(panels[probe.panel], camera.eye.to_f64(), toward) < 0.0
    var is_clear = not is_lamp_behind, is_blocked = false
    for number, panel in panels {
      inside = inside_by(panel, position, toward) / pixel
      if number == probe.panel {
        is_blocked = is_blocked or (is_lamp_behind and inside > 3.5)
      } else {
        height = height_over(panel, position, toward) / pixel
        is_blocked = is_blocked or (inside > 3.5 and height < -4.0)
        is_clear = is_clear and (inside < -3.5 or height > 3.5)
      }
    }

    if is_clear { expect probe.gray == probe.unshadowed }
    if is_blocked { expect probe.gray == 137 }
  }
}

test "normals that lean another way, but get as much light, don't move a shadow" (seed: u32) {
  var rng = random.new(seed)
  (panels, camera, toward) = (any_sheets(edit rng), any_camera(edit rng), any_direction(edit rng))
  (lighting, lean) = (any_lighting(toward, edit rng), any_direction(edit rng))
  [one, other] = [-1.0, 1.0].map(sign => {
    leaning = panels.map(panel => {
      // These are mirror images, in the plane that has both the lamp and the sheet's own normal.
      aside = normal_of(panel).cross(toward).normalize_or_zero()
      normal = (lean + aside.scale(lean.dot(aside) * (sign - 1.0))).to_f32()
      Panel { ..panel, vertices: panel.vertices.map(vertex => Vertex { ..vertex, normal }) }
    })

    in_white(leaning, camera, lighting)
  }) else panic("there are two")

  for i, color in one.pixels {
    expect (Int(color & 255) - Int(other.pixels[i] & 255)).abs() <= 1
  }
}
