import random
import vectors { vec2 }
import ./finish { Finish }
import ./footprint { Footprint }
import ./inputs
import ./placement { Placement }

type SmallWidth = Int where 1 <= it <= 200
type SmallHeight = Int where 1 <= it <= 3

test "however a band sorts and packs its pixels, each gets its own color" (
  width: SmallWidth,
  height: SmallHeight,
  seed: u32,
  is_flat: Bool,
  kind: Finish?,
) {
  var rng = random.new(seed), owners = List<Owner>()
  var rows = List.filled(width.ceil_div(lanes) * height, Block {})
  for pixel in 0..width * height {
    (x, y) = (pixel % width, pixel / width)
    is_odd = rng.below(if is_flat { 150 } else { 2 }) == 0
    owners.push(if is_odd { i32(rng.below(3) - 1) } else { 1 })
    slant = if is_odd { 9.0 * rng.float() } else { 2.5 }
    edit pixels = rows[x / lanes * height + y]
    pixels.set(
      x % lanes,
      Footprint.of(vec2(600.0 + F64(x), 70.0 + F64(y)), vec2(1.0, 0.0), vec2(0.0, slant)),
    )
    pixels.shade[x % lanes] = F32(rng.float())
  }

  var cloth = Swatch.new(inputs.noise(9, 7, seed), 20.0)
  if kind is some(it) { cloth = cloth.with_sheen(it, 0x808080) }
  mapping = Mapping.of(cloth, Placement {})
  shines = owners.map(_ => inputs.any_shines(edit rng))
  var tiled = List<Shines>.filled(rows.size * lanes, 0)
  for pixel, own in shines {
    (x, y) = (pixel % width, pixel / width)
    tiled[(x / lanes * height + y) * lanes + x % lanes] = own
  }

  unsorted = sheen.colors(rows, tiled, cloth, mapping)
  drawn = Band.new(owners, rows, shines, width)
  if drawn.recordings.get(1) is some(recording) {
    expect recording.places.map(place => recording.shines[place])
      == List.filled_by(owners.size, i => i).filter(i => owners[i] == 1).map(i => shines[i])
  }

  var found = List<Color>.filled(owners.size, 0x123456)
  drawn.dress(1, cloth, mapping, edit found)
  for pixel, owner in owners {
    (x, y) = (pixel % width, pixel / width)
    own_color = unsorted[(x / lanes * height + y) * lanes + x % lanes]
    expect found[pixel] == if owner == 1 { own_color } else { 0x123456 }
    expect drawn.layout.owner_at(pixel) == owner
  }
}
