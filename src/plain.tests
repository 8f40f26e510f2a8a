// A plain swatch keeps exactly its color.
import vectors { vec2 }
import ./filter
import ./footprint { Footprint }
import ./inputs { any_footprints }
import ./picture { Picture }
import ./placement { Placement }
import ./probes { filtered }
import ./swatch { Swatch }

test "every value of every channel comes through a plain swatch exactly" {
  for value in 0..256 {
    color = picture.rgb(u8(value), u8(255 - value), u8((value + 100) % 256))
    cloth = Swatch.new(Picture.filled(1 + value % 13, 1 + value % 7, color), 20.0)
    expect filtered(any_footprints(48, u32(value)), 1.0, cloth).all(found => found == color)
  }
}

test "a plain swatch is exact at any size, in any place" (
  color: Color,
  x: F32,
  right: F32,
  down: F32,
  width_mm: F32,
) {
  cloth = Swatch.new(Picture.filled(5, 3, color), width_mm) catch _ { return }
  covered = Footprint.of(vec2(F64(x), -1e-9), vec2(F64(right), 0.0), vec2(F64(right), F64(down)))
  expect filtered([covered], 1.0, cloth) == [color]
}

test "a plain swatch is exact at the ends of F32's range" {
  cloth = Swatch.new(Picture.filled(5, 3, 0x01fe80), each(F32(1e-45), 1.0, F32.max_value()))
  (x, step) = (each(0.0, -1e-30, 3e38), each(0.0, 1e-40, 3e38, 1e60))
  expect filtered([Footprint.of(vec2(x, x), vec2(step, 0.0), vec2(0.0, 1.0))], 1.0, cloth)
    == [0x01fe80]
}

test "a plain color's neighbors in a block don't change it, even if their shades are doubtful" {
  cloth = Swatch.plain(0x80_80ff)
  var pixels = Block { shade: [1.0; lanes] }
  pixels.shade[3] = (509.5 / F32(1023)).powi(2)
  var shortcut = List<Color>.filled(lanes, 0)
  expect shade_plain([pixels], 0x80_80ff, edit shortcut) == [Doubt { at: 0, lane_bits: 1 << 3 }]
  found = filter.colors([pixels], cloth, Mapping.of(cloth, Placement {}))
  expect found.count(color => color == 0x80_80ff) == lanes - 1 and found[3] & 255 < 140
}
