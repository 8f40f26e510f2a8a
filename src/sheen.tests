import random
import vectors { vec2 }
import ./inputs
import ./measures { steps_apart }
import ./picture { Picture }
import ./placement { Placement }
import ./slow

type SmallSide = Int where 1 <= it <= 24

fn any_repeat(width: SmallSide, height: SmallSide, seed: u32, is_plain: Bool) -> Picture {
  design = inputs.design(width, height, seed, seed % 2 == 1)
  if is_plain { Picture.filled(width, height, design.at(0, 0)) } else { design }
}

test "a finish adds its filtered sheen times the shine, as the slow filter has it" (
  width: SmallSide,
  height: SmallSide,
  seed: u32,
  kind: Finish,
  is_plain: [Bool; 2],
  turn: i16,
  aspect: inputs.Aspect,
) {
  var rng = random.new(seed)
  repeat = any_repeat(width, height, seed, is_plain[0])
  tints = any_repeat(width, height, ~seed, is_plain[1])
  height_mm = inputs.height_for(repeat, 30.0, aspect)
  size_mm = slow.size_of(repeat, 30.0, height_mm)
  cloth = Swatch.new(repeat, 30.0, height_mm).with_sheen_picture(kind, tints)
  placement = Placement { degrees: F32(turn), origin_mm: vec2(-7.0, 3.0) }
  footprints = inputs.any_footprints(3 * lanes, seed)
  shades = footprints.map(_ => F32(1.25 * rng.float()))
  shines = footprints.map(_ => inputs.any_shines(edit rng))
  (grounds, sheens) = (slow.ladder(repeat), slow.ladder(tints))
  for i, color in colors(
    inputs.in_blocks(footprints, shades),
    shines,
    cloth,
    Mapping.of(cloth, placement),
  ) {
    light = slow.filtered(grounds, size_mm, placement, footprints[i]).scale(F64(shades[i]))
      + slow.filtered(sheens, size_mm, placement, footprints[i])
        .scale(F64(shine_of(shines[i], kind)))
    expect steps_apart(color, light) < 1.0
  }
}

test "a finish never darkens a channel, nor changes one that it gives no light" (
  seed: u32,
  kind: Finish,
  is_plain: [Bool; 2],
  odd_shade: F32,
  odd_shines: Shines,
  aspect: inputs.Aspect,
) {
  var rng = random.new(seed)
  repeat = any_repeat(5, 3, seed, is_plain[0])
  matte = Swatch.new(repeat, 7.0, inputs.height_for(repeat, 7.0, aspect))
  no_green = any_repeat(5, 3, ~seed, is_plain[1]).pixels.map(color => Color(color & 0xff00ff))
  cloth = matte.with_sheen_picture(kind, Picture { width: 5, height: 3, pixels: no_green })

  // These shades put plain cloth on the edge between two colors, where its last bit shows.
  stored = texel.of_color(repeat.at(0, 0))
  footprints = inputs.any_footprints(8 * lanes, seed)
  var shades = footprints.map(_ => {
    root = max((stored >> (10 * rng.below(3))) & texel.max_root, 1)
    ((F32(rng.below(1023)) + 0.5) / F32(root)).powi(2)
  })

  var shines = footprints.map(_ => inputs.any_shines(edit rng))
  (shades[0], shines[1]) = (odd_shade.abs(), odd_shines)
  (blocks, mapping) = (inputs.in_blocks(footprints, shades), Mapping.of(cloth, Placement {}))
  before = colors(blocks, shines, matte, mapping).map(picture.channels)
  for i, after in colors(blocks, shines, cloth, mapping).map(picture.channels) {
    expect after[0] >= before[i][0] and after[1] == before[i][1] and after[2] >= before[i][2]
    if shine_of(shines[i], kind) == 0.0 { expect after == before[i] }
  }
}
