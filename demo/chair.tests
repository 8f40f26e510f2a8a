import upholstery { Finish, Picture, Swatch, View }
import ./fabrics

test "every part of the chair can be seen, and the floor fills the rest of the picture" {
  view = View.new(panels(), camera(80, 80), Lighting.even())
  seen = Set.of(List.filled_by(80 * 80, i => view.panel_at(i % 80, i / 80)))
  expect seen == Set.of(Part.all.map(part => Size.of(Int(part))))
}

// In white matte cloth, and then in black with each finish.
fn in_each_finish(panel: Panel, lights: Lighting) -> List<Picture> {
  view = View.new([panel], camera(400, 400), lights)
  shining = Finish.all.map(finish => Swatch.plain(0).with_sheen(finish, 0xffffff))
  ([Swatch.plain(0xffffff)].list() + shining).map(cloth => {
    var picture = view.blank(0)
    view.dress(edit picture, 0, cloth)
    picture
  })
}

test "a cushion's own shadow shows no facets where it turns away from a lamp" {
  // With this detail, its shadows are as fine as the whole chair's.
  toward = each(vec3(F32(-0.55), 0.75, 0.6), vec3(F32(1), 0.15, -0.3), vec3(F32(-0.6), 0.3, -0.1))
  lights = Lighting { ambient: 0.1, lamps: [Lamp { toward, brightness: 0.9 }], shadow_detail: 320 }
  seat = panels()[Int(Part.seat)]
  expect in_each_finish(seat, lights)
    == in_each_finish(Panel { ..seat, casts_shadow: false }, lights)
}

test "in black leather, the chair has highlights" {
  view = View.new(panels(), camera(80, 80), Lighting { ..lighting(), shadow_detail: 64 })
  var picture = view.blank(0)
  view.dress(edit picture, Int(Part.back), Swatch.plain(0x101010))
  expect picture.pixels.all(gray => gray <= 0x121212)
  view.dress(edit picture, Int(Part.back), fabrics.leather(0x101010))
  expect picture.pixels.any(gray => gray > 0x505050)
}
