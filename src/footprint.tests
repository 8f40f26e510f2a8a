fn turned(x: F64, y: F64, degrees: F64) -> Vec2<F64> {
  vec2(x, y).rotate(vec2(degrees.to_radians().cos(), degrees.to_radians().sin()))
}

test "a footprint's axes are found however the cloth and the screen are turned" {
  cloth_turn = each(0.0, 30.0, 90.0, 135.0)
  screen_turn = each(0.0, 45.0, 90.0, 200.0)

  // A pixel covers 12 mm along the cloth's turned x axis, and 4 mm across it.
  (right, down) = (turned(1.0, 0.0, screen_turn), turned(0.0, 1.0, screen_turn))
  found = Footprint.of(
    vec2(7.0, 9.0),
    turned(12.0 * right.x, 4.0 * right.y, cloth_turn),
    turned(12.0 * down.x, 4.0 * down.y, cloth_turn),
  )

  expect found.center == vec2(7.0, 9.0)
  expect found.length.is_near(12.0, 1e-5) and found.breadth.is_near(4.0, 1e-5)
  expect found.slant.to_f64().dot(turned(1.0, 0.0, cloth_turn)).abs().is_near(1.0, 1e-6)
}

test "cloth that's seen nearly edge on gets wider samples" {
  expect Footprint.of(vec2(0.0, 0.0), vec2(1.0, 0.0), vec2(0.0, 800.0)).breadth == 100.0
}

test "a pixel that covers no cloth is a point" {
  found = Footprint.of(vec2(1.0, 2.0), vec2(0.0, 0.0), vec2(0.0, 0.0))
  expect found.length == 0.0 and found.breadth == 0.0 and found.slant.is_finite()
}
