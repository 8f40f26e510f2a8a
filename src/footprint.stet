// The piece of cloth that one pixel covers, and where the filter should sample it.
import vectors { Vec2, vec2 }

// A pixel takes fewer than twice this many samples of square texels. Cloth that slants away more
// steeply gets wider samples instead, so it blurs a little and never shimmers.
pub const max_reach = 8

// Each sample is this much wider than the gap between them. With no overlap, a weave that's close
// to that gap would beat against the samples.
pub const overlap = 1.25

// Lengths are in millimeters of cloth. None of this depends on the swatch.
pub data Footprint {
  center: Vec2<F32>,
  slant: Vec2<F32>,  // The direction in which the pixel covers the most cloth, as a unit vector.
  length: F32,       // How much it covers in that direction.
  breadth: F32,      // How much it covers across that, but at least length / max_reach.
}

// `right` and `down` are how far the cloth moves for a step of one pixel. They stretch a round
// pixel into an ellipse, and this finds its axes. Its longest isn't always either step, since the
// cloth may slant away diagonally.
pub inline fn Footprint.of(
  center: Vec2<F64>,
  right: Vec2<F64>,
  down: Vec2<F64>,
  reach: Int = max_reach,
) -> Footprint {
  // The axes are the eigenvectors of this symmetric matrix.
  xx = right.x * right.x + down.x * down.x
  yy = right.y * right.y + down.y * down.y
  xy = right.x * right.y + down.x * down.y
  lean = (xx - yy) / 2.0
  spread = (lean * lean + xy * xy).sqrt()
  length = ((xx + yy) / 2.0 + spread).sqrt()
  breadth = if length > 0.0 { right.cross(down).abs() / length } else { 0.0 }

  // Both forms give the long axis, and the one that's chosen has no cancellation. A circle has no
  // long axis, so any direction will do.
  axis_x = if lean >= 0.0 { lean + spread } else { xy }
  axis_y = if lean >= 0.0 { xy } else { spread - lean }
  size = vec2(axis_x, axis_y).length()
  has_axis = (size > 0.0) & (size < F64.infinity())
  slant_x = if has_axis { axis_x * (1.0 / size) } else { 1.0 }
  slant_y = if has_axis { axis_y * (1.0 / size) } else { 0.0 }

  Footprint {
    center: center.to_f32(),
    slant: vec2(slant_x, slant_y).to_f32(),
    length: F32(length),
    breadth: F32(max(breadth, length / F64(reach))),
  }
}
