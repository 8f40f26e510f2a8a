test "a woven swatch is as wide as its threads" {
  cloth = houndstooth(0, 2.5)
  expect cloth.width == 8 * thread_texels and cloth.width_mm == 20.0
}
