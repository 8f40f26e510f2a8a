import ./inputs
import ./measures { steps_apart }
import ./slow

test "bytes are read as red, green and blue, row by row" {
  picture = Picture.from_rgb(2, 2, [1, 2, 3, 4, 5, 6, 7, 8, 9, 255, 0, 128])
  expect picture.pixels == [0x010203, 0x040506, 0x070809, 0xff0080]
  expect picture.at(0, 1) == 0x070809
}

test "a picture survives being written as bytes" (colors: [Color; 6]) {
  picture = Picture.filled_by(3, 2, (x, y) => colors[y * 3 + x])
  expect picture.pixels == colors[..]
  expect Picture.from_rgb(3, 2, picture.to_rgb()) == picture
}

test "a picture of several batches is read and written in order" {
  picture = inputs.noise(batch_pixels / 8 + 3, 17, 1)
  bytes = picture.pixels.flat_map(color => channels(color).list())
  expect picture.to_rgb() == bytes
  expect Picture.from_rgb(picture.width, picture.height, bytes) == picture
}

test "a size that doesn't fit the bytes is refused" {
  expect Picture.from_rgb(2, 1, [1, 2, 3]) fails :wrong_byte_count(6, 3)
  expect Picture.from_rgb(0, 1, []) fails :bad_picture_size(0, 1)
  expect Picture.from_rgb(-1, -1, [1, 2, 3]) fails :bad_picture_size(-1, -1)
  expect Picture.from_rgb(1, max_side + 1, []) fails :bad_picture_size(1, 32_769)
}

// Up to three bands of rows.
type SmallSide = Int where 1 <= it <= 40

test "halving matches a slow blend of the light" (width: SmallSide, height: SmallSide, seed: u32) {
  picture = inputs.noise(width, height, seed)
  small = picture.halved()
  expect small.width == (width + 1) / 2 and small.height == (height + 1) / 2
  weights = [0.125, 0.375, 0.375, 0.125]
  for i, color in small.pixels {
    var light = slow.light_of(0)
    for tap in 0..16 {
      x = (2 * (i % small.width) - 1 + tap % 4).clamp(0, width - 1)
      y = (2 * (i / small.width) - 1 + tap / 4).clamp(0, height - 1)
      light = light + slow.light_of(picture.at(x, y)).scale(weights[tap % 4] * weights[tap / 4])
    }

    expect steps_apart(color, light) < 1.0
  }
}

test "halving leaves little of a stripe that's too fine for the smaller picture" {
  // A mean of two would range from 0 to 188.
  small = Picture.filled_by(60, 1, (x, _) => if x % 3 == 0 { 0xffffff } else { 0 }).halved()
  expect small.pixels[1..29].all(color => 0x888888 <= color <= 0xa5a5a5)
}

test "halving keeps a plain color exactly" (color: Color) {
  expect Picture.filled(41, 1, color).halved() == Picture.filled(21, 1, color)
}
