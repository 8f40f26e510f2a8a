test "bytes are read as red, green and blue, row by row" {
  picture = Picture.from_rgb(2, 2, [1, 2, 3, 4, 5, 6, 7, 8, 9, 255, 0, 128])
  expect picture.pixels == [0x010203, 0x040506, 0x070809, 0xff0080]
  expect picture.at(0, 1) == 0x070809
}

test "a picture survives being written as bytes" (colors: [Color; 6]) {
  picture = Picture.filled_by(3, 2, (x, y) => colors[y * 3 + x])
  expect picture.pixels == colors[..]
  expect Picture.from_rgb(3, 2, picture.to_rgb()) == picture
}

test "a size that doesn't fit the bytes is refused" {
  expect Picture.from_rgb(2, 1, [1, 2, 3]) fails :wrong_byte_count(6, 3)
  expect Picture.from_rgb(0, 1, []) fails :bad_picture_size(0, 1)
  expect Picture.from_rgb(-1, -1, [1, 2, 3]) fails :bad_picture_size(-1, -1)
  expect Picture.from_rgb(1, max_side + 1, []) fails :bad_picture_size(1, 32_769)
}

test "halving averages light, and keeps an odd last row and column" {
  picture = Picture {
    width: 3,
    height: 3,
    pixels: [0xff0000, 0x00ff00, 5, 0, 0x0000ff, 5, 6, 6, 7],
  }

  expect picture.halved() == Picture { width: 2, height: 2, pixels: [0x898989, 5, 6, 7] }
}

test "halving keeps a plain color exactly" (color: Color) {
  expect Picture.filled(41, 1, color).halved() == Picture.filled(21, 1, color)
}
