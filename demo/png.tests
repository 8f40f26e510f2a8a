import codec

test "a PNG file is the one that Python's zlib makes" {
  expected = [
    "89504e470d0a1a0a0000000d494844520000000100000002080200000016e32170",
    "00000013494441547801010800f7ff00ff8000000102030a0b0186ff197cce0000000049454e44ae426082",
  ]

  picture = Picture { width: 1, height: 2, pixels: [0xff8000, 0x010203] }
  expect codec.hex(encode(picture)) == expected.join("")
}
