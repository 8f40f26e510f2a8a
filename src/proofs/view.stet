// Terms and lemmas for the proof that even light reaches every pixel of a panel.
part of view

// Whether the first `height` rows of a tile show nothing.
spec fn is_blank(marks: [u32], width: Side, height: Int, tile: Int) -> Bool {
  every y in 0..height {
    every x in tile * lanes..min((tile + 1) * lanes, width) { is_unmarked(marks, width, x, y) }
  }
}

spec fn is_unmarked(marks: [u32], width: Side, x: Int, y: Int) -> Bool {
  opaque

  marks.get(y * width + x) == unmarked
}

spec fn is_lit(rows: [Block], marks: [u32], width: Side, height: Int, tile: Int) -> Bool {
  is_blank(marks, width, height, tile) or every at in tile * height..(tile + 1) * height {
    rows.get(at) is some(pixels) and pixels.is_in_full_light()
  }
}

proof fn pixel_is_lit(rows: [Block], marks: [u32], width: Side, height: Int, pixel: Int) {
  require 0 <= pixel < height * width and height * width <= marks.size
  require every tile in 0..width.ceil_div(lanes) { is_lit(rows, marks, width, height, tile) }
  claim marks[pixel] == unmarked or is_full(recording.seen_in(rows, width, height, pixel).shade)

  (x, y) = (pixel % width, pixel / width)
  prove if is_blank(marks, width, height, x / lanes) { is_unmarked(marks, width, x, y) }
}
