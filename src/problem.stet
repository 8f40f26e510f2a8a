// Why the package refused something. A call that fails changes nothing.
pub type Problem =
  | bad_picture_size(width: Int, height: Int)
  | wrong_byte_count(expected: Int, found: Int)
  | bad_repeat_width

pub Problem is Shown {
  fn text(self) -> Text {
    match self {
      :bad_picture_size(width, height) => "a picture can't be {width} by {height} pixels"
      :wrong_byte_count(expected, found) => "the picture needs {expected} bytes, and has {found}"
      :bad_repeat_width => "a swatch's real width has to be a finite number above 0"
    }
  }
}
