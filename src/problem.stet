// Why the package refused something. A call that fails changes nothing.
pub type Problem =
  | bad_picture_size(width: Int, height: Int)
  | wrong_byte_count(expected: Int, found: Int)
  | bad_repeat_width
  | bad_vertex(panel: Int, vertex: Int)
  | bad_triangle(panel: Int, triangle: Int)
  | bad_camera
  | bad_lighting
  | no_such_panel(Int)
  | wrong_picture_size
  | bad_placement
  | wrong_sheen_size(width: Int, height: Int, repeat_width: Int, repeat_height: Int)
  | bad_repeat_height

pub Problem is Shown {
  fn text(self) -> Text {
    match self {
      :bad_picture_size(width, height) => "a picture can't be {width} by {height} pixels"
      :wrong_byte_count(expected, found) => "the picture needs {expected} bytes, and has {found}"
      :bad_repeat_width => "a swatch's real width has to be a finite number above 0"
      :bad_vertex(panel, vertex) =>
        "vertex {vertex} of panel {panel} has a number that isn't finite"
      :bad_triangle(panel, triangle) =>
        "triangle {triangle} of panel {panel} names a missing vertex"
      :bad_camera =>
        "the camera needs a direction, an up that's not along it, and a view under 180 degrees"
      :bad_lighting =>
        "each lamp needs a direction, and each brightness has to be finite and not negative"
      :no_such_panel(panel) => "the model has no panel {panel}"
      :wrong_picture_size => "the picture isn't the size of the view"
      :bad_placement => "the pattern's angle and origin have to be finite"
      :wrong_sheen_size(width, height, repeat_width, repeat_height) => "the sheen is {width} by {height} pixels, and its repeat is {repeat_width} by {repeat_height}"
      :bad_repeat_height => "a swatch's real height has to be a finite number above 0, and can't make a pixel over 8 times as high as wide, or as wide as high"
    }
  }
}
