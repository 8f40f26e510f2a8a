// Times the demo's chair in hundreds of scanned fabrics.
import io
import upholstery { Picture, Side, Swatch, View }
import ../demo/chair { Part }

fn main() -> u8 {
  numbers = Env.args().map(arg => Side.of(try arg.to_int()))
  [some(side), some(scan_side), some(count)] =
    numbers else return io.report(2, "usage: bench PICTURE_SIDE SCAN_SIDE FABRICS")

  panels = chair.panels()
  start = Clock.monotonic()
  view = View.new(panels, chair.camera(side, side))
  Console.print(
    "drawing {panels.sum(panel => panel.triangles.size)} triangles once: {ms(Clock.monotonic() - start)}"
  )

  scan = Picture.filled_by(
    scan_side,
    scan_side,
    (x, y) => u32.wrap((x * 40_503 + y) * 2_654_435_761) >> 8,
  )
  var picture = view.blank(0xffffff)
  var ladders = 0s
  var chairs = 0s
  var seats = 0s
  var halvings = 0s
  var checksum = 0
  for fabric in 0..count {
    began = Clock.monotonic()
    cloth = Swatch.new(scan, 100.0 + F32(fabric))
    built = Clock.monotonic()
    view.dress(edit picture, Int(Part.seat), cloth)
    seated = Clock.monotonic()
    for part in [Part.frame, :arms, :back, :pillow, :piping] {
      view.dress(edit picture, Int(part), cloth)
    }

    dressed = Clock.monotonic()
    small = picture.halved()
    halvings += Clock.monotonic() - dressed
    ladders += built - began
    seats += seated - built
    chairs += dressed - built
    checksum += small.at(small.width / 2, small.height / 2)
  }

  Console.print("each ladder: {ms(ladders / count)}")
  Console.print("each chair: {ms(chairs / count)}")
  Console.print("just its seat: {ms(seats / count)}")
  Console.print("each halving: {ms(halvings / count)}")
  Console.print("checksum: {checksum}")
  0
}

fn ms(time: Duration) -> Text { "{(1000.0 * time.float_seconds()).to_fixed(2)} ms" }
