// Times a catalog run: one chair in hundreds of fabrics, and then a designer's changes to it.
import crc
import io
import random { Rng }
import upholstery { Finish, Picture, Placement, Side, Swatch, View }
import vectors { vec2 }
import ../demo/chair { Part }
import ../demo/fabrics
import ./scans { Scan }

const upholstered = [Part.frame, :arms, :seat, :back, :pillow, :piping]

// How many swatches the designer chooses among.
const shortlist_size = 12

// The time spent in each of the package's calls. Making up the fabrics isn't counted.
type Stopwatch { spent: Map<Text, Duration> = Map() }

fn Stopwatch.time<T, E>(edit self, name: Str, call: fn() -> T fails E) -> T fails E {
  start = Clock.monotonic()
  answer = call()
  @spent.get_or_insert(name, 0s) += Clock.monotonic() - start
  answer
}

fn main() -> u8 {
  numbers = Env.args().map(arg => Side.of(try arg.to_int()))
  [some(side), some(count)] = numbers else return io.report(2, "usage: bench PICTURE_SIDE FABRICS")

  var watch = Stopwatch {}, rng = random.new(1)
  panels = chair.panels()
  view = watch.time("view", () => View.new(panels, chair.camera(side, side)))
  var picture = watch.time("floor and legs", () => view.blank(0xffffff))
  watch.time("floor and legs", () => {
    view.dress(edit picture, Int(Part.floor), Swatch.plain(0xe4e0da))
    view.dress(edit picture, Int(Part.legs), fabrics.walnut())
  })

  var shortlist = List<Swatch>(), checksum: u32 = 0
  for _ in 0..count {
    cloth = swatch_of(scans.any_scan(edit rng), edit watch)
    placement = any_placement(edit rng)
    watch.time("whole chairs", () => {
      for part in upholstered { view.dress(edit picture, Int(part), cloth, placement) }
    })

    checksum = crc.crc32(checksum, shown(picture, edit watch))
    if shortlist.size < shortlist_size { shortlist.push(cloth) }
  }

  for _ in 0..count {
    (part, choice) = (upholstered[rng.below(upholstered.size)], rng.below(shortlist.size))
    watch.time("single panels", () => view.dress(edit picture, Int(part), shortlist[choice]))
    checksum = crc.crc32(checksum, shown(picture, edit watch))
  }

  time_finishes(view, edit picture, count, edit rng, edit watch)
  time_heights(view, edit picture, count, edit rng, edit watch)

  var total = 0s
  for name, spent in watch.spent {
    report(name, spent)
    total += spent
  }

  report("total", total)
  Console.print("checksum of every picture: {checksum.hex(8)}")
  0
}

// Redraws the whole chair in scans that have each kind of sheen, and in the same ones matte.
fn time_finishes(
  view: View,
  edit picture: Picture,
  count: Int,
  edit rng: Rng,
  edit watch: Stopwatch,
) {
  for _ in 0..count {
    scan = scans.any_scan(edit rng)
    repeat = Picture.from_rgb(scan.width, scan.height, scan.bytes)
    (matte, finish) = (Swatch.new(repeat, scan.width_mm), Finish.all[rng.below(Finish.all.size)])
    for (name, cloth) in [
      ("no sheen", matte),
      ("sheen color", matte.with_sheen(finish, 0x808080)),
      ("sheen picture", matte.with_sheen_picture(finish, repeat)),
      ("plain leather", Swatch.plain(0x101010).with_sheen(:leather, 0xffffff)),
    ] {
      watch.time(name, () => {
        for part in upholstered { view.dress(edit picture, Int(part), cloth) }
      })
    }
  }
}

// Redraws the whole chair in scans whose pixels are higher than they're wide, or as much wider.
fn time_heights(
  view: View,
  edit picture: Picture,
  count: Int,
  edit rng: Rng,
  edit watch: Stopwatch,
) {
  for i in 0..count {
    scan = scans.any_scan(edit rng)
    repeat = Picture.from_rgb(scan.width, scan.height, scan.bytes)
    square_mm = scan.width_mm * F32(scan.height) / F32(scan.width)
    for aspect in [F32(1.25), 2.0, 7.99] {
      cloth = Swatch.new(
        repeat,
        scan.width_mm,
        if i % 2 == 0 { square_mm * aspect } else { square_mm / aspect },
      )
      watch.time("pixels {aspect}:1", () => {
        for part in upholstered { view.dress(edit picture, Int(part), cloth) }
      })
    }
  }
}

fn swatch_of(scan: Scan, edit watch: Stopwatch) -> Swatch {
  repeat = watch.time("from_rgb", () => Picture.from_rgb(scan.width, scan.height, scan.bytes))
  watch.time("ladders", () => Swatch.new(repeat, scan.width_mm))
}

fn shown(picture: Picture, edit watch: Stopwatch) -> List<u8> {
  small = watch.time("halved", () => picture.halved())
  watch.time("to_rgb", () => small.to_rgb())
}

// A quarter of the fabrics are turned or moved.
fn any_placement(edit rng: Rng) -> Placement {
  match rng.below(8) {
    0 => Placement { degrees: F32(rng.below(360)) }
    1 => Placement { origin_mm: vec2(F32(rng.below(500)), F32(rng.below(500))) }
    else => Placement {}
  }
}

fn report(name: Str, spent: Duration) {
  Console.print("{name.pad_end(16)}{(1000.0 * spent.float_seconds()).to_fixed(1).pad_start(9)} ms")
}
