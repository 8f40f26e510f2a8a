// Times a catalog run: one chair in hundreds of fabrics, and then a designer's changes to it.
import crc
import io
import random { Rng }
import upholstery { Finish, Picture, Placement, Side, Swatch, View }
import vectors { vec2 }
import ../demo/chair { Part }
import ../demo/fabrics
import ./scans

const upholstered = [Part.frame, :arms, :seat, :back, :pillow, :piping]

// How many swatches the designer chooses among.
const shortlist_size = 12

fn main() -> u8 {
  numbers = Env.args().map(arg => Side.of(try arg.to_int()))
  [some(side), some(count)] = numbers else return io.report(2, "usage: bench PICTURE_SIDE FABRICS")

  var bench = Bench.new(side), rng = random.new(1)
  shortlist = bench.time_catalog(count, edit rng)
  bench.time_changes(shortlist, count, edit rng)
  bench.time_finishes(count, edit rng)
  bench.time_heights(count, edit rng)
  bench.time_weaves(count, edit rng)
  bench.watch.report()
  Console.print("checksum of every picture: {bench.checksum.hex(8)}")
  0
}

// The chair as it's dressed now. `checksum` is of each picture that has been shown.
type Bench { view: View, picture: Picture, watch: Stopwatch, checksum: u32 = 0 }

fn Bench.new(side: Side) -> Bench {
  var watch = Stopwatch {}
  panels = chair.panels()
  view = watch.time("view", () => View.new(panels, chair.camera(side, side)))
  picture = watch.time("floor and legs", () => {
    var bare = view.blank(0xffffff)
    view.dress(edit bare, Int(Part.floor), Swatch.plain(0xe4e0da))
    view.dress(edit bare, Int(Part.legs), fabrics.walnut())
    bare
  })

  Bench { view, picture, watch }
}

// Makes a swatch of each scan, and shows the whole chair in it. Returns the first few swatches.
fn Bench.time_catalog(edit self, count: Int, edit rng: Rng) -> List<Swatch> {
  var shortlist = List<Swatch>()
  for _ in 0..count {
    scan = scans.any_scan(edit rng)
    repeat = @watch.time("from_rgb", () => scan.repeat())
    cloth = @watch.time("ladders", () => Swatch.new(repeat, scan.width_mm))
    @time_chair("whole chairs", cloth, any_placement(edit rng))
    @show()
    if shortlist.size < shortlist_size { shortlist.push(cloth) }
  }

  shortlist
}

// Changes one panel at a time, and shows the chair after each.
fn Bench.time_changes(edit self, shortlist: [Swatch], count: Int, edit rng: Rng) {
  for _ in 0..count {
    (part, choice) = (upholstered[rng.below(upholstered.size)], rng.below(shortlist.size))
    @watch.time("single panels", () => @view.dress(edit @picture, Int(part), shortlist[choice]))
    @show()
  }
}

// Redraws the whole chair in scans that have each kind of sheen, and in the same ones matte.
fn Bench.time_finishes(edit self, count: Int, edit rng: Rng) {
  for _ in 0..count {
    scan = scans.any_scan(edit rng)
    repeat = scan.repeat()
    (matte, finish) = (Swatch.new(repeat, scan.width_mm), Finish.all[rng.below(Finish.all.size)])
    for (name, cloth) in [
      ("no sheen", matte),
      ("sheen color", matte.with_sheen(finish, 0x808080)),
      ("sheen picture", matte.with_sheen_picture(finish, repeat)),
      ("plain leather", Swatch.plain(0x101010).with_sheen(:leather, 0xffffff)),
    ] {
      @time_chair(name, cloth)
    }
  }
}

// Redraws the whole chair in scans whose pixels are square, and then higher or as much wider.
fn Bench.time_heights(edit self, count: Int, edit rng: Rng) {
  for i in 0..count {
    scan = scans.any_scan(edit rng)
    repeat = scan.repeat()
    square_mm = scan.width_mm * F32(scan.height) / F32(scan.width)
    for aspect in [F32(1), 1.004, 1.25, 2.0, 7.99] {
      height_mm = if i % 2 == 0 { square_mm * aspect } else { square_mm / aspect }
      @time_chair("pixels {aspect}:1", Swatch.new(repeat, scan.width_mm, height_mm))
    }
  }
}

// Redraws the whole chair in tabbies, and in twills of the same sizes, which aren't faded. Their
// threads are a millimeter wide, since the filter only fades what it reads from level 0.
fn Bench.time_weaves(edit self, count: Int, edit rng: Rng) {
  for _ in 0..count {
    threads = 4 * (1 + rng.below(100))
    for (name, period) in [("tabby", 2), ("twill", 4)] {
      repeat = Picture.filled_by(threads, threads, (x, y) => {
        if (x + y) % period < period / 2 { 0xffffff } else { 0 }
      })

      @time_chair(name, Swatch.new(repeat, F32(threads)))
    }
  }
}

// Redraws the whole chair in one fabric.
fn Bench.time_chair(edit self, name: Str, cloth: Swatch, placement: Placement = Placement {}) {
  @watch.time(name, () => {
    for part in upholstered { @view.dress(edit @picture, Int(part), cloth, placement) }
  })
}

// Halves the picture and takes out its bytes, as a program would to show it.
fn Bench.show(edit self) {
  small = @watch.time("halved", () => @picture.halved())
  @checksum = crc.crc32(@checksum, @watch.time("to_rgb", () => small.to_rgb()))
}

// A quarter of the fabrics are turned or moved.
fn any_placement(edit rng: Rng) -> Placement {
  match rng.below(8) {
    0 => Placement { degrees: F32(rng.below(360)) }
    1 => Placement { origin_mm: vec2(F32(rng.below(500)), F32(rng.below(500))) }
    else => Placement {}
  }
}

// How long each of the package's calls took. Making up the fabrics isn't counted.
type Stopwatch { laps: Map<Text, List<Duration>> = Map() }

fn Stopwatch.time<T, E>(edit self, name: Str, call: fn() -> T fails E) -> T fails E {
  start = Clock.monotonic()
  answer = call()
  lap = Clock.monotonic() - start
  @laps.get_or_insert(name, []).push(lap)
  answer
}

// Prints the mean time of each call.
fn Stopwatch.report(self) {
  for name, laps in @laps {
    mean_ms = 1000.0 * laps.sum(lap => lap.float_seconds()) / F64(laps.size)
    Console.print("{name.pad_end(16)}{mean_ms.to_fixed(2).pad_start(9)} ms")
  }
}
