// Lemmas about the pixels in a list of runs.
part of layout

pub proof fn pixels_are_in_runs(runs: [Run]) {
  claim every pixel in pixels_in(runs) {
    any run in runs { run.start <= pixel < run.end }
  }

  if runs.size > 0 { pixels_are_in_runs(runs[..runs.size - 1]) }
}

proof fn run_is_in_pixels(runs: [Run], at: Int, pixel: Int) {
  require 0 <= at < runs.size and runs[at].start <= pixel < runs[at].end
  claim pixels_in(runs).has(pixel)

  if at < runs.size - 1 {
    run_is_in_pixels(runs[..runs.size - 1], at, pixel)
  } else {
    prove pixels_in(runs)[pixels_in(runs[..at]).size + pixel - runs[at].start] == pixel
  }
}

proof fn pixels_rise(runs: [Run]) {
  require are_in_order(runs)
  claim is_rising(pixels_in(runs))

  if runs.size > 0 { pixels_rise(runs[..runs.size - 1]) }
}

pub proof fn earlier_runs_come_first(runs: [Run], count: Int) {
  require 0 <= count <= runs.size
  claim pixels_in(runs[..count]).is_prefix_of(pixels_in(runs))

  if count < runs.size { earlier_runs_come_first(runs[..runs.size - 1], count) }
}

pub proof fn rising_pixels_fit(pixels: [Int], size: Int) {
  require size >= 0 and is_rising(pixels) and every pixel in pixels { 0 <= pixel < size }
  claim pixels.size <= size

  if pixels.last() is some(last) { rising_pixels_fit(pixels[..pixels.size - 1], last) }
}
