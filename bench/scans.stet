// Made-up fabrics, as an image decoder would hand them over.
import random { Rng }
import upholstery { Picture }

pub data Scan { width: Int, height: Int, width_mm: F32, bytes: List<u8> }

pub fn Scan.repeat(self) -> Picture { Picture.from_rgb(@width, @height, @bytes) }

// Most are large scans. One in five is a small woven repeat or a plain color.
pub fn any_scan(edit rng: Rng) -> Scan {
  match rng.below(10) {
    0 => checked(edit rng, 1, 1, 1.0)
    1 => {
      (width, height) = (8 + rng.below(121), 8 + rng.below(121))
      checked(edit rng, width, height, F32(width) * F32(0.1 + 0.4 * rng.float()))
    }
    else => {
      (width, height) = (600 + rng.below(1401), 600 + rng.below(1401))
      checked(edit rng, width, height, F32(50 + rng.below(651)))
    }
  }
}

// Bands of color that cross, with a scanner's grain.
fn checked(edit rng: Rng, width: Int, height: Int, width_mm: F32) -> Scan {
  (warp, weft) = (bands(edit rng, width), bands(edit rng, height))
  grain = List.filled_by(3 * (width + height), _ => u8(rng.below(32)))
  var bytes = List<u8>.filled(3 * width * height, 0)
  for y in 0..height {
    across = weft.chunk(y, 3).repeat(width)
    specks = grain[rng.below(3 * height)..]
    for i, edit byte in bytes.chunk(y, 3 * width) { byte = warp[i] + across[i] + specks[i] }
  }

  Scan { width, height, width_mm, bytes }
}

// Red, green and blue for each thread, at under half of their full strength.
fn bands(edit rng: Rng, threads: Int) -> List<u8> {
  var bytes = List<u8>()
  for _ in 0..threads {
    if bytes.size >= 3 * threads { break }
    color = List.filled_by(3, _ => u8(rng.below(112)))
    bytes.extend(color.repeat(1 + rng.below(1 + threads / 6)))
  }

  bytes.truncate(3 * threads)
  bytes
}
