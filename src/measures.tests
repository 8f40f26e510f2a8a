// How the tests measure and compare colors.
import vectors { vec3 }
import ./picture { Color }
import ./slow { Light, light_of, srgb_of }

// How many sRGB steps apart a color and an exact light are, in the channel where they differ most.
pub fn steps_apart(color: Color, light: Light) -> F64 {
  found = vec3(F64(color / 65_536), F64(color / 256 % 256), F64(color % 256))
  (found - srgb_of(light)).max_abs_component()
}

// Whether two colors are within so many sRGB steps in every channel.
pub fn is_near(color: Color, wanted: Color, steps: Int = 1) -> Bool {
  steps_apart(color, light_of(wanted)) < F64(steps) + 0.001
}

// The difference between the lightest and the darkest of some grays.
pub fn contrast(grays: [Color]) -> Int {
  Int((grays.max() else panic("empty")) & 255) - Int((grays.min() else panic("empty")) & 255)
}

pub fn mean_light(grays: [Color]) -> F64 {
  grays.map(gray => light_of(gray).x).sum() / F64(grays.size)
}
