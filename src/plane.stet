// The plane that a triangle lies in.
//
// In ordinary F64s, a vast or a thin triangle would get a slightly different plane from another
// that lies in it, and so could win a tie. This works with twice the digits, and rounds once at the
// end.
import vectors { Vec3, vec3 }

// The vector whose dot product with `point - eye` is 1, for each point in the plane of three
// corners. It's NaN if the eye is in that plane too.
pub simd fn seen_from(eye: Vec3<F64>, corners: [Vec3<F32>; 3]) -> Vec3<F64> {
  (a, b, c) = (corners[0].to_f64(), corners[1].to_f64(), corners[2].to_f64())
  x = area([a.y, b.y, c.y], [a.z, b.z, c.z])
  y = area([a.z, b.z, c.z], [a.x, b.x, c.x])
  z = area([a.x, b.x, c.x], [a.y, b.y, c.y])
  height = x.times(sum(a.x, -eye.x)).plus(y.times(sum(a.y, -eye.y))).plus(z.times(sum(a.z, -eye.z)))
  vec3(x.over(height), y.over(height), z.over(height))
}

// Twice a triangle's signed area in two of its coordinates. Those came from F32s, so each product
// is exact.
inline fn area(u: [F64; 3], v: [F64; 3]) -> Precise {
  sum(u[0] * v[1], -u[1] * v[0])
    .plus(sum(u[1] * v[2], -u[2] * v[1]))
    .plus(sum(u[2] * v[0], -u[0] * v[2]))
}

// A number as the nearest F64, and what that leaves out (Dekker, 1971).
data Precise { nearest: F64, rest: F64 }

inline fn sum(a: F64, b: F64) -> Precise {
  nearest = a + b
  from_b = nearest - a
  Precise { nearest, rest: (a - (nearest - from_b)) + (b - from_b) }
}

inline fn Precise.plus(self, other: Precise) -> Precise {
  Precise { nearest, rest } = sum(@nearest, other.nearest)
  sum(nearest, rest + (@rest + other.rest))
}

inline fn Precise.times(self, other: Precise) -> Precise {
  rough = @nearest * other.nearest
  sum(
    rough,
    @nearest.mul_add(other.nearest, -rough) + (@nearest * other.rest + @rest * other.nearest),
  )
}

inline fn Precise.over(self, other: Precise) -> F64 {
  rough = @nearest / other.nearest
  rough + (rough.mul_add(-other.nearest, @nearest) + (@rest - rough * other.rest)) / other.nearest
}
