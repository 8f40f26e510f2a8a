// Unlike max and min, these take one instruction, and give the limit for a NaN.

pub inline fn at_least<T: Ordered + Plain>(x: T, low: T) -> T {
  if x > low { x } else { low }
}

pub inline fn at_most<T: Ordered + Plain>(x: T, high: T) -> T {
  if x < high { x } else { high }
}
