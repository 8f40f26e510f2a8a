// Proves that `max_root_error` covers the sampler's rounding.
//
// The prover can't follow the floats that the sampler makes from bits, so this is a model of one
// channel of one lane. It does the sampler's arithmetic in the sampler's order, on any weights and
// fractions. Tests tie it to the vector code.
part of sampler

const middle = max_reach - 1
const max_samples = 2 * middle + 1

// One rounding of an F32, with a little to spare.
const rounding = 1.01 / 16_777_216.0

// How a sample's weight is shared out: between its two levels, and then down and across on each.
pub data Shares { weight: F32, blend: F32, downward: [F32; 2], rightward: [F32; 2] }

spec fn Shares.are_in_range(self) -> Bool {
  0.0 <= @weight <= F32(max_reach) and 0.0 <= @blend <= 1.0 and every level in 0..2 {
    0.0 <= @downward[level] <= 1.0 and 0.0 <= @rightward[level] <= 1.0
  }
}

// The root of a pixel's light, if every texel that it reads has this root.
internal fn sampled_root(root: F32, shade: F32, samples: [Shares; max_samples]) -> F32 {
  proved require 1.0 <= root <= 2e9 and 1e-9 <= shade <= 1e9 and samples[middle].weight >= 1.0
  proved require every sample in samples { sample.are_in_range() }

  // These are the two roots that `plain.shade_plain` tries.
  claim shade.sqrt() * (root * (1.0 - max_root_error)) <= result
  claim result <= shade.sqrt() * (root * (1.0 + max_root_error))

  spec var exact_light = 0.0
  spec var exact_total = 0.0
  var light = F32(0), total = F32(0)
  for n, sample in samples {
    invariant 0.0 <= exact_total <= F64(n) * 8.1
    invariant n <= middle or exact_total >= 0.99 - F64(n) * 1e-9
    invariant 0.0 <= exact_light <= F64(n) * 4e19
    invariant is_within(F64(total), exact_total, n) and 0.0 <= total <= 200.0
    invariant is_within(F64(light), exact_light, 8 * n)
    invariant is_light_of(exact_light, root, exact_total, 5.0, F64(n) * 1e-11)

    (fine, coarse) = divided(sample.weight, sample.blend)
    proof is_divided(sample.weight, sample.blend)
    fine_shares = corner_shares(fine, sample.downward[0], sample.rightward[0])
    coarse_shares = corner_shares(coarse, sample.downward[1], sample.rightward[1])
    spec between = exact_with_tap(exact_light, root, fine_shares)
    spec after = exact_with_tap(between, root, coarse_shares)
    proof tap_adds_its_weight(exact_light, root, fine_shares, fine)
    proof tap_adds_its_weight(between, root, coarse_shares, coarse)
    proof sample_adds_its_weight(
      exact_light, between, after, root, exact_total, sample.weight, fine, coarse, n,
    )
    light = with_tap(light, root, fine_shares, proof_only(exact_light), 8 * n)
    light = with_tap(light, root, coarse_shares, proof_only(between), 8 * n + 4)
    spec exact_light = after

    proof is_close(F64(total), exact_total, n)
    proof one_more_rounding(
      F64(total),
      exact_total,
      n,
      F64(sample.weight),
      F64(total + sample.weight),
    )
    total += sample.weight
    spec exact_total += F64(sample.weight)
  }

  proof is_close(F64(light), exact_light, 8 * max_samples)
  proof mean_is_close(root, shade, light, total, exact_light, exact_total)
  (light * (shade / total)).sqrt()
}

spec fn is_within(found: F64, exact: F64, roundings: Int) -> Bool {
  0 <= roundings <= 250
    and found >= 0.0
    and (found - exact).abs() <= F64(roundings) * rounding * (exact + 1e-9)
}

// Whether this is the light of a root with some weight, give or take some roundings and a little
// more.
spec fn is_light_of(light: F64, root: F32, weight: F64, roundings: F64, more: F64) -> Bool {
  (light / (F64(root) * F64(root)) - weight).abs() <= roundings * rounding * weight + more
}

spec fn is_sum(found: F64, weight: F32, roundings: F64) -> Bool {
  (found - F64(weight)).abs() <= roundings * rounding * F64(weight) + roundings * 1e-30
}

proof fn is_divided(weight: F32, part: F32) {
  (left, taken) = (divided(weight, part).0, divided(weight, part).1)

  require 0.0 <= weight <= 9.0 and 0.0 <= part <= 1.0

  claim 0.0 <= left <= weight and 0.0 <= taken <= weight
  claim is_sum(F64(left) + F64(taken), weight, 1.0)
}

spec fn sum_of(shares: [F32; 4]) -> F64 {
  F64(shares[0]) + F64(shares[1]) + F64(shares[2]) + F64(shares[3])
}

fn corner_shares(weight: F32, downward: F32, rightward: F32) -> [F32; 4] {
  proved require 0.0 <= weight <= 8.0 and 0.0 <= downward <= 1.0 and 0.0 <= rightward <= 1.0
  claim every share in result { 0.0 <= share <= 8.0 }
  claim is_sum(sum_of(result), weight, 2.1)

  (upper, lower) = divided(weight, downward)
  proof is_divided(upper, rightward)
  ((a, b), (c, d)) = (divided(upper, rightward), divided(lower, rightward))
  [a, b, c, d]
}

// What's added for a texel, before the sum is rounded.
spec fn added(root: F32, share: F32) -> F64 { F64(root * share) * F64(root) }

spec fn exact_with_tap(exact: F64, root: F32, shares: [F32; 4]) -> F64 {
  exact
    + added(root, shares[0])
    + added(root, shares[1])
    + added(root, shares[2])
    + added(root, shares[3])
}

proof fn tap_adds_its_weight(exact: F64, root: F32, shares: [F32; 4], weight: F32) {
  require 1.0 <= root <= 2e9
    and 0.0 <= weight <= 8.0
    and 0.0 <= exact <= 200.0 * F64(root) * F64(root)
  require (every share in shares { 0.0 <= share <= 8.0 }) and is_sum(sum_of(shares), weight, 2.1)
  claim 0.0 <= exact_with_tap(exact, root, shares) <= 1e22
  claim is_light_of(exact_with_tap(exact, root, shares) - exact, root, F64(weight), 3.2, 1e-12)
}

proof fn sample_adds_its_weight(
  before: F64,
  between: F64,
  after: F64,
  root: F32,
  total: F64,
  weight: F32,
  fine: F32,
  coarse: F32,
  n: Int,
) {
  require 1.0 <= root <= 2e9 and 0.0 <= total <= 130.0 and 0 <= n < max_samples
  require 0.0 <= before <= 1e22 and 0.0 <= between <= 1e22 and 0.0 <= after <= 1e22
  require 0.0 <= fine <= 8.0 and 0.0 <= coarse <= 8.0 and 0.0 <= weight <= 8.0
  require is_sum(F64(fine) + F64(coarse), weight, 1.0)
  require is_light_of(before, root, total, 5.0, F64(n) * 1e-11)
  require is_light_of(between - before, root, F64(fine), 3.2, 1e-12)
  require is_light_of(after - between, root, F64(coarse), 3.2, 1e-12)
  claim is_light_of(after, root, total + F64(weight), 5.0, F64(n + 1) * 1e-11)
}

proof fn root_is_close(root: F32, shade: F32, light: F32, total: F32, weight: F64) {
  full = F64(root) * F64(root) * weight

  require 1.0 <= root <= 2e9 and 1e-9 <= shade <= 1e9 and 0.9 <= weight <= 130.0
  require 0.5 <= light <= 1e23 and 0.5 <= total <= 200.0
  require (F64(total) - weight).abs() <= 16.0 * rounding * weight
  require (F64(light) - full).abs() <= 126.0 * rounding * full

  claim shade.sqrt() * (root * (1.0 - max_root_error)) <= (light * (shade / total)).sqrt()
  claim (light * (shade / total)).sqrt() <= shade.sqrt() * (root * (1.0 + max_root_error))
}

proof fn mean_is_close(
  root: F32,
  shade: F32,
  light: F32,
  total: F32,
  exact_light: F64,
  exact_total: F64,
) {
  require 1.0 <= root <= 2e9 and 1e-9 <= shade <= 1e9 and 0.9 <= exact_total <= 130.0
  require 0.0 <= exact_light <= 1e22 and 0.0 <= light <= 1e23 and 0.0 <= total <= 200.0
  require is_within(F64(total), exact_total, max_samples)
  require is_within(F64(light), exact_light, 8 * max_samples)
  require is_light_of(exact_light, root, exact_total, 5.0, F64(max_samples) * 1e-11)
  claim shade.sqrt() * (root * (1.0 - max_root_error)) <= (light * (shade / total)).sqrt()
  claim (light * (shade / total)).sqrt() <= shade.sqrt() * (root * (1.0 + max_root_error))

  prove (F64(light) - F64(root) * F64(root) * exact_total).abs()
    <= F64(8 * max_samples + 6) * rounding * (F64(root) * F64(root) * exact_total)

  root_is_close(root, shade, light, total, exact_total)
}

fn with_tap(light: F32, root: F32, shares: [F32; 4], exact: ProofOnly<F64>, roundings: Int) -> F32 {
  proved require 1.0 <= root <= 2e9 and every share in shares { 0.0 <= share <= 8.0 }
  proved require 0.0 <= exact <= 1e21
    and roundings <= 200
    and is_within(F64(light), exact, roundings)
  claim is_within(F64(result), exact_with_tap(exact, root, shares), roundings + 4)

  spec a = exact + added(root, shares[0])
  spec b = a + added(root, shares[1])
  spec c = b + added(root, shares[2])
  first = with_texel(light, root, shares[0], exact, roundings)
  second = with_texel(first, root, shares[1], proof_only(a), roundings + 1)
  third = with_texel(second, root, shares[2], proof_only(b), roundings + 2)
  with_texel(third, root, shares[3], proof_only(c), roundings + 3)
}

fn with_texel(light: F32, root: F32, share: F32, exact: ProofOnly<F64>, roundings: Int) -> F32 {
  proved require 1.0 <= root <= 2e9 and 0.0 <= share <= 8.0
  proved require 0.0 <= exact <= 1e22
    and roundings <= 210
    and is_within(F64(light), exact, roundings)
  claim is_within(F64(result), exact + added(root, share), roundings + 1)

  sum = with_light(light, root, share)
  proof is_rounded_once(light, root * share, root, exact)
  proof one_more_rounding(F64(light), exact, roundings, added(root, share), F64(sum))
  sum
}

proof fn is_rounded_once(light: F32, a: F32, b: F32, exact: F64) {
  require 0.0 <= a <= 2e10 and 1.0 <= b <= 2e9 and 0.0 <= light <= 1e23 and 0.0 <= exact <= 1e22
  require (F64(light) - exact).abs() <= 2e-5 * (exact + 1e-9)
  claim (F64(a.mul_add(b, light)) - (F64(light) + F64(a) * F64(b))).abs()
    <= 0.995 * rounding * (exact + F64(a) * F64(b) + 1e-9)

  prove F64(light) <= 1.0001 * (exact + 1e-9)
}

proof fn is_close(found: F64, exact: F64, roundings: Int) {
  require 0.0 <= exact <= 1e22 and is_within(found, exact, roundings)
  claim 0.0 <= found <= 1e23 and (found - exact).abs() <= 2e-5 * (exact + 1e-9)
}

proof fn one_more_rounding(found: F64, exact: F64, roundings: Int, more: F64, sum: F64) {
  spec before = F64(roundings) * rounding * (exact + 1e-9)

  require 0.0 <= exact <= 1e22 and 0.0 <= more <= 1e22 and roundings <= 210 and 0.0 <= sum <= 1e24
  require is_within(found, exact, roundings)
  require (sum - (found + more)).abs() <= 0.995 * rounding * (exact + more + 1e-9)

  claim is_within(sum, exact + more, roundings + 1)

  errors_add(found, exact, more, sum, before)
}

proof fn errors_add(found: F64, exact: F64, more: F64, sum: F64, before: F64) {
  require 0.0 <= exact <= 1e22
    and 0.0 <= more <= 1e22
    and 0.0 <= found <= 1e23
    and 0.0 <= sum <= 1e24
  require 0.0 <= before <= 1e-4 * (exact + 1e-9) and (found - exact).abs() <= before
  require (sum - (found + more)).abs() <= 0.995 * rounding * (exact + more + 1e-9)
  claim (sum - (exact + more)).abs() <= before + 0.999 * (rounding * (exact + more + 1e-9))

  prove (sum - (exact + more)).abs() <= before + 0.999 * (rounding * (exact + more + 1e-9)) by {
    cases found - exact >= 0.0
    cases sum - (found + more) >= 0.0
  }
}
