// Narrows a root by bisection.

// Roots are narrowed to this width, which is far finer than anything that the report prints.
const width = 1e-10

// The functions here have slopes of about 1 or less, so at a real root they're well under this.
const largest_residual = 1e-8

// Far enough past this, neighboring floats are over `width` apart, and bisection would never end.
const furthest = 1e4

// Whether a function passes through zero between these values, which are under `width` apart in x.
// One small value isn't enough, since a library that fails may give 0 over a whole stretch.
fn is_crossing(before: F64, after: F64) -> Bool {
  (before < 0.0) != (after < 0.0) and max(before.abs(), after.abs()) <= largest_residual
}

// Returns where f crosses zero between low and high. Returns none if it doesn't at the place that
// bisection ends, which happens if there was no root, or if a wrong value led the search astray.
// A bracket that's no wider than `width` has no room for a root.
pub fn narrow<E>(low: F64, high: F64, f: fn(F64) -> F64 fails E) -> F64? {
  require 0.0 <= low <= furthest, 0.0 <= high <= furthest

  claim if succeeds and result is some(root) { low < root < high }

  if high - low <= width { return none }
  starts_negative = f(low) < 0.0
  var left = low, right = high
  while right - left > width {
    invariant low <= left and right <= high and right - left > width / 4.0

    middle = (left + right) / 2.0
    if (f(middle) < 0.0) == starts_negative { left = middle } else { right = middle }
  }

  if is_crossing(f(left), f(right)) { (left + right) / 2.0 } else { none }
}

test "a root is found whichever way the function crosses it" {
  sign = each(1.0, -1.0)
  expect narrow(1.0, 2.0, x => sign * (x * x - 2.0)) is some(root)
    and root.is_near(1.4142135624, 1e-10)
}

test "a jump isn't a root, and nor is the end of a range that has none" {
  expect narrow(1.0, 2.0, x => if x < 1.5 { -0.1 } else { 0.1 }) is none
  expect narrow(1.0, 2.0, x => x) is none
}

test "a root at an end of the bracket is given as a point just inside it" {
  end = each(1.0, 2.0)
  expect narrow(1.0, 2.0, x => if end == 1.0 { end - x } else { x - end }) is some(root)
    and 1.0 < root < 2.0
    and (root - end).abs() <= 1e-10
}

test "an empty or backward bracket has no root" {
  expect narrow(1.0, each(1.0, 0.5), x => x - 1.0) is none
}

test "the furthest root is narrowed too" {
  expect narrow(0.0, furthest, x => x - 9999.9) is some(root) and (root - 9999.9).abs() <= 1e-10
}

// Zeros and crests are both found here, so this covers both.
test "wherever a function is stuck at one value, its root is the true one or there's none" (
  root: u8,
  from: u8,
  length: u8,
  rises: Bool,
) {
  stuck = each(0.0, 0.5, -0.5)
  slope = if rises { 0.01 } else { -0.01 }
  truth = F64(root) + 0.3
  found = narrow(0.0, 256.0, x => {
    if F64(from) <= x <= F64(from) + F64(length) { stuck } else { slope * (x - truth) }
  })

  if found is some(at) { expect (at - truth).abs() <= 1e-10 }
}
