// Narrows a root by bisection.

// Roots are narrowed to this width, which is far finer than anything that the report prints.
const width = 1e-10

// The functions here have slopes of about 1 or less, so at a real root they're well under this.
const largest_residual = 1e-8

// Returns where f is zero between low and high. Returns none if it isn't zero at the place that
// bisection ends, which happens if there was no root, or if a wrong value led the search astray.
pub fn narrow<E>(low: F64, high: F64, f: fn(F64) -> F64 fails E) -> F64? {
  starts_negative = f(low) < 0.0
  var left = low, right = high
  while right - left > width {
    middle = (left + right) / 2.0
    if (f(middle) < 0.0) == starts_negative { left = middle } else { right = middle }
  }

  root = (left + right) / 2.0
  if f(root).abs() <= largest_residual { root } else { none }
}

test "a root is found whichever way the function crosses it" {
  sign = each(1.0, -1.0)
  expect narrow(1.0, 2.0, x => sign * (x * x - 2.0)) is some(root)
    and root.is_near(1.4142135624, 1e-10)
}

test "a jump isn't a root, and nor is the end of a range that has none" {
  expect narrow(1.0, 2.0, x => if x < 1.5 { -0.1 } else { 0.1 }) is none
  expect narrow(1.0, 2.0, x => x) is none
}
