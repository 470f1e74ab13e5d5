// The expected values are from Abramowitz and Stegun, table 9.4.
test "values come from the C library" {
  expect value(0, 0.0) == 1.0
  expect value(0, 1.0).is_near(0.7651976866, 1e-10)
  expect value(1, 2.0).is_near(0.5767248078, 1e-10)
  expect value(10, 10.0).is_near(0.2074861066, 1e-10)
}

test "a value that isn't finite and in range is refused" {
  Libm.jn.answer_next(each(F64.nan(), F64.infinity(), -F64.infinity(), 1.001, -1.001))
  expect value(0, 1.0) fails BadValue { order: 0, .. }
}

test "the range is narrower above order 0" {
  Libm.jn.answer_next(each(0.71, -0.71))
  expect value(1, 1.0) fails BadValue { order: 1, .. }
}
