fn curve_of(pairs: [(F64, F64)]) -> Curve {
  Curve.through(pairs.map(((ratio, hertz)) => Point { ratio, hertz }))
}

test "a pitch between two neighbors is on their line, whatever order they came in" {
  curve = curve_of([(4.0, 300.0), (1.0, 100.0), (2.0, 340.0)])
  expect [1.0, 1.5, 2.0, 3.5, 4.0].map(ratio => curve.hertz(ratio))
    == [100.0, 220.0, 340.0, 310.0, 300.0]
}

test "a pitch before the first keeps its proportion to the first" {
  expect curve_of([(2.0, 200.0), (3.0, 390.0)]).hertz(1.0) == 100.0
}

test "a pitch past the last takes its slope from the nearest point that's at least 0.5 back" {
  expect curve_of([(1.0, 100.0), (2.5, 260.0), (2.75, 999.0), (3.0, 320.0)]).hertz(4.0) == 440.0
  expect curve_of([(1.0, 100.0), (2.501, 260.0), (3.0, 320.0)]).hertz(4.0) == 430.0
}

test "with no point that far back, it keeps its proportion to the last" {
  expect curve_of([(2.0, 250.0)]).hertz(4.0) == 500.0
  expect curve_of([(1.75, 100.0), (2.0, 250.0)]).hertz(4.0) == 500.0
}

test "a level line has exactly one pitch" (hertz: Hertz, step: u8) {
  expect curve_of([(1.593, hertz), (4.23, hertz)]).hertz(1.6 + F64(step) / 100.0) == hertz
}

test "a curve spans the ratios from its first point to its last" {
  curve = curve_of([(3.0, 200.0), (2.0, 210.0)])
  expect [1.9, 2.0, 2.5, 3.0, 3.1].filter(ratio => curve.spans(ratio)) == [2.0, 2.5, 3.0]
}
