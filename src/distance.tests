import ./samples

test "a distance only gets more decimal places when it needs them" {
  for (diameter, expected) in [
    ("14in", "6.87 in"),
    ("35.5cm", "17.4 cm"),
    ("355mm", "174 mm"),
    ("4cm", "1.96 cm"),
    ("40mm", "19.6 mm"),
    ("0.1mm", "0.049 mm"),
    ("2e-20mm", "9.81e-21 mm"),
  ] {
    expect in_decimals(samples.diameter(diameter), 0.981, 0.005) == expected
  }
}

test "a mark is the nearest to the exact distance, and not to its two decimal places" {
  diameter = samples.diameter("16in")
  for (inches, decimals, mark) in [
    (3.3125, "3.31 in", "3 1/4 in"),
    (3.313, "3.31 in", "3 3/8 in"),
    (3.437, "3.44 in", "3 3/8 in"),
  ] {
    expect in_decimals(diameter, inches / 8.0, 0.005) == decimals
    expect at_mark(diameter, inches / 8.0, :eighths) == mark
  }

  expect read_spot(diameter, "3 1/4 in") == 3.25 / 8.0
}

// No mode's leeway is under 0.5 / 77.
test "every head's distances can be printed" (diameter: Diameter, thousandths: u16) {
  fraction = F64(thousandths % 1000) / 1000.0
  text = in_decimals(diameter, fraction, 0.006)
  distance = text.trim_suffix(" {diameter.unit.symbol}").to_float() else panic("it's a number")
  expect (distance / diameter.length - fraction / 2.0).abs() <= 0.003_001
}

test "a mark is in lowest terms, and leaves out a part that's zero" {
  for (inches, expected) in [
    (3.36, "3 3/8"),
    (2.54, "2 1/2"),
    (5.01, "5"),
    (4.99, "5"),
    (0.87, "7/8"),
    (0.99, "1"),
    (0.01, "0"),
    (0.0, "0"),
  ] {
    expect mark_number(:eighths, inches) == expected
  }
}

test "halfway goes to the lower mark, and anything over it to the higher" {
  ruler = each(Ruler.all)
  space = 1.0 / F64(ruler.marks_per_inch)
  for marks in 0..300 {
    lower = F64(marks) * space
    halfway = lower + space / 2.0
    expect read_number(mark_number(ruler, halfway)) == lower
    expect read_number(mark_number(ruler, halfway.nextafter(1e9))) == lower + space
  }
}

// This counts along the ruler in whole numbers, and halves the fraction while it can.
test "a mark agrees with a plain model" (ruler: Ruler, thousandths: u16) {
  var marks = 0, per_inch = ruler.marks_per_inch
  while 1000 * marks + 500 < Int(thousandths) * per_inch { marks += 1 }
  while marks % 2 == 0 and per_inch > 1 {
    marks /= 2
    per_inch /= 2
  }

  var parts = List<Text>()
  if marks >= per_inch or marks == 0 { parts.push("{marks / per_inch}") }
  if per_inch > 1 { parts.push("{marks % per_inch}/{per_inch}") }
  expect mark_number(ruler, F64(thousandths) / 1000.0) == parts.join(" ")
}

test "a distance of any size reads back as a mark that's within half a space" {
  ruler = each(Ruler.all)
  for power in -1074..=1023 {
    inches = F64(1.7).ldexp(power)
    mark = read_number(mark_number(ruler, inches)) else panic("it's a number")
    expect (mark - inches).abs() <= 0.5 / F64(ruler.marks_per_inch)
    expect mark.floor_mod(1.0 / F64(ruler.marks_per_inch)) == 0.0
  }
}

test "a printed number is read back, with or without a fraction" {
  expect ["3 3/8", "7/8", "5", "3.36"].filter_map(text => read_number(text))
    == [3.375, 0.875, 5.0, 3.36]
  expect read_number(each("", "center", "-", "3 3", "/8", "3 /8", "3/")) is none
}
