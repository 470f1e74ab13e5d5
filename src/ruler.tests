test "a ruler is exactly one of five fractions" {
  expect ["1/2", "1/4", "1/8", "1/16", "1/32"].filter_map(text => Ruler.read(text)?.marks_per_inch)
    == [2, 4, 8, 16, 32]
  expect Ruler.read(
    each(
      "",
      "8",
      "1/1",
      "1/10",
      "1/64",
      "0.125",
      "2/16",
      "1/08",
      "+1/8",
      " 1/8",
      "1/8in",
      "eighths",
    )
  ) is none
}

test "a mark is in lowest terms, and leaves out a part that's zero" {
  for (inches, expected) in [
    (3.36, "3 3/8"),
    (2.54, "2 1/2"),
    (5.01, "5"),
    (4.99, "5"),
    (0.87, "7/8"),
    (0.99, "1"),
    (0.01, "0"),
    (0.0, "0"),
  ] {
    expect Ruler.eighths.mark_text(inches) == expected
  }
}

test "halfway goes to the lower mark, and anything over it to the higher" {
  ruler = each(Ruler.all)
  space = 1.0 / F64(ruler.marks_per_inch)
  for marks in 0..300 {
    lower = F64(marks) * space
    halfway = lower + space / 2.0
    expect read_number(ruler.mark_text(halfway)) == lower
    expect read_number(ruler.mark_text(halfway.nextafter(1e9))) == lower + space
  }
}

// This counts along the ruler in whole numbers, and halves the fraction while it can.
test "a mark agrees with a plain model" (ruler: Ruler, thousandths: u16) {
  var marks = 0, per_inch = ruler.marks_per_inch
  while 1000 * marks + 500 < Int(thousandths) * per_inch { marks += 1 }
  while marks % 2 == 0 and per_inch > 1 {
    marks /= 2
    per_inch /= 2
  }

  var parts = List<Text>()
  if marks >= per_inch or marks == 0 { parts.push("{marks / per_inch}") }
  if per_inch > 1 { parts.push("{marks % per_inch}/{per_inch}") }
  expect ruler.mark_text(F64(thousandths) / 1000.0) == parts.join(" ")
}

test "a distance of any size reads back as a mark that's within half a space" {
  ruler = each(Ruler.all)
  for power in -1074..=1023 {
    inches = F64(1.7).ldexp(power)
    mark = read_number(ruler.mark_text(inches)) else panic("it's a number")
    expect (mark - inches).abs() <= 0.5 / F64(ruler.marks_per_inch)
    expect mark.floor_mod(1.0 / F64(ruler.marks_per_inch)) == 0.0
  }
}

test "a printed number is read back, with or without a fraction" {
  expect ["3 3/8", "7/8", "5", "3.36"].filter_map(text => read_number(text))
    == [3.375, 0.875, 5.0, 3.36]
  expect read_number(each("", "center", "-", "3 3", "/8", "3 /8", "3/")) is none
}
