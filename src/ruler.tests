test "a ruler is exactly one of five fractions" {
  expect ["1/2", "1/4", "1/8", "1/16", "1/32"].filter_map(text => Ruler.read(text)?.marks_per_inch)
    == [2, 4, 8, 16, 32]
  expect Ruler.read(
    each(
      "",
      "8",
      "1/1",
      "1/10",
      "1/64",
      "0.125",
      "2/16",
      "1/08",
      "+1/8",
      " 1/8",
      "1/8in",
      "eighths",
    )
  ) is none
}
