// An inch ruler that's marked in fractions.

pub table Ruler  | marks_per_inch: Int {
  halves         | 2
  quarters       | 4
  eighths        | 8
  sixteenths     | 16
  thirty_seconds | 32
}

Ruler is Shown {
  fn text(self) -> Text { "1/{@marks_per_inch}" }
}

pub Ruler is FromText {
  misfit = "must be 1/2, 1/4, 1/8, 1/16 or 1/32"

  fn read(text: Str) -> Ruler? { Ruler.all.first_where(each => text == "{each}") }
}

// Halfway goes to the lower mark. Only the part of an inch is scaled, so that nothing overflows.
pub fn Ruler.nearest_mark(self, inches: F64) -> F64 {
  claim if 0.0 <= inches <= 1e6 { (result - inches).abs() <= 0.5 / F64(@marks_per_inch) + 1e-8 }

  whole = inches.floor()
  per_inch = F64(@marks_per_inch)
  whole + ((inches - whole) * per_inch - 0.5).ceil() / per_inch
}
