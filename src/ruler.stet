// An inch ruler that's marked in fractions.

pub table Ruler  | marks_per_inch: Int {
  halves         | 2
  quarters       | 4
  eighths        | 8
  sixteenths     | 16
  thirty_seconds | 32
}

Ruler is Shown {
  fn text(self) -> Text { "1/{@marks_per_inch}" }
}

pub Ruler is FromText {
  misfit = "must be 1/2, 1/4, 1/8, 1/16 or 1/32"

  fn read(text: Str) -> Ruler? { Ruler.all.first_where(each => text == "{each}") }
}

// Halfway goes to the lower mark. Only the part of an inch is scaled, so that nothing overflows.
fn Ruler.nearest_mark(self, inches: F64) -> F64 {
  claim if 0.0 <= inches <= 1e6 { (result - inches).abs() <= 0.5 / F64(@marks_per_inch) + 1e-8 }

  whole = inches.floor()
  per_inch = F64(@marks_per_inch)
  whole + ((inches - whole) * per_inch - 0.5).ceil() / per_inch
}

// Writes the nearest mark as whole inches and a fraction in lowest terms, such as "3 3/8".
pub fn Ruler.mark_text(self, inches: F64) -> Text {
  require 0.0 <= inches <= F64.max_value()

  mark = @nearest_mark(inches)
  whole = mark.floor()
  marks = ((mark - whole) * F64(@marks_per_inch)).to_int() else panic("it's under an inch")
  if marks == 0 { return whole.to_fixed(0) }

  common = marks.gcd(@marks_per_inch)
  fraction = "{marks / common}/{@marks_per_inch / common}"
  if whole == 0.0 { fraction } else { "{whole.to_fixed(0)} {fraction}" }
}

// Reads back a printed number, such as "3 3/8", "7/8", "5" or "3.36".
pub fn read_number(text: Str) -> F64? {
  (before, some(denominator)) = text.cut('/') else return text.to_float()
  (whole, some(numerator)) = before.cut(' ') else return quotient(before, denominator)
  (try whole.to_float()) + (try quotient(numerator, denominator))
}

fn quotient(numerator: Str, denominator: Str) -> F64? {
  (try numerator.to_float()) / (try denominator.to_float())
}
