// What the maker has measured.

// The limits only keep a frequency's overtones within what a float holds at full precision.
pub type Hertz = F64
  where 1e-300 <= it <= 1e300,
    "must be a number of hertz above 0 (at least 1e-300, and at most 1e300)"

// Lengths are printed to a millimeter or better.
pub table Unit | symbol: Str | places: Int {
  inches       | "in"        | 2
  centimeters  | "cm"        | 1
  millimeters  | "mm"        | 0
}

pub type Diameter { length: F64, unit: Unit }

Diameter is Shown {
  fn text(self) -> Text { "{@length} {@unit.symbol}" }
}

pub Diameter is FromText {
  misfit = "must be a length above 0 with its unit, such as 14in, 35.5cm or 355mm"

  fn read(text: Str) -> Diameter? {
    unit = try Unit.all.first_where(each => text.ends_with(each.symbol))
    length = try text.trim_suffix(unit.symbol).trim().to_float()
    if length.is_finite() and length > 0.0 { Diameter { length, unit } } else { none }
  }
}

// The distance from the center to a point that's this fraction of the way to the rim.
pub fn Diameter.distance_text(self, fraction: F64) -> Text {
  "{(fraction * @length / 2.0).to_fixed(@unit.places)} {@unit.symbol}"
}

pub data Head { diameter: Diameter, lowest: Hertz }

test "a diameter is a positive length with a unit" {
  expect Diameter.read("14in") == Diameter { length: 14.0, unit: :inches }
  expect Diameter.read("35.5 cm") == Diameter { length: 35.5, unit: :centimeters }
  expect Diameter.read(each("14", "in", "0mm", "-3cm", "infin", "nanmm", "1e999in", "2ft")) is none
}
