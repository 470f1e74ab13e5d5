// What the maker has measured.
import ./ruler { Ruler }
import ./shape { Shape }

// The limits only keep a frequency's overtones within what a float holds at full precision.
pub type Hertz = F64
  where 1e-300 <= it <= 1e300,
    "must be a number of hertz above 0 (at least 1e-300, and at most 1e300)"

// Lengths are printed to a millimeter or better, with at least this many decimal places.
pub table Unit | symbol: Str | places: Int {
  inches       | "in"        | 2
  centimeters  | "cm"        | 1
  millimeters  | "mm"        | 0
}

// The lower limit leaves a float enough digits to tell the spots on the head apart.
type Length = F64 where 1e-308 <= it <= F64.max_value()

pub type Diameter { length: Length, unit: Unit }

Diameter is Shown {
  fn text(self) -> Text { "{@length} {@unit.symbol}" }
}

pub Diameter is FromText {
  misfit = "must be a length above 0 (at least 1e-308) with its unit, such as 14in, 35.5cm or 355mm"

  fn read(text: Str) -> Diameter? {
    unit = try Unit.all.first_where(each => text.ends_with(each.symbol))
    length = try text.trim_suffix(unit.symbol).trim().to_float()
    Diameter { length: try Length.of(length), unit }
  }
}

pub fn Diameter.is_in_inches(self) -> Bool { @unit is :inches }

// The distance from the center to a point that's this fraction of the way to the rim.
fn Diameter.distance(self, fraction: F64) -> F64 { fraction * @length / 2.0 }

// Reads a printed distance from the center, and returns what fraction of the way to the rim it is.
pub fn Diameter.fraction_at(self, text: Str) -> F64? {
  (number, some(symbol)) = text.cut_last(' ') else return none
  if symbol != @unit.symbol { return none }
  distance = try ruler.read_number(number)
  distance / (@length / 2.0)
}

fn Diameter.reads_as(self, text: Str, fraction: F64, leeway: F64) -> Bool {
  @fraction_at(text) is some(shown) and fraction - leeway <= shown <= fraction + leeway
}

// Past this many more decimal places than its unit has, a distance is printed with all its digits.
const most_extra_places = 6

// The distance in decimals. It has more places than its unit does if rounding would move it by more
// than the leeway, which is also a fraction of the radius.
pub fn Diameter.distance_text(self, fraction: F64, leeway: F64) -> Text {
  claim @fraction_at(result) is some(shown) and fraction - leeway <= shown <= fraction + leeway

  distance = @distance(fraction)
  for places in @unit.places..=@unit.places + most_extra_places {
    rounded = "{distance.to_fixed(places)} {@unit.symbol}"
    if @reads_as(rounded, fraction, leeway) { return rounded }
  }

  exact = "{distance} {@unit.symbol}"
  if not @reads_as(exact, fraction, leeway) { panic("the leeway is finer than a float") }
  exact
}

// The distance at the ruler's nearest mark, wherever that is.
pub fn Diameter.mark_text(self, fraction: F64, marks: Ruler) -> Text {
  require @is_in_inches()

  "{marks.mark_text(@distance(fraction))} {@unit.symbol}"
}

// A mode that she has identified, and its pitch.
pub data Known { shape: Shape, hertz: Hertz }

Known is Shown {
  fn text(self) -> Text { "{@shape.diameters},{@shape.circles}={@hertz}" }
}

pub Known is FromText {
  misfit = "must be a mode and its hertz (at least 1e-300, and at most 1e300), such as 1,1=187.4"

  fn read(text: Str) -> Known? {
    (mode, some(hertz)) = text.cut('=') else return none
    (diameters, some(circles)) = mode.cut(',') else return none
    Known {
      shape: Shape {
        diameters: try diameters.parse_digits(10),
        circles: try circles.parse_digits(10),
      },
      hertz: try Hertz.of(try hertz.to_float()),
    }
  }
}

test "a diameter is a positive length with a unit" {
  expect Diameter.read("14in") == Diameter { length: 14.0, unit: :inches }
  expect Diameter.read("35.5 cm") == Diameter { length: 35.5, unit: :centimeters }
  expect Diameter.read(
    each("14", "in", "0mm", "5e-324mm", "-3cm", "infin", "nanmm", "1e999in", "2ft")
  ) is none
}

test "a known mode is two whole numbers and a pitch" {
  expect Known.read("2,1=259.3")
    == Known { shape: Shape { diameters: 2, circles: 1 }, hertz: 259.3 }
  expect Known.read(
    each("", "1,1", "=9", "1=9", ",1=9", "1,=9", "1,1,1=9", "-1,1=9", "1.0,1=9", "(1,1)=9")
  ) is none
  expect Known.read("1,1={each("", "0", "-9", "nan", "inf", "1e301", "1e-301", "9Hz", "9=9")}")
    is none
}

test "a distance only gets more decimal places when it needs them" {
  for (diameter, expected) in [
    ("14in", "6.87 in"),
    ("35.5cm", "17.4 cm"),
    ("355mm", "174 mm"),
    ("4cm", "1.96 cm"),
    ("40mm", "19.6 mm"),
    ("0.1mm", "0.049 mm"),
    ("2e-20mm", "9.81e-21 mm"),
  ] {
    expect Diameter.read(diameter)?.distance_text(0.981, 0.005) == expected
  }
}

test "a mark is the nearest to the exact distance, and not to its two decimal places" {
  diameter = Diameter { length: 16.0, unit: :inches }
  for (inches, decimals, mark) in [
    (3.3125, "3.31 in", "3 1/4 in"),
    (3.313, "3.31 in", "3 3/8 in"),
    (3.437, "3.44 in", "3 3/8 in"),
  ] {
    expect diameter.distance_text(inches / 8.0, 0.005) == decimals
    expect diameter.mark_text(inches / 8.0, :eighths) == mark
  }

  expect diameter.fraction_at("3 1/4 in") == 3.25 / 8.0
}

// No mode's leeway is under 0.5 / 77.
test "every head's distances can be printed" (diameter: Diameter, thousandths: u16) {
  fraction = F64(thousandths % 1000) / 1000.0
  text = diameter.distance_text(fraction, 0.006)
  distance = text.trim_suffix(" {diameter.unit.symbol}").to_float() else panic("it's a number")
  expect (distance / diameter.length - fraction / 2.0).abs() <= 0.003_001
}
