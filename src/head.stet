// What the maker has measured.
import ./shape { Shape }

// The limits only keep a frequency's overtones within what a float holds at full precision.
pub type Hertz = F64
  where 1e-300 <= it <= 1e300,
    "must be a number of hertz above 0 (at least 1e-300, and at most 1e300)"

pub table Unit | symbol: Str {
  inches       | "in"
  centimeters  | "cm"
  millimeters  | "mm"
}

// The lower limit leaves a float enough digits to tell the spots on the head apart.
pub type Length = F64 where 1e-308 <= it <= F64.max_value()

pub type Diameter { pub readonly length: Length, pub readonly unit: Unit }

Diameter is Shown {
  fn text(self) -> Text { "{@length} {@unit.symbol}" }
}

pub Diameter is FromText {
  misfit = "must be a length above 0 (at least 1e-308) with its unit, such as 14in, 35.5cm or 355mm"

  fn read(text: Str) -> Diameter? {
    unit = try Unit.all.first_where(each => text.ends_with(each.symbol))
    length = try text.trim_suffix(unit.symbol).trim().to_float()
    Diameter { length: try Length.of(length), unit }
  }
}

pub fn Diameter.is_in_inches(self) -> Bool { @unit is :inches }

// A mode that she has identified, and its pitch.
pub data Known { shape: Shape, hertz: Hertz }

Known is Shown {
  fn text(self) -> Text { "{@shape.diameters},{@shape.circles}={@hertz}" }
}

pub Known is FromText {
  misfit = "must be a mode and its hertz (at least 1e-300, and at most 1e300), such as 1,1=187.4"

  fn read(text: Str) -> Known? {
    (mode, some(hertz)) = text.cut('=') else return none
    (diameters, some(circles)) = mode.cut(',') else return none
    Known {
      shape: Shape {
        diameters: try diameters.parse_digits(10),
        circles: try circles.parse_digits(10),
      },
      hertz: try Hertz.of(try hertz.to_float()),
    }
  }
}

test "a diameter is a positive length with a unit" {
  expect Diameter.read("14in") == Diameter { length: 14.0, unit: :inches }
  expect Diameter.read("35.5 cm") == Diameter { length: 35.5, unit: :centimeters }
  expect Diameter.read(
    each("14", "in", "0mm", "5e-324mm", "-3cm", "infin", "nanmm", "1e999in", "2ft")
  ) is none
}

test "a known mode is two whole numbers and a pitch" {
  expect Known.read("2,1=259.3")
    == Known { shape: Shape { diameters: 2, circles: 1 }, hertz: 259.3 }
  expect Known.read(
    each("", "1,1", "=9", "1=9", ",1=9", "1,=9", "1,1,1=9", "-1,1=9", "1.0,1=9", "(1,1)=9")
  ) is none
  expect Known.read("1,1={each("", "0", "-9", "nan", "inf", "1e301", "1e-301", "9Hz", "9=9")}")
    is none
}
