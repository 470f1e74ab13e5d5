// Writes a damper's distance from the center, in decimals or at a ruler's mark. A spot is a
// fraction of the way to the rim.
//
// She measures what's printed, and not the exact spot. So each distance is read back from its own
// text before it's checked, which covers the rounding and any slip in writing it.
import ./bessel
import ./damper
import ./head { Diameter, Unit }
import ./overtones { Mode }
import ./ruler { Ruler }
import ./zeros { Zeros }

// Gives her ruler's nearest mark, or decimals if she has no ruler or a damper wouldn't work there.
pub fn spot_text(diameter: Diameter, ruler: Ruler?, zeros: Zeros, mode: Mode, spot: F64) -> Text {
  claim if succeeds { bessel.value never failed }

  // The distance is at the nearest mark exactly when that can stand in for the spot.
  spec decimals = in_decimals(diameter, spot, damper.leeway(mode))
  claim if ruler is none { succeeds and result == decimals }
  claim if succeeds and ruler is some(marks) {
    spec mark = at_mark(diameter, spot, marks)
    any damper.can_stand_in(_, asked, crest, shown) returned is_usable {
      identical(asked, mode)
        and identical(crest, spot)
        and identical(read_spot(diameter, mark), some(shown))
        and result == if is_usable { mark } else { decimals }
    }
  }

  if ruler is some(marks) {
    mark = at_mark(diameter, spot, marks)

    // This is where the text would send her, so it's the place that has to work.
    shown = read_spot(diameter, mark) else panic("a mark can be read back")
    if damper.can_stand_in(zeros, mode, spot, shown) { return mark }
  }

  in_decimals(diameter, spot, damper.leeway(mode))
}

fn from_center(diameter: Diameter, spot: F64) -> F64 { spot * diameter.length / 2.0 }

// Decimals go to a millimeter or better.
table least_places(unit: Unit) -> Int {
  :inches      => 2
  :centimeters => 1
  :millimeters => 0
}

// Past this many more decimal places than its unit has, a distance is printed with all its digits.
const most_extra_places = 6

// The distance has more places than its unit does if rounding would move it by more than the
// leeway, which is also a fraction of the radius.
fn in_decimals(diameter: Diameter, spot: F64, leeway: F64) -> Text {
  claim read_spot(diameter, result) is some(shown) and spot - leeway <= shown <= spot + leeway

  length = from_center(diameter, spot)
  least = least_places(diameter.unit)
  for places in least..=least + most_extra_places {
    rounded = "{length.to_fixed(places)} {diameter.unit.symbol}"
    if reads_as(diameter, rounded, spot, leeway) { return rounded }
  }

  exact = "{length} {diameter.unit.symbol}"
  if not reads_as(diameter, exact, spot, leeway) { panic("the leeway is finer than a float") }
  exact
}

fn reads_as(diameter: Diameter, text: Str, spot: F64, leeway: F64) -> Bool {
  read_spot(diameter, text) is some(shown) and spot - leeway <= shown <= spot + leeway
}

// The distance at the ruler's nearest mark, wherever that is.
fn at_mark(diameter: Diameter, spot: F64, ruler: Ruler) -> Text {
  require diameter.is_in_inches()

  "{mark_number(ruler, from_center(diameter, spot))} {diameter.unit.symbol}"
}

// Writes the nearest mark as whole inches and a fraction in lowest terms, such as "3 3/8".
fn mark_number(ruler: Ruler, inches: F64) -> Text {
  require 0.0 <= inches <= F64.max_value()

  mark = ruler.nearest_mark(inches)
  whole = mark.floor()
  marks = ((mark - whole) * F64(ruler.marks_per_inch)).to_int() else panic("it's under an inch")
  if marks == 0 { return whole.to_fixed(0) }

  common = marks.gcd(ruler.marks_per_inch)
  fraction = "{marks / common}/{ruler.marks_per_inch / common}"
  if whole == 0.0 { fraction } else { "{whole.to_fixed(0)} {fraction}" }
}

// Returns the spot that a printed distance names, whether it's in decimals or at a mark.
pub fn read_spot(diameter: Diameter, text: Str) -> F64? {
  (number, some(symbol)) = text.cut_last(' ') else return none
  if symbol != diameter.unit.symbol { return none }
  length = try read_number(number)
  length / (diameter.length / 2.0)
}

// Reads back a printed number, such as "3 3/8", "7/8", "5" or "3.36".
fn read_number(text: Str) -> F64? {
  (before, some(denominator)) = text.cut('/') else return text.to_float()
  (whole, some(numerator)) = before.cut(' ') else return quotient(before, denominator)
  (try whole.to_float()) + (try quotient(numerator, denominator))
}

fn quotient(numerator: Str, denominator: Str) -> F64? {
  (try numerator.to_float()) / (try denominator.to_float())
}
