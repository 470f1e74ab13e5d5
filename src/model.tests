// A plain model of the rules in README.md and NOTES.md, built on mpmath's zeros. It's slow and
// obvious, and calls none of the code that it checks, so that one slip can't change both.
import random
import ./bessel { Libm }
import ./head { Known }
import ./overtones { Mode }
import ./shape { Shape }

const reference: [u8] = embed "../test/reference/zeros.txt"

// The first zero of order 0, which gives the lowest pitch.
const first_zero = 2.404825558

// The list of overtones has to reach this many times the lowest pitch.
pub const five_octaves = 32.0

pub data Ideal { diameters: Int, circles: Int, ratio: F64 }

pub data Fitted { name: Text, ratio: F64, hertz: F64, shift: F64, basis: Text }

// A mode's name and frequency, which is all that a peak is judged by.
pub data Pitch { name: Text, hertz: F64 }

// Each order's zeros, up to and including the first that's past 77.
pub fn zero_rows() -> List<List<F64>> {
  text = reference.utf8() else panic("the reference is text")
  text.lines().map(line => line.words().map(word => word.to_float() else panic("it's a number")))
}

// The 734 modes, in ideal order.
pub fn ideal_modes() -> List<Ideal> {
  var modes = List<Ideal>()
  for diameters, row in zero_rows() {
    for i, zero in row {
      if zero < 77.0 {
        modes.push(Ideal { diameters, circles: i + 1, ratio: zero / first_zero })
      }
    }
  }

  modes.sorted_by(mode => mode.ratio)
}

fn line_at(a: (F64, F64), b: (F64, F64), x: F64) -> F64 {
  slope = (b.1 - a.1) / (b.0 - a.0)
  b.1 + slope * (x - b.0)
}

// Each point is a ratio and its pitch, in order. Returns the pitch and the basis.
fn predict(points: [(F64, F64)], ratio: F64) -> (F64, Text) {
  for i, point in points {
    if ratio == point.0 { return (point.1, "known") }
    if ratio < point.0 and i == 0 { return (point.1 / point.0 * ratio, "beyond") }
    if ratio < point.0 { return (line_at(points[i - 1], point, ratio), "between") }
  }

  last = points[points.size - 1]
  for point in points.reversed() {
    if point.0 <= last.0 - 0.5 { return (line_at(point, last, ratio), "beyond") }
  }

  (last.1 / last.0 * ratio, "beyond")
}

// Returns the modes in the table's order, or none if the fit has to be refused.
pub fn fitted(modes: [Ideal], known: [Known]) -> List<Fitted>? {
  var points = List<(F64, F64)>(), rows = List<Fitted>()
  for mode in modes {
    for given in known {
      if (given.shape.diameters, given.shape.circles) == (mode.diameters, mode.circles) {
        points.push((mode.ratio, given.hertz))
      }
    }
  }

  (first_ratio, first_hertz) = points[0]
  for mode in modes {
    (hertz, basis) = predict(points, mode.ratio)
    ratio = hertz / first_hertz
    shift = (1200.0 * (ratio * first_ratio / mode.ratio).log2()).round()
    if hertz <= 0.0 or shift.abs() > 1200.0 { return none }
    rows.push(Fitted { name: "({mode.diameters},{mode.circles})", ratio, hertz, shift, basis })
  }

  rows.sorted_by(row => row.hertz)
}

pub fn signed(cents: F64) -> Text { "{if cents < 0.0 { "-" } else { "+" }}{cents.abs()}" }

// The paragraph that should follow the table of these rows, if any should.
pub fn caution(rows: [Fitted]) -> Text? {
  known = rows.filter(row => row.basis == "known")
  odd = try known.first_where(row => row.shift < -200.0 or row.shift > 500.0)
  var text =
    "CAUTION: your {odd.name} has a shift of {signed(odd.shift)} cents, which is unusual.\n"
  text.add("  Check the names of all your known modes before you trust this fit.\n")
  if known.any(row => row.name.starts_with("(0,")) {
    text.add("  On a closed shell, leave out --lowest and every other (0,n) mode.\n")
  }

  text
}

// An ideal head's pitches. They go past the 734, so a rival that the list had left out would show.
pub fn ideal_pitches(lowest: F64) -> List<Pitch> {
  var pitches = List<Pitch>()
  for order, row in zero_rows() {
    for i, zero in row {
      pitches.push(Pitch { name: "({order},{i + 1})", hertz: lowest * zero / first_zero })
    }
  }

  pitches
}

pub fn fitted_pitches(rows: [Fitted]) -> List<Pitch> {
  rows.map(row => Pitch { name: row.name, hertz: row.hertz })
}

fn whole_cents(peak: F64, hertz: F64) -> F64 { (1200.0 * (peak / hertz).log2()).round() }

// How many cents the peak is above each mode, with the mode's name, from the nearest outward.
pub fn by_distance(pitches: [Pitch], peak: F64) -> List<(F64, Text)> {
  pitches
    .map(mode => (whole_cents(peak, mode.hertz), copy mode.name))
    .sorted_by(((cents, _)) => cents.abs())
}

// The names of the modes that a peak's paragraph should offer a damper for.
pub fn candidates(pitches: [Pitch], peak: F64) -> List<Text> {
  cents = pitches.map(mode => whole_cents(peak, mode.hertz).abs())
  best = cents.min_by(each => each) else panic("there are modes")
  var names = List<Text>()
  for i, mode in pitches {
    if best <= 50.0 and cents[i] <= best + 25.0 { names.push(mode.name) }
  }

  names.sorted()
}

// The lines about raised (0,n) modes that should end a peak's paragraph.
pub fn raised_lines(rows: [Fitted], peak: F64) -> List<Text> {
  raisable = rows.filter(row => row.name.starts_with("(0,"))
  if raisable.any(row => row.basis == "known") { return [] }
  [likely] = candidates(fitted_pitches(rows), peak) else return []
  var lines = List<Text>()
  for row in raisable {
    cents = whole_cents(peak, row.hertz)
    if row.name != likely and 0.0 < cents <= 100.0 {
      lines.push("  On a closed shell it may be {row.name}, raised {cents} cents by trapped air.\n")
    }
  }

  lines
}

// How far the mode moves, at this fraction of the radius.
pub fn movement(mode: Mode, fraction: F64) -> F64 {
  Libm.jn(mode.shape.diameters, fraction * mode.zero).abs()
}

// Draws from 1 to 20 different modes, in any order, with pitches that may be far from ideal.
pub fn draw_known(edit rng: random.Rng, modes: [Ideal]) -> List<Known> {
  var left = copy modes[..20], known = List<Known>()
  lowest = [110.0, 0.3, 1e-299, 1e298][rng.below(4)]
  octaves = [0.1, 0.5, 2.0][rng.below(3)]
  most = [3, 20][rng.below(2)]
  for _ in 0..=rng.below(most) {
    mode = left.swap_remove(rng.below(left.size))
    hertz = lowest * mode.ratio * (octaves * rng.float()).exp2()
    known.push(Known { shape: Shape { diameters: mode.diameters, circles: mode.circles }, hertz })
  }

  known
}
