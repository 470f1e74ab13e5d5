// A plain model of a fitted head, from the ticket's words and mpmath's zeros.
import random
import ./head { Known }

const reference: [u8] = embed "../test/reference/zeros.txt"

pub data Ideal { diameters: Int, circles: Int, ratio: F64 }

pub data Fitted { name: Text, ratio: F64, hertz: F64, shift: F64, basis: Text }

// The 734 modes, in ideal order.
pub fn ideal_modes() -> List<Ideal> {
  var modes = List<Ideal>()
  for diameters, line in reference.utf8_lossy().lines() {
    for i, word in line.words().list() {
      zero = word.to_float() else panic("it's a number")
      if zero < 77.0 {
        modes.push(Ideal { diameters, circles: i + 1, ratio: zero / 2.404825558 })
      }
    }
  }

  modes.sorted_by(mode => mode.ratio)
}

fn line_at(a: (F64, F64), b: (F64, F64), x: F64) -> F64 {
  slope = (b.1 - a.1) / (b.0 - a.0)
  b.1 + slope * (x - b.0)
}

// Each point is a ratio and its pitch, in order. Returns the pitch and the basis.
fn predict(points: [(F64, F64)], ratio: F64) -> (F64, Text) {
  for i, point in points {
    if ratio == point.0 { return (point.1, "known") }
    if ratio < point.0 and i == 0 { return (point.1 / point.0 * ratio, "beyond") }
    if ratio < point.0 { return (line_at(points[i - 1], point, ratio), "between") }
  }

  last = points[points.size - 1]
  for point in points.reversed() {
    if point.0 <= last.0 - 0.5 { return (line_at(point, last, ratio), "beyond") }
  }

  (last.1 / last.0 * ratio, "beyond")
}

// Returns the modes in the table's order, or none if the fit has to be refused.
pub fn fitted(modes: [Ideal], known: [Known]) -> List<Fitted>? {
  var points = List<(F64, F64)>(), rows = List<Fitted>()
  for mode in modes {
    for given in known {
      if (given.diameters, given.circles) == (mode.diameters, mode.circles) {
        points.push((mode.ratio, given.hertz))
      }
    }
  }

  (first_ratio, first_hertz) = points[0]
  for mode in modes {
    (hertz, basis) = predict(points, mode.ratio)
    ratio = hertz / first_hertz
    shift = (1200.0 * (ratio * first_ratio / mode.ratio).log2()).round()
    if hertz <= 0.0 or shift.abs() > 1200.0 { return none }
    rows.push(Fitted { name: "({mode.diameters},{mode.circles})", ratio, hertz, shift, basis })
  }

  rows.sorted_by(row => row.hertz)
}

// The paragraph that should follow the table of these rows, if any should.
pub fn caution(rows: [Fitted]) -> Text? {
  known = rows.filter(row => row.basis == "known")
  odd = try known.first_where(row => row.shift < -200.0 or row.shift > 500.0)
  shift = "{if odd.shift > 0.0 { "+" } else { "" }}{odd.shift}"
  var text = "CAUTION: your {odd.name} has a shift of {shift} cents, which is unusual.\n"
  text.add("  Check the names of all your known modes before you trust this fit.\n")
  if known.any(row => row.name.starts_with("(0,")) {
    text.add("  On a closed shell, leave out --lowest and every other (0,n) mode.\n")
  }

  text
}

// Draws from 1 to 20 different modes, in any order, with pitches that may be far from ideal.
pub fn draw_known(edit rng: random.Rng, modes: [Ideal]) -> List<Known> {
  var left = copy modes[..20], known = List<Known>()
  lowest = [110.0, 0.3, 1e-299, 1e298][rng.below(4)]
  octaves = [0.1, 0.5, 2.0][rng.below(3)]
  most = [3, 20][rng.below(2)]
  for _ in 0..=rng.below(most) {
    mode = left.swap_remove(rng.below(left.size))
    hertz = lowest * mode.ratio * (octaves * rng.float()).exp2()
    known.push(Known { diameters: mode.diameters, circles: mode.circles, hertz })
  }

  known
}
