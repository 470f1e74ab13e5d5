import ./bessel { Libm }
import ./overtones { Overtones }

// The crests are from Abramowitz and Stegun, table 9.5.
test "the spots are at the textbook's crests" {
  table = Overtones.find()
  for (name, strongest, outermost) in [
    ("(0,1)", 0.0, 0.0),
    ("(0,2)", 0.0, 3.83171),
    ("(1,1)", 1.84118, 1.84118),
    ("(2,1)", 3.05424, 3.05424),
    ("(1,3)", 1.84118, 8.53632),
  ] {
    mode = table.modes.first_where(each => each.name() == name) else panic("it's listed")
    spots = Spots.find(table.zeros, mode)
    expect (spots.strongest * mode.zero - strongest).abs() < 1e-5
    expect (spots.outermost * mode.zero - outermost).abs() < 1e-5
  }
}

fn movement(mode: Mode, fraction: F64) -> F64 {
  Libm.jn(mode.diameters, fraction * mode.zero).abs()
}

// This samples each mode's shape, and doesn't use its slope.
test "no mode moves more anywhere else, and no spot is on a still circle" {
  set_time_limit(120s)
  table = Overtones.find()
  for mode in table.modes {
    spots = Spots.find(table.zeros, mode)
    inner = movement(mode, spots.strongest)
    outer = movement(mode, spots.outermost)
    expect outer > 0.09 * inner
    for step in 0..=100 {
      fraction = F64(step) / 100.0
      most = if fraction < spots.outermost { inner } else { outer }
      expect movement(mode, fraction) <= most + 1e-12
    }
  }
}

type Flat { value: F64 }

Flat is Libm {
  fn jn(self, _order: Order, _x: F64) -> F64 { @value }
}

test "a library that shows no crest gives an error" {
  table = Overtones.find()
  with Libm = Flat { value: 0.1 } {
    expect Spots.find(table.zeros, table.modes[3]) fails NoCrest { order: 0 }
  }
}

test "a library that gives only zeros doesn't put a damper on the rim" {
  table = Overtones.find()
  mode = table.modes[each(1, 3, 5)]
  with Libm = Flat { value: 0.0 } {
    expect Spots.find(table.zeros, mode) fails NoCrest { order: mode.diameters }
  }
}

// A library whose values rise through 0 at one place, where order 0 then seems to have a crest.
type Ramp { crest: F64 }

Ramp is Libm {
  fn jn(self, _order: Order, x: F64) -> F64 { (x - @crest) / 10.0 }
}

// Mode (0,2) is still at 2.405 and 5.520.
test "a crest that's next to a still circle or the rim gives an error" {
  table = Overtones.find()
  mode = table.modes[3]
  with Libm = Ramp { crest: each(2.5, 3.3, 4.6, 5.4) } {
    expect Spots.find(table.zeros, mode) fails NoCrest { order: 0 }
  }

  with Libm = Ramp { crest: 4.0 } {
    expect (Spots.find(table.zeros, mode).outermost * mode.zero - 4.0).abs() <= 1e-9
  }
}
