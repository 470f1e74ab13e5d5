import ./bessel { Libm }
import ./fakes { Ramp, Stuck }
import ./model { movement }
import ./overtones { Overtones }

// The crests are from Abramowitz and Stegun, table 9.5.
test "the spots are at the textbook's crests" {
  table = Overtones.find()
  for (name, strongest, outermost) in [
    ("(0,1)", 0.0, 0.0),
    ("(0,2)", 0.0, 3.83171),
    ("(1,1)", 1.84118, 1.84118),
    ("(2,1)", 3.05424, 3.05424),
    ("(1,3)", 1.84118, 8.53632),
  ] {
    mode = table.modes.first_where(each => "{each.shape}" == name) else panic("it's listed")
    spots = Spots.find(table.zeros, mode)
    expect (spots.strongest * mode.zero - strongest).abs() < 1e-5
    expect (spots.outermost * mode.zero - outermost).abs() < 1e-5
  }
}

// This samples each mode's shape, and doesn't use its slope.
test "no mode moves more anywhere else, and no spot is on a still circle" {
  set_time_limit(120s)
  table = Overtones.find()
  for mode in table.modes {
    spots = Spots.find(table.zeros, mode)
    inner = movement(mode, spots.strongest)
    outer = movement(mode, spots.outermost)
    expect outer > 0.09 * inner
    for step in 0..=100 {
      fraction = F64(step) / 100.0
      most = if fraction < spots.outermost { inner } else { outer }
      expect movement(mode, fraction) <= most + 1e-12
    }
  }
}

// Each x is in the units of the mode's zeros.
test "a spot can stand in for a crest, unless it's off the head or the mode moves too little there" {
  table = Overtones.find()
  for (name, usable, unusable) in [
    // It's still at 2.405 and 5.520, and moves at the center. It has half its swing up to 4.92.
    ("(0,2)", [0.0, 1.9, 2.91, 4.92], [-0.1, 1.91, 2.405, 2.9, 4.93, 5.03, 5.5201, 7.0]),
    // It's still at the center, 3.832 and 7.016, and has half its swing up to 6.43.
    ("(1,2)", [0.51, 3.33, 4.34, 6.43], [0.0, 0.49, 3.34, 3.832, 4.33, 6.44, 6.52, 8.5]),
    // It's only still at the center and 25.417, but only has half its swing from 19.2 to 24.4.
    ("(20,1)", [19.2, 20.0, 22.2, 24.4], [0.0, 1.0, 10.0, 16.3, 19.19, 24.41, 24.93, 25.42, 27.0]),
  ] {
    mode = table.modes.first_where(each => "{each.shape}" == name) else panic("it's listed")
    crest = Spots.find(table.zeros, mode).outermost
    for x in usable { expect can_stand_in(table.zeros, mode, crest, x / mode.zero) }
    for x in unusable {
      expect not can_stand_in(table.zeros, mode, crest, x / mode.zero)
    }
  }
}

test "any spot within a leeway of a crest can stand in for it" {
  set_time_limit(120s)
  table = Overtones.find()
  for mode in table.modes {
    spots = Spots.find(table.zeros, mode)
    for crest in [spots.strongest, spots.outermost] {
      expect can_stand_in(table.zeros, mode, crest, (crest - leeway(mode)).abs())
      expect can_stand_in(table.zeros, mode, crest, crest + leeway(mode))
    }
  }
}

test "a library that shows no crest gives an error" {
  table = Overtones.find()
  with Libm = Stuck { value: 0.1 } {
    expect Spots.find(table.zeros, table.modes[3]) fails NoCrest { order: 0 }
  }
}

test "a library that gives only zeros doesn't put a damper on the rim" {
  table = Overtones.find()
  mode = table.modes[each(1, 3, 5)]
  with Libm = Stuck { value: 0.0 } {
    expect Spots.find(table.zeros, mode) fails NoCrest { order: mode.shape.diameters }
  }
}

// Mode (0,2) is still at 2.405 and 5.520.
test "a crest that's next to a still circle or the rim gives an error" {
  table = Overtones.find()
  mode = table.modes[3]
  with Libm = Ramp { crest: each(2.5, 3.3, 4.6, 5.4) } {
    expect Spots.find(table.zeros, mode) fails NoCrest { order: 0 }
  }

  with Libm = Ramp { crest: 4.0 } {
    expect (Spots.find(table.zeros, mode).outermost * mode.zero - 4.0).abs() <= 1e-9
  }
}
