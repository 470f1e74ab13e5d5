// Finds where a mode moves most, which is where a damper takes the most energy from it. Along a
// radius, the mode's shape is its Bessel function, stretched so that its zero falls on the rim.
import ./bessel { Order }
import ./overtones { Mode }
import ./roots
import ./zeros { Zeros }

// Distances from the center, as fractions of the radius. The innermost crest is the tallest, and
// the outermost is the furthest from the sticks. They're the same if the only circle is the rim.
pub type Spots { pub readonly strongest: F64, pub readonly outermost: F64 }
  claim 0.0 <= @strongest <= @outermost < 1.0

// The library's values had no crest between two zeros of this order.
pub data NoCrest { order: Order }

// The derivative of J(order, x), for x above 0 (DLMF 10.6.2).
fn slope(order: Order, x: F64) -> F64 {
  F64(order) / x * bessel.value(order, x) - bessel.value(order + 1, x)
}

// Returns the x of the one crest that's just before row[index], in an order's row of zeros.
fn crest_before(order: Order, row: [F64], index: Int) -> F64 {
  if order == 0 and index == 0 { return 0.0 }

  // A Bessel function is still rising when x reaches its order.
  from = if index == 0 { F64(order) } else { row[index - 1] }
  roots.narrow(from, row[index], x => slope(order, x)) else fail NoCrest { order }
}

// How far from a crest the mode still moves nearly as much, as a fraction of the radius. It's about
// a sixth of the way from one still circle to the next.
pub fn leeway(mode: Mode) -> F64 { 0.5 / mode.zero }

// Whether the stretch between these fractions of the radius is on the head, and has room to spare
// from wherever the mode is still: the rim, its circles, and the center if its lines cross there.
pub spec fn is_clear(zeros: Zeros, mode: Mode, from: F64, to: F64) -> Bool {
  room = 0.5 / mode.zero
  -room <= from
    and to < 1.0 - room
    and (mode.shape.diameters == 0 or room < from)
    and 0 <= mode.shape.diameters < zeros.rows.size
    and every zero in zeros.rows[mode.shape.diameters] {
      to < zero / mode.zero - room or zero / mode.zero + room < from
    }
}

// Whether the stretch between these fractions of the radius is a leeway from anywhere that's still.
fn is_stretch_clear(mode: Mode, row: [F64], from: F64, to: F64) -> Bool {
  room = leeway(mode)
  to < 1.0 - room and (mode.shape.diameters == 0 or room < from) and row.all(zero => {
    circle = zero / mode.zero
    to < circle - room or circle + room < from
  })
}

// Whether the spot is clear even after printing it in decimals has moved it by up to a leeway. That
// asks for two leeways from anywhere that's still, and a true crest has nearly three.
fn stays_clear_if_rounded(mode: Mode, row: [F64], spot: F64) -> Bool {
  is_stretch_clear(mode, row, spot - leeway(mode), spot + leeway(mode))
}

pub fn Spots.find(zeros: Zeros, mode: Mode) -> Spots {
  claim if succeeds {
    every spot in [result.strongest, result.outermost] {
      is_clear(zeros, mode, spot - leeway(mode), spot + leeway(mode))
    }
  }

  claim if succeeds { bessel.value never failed }

  order = mode.shape.diameters
  row = zeros.rows[order]
  strongest = crest_before(order, row, 0) / mode.zero
  outermost = if mode.shape.circles == 1 {
    strongest
  } else {
    crest_before(order, row, mode.shape.circles - 1) / mode.zero
  }

  if not (0.0 <= strongest <= outermost < 1.0) { fail NoCrest { order } }
  if not stays_clear_if_rounded(mode, row, strongest)
      or not stays_clear_if_rounded(mode, row, outermost) {
    fail NoCrest { order }
  }

  Spots { strongest, outermost }
}

// How far the mode moves, at this fraction of the radius.
fn swing(mode: Mode, spot: F64) -> F64 {
  bessel.value(mode.shape.diameters, spot * mode.zero).abs()
}

// Where a mode has less than this share of its crest's swing, a damper may change the ring so
// little that she rules out the right mode.
const least_swing = 0.5

// Whether a damper that belongs on this crest would still be where the mode moves, at this spot.
pub fn can_stand_in(zeros: Zeros, mode: Mode, crest: F64, spot: F64) -> Bool {
  require mode.zero > 0.0

  claim if succeeds and result { is_clear(zeros, mode, spot, spot) }
  claim if succeeds { bessel.value never failed }

  // By the library's own values, the mode moves at least half as much there as on the crest.
  claim if succeeds and result {
    any bessel.value(order, x) returned there {
      order == mode.shape.diameters
        and identical(x, spot * mode.zero)
        and any bessel.value(crest_order, crest_x) returned most {
          crest_order == mode.shape.diameters
            and identical(crest_x, crest * mode.zero)
            and there.abs() >= 0.5 * most.abs()
        }
    }
  }

  // A spot that's clear is only turned down for how little the mode moves there.
  claim if succeeds and 0.0 <= spot and is_clear(zeros, mode, spot, spot) {
    any swing(_, at) returned there {
      identical(at, spot) and any swing(_, peak) returned most {
        identical(peak, crest) and result == (there >= 0.5 * most)
      }
    }
  }

  0.0 <= spot
    and is_stretch_clear(mode, zeros.rows[mode.shape.diameters], spot, spot)
    and swing(mode, spot) >= least_swing * swing(mode, crest)
}

// A mode with still lines can turn until one of them lies under a single damper. A second damper
// this many degrees around the head is then on a crest.
pub fn second_damper_degrees(mode: Mode) -> F64? {
  if mode.shape.diameters == 0 { none } else { 90.0 / F64(mode.shape.diameters) }
}
