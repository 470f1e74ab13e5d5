// Finds the positive zeros of the Bessel functions, one order after another. A scan proposes each
// order's zeros, and they're only accepted if they interlace with those of the order below.
import math { pi }
import ./bessel { Order }
import ./roots

// rows[m] has the zeros of order m, up to and including the first one that's past the limit. That
// extra zero shows that the row didn't stop early, and the last row has nothing else.
pub type Zeros { pub readonly limit: F64, pub readonly rows: List<List<F64>> }
  claim @rows.size > 0 and @rows[@rows.size - 1].size == 1
  claim every row in @rows { ends_just_past(row, @limit) }
  claim fits_order_zero(@rows[0])
  claim every order in 1..@rows.size { interlaces(@rows[order - 1], @rows[order]) }

// Every search of this order gave a root that broke the pattern.
pub data BrokenPattern { order: Order }

// Zeros of one order are always further apart than this.
const least_gap = 3.0

// Zeros of neighboring orders are over 1 apart, so two that are closer than this are one zero that
// has been found twice.
const least_neighbor_gap = 0.5

// Each search uses the next of these steps, so that it asks the library about different points.
// They're all under least_gap, so no step can cross two zeros.
const scan_steps = [1.0, 0.37, 0.11]

fn ends_just_past(row: [F64], limit: F64) -> Bool {
  row.size > 0 and row[row.size - 1] > limit and every i in 0..row.size - 1 { row[i] <= limit }
}

// Order 0 has no row below it. But its nth zero is known to lie between (n - 1/4)π and (n - 1/8)π
// (Watson, Theory of Bessel Functions, 15.32), which anchors the count for all the other rows.
fn fits_order_zero(row: [F64]) -> Bool {
  every i in 0..row.size { (F64(i) + 0.75) * pi < row[i] < (F64(i) + 0.875) * pi }
}

// The nth zero of an order lies between the nth and the next of the order below (DLMF 10.21.2), and
// is clear of both. Where that next one is past the end of its row, the earliest that it could be
// stands in for it. That rejects no true zero, since raising the order moves one by less than π/2.
fn interlaces(below: [F64], row: [F64]) -> Bool {
  row.size <= below.size and every i in 0..row.size {
    next = below.get(i + 1) else (below[i] + least_gap)

    // The gaps imply this order, but the prover doesn't get it from their rounded differences, and
    // no_zero_is_skipped_or_repeated needs it.
    below[i] < row[i] < next
      and row[i] - below[i] >= least_neighbor_gap
      and next - row[i] >= least_neighbor_gap
  }
}

// Brackets each change of sign and narrows it, until a zero is past the limit. Returns none if a
// bracket held no root, or if the sign stopped changing.
fn scan(order: Order, limit: F64, step: F64) -> List<F64>? {
  claim if succeeds { bessel.value never failed }

  // A Bessel function has no positive zero before x reaches its order.
  var row = List<F64>(), low = F64(order), was_negative = bessel.value(order, low) < 0.0

  // Every order that's searched has a zero between the limit and this.
  give_up_at = 2.0 * limit + 10.0
  while low < give_up_at {
    high = low + step
    is_negative = bessel.value(order, high) < 0.0
    if is_negative != was_negative {
      zero = try roots.narrow(low, high, x => bessel.value(order, x))
      row.push(zero)
      if zero > limit { return row }
    }

    low = high
    was_negative = is_negative
  }

  none
}

// Searches until an order's zeros fit the pattern. One wrong root shifts the count of all that
// follow it, so the whole row is rejected with it.
fn find_row(order: Order, limit: F64, fits: fn([F64]) -> Bool) -> List<F64> {
  // It never gives up on an order until it has searched three times.
  claim if fails BrokenPattern(_) { scan.calls.size == 3 }

  for step in scan_steps {
    if scan(order, limit, step) is some(row) and ends_just_past(row, limit) and fits(row) {
      return row
    }
  }

  fail BrokenPattern { order }
}

// Finds each order's zeros in turn, from order 0 up.
fn search_orders(limit: F64) -> Zeros {
  claim if succeeds { identical(result.limit, limit) }
  claim if succeeds or fails BrokenPattern(_) { bessel.value never failed }

  var rows: List<List<F64>> = [find_row(0, limit, row => fits_order_zero(row))]

  // An order's first zero is above that of the order below, so the first order with none up to the
  // limit is the last that's needed.
  while rows[rows.size - 1].size > 1 {
    next = find_row(rows.size, limit, row => interlaces(rows[rows.size - 1], row))
    rows.push(next)
  }

  Zeros { limit, rows }
}

// Finds every zero of every order, up to the limit. When an order won't fit, the false root may be
// in one below it that was accepted, so they're all searched again. That goes on for as long as it
// gets further each time.
pub fn Zeros.find(limit: F64) -> Zeros {
  claim if succeeds { identical(result.limit, limit) }
  claim if succeeds { bessel.value never failed }

  // It never gives up without having searched the orders below again.
  claim if fails BrokenPattern(_) { search_orders.calls.size >= 2 }

  var last_broken: Order? = none
  loop {
    invariant last_broken is none or search_orders.calls.size >= 1

    return search_orders(limit) catch BrokenPattern(broken) {
      if last_broken is some(order) and broken.order <= order { fail broken }
      last_broken = broken.order
      continue
    }
  }
}

// The claims on Zeros use the same functions as the search, so they'd share a slip in those. This
// says what the checks are for, without them.
pub proof fn no_zero_is_skipped_or_repeated(zeros: Zeros, order: Size) {
  require order < zeros.rows.size

  spec row = zeros.rows[order]

  // A row only rises, and doesn't stop short of the limit. Nor do the rows.
  claim every i in 1..row.size { row[i - 1] < row[i] }
  claim row.size > 0 and row[row.size - 1] > zeros.limit
  claim if row[0] <= zeros.limit { order + 1 < zeros.rows.size }

  // The nth zero is between the nth and the next of the order below.
  claim if order > 0 {
    spec below = zeros.rows[order - 1]
    every i, zero in row {
      i < below.size and below[i] < zero and if i + 1 < below.size { zero < below[i + 1] }
    }
  }

  // It's well clear of both, so it isn't one of them that has been found again.
  claim if order > 0 {
    spec below = zeros.rows[order - 1]
    every i, zero in row {
      zero - below[i] >= 0.5 and if i + 1 < below.size { below[i + 1] - zero >= 0.5 }
    }
  }

  // No two zeros in range of the order below lack one between them.
  claim if order > 0 {
    spec below = zeros.rows[order - 1]
    every i in 1..below.size {
      if below[i] <= zeros.limit { i - 1 < row.size and below[i - 1] < row[i - 1] < below[i] }
    }
  }
}
