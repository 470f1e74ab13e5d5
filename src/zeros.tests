import ./bessel { BadValue, Libm }
import ./fakes { Blank, Cached, Confused, Fault, Faulty, ShiftedAtFirst }
import ./model

fn expect_same_rows(found: Zeros, expected: [List<F64>]) {
  expect found.rows.map(row => row.size) == expected.map(row => row.size)
  for order, row in expected {
    for i, zero in row { expect (found.rows[order][i] - zero).abs() <= 1e-8 }
  }
}

test "every zero up to 77 agrees with mpmath's" {
  expect_same_rows(Zeros.find(77.0), model.zero_rows())
}

test "a skipped, repeated or false zero doesn't interlace" {
  below = [2.405, 5.520, 8.654, 11.792]
  expect interlaces(below, [3.832, 7.016, 10.173])
  expect interlaces(below, [3.832, 7.016, 10.173, 13.324])
  expect not interlaces(below, [7.016, 10.173])
  expect not interlaces(below, [3.832, 10.173])
  expect not interlaces(below, [3.832, 3.832, 7.016])
  expect not interlaces(below, [3.832, 5.0, 7.016])
  expect not interlaces(below, [3.832, 5.520])
  expect not interlaces(below, [3.832, 7.016, 10.173, 16.471])
  expect not interlaces(below, [3.832, 7.016, 10.173, 13.324, 16.471])
}

test "a zero interlaces if it's 0.5 from one of the order below, and not if it's any closer" {
  below = [2.5, 5.5, 8.5]
  expect interlaces(below, [each(3.0, 5.0), each(6.0, 8.0)])
  expect not interlaces(below, [each(2.500_000_001, 2.99, 5.01, 5.499_999_999), 7.0])
  expect not interlaces(below, [4.0, each(5.99, 8.01)])
}

test "order 0 can't skip or repeat a zero either" {
  expect fits_order_zero([2.405, 5.520, 8.654])
  expect not fits_order_zero([5.520, 8.654])
  expect not fits_order_zero([2.405, 2.405, 5.520])
}

test "when a search skips two zeros, its roots are rejected and searched for again" {
  expected = Zeros.find(12.0)
  order = each(0..3)
  bad_scans = each(1, 2)
  with Libm = Faulty {
    fault: :unsigned,
    order,
    from: 0.0,
    to: 9.0,
    mending: :mends_after(bad_scans),
  } {
    expect_same_rows(Zeros.find(12.0), expected.rows)
    expect Libm.scans.of(order) == bad_scans + 1
  }
}

test "a value that's always wrong at one point is avoided by the next search" {
  expected = Zeros.find(12.0)
  order = each(0..3)
  with Libm = Faulty { fault: :reversed, order, from: 10.0, to: 10.0, mending: :never_mends } {
    expect_same_rows(Zeros.find(12.0), expected.rows)
    expect Libm.scans.of(order) == 2
  }
}

test "a library that keeps breaking the pattern gives an error" {
  order = each(0..3)
  with Libm = Faulty { fault: each(Fault.all), order, from: 4.5, to: 99.0, mending: :never_mends } {
    expect Zeros.find(12.0) fails BrokenPattern { order }
  }
}

test "whichever order first comes back as its neighbor, searching again finds its true zeros"
    with Libm = Cached {} {
  set_time_limit(120s)
  expected = Zeros.find(77.0)

  // Order 69 has the last zero in range. Without it no pattern is broken, but the count is wrong.
  for lower in 0..69 {
    for (order, other) in [(lower, lower + 1), (lower + 1, lower)] {
      with Libm = Confused { order, other, mending: :mends_after(1) } {
        if other == 0 {
          expect Zeros.find(77.0) fails BadValue { .. }  // Order 0 is too tall for order 1's range.
        } else {
          expect_same_rows(Zeros.find(77.0), expected.rows)
        }
      }
    }
  }
}

test "a value that's out of range stops the search" {
  Libm.jn.answer_next(F64.nan())
  expect Zeros.find(12.0) fails BadValue { .. }
}

// The true zero is at 7.016, and 6.5 would interlace just as well.
test "the edge of a stretch where the library gives 0 isn't a zero" {
  with Libm = Blank { order: 1, from: 6.5, to: 7.1 } {
    expect Zeros.find(12.0) fails BrokenPattern { order: 1 }
  }
}

type SmallOrder = Int where 0 <= it <= 8
type Tenths = Int where 0 <= it <= 160

test "wherever the signs go wrong, the zeros are right or there are none" (
  fault: Fault,
  order: SmallOrder,
  from: Tenths,
  length: Tenths,
  recovers: Bool,
) {
  set_time_limit(120s)
  expected = Zeros.find(12.0)
  with Libm = Faulty {
    fault,
    order,
    from: F64(from) / 10.0,
    to: F64(from + length) / 10.0,
    mending: if recovers { :mends_after(1) } else { :never_mends },
  } {
    found = Zeros.find(12.0) catch BrokenPattern(_) {
      expect not recovers
      return
    }

    expect_same_rows(found, expected.rows)
  }
}

// Moved by 1, order 1's zeros interlace with order 0's, and only break the pattern with order 2's.
test "a root that breaks the pattern with the order above is searched for again" {
  expected = Zeros.find(12.0)
  with Libm = ShiftedAtFirst { shifts: [0.0, each(1.0, 1.5)] } {
    expect_same_rows(Zeros.find(12.0), expected.rows)
  }
}

type ShiftTenths = Int where -15 <= it <= 15

// A shift that's too small to break the pattern can't be seen, so its zeros may be kept.
test "whichever orders the first scans get wrong, searching again mends the pattern" (
  tenths: [ShiftTenths; 9],
) {
  set_time_limit(120s)
  truth = Zeros.find(16.0)
  shifts = tenths.map(each => F64(each) / 10.0)
  with Libm = ShiftedAtFirst { shifts } {
    for order, row in Zeros.find(12.0).rows {
      shift = if Libm.scans.of(order) == 1 { shifts.get(order) else 0.0 } else { 0.0 }
      for i, zero in row { expect (zero - shift - truth.rows[order][i]).abs() <= 1e-8 }
    }
  }
}
