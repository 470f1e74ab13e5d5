// Stand-ins for the C library. Those that call Libm get the library that they're put in front of.
import ./bessel { Libm, Order }

// The library, asked only once for each value. Calling it is most of the time that a report takes.
pub data Cached { values: Map<(Int, u64), F64> = Map() }

pub Cached is Libm {
  fn jn(edit self, order: Order, x: F64) -> F64 {
    @values.get_or_insert_by((order, x.bits()), () => Libm.jn(order, x))
  }
}

// A library that gives one value for everything.
pub data Stuck { value: F64 }

pub Stuck is Libm {
  fn jn(self, _order: Order, _x: F64) -> F64 { @value }
}

// The library, until the search for zeros has reached its last order. Then it only gives 0.
pub data StuckLater { is_search_over: Bool = false }

pub StuckLater is Libm {
  fn jn(edit self, order: Order, x: F64) -> F64 {
    if order == 70 { @is_search_over = true }
    if @is_search_over and order < 70 { 0.0 } else { Libm.jn(order, x) }
  }
}

// The library, except that it gives 0 for one order over a range of x, as jn does on an underflow.
pub data Blank { order: Order, from: F64, to: F64 }

pub Blank is Libm {
  fn jn(self, order: Order, x: F64) -> F64 {
    if order == @order and @from <= x <= @to { 0.0 } else { Libm.jn(order, x) }
  }
}

// A library whose values rise through 0 at one place, where order 0 then seems to have a crest.
pub data Ramp { crest: F64 }

pub Ramp is Libm {
  fn jn(self, _order: Order, x: F64) -> F64 { (x - @crest) / 10.0 }
}

// The library, with the zeros of every order above 0 moved a little further out.
pub data Shifted {}

pub Shifted is Libm {
  fn jn(self, order: Order, x: F64) -> F64 {
    Libm.jn(order, if order == 0 { x } else { x - 0.25 })
  }
}

// Counts the scans of each order, for the libraries below, which can mend between one and the next.
pub type Scans { started: Map<Order, Int> = Map() }

// A library isn't told when a scan starts. But each one begins by asking about x = order, since
// there's no zero before that, and then only moves on. So that question marks a new scan.
fn Scans.notice(edit self, order: Order, x: F64) {
  if x == F64(order) { @started.increment(order) }
}

pub fn Scans.of(self, order: Order) -> Int { @started.get(order) else 0 }

// Whether a library that's wrong about an order is right again in later scans of it.
pub type Mending = never_mends | mends_after(scans: Int)

fn Mending.is_done(self, scans_started: Int) -> Bool {
  self is :mends_after(scans) and scans_started > scans
}

// The library, except that it answers for one order with another's values.
pub data Confused { order: Order, other: Order, mending: Mending, scans: Scans = Scans {} }

pub Confused is Libm {
  fn jn(edit self, order: Order, x: F64) -> F64 {
    @scans.notice(order, x)
    is_wrong = order == @order and not @mending.is_done(@scans.of(order))
    Libm.jn(if is_wrong { @other } else { order }, x)
  }
}

pub type Fault = reversed | unsigned

// The library, with the sign of one order's values reversed or removed over a range of x.
pub data Faulty {
  fault: Fault,
  order: Order,
  from: F64,
  to: F64,
  mending: Mending,
  scans: Scans = Scans {},
}

pub Faulty is Libm {
  fn jn(edit self, order: Order, x: F64) -> F64 {
    @scans.notice(order, x)
    truth = Libm.jn(order, x)
    if order != @order or @mending.is_done(@scans.of(order)) or x < @from or x > @to {
      return truth
    }

    match @fault {
      :reversed => -truth
      :unsigned => truth.abs()
    }
  }
}

// The library, with each order's values moved along x by its own shift during the first scan of
// that order, and true after that.
pub data ShiftedAtFirst { shifts: List<F64>, scans: Scans = Scans {} }

pub ShiftedAtFirst is Libm {
  fn jn(edit self, order: Order, x: F64) -> F64 {
    @scans.notice(order, x)
    shift = if @scans.of(order) == 1 { @shifts.get(order) else 0.0 } else { 0.0 }
    Libm.jn(order, (x - shift).abs())
  }
}
