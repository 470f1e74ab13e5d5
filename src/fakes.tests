import ./bessel { Libm, Order }

// The library, with the zeros of every order above 0 moved a little further out.
pub data Shifted {}

pub Shifted is Libm {
  fn jn(self, order: Order, x: F64) -> F64 {
    Libm.jn(order, if order == 0 { x } else { x - 0.25 })
  }
}

// The library, except that it answers for one order with another's values. It mends itself once it
// has started `bad_scans` scans of that order and starts another.
pub data Confused { order: Order, other: Order, bad_scans: Int = 99, scans: Int = 0 }

pub Confused is Libm {
  fn jn(edit self, order: Order, x: F64) -> F64 {
    if order == @order and x == F64(order) { @scans += 1 }
    Libm.jn(if order == @order and @scans <= @bad_scans { @other } else { order }, x)
  }
}

// The library, asked only once for each value. Calling it is most of the time that a report takes.
pub data Cached { values: Map<(Int, u64), F64> = Map() }

pub Cached is Libm {
  fn jn(edit self, order: Order, x: F64) -> F64 {
    @values.get_or_insert_by((order, x.bits()), () => Libm.jn(order, x))
  }
}
