import ./bessel { Libm, Order }

// The library, with the zeros of every order above 0 moved a little further out.
pub data Shifted {}

pub Shifted is Libm {
  fn jn(self, order: Order, x: F64) -> F64 {
    Libm.jn(order, if order == 0 { x } else { x - 0.25 })
  }
}

// The library, asked only once for each value. Calling it is most of the time that a report takes.
pub data Cached { values: Map<(Int, u64), F64> = Map() }

pub Cached is Libm {
  fn jn(edit self, order: Order, x: F64) -> F64 {
    @values.get_or_insert_by((order, x.bits()), () => Libm.jn(order, x))
  }
}
