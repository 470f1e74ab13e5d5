import ./bessel { Libm, Order }

// The library, with the zeros of every order above 0 moved a little further out.
pub data Shifted {}

pub Shifted is Libm {
  fn jn(self, order: Order, x: F64) -> F64 {
    Libm.jn(order, if order == 0 { x } else { x - 0.25 })
  }
}
