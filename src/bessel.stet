// Bessel functions of the first kind, from the C library's jn. bessel.c answers the port, in a
// sandbox, and nothing that it returns is used until it has been checked here.

// jn takes its order as a C int.
pub type Order = Int where 0 <= it <= 2_147_483_647

pub port Libm {
  jn(order: Order, x: F64) readonly -> F64
}

pub data BadValue { order: Order, x: F64, value: F64 }

// |J0| is at most 1, and every higher order is at most 1/√2 (DLMF 10.14.1).
fn bound(order: Order) -> F64 {
  if order == 0 { 1.0 } else { 0.7072 }
}

// Returns J(order, x).
pub fn value(order: Order, x: F64) -> F64 {
  claim if succeeds { result.is_finite() and -1.0 <= result <= 1.0 }
  claim if succeeds and order > 0 { -0.7072 <= result <= 0.7072 }

  // A value that's out of range is refused, and never patched up.
  claim if succeeds {
    any Libm.jn(asked, at) returned given {
      asked == order and identical(at, x) and identical(given, result)
    }
  }

  answer = Libm.jn(order, x)
  if not answer.is_finite() or answer.abs() > bound(order) {
    fail BadValue { order, x, value: answer }
  }

  answer
}
