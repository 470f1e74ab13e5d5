// The C side of bessel.stet.
// cc: -lm
#define _DEFAULT_SOURCE  // jn isn't part of ISO C.
#include <math.h>
#include "stet.h"

// The type Order keeps the order within an int.
static double bessel_jn(int64_t order, double x) { return jn((int)order, x); }
