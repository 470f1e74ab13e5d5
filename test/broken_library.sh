#!/bin/sh
# A fake port can't crash, so this builds a copy of the program whose C code does, in the real
# sandbox.
set -eu

project=$(dirname "$0")/..
cp -R "$project/package.stet" "$project/src" .
mkdir test
cp -R "$project/test/reference" test

# Takes the C statement to run in place of jn for order 3, the exit code and part of the message.
expect_no_report() {
  cat > src/bessel.c <<END
// cc: -lm
#define _DEFAULT_SOURCE
#include <math.h>
#include <stdlib.h>
#include "stet.h"
static double bessel_jn(int64_t order, double x) {
  if (order == 3) { $1; }
  return jn((int)order, x);
}
END
  stet build > built 2>&1 || { cat built; exit 1; }
  code=0
  tmp/main --diameter 14in --lowest 110 176 > out 2> err || code=$?
  if [ "$code" != "$2" ] || [ -s out ] || ! grep -qF -- "$3" err; then
    echo "$1: expected exit code $2, '$3' and no report, but got $code: $(cat out err)"
    exit 1
  fi
}

expect_no_report '*(volatile int *)0 = 0' 101 "jn failed: the library's process ended"
expect_no_report '_Exit(0)' 101 "jn failed: the library's process ended"
expect_no_report 'return NAN' 1 "jn(3, 3) gave NaN, which is out of range"
