#!/bin/sh
# Reads every damper that the built program prints, for heads of many sizes, and compares it with
# the still circles that mpmath's zeros give.
set -eu

for diameter in 14in 6in 1in 0.01in 35.5cm 10cm 4cm 0.1cm 355mm 41mm 1mm 1e-9mm 1e-300mm 1e308mm; do
  "$PROGRAM" --diameter "$diameter" --lowest 110 --count 734 > out
  awk -v diameter="$diameter" '
    BEGIN {
      unit = substr(diameter, length(diameter) - 1)
      radius = substr(diameter, 1, length(diameter) - 2) / 2
    }

    NR == FNR { for (n = 1; n <= NF; n++) zero[FNR - 1, n] = $n; next }

    # Fails unless the distance is well inside the nth ring of the mode. In units of x, a ring is
    # about pi wide.
    function expect_in_ring(distance, n) {
      x = distance / radius * zero[order, circles]
      if (x < (n > 1 ? zero[order, n - 1] : 0) + 0.9 || x > zero[order, n] - 0.9) fail()
    }

    function fail() { print diameter ": a damper is misplaced: " $0; failed = 1; exit }

    /^\([0-9]+,[0-9]+\) .* Hz/ {
      split($1, name, /[(,)]/)
      order = name[2]; circles = name[3]; modes++
      at = 7
      if (order == 0) {
        if ($(at++) != "center") fail()
      } else {
        expect_in_ring($(at++), 1)
        if ($(at++) != unit) fail()
      }

      if (circles == 1) {
        if ($at != "-") fail()
      } else {
        expect_in_ring($(at++), circles)
        if ($at != unit) fail()
      }
    }

    END { exit failed || modes != 734 }
  ' "$(dirname "$0")/reference/zeros.txt" out
done
