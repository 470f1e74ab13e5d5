#!/bin/sh
# Compares whole reports with and without --ruler. Only the dampers may differ, and each has to be
# at its nearest mark, or be unchanged if mpmath's zeros and Bessel's integral rule that mark out.
set -eu
export LC_ALL=C

report() { "$PROGRAM" --lowest 110 --count 734 "$@" 90 176 178 205 385 399 1500 2901 9000; }

compare() {
  inches=$1 rulers=$2
  shift 2

  # On a head this large, the decimals give a spot's share of the radius to 12 places.
  report --diameter 2e10in "$@" > exact
  report --diameter "${inches}in" "$@" > plain
  for per_inch in $rulers; do
    report --diameter "${inches}in" --ruler "1/$per_inch" "$@" > marked
    awk -v inches="$inches" -v per_inch="$per_inch" '
      function abs(x) { return x < 0 ? -x : x }

      function swing(x,  step, angle, sum) {
        for (step = 0.5; step < 128; step++) {
          angle = step * atan2(0, -1) / 128
          sum += cos(order * angle - x * sin(angle))
        }
        return abs(sum)
      }

      # Both are in the units of the zeros, in which still circles are about pi apart.
      function is_usable(x, crest,  n) {
        if (x > zero[order, circles] || (order > 0 && x <= 0.5)) return 0
        for (n = 1; n <= circles; n++) if (abs(x - zero[order, n]) <= 0.5) return 0
        return swing(x) >= swing(crest) / 2
      }

      function mark_text(marks,  whole, top, bottom) {
        whole = int(marks / per_inch); top = marks % per_inch; bottom = per_inch
        if (top == 0) return whole
        while (top % 2 == 0) { top /= 2; bottom /= 2 }
        return (whole > 0 ? whole " " : "") top "/" bottom
      }

      function expected_distance(share, decimals,  marks, rim) {
        marks = int(share * inches / 2 * per_inch + 0.5)
        rim = zero[order, circles]
        if (!is_usable(marks / per_inch / (inches / 2) * rim, share * rim)) return decimals
        return mark_text(marks)
      }

      NR == FNR { for (n = 1; n <= NF; n++) zero[FNR - 1, n] = $n; next }

      { getline line < "exact"; split(line, exact) }

      /^ *\([0-9]+,[0-9]+\) .* Hz/ {
        split($1, name, /[(,)]/)
        order = name[2]; circles = name[3]; rows++
        for (at = 1; at < NF; at++) {
          if ($(at + 1) == "in") $at = expected_distance(exact[at] / 1e10, $at)
        }
      }

      { $1 = $1; print }

      END { exit rows <= 734 }
    ' "$(dirname "$0")/reference/zeros.txt" plain > expected
    awk '{ $1 = $1; print }' marked | diff expected - ||
      { echo "that was --diameter ${inches}in --ruler 1/$per_inch"; exit 1; }
  done
}

compare 14 '2 4 8 16 32'
compare 6.5 '2 4 8' --known 5,1=428 --known 0,3=440 --known 1,1=180
compare 6 2
compare 3 '2 16'
compare 1.9 '2 32'
compare 0.5 '2 8'
compare 1e-308 32

# The largest head's distances are all whole inches, and nothing overflows.
report --diameter 1.79e308in | sed 's/\.00 in/ in/g' | tr -s ' ' > expected
report --diameter 1.79e308in --ruler 1/32 | tr -s ' ' | diff expected -
