#!/bin/sh
# Compares the whole printed list with one that's worked out from mpmath's zeros. The claims share
# the code that names a mode and works out its pitch, so this is what would catch a slip there.
set -eu
export LC_ALL=C

for lowest in 8.3 110 261.63; do
  awk '{ for (n = 1; n < NF; n++) print $n, NR - 1, n }' "$(dirname "$0")/reference/zeros.txt" |
    sort -n |
    awk -v lowest="$lowest" '
      BEGIN { split("C C# D D# E F F# G G# A A# B", names) }
      NR == 1 { first = $1 }
      {
        hertz = lowest * $1 / first
        cents = int(6900 + 1200 * log(hertz / 440) / log(2) + 0.5)
        key = int((cents + 50) / 100)  # as MIDI numbers them
        note = names[key % 12 + 1] (int(key / 12) - 1)
        shown = sprintf(hertz < 10 ? "%.2f" : "%.1f", hertz)
        printf "(%d,%d) %.3f %s %s %+d\n", $2, $3, $1 / first, shown, note, cents - 100 * key
      }
    ' > expected

  "$PROGRAM" --diameter 14in --lowest "$lowest" --count 734 > out
  awk '/^\([0-9]+,[0-9]+\) .* Hz/ { print $1, $2, $3, $5, $6 }' out > listed
  test "$(wc -l < expected)" -eq 734
  diff expected listed
done
