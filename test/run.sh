#!/bin/sh
# Tests the output and exit codes of the built program, $PROGRAM. It runs in an empty folder.
set -eu
export LC_ALL=C

# Runs a command, saves what it prints in the files out and err, and checks its exit code.
expect_exit() {
  expected_code=$1
  shift
  code=0
  "$@" > out 2> err || code=$?
  if [ "$code" != "$expected_code" ]; then
    echo "$*: expected exit code $expected_code, but got $code: $(cat err)"
    exit 1
  fi
}

expect_text() {
  grep -qF -- "$2" "$1" || { echo "expected '$2' in $1, but got: $(cat "$1")"; exit 1; }
}

expect_exit 0 "$PROGRAM" --diameter 14in --lowest 110 176 399 205
expect_text out 'Peak at 176 Hz (F3 +14): likely (1,1).'
expect_text out 'Peak at 399 Hz (G4 +31): AMBIGUOUS.'
expect_text out 'Peak at 205 Hz (G#3 -22): NO MATCH.'

# A peak every 10 Hz, across all that anyone can hear.
expect_exit 0 "$PROGRAM" --diameter 14in --lowest 110 $(seq 20 10 20000)
test "$(grep -c '^Peak at' out)" = 1999

expect_exit 0 "$PROGRAM" --diameter 1e308mm --lowest 1e300 1e-300 1e300
expect_exit 0 "$PROGRAM" --diameter 1e-308mm --lowest 1e-300 1e-300 1e300

expect_exit 0 "$PROGRAM" --diameter 14in --lowest 110 --count 734
test "$(grep -c '^([0-9]*,[0-9]*) .* Hz' out)" = 734

# All 20 modes that can be known, each a little sharper than the last, with every row and peak.
known=$(
  awk '{ for (n = 1; n < NF; n++) if ($n < 13.1) print "-k", NR - 1 "," n "=" 40 * $n ^ 1.1 }' \
    "$(dirname "$0")/reference/zeros.txt"
)
expect_exit 0 "$PROGRAM" --diameter 14in $known --count 734 $(seq 20 10 20000)
expect_text out 'fitted to 20 known modes'
test "$(grep -c '^Peak at' out)" = 1999
test "$(grep '^([0-9]*,[0-9]*) .* Hz' out | cut -d ' ' -f 1 | sort -u | wc -l)" -eq 734

expect_exit 0 "$PROGRAM" --diameter 14in --lowest 5e299 --known 1,1=1e300 -n 734 1e-300 1e300
expect_exit 0 "$PROGRAM" --diameter 14in --known 3,3=1e-300 1e-300 1e300

expect_exit 2 "$PROGRAM" --diameter 14 --lowest 110
expect_text err 'with its unit'

expect_exit 3 sh -c '"$PROGRAM" --diameter 14in --lowest 110 > /dev/full'
expect_text err 'the output is incomplete'

expect_exit 0 "$PROGRAM" --help
expect_text out usage
expect_text out '-r, --ruler MARK'
