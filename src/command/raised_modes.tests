// The lines about (0,n) modes that a closed shell may have raised.
import server/scenarios
import /src/main { expect_report }

test "a likely match names a (0,n) mode that a closed shell may have raised" with scenarios {
  opening = """
    Your 26 in head, fitted to 3 known modes:

    Mode   Ratio  Frequency  Note     Shift  Basis     Damper    Or at  Pair
    (0,1)  0.628    94.1 Hz  F#2 +30     +0  beyond    center        -     -
    (1,1)  1.000   150.0 Hz  D3 +37      +0  known    6.25 in        -   90°
    (2,1)  1.513   227.0 Hz  A#3 -46   +210  known    7.73 in        -   45°
    (0,2)  1.660   248.9 Hz  B3 +14    +245  between   center  9.02 in     -

    Peak at 441 Hz (A4 +4): likely (5,1).
      Mode   Frequency    Peak is   Damper  Or at  Pair
      (5,1)   434.4 Hz  +26 cents  9.51 in      -   18°
      (5,1) is beyond your known modes, so its pitch is less certain.
      On a closed shell it may be (0,3), raised 53 cents by trapped air.

    Peak at 438 Hz (A4 -8): likely (5,1).
      Mode   Frequency    Peak is   Damper  Or at  Pair
      (5,1)   434.4 Hz  +14 cents  9.51 in      -   18°
      It also fits (0,3), but less well, at +41 cents.
      (5,1) is beyond your known modes, so its pitch is less certain.
      On a closed shell it may be (0,3), raised 41 cents by trapped air.

    Peak at 252 Hz (B3 +35): likely (0,2).
      Mode   Frequency    Peak is  Damper    Or at  Pair
      (0,2)   248.9 Hz  +21 cents  center  9.02 in     -

    Peak at 434 Hz (A4 -24): AMBIGUOUS. It fits 2 overtones about equally well.
      Mode   Frequency    Peak is   Damper     Or at  Pair
      (5,1)   434.4 Hz   -2 cents  9.51 in         -   18°
      (0,3)   427.7 Hz  +25 cents   center  10.54 in     -

    Peak at 448 Hz (A4 +31): NO MATCH. It fits no overtone within 50 cents.
      It's +53 cents from the nearest, (5,1) at 434.4 Hz.
      It may be a shifted overtone, or come from the shell, air or hardware.

    CAUTION: 441 Hz and 438 Hz match the same overtone, (5,1).
      Uneven tension can split it in two. If the head is even, only one is it.

    """
  expect_report(
    "-d 26in -k 1,1=150 -k 2,1=227 -k 3,1=298 -n 4 441 438 252 434 448",
    opening,
    first_known: "(1,1)",
  )
}

test "a closed shell may raise a mode by 100 cents, and no more" with scenarios {
  opening = """
    Your 65 cm head, fitted to 4 known modes:

    Mode   Ratio  Frequency  Note     Shift  Basis     Damper    Or at  Pair
    (0,1)  0.628    94.1 Hz  F#2 +30     +0  beyond    center        -     -
    (1,1)  1.000   150.0 Hz  D3 +37      +0  known    15.6 cm        -   90°
    (2,1)  1.320   198.0 Hz  G3 +18     -26  known    19.3 cm        -   45°
    (0,2)  1.370   205.5 Hz  G#3 -18    -87  between   center  22.6 cm     -
    (3,1)  1.483   222.4 Hz  A3 +19    -201  known    21.4 cm        -   30°

    CAUTION: your (3,1) has a shift of -201 cents, which is unusual.
      Check the names of all your known modes before you trust this fit.

    Peak at 217.78 Hz (A3 -18): likely (3,1).
      Mode   Frequency    Peak is   Damper  Or at  Pair
      (3,1)   222.4 Hz  -36 cents  21.4 cm      -   30°
      On a closed shell it may be (0,2), raised 100 cents by trapped air.

    Peak at 217.84 Hz (A3 -17): likely (3,1).
      Mode   Frequency    Peak is   Damper  Or at  Pair
      (3,1)   222.4 Hz  -36 cents  21.4 cm      -   30°

    CAUTION: 217.78 Hz and 217.84 Hz match the same overtone, (3,1).
      Uneven tension can split it in two. If the head is even, only one is it.

    """
  expect_report(
    "-d 65cm -k 1,1=150 -k 2,1=198 -k 3,1=222.39 -k 5,1=330 -n 5 217.78 217.84",
    opening,
    first_known: "(1,1)",
  )
}

test "once a (0,n) mode is known, none is said to be raised by a closed shell" with scenarios {
  opening = """
    Your 26 in head, fitted to 4 known modes:

    Mode   Ratio  Frequency  Note     Shift  Basis    Damper    Or at  Pair
    (0,1)  0.628    94.1 Hz  F#2 +30     +0  beyond   center        -     -
    (1,1)  1.000   150.0 Hz  D3 +37      +0  known   6.25 in        -   90°
    (2,1)  1.513   227.0 Hz  A#3 -46   +210  known   7.73 in        -   45°
    (0,2)  1.660   249.0 Hz  B3 +14    +245  known    center  9.02 in     -

    Peak at 441 Hz (A4 +4): likely (5,1).
      Mode   Frequency    Peak is   Damper  Or at  Pair
      (5,1)   434.4 Hz  +26 cents  9.51 in      -   18°
      (5,1) is beyond your known modes, so its pitch is less certain.

    """
  expect_report(
    "-d 26in -k 1,1=150 -k 2,1=227 -k 0,2=249 -k 3,1=298 -n 4 441",
    opening,
    first_known: "(1,1)",
  )
}

test "two raised modes go in fitted order, after the lesser fits" with scenarios {
  opening = """
    Your 14 in head, fitted to 4 known modes:

    Mode   Ratio  Frequency  Note     Shift  Basis    Damper  Or at  Pair
    (0,1)  0.468   140.5 Hz  C#3 +23     +0  beyond   center      -     -
    (1,1)  0.746   223.8 Hz  A3 +30      +0  beyond  3.36 in      -   90°

    CAUTION: your (5,1) has a shift of -962 cents, which is unusual.
      Check the names of all your known modes before you trust this fit.

    Peak at 308 Hz (D#4 -17): likely (3,2).
      Mode   Frequency   Peak is   Damper    Or at  Pair
      (3,2)   308.0 Hz  +0 cents  3.01 in  5.75 in   30°
      It also fits (0,2), but less well, at +49 cents.
      It also fits (2,1), but less well, at +46 cents.
      It also fits (6,1), but less well, at -34 cents.
      On a closed shell it may be (0,3), raised 79 cents by trapped air.
      On a closed shell it may be (0,2), raised 49 cents by trapped air.

    """
  expect_report(
    "-d 14in -k 2,1=300 -k 5,1=294 -k 3,2=308 -k 3,3=420 -n 2 308",
    opening,
    first_known: "(2,1)",
  )
}
