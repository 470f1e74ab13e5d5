// Reports that are fitted to known modes.
import server/scenarios
import /src/main { expect_report }

test "any known mode gives the fitted table, even if it's only (0,1)" with scenarios {
  opening = """
    Your 14 in head, fitted to 1 known mode:

    Mode   Ratio  Frequency  Note   Shift  Basis    Damper  Or at  Pair
    (0,1)  1.000   110.0 Hz  A2 +0     +0  known    center      -     -
    (1,1)  1.593   175.3 Hz  F3 +6     +0  beyond  3.36 in      -   90°

    """
  expect_report("-d 14in -k 0,1=110 -n 2", opening, first_known: "(0,1)")
}

test "peaks are judged against the fitted pitches" with scenarios {
  opening = """
    Your 14 in head, fitted to 3 known modes:

    Mode   Ratio  Frequency  Note     Shift  Basis     Damper    Or at   Pair
    (0,1)  1.000   110.0 Hz  A2 +0       +0  known     center        -      -
    (1,1)  1.704   187.4 Hz  F#3 +22   +116  known    3.36 in        -    90°
    (2,1)  2.359   259.5 Hz  C4 -14    +172  between  4.16 in        -    45°
    (0,2)  2.552   280.7 Hz  C#4 +22   +184  between   center  4.86 in      -
    (3,1)  2.985   328.3 Hz  E4 -7     +204  known    4.61 in        -    30°
    (1,2)  3.304   363.4 Hz  F#4 -31   +215  beyond   1.84 in  5.32 in    90°
    (4,1)  3.592   395.1 Hz  G4 +14    +224  beyond   4.91 in        -  22.5°
    (2,2)  4.008   440.9 Hz  A4 +4     +235  beyond   2.54 in  5.58 in    45°
    (0,3)  4.127   454.0 Hz  A#4 -46   +237  beyond    center  5.67 in      -
    (5,1)  4.186   460.5 Hz  A#4 -21   +239  beyond   5.12 in        -    18°
    (3,2)  4.684   515.2 Hz  C5 -27    +248  beyond   3.01 in  5.75 in    30°
    (6,1)  4.772   524.9 Hz  C5 +5     +249  beyond   5.28 in        -    15°

    Peak at 259.3 Hz (C4 -15): likely (2,1).
      Mode   Frequency   Peak is   Damper  Or at  Pair
      (2,1)   259.5 Hz  -1 cents  4.16 in      -   45°

    Peak at 395.6 Hz (G4 +16): likely (4,1).
      Mode   Frequency   Peak is   Damper  Or at   Pair
      (4,1)   395.1 Hz  +2 cents  4.91 in      -  22.5°
      (4,1) is beyond your known modes, so its pitch is less certain.

    Peak at 457 Hz (A#4 -34): AMBIGUOUS. It fits 2 overtones about equally well.
      Mode   Frequency    Peak is   Damper    Or at  Pair
      (0,3)   454.0 Hz  +11 cents   center  5.67 in     -
      (5,1)   460.5 Hz  -13 cents  5.12 in        -   18°

    Peak at 444 Hz (A4 +16): likely (2,2).
      Mode   Frequency    Peak is   Damper    Or at  Pair
      (2,2)   440.9 Hz  +12 cents  2.54 in  5.58 in   45°
      It also fits (0,3), but less well, at -39 cents.
      (2,2) is beyond your known modes, so its pitch is less certain.

    Peak at 176 Hz (F3 +14): NO MATCH. It fits no overtone within 50 cents.
      It's -109 cents from the nearest, (1,1) at 187.4 Hz.
      It may be a shifted overtone, or come from the shell, air or hardware.

    Peak at 100 Hz (G2 +35): NO MATCH. It fits no overtone within 50 cents.
      It's -165 cents from the nearest, (0,1) at 110.0 Hz.
      It's below the lowest pitch that you gave, so check that pitch.

    """
  expect_report(
    "--diameter 14in --lowest 110 --known 3,1=328.3 --known 1,1=187.4 259.3 395.6 457 444 176 100",
    opening,
    first_known: "(0,1)",
  )
}

test "one known mode can stand in for the lowest pitch" with scenarios {
  opening = """
    Your 26 in head, fitted to 1 known mode:

    Mode   Ratio  Frequency  Note     Shift  Basis    Damper  Or at  Pair
    (0,1)  0.628    94.1 Hz  F#2 +30     +0  beyond   center      -     -
    (1,1)  1.000   150.0 Hz  D3 +37      +0  known   6.25 in      -   90°
    (2,1)  1.340   201.0 Hz  G3 +44      +0  beyond  7.73 in      -   45°

    Peak at 150 Hz (D3 +37): likely (1,1).
      Mode   Frequency   Peak is   Damper  Or at  Pair
      (1,1)   150.0 Hz  +0 cents  6.25 in      -   90°

    Peak at 152 Hz (D#3 -40): likely (1,1).
      Mode   Frequency    Peak is   Damper  Or at  Pair
      (1,1)   150.0 Hz  +23 cents  6.25 in      -   90°

    Peak at 80 Hz (D#2 +49): NO MATCH. It fits no overtone within 50 cents.
      It's -282 cents from the nearest, (0,1) at 94.1 Hz.
      It may be a shifted overtone, or come from the shell, air or hardware.

    Peak at 2825 Hz (F7 +19): AMBIGUOUS. It's over 2824.3 Hz.
      Overtones are so crowded there that several fit any peak equally well.

    CAUTION: 150 Hz and 152 Hz match the same overtone, (1,1).
      Uneven tension can split it in two. If the head is even, only one is it.

    """
  expect_report("-d 26in -k 1,1=150 -n 3 150 152 80 2825", opening, first_known: "(1,1)")
}

test "a kettledrum's higher modes follow the line through its known ones" with scenarios {
  opening = """
    Your 65 cm head, fitted to 3 known modes:

    Mode   Ratio  Frequency  Note     Shift  Basis     Damper    Or at   Pair
    (0,1)  0.628    94.1 Hz  F#2 +30     +0  beyond    center        -      -
    (1,1)  1.000   150.0 Hz  D3 +37      +0  known    15.6 cm        -    90°
    (2,1)  1.513   227.0 Hz  A#3 -46   +210  known    19.3 cm        -    45°
    (0,2)  1.660   248.9 Hz  B3 +14    +245  between   center  22.6 cm      -
    (3,1)  1.987   298.0 Hz  D4 +25    +306  known    21.4 cm        -    30°
    (1,2)  2.228   334.3 Hz  E4 +24    +340  beyond    8.5 cm  24.7 cm    90°
    (4,1)  2.446   366.9 Hz  F#4 -14   +366  beyond   22.8 cm        -  22.5°

    Peak at 366 Hz (F#4 -19): likely (4,1).
      Mode   Frequency   Peak is   Damper  Or at   Pair
      (4,1)   366.9 Hz  -4 cents  22.8 cm      -  22.5°
      (4,1) is beyond your known modes, so its pitch is less certain.

    Peak at 434 Hz (A4 -24): AMBIGUOUS. It fits 2 overtones about equally well.
      Mode   Frequency    Peak is   Damper    Or at  Pair
      (5,1)   434.4 Hz   -2 cents  23.8 cm        -   18°
      (0,3)   427.7 Hz  +25 cents   center  26.3 cm     -

    """
  expect_report(
    "-d 65cm -k 1,1=150 -k 2,1=227 -k 3,1=298 -n 7 366 434",
    opening,
    first_known: "(1,1)",
  )
}

test "fitted modes can swap places, and crowding follows the fit" with scenarios {
  opening = """
    Your 355 mm head, fitted to 4 known modes:

    Mode   Ratio  Frequency  Note     Shift  Basis    Damper   Or at   Pair
    (0,1)  1.000   110.0 Hz  A2 +0       +0  known    center       -      -
    (1,1)  1.636   180.0 Hz  F#3 -47    +46  known     85 mm       -    90°
    (2,1)  2.276   250.3 Hz  B3 +23    +110  between  106 mm       -    45°
    (0,2)  2.464   271.0 Hz  C#4 -39   +123  between  center  123 mm      -
    (3,1)  2.886   317.4 Hz  D#4 +35   +145  between  117 mm       -    30°
    (1,2)  3.197   351.7 Hz  F4 +12    +159  between   47 mm  135 mm    90°
    (4,1)  3.478   382.6 Hz  G4 -42    +168  between  124 mm       -  22.5°
    (2,2)  3.884   427.2 Hz  G#4 +49   +180  between   64 mm  141 mm    45°
    (5,1)  3.891   428.0 Hz  A4 -48    +112  known    130 mm       -    18°

    Peak at 440 Hz (A4 +0): likely (0,3).
      Mode   Frequency   Peak is  Damper   Or at  Pair
      (0,3)   440.0 Hz  +0 cents  center  144 mm     -
      It also fits (5,1), but less well, at +48 cents.

    Peak at 428 Hz (A4 -48): AMBIGUOUS. It fits 2 overtones about equally well.
      Mode   Frequency   Peak is  Damper   Or at  Pair
      (5,1)   428.0 Hz  +0 cents  130 mm       -   18°
      (2,2)   427.2 Hz  +3 cents   64 mm  141 mm   45°

    Peak at 3700 Hz (A#7 -14): AMBIGUOUS. It's over 3609.6 Hz.
      Overtones are so crowded there that several fit any peak equally well.

    """
  expect_report(
    "-d 355mm -k 5,1=428 -k 0,1=110 -k 0,3=440 -k 1,1=180 -n 9 440 428 3700",
    opening,
    first_known: "(0,1)",
  )
}

test "modes with equal pitches go in ideal order, and neither is likely" with scenarios {
  opening = """
    Your 14 in head, fitted to 2 known modes:

    Mode   Ratio  Frequency  Note    Shift  Basis    Damper    Or at  Pair
    (0,1)  0.468   121.7 Hz  B2 -24     +0  beyond   center        -     -
    (1,1)  0.746   194.0 Hz  G3 -18     +0  beyond  3.36 in        -   90°
    (2,1)  1.000   260.0 Hz  C4 -11     +0  known   4.16 in        -   45°
    (0,2)  1.000   260.0 Hz  C4 -11   -125  known    center  4.86 in     -
    (3,1)  1.156   300.5 Hz  D4 +40   -125  beyond  4.61 in        -   30°

    Peak at 260 Hz (C4 -11): AMBIGUOUS. It fits 2 overtones about equally well.
      Mode   Frequency   Peak is   Damper    Or at  Pair
      (2,1)   260.0 Hz  +0 cents  4.16 in        -   45°
      (0,2)   260.0 Hz  +0 cents   center  4.86 in     -

    """
  expect_report("-d 14in -k 0,2=260 -k 2,1=260 -n 5 260", opening, first_known: "(2,1)")
}

test "only a peak below every mode puts a known (0,1) in doubt" with scenarios {
  opening = """
    Your 14 in head, fitted to 3 known modes:

    Mode   Ratio  Frequency  Note     Shift  Basis   Damper  Or at  Pair
    (1,1)  0.864    95.0 Hz  F#2 +46  -1060  known  3.36 in      -   90°
    (0,1)  1.000   110.0 Hz  A2 +0       +0  known   center      -     -
    (2,1)  1.455   160.0 Hz  D#3 +49   -665  known  4.16 in      -   45°

    CAUTION: your (1,1) has a shift of -1060 cents, which is unusual.
      Check the names of all your known modes before you trust this fit.
      On a closed shell, leave out --lowest and every other (0,n) mode.

    Peak at 90 Hz (F#2 -47): NO MATCH. It fits no overtone within 50 cents.
      It's -94 cents from the nearest, (1,1) at 95.0 Hz.
      It's below the lowest pitch that you gave, so check that pitch.

    Peak at 103 Hz (G#2 -14): NO MATCH. It fits no overtone within 50 cents.
      It's -114 cents from the nearest, (0,1) at 110.0 Hz.
      It may be a shifted overtone, or come from the shell, air or hardware.

    """
  expect_report("-d 14in -l 110 -k 1,1=95 -k 2,1=160 -n 3 90 103", opening, first_known: "(0,1)")
}
