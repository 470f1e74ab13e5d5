// The verdicts on an ideal head's peaks.
import server/scenarios
import /src/main { expect_report }

test "each peak gets a verdict, in the order given" with scenarios {
  opening = """
    An ideal 35.5 cm head whose lowest pitch is 110.0 Hz:

    Mode   Ratio  Frequency  Note   Damper  Or at  Pair
    (0,1)  1.000   110.0 Hz  A2 +0  center      -     -

    Peak at 399 Hz (G4 +31): AMBIGUOUS. It fits 2 overtones about equally well.
      Mode   Frequency    Peak is   Damper    Or at  Pair
      (5,1)   401.2 Hz  -10 cents  13.0 cm        -   18°
      (0,3)   395.8 Hz  +14 cents   center  14.4 cm     -

    Peak at 205 Hz (G#3 -22): NO MATCH. It fits no overtone within 50 cents.
      It's -236 cents from the nearest, (2,1) at 234.9 Hz.
      It may be a shifted overtone, or come from the shell, air or hardware.

    Peak at 385 Hz (G4 -31): likely (2,2).
      Mode   Frequency   Peak is  Damper    Or at  Pair
      (2,2)   385.0 Hz  +0 cents  6.4 cm  14.1 cm   45°
      It also fits (0,3), but less well, at -48 cents.

    """
  expect_report("-d 35.5cm -l 110 -n 1 399 205 385", opening)
}

test "a report lists 12 modes by default, and can have a likely match, rivals and no match"
    with scenarios {
  opening = """
    An ideal 14 in head whose lowest pitch is 110.0 Hz:

    Mode   Ratio  Frequency  Note      Damper    Or at   Pair
    (0,1)  1.000   110.0 Hz  A2 +0     center        -      -
    (1,1)  1.593   175.3 Hz  F3 +6    3.36 in        -    90°
    (2,1)  2.136   234.9 Hz  A#3 +14  4.16 in        -    45°
    (0,2)  2.295   252.5 Hz  B3 +39    center  4.86 in      -
    (3,1)  2.653   291.8 Hz  D4 -11   4.61 in        -    30°
    (1,2)  2.917   320.9 Hz  E4 -46   1.84 in  5.32 in    90°
    (4,1)  3.155   347.1 Hz  F4 -11   4.91 in        -  22.5°
    (2,2)  3.500   385.0 Hz  G4 -31   2.54 in  5.58 in    45°
    (0,3)  3.598   395.8 Hz  G4 +17    center  5.67 in      -
    (5,1)  3.647   401.2 Hz  G4 +40   5.12 in        -    18°
    (3,2)  4.059   446.5 Hz  A4 +25   3.01 in  5.75 in    30°
    (6,1)  4.132   454.5 Hz  A#4 -44  5.28 in        -    15°

    Peak at 176 Hz (F3 +14): likely (1,1).
      Mode   Frequency   Peak is   Damper  Or at  Pair
      (1,1)   175.3 Hz  +7 cents  3.36 in      -   90°

    Peak at 399 Hz (G4 +31): AMBIGUOUS. It fits 2 overtones about equally well.
      Mode   Frequency    Peak is   Damper    Or at  Pair
      (5,1)   401.2 Hz  -10 cents  5.12 in        -   18°
      (0,3)   395.8 Hz  +14 cents   center  5.67 in     -

    Peak at 205 Hz (G#3 -22): NO MATCH. It fits no overtone within 50 cents.
      It's -236 cents from the nearest, (2,1) at 234.9 Hz.
      It may be a shifted overtone, or come from the shell, air or hardware.

    """
  expect_report("--diameter 14in --lowest 110 176 399 205", opening)
}

test "a peak can be below the lowest pitch, or among the crowded overtones" with scenarios {
  opening = """
    An ideal 35.5 cm head whose lowest pitch is 110.0 Hz:

    Mode   Ratio  Frequency  Note   Damper  Or at  Pair
    (0,1)  1.000   110.0 Hz  A2 +0  center      -     -

    Peak at 90 Hz (F#2 -47): NO MATCH. It fits no overtone within 50 cents.
      It's -347 cents from the nearest, (0,1) at 110.0 Hz.
      It's below the lowest pitch that you gave, so check that pitch.

    Peak at 385 Hz (G4 -31): likely (2,2).
      Mode   Frequency   Peak is  Damper    Or at  Pair
      (2,2)   385.0 Hz  +0 cents  6.4 cm  14.1 cm   45°
      It also fits (0,3), but less well, at -48 cents.

    Peak at 3301 Hz (G#7 -11): AMBIGUOUS. It's over 30 times the lowest pitch.
      Overtones are so crowded there that several fit any peak equally well.

    """
  expect_report("-d 35.5cm -l 110 -n 1 90 385 3301", opening)
}

test "three peaks with one likely match share a caution, and a repeated peak has none"
    with scenarios {
  opening = """
    An ideal 14 in head whose lowest pitch is 110.0 Hz:

    Mode   Ratio  Frequency  Note    Damper  Or at  Pair
    (0,1)  1.000   110.0 Hz  A2 +0   center      -     -
    (1,1)  1.593   175.3 Hz  F3 +6  3.36 in      -   90°

    Peak at 252 Hz (B3 +35): likely (0,2).
      Mode   Frequency   Peak is  Damper    Or at  Pair
      (0,2)   252.5 Hz  -3 cents  center  4.86 in     -

    Peak at 176 Hz (F3 +14): likely (1,1).
      Mode   Frequency   Peak is   Damper  Or at  Pair
      (1,1)   175.3 Hz  +7 cents  3.36 in      -   90°

    Peak at 176 Hz (F3 +14): likely (1,1).
      Mode   Frequency   Peak is   Damper  Or at  Pair
      (1,1)   175.3 Hz  +7 cents  3.36 in      -   90°

    Peak at 254 Hz (B3 +49): likely (0,2).
      Mode   Frequency    Peak is  Damper    Or at  Pair
      (0,2)   252.5 Hz  +10 cents  center  4.86 in     -

    Peak at 250 Hz (B3 +21): likely (0,2).
      Mode   Frequency    Peak is  Damper    Or at  Pair
      (0,2)   252.5 Hz  -17 cents  center  4.86 in     -

    CAUTION: 252 Hz and 254 Hz and 250 Hz match the same overtone, (0,2).
      That overtone has just one pitch, so at most one of them is it.

    """
  expect_report("-d 14in -l 110 -n 2 252 176 176 254 250", opening)
}
