// The verdicts on an ideal head's peaks.
import server/scenarios
import /src/main { expect_report }

test "each peak gets a verdict, in the order given" with scenarios {
  opening = """
    An ideal 35.5 cm head whose lowest pitch is 110.0 Hz:

    Mode   Ratio  Frequency  Note   Damper  Or at  Pair
    (0,1)  1.000   110.0 Hz  A2 +0  center      -     -

    Peak at 399 Hz (G4 +31): AMBIGUOUS. It fits 2 overtones about equally well.
      Mode   Frequency    Peak is   Damper    Or at  Pair
      (5,1)   401.2 Hz  -10 cents  13.0 cm        -   18°
      (0,3)   395.8 Hz  +14 cents   center  14.4 cm     -

    Peak at 205 Hz (G#3 -22): NO MATCH. It fits no overtone within 50 cents.
      It's -236 cents from the nearest, (2,1) at 234.9 Hz.
      It may be a shifted overtone, or come from the shell, air or hardware.

    Peak at 385 Hz (G4 -31): likely (2,2).
      Mode   Frequency   Peak is  Damper    Or at  Pair
      (2,2)   385.0 Hz  +0 cents  6.4 cm  14.1 cm   45°
      It also fits (0,3), but less well, at -48 cents.

    """
  expect_report("-d 35.5cm -l 110 -n 1 399 205 385", opening)
}
