// The table of an ideal head's overtones.
import server/scenarios { run_command }
import /src/main { expect_report, with_tool }

test "the overtones are listed with their notes and dampers" with scenarios {
  opening = """
    An ideal 14 in head whose lowest pitch is 110.0 Hz:

    Mode   Ratio  Frequency  Note      Damper    Or at  Pair
    (0,1)  1.000   110.0 Hz  A2 +0     center        -     -
    (1,1)  1.593   175.3 Hz  F3 +6    3.36 in        -   90°
    (2,1)  2.136   234.9 Hz  A#3 +14  4.16 in        -   45°
    (0,2)  2.295   252.5 Hz  B3 +39    center  4.86 in     -

    """
  expect_report("--diameter 14in --lowest 110 --count 4", opening)
}

test "a damper is given in the diameter's unit, and isn't rounded onto the rim" with scenarios {
  with_tool(() => {
    for (arguments, row) in [
      ("-d 355mm -l 110 -n 6", "(1,2) 2.917 320.9 Hz E4 -46 47 mm 135 mm 90°"),
      ("-d 4cm -l 110 -n 1 2901", "(5,18) 2901.0 Hz +0 cents 0.2 cm 1.95 cm 18°"),
      ("-d 1mm -l 110 -n 2", "(1,1) 1.593 175.3 Hz F3 +6 0.2 mm - 90°"),
    ] {
      lines = run_command(arguments).stdout.lines().map(line => line.words().list().join(" "))
      expect lines.has(row)
    }
  })
}

test "a low frequency isn't rounded to nothing, or onto its neighbors" with scenarios {
  with_tool(() => {
    for (arguments, words) in [
      ("-d 14in -l 0.04", "lowest pitch is 0.0400 Hz:"),
      ("-d 14in -l 0.11", "(0,2) 2.295 0.252 Hz"),
      ("-d 14in -l 0.11", "(1,2) 2.917 0.321 Hz"),
      ("-d 14in -l 1.1 -n 1 2.05", "(2,1) at 2.35 Hz."),
    ] {
      expect run_command(arguments).stdout.words().list().join(" ").contains(words)
    }
  })
}

test "a tiny head with a very low pitch gets more decimal places" with scenarios {
  opening = """
    An ideal 12 mm head whose lowest pitch is 1.10 Hz:

    Mode   Ratio  Frequency  Note      Damper   Or at  Pair
    (0,1)  1.000    1.10 Hz  C#-4 +27  center       -     -
    (1,1)  1.593    1.75 Hz  A-4 +34     3 mm       -   90°
    (2,1)  2.136    2.35 Hz  D-3 +41     4 mm       -   45°
    (0,2)  2.295    2.52 Hz  E-3 -34   center    4 mm     -
    (3,1)  2.653    2.92 Hz  F#-3 +17    4 mm       -   30°
    (1,2)  2.917    3.21 Hz  G#-3 -19    2 mm  4.6 mm   90°

    Peak at 2.05 Hz (C-3 +5): NO MATCH. It fits no overtone within 50 cents.
      It's -236 cents from the nearest, (2,1) at 2.35 Hz.
      It may be a shifted overtone, or come from the shell, air or hardware.

    Peak at 3.2 Hz (G#-3 -24): likely (1,2).
      Mode   Frequency   Peak is  Damper   Or at  Pair
      (1,2)    3.21 Hz  -5 cents    2 mm  4.6 mm   90°

    """
  expect_report("-d 12mm -l 1.1 -n 6 2.05 3.2", opening)
}
