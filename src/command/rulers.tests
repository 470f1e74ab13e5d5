// Dampers at a ruler's marks.
import server/scenarios { run_command }
import /src/main { expect_report, with_tool }

test "a ruler's marks are used in the table and under the peaks" with scenarios {
  opening = """
    An ideal 14 in head whose lowest pitch is 110.0 Hz:

    Mode   Ratio  Frequency  Note       Damper     Or at   Pair
    (0,1)  1.000   110.0 Hz  A2 +0      center         -      -
    (1,1)  1.593   175.3 Hz  F3 +6    3 3/8 in         -    90°
    (2,1)  2.136   234.9 Hz  A#3 +14  4 1/8 in         -    45°
    (0,2)  2.295   252.5 Hz  B3 +39     center  4 7/8 in      -
    (3,1)  2.653   291.8 Hz  D4 -11   4 5/8 in         -    30°
    (1,2)  2.917   320.9 Hz  E4 -46   1 7/8 in  5 3/8 in    90°
    (4,1)  3.155   347.1 Hz  F4 -11   4 7/8 in         -  22.5°
    (2,2)  3.500   385.0 Hz  G4 -31   2 1/2 in  5 5/8 in    45°
    (0,3)  3.598   395.8 Hz  G4 +17     center  5 5/8 in      -
    (5,1)  3.647   401.2 Hz  G4 +40   5 1/8 in         -    18°
    (3,2)  4.059   446.5 Hz  A4 +25       3 in  5 3/4 in    30°
    (6,1)  4.132   454.5 Hz  A#4 -44  5 1/4 in         -    15°

    Peak at 176 Hz (F3 +14): likely (1,1).
      Mode   Frequency   Peak is    Damper  Or at  Pair
      (1,1)   175.3 Hz  +7 cents  3 3/8 in      -   90°

    Peak at 399 Hz (G4 +31): AMBIGUOUS. It fits 2 overtones about equally well.
      Mode   Frequency    Peak is    Damper     Or at  Pair
      (5,1)   401.2 Hz  -10 cents  5 1/8 in         -   18°
      (0,3)   395.8 Hz  +14 cents    center  5 5/8 in     -

    Peak at 205 Hz (G#3 -22): NO MATCH. It fits no overtone within 50 cents.
      It's -236 cents from the nearest, (2,1) at 234.9 Hz.
      It may be a shifted overtone, or come from the shell, air or hardware.

    """
  expect_report("--diameter 14in --lowest 110 --ruler 1/8 176 399 205", opening)
}

test "the columns are as wide as their marks need" with scenarios {
  opening = """
    An ideal 14 in head whose lowest pitch is 110.0 Hz:

    Mode   Ratio  Frequency  Note         Damper       Or at   Pair
    (0,1)  1.000   110.0 Hz  A2 +0        center           -      -
    (1,1)  1.593   175.3 Hz  F3 +6      3 3/8 in           -    90°
    (2,1)  2.136   234.9 Hz  A#3 +14   4 3/16 in           -    45°
    (0,2)  2.295   252.5 Hz  B3 +39       center    4 7/8 in      -
    (3,1)  2.653   291.8 Hz  D4 -11     4 5/8 in           -    30°
    (1,2)  2.917   320.9 Hz  E4 -46   1 13/16 in   5 5/16 in    90°
    (4,1)  3.155   347.1 Hz  F4 -11     4 7/8 in           -  22.5°
    (2,2)  3.500   385.0 Hz  G4 -31    2 9/16 in   5 9/16 in    45°
    (0,3)  3.598   395.8 Hz  G4 +17       center  5 11/16 in      -
    (5,1)  3.647   401.2 Hz  G4 +40     5 1/8 in           -    18°
    (3,2)  4.059   446.5 Hz  A4 +25         3 in    5 3/4 in    30°
    (6,1)  4.132   454.5 Hz  A#4 -44   5 5/16 in           -    15°

    """
  expect_report("-d 14in -l 110 -r 1/16", opening)
}

test "a fitted head's dampers are at the marks too" with scenarios {
  opening = """
    Your 14 in head, fitted to 3 known modes:

    Mode   Ratio  Frequency  Note     Shift  Basis      Damper     Or at   Pair
    (0,1)  1.000   110.0 Hz  A2 +0       +0  known      center         -      -
    (1,1)  1.704   187.4 Hz  F#3 +22   +116  known    3 1/4 in         -    90°
    (2,1)  2.359   259.5 Hz  C4 -14    +172  between  4 1/4 in         -    45°
    (0,2)  2.552   280.7 Hz  C#4 +22   +184  between    center  4 3/4 in      -
    (3,1)  2.985   328.3 Hz  E4 -7     +204  known    4 1/2 in         -    30°
    (1,2)  3.304   363.4 Hz  F#4 -31   +215  beyond   1 3/4 in  5 1/4 in    90°
    (4,1)  3.592   395.1 Hz  G4 +14    +224  beyond       5 in         -  22.5°

    Peak at 259.3 Hz (C4 -15): likely (2,1).
      Mode   Frequency   Peak is    Damper  Or at  Pair
      (2,1)   259.5 Hz  -1 cents  4 1/4 in      -   45°

    Peak at 395.6 Hz (G4 +16): likely (4,1).
      Mode   Frequency   Peak is  Damper  Or at   Pair
      (4,1)   395.1 Hz  +2 cents    5 in      -  22.5°
      (4,1) is beyond your known modes, so its pitch is less certain.

    """
  expect_report(
    "-d 14in -l 110 -k 1,1=187.4 -k 3,1=328.3 -n 7 -r 1/4 259.3 395.6",
    opening,
    first_known: "(0,1)",
  )
}

test "the diameter stays in decimals, and a mark under an inch is only a fraction" with scenarios {
  opening = """
    An ideal 6.5 in head whose lowest pitch is 300.0 Hz:

    Mode   Ratio  Frequency  Note         Damper       Or at  Pair
    (0,1)  1.000   300.0 Hz  D4 +37       center           -     -
    (1,1)  1.593   478.0 Hz  A#4 +43   1 9/16 in           -   90°
    (2,1)  2.136   640.7 Hz  E5 -50   1 15/16 in           -   45°
    (0,2)  2.295   688.6 Hz  F5 -25       center    2 1/4 in     -
    (3,1)  2.653   795.9 Hz  G5 +26     2 1/8 in           -   30°
    (1,2)  2.917   875.2 Hz  A5 -9      27/32 in  2 15/32 in   90°

    """
  expect_report("-d 6.5in -l 300 -n 6 -r 1/32", opening)
}

test "a distance stays in decimals only if its mark is no place for a damper" with scenarios {
  set_time_limit(120s)
  with_tool(() => {
    for (arguments, name, dampers) in [
      // These marks are on the rim, past it, next to a still circle, and at a still center.
      ("-d 6in -n 60", "(1,6)", "0.28 in 2.76 in"),
      ("-d 1.9in -n 30", "(10,1)", "0.77 in -"),
      ("-d 3in -n 8", "(2,2)", "1/2 in 1.20 in"),
      ("-d 1in -n 2", "(1,1)", "0.24 in -"),
      // It has 0.2% of its swing at 1/2 in, which is far from any still circle.
      ("-d 3in -n 734", "(33,9)", "0.75 in 1.46 in"),
      // It has 24% of its swing at 1/2 in.
      ("-d 6in -n 734", "(9,10)", "0.73 in 2.89 in"),
      // These marks are well off their crests, but the modes move there.
      ("-d 3in -n 2", "(1,1)", "1/2 in -"),
      ("-d 3in -n 5", "(0,2)", "center 1 in"),
      ("-d 0.5in -n 4", "(0,2)", "center 0 in"),
    ] {
      lines = run_command("-l 110 -r 1/2 {arguments}").stdout.lines()
      row = lines.first_where(line => line.starts_with(name)) else panic("it's listed")
      words = row.words().list()
      expect words[6..words.size - 1].join(" ") == dampers
    }
  })
}

test "a mark where the mode moves under half as much isn't used" with scenarios {
  opening = """
    An ideal 6 in head whose lowest pitch is 110.0 Hz:

    Mode    Ratio  Frequency  Note       Damper     Or at   Pair
    (0,1)   1.000   110.0 Hz  A2 +0      center         -      -
    (1,1)   1.593   175.3 Hz  F3 +6    1 1/2 in         -    90°
    (2,1)   2.136   234.9 Hz  A#3 +14      2 in         -    45°
    (0,2)   2.295   252.5 Hz  B3 +39     center      2 in      -
    (3,1)   2.653   291.8 Hz  D4 -11       2 in         -    30°
    (1,2)   2.917   320.9 Hz  E4 -46       1 in  2 1/2 in    90°
    (4,1)   3.155   347.1 Hz  F4 -11       2 in         -  22.5°
    (2,2)   3.500   385.0 Hz  G4 -31       1 in  2 1/2 in    45°
    (0,3)   3.598   395.8 Hz  G4 +17     center  2 1/2 in      -
    (5,1)   3.647   401.2 Hz  G4 +40       2 in         -    18°
    (3,2)   4.059   446.5 Hz  A4 +25   1 1/2 in  2 1/2 in    30°
    (6,1)   4.132   454.5 Hz  A#4 -44  2 1/2 in         -    15°
    (1,3)   4.230   465.3 Hz  A#4 -3     1/2 in  2 1/2 in    90°
    (4,2)   4.601   506.1 Hz  B4 +42   1 1/2 in  2 1/2 in  22.5°
    (7,1)   4.610   507.1 Hz  B4 +46   2 1/2 in         -  12.9°
    (2,3)   4.832   531.5 Hz  C5 +27       1 in  2 1/2 in    45°
    (0,4)   4.903   539.4 Hz  C#5 -48    center  2 1/2 in      -
    (8,1)   5.084   559.2 Hz  C#5 +15  2 1/2 in         -  11.3°
    (5,2)   5.131   564.4 Hz  C#5 +31  1 1/2 in  2 1/2 in    18°
    (3,3)   5.412   595.3 Hz  D5 +23       1 in  2 1/2 in    30°
    (1,4)   5.540   609.4 Hz  D#5 -36    1/2 in  2 1/2 in    90°
    (9,1)   5.553   610.8 Hz  D#5 -32  2 1/2 in         -    10°
    (6,2)   5.651   621.6 Hz  D#5 -2   1 1/2 in  2 1/2 in    15°
    (4,3)   5.977   657.4 Hz  E5 -5        1 in  2 1/2 in  22.5°
    (10,1)  6.019   662.1 Hz  E5 +8    2 1/2 in         -     9°
    (2,4)   6.153   676.8 Hz  E5 +45     1/2 in  2 1/2 in    45°
    (7,2)   6.163   677.9 Hz  E5 +48   1 1/2 in  2 1/2 in  12.9°
    (0,5)   6.209   683.0 Hz  F5 -39     center  2 1/2 in      -
    (11,1)  6.483   713.1 Hz  F5 +36   2 1/2 in         -   8.2°
    (5,3)   6.529   718.1 Hz  F5 +48       1 in  2 1/2 in    18°
    (8,2)   6.669   733.6 Hz  F#5 -15      2 in  2 1/2 in  11.3°
    (3,4)   6.746   742.1 Hz  F#5 +5       1 in   2.70 in    30°
    (1,5)   6.849   753.4 Hz  F#5 +31    1/2 in   2.71 in    90°
    (12,1)  6.944   763.8 Hz  G5 -45   2 1/2 in         -   7.5°
    (6,3)   7.071   777.8 Hz  G5 -14   1 1/2 in  2 1/2 in    15°
    (9,2)   7.169   788.6 Hz  G5 +10       2 in  2 1/2 in    10°
    (4,4)   7.325   805.8 Hz  G5 +47       1 in   2.72 in  22.5°
    (13,1)  7.402   814.3 Hz  G#5 -34  2 1/2 in         -   6.9°
    (2,5)   7.468   821.5 Hz  G#5 -19    1/2 in   2.73 in    45°
    (0,6)   7.515   826.6 Hz  G#5 -8     center   2.73 in      -
    (7,3)   7.605   836.5 Hz  G#5 +12  1 1/2 in   2.71 in  12.9°
    (10,2)  7.665   843.2 Hz  G#5 +26      2 in  2 1/2 in     9°
    (14,1)  7.859   864.5 Hz  A5 -31   2 1/2 in         -   6.4°
    (5,4)   7.893   868.2 Hz  A5 -23       1 in   2.74 in    18°
    (3,5)   8.071   887.8 Hz  A5 +15     1/2 in   2.75 in    30°
    (8,3)   8.131   894.5 Hz  A5 +28   1 1/2 in   2.73 in  11.3°
    (1,6)   8.157   897.3 Hz  A5 +34    0.28 in   2.76 in    90°

    """
  expect_report("-d 6in -l 110 -r 1/2 -n 47", opening)
}
