// These tests run the real main, with the real C library, on a simulated machine.
import random
import system { FakeEnv, FakeLog, FakeStdout }
import server/scenarios { CommandResult, run_command }
import ./bessel { Libm }
import ./fakes { Cached, Confused, Shifted, Stuck, StuckLater }
import ./model
import ./samples

fn with_tool(scene: fn()) { scenarios.run(main, autostart: false, scene) }

const peaks_closing = """
  A peak fits an overtone if it's within 50 cents, and is ambiguous if a
  second overtone is no more than 25 cents further away. Even a likely match
  is a guess, so test it with tape or a fingertip before you cut or glue.

  """

const closing = """
  Mode (2,1) has 2 still lines across the head and 1 still circle, counting
  the rim. A note's + or - is in cents, and 100 cents make a semitone.

  "Damper" is the distance from the center at which the mode moves most.
  "Or at" is a weaker spot nearer the rim, which spares more of the lowest
  pitch. A mode with still lines can turn to dodge one damper. If the ring
  stays, add a second at the same distance, "Pair" degrees around the head.

  A real drum is not ideal. The air that the head has to move lowers its
  pitches, the low ones most. Air trapped in the shell raises the (0,n) modes,
  and the shell and a second head add peaks of their own. These shifts can be
  over a semitone. The lowest pitch has to be the thud of a hit at the center:
  on a kettledrum, the note that you hear is (1,1), well above it.

  """

fn fitted_closing(first_known: Str) -> Text {
  """
    "Ratio" is to {first_known}. "Shift" is in cents from an ideal head with that {first_known}.
    A pitch "between" your known modes is surer than one "beyond" them, but a
    misnamed mode spoils both.

    """
}

// The opening, and then the paragraphs that close a report. A fitted one names its first known
// mode.
fn whole_report(opening: Str, first_known: Str? = none) -> Text {
  var paragraphs: List<Text> = [opening]
  if opening.contains("\nPeak at ") { paragraphs.push(peaks_closing) }
  paragraphs.push(closing)
  if first_known is some(name) { paragraphs.push(fitted_closing(name)) }
  paragraphs.join("\n")
}

fn expect_report(arguments: Str, opening: Str, first_known: Str? = none) {
  with_tool(() => {
    expect run_command(arguments) == CommandResult { stdout: whole_report(opening, first_known) }
  })
}

test "the overtones are listed with their notes and dampers" with scenarios {
  opening = """
    An ideal 14 in head whose lowest pitch is 110.0 Hz:

    Mode   Ratio  Frequency  Note      Damper    Or at  Pair
    (0,1)  1.000   110.0 Hz  A2 +0     center        -     -
    (1,1)  1.593   175.3 Hz  F3 +6    3.36 in        -   90°
    (2,1)  2.136   234.9 Hz  A#3 +14  4.16 in        -   45°
    (0,2)  2.295   252.5 Hz  B3 +39    center  4.86 in     -

    """
  expect_report("--diameter 14in --lowest 110 --count 4", opening)
}

test "each peak gets a verdict, in the order given" with scenarios {
  opening = """
    An ideal 35.5 cm head whose lowest pitch is 110.0 Hz:

    Mode   Ratio  Frequency  Note   Damper  Or at  Pair
    (0,1)  1.000   110.0 Hz  A2 +0  center      -     -

    Peak at 399 Hz (G4 +31): AMBIGUOUS. It fits 2 overtones about equally well.
      Mode   Frequency    Peak is   Damper    Or at  Pair
      (5,1)   401.2 Hz  -10 cents  13.0 cm        -   18°
      (0,3)   395.8 Hz  +14 cents   center  14.4 cm     -

    Peak at 205 Hz (G#3 -22): NO MATCH. It fits no overtone within 50 cents.
      It's -236 cents from the nearest, (2,1) at 234.9 Hz.
      It may be a shifted overtone, or come from the shell, air or hardware.

    Peak at 385 Hz (G4 -31): likely (2,2).
      Mode   Frequency   Peak is  Damper    Or at  Pair
      (2,2)   385.0 Hz  +0 cents  6.4 cm  14.1 cm   45°
      It also fits (0,3), but less well, at -48 cents.

    """
  expect_report("-d 35.5cm -l 110 -n 1 399 205 385", opening)
}

test "a damper is given in the diameter's unit, and isn't rounded onto the rim" with scenarios {
  with_tool(() => {
    for (arguments, row) in [
      ("-d 355mm -l 110 -n 6", "(1,2) 2.917 320.9 Hz E4 -46 47 mm 135 mm 90°"),
      ("-d 4cm -l 110 -n 1 2901", "(5,18) 2901.0 Hz +0 cents 0.2 cm 1.95 cm 18°"),
      ("-d 1mm -l 110 -n 2", "(1,1) 1.593 175.3 Hz F3 +6 0.2 mm - 90°"),
    ] {
      lines = run_command(arguments).stdout.lines().map(line => line.words().list().join(" "))
      expect lines.has(row)
    }
  })
}

test "a low frequency isn't rounded to nothing, or onto its neighbors" with scenarios {
  with_tool(() => {
    for (arguments, words) in [
      ("-d 14in -l 0.04", "lowest pitch is 0.0400 Hz:"),
      ("-d 14in -l 0.11", "(0,2) 2.295 0.252 Hz"),
      ("-d 14in -l 0.11", "(1,2) 2.917 0.321 Hz"),
      ("-d 14in -l 1.1 -n 1 2.05", "(2,1) at 2.35 Hz."),
    ] {
      expect run_command(arguments).stdout.words().list().join(" ").contains(words)
    }
  })
}

test "a measurement that makes no sense is refused" with scenarios {
  with_tool(() => {
    for (arguments, complaint) in [
      ("-d 14 -l 110", "with its unit"),
      ("-d 0cm -l 110", "above 0"),
      ("-d 5e-324cm -l 110", "at least"),
      ("-d 14in -l 0", "above 0"),
      ("-d 14in -l -110", "above 0"),
      ("-d 14in -l 1e308", "at most"),
      ("-d 14in -l nan", "--lowest"),
      ("-d 14in -l 5e-324", "at least"),
      ("-d 14in -l 110 176 0", "PEAK"),
      ("-d 14in -l 110 F3", "PEAK"),
      ("-d 14in", "--lowest"),
      ("-d 14in -l 110 -n 735", "five octaves"),
    ] {
      result = run_command(arguments)
      expect result.exit_code == 2 and result.stdout == "" and result.stderr.contains(complaint)
    }
  })
}

test "any known mode gives the fitted table, even if it's only (0,1)" with scenarios {
  opening = """
    Your 14 in head, fitted to 1 known mode:

    Mode   Ratio  Frequency  Note   Shift  Basis    Damper  Or at  Pair
    (0,1)  1.000   110.0 Hz  A2 +0     +0  known    center      -     -
    (1,1)  1.593   175.3 Hz  F3 +6     +0  beyond  3.36 in      -   90°

    """
  expect_report("-d 14in -k 0,1=110 -n 2", opening, first_known: "(0,1)")
}

test "peaks are judged against the fitted pitches" with scenarios {
  opening = """
    Your 14 in head, fitted to 3 known modes:

    Mode   Ratio  Frequency  Note     Shift  Basis     Damper    Or at   Pair
    (0,1)  1.000   110.0 Hz  A2 +0       +0  known     center        -      -
    (1,1)  1.704   187.4 Hz  F#3 +22   +116  known    3.36 in        -    90°
    (2,1)  2.359   259.5 Hz  C4 -14    +172  between  4.16 in        -    45°
    (0,2)  2.552   280.7 Hz  C#4 +22   +184  between   center  4.86 in      -
    (3,1)  2.985   328.3 Hz  E4 -7     +204  known    4.61 in        -    30°
    (1,2)  3.304   363.4 Hz  F#4 -31   +215  beyond   1.84 in  5.32 in    90°
    (4,1)  3.592   395.1 Hz  G4 +14    +224  beyond   4.91 in        -  22.5°
    (2,2)  4.008   440.9 Hz  A4 +4     +235  beyond   2.54 in  5.58 in    45°
    (0,3)  4.127   454.0 Hz  A#4 -46   +237  beyond    center  5.67 in      -
    (5,1)  4.186   460.5 Hz  A#4 -21   +239  beyond   5.12 in        -    18°
    (3,2)  4.684   515.2 Hz  C5 -27    +248  beyond   3.01 in  5.75 in    30°
    (6,1)  4.772   524.9 Hz  C5 +5     +249  beyond   5.28 in        -    15°

    Peak at 259.3 Hz (C4 -15): likely (2,1).
      Mode   Frequency   Peak is   Damper  Or at  Pair
      (2,1)   259.5 Hz  -1 cents  4.16 in      -   45°

    Peak at 395.6 Hz (G4 +16): likely (4,1).
      Mode   Frequency   Peak is   Damper  Or at   Pair
      (4,1)   395.1 Hz  +2 cents  4.91 in      -  22.5°
      (4,1) is beyond your known modes, so its pitch is less certain.

    Peak at 457 Hz (A#4 -34): AMBIGUOUS. It fits 2 overtones about equally well.
      Mode   Frequency    Peak is   Damper    Or at  Pair
      (0,3)   454.0 Hz  +11 cents   center  5.67 in     -
      (5,1)   460.5 Hz  -13 cents  5.12 in        -   18°

    Peak at 444 Hz (A4 +16): likely (2,2).
      Mode   Frequency    Peak is   Damper    Or at  Pair
      (2,2)   440.9 Hz  +12 cents  2.54 in  5.58 in   45°
      It also fits (0,3), but less well, at -39 cents.
      (2,2) is beyond your known modes, so its pitch is less certain.

    Peak at 176 Hz (F3 +14): NO MATCH. It fits no overtone within 50 cents.
      It's -109 cents from the nearest, (1,1) at 187.4 Hz.
      It may be a shifted overtone, or come from the shell, air or hardware.

    Peak at 100 Hz (G2 +35): NO MATCH. It fits no overtone within 50 cents.
      It's -165 cents from the nearest, (0,1) at 110.0 Hz.
      It's below the lowest pitch that you gave, so check that pitch.

    """
  expect_report(
    "--diameter 14in --lowest 110 --known 3,1=328.3 --known 1,1=187.4 259.3 395.6 457 444 176 100",
    opening,
    first_known: "(0,1)",
  )
}

test "one known mode can stand in for the lowest pitch" with scenarios {
  opening = """
    Your 26 in head, fitted to 1 known mode:

    Mode   Ratio  Frequency  Note     Shift  Basis    Damper  Or at  Pair
    (0,1)  0.628    94.1 Hz  F#2 +30     +0  beyond   center      -     -
    (1,1)  1.000   150.0 Hz  D3 +37      +0  known   6.25 in      -   90°
    (2,1)  1.340   201.0 Hz  G3 +44      +0  beyond  7.73 in      -   45°

    Peak at 150 Hz (D3 +37): likely (1,1).
      Mode   Frequency   Peak is   Damper  Or at  Pair
      (1,1)   150.0 Hz  +0 cents  6.25 in      -   90°

    Peak at 152 Hz (D#3 -40): likely (1,1).
      Mode   Frequency    Peak is   Damper  Or at  Pair
      (1,1)   150.0 Hz  +23 cents  6.25 in      -   90°

    Peak at 80 Hz (D#2 +49): NO MATCH. It fits no overtone within 50 cents.
      It's -282 cents from the nearest, (0,1) at 94.1 Hz.
      It may be a shifted overtone, or come from the shell, air or hardware.

    Peak at 2825 Hz (F7 +19): AMBIGUOUS. It's over 2824.3 Hz.
      Overtones are so crowded there that several fit any peak equally well.

    CAUTION: 150 Hz and 152 Hz match the same overtone, (1,1).
      Uneven tension can split it in two. If the head is even, only one is it.

    """
  expect_report("-d 26in -k 1,1=150 -n 3 150 152 80 2825", opening, first_known: "(1,1)")
}

test "a kettledrum's higher modes follow the line through its known ones" with scenarios {
  opening = """
    Your 65 cm head, fitted to 3 known modes:

    Mode   Ratio  Frequency  Note     Shift  Basis     Damper    Or at   Pair
    (0,1)  0.628    94.1 Hz  F#2 +30     +0  beyond    center        -      -
    (1,1)  1.000   150.0 Hz  D3 +37      +0  known    15.6 cm        -    90°
    (2,1)  1.513   227.0 Hz  A#3 -46   +210  known    19.3 cm        -    45°
    (0,2)  1.660   248.9 Hz  B3 +14    +245  between   center  22.6 cm      -
    (3,1)  1.987   298.0 Hz  D4 +25    +306  known    21.4 cm        -    30°
    (1,2)  2.228   334.3 Hz  E4 +24    +340  beyond    8.5 cm  24.7 cm    90°
    (4,1)  2.446   366.9 Hz  F#4 -14   +366  beyond   22.8 cm        -  22.5°

    Peak at 366 Hz (F#4 -19): likely (4,1).
      Mode   Frequency   Peak is   Damper  Or at   Pair
      (4,1)   366.9 Hz  -4 cents  22.8 cm      -  22.5°
      (4,1) is beyond your known modes, so its pitch is less certain.

    Peak at 434 Hz (A4 -24): AMBIGUOUS. It fits 2 overtones about equally well.
      Mode   Frequency    Peak is   Damper    Or at  Pair
      (5,1)   434.4 Hz   -2 cents  23.8 cm        -   18°
      (0,3)   427.7 Hz  +25 cents   center  26.3 cm     -

    """
  expect_report(
    "-d 65cm -k 1,1=150 -k 2,1=227 -k 3,1=298 -n 7 366 434",
    opening,
    first_known: "(1,1)",
  )
}

test "fitted modes can swap places, and crowding follows the fit" with scenarios {
  opening = """
    Your 355 mm head, fitted to 4 known modes:

    Mode   Ratio  Frequency  Note     Shift  Basis    Damper   Or at   Pair
    (0,1)  1.000   110.0 Hz  A2 +0       +0  known    center       -      -
    (1,1)  1.636   180.0 Hz  F#3 -47    +46  known     85 mm       -    90°
    (2,1)  2.276   250.3 Hz  B3 +23    +110  between  106 mm       -    45°
    (0,2)  2.464   271.0 Hz  C#4 -39   +123  between  center  123 mm      -
    (3,1)  2.886   317.4 Hz  D#4 +35   +145  between  117 mm       -    30°
    (1,2)  3.197   351.7 Hz  F4 +12    +159  between   47 mm  135 mm    90°
    (4,1)  3.478   382.6 Hz  G4 -42    +168  between  124 mm       -  22.5°
    (2,2)  3.884   427.2 Hz  G#4 +49   +180  between   64 mm  141 mm    45°
    (5,1)  3.891   428.0 Hz  A4 -48    +112  known    130 mm       -    18°

    Peak at 440 Hz (A4 +0): likely (0,3).
      Mode   Frequency   Peak is  Damper   Or at  Pair
      (0,3)   440.0 Hz  +0 cents  center  144 mm     -
      It also fits (5,1), but less well, at +48 cents.

    Peak at 428 Hz (A4 -48): AMBIGUOUS. It fits 2 overtones about equally well.
      Mode   Frequency   Peak is  Damper   Or at  Pair
      (5,1)   428.0 Hz  +0 cents  130 mm       -   18°
      (2,2)   427.2 Hz  +3 cents   64 mm  141 mm   45°

    Peak at 3700 Hz (A#7 -14): AMBIGUOUS. It's over 3609.6 Hz.
      Overtones are so crowded there that several fit any peak equally well.

    """
  expect_report(
    "-d 355mm -k 5,1=428 -k 0,1=110 -k 0,3=440 -k 1,1=180 -n 9 440 428 3700",
    opening,
    first_known: "(0,1)",
  )
}

test "modes with equal pitches go in ideal order, and neither is likely" with scenarios {
  opening = """
    Your 14 in head, fitted to 2 known modes:

    Mode   Ratio  Frequency  Note    Shift  Basis    Damper    Or at  Pair
    (0,1)  0.468   121.7 Hz  B2 -24     +0  beyond   center        -     -
    (1,1)  0.746   194.0 Hz  G3 -18     +0  beyond  3.36 in        -   90°
    (2,1)  1.000   260.0 Hz  C4 -11     +0  known   4.16 in        -   45°
    (0,2)  1.000   260.0 Hz  C4 -11   -125  known    center  4.86 in     -
    (3,1)  1.156   300.5 Hz  D4 +40   -125  beyond  4.61 in        -   30°

    Peak at 260 Hz (C4 -11): AMBIGUOUS. It fits 2 overtones about equally well.
      Mode   Frequency   Peak is   Damper    Or at  Pair
      (2,1)   260.0 Hz  +0 cents  4.16 in        -   45°
      (0,2)   260.0 Hz  +0 cents   center  4.86 in     -

    """
  expect_report("-d 14in -k 0,2=260 -k 2,1=260 -n 5 260", opening, first_known: "(2,1)")
}

test "a known mode with an unusual shift brings a caution" with scenarios {
  opening = """
    Your 14 in head, fitted to 2 known modes:

    Mode   Ratio  Frequency  Note    Shift  Basis     Damper  Or at  Pair
    (0,1)  1.000   110.0 Hz  A2 +0      +0  known     center      -     -
    (1,1)  1.310   144.1 Hz  D3 -32   -339  between  3.36 in      -   90°
    (2,1)  1.594   175.3 Hz  F3 +7    -507  known    4.16 in      -   45°

    CAUTION: your (2,1) has a shift of -507 cents, which is unusual.
      Check the names of all your known modes before you trust this fit.
      On a closed shell, leave out --lowest and every other (0,n) mode.

    Peak at 234.9 Hz (A#3 +13): likely (4,1).
      Mode   Frequency   Peak is   Damper  Or at   Pair
      (4,1)   234.0 Hz  +7 cents  4.91 in      -  22.5°
      (4,1) is beyond your known modes, so its pitch is less certain.

    """
  expect_report("-d 14in -l 110 -k 2,1=175.3 -n 3 234.9", opening, first_known: "(0,1)")
}

test "shifts of -200 and +500 cents aren't unusual" with scenarios {
  opening = """
    Your 14 in head, fitted to 3 known modes:

    Mode   Ratio  Frequency  Note    Shift  Basis     Damper    Or at   Pair
    (0,1)  1.000   110.0 Hz  A2 +0      +0  known     center        -      -
    (1,1)  1.419   156.1 Hz  D#3 +6   -200  known    3.36 in        -    90°
    (2,1)  2.330   256.3 Hz  C4 -36   +151  between  4.16 in        -    45°
    (0,2)  2.599   285.8 Hz  D4 -47   +215  between   center  4.86 in      -
    (3,1)  3.199   351.9 Hz  F4 +13   +324  between  4.61 in        -    30°
    (1,2)  3.643   400.7 Hz  G4 +38   +385  between  1.84 in  5.32 in    90°
    (4,1)  4.043   444.8 Hz  A4 +19   +429  between  4.91 in        -  22.5°
    (2,2)  4.622   508.4 Hz  C5 -50   +481  between  2.54 in  5.58 in    45°
    (0,3)  4.787   526.6 Hz  C5 +11   +494  between   center  5.67 in      -
    (5,1)  4.870   535.7 Hz  C5 +41   +500  known    5.12 in        -    18°

    """
  expect_report("-d 14in -l 110 -k 1,1=156.12 -k 5,1=535.66 -n 10", opening, first_known: "(0,1)")
}

test "the caution is for the first unusual mode, even if it isn't listed" with scenarios {
  opening = """
    Your 26 in head, fitted to 3 known modes:

    Mode   Ratio  Frequency  Note     Shift  Basis   Damper  Or at  Pair
    (0,1)  0.628    94.1 Hz  F#2 +30     +0  beyond  center      -     -

    CAUTION: your (2,1) has a shift of +501 cents, which is unusual.
      Check the names of all your known modes before you trust this fit.

    """
  expect_report(
    "-d 26in -k 5,1=485.61 -k 2,1=268.52 -k 1,1=150 -n 1",
    opening,
    first_known: "(1,1)",
  )
}

test "a likely match names a (0,n) mode that a closed shell may have raised" with scenarios {
  opening = """
    Your 26 in head, fitted to 3 known modes:

    Mode   Ratio  Frequency  Note     Shift  Basis     Damper    Or at  Pair
    (0,1)  0.628    94.1 Hz  F#2 +30     +0  beyond    center        -     -
    (1,1)  1.000   150.0 Hz  D3 +37      +0  known    6.25 in        -   90°
    (2,1)  1.513   227.0 Hz  A#3 -46   +210  known    7.73 in        -   45°
    (0,2)  1.660   248.9 Hz  B3 +14    +245  between   center  9.02 in     -

    Peak at 441 Hz (A4 +4): likely (5,1).
      Mode   Frequency    Peak is   Damper  Or at  Pair
      (5,1)   434.4 Hz  +26 cents  9.51 in      -   18°
      (5,1) is beyond your known modes, so its pitch is less certain.
      On a closed shell it may be (0,3), raised 53 cents by trapped air.

    Peak at 438 Hz (A4 -8): likely (5,1).
      Mode   Frequency    Peak is   Damper  Or at  Pair
      (5,1)   434.4 Hz  +14 cents  9.51 in      -   18°
      It also fits (0,3), but less well, at +41 cents.
      (5,1) is beyond your known modes, so its pitch is less certain.
      On a closed shell it may be (0,3), raised 41 cents by trapped air.

    Peak at 252 Hz (B3 +35): likely (0,2).
      Mode   Frequency    Peak is  Damper    Or at  Pair
      (0,2)   248.9 Hz  +21 cents  center  9.02 in     -

    Peak at 434 Hz (A4 -24): AMBIGUOUS. It fits 2 overtones about equally well.
      Mode   Frequency    Peak is   Damper     Or at  Pair
      (5,1)   434.4 Hz   -2 cents  9.51 in         -   18°
      (0,3)   427.7 Hz  +25 cents   center  10.54 in     -

    Peak at 448 Hz (A4 +31): NO MATCH. It fits no overtone within 50 cents.
      It's +53 cents from the nearest, (5,1) at 434.4 Hz.
      It may be a shifted overtone, or come from the shell, air or hardware.

    CAUTION: 441 Hz and 438 Hz match the same overtone, (5,1).
      Uneven tension can split it in two. If the head is even, only one is it.

    """
  expect_report(
    "-d 26in -k 1,1=150 -k 2,1=227 -k 3,1=298 -n 4 441 438 252 434 448",
    opening,
    first_known: "(1,1)",
  )
}

test "a closed shell may raise a mode by 100 cents, and no more" with scenarios {
  opening = """
    Your 65 cm head, fitted to 4 known modes:

    Mode   Ratio  Frequency  Note     Shift  Basis     Damper    Or at  Pair
    (0,1)  0.628    94.1 Hz  F#2 +30     +0  beyond    center        -     -
    (1,1)  1.000   150.0 Hz  D3 +37      +0  known    15.6 cm        -   90°
    (2,1)  1.320   198.0 Hz  G3 +18     -26  known    19.3 cm        -   45°
    (0,2)  1.370   205.5 Hz  G#3 -18    -87  between   center  22.6 cm     -
    (3,1)  1.483   222.4 Hz  A3 +19    -201  known    21.4 cm        -   30°

    CAUTION: your (3,1) has a shift of -201 cents, which is unusual.
      Check the names of all your known modes before you trust this fit.

    Peak at 217.78 Hz (A3 -18): likely (3,1).
      Mode   Frequency    Peak is   Damper  Or at  Pair
      (3,1)   222.4 Hz  -36 cents  21.4 cm      -   30°
      On a closed shell it may be (0,2), raised 100 cents by trapped air.

    Peak at 217.84 Hz (A3 -17): likely (3,1).
      Mode   Frequency    Peak is   Damper  Or at  Pair
      (3,1)   222.4 Hz  -36 cents  21.4 cm      -   30°

    CAUTION: 217.78 Hz and 217.84 Hz match the same overtone, (3,1).
      Uneven tension can split it in two. If the head is even, only one is it.

    """
  expect_report(
    "-d 65cm -k 1,1=150 -k 2,1=198 -k 3,1=222.39 -k 5,1=330 -n 5 217.78 217.84",
    opening,
    first_known: "(1,1)",
  )
}

test "once a (0,n) mode is known, none is said to be raised by a closed shell" with scenarios {
  opening = """
    Your 26 in head, fitted to 4 known modes:

    Mode   Ratio  Frequency  Note     Shift  Basis    Damper    Or at  Pair
    (0,1)  0.628    94.1 Hz  F#2 +30     +0  beyond   center        -     -
    (1,1)  1.000   150.0 Hz  D3 +37      +0  known   6.25 in        -   90°
    (2,1)  1.513   227.0 Hz  A#3 -46   +210  known   7.73 in        -   45°
    (0,2)  1.660   249.0 Hz  B3 +14    +245  known    center  9.02 in     -

    Peak at 441 Hz (A4 +4): likely (5,1).
      Mode   Frequency    Peak is   Damper  Or at  Pair
      (5,1)   434.4 Hz  +26 cents  9.51 in      -   18°
      (5,1) is beyond your known modes, so its pitch is less certain.

    """
  expect_report(
    "-d 26in -k 1,1=150 -k 2,1=227 -k 0,2=249 -k 3,1=298 -n 4 441",
    opening,
    first_known: "(1,1)",
  )
}

// Options for a random fit, with a peak at one of its known pitches. Any (0,1) may be --lowest.
fn draw_options(edit rng: random.Rng, known: [Known]) -> Options {
  uses_lowest = known.size > 1 and rng.below(2) == 0
  Options {
    peaks: [known[0].hertz],
    diameter: samples.diameter("14in"),
    lowest: known.first_where(given => uses_lowest and given.is_lowest())?.hertz,
    known: known.filter(given => not (uses_lowest and given.is_lowest())),
    count: 1 + rng.below(4),
    ruler: none,
  }
}

test "a random fit gets the model's caution, and the rest of its report is unchanged"
    with Libm = Cached {} {
  set_time_limit(120s)
  ideal = Overtones.find()
  modes = model.ideal_modes()
  var rng = random.new(2), cautioned = 0, uncautioned = 0
  for _ in 0..200 {
    known = model.draw_known(edit rng, modes)
    rows = model.fitted(modes, known) else continue
    options = draw_options(edit rng, known)
    results = samples.fitted_report(ideal, known)
    var expected: List<Text> = [results.overtone_table(options.count)]
    if model.caution(rows) is some(caution) {
      expected.push(caution)
      cautioned += 1
    } else {
      uncautioned += 1
    }

    expected += peaks.paragraphs(results, options.peaks)
    first_known = results.fit.first_known().name()
    expect report_text(options) == whole_report(expected.join("\n"), first_known)
  }

  expect cautioned >= 10 and uncautioned >= 10
}

test "known modes that make no sense are refused" with scenarios {
  set_time_limit(120s)
  with_tool(() => {
    for (arguments, complaint) in [
      ("-k 1,1", "such as 1,1=187.4"),
      ("-k 1,1=0", "at least"),
      ("-l 110 -k 1,4=620", "(1,4) isn't among an ideal head's lowest 20 modes"),
      ("-l 110 -k 1,1=187.4 -k 0,1=110", "(0,1) is given twice"),
      ("-k 1,1=150 -k 1,1=150", "(1,1) is given twice"),
      ("-l 110 -k 1,1=259.3 -n 2", "a mode may be misnamed"),
      ("-l 1e-300 -k 1,1=1e300", "a mode may be misnamed"),
      (
        "-l 100 -k 0,2=450 -k 2,2=690 -k 5,1=720 -k 1,3=215",
        "may be misnamed, since (4,2) would have no",
      ),
    ] {
      result = run_command("-d 14in {arguments}")
      expect result.exit_code == 2 and result.stdout == ""
      expect result.stderr.contains("--known") and result.stderr.contains(complaint)
      expect result.stderr.contains("closed shell") == complaint.contains("misnamed")
    }
  })
}

test "a refusal that a raised (0,1) may have caused says to leave it out" with scenarios {
  with_tool(() => {
    expect run_command("-d 26in -l 127 -k 1,1=150") == CommandResult {
      exit_code: 2,
      stderr: "drumhead: --known: a mode may be misnamed, since (0,3) would shift by -1206 cents. "
        + "On a closed shell, leave out --lowest and every other (0,n) mode.\n",
    }
  })
}

test "whenever a name is blamed, the advice on closed shells follows just if a (0,n) mode is known"
    with Libm = Cached {},
      Env = FakeEnv.new(),
      Log = FakeLog.new(),
      Stdout, Console = FakeStdout.new() {
  set_time_limit(120s)
  modes = model.ideal_modes()

  // These leave a mode with no positive pitch, which random fits seldom do.
  var refused: List<Text> = [
    "-l 100 -k 0,2=450 -k 2,2=690 -k 5,1=720 -k 1,3=215",
    "-k 1,1=160 -k 2,2=690 -k 5,1=720 -k 1,3=215",
  ]
  var rng = random.new(4)
  while refused.size < 60 {
    known = model.draw_known(edit rng, modes)
    if model.fitted(modes, known) is not none { continue }
    arguments = known.map(given => "-k {given}").join(" ")
    refused.push(if rng.below(2) == 0 { arguments.replace("-k 0,1=", "-l ") } else { arguments })
  }

  for arguments in refused {
    Env.arguments = "-d 14in {arguments}".words().map(word => "{word}")
    Log.lines = []
    expect main() == 2 and Stdout.out == ""
    advice = if arguments.contains("-l ") or arguments.contains("-k 0,") {
      ". On a closed shell, leave out --lowest and every other (0,n) mode."
    } else {
      ""
    }

    expect Log.lines is [line]
      and line.starts_with("drumhead: --known: a mode may be misnamed, since (")
      and (line.ends_with(" cents{advice}") or line.ends_with(" no positive pitch{advice}"))
  }
}

test "a ruler's marks are used in the table and under the peaks" with scenarios {
  opening = """
    An ideal 14 in head whose lowest pitch is 110.0 Hz:

    Mode   Ratio  Frequency  Note       Damper     Or at   Pair
    (0,1)  1.000   110.0 Hz  A2 +0      center         -      -
    (1,1)  1.593   175.3 Hz  F3 +6    3 3/8 in         -    90°
    (2,1)  2.136   234.9 Hz  A#3 +14  4 1/8 in         -    45°
    (0,2)  2.295   252.5 Hz  B3 +39     center  4 7/8 in      -
    (3,1)  2.653   291.8 Hz  D4 -11   4 5/8 in         -    30°
    (1,2)  2.917   320.9 Hz  E4 -46   1 7/8 in  5 3/8 in    90°
    (4,1)  3.155   347.1 Hz  F4 -11   4 7/8 in         -  22.5°
    (2,2)  3.500   385.0 Hz  G4 -31   2 1/2 in  5 5/8 in    45°
    (0,3)  3.598   395.8 Hz  G4 +17     center  5 5/8 in      -
    (5,1)  3.647   401.2 Hz  G4 +40   5 1/8 in         -    18°
    (3,2)  4.059   446.5 Hz  A4 +25       3 in  5 3/4 in    30°
    (6,1)  4.132   454.5 Hz  A#4 -44  5 1/4 in         -    15°

    Peak at 176 Hz (F3 +14): likely (1,1).
      Mode   Frequency   Peak is    Damper  Or at  Pair
      (1,1)   175.3 Hz  +7 cents  3 3/8 in      -   90°

    Peak at 399 Hz (G4 +31): AMBIGUOUS. It fits 2 overtones about equally well.
      Mode   Frequency    Peak is    Damper     Or at  Pair
      (5,1)   401.2 Hz  -10 cents  5 1/8 in         -   18°
      (0,3)   395.8 Hz  +14 cents    center  5 5/8 in     -

    Peak at 205 Hz (G#3 -22): NO MATCH. It fits no overtone within 50 cents.
      It's -236 cents from the nearest, (2,1) at 234.9 Hz.
      It may be a shifted overtone, or come from the shell, air or hardware.

    """
  expect_report("--diameter 14in --lowest 110 --ruler 1/8 176 399 205", opening)
}

test "the columns are as wide as their marks need" with scenarios {
  opening = """
    An ideal 14 in head whose lowest pitch is 110.0 Hz:

    Mode   Ratio  Frequency  Note         Damper       Or at   Pair
    (0,1)  1.000   110.0 Hz  A2 +0        center           -      -
    (1,1)  1.593   175.3 Hz  F3 +6      3 3/8 in           -    90°
    (2,1)  2.136   234.9 Hz  A#3 +14   4 3/16 in           -    45°
    (0,2)  2.295   252.5 Hz  B3 +39       center    4 7/8 in      -
    (3,1)  2.653   291.8 Hz  D4 -11     4 5/8 in           -    30°
    (1,2)  2.917   320.9 Hz  E4 -46   1 13/16 in   5 5/16 in    90°
    (4,1)  3.155   347.1 Hz  F4 -11     4 7/8 in           -  22.5°
    (2,2)  3.500   385.0 Hz  G4 -31    2 9/16 in   5 9/16 in    45°
    (0,3)  3.598   395.8 Hz  G4 +17       center  5 11/16 in      -
    (5,1)  3.647   401.2 Hz  G4 +40     5 1/8 in           -    18°
    (3,2)  4.059   446.5 Hz  A4 +25         3 in    5 3/4 in    30°
    (6,1)  4.132   454.5 Hz  A#4 -44   5 5/16 in           -    15°

    """
  expect_report("-d 14in -l 110 -r 1/16", opening)
}

test "a fitted head's dampers are at the marks too" with scenarios {
  opening = """
    Your 14 in head, fitted to 3 known modes:

    Mode   Ratio  Frequency  Note     Shift  Basis      Damper     Or at   Pair
    (0,1)  1.000   110.0 Hz  A2 +0       +0  known      center         -      -
    (1,1)  1.704   187.4 Hz  F#3 +22   +116  known    3 1/4 in         -    90°
    (2,1)  2.359   259.5 Hz  C4 -14    +172  between  4 1/4 in         -    45°
    (0,2)  2.552   280.7 Hz  C#4 +22   +184  between    center  4 3/4 in      -
    (3,1)  2.985   328.3 Hz  E4 -7     +204  known    4 1/2 in         -    30°
    (1,2)  3.304   363.4 Hz  F#4 -31   +215  beyond   1 3/4 in  5 1/4 in    90°
    (4,1)  3.592   395.1 Hz  G4 +14    +224  beyond       5 in         -  22.5°

    Peak at 259.3 Hz (C4 -15): likely (2,1).
      Mode   Frequency   Peak is    Damper  Or at  Pair
      (2,1)   259.5 Hz  -1 cents  4 1/4 in      -   45°

    Peak at 395.6 Hz (G4 +16): likely (4,1).
      Mode   Frequency   Peak is  Damper  Or at   Pair
      (4,1)   395.1 Hz  +2 cents    5 in      -  22.5°
      (4,1) is beyond your known modes, so its pitch is less certain.

    """
  expect_report(
    "-d 14in -l 110 -k 1,1=187.4 -k 3,1=328.3 -n 7 -r 1/4 259.3 395.6",
    opening,
    first_known: "(0,1)",
  )
}

test "the diameter stays in decimals, and a mark under an inch is only a fraction" with scenarios {
  opening = """
    An ideal 6.5 in head whose lowest pitch is 300.0 Hz:

    Mode   Ratio  Frequency  Note         Damper       Or at  Pair
    (0,1)  1.000   300.0 Hz  D4 +37       center           -     -
    (1,1)  1.593   478.0 Hz  A#4 +43   1 9/16 in           -   90°
    (2,1)  2.136   640.7 Hz  E5 -50   1 15/16 in           -   45°
    (0,2)  2.295   688.6 Hz  F5 -25       center    2 1/4 in     -
    (3,1)  2.653   795.9 Hz  G5 +26     2 1/8 in           -   30°
    (1,2)  2.917   875.2 Hz  A5 -9      27/32 in  2 15/32 in   90°

    """
  expect_report("-d 6.5in -l 300 -n 6 -r 1/32", opening)
}

test "a repeated ruler or lowest pitch takes its last value" with scenarios {
  opening = """
    Your 26 in head, fitted to 2 known modes:

    Mode   Ratio  Frequency  Note     Shift  Basis     Damper  Or at  Pair
    (0,1)  1.000    90.0 Hz  F#2 -47     +0  known     center      -     -
    (1,1)  1.667   150.0 Hz  D3 +37     +78  known       6 in      -   90°
    (2,1)  2.276   204.8 Hz  G#3 -24   +110  beyond  7 1/2 in      -   45°
    (0,2)  2.456   221.0 Hz  A3 +8     +117  beyond    center   9 in     -
    (3,1)  2.857   257.2 Hz  C4 -30    +128  beyond  8 1/2 in      -   30°
    (1,2)  3.154   283.9 Hz  C#4 +41   +135  beyond  3 1/2 in  10 in   90°

    """
  expect_report("-d 26in -r 1/8 -l 80 -l 90 -k 1,1=150 -n 6 -r 1/2", opening, first_known: "(0,1)")
}

test "any other mark is refused, and so is a ruler with a metric diameter" with scenarios {
  with_tool(() => {
    for (arguments, complaint) in [
      ("-d 14in -r 1/10", "1/2, 1/4, 1/8, 1/16 or 1/32"),
      ("-d 14in -r 0.125", "1/2, 1/4, 1/8, 1/16 or 1/32"),
      ("-d 14in -r eighths", "1/2, 1/4, 1/8, 1/16 or 1/32"),
      ("-d 35.5cm -r 1/8", "in inches"),
      ("-r 1/8 -d 355mm", "in inches"),
    ] {
      result = run_command("-l 110 {arguments}")
      expect result.exit_code == 2 and result.stdout == ""
      expect result.stderr.contains("--ruler") and result.stderr.contains(complaint)
    }
  })
}

test "a distance stays in decimals only if its mark is no place for a damper" with scenarios {
  set_time_limit(120s)
  with_tool(() => {
    for (arguments, name, dampers) in [
      // These marks are on the rim, past it, next to a still circle, and at a still center.
      ("-d 6in -n 60", "(1,6)", "0.28 in 2.76 in"),
      ("-d 1.9in -n 30", "(10,1)", "0.77 in -"),
      ("-d 3in -n 8", "(2,2)", "1/2 in 1.20 in"),
      ("-d 1in -n 2", "(1,1)", "0.24 in -"),
      // It has 0.2% of its swing at 1/2 in, which is far from any still circle.
      ("-d 3in -n 734", "(33,9)", "0.75 in 1.46 in"),
      // It has 24% of its swing at 1/2 in.
      ("-d 6in -n 734", "(9,10)", "0.73 in 2.89 in"),
      // These marks are well off their crests, but the modes move there.
      ("-d 3in -n 2", "(1,1)", "1/2 in -"),
      ("-d 3in -n 5", "(0,2)", "center 1 in"),
      ("-d 0.5in -n 4", "(0,2)", "center 0 in"),
    ] {
      lines = run_command("-l 110 -r 1/2 {arguments}").stdout.lines()
      row = lines.first_where(line => line.starts_with(name)) else panic("it's listed")
      words = row.words().list()
      expect words[6..words.size - 1].join(" ") == dampers
    }
  })
}

test "a mark where the mode moves under half as much isn't used" with scenarios {
  opening = """
    An ideal 6 in head whose lowest pitch is 110.0 Hz:

    Mode    Ratio  Frequency  Note       Damper     Or at   Pair
    (0,1)   1.000   110.0 Hz  A2 +0      center         -      -
    (1,1)   1.593   175.3 Hz  F3 +6    1 1/2 in         -    90°
    (2,1)   2.136   234.9 Hz  A#3 +14      2 in         -    45°
    (0,2)   2.295   252.5 Hz  B3 +39     center      2 in      -
    (3,1)   2.653   291.8 Hz  D4 -11       2 in         -    30°
    (1,2)   2.917   320.9 Hz  E4 -46       1 in  2 1/2 in    90°
    (4,1)   3.155   347.1 Hz  F4 -11       2 in         -  22.5°
    (2,2)   3.500   385.0 Hz  G4 -31       1 in  2 1/2 in    45°
    (0,3)   3.598   395.8 Hz  G4 +17     center  2 1/2 in      -
    (5,1)   3.647   401.2 Hz  G4 +40       2 in         -    18°
    (3,2)   4.059   446.5 Hz  A4 +25   1 1/2 in  2 1/2 in    30°
    (6,1)   4.132   454.5 Hz  A#4 -44  2 1/2 in         -    15°
    (1,3)   4.230   465.3 Hz  A#4 -3     1/2 in  2 1/2 in    90°
    (4,2)   4.601   506.1 Hz  B4 +42   1 1/2 in  2 1/2 in  22.5°
    (7,1)   4.610   507.1 Hz  B4 +46   2 1/2 in         -  12.9°
    (2,3)   4.832   531.5 Hz  C5 +27       1 in  2 1/2 in    45°
    (0,4)   4.903   539.4 Hz  C#5 -48    center  2 1/2 in      -
    (8,1)   5.084   559.2 Hz  C#5 +15  2 1/2 in         -  11.3°
    (5,2)   5.131   564.4 Hz  C#5 +31  1 1/2 in  2 1/2 in    18°
    (3,3)   5.412   595.3 Hz  D5 +23       1 in  2 1/2 in    30°
    (1,4)   5.540   609.4 Hz  D#5 -36    1/2 in  2 1/2 in    90°
    (9,1)   5.553   610.8 Hz  D#5 -32  2 1/2 in         -    10°
    (6,2)   5.651   621.6 Hz  D#5 -2   1 1/2 in  2 1/2 in    15°
    (4,3)   5.977   657.4 Hz  E5 -5        1 in  2 1/2 in  22.5°
    (10,1)  6.019   662.1 Hz  E5 +8    2 1/2 in         -     9°
    (2,4)   6.153   676.8 Hz  E5 +45     1/2 in  2 1/2 in    45°
    (7,2)   6.163   677.9 Hz  E5 +48   1 1/2 in  2 1/2 in  12.9°
    (0,5)   6.209   683.0 Hz  F5 -39     center  2 1/2 in      -
    (11,1)  6.483   713.1 Hz  F5 +36   2 1/2 in         -   8.2°
    (5,3)   6.529   718.1 Hz  F5 +48       1 in  2 1/2 in    18°
    (8,2)   6.669   733.6 Hz  F#5 -15      2 in  2 1/2 in  11.3°
    (3,4)   6.746   742.1 Hz  F#5 +5       1 in   2.70 in    30°
    (1,5)   6.849   753.4 Hz  F#5 +31    1/2 in   2.71 in    90°
    (12,1)  6.944   763.8 Hz  G5 -45   2 1/2 in         -   7.5°
    (6,3)   7.071   777.8 Hz  G5 -14   1 1/2 in  2 1/2 in    15°
    (9,2)   7.169   788.6 Hz  G5 +10       2 in  2 1/2 in    10°
    (4,4)   7.325   805.8 Hz  G5 +47       1 in   2.72 in  22.5°
    (13,1)  7.402   814.3 Hz  G#5 -34  2 1/2 in         -   6.9°
    (2,5)   7.468   821.5 Hz  G#5 -19    1/2 in   2.73 in    45°
    (0,6)   7.515   826.6 Hz  G#5 -8     center   2.73 in      -
    (7,3)   7.605   836.5 Hz  G#5 +12  1 1/2 in   2.71 in  12.9°
    (10,2)  7.665   843.2 Hz  G#5 +26      2 in  2 1/2 in     9°
    (14,1)  7.859   864.5 Hz  A5 -31   2 1/2 in         -   6.4°
    (5,4)   7.893   868.2 Hz  A5 -23       1 in   2.74 in    18°
    (3,5)   8.071   887.8 Hz  A5 +15     1/2 in   2.75 in    30°
    (8,3)   8.131   894.5 Hz  A5 +28   1 1/2 in   2.73 in  11.3°
    (1,6)   8.157   897.3 Hz  A5 +34    0.28 in   2.76 in    90°

    """
  expect_report("-d 6in -l 110 -r 1/2 -n 47", opening)
}

test "a broken library gives an error and no report"
    with Env = FakeEnv.new(), Log = FakeLog.new(), Stdout, Console = FakeStdout.new() {
  (value, complaint) =
    each((2.0, "out of range"), (0.5, "fit the pattern"), (0.0, "fit the pattern"))
  Env.arguments = ["-d", "14in", "-l", "110"]
  with Libm = Stuck { value } { expect main() == 1 }
  expect Stdout.out == "" and Log.lines.any(line => line.contains(complaint))
}

test "a missing crest gives an error and no report, even if it's only a peak's"
    with Env = FakeEnv.new(), Log = FakeLog.new(), Stdout, Console = FakeStdout.new() {
  Env.arguments = ["-d", "14in", "-l", "110", "-n", each("1", "12"), "176"]
  with Libm = StuckLater {} { expect main() == 1 }
  expect Stdout.out == ""
  expect Log.lines
    == ["drumhead: the C library can't be trusted: order 1 has no crest between two of its zeros"]
}

test "too few overtones give an error and no report"
    with Env = FakeEnv.new(), Log = FakeLog.new(), Stdout, Console = FakeStdout.new() {
  Env.arguments = ["-d", "14in", "-l", "110", "-n", "734"]
  with Libm = Shifted {} { expect main() == 1 }
  expect Stdout.out == ""
  expect Log.lines
    == ["drumhead: the C library can't be trusted: it gave 730 modes, which is the wrong number"]
}

test "an order that keeps coming back as the one below gives an error and no report"
    with Env = FakeEnv.new(), Log = FakeLog.new(), Stdout, Console = FakeStdout.new() {
  Env.arguments = ["-d", "14in", "-l", "110", "2565"]
  with Libm = Confused { order: 50, other: 49, mending: :never_mends } { expect main() == 1 }
  expect Stdout.out == ""
  expect Log.lines is [line]
    and line.ends_with("no search of order 50 gave zeros that fit the pattern")
}

test "output that's lost gives exit code 3"
    with Env = FakeEnv.new(), Log = FakeLog.new(), Stdout, Console = FakeStdout.new() {
  Env.arguments = ["-d", "14in", "-l", "110"]
  Stdout.write_unbuffered.answer_next(each(:failed(:full), :torn(10)))
  expect main() == 3
  expect Log.lines.any(line => line.starts_with("drumhead: the output is incomplete: "))
}
