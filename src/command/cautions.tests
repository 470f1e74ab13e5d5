// The caution about a known mode with an unusual shift.
import random
import system { FakeLog, FakeStdout }
import server/scenarios
import /src/bessel { Libm }
import /src/fakes { Cached }
import /src/head { Known }
import /src/main { call_main, expect_report, whole_report }
import /src/model
import /src/overtones { Overtones }
import /src/peak_report
import /src/samples

test "a known mode with an unusual shift brings a caution" with scenarios {
  opening = """
    Your 14 in head, fitted to 2 known modes:

    Mode   Ratio  Frequency  Note    Shift  Basis     Damper  Or at  Pair
    (0,1)  1.000   110.0 Hz  A2 +0      +0  known     center      -     -
    (1,1)  1.310   144.1 Hz  D3 -32   -339  between  3.36 in      -   90°
    (2,1)  1.594   175.3 Hz  F3 +7    -507  known    4.16 in      -   45°

    CAUTION: your (2,1) has a shift of -507 cents, which is unusual.
      Check the names of all your known modes before you trust this fit.
      On a closed shell, leave out --lowest and every other (0,n) mode.

    Peak at 234.9 Hz (A#3 +13): likely (4,1).
      Mode   Frequency   Peak is   Damper  Or at   Pair
      (4,1)   234.0 Hz  +7 cents  4.91 in      -  22.5°
      (4,1) is beyond your known modes, so its pitch is less certain.

    """
  expect_report("-d 14in -l 110 -k 2,1=175.3 -n 3 234.9", opening, first_known: "(0,1)")
}

test "shifts of -200 and +500 cents aren't unusual" with scenarios {
  opening = """
    Your 14 in head, fitted to 3 known modes:

    Mode   Ratio  Frequency  Note    Shift  Basis     Damper    Or at   Pair
    (0,1)  1.000   110.0 Hz  A2 +0      +0  known     center        -      -
    (1,1)  1.419   156.1 Hz  D#3 +6   -200  known    3.36 in        -    90°
    (2,1)  2.330   256.3 Hz  C4 -36   +151  between  4.16 in        -    45°
    (0,2)  2.599   285.8 Hz  D4 -47   +215  between   center  4.86 in      -
    (3,1)  3.199   351.9 Hz  F4 +13   +324  between  4.61 in        -    30°
    (1,2)  3.643   400.7 Hz  G4 +38   +385  between  1.84 in  5.32 in    90°
    (4,1)  4.043   444.8 Hz  A4 +19   +429  between  4.91 in        -  22.5°
    (2,2)  4.622   508.4 Hz  C5 -50   +481  between  2.54 in  5.58 in    45°
    (0,3)  4.787   526.6 Hz  C5 +11   +494  between   center  5.67 in      -
    (5,1)  4.870   535.7 Hz  C5 +41   +500  known    5.12 in        -    18°

    """
  expect_report("-d 14in -l 110 -k 1,1=156.12 -k 5,1=535.66 -n 10", opening, first_known: "(0,1)")
}

test "the caution is for the first unusual mode, even if it isn't listed" with scenarios {
  opening = """
    Your 26 in head, fitted to 3 known modes:

    Mode   Ratio  Frequency  Note     Shift  Basis   Damper  Or at  Pair
    (0,1)  0.628    94.1 Hz  F#2 +30     +0  beyond  center      -     -

    CAUTION: your (2,1) has a shift of +501 cents, which is unusual.
      Check the names of all your known modes before you trust this fit.

    """
  expect_report(
    "-d 26in -k 5,1=485.61 -k 2,1=268.52 -k 1,1=150 -n 1",
    opening,
    first_known: "(1,1)",
  )
}

// Arguments for a random fit, with a peak at its first pitch. Any (0,1) may be given as --lowest.
fn draw_arguments(edit rng: random.Rng, known: [Known]) -> Text {
  uses_lowest = known.size > 1 and rng.below(2) == 0
  arguments = "-d 14in {known[0].hertz} " + known.map(given => "-k {given}").join(" ")
  if uses_lowest { arguments.replace("-k 0,1=", "-l ") } else { arguments }
}

test "a random fit gets the model's caution, and the rest of its report is unchanged"
    with Libm = Cached {}, Log = FakeLog.new(), Stdout, Console = FakeStdout.new() {
  set_time_limit(120s)
  ideal = Overtones.find()
  modes = model.ideal_modes()
  var rng = random.new(2), cautioned = 0, uncautioned = 0
  for _ in 0..200 {
    known = model.draw_known(edit rng, modes)
    rows = model.fitted(modes, known) else continue
    arguments = draw_arguments(edit rng, known)
    count = 1 + rng.below(4)
    report = samples.fitted_report(ideal, known)
    var expected: List<Text> = [report.overtone_table(count)]
    if model.caution(rows) is some(caution) {
      expected.push(caution)
      cautioned += 1
    } else {
      uncautioned += 1
    }

    expected += peak_report.paragraphs(report, [known[0].hertz])
    first_known = "{report.fit.first_known().shape}"
    Stdout.out = ""
    expect call_main("{arguments} -n {count}") == 0
    expect Stdout.out == whole_report(expected.join("\n"), first_known)
  }

  expect cautioned >= 10 and uncautioned >= 10
}
