// These tests run the real main, with the real C library, on a simulated machine.
import system { FakeEnv, FakeLog, FakeStdout }
import server/scenarios { CommandResult, run_command }
import ./bessel { Libm }
import ./fakes { Shifted }

fn with_tool(scene: fn()) { scenarios.run(main, autostart: false, scene) }

test "the overtones are listed with their notes and dampers" with scenarios {
  table = """
    An ideal 14 in head whose lowest pitch is 110.0 Hz:

    Mode   Ratio  Frequency  Note      Damper    Or at  Pair
    (0,1)  1.000   110.0 Hz  A2 +0     center        -     -
    (1,1)  1.593   175.3 Hz  F3 +6    3.36 in        -   90°
    (2,1)  2.136   234.9 Hz  A#3 +14  4.16 in        -   45°
    (0,2)  2.295   252.5 Hz  B3 +39    center  4.86 in     -

    """
  with_tool(() => {
    expect run_command("--diameter 14in --lowest 110 --count 4")
      == CommandResult { stdout: "{table}\n{report.explanation}" }
  })
}

test "each peak gets a verdict, in the order given" with scenarios {
  verdicts = """
    Peak at 399 Hz (G4 +31): AMBIGUOUS. It fits 2 overtones about equally well.
      Mode   Frequency    Peak is   Damper    Or at  Pair
      (5,1)   401.2 Hz  -10 cents  13.0 cm        -   18°
      (0,3)   395.8 Hz  +14 cents   center  14.4 cm     -

    Peak at 205 Hz (G#3 -22): NO MATCH. It fits no overtone within 50 cents.
      It's -236 cents from the nearest, (2,1) at 234.9 Hz.
      It may be a shifted overtone, or come from the shell, air or hardware.

    Peak at 385 Hz (G4 -31): likely (2,2).
      Mode   Frequency   Peak is  Damper    Or at  Pair
      (2,2)   385.0 Hz  +0 cents  6.4 cm  14.1 cm   45°
      It also fits (0,3), but less well, at -48 cents.

    """
  with_tool(() => {
    result = run_command("-d 35.5cm -l 110 -n 1 399 205 385")
    expect result.exit_code == 0 and result.stderr == ""
    expect result.stdout.ends_with("\n{verdicts}\n{peaks.explanation}\n{report.explanation}")
  })
}

test "a damper is given in the diameter's unit, and isn't rounded onto the rim" with scenarios {
  with_tool(() => {
    for (arguments, row) in [
      ("-d 355mm -l 110 -n 6", "(1,2) 2.917 320.9 Hz E4 -46 47 mm 135 mm 90°"),
      ("-d 4cm -l 110 -n 1 2901", "(5,18) 2901.0 Hz +0 cents 0.2 cm 1.95 cm 18°"),
      ("-d 1mm -l 110 -n 2", "(1,1) 1.593 175.3 Hz F3 +6 0.2 mm - 90°"),
    ] {
      lines = run_command(arguments).stdout.lines().map(line => line.words().list().join(" "))
      expect lines.has(row)
    }
  })
}

test "a low frequency isn't rounded to nothing, or onto its neighbors" with scenarios {
  with_tool(() => {
    for (arguments, words) in [
      ("-d 14in -l 0.04", "lowest pitch is 0.0400 Hz:"),
      ("-d 14in -l 0.11", "(0,2) 2.295 0.252 Hz"),
      ("-d 14in -l 0.11", "(1,2) 2.917 0.321 Hz"),
      ("-d 14in -l 1.1 -n 1 2.05", "(2,1) at 2.35 Hz."),
    ] {
      expect run_command(arguments).stdout.words().list().join(" ").contains(words)
    }
  })
}

test "a measurement that makes no sense is refused" with scenarios {
  with_tool(() => {
    for (arguments, complaint) in [
      ("-d 14 -l 110", "with its unit"),
      ("-d 0cm -l 110", "above 0"),
      ("-d 5e-324cm -l 110", "at least"),
      ("-d 14in -l 0", "above 0"),
      ("-d 14in -l -110", "above 0"),
      ("-d 14in -l 1e308", "at most"),
      ("-d 14in -l nan", "--lowest"),
      ("-d 14in -l 5e-324", "at least"),
      ("-d 14in -l 110 176 0", "PEAK"),
      ("-d 14in -l 110 F3", "PEAK"),
      ("-d 14in", "--lowest"),
      ("-d 14in -l 110 -n 735", "five octaves"),
    ] {
      result = run_command(arguments)
      expect result.exit_code == 2 and result.stdout == "" and result.stderr.contains(complaint)
    }
  })
}

fn fitted_closing(first: Str) -> Text {
  """
    {report.explanation}
    "Ratio" is to {first}. "Shift" is in cents from an ideal head with that {first}.
    A pitch "between" your known modes is surer than one "beyond" them, but a
    misnamed mode spoils both.

    """
}

test "any known mode gives the fitted table, even if it's only (0,1)" with scenarios {
  table = """
    Your 14 in head, fitted to 1 known mode:

    Mode   Ratio  Frequency  Note   Shift  Basis    Damper  Or at  Pair
    (0,1)  1.000   110.0 Hz  A2 +0     +0  known    center      -     -
    (1,1)  1.593   175.3 Hz  F3 +6     +0  beyond  3.36 in      -   90°

    """
  with_tool(() => {
    expect run_command("-d 14in -k 0,1=110 -n 2")
      == CommandResult { stdout: "{table}\n{fitted_closing("(0,1)")}" }
  })
}

test "known modes that make no sense are refused" with scenarios {
  set_time_limit(120s)
  with_tool(() => {
    for (arguments, complaint) in [
      ("-k 1,1", "such as 1,1=187.4"),
      ("-k 1,1=0", "at least"),
      ("-l 110 -k 1,4=620", "(1,4) isn't among an ideal head's lowest 20 modes"),
      ("-l 110 -k 1,1=187.4 -k 0,1=110", "(0,1) is given twice"),
      ("-k 1,1=150 -k 1,1=150", "(1,1) is given twice"),
      ("-l 110 -k 1,1=259.3 -n 2", "a mode may be misnamed"),
      ("-l 1e-300 -k 1,1=1e300", "a mode may be misnamed"),
      (
        "-l 100 -k 0,2=450 -k 2,2=690 -k 5,1=720 -k 1,3=215",
        "may be misnamed, since (4,2) would have no",
      ),
    ] {
      result = run_command("-d 14in {arguments}")
      expect result.exit_code == 2 and result.stdout == ""
      expect result.stderr.contains("--known") and result.stderr.contains(complaint)
    }
  })
}

// A library that gives one value for everything.
type Stuck { value: F64 }

Stuck is Libm {
  fn jn(self, _order: bessel.Order, _x: F64) -> F64 { @value }
}

test "a broken library gives an error and no report"
    with Env = FakeEnv.new(), Log = FakeLog.new(), Stdout, Console = FakeStdout.new() {
  (value, complaint) =
    each((2.0, "out of range"), (0.5, "fit the pattern"), (0.0, "fit the pattern"))
  Env.arguments = ["-d", "14in", "-l", "110"]
  with Libm = Stuck { value } { expect main() == 1 }
  expect Stdout.out == "" and Log.lines.any(line => line.contains(complaint))
}

// The library, until the search for zeros has reached its last order. Then it only gives 0.
type StuckLater { is_search_over: Bool = false }

StuckLater is Libm {
  fn jn(edit self, order: bessel.Order, x: F64) -> F64 {
    if order == 70 { @is_search_over = true }
    if @is_search_over and order < 70 { 0.0 } else { Libm.jn(order, x) }
  }
}

test "a missing crest gives an error and no report, even if it's only a peak's"
    with Env = FakeEnv.new(), Log = FakeLog.new(), Stdout, Console = FakeStdout.new() {
  Env.arguments = ["-d", "14in", "-l", "110", "-n", each("1", "12"), "176"]
  with Libm = StuckLater {} { expect main() == 1 }
  expect Stdout.out == ""
  expect Log.lines
    == ["drumhead: the C library can't be trusted: order 1 has no crest between two of its zeros"]
}

test "too few overtones give an error and no report"
    with Env = FakeEnv.new(), Log = FakeLog.new(), Stdout, Console = FakeStdout.new() {
  Env.arguments = ["-d", "14in", "-l", "110", "-n", "734"]
  with Libm = Shifted {} { expect main() == 1 }
  expect Stdout.out == ""
  expect Log.lines
    == ["drumhead: the C library can't be trusted: it gave 730 modes, which is the wrong number"]
}

test "output that's lost gives exit code 3"
    with Env = FakeEnv.new(), Log = FakeLog.new(), Stdout, Console = FakeStdout.new() {
  Env.arguments = ["-d", "14in", "-l", "110"]
  Stdout.write_unbuffered.answer_next(each(:failed(:full), :torn(10)))
  expect main() == 3
  expect Log.lines.any(line => line.starts_with("drumhead: the output is incomplete: "))
}
