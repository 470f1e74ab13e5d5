// These tests run the real main, with the real C library, on a simulated machine.
import system { FakeEnv, FakeLog, FakeStdout }
import server/scenarios { CommandResult, run_command }
import ./bessel { Libm }

fn with_tool(scene: fn()) { scenarios.run(main, autostart: false, scene) }

test "the overtones are listed with their notes and dampers" with scenarios {
  table = """
    An ideal 14 in head whose lowest pitch is 110.0 Hz:

    Mode   Ratio  Frequency  Note      Damper    Or at  Pair
    (0,1)  1.000   110.0 Hz  A2 +0     center        -     -
    (1,1)  1.593   175.3 Hz  F3 +6    3.36 in        -   90°
    (2,1)  2.136   234.9 Hz  A#3 +14  4.16 in        -   45°
    (0,2)  2.295   252.5 Hz  B3 +39    center  4.86 in     -

    """
  with_tool(() => {
    expect run_command("--diameter 14in --lowest 110 --count 4")
      == CommandResult { stdout: "{table}\n{report.explanation}" }
  })
}

test "a measurement that makes no sense is refused" with scenarios {
  with_tool(() => {
    for (arguments, complaint) in [
      ("-d 14 -l 110", "with its unit"),
      ("-d 0cm -l 110", "above 0"),
      ("-d 14in -l 0", "above 0"),
      ("-d 14in -l -110", "above 0"),
      ("-d 14in -l 1e308", "at most"),
      ("-d 14in -l nan", "--lowest"),
      ("-d 14in", "--lowest"),
      ("-d 14in -l 110 -n 735", "five octaves"),
    ] {
      result = run_command(arguments)
      expect result.exit_code == 2 and result.stdout == "" and result.stderr.contains(complaint)
    }
  })
}

// A library that gives one value for everything.
type Stuck { value: F64 }

Stuck is Libm {
  fn jn(self, _order: bessel.Order, _x: F64) -> F64 { @value }
}

test "a broken library gives an error and no report"
    with Env = FakeEnv.new(), Log = FakeLog.new(), Stdout, Console = FakeStdout.new() {
  (value, complaint) =
    each((2.0, "out of range"), (0.5, "fit the pattern"), (0.0, "fit the pattern"))
  Env.arguments = ["-d", "14in", "-l", "110"]
  with Libm = Stuck { value } { expect main() == 1 }
  expect Stdout.out == "" and Log.lines.any(line => line.contains(complaint))
}
