// A broken library, and output that's lost.
import system { FakeLog, FakeStdout }
import /src/bessel { Libm }
import /src/fakes { Confused, Shifted, Stuck, StuckLater }
import /src/main { call_main }

with Log = FakeLog.new(), Stdout, Console = FakeStdout.new()

test "a broken library gives an error and no report" {
  (value, complaint) =
    each((2.0, "out of range"), (0.5, "fit the pattern"), (0.0, "fit the pattern"))
  with Libm = Stuck { value } { expect call_main("-d 14in -l 110") == 1 }
  expect Stdout.out == "" and Log.lines.any(line => line.contains(complaint))
}

test "a missing crest gives an error and no report, even if it's only a peak's" {
  with Libm = StuckLater {} { expect call_main("-d 14in -l 110 -n {each(1, 12)} 176") == 1 }
  expect Stdout.out == ""
  expect Log.lines
    == ["drumhead: the C library can't be trusted: order 1 has no crest between two of its zeros"]
}

test "too few overtones give an error and no report" {
  with Libm = Shifted {} { expect call_main("-d 14in -l 110 -n 734") == 1 }
  expect Stdout.out == ""
  expect Log.lines
    == ["drumhead: the C library can't be trusted: it gave 730 modes, which is the wrong number"]
}

test "an order that keeps coming back as the one below gives an error and no report" {
  with Libm = Confused { order: 50, other: 49, mending: :never_mends } {
    expect call_main("-d 14in -l 110 2565") == 1
  }

  expect Stdout.out == ""
  expect Log.lines is [line]
    and line.ends_with("no search of order 50 gave zeros that fit the pattern")
}

test "output that's lost gives exit code 3" {
  Stdout.write_unbuffered.answer_next(each(:failed(:full), :torn(10)))
  expect call_main("-d 14in -l 110") == 3
  expect Log.lines.any(line => line.starts_with("drumhead: the output is incomplete: "))
}
