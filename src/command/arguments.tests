// Arguments that are refused or repeated.
import server/scenarios { run_command }
import /src/main { expect_report, with_tool }

test "a measurement that makes no sense is refused" with scenarios {
  with_tool(() => {
    for (arguments, complaint) in [
      ("-d 14 -l 110", "with its unit"),
      ("-d 0cm -l 110", "above 0"),
      ("-d 5e-324cm -l 110", "at least"),
      ("-d 14in -l 0", "above 0"),
      ("-d 14in -l -110", "above 0"),
      ("-d 14in -l 1e308", "at most"),
      ("-d 14in -l nan", "--lowest"),
      ("-d 14in -l 5e-324", "at least"),
      ("-d 14in -l 110 176 0", "PEAK"),
      ("-d 14in -l 110 F3", "PEAK"),
      ("-d 14in", "--lowest"),
      ("-d 14in 176", "--lowest is needed"),
      ("-d 14in -l 110 -n 735", "five octaves"),
    ] {
      result = run_command(arguments)
      expect result.exit_code == 2 and result.stdout == "" and result.stderr.contains(complaint)
    }
  })
}

test "any other mark is refused, and so is a ruler with a metric diameter" with scenarios {
  with_tool(() => {
    for (arguments, complaint) in [
      ("-d 14in -r 1/10", "1/2, 1/4, 1/8, 1/16 or 1/32"),
      ("-d 14in -r 0.125", "1/2, 1/4, 1/8, 1/16 or 1/32"),
      ("-d 14in -r eighths", "1/2, 1/4, 1/8, 1/16 or 1/32"),
      ("-d 35.5cm -r 1/8", "in inches"),
      ("-r 1/8 -d 355mm", "in inches"),
    ] {
      result = run_command("-l 110 {arguments}")
      expect result.exit_code == 2 and result.stdout == ""
      expect result.stderr.contains("--ruler") and result.stderr.contains(complaint)
    }
  })
}

test "a repeated ruler or lowest pitch takes its last value" with scenarios {
  opening = """
    Your 26 in head, fitted to 2 known modes:

    Mode   Ratio  Frequency  Note     Shift  Basis     Damper  Or at  Pair
    (0,1)  1.000    90.0 Hz  F#2 -47     +0  known     center      -     -
    (1,1)  1.667   150.0 Hz  D3 +37     +78  known       6 in      -   90°
    (2,1)  2.276   204.8 Hz  G#3 -24   +110  beyond  7 1/2 in      -   45°
    (0,2)  2.456   221.0 Hz  A3 +8     +117  beyond    center   9 in     -
    (3,1)  2.857   257.2 Hz  C4 -30    +128  beyond  8 1/2 in      -   30°
    (1,2)  3.154   283.9 Hz  C#4 +41   +135  beyond  3 1/2 in  10 in   90°

    """
  expect_report("-d 26in -r 1/8 -l 80 -l 90 -k 1,1=150 -n 6 -r 1/2", opening, first_known: "(0,1)")
}
