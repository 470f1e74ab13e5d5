// Known modes that give no report.
import random
import system { FakeLog, FakeStdout }
import server/scenarios { CommandResult, run_command }
import /src/bessel { Libm }
import /src/fakes { Cached }
import /src/main { call_main, with_tool }
import /src/model

test "known modes that make no sense are refused" with scenarios {
  set_time_limit(120s)
  with_tool(() => {
    for (arguments, complaint) in [
      ("-k 1,1", "such as 1,1=187.4"),
      ("-k 1,1=0", "at least"),
      ("-l 110 -k 1,4=620", "(1,4) isn't among an ideal head's lowest 20 modes"),
      ("-l 110 -k 1,1=187.4 -k 0,1=110", "(0,1) is given twice"),
      ("-k 1,1=150 -k 1,1=150", "(1,1) is given twice"),
      ("-l 110 -k 1,1=259.3 -n 2", "a mode may be misnamed"),
      ("-l 1e-300 -k 1,1=1e300", "a mode may be misnamed"),
      (
        "-l 100 -k 0,2=450 -k 2,2=690 -k 5,1=720 -k 1,3=215",
        "may be misnamed, since (4,2) would have no",
      ),
    ] {
      result = run_command("-d 14in {arguments}")
      expect result.exit_code == 2 and result.stdout == ""
      expect result.stderr.contains("--known") and result.stderr.contains(complaint)
      expect result.stderr.contains("closed shell") == complaint.contains("misnamed")
    }
  })
}

test "a refusal that a raised (0,1) may have caused says to leave it out" with scenarios {
  with_tool(() => {
    expect run_command("-d 26in -l 127 -k 1,1=150") == CommandResult {
      exit_code: 2,
      stderr: "drumhead: --known: a mode may be misnamed, since (0,3) would shift by -1206 cents. "
        + "On a closed shell, leave out --lowest and every other (0,n) mode.\n",
    }
  })
}

test "with no (0,n) mode known, a refusal gives no advice on closed shells" with scenarios {
  with_tool(() => {
    expect run_command("-d 14in -k 1,1=160 -k 2,2=690 -k 5,1=720 -k 1,3=215") == CommandResult {
      exit_code: 2,
      stderr: "drumhead: --known: a mode may be misnamed, since (4,2) would have no positive pitch\n",
    }
  })
}

test "whenever a name is blamed, the advice on closed shells follows just if a (0,n) mode is known"
    with Libm = Cached {}, Log = FakeLog.new(), Stdout, Console = FakeStdout.new() {
  set_time_limit(120s)
  modes = model.ideal_modes()

  // These leave a mode with no positive pitch, which random fits seldom do.
  var refused: List<Text> = [
    "-l 100 -k 0,2=450 -k 2,2=690 -k 5,1=720 -k 1,3=215",
    "-k 1,1=160 -k 2,2=690 -k 5,1=720 -k 1,3=215",
  ]
  var rng = random.new(4)
  while refused.size < 60 {
    known = model.draw_known(edit rng, modes)
    if model.fitted(modes, known) is not none { continue }
    arguments = known.map(given => "-k {given}").join(" ")
    refused.push(if rng.below(2) == 0 { arguments.replace("-k 0,1=", "-l ") } else { arguments })
  }

  for arguments in refused {
    Log.lines = []
    expect call_main("-d 14in {arguments}") == 2 and Stdout.out == ""
    advice = if arguments.contains("-l ") or arguments.contains("-k 0,") {
      ". On a closed shell, leave out --lowest and every other (0,n) mode."
    } else {
      ""
    }

    expect Log.lines is [line]
      and line.starts_with("drumhead: --known: a mode may be misnamed, since (")
      and (line.ends_with(" cents{advice}") or line.ends_with(" no positive pitch{advice}"))
  }
}
