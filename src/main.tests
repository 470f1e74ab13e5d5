// Helpers for the tests in command/, which run the real main, with the real C library, on a
// simulated machine. Each file there is about one subject.
import system { FakeEnv }
import server/scenarios { CommandResult, run_command }

// For a test that replaces the library or the output. That test has to provide Log and Stdout.
pub fn call_main(arguments: Str) -> u8 {
  with Env = FakeEnv.new() {
    Env.arguments = arguments.words().map(word => "{word}")
    main()
  }
}

pub fn with_tool(scene: fn()) { scenarios.run(main, autostart: false, scene) }

const peaks_closing = """
  A peak fits an overtone if it's within 50 cents, and is ambiguous if a
  second overtone is no more than 25 cents further away. Even a likely match
  is a guess, so test it with tape or a fingertip before you cut or glue.

  """

const closing = """
  Mode (2,1) has 2 still lines across the head and 1 still circle, counting
  the rim. A note's + or - is in cents, and 100 cents make a semitone.

  "Damper" is the distance from the center at which the mode moves most.
  "Or at" is a weaker spot nearer the rim, which spares more of the lowest
  pitch. A mode with still lines can turn to dodge one damper. If the ring
  stays, add a second at the same distance, "Pair" degrees around the head.

  A real drum is not ideal. The air that the head has to move lowers its
  pitches, the low ones most. Air trapped in the shell raises the (0,n) modes,
  and the shell and a second head add peaks of their own. These shifts can be
  over a semitone. The lowest pitch has to be the thud of a hit at the center:
  on a kettledrum, the note that you hear is (1,1), well above it.

  """

fn fitted_closing(first_known: Str) -> Text {
  """
    "Ratio" is to {first_known}. "Shift" is in cents from an ideal head with that {first_known}.
    A pitch "between" your known modes is surer than one "beyond" them, but a
    misnamed mode spoils both.

    """
}

// The opening, and then the paragraphs that close a report. A fitted one names its first known
// mode.
pub fn whole_report(opening: Str, first_known: Str? = none) -> Text {
  var paragraphs: List<Text> = [opening]
  if opening.contains("\nPeak at ") { paragraphs.push(peaks_closing) }
  paragraphs.push(closing)
  if first_known is some(name) { paragraphs.push(fitted_closing(name)) }
  paragraphs.join("\n")
}

pub fn expect_report(arguments: Str, opening: Str, first_known: Str? = none) {
  with_tool(() => {
    expect run_command(arguments) == CommandResult { stdout: whole_report(opening, first_known) }
  })
}
