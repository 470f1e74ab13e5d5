// Words the results for the maker.
import unicode
import ./head { Head }
import ./overtones { Mode, Overtones }
import ./pitch

pub type Report { head: Head, overtones: Overtones }

pub fn Report.new(take head: Head, take overtones: Overtones) -> Report {
  Report { head, overtones }
}

fn Report.hertz(self, mode: Mode) -> F64 { @head.lowest * @overtones.ratio(mode) }

fn frequency_text(hertz: F64) -> Text { "{hertz.to_fixed(1)} Hz" }

// Lists the lowest `count` modes.
pub fn Report.overtone_table(self, count: Size) -> Text {
  var rows: List<List<Text>> = [["Mode", "Ratio", "Frequency", "Note"]]
  for mode in @overtones.modes[..count] {
    hertz = @hertz(mode)
    ratio = @overtones.ratio(mode).to_fixed(3)
    rows.push([mode.name(), ratio, frequency_text(hertz), pitch.note(hertz)])
  }

  "An ideal {@head.diameter} head whose lowest pitch is {frequency_text(@head.lowest)}:\n\n"
    + unicode.format_table(rows, [:left, :right, :right])
}

pub const explanation = """
  Mode (2,1) has 2 still lines across the head and 1 still circle, counting
  the rim. A note's + or - is in cents, and 100 cents make a semitone.

  A real drum is not ideal. The air that the head has to move lowers its
  pitches, the low ones most. Air trapped in the shell raises the (0,n) modes,
  and the shell and a second head add peaks of their own. These shifts can be
  over a semitone. The lowest pitch has to be the thud of a hit at the center:
  on a kettledrum, the note that you hear is (1,1), well above it.

  """
