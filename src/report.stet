// Words one head's overtones for the maker.
import unicode
import ./bessel
import ./damper { Spots }
import ./distance
import ./fit { Fit }
import ./head { Diameter, Hertz }
import ./overtones { Count, Mode }
import ./pitch
import ./ruler { Ruler }

// Every report has a fit. If she only gave --lowest, that's a fit to (0,1), and `is_fitted` is
// false so that it's worded as an ideal head.
pub data Report { diameter: Diameter, ruler: Ruler?, fit: Fit, is_fitted: Bool }

// Gives a tenth of a hertz, or more decimal places if it takes that to show three digits.
pub fn frequency_text(hertz: F64) -> Text {
  for (least, places) in [(10.0, 1), (1.0, 2), (0.1, 3), (0.01, 4)] {
    if hertz >= least { return "{hertz.to_fixed(places)} Hz" }
  }

  "{hertz} Hz"
}

pub const damper_headings: List<Text> = ["Damper", "Or at", "Pair"]

// Whether the distance, as it's printed, is on the head and away from wherever the mode is still.
spec fn is_good_spot(report: Report, mode: Mode, cell: Str) -> Bool {
  distance.read_spot(report.diameter, cell) is some(shown)
    and damper.is_clear(report.fit.overtones.zeros, mode, shown, shown)
}

// Whether these cells, under damper_headings, only send her to where the mode moves.
pub spec fn are_good_dampers(report: Report, mode: Mode, cells: [Text]) -> Bool {
  cells.size == 3
    and (if mode.shape.diameters == 0 {
      cells[0] == "center"
    } else {
      is_good_spot(report, mode, cells[0])
    })
    and (if mode.shape.circles == 1 {
      cells[1] == "-"
    } else {
      is_good_spot(report, mode, cells[1])
    })
}

fn Report.spot_text(self, mode: Mode, spot: F64) -> Text {
  distance.spot_text(@diameter, @ruler, @fit.overtones.zeros, mode, spot)
}

pub fn Report.damper_cells(self, mode: Mode) -> List<Text> {
  claim if succeeds { are_good_dampers(self, mode, result) }
  claim if succeeds { bessel.value never failed }

  spots = Spots.find(@fit.overtones.zeros, mode)
  [
    if mode.shape.diameters == 0 { "center" } else { @spot_text(mode, spots.strongest) },
    if mode.shape.circles == 1 { "-" } else { @spot_text(mode, spots.outermost) },
    if damper.second_damper_degrees(mode) is some(angle) { "{angle.round_to(1)}°" } else { "-" },
  ]
}

fn Report.overtone_rows(self, count: Count) -> List<List<Text>> {
  // The table has a row for each of the lowest modes, in order, with its name, pitch and dampers.
  claim if succeeds {
    result.size == count and every i, row in result {
      spec mode = @fit.modes[i]
      row.size == (if @is_fitted { 9 } else { 7 })
        and row[0] == "{mode.shape}"
        and row[2] == frequency_text(@fit.hertz(mode))
        and are_good_dampers(self, mode, row[row.size - 3..])
    }
  }

  claim if succeeds { bessel.value never failed }

  var rows = List<List<Text>>()
  for mode in @fit.lowest(count) {
    hertz = @fit.hertz(mode)
    ratio = @fit.ratio(mode).to_fixed(3)
    var cells: List<Text> = ["{mode.shape}", ratio, frequency_text(hertz), pitch.note(hertz)]
    if @is_fitted {
      cells.push(pitch.signed(@fit.shift(mode)))
      cells.push(@fit.basis(mode).name)
    }

    rows.push(cells + @damper_cells(mode))
  }

  rows
}

fn Report.title(self) -> Text {
  if not @is_fitted {
    lowest = frequency_text(@fit.hertz(@fit.first_known()))
    return "An ideal {@diameter} head whose lowest pitch is {lowest}"
  }

  "Your {@diameter} head, fitted to {@fit.known.size.with_noun("known mode", "known modes")}"
}

// Lists the lowest `count` modes.
pub fn Report.overtone_table(self, count: Count) -> Text {
  var columns: List<(Text, unicode.Align)> = [
    ("Mode", :left),
    ("Ratio", :right),
    ("Frequency", :right),
    ("Note", :left),
  ]
  if @is_fitted { columns += [("Shift", :right), ("Basis", :left)] }
  for heading in damper_headings { columns.push((heading, :right)) }

  headings: List<List<Text>> = [columns.map(((heading, _)) => heading)]
  rows = headings + @overtone_rows(count)
  "{@title()}:\n\n" + unicode.format_table(rows, columns.map(((_, side)) => side))
}

// Questions the fit, if a known mode has an unusual shift.
pub fn Report.fit_caution(self) -> Text? {
  mode = try @fit.first_unusual()
  shift = pitch.signed(@fit.shift(mode))
  var text = "CAUTION: your {mode.shape} has a shift of {shift} cents, which is unusual.\n"
  text.add("  Check the names of all your known modes before you trust this fit.\n")
  if @fit.knows_order_zero() { text.add("  {fit.closed_shell_advice}\n") }
  text
}

pub const explanation = """
  Mode (2,1) has 2 still lines across the head and 1 still circle, counting
  the rim. A note's + or - is in cents, and 100 cents make a semitone.

  "Damper" is the distance from the center at which the mode moves most.
  "Or at" is a weaker spot nearer the rim, which spares more of the lowest
  pitch. A mode with still lines can turn to dodge one damper. If the ring
  stays, add a second at the same distance, "Pair" degrees around the head.

  A real drum is not ideal. The air that the head has to move lowers its
  pitches, the low ones most. Air trapped in the shell raises the (0,n) modes,
  and the shell and a second head add peaks of their own. These shifts can be
  over a semitone. The lowest pitch has to be the thud of a hit at the center:
  on a kettledrum, the note that you hear is (1,1), well above it.

  """

pub fn Report.fit_explanation(self) -> Text {
  first = "{@fit.first_known().shape}"
  """
    "Ratio" is to {first}. "Shift" is in cents from an ideal head with that {first}.
    A pitch "between" your known modes is surer than one "beyond" them, but a
    misnamed mode spoils both.

    """
}

test "a printed frequency is within half a percent of the true one" (
  hertz: Hertz,
  thousandths: u16,
) {
  for exact in [F64(hertz), F64(Int(thousandths) + 1) / 1000.0] {
    shown = frequency_text(exact).trim_suffix(" Hz").to_float() else panic("it's a number")
    expect (shown / exact - 1.0).abs() <= 0.005_001
  }
}
