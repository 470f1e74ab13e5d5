// Compares measured peaks with a head's overtones, and words what can be said of each.
import unicode
import ./head { Hertz }
import ./matching { Verdict }
import ./overtones { Mode }
import ./pitch
import ./report { Report, frequency_text }

// Above this many times the lowest pitch, neighboring overtones are always closer than the matching
// margin, so every peak is ambiguous. It's far enough below the end of the list that a peak under
// it has all of its rivals listed.
const crowded_ratio = 30.0

// offsets[i] is how many cents the peak is above the ith mode.
type Comparison { offsets: List<Int>, verdict: Verdict }
  claim is_right(@verdict, @offsets)

// How many cents the peak is above each mode, in the modes' order.
spec fn are_offsets(results: Report, peak: Hertz, offsets: [Int]) -> Bool {
  offsets.size == results.overtones.modes.size and every at, mode in results.overtones.modes {
    offsets[at] == pitch.cents_above(peak, results.hertz(mode))
  }
}

spec fn fits_nothing(offsets: [Int]) -> Bool {
  every cents in offsets { cents.abs() > 50 }
}

// Whether this mode fits, and no other is nearly as close.
spec fn fits_alone(offsets: [Int], chosen: Int) -> Bool {
  0 <= chosen < offsets.size
    and offsets[chosen].abs() <= 50
    and every at, cents in offsets { at == chosen or cents.abs() > offsets[chosen].abs() + 25 }
}

// Whether this mode is the closest, or nearly as close.
spec fn is_rival(offsets: [Int], at: Int) -> Bool {
  0 <= at < offsets.size and every cents in offsets { offsets[at].abs() <= cents.abs() + 25 }
}

spec fn is_right(verdict: Verdict, offsets: [Int]) -> Bool {
  match verdict {
    :likely(chosen) => fits_alone(offsets, chosen)
    :ambiguous(rivals) => not fits_nothing(offsets)
      and rivals.size >= 2
      and (every i in 1..rivals.size { rivals[i - 1] < rivals[i] })
      and (every at in rivals { is_rival(offsets, at) })
      and every at in 0..offsets.size {
        if is_rival(offsets, at) { rivals.has(at) }
      }
    :no_fit(nearest) => fits_nothing(offsets)
      and nearest < offsets.size
      and every cents in offsets { offsets[nearest].abs() <= cents.abs() }
  }
}

// Returns none if the peak is among overtones that are too crowded to name.
fn compare(results: Report, peak: Hertz) -> Comparison? {
  claim (result is none) == (peak > 30.0 * results.head.lowest)
  claim if result is some(comparison) { are_offsets(results, peak, comparison.offsets) }

  if peak > crowded_ratio * results.head.lowest { return none }
  offsets = results.overtones.modes.map(mode => pitch.cents_above(peak, results.hertz(mode)))
  Comparison { verdict: matching.judge(offsets.map(cents => Size(cents.abs()))), offsets }
}

fn candidate_table(results: Report, offsets: [Int], candidates: [Size]) -> Text {
  var rows: List<List<Text>> = [["Mode", "Frequency", "Peak is"] + report.damper_headings]
  for at in candidates.sorted_by(each => offsets[each].abs()) {
    mode = results.overtones.modes[at]
    cells: List<Text> = [mode.name(), frequency_text(results.hertz(mode)), cents_text(offsets[at])]
    rows.push(cells + results.damper_cells(mode))
  }

  table = unicode.format_table(rows, [:left, :right, :right, :right, :right, :right])
  table.lines().map(line => "  {line}\n").join("")
}

fn cents_text(cents: Int) -> Text { "{pitch.signed(cents)} cents" }

fn likely_text(results: Report, offsets: [Int], chosen: Size) -> Text {
  modes = results.overtones.modes
  var text = "likely {modes[chosen].name()}.\n" + candidate_table(results, offsets, [chosen])
  for at, cents in offsets {
    if at != chosen and cents.abs() <= matching.tolerance {
      text.add("  It also fits {modes[at].name()}, but less well, at {cents_text(cents)}.\n")
    }
  }

  text
}

fn ambiguous_text(results: Report, offsets: [Int], rivals: [Size]) -> Text {
  "AMBIGUOUS. It fits {rivals.size} overtones about equally well.\n"
    + candidate_table(results, offsets, rivals)
}

// This gives no damper, since there's no reason to think that the nearest overtone is the ring.
fn no_fit_text(results: Report, offsets: [Int], nearest: Size) -> Text {
  mode = results.overtones.modes[nearest]
  hint = if offsets[0] < 0 {
    "It's below the lowest pitch that you gave, so check that pitch."
  } else {
    "It may be a shifted overtone, or come from the shell, air or hardware."
  }

  "NO MATCH. It fits no overtone within {matching.tolerance} cents.\n"
    + "  It's {cents_text(offsets[nearest])} from the nearest, {mode.name()} at "
    + "{frequency_text(results.hertz(mode))}.\n  {hint}\n"
}

fn verdict_text(results: Report, comparison: Comparison?) -> Text {
  some(Comparison { offsets, verdict }) = comparison
    else return "AMBIGUOUS. It's over {crowded_ratio} times the lowest pitch.\n"
      + "  Overtones are so crowded there that several fit any peak equally well.\n"

  match verdict {
    :likely(chosen) => likely_text(results, offsets, chosen)
    :ambiguous(rivals) => ambiguous_text(results, offsets, rivals)
    :no_fit(nearest) => no_fit_text(results, offsets, nearest)
  }
}

fn shared_match_text(mode: Mode, peaks: [F64]) -> Text {
  listed = peaks.map(peak => "{peak} Hz").join(" and ")
  reason = if mode.diameters == 0 {
    "That overtone has just one pitch, so at most one of them is it."
  } else {
    "Uneven tension can split it in two. If the head is even, only one is it."
  }

  "CAUTION: {listed} match the same overtone, {mode.name()}.\n  {reason}\n"
}

// Returns a paragraph for each peak, in the order given, and then any warnings.
pub fn paragraphs(results: Report, peaks: [Hertz]) -> List<Text> {
  var texts = List<Text>(), peaks_by_mode = Map<Size, List<F64>>()
  for peak in peaks {
    comparison = compare(results, peak)
    texts.push("Peak at {peak} Hz ({pitch.note(peak)}): {verdict_text(results, comparison)}")
    if comparison?.verdict is some(:likely(chosen)) {
      peaks_by_mode.get_or_insert(chosen, []).push_unique(peak)
    }
  }

  for at, sharing in peaks_by_mode {
    if sharing.size > 1 {
      texts.push(shared_match_text(results.overtones.modes[at], sharing))
    }
  }

  texts
}

pub const explanation = """
  A peak fits an overtone if it's within {matching.tolerance} cents, and is ambiguous if a
  second overtone is no more than {matching.margin} cents further away. Even a likely match
  is a guess, so test it with tape or a fingertip before you cut or glue.

  """
