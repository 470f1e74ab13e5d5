// Compares measured peaks with a head's overtones, and words what can be said of each.
import unicode
import ./head { Hertz }
import ./matching { Verdict }
import ./overtones { Mode }
import ./pitch
import ./report { Report, frequency_text }

// Above the pitch of this ideal ratio, neighboring overtones are always closer than the matching
// margin, so every peak is ambiguous. It's far enough below the end of the list that a peak under
// it has all of its rivals listed. The limit on a fit's shifts keeps both true of a fitted head.
const crowded_ratio = 30.0

// A peak that's up to this many cents above a (0,n) mode may be that mode, on a closed shell.
const greatest_rise = 100

// offsets[i] is how many cents the peak is above the ith mode.
type Comparison { offsets: List<Int>, verdict: Verdict }
  claim is_right(@verdict, @offsets)

// How many cents the peak is above each mode, in the modes' order.
spec fn offsets_of(results: Report, peak: Hertz) -> [Int] {
  results.fit.modes.map(mode => pitch.cents_above(peak, results.fit.hertz(mode)))
}

spec fn fits_nothing(offsets: [Int]) -> Bool {
  every cents in offsets { cents.abs() > 50 }
}

// Whether this mode fits, and no other is nearly as close.
spec fn fits_alone(offsets: [Int], chosen: Int) -> Bool {
  0 <= chosen < offsets.size
    and offsets[chosen].abs() <= 50
    and every at, cents in offsets { at == chosen or cents.abs() > offsets[chosen].abs() + 25 }
}

// Whether this mode is the closest, or nearly as close.
spec fn is_rival(offsets: [Int], at: Int) -> Bool {
  0 <= at < offsets.size and every cents in offsets { offsets[at].abs() <= cents.abs() + 25 }
}

spec fn is_right(verdict: Verdict, offsets: [Int]) -> Bool {
  match verdict {
    :likely(chosen) => fits_alone(offsets, chosen)
    :ambiguous(rivals) => not fits_nothing(offsets)
      and rivals.size >= 2
      and (every i in 1..rivals.size { rivals[i - 1] < rivals[i] })
      and (every at in rivals { is_rival(offsets, at) })
      and every at in 0..offsets.size {
        if is_rival(offsets, at) { rivals.has(at) }
      }
    :no_fit(nearest) => fits_nothing(offsets)
      and nearest < offsets.size
      and every cents in offsets { offsets[nearest].abs() <= cents.abs() }
  }
}

// Returns none if the peak is among overtones that are too crowded to name.
fn compare(results: Report, peak: Hertz) -> Comparison? {
  claim (result is none) == (peak > results.fit.hertz_at(30.0))
  claim if result is some(comparison) { comparison.offsets == offsets_of(results, peak) }

  if peak > results.fit.hertz_at(crowded_ratio) { return none }
  offsets = results.fit.modes.map(mode => pitch.cents_above(peak, results.fit.hertz(mode)))
  Comparison { verdict: matching.judge(offsets.map(cents => Size(cents.abs()))), offsets }
}

fn candidate_rows(results: Report, offsets: [Int], candidates: [Size]) -> List<List<Text>> {
  // Each row has its own mode's name, pitch, distance from the peak and dampers.
  claim if succeeds {
    result.size == candidates.size and every i, at in candidates {
      spec mode = results.fit.modes[at]
      result[i].size == 6
        and result[i][0] == "{mode.shape}"
        and result[i][1] == frequency_text(results.fit.hertz(mode))
        and result[i][2] == cents_text(offsets[at])
        and report.are_good_dampers(results, mode, result[i][3..])
    }
  }

  var rows = List<List<Text>>()
  for at in candidates {
    mode = results.fit.modes[at]
    cells: List<Text> = [
      "{mode.shape}",
      frequency_text(results.fit.hertz(mode)),
      cents_text(offsets[at]),
    ]
    rows.push(cells + results.damper_cells(mode))
  }

  rows
}

fn candidate_table(results: Report, offsets: [Int], candidates: [Size]) -> Text {
  headings: List<List<Text>> = [["Mode", "Frequency", "Peak is"] + report.damper_headings]
  rows = headings + candidate_rows(results, offsets, candidates.sorted_by(at => offsets[at].abs()))
  table = unicode.format_table(rows, [:left, :right, :right, :right, :right, :right])
  table.lines().map(line => "  {line}\n").join("")
}

fn cents_text(cents: Int) -> Text { "{pitch.signed(cents)} cents" }

// Names the other modes that the peak may be, if trapped air has raised them.
fn raised_modes_text(modes: [Mode], offsets: [Int], chosen: Size) -> Text {
  var text = ""
  for at, mode in modes {
    cents = offsets[at]
    if at != chosen and mode.shape.diameters == 0 and 0 < cents <= greatest_rise {
      text.add("  On a closed shell it may be {mode.shape}, raised {cents} cents by trapped air.\n")
    }
  }

  text
}

fn likely_text(results: Report, offsets: [Int], chosen: Size) -> Text {
  claim if succeeds {
    result.starts_with("likely {results.fit.modes[chosen].shape}.")
  }

  modes = results.fit.modes
  var text = "likely {modes[chosen].shape}.\n" + candidate_table(results, offsets, [chosen])
  for at, cents in offsets {
    if at != chosen and cents.abs() <= matching.tolerance {
      text.add("  It also fits {modes[at].shape}, but less well, at {cents_text(cents)}.\n")
    }
  }

  if results.is_fitted and results.fit.basis(modes[chosen]) is :beyond {
    text.add("  {modes[chosen].shape} is beyond your known modes, so its pitch is less certain.\n")
  }

  if not results.fit.knows_order_zero() { text.add(raised_modes_text(modes, offsets, chosen)) }

  text
}

fn ambiguous_text(results: Report, offsets: [Int], rivals: [Size]) -> Text {
  claim if succeeds { result.starts_with("AMBIGUOUS.") }

  "AMBIGUOUS. It fits {rivals.size} overtones about equally well.\n"
    + candidate_table(results, offsets, rivals)
}

// This gives no damper, since there's no reason to think that the nearest overtone is the ring.
fn no_fit_text(results: Report, offsets: [Int], nearest: Size) -> Text {
  claim result.starts_with("NO MATCH.")

  mode = results.fit.modes[nearest]
  hint = if offsets[0] < 0 and results.fit.knows_lowest() {
    "It's below the lowest pitch that you gave, so check that pitch."
  } else {
    "It may be a shifted overtone, or come from the shell, air or hardware."
  }

  "NO MATCH. It fits no overtone within {matching.tolerance} cents.\n"
    + "  It's {cents_text(offsets[nearest])} from the nearest, {mode.shape} at "
    + "{frequency_text(results.fit.hertz(mode))}.\n  {hint}\n"
}

fn crowded_text(results: Report) -> Text {
  claim result.starts_with("AMBIGUOUS.")

  limit = if results.is_fitted {
    frequency_text(results.fit.hertz_at(crowded_ratio))
  } else {
    "{crowded_ratio} times the lowest pitch"
  }

  "AMBIGUOUS. It's over {limit}.\n"
    + "  Overtones are so crowded there that several fit any peak equally well.\n"
}

// Whether the text opens with the verdict that these offsets call for.
spec fn gives_verdict(text: [u8], modes: [Mode], offsets: [Int]) -> Bool {
  if fits_nothing(offsets) {
    text.starts_with("NO MATCH.")
  } else if any at in 0..offsets.size { fits_alone(offsets, at) } {
    every at, mode in modes {
      if fits_alone(offsets, at) { text.starts_with("likely {mode.shape}.") }
    }
  } else {
    text.starts_with("AMBIGUOUS.")
  }
}

fn verdict_text(results: Report, comparison: Comparison?) -> Text {
  proved require if comparison is some(made) { made.offsets.size == results.fit.modes.size }

  claim if succeeds {
    match comparison {
      some(made) => gives_verdict(result, results.fit.modes, made.offsets)
      none => result.starts_with("AMBIGUOUS.")
    }
  }

  // She's only sent to damp the modes that fit best, and none if her peak fits nothing.
  claim before Report.damper_cells(_, mode) {
    comparison is some(made) and not fits_nothing(made.offsets) and any at in 0..made.offsets.size {
      is_rival(made.offsets, at) and identical(mode, results.fit.modes[at])
    }
  }

  // The table has each mode that the verdict names, once.
  claim before candidate_rows(_, offsets, listed) {
    comparison is some(made) and offsets == made.offsets and match made.verdict {
      :likely(chosen) => is_permutation(listed, [chosen])
      :ambiguous(rivals) => is_permutation(listed, rivals)
      :no_fit(_) => false
    }
  }

  // That table is worked out for every peak that fits.
  claim if succeeds and comparison is some(made) and not fits_nothing(made.offsets) {
    candidate_rows called
  }

  some(Comparison { offsets, verdict }) = comparison else return crowded_text(results)

  match verdict {
    :likely(chosen) => likely_text(results, offsets, chosen)
    :ambiguous(rivals) => {
      // With two different rivals, no mode fits alone.
      prove is_rival(offsets, rivals[0]) and is_rival(offsets, rivals[1]) and rivals[0] < rivals[1]
      ambiguous_text(results, offsets, rivals)
    }
    :no_fit(nearest) => no_fit_text(results, offsets, nearest)
  }
}

fn shared_match_text(mode: Mode, peaks: [F64]) -> Text {
  listed = peaks.map(peak => "{peak} Hz").join(" and ")
  reason = if mode.shape.diameters == 0 {
    "That overtone has just one pitch, so at most one of them is it."
  } else {
    "Uneven tension can split it in two. If the head is even, only one is it."
  }

  "CAUTION: {listed} match the same overtone, {mode.shape}.\n  {reason}\n"
}

fn heading(peak: Hertz) -> Text { "Peak at {peak} Hz ({pitch.note(peak)}): " }

// Whether the paragraph names this peak, and goes on to its verdict.
spec fn is_about(paragraph: [u8], results: Report, peak: Hertz) -> Bool {
  if not paragraph.starts_with(heading(peak)) { return false }
  rest = paragraph[heading(peak).size..]
  if peak > results.fit.hertz_at(30.0) { return rest.starts_with("AMBIGUOUS.") }
  gives_verdict(rest, results.fit.modes, offsets_of(results, peak))
}

fn peak_text(results: Report, peak: Hertz, comparison: Comparison?) -> Text {
  proved require (comparison is none) == (peak > results.fit.hertz_at(30.0))
  proved require if comparison is some(made) { made.offsets == offsets_of(results, peak) }

  claim if succeeds { is_about(result, results, peak) }

  heading(peak) + verdict_text(results, comparison)
}

// Returns a paragraph for each peak, in the order given, and then any warnings.
pub fn paragraphs(results: Report, peaks: [Hertz]) -> List<Text> {
  claim if succeeds {
    result.size >= peaks.size and every i, peak in peaks { is_about(result[i], results, peak) }
  }

  var texts = List<Text>(), peaks_by_mode = Map<Size, List<F64>>()
  for peak in peaks {
    comparison = compare(results, peak)
    texts.push(peak_text(results, peak, comparison))
    if comparison?.verdict is some(:likely(chosen)) {
      peaks_by_mode.get_or_insert(chosen, []).push_unique(peak)
    }
  }

  for at, sharing in peaks_by_mode {
    if sharing.size > 1 {
      texts.push(shared_match_text(results.fit.modes[at], sharing))
    }
  }

  texts
}

pub const explanation = """
  A peak fits an overtone if it's within {matching.tolerance} cents, and is ambiguous if a
  second overtone is no more than {matching.margin} cents further away. Even a likely match
  is a guess, so test it with tape or a fingertip before you cut or glue.

  """
