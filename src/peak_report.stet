// Words the verdict on each peak, which peaks.stet has decided.
import unicode
import ./bessel
import ./head { Hertz }
import ./matching
import ./peaks {
  Candidate, Match, Verdict, candidates_of, fits_alone, fits_nothing, is_crowded, is_rival,
}
import ./pitch
import ./report { Report, are_good_dampers, damper_headings, frequency_text }
import ./shape { Shape }

fn cents_text(cents: Int) -> Text { "{pitch.signed(cents)} cents" }

fn candidate_rows(report: Report, candidates: [Candidate]) -> List<List<Text>> {
  // Each row has its own mode's name, pitch, distance from the peak and dampers.
  claim if succeeds {
    result.size == candidates.size and every i, candidate in candidates {
      result[i].size == 6
        and result[i][0] == "{candidate.mode.shape}"
        and result[i][1] == frequency_text(candidate.hertz)
        and result[i][2] == cents_text(candidate.cents)
        and are_good_dampers(report, candidate.mode, result[i][3..])
    }
  }

  claim if succeeds { bessel.value never failed }

  var rows = List<List<Text>>()
  for candidate in candidates {
    cells: List<Text> = [
      "{candidate.mode.shape}",
      frequency_text(candidate.hertz),
      cents_text(candidate.cents),
    ]
    rows.push(cells + report.damper_cells(candidate.mode))
  }

  rows
}

fn candidate_table(report: Report, candidates: [Candidate]) -> Text {
  headings: List<List<Text>> = [["Mode", "Frequency", "Peak is"] + damper_headings]
  rows = headings + candidate_rows(report, candidates.sorted_by(each => each.cents.abs()))
  table = unicode.format_table(rows, [:left, :right, :right, :right, :right, :right])
  table.lines().map(line => "  {line}\n").join("")
}

// The lines that end a likely match, each of which is a reason to doubt it.
fn doubts_text(report: Report, found: Match) -> Text {
  var text = ""
  for other in found.lesser {
    text.add("  It also fits {other.mode.shape}, but less well, at {cents_text(other.cents)}.\n")
  }

  best = found.best.mode
  if report.is_fitted and report.fit.basis(best) is :beyond {
    text.add("  {best.shape} is beyond your known modes, so its pitch is less certain.\n")
  }

  for other in found.raised {
    rise = "raised {other.cents} cents by trapped air"
    text.add("  On a closed shell it may be {other.mode.shape}, {rise}.\n")
  }

  text
}

fn likely_text(report: Report, found: Match) -> Text {
  claim if succeeds { result.starts_with("likely {found.best.mode.shape}.") }

  "likely {found.best.mode.shape}.\n"
    + candidate_table(report, [found.best])
    + doubts_text(report, found)
}

fn ambiguous_text(report: Report, rivals: [Candidate]) -> Text {
  claim if succeeds { result.starts_with("AMBIGUOUS.") }

  "AMBIGUOUS. It fits {rivals.size} overtones about equally well.\n"
    + candidate_table(report, rivals)
}

// This gives no damper, since there's no reason to think that the nearest overtone is the ring.
fn no_match_text(nearest: Candidate, doubts_lowest: Bool) -> Text {
  claim result.starts_with("NO MATCH.")

  hint = if doubts_lowest {
    "It's below the lowest pitch that you gave, so check that pitch."
  } else {
    "It may be a shifted overtone, or come from the shell, air or hardware."
  }

  "NO MATCH. It fits no overtone within {matching.tolerance} cents.\n"
    + "  It's {cents_text(nearest.cents)} from the nearest, {nearest.mode.shape} at "
    + "{frequency_text(nearest.hertz)}.\n  {hint}\n"
}

fn crowded_text(report: Report, above_hertz: F64) -> Text {
  claim result.starts_with("AMBIGUOUS.")

  limit = if report.is_fitted {
    frequency_text(above_hertz)
  } else {
    "{peaks.crowded_ratio} times the lowest pitch"
  }

  "AMBIGUOUS. It's over {limit}.\n"
    + "  Overtones are so crowded there that several fit any peak equally well.\n"
}

// Whether the text opens with the verdict that the peak's distances from the modes call for.
spec fn gives_verdict(text: [u8], report: Report, peak: Hertz) -> Bool {
  if is_crowded(report.fit, peak) { return text.starts_with("AMBIGUOUS.") }
  all = candidates_of(report.fit, peak)
  if fits_nothing(all) {
    text.starts_with("NO MATCH.")
  } else if any at in 0..all.size { fits_alone(all, at) } {
    every at, each in all {
      if fits_alone(all, at) { text.starts_with("likely {each.mode.shape}.") }
    }
  } else {
    text.starts_with("AMBIGUOUS.")
  }
}

fn heading(peak: Hertz) -> Text { "Peak at {peak} Hz ({pitch.note(peak)}): " }

// Whether the paragraph names this peak, and goes on to its verdict.
spec fn is_about(paragraph: [u8], report: Report, peak: Hertz) -> Bool {
  paragraph.starts_with(heading(peak))
    and gives_verdict(paragraph[heading(peak).size..], report, peak)
}

fn peak_text(report: Report, peak: Hertz, verdict: Verdict) -> Text {
  proved require peaks.is_right(verdict, report.fit, peak)

  claim if succeeds { is_about(result, report, peak) }

  // She's only sent to damp the modes that fit best, and none if her peak fits nothing.
  spec all = candidates_of(report.fit, peak)
  spec fits = not is_crowded(report.fit, peak) and not fits_nothing(all)
  claim before Report.damper_cells(_, mode) {
    fits and any each in all { is_rival(all, each) and identical(mode, each.mode) }
  }

  // The table has each mode that the verdict names, once.
  claim before candidate_rows(_, listed) {
    match verdict {
      :likely(found) => is_permutation(listed, [found.best])
      :ambiguous(rivals) => is_permutation(listed, rivals)
      :no_match(_, _) | :crowded(_) => false
    }
  }

  // That table is worked out for every peak that fits.
  claim if succeeds and fits { candidate_rows called }

  heading(peak) + match verdict {
    :likely(found) => likely_text(report, found)
    :ambiguous(rivals) => ambiguous_text(report, rivals)
    :no_match(nearest, doubts_lowest) => no_match_text(nearest, doubts_lowest)
    :crowded(above_hertz) => crowded_text(report, above_hertz)
  }
}

fn shared_match_text(matched: Shape, sharing: [F64]) -> Text {
  listed = sharing.map(peak => "{peak} Hz").join(" and ")
  reason = if matched.diameters == 0 {
    "That overtone has just one pitch, so at most one of them is it."
  } else {
    "Uneven tension can split it in two. If the head is even, only one is it."
  }

  "CAUTION: {listed} match the same overtone, {matched}.\n  {reason}\n"
}

// Returns a paragraph for each peak, in the order given, and then any warnings.
pub fn paragraphs(report: Report, measured: [Hertz]) -> List<Text> {
  claim if succeeds {
    result.size >= measured.size and every i, peak in measured { is_about(result[i], report, peak) }
  }

  claim if succeeds { bessel.value never failed }

  var texts = List<Text>(), peaks_by_match = Map<Shape, List<F64>>()
  for peak in measured {
    verdict = peaks.judge(report.fit, peak)
    texts.push(peak_text(report, peak, verdict))
    if verdict is :likely(found) {
      peaks_by_match.get_or_insert(found.best.mode.shape, []).push_unique(peak)
    }
  }

  for matched, sharing in peaks_by_match {
    if sharing.size > 1 { texts.push(shared_match_text(matched, sharing)) }
  }

  texts
}

pub const explanation = """
  A peak fits an overtone if it's within {matching.tolerance} cents, and is ambiguous if a
  second overtone is no more than {matching.margin} cents further away. Even a likely match
  is a guess, so test it with tape or a fingertip before you cut or glue.

  """
