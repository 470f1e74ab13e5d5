import random
import ./bessel { Libm }
import ./fakes { Cached }
import ./model
import ./overtones { Overtones }
import ./samples { fit_to, fitted_report, ideal_report }
import ./zeros { Zeros }

fn expect_model_verdicts(results: Report, modes: [model.Pitch], highest: F64, beyond: [Text] = []) {
  for step in 0..=300 {
    peak = highest / F64(1.012).powi(step)
    expected = model.candidates(modes, peak)
    [text] = paragraphs(results, [peak]) else panic("one peak has one paragraph")
    rows = text.lines().filter(line => line.starts_with("  (") and not line.contains("is beyond"))
    offered = rows.map(line => "{line.trim().cut(' ').0}")
    expect offered.sorted() == expected
    expect text.contains("NO MATCH") == (expected.size == 0)
    expect text.contains("likely") == (expected.size == 1)
    expect text.contains("AMBIGUOUS") == (expected.size > 1)
    expect text.contains("is beyond") == (expected.size == 1 and beyond.has(expected[0]))
  }
}

test "the printed verdicts agree with a plain model, from below the lowest pitch to 30 times it" {
  set_time_limit(120s)
  expect_model_verdicts(ideal_report(Overtones.find(), 100.0), model.ideal_pitches(100.0), 3000.0)
}

test "so do those of a fitted head whose modes have swapped places" {
  set_time_limit(120s)
  known = samples.known("0,1=110 5,1=428 0,3=440 1,1=180")
  results = fitted_report(Overtones.find(), known)
  rows = model.fitted(model.ideal_modes(), known) else panic("it fits")
  beyond = rows.filter(row => row.basis == "beyond").map(row => copy row.name)
  expect_model_verdicts(results, model.fitted_pitches(rows), 3609.5, beyond)
}

// There's a peak at every cent around (0,1), and from (2,2) to (5,1), so each limit is met from
// both sides.
test "the nearest mode, the lesser fits and their distances agree with the model" {
  set_time_limit(120s)
  results = ideal_report(Overtones.find(), 100.0)
  modes = model.ideal_pitches(100.0).filter(mode => mode.hertz < 500.0)
  for step in List.filled_by(121, i => i - 60) + List.filled_by(190, i => i + 2110) {
    peak = 100.0 * (F64(step) / 1200.0).exp2()
    [text] = paragraphs(results, [peak]) else panic("one peak has one paragraph")
    by_distance = model.by_distance(modes, peak)
    (best, nearest) = by_distance[0]
    if best.abs() > 50.0 {
      expect text.contains("It's {model.signed(best)} cents from the nearest, {nearest} at ")
      expect text.contains("check that pitch") == (step < 0)
    } else if by_distance[1].0.abs() > best.abs() + 25.0 {
      expect text.contains("likely {nearest}.") and text.contains(" {model.signed(best)} cents ")
      lesser = by_distance[1..].filter(((cents, _)) => cents.abs() <= 50.0)
      expect text.count("It also fits") == lesser.size
      for (cents, name) in lesser {
        expect text.contains("It also fits {name}, but less well, at {model.signed(cents)} cents.")
      }
    } else {
      expect text.contains("AMBIGUOUS")
    }
  }
}

test "a peak below the lowest pitch puts that pitch in doubt" {
  expect paragraphs(ideal_report(Overtones.find(), 110.0), [90.0])[0].contains("check that pitch")
}

test "a peak below a known (0,1) only puts it in doubt if it's below every other mode too" {
  results = fitted_report(Overtones.find(), samples.known("0,1=110 1,1=95 2,1=160"))
  expect paragraphs(results, [90.0])[0].contains("check that pitch")
  expect paragraphs(results, [103.0])[0].contains("It may be a shifted overtone")
}

test "equally near rivals and lesser fits go in fitted order" {
  results = fitted_report(Overtones.find(), samples.known("0,1=110 2,2=408 0,3=404 5,1=397"))
  [rivals, lesser] = paragraphs(results, [406.0, 397.0]) else panic("two peaks have two paragraphs")
  expect rivals.lines()[2..].map(line => line.words().list()[..4].join(" "))
    == ["(0,3) 404.0 Hz +9", "(2,2) 408.0 Hz -9"]
  expect lesser.ends_with(
    "  It also fits (0,3), but less well, at -30 cents.\n"
      + "  It also fits (2,2), but less well, at -47 cents.\n"
  )
}

// Tries peaks from just below each of the lowest (0,n) modes to over 100 cents above it.
// Returns the most modes that any of them was said to be raised from.
fn expect_model_raised_modes(results: Report, rows: [model.Fitted]) -> Int {
  raisable = rows.filter(row => row.name.starts_with("(0,"))
  var most = 0
  for base in raisable[..5] {
    for step in [-30, 0, 15, 30, 45, 60, 75, 90, 100, 101] {
      peak = base.hertz * ((F64(step) + 0.4) / 1200.0).exp2()
      [text] = paragraphs(results, [peak]) else panic("one peak has one paragraph")
      lines = model.raised_lines(rows, peak)
      expect text.ends_with(lines.join("")) and text.count("closed shell") == lines.size
      most = max(most, lines.size)
    }
  }

  most
}

test "the raised modes that are named on random fits agree with the model" with Libm = Cached {} {
  set_time_limit(120s)
  ideal = Overtones.find()
  modes = model.ideal_modes()
  var rng = random.new(3), fits_with_lines = 0
  for _ in 0..300 {
    is_closed_shell = rng.below(4) > 0
    known = model.draw_known(edit rng, modes)
      .filter(given => given.shape.diameters > 0 or not is_closed_shell)
    if known.is_empty() { continue }
    rows = model.fitted(modes, known) else continue
    results = fitted_report(ideal, known)
    if expect_model_raised_modes(results, rows) > 0 { fits_with_lines += 1 }
  }

  expect fits_with_lines >= 20
}

// The fit falls from (2,1) to (5,1), which puts (0,3) just under (0,2).
test "two raised modes are both named, in fitted order" with Libm = Cached {} {
  known = samples.known("2,1=300 5,1=294 3,2=308 3,3=420")
  results = fitted_report(Overtones.find(), known)
  rows = model.fitted(model.ideal_modes(), known) else panic("it fits")
  expect expect_model_raised_modes(results, rows) == 2
}

test "a peak among the crowded overtones is ambiguous, and none is named" {
  text = paragraphs(ideal_report(Overtones.find(), 100.0), [each(3000.1, 20_000.0, 1e300)])[0]
  expect text.contains("AMBIGUOUS. It's over 30 times") and not text.contains("Damper")
}

// Past 220, the zeros of order 0 alone are close enough, since they're under π apart.
test "the crowded overtones really are closer together than the margin" {
  set_time_limit(120s)
  var all = List<F64>()
  for row in Zeros.find(222.0).rows { all.extend(row[..row.size - 1]) }
  all.sort_by(zero => zero)
  for i in 1..all.size {
    if all[i] > crowded_ratio * all[0] {
      expect pitch.cents_above(all[i], all[i - 1]) < matching.margin
    }
  }
}

test "the list reaches past every rival of the highest peak that's compared with it" {
  expect pitch.cents_above(overtones.highest_ratio, crowded_ratio)
    > matching.tolerance + matching.margin
}

// These are about the flattest and the steepest lines that the limit on shifts allows.
test "a fitted head's overtones are crowded there too, and the list reaches past every rival" {
  fitted = fit_to(Overtones.find(), "0,1=100 {each("0,4=980 3,3=991.7", "0,4=246 3,3=361.5")}")
  limit = fitted.hertz_at(crowded_ratio)
  pitches = fitted.modes.map(mode => fitted.hertz(mode))
  var widest = 0
  for i in 1..pitches.size {
    if pitches[i] > limit {
      widest = max(widest, pitch.cents_above(pitches[i], pitches[i - 1]))
    }
  }

  expect 0 < widest < matching.margin
  expect pitch.cents_above(pitches[733], limit) > widest + matching.margin
}

test "different peaks with one likely match bring a caution, and a repeated peak doesn't" {
  results = ideal_report(Overtones.find(), 110.0)
  expect paragraphs(results, [176.0, 235.0, 178.0])[3..] == [
    "CAUTION: 176 Hz and 178 Hz match the same overtone, (1,1).\n"
      + "  Uneven tension can split it in two. If the head is even, only one is it.\n",
  ]
  expect paragraphs(results, [252.0, 254.0])[2].contains("at most one of them")
  expect paragraphs(results, [176.0, 176.0]).size == 2
}
