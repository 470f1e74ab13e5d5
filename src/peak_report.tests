import random
import ./bessel { Libm }
import ./fakes { Cached }
import ./model
import ./overtones { Overtones }
import ./samples { fitted_report, ideal_report }

fn expect_model_verdicts(report: Report, modes: [model.Pitch], highest: F64, beyond: [Text] = []) {
  for step in 0..=300 {
    peak = highest / F64(1.012).powi(step)
    expected = model.candidates(modes, peak)
    [text] = paragraphs(report, [peak]) else panic("one peak has one paragraph")
    rows = text.lines().filter(line => line.starts_with("  (") and not line.contains("is beyond"))
    offered = rows.map(line => "{line.trim().cut(' ').0}")
    expect offered.sorted() == expected
    expect text.contains("NO MATCH") == (expected.size == 0)
    expect text.contains("likely") == (expected.size == 1)
    expect text.contains("AMBIGUOUS") == (expected.size > 1)
    expect text.contains("is beyond") == (expected.size == 1 and beyond.has(expected[0]))
  }
}

test "the printed verdicts agree with a plain model, from below the lowest pitch to 30 times it" {
  set_time_limit(120s)
  expect_model_verdicts(ideal_report(Overtones.find(), 100.0), model.ideal_pitches(100.0), 3000.0)
}

test "so do those of a fitted head whose modes have swapped places" {
  set_time_limit(120s)
  known = samples.known("0,1=110 5,1=428 0,3=440 1,1=180")
  report = fitted_report(Overtones.find(), known)
  rows = model.fitted(model.ideal_modes(), known) else panic("it fits")
  beyond = rows.filter(row => row.basis == "beyond").map(row => copy row.name)
  expect_model_verdicts(report, model.fitted_pitches(rows), 3609.5, beyond)
}

// There's a peak at every cent around (0,1), and from (2,2) to (5,1), so each limit is met from
// both sides.
test "the nearest mode, the lesser fits and their distances agree with the model" {
  set_time_limit(120s)
  report = ideal_report(Overtones.find(), 100.0)
  modes = model.ideal_pitches(100.0).filter(mode => mode.hertz < 500.0)
  for step in List.filled_by(121, i => i - 60) + List.filled_by(190, i => i + 2110) {
    peak = 100.0 * (F64(step) / 1200.0).exp2()
    [text] = paragraphs(report, [peak]) else panic("one peak has one paragraph")
    by_distance = model.by_distance(modes, peak)
    (best, nearest) = by_distance[0]
    if best.abs() > 50.0 {
      expect text.contains("It's {model.signed(best)} cents from the nearest, {nearest} at ")
      expect text.contains("check that pitch") == (step < 0)
    } else if by_distance[1].0.abs() > best.abs() + 25.0 {
      expect text.contains("likely {nearest}.") and text.contains(" {model.signed(best)} cents ")
      lesser = by_distance[1..].filter(((cents, _)) => cents.abs() <= 50.0)
      expect text.count("It also fits") == lesser.size
      for (cents, name) in lesser {
        expect text.contains("It also fits {name}, but less well, at {model.signed(cents)} cents.")
      }
    } else {
      expect text.contains("AMBIGUOUS")
    }
  }
}

test "a peak below the lowest pitch puts that pitch in doubt" {
  expect paragraphs(ideal_report(Overtones.find(), 110.0), [90.0])[0].contains("check that pitch")
}

test "a peak below a known (0,1) only puts it in doubt if it's below every other mode too" {
  report = fitted_report(Overtones.find(), samples.known("0,1=110 1,1=95 2,1=160"))
  expect paragraphs(report, [90.0])[0].contains("check that pitch")
  expect paragraphs(report, [103.0])[0].contains("It may be a shifted overtone")
}

test "equally near rivals and lesser fits go in fitted order" {
  report = fitted_report(Overtones.find(), samples.known("0,1=110 2,2=408 0,3=404 5,1=397"))
  [rivals, lesser] = paragraphs(report, [406.0, 397.0]) else panic("two peaks have two paragraphs")
  expect rivals.lines()[2..].map(line => line.words().list()[..4].join(" "))
    == ["(0,3) 404.0 Hz +9", "(2,2) 408.0 Hz -9"]
  expect lesser.ends_with(
    "  It also fits (0,3), but less well, at -30 cents.\n"
      + "  It also fits (2,2), but less well, at -47 cents.\n"
  )
}

// Tries peaks from just below each of the lowest (0,n) modes to over 100 cents above it.
// Returns the most modes that any of them was said to be raised from.
fn expect_model_raised_modes(report: Report, rows: [model.Fitted]) -> Int {
  raisable = rows.filter(row => row.name.starts_with("(0,"))
  var most = 0
  for base in raisable[..5] {
    for step in [-30, 0, 15, 30, 45, 60, 75, 90, 100, 101] {
      peak = base.hertz * ((F64(step) + 0.4) / 1200.0).exp2()
      [text] = paragraphs(report, [peak]) else panic("one peak has one paragraph")
      lines = model.raised_lines(rows, peak)
      expect text.ends_with(lines.join("")) and text.count("closed shell") == lines.size
      most = max(most, lines.size)
    }
  }

  most
}

test "the raised modes that are named on random fits agree with the model" with Libm = Cached {} {
  set_time_limit(120s)
  ideal = Overtones.find()
  modes = model.ideal_modes()
  var rng = random.new(3), fits_with_lines = 0
  for _ in 0..300 {
    is_closed_shell = rng.below(4) > 0
    known = model.draw_known(edit rng, modes)
      .filter(given => given.shape.diameters > 0 or not is_closed_shell)
    if known.is_empty() { continue }
    rows = model.fitted(modes, known) else continue
    report = fitted_report(ideal, known)
    if expect_model_raised_modes(report, rows) > 0 { fits_with_lines += 1 }
  }

  expect fits_with_lines >= 20
}

// The fit falls from (2,1) to (5,1), which puts (0,3) just under (0,2).
test "two raised modes are both named, in fitted order" with Libm = Cached {} {
  known = samples.known("2,1=300 5,1=294 3,2=308 3,3=420")
  report = fitted_report(Overtones.find(), known)
  rows = model.fitted(model.ideal_modes(), known) else panic("it fits")
  expect expect_model_raised_modes(report, rows) == 2
}

test "a peak among the crowded overtones is ambiguous, and none is named" {
  text = paragraphs(ideal_report(Overtones.find(), 100.0), [each(3000.1, 20_000.0, 1e300)])[0]
  expect text.contains("AMBIGUOUS. It's over 30 times") and not text.contains("Damper")
}

test "different peaks with one likely match bring a caution, and a repeated peak doesn't" {
  report = ideal_report(Overtones.find(), 110.0)
  expect paragraphs(report, [176.0, 235.0, 178.0])[3..] == [
    "CAUTION: 176 Hz and 178 Hz match the same overtone, (1,1).\n"
      + "  Uneven tension can split it in two. If the head is even, only one is it.\n",
  ]
  expect paragraphs(report, [252.0, 254.0])[2].contains("at most one of them")
  expect paragraphs(report, [176.0, 176.0]).size == 2
}
