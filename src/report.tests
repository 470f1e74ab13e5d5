import random
import ./bessel { Libm }
import ./fakes { Cached }
import ./model { movement }
import ./overtones { Overtones }
import ./samples { fitted_report, ideal_report }

// The words of each row of the table.
fn printed_rows(report: Report) -> List<List<Text>> {
  report.overtone_table(734).lines()[3..].map(line => line.words().map(word => "{word}"))
}

test "the whole fitted table agrees with the model, and has the ideal table's dampers" {
  set_time_limit(120s)
  ideal = Overtones.find()
  known = samples.known("5,1=428 0,3=440 1,1=180 0,1=110")
  plain_rows = printed_rows(ideal_report(ideal, 110.0))
  rows = printed_rows(fitted_report(ideal, known))
  expected = model.fitted(model.ideal_modes(), known) else panic("it fits")
  expect rows.size == 734
  for i, mode in expected {
    expect rows[i][..8].join(" ")
      == "{mode.name} {mode.ratio.to_fixed(3)} {mode.hertz.to_fixed(1)} Hz "
        + "{pitch.note(mode.hertz)} {model.signed(mode.shift)} {mode.basis}"
    expect plain_rows.any(row => row[0] == mode.name and row[6..] == rows[i][8..])
  }
}

test "wherever a random head's damper is printed, the mode moves at least half as much as it could"
    with Libm = Cached {} {
  set_time_limit(120s)
  ideal = Overtones.find()
  var rng = random.new(5), marks = 0
  for _ in 0..40 {
    inches = (6.0 * rng.float() - 1.0).exp2()
    report = ideal_report(ideal, 110.0, "{inches}in", Ruler.all[rng.below(Ruler.all.size)])
    for mode in ideal.modes {
      spots = Spots.find(ideal.zeros, mode)
      cells = report.damper_cells(mode)
      for (cell, exact) in [(cells[0], spots.strongest), (cells[1], spots.outermost)] {
        if cell == "center" or cell == "-" { continue }
        shown = distance.read_spot(report.diameter, cell) else panic("it's a distance")
        expect movement(mode, shown) >= movement(mode, exact) / 2.0
        if not cell.contains(".") { marks += 1 }
      }
    }
  }

  expect marks >= 20_000
}
