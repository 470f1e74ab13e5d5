import random
import ./bessel { Libm }
import ./fakes { Cached }
import ./head { Diameter, Known }
import ./model { movement }
import ./overtones { Overtones }

test "the whole fitted table agrees with the model, and has the ideal table's dampers" {
  set_time_limit(120s)
  ideal = Overtones.find()
  plain = Head { diameter: Diameter.read("14in") else panic("it's a diameter"), lowest: 110.0 }
  known = "5,1=428 0,3=440 1,1=180".words().map(word => Known.read(word) else panic("it's a mode"))
  fitted = Head { ..plain, known }
  plain_rows = printed_rows(plain, ideal)
  rows = printed_rows(fitted, ideal)
  expected = model.fitted(model.ideal_modes(), fitted.all_known()) else panic("it fits")
  expect rows.size == 734
  for i, mode in expected {
    expect rows[i][..8].join(" ")
      == "{mode.name} {mode.ratio.to_fixed(3)} {mode.hertz.to_fixed(1)} Hz "
        + "{pitch.note(mode.hertz)} {model.signed(mode.shift)} {mode.basis}"
    expect plain_rows.any(row => row[0] == mode.name and row[6..] == rows[i][8..])
  }
}

test "wherever a random head's damper is printed, the mode moves at least half as much as it could"
    with Libm = Cached {} {
  set_time_limit(120s)
  ideal = Overtones.find()
  var rng = random.new(5), marks = 0
  for _ in 0..40 {
    inches = (6.0 * rng.float() - 1.0).exp2()
    diameter = Diameter.read("{inches}in") else panic("it's a diameter")
    drumhead = Head { diameter, lowest: 110.0 }
    fitted = Fit.new(ideal, drumhead.all_known())
    results = Report { head: drumhead, fit: fitted, ruler: Ruler.all[rng.below(Ruler.all.size)] }
    for mode in ideal.modes {
      spots = Spots.find(ideal.zeros, mode)
      cells = results.damper_cells(mode)
      for (cell, exact) in [(cells[0], spots.strongest), (cells[1], spots.outermost)] {
        if cell == "center" or cell == "-" { continue }
        shown = diameter.fraction_at(cell) else panic("it's a distance")
        expect movement(mode, shown) >= movement(mode, exact) / 2.0
        if not cell.contains(".") { marks += 1 }
      }
    }
  }

  expect marks >= 20_000
}

// The words of each row of the table.
fn printed_rows(drumhead: Head, ideal: Overtones) -> List<List<Text>> {
  results = Report { head: drumhead, fit: Fit.new(ideal, drumhead.all_known()) }
  results.overtone_table(734).lines()[3..].map(line => line.words().map(word => "{word}"))
}
