// Builds the heads, fits and reports that tests try. Finding the overtones is slow, so a test finds
// them once and passes them in.
import ./fit { Fit }
import ./head { Diameter, Head, Hertz, Known }
import ./overtones { Overtones }
import ./report { Report }
import ./ruler { Ruler }

pub fn diameter(text: Str) -> Diameter { Diameter.read(text) else panic("it's a diameter") }

// Reads known modes that are written as on the command line, such as "0,1=110 1,1=187.4".
pub fn known(values: Str) -> List<Known> {
  values.words().map(word => Known.read(word) else panic("it's a known mode"))
}

pub fn fit_to(ideal: Overtones, values: Str) -> Fit { Fit.new(ideal, known(values)) }

// The report for a head of which she only gives --lowest.
pub fn ideal_report(
  ideal: Overtones,
  lowest: Hertz,
  size: Str = "14in",
  ruler: Ruler? = none,
) -> Report {
  drumhead = Head { diameter: diameter(size), lowest }
  Report { head: drumhead, fit: Fit.new(ideal, drumhead.all_known()), ruler }
}

// The report for a 14 in head with these --known modes.
pub fn fitted_report(ideal: Overtones, given: [Known]) -> Report {
  drumhead = Head { diameter: diameter("14in"), lowest: none, known: given }
  Report { head: drumhead, fit: Fit.new(ideal, given) }
}
