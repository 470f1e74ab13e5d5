// Builds the heads, fits and reports that tests try. Finding the overtones is slow, so a test finds
// them once and passes them in.
import ./fit { Fit }
import ./head { Diameter, Hertz, Known }
import ./overtones { Overtones }
import ./report { Report }
import ./ruler { Ruler }

pub fn diameter(text: Str) -> Diameter { Diameter.read(text) else panic("it's a diameter") }

// Reads known modes that are written as on the command line, such as "0,1=110 1,1=187.4".
pub fn known(values: Str) -> List<Known> {
  values.words().map(word => Known.read(word) else panic("it's a known mode"))
}

pub fn fit_to(ideal: Overtones, values: Str) -> Fit { Fit.new(ideal, known(values)) }

// The report for a head of which she only gives --lowest.
pub fn ideal_report(
  ideal: Overtones,
  lowest: Hertz,
  size: Str = "14in",
  ruler: Ruler? = none,
) -> Report {
  Report { diameter: diameter(size), ruler, fit: fit_to(ideal, "0,1={lowest}"), is_fitted: false }
}

// The report for a 14 in head with these --known modes.
pub fn fitted_report(ideal: Overtones, given: [Known]) -> Report {
  Report { diameter: diameter("14in"), ruler: none, fit: Fit.new(ideal, given), is_fitted: true }
}
