// Gives every overtone a pitch, from the modes that the maker knows. If she only knows one, those
// are the pitches of an ideal head.
import ./curve { Curve, Point }
import ./head { Known }
import ./overtones { Count, Mode, Overtones }
import ./pitch
import ./shape

// A known mode has to be among this many of an ideal head's lowest.
const knowable_count = 20

// A shift of over this many cents, either way, is more likely from a misnamed mode than from air.
const greatest_shift = 1200

// A known mode's shift is usually within these cents. Outside them it may be misnamed.
const least_usual_shift = -200
const greatest_usual_shift = 500

// A (0,n) mode that trapped air has raised can make the right names look wrong.
pub const closed_shell_advice = "On a closed shell, leave out --lowest and every other (0,n) mode."

pub type Refusal =
  | not_knowable(Known)
  | repeated(Known)
  | no_pitch(Mode)
  | too_far(Mode, shift: Int)

// The (0,n) modes are the kind that's raised by air in a closed shell.
fn has_order_zero(known: [Known]) -> Bool { known.any(given => given.shape.diameters == 0) }

fn misnamed_text(known: [Known], evidence: Str) -> Text {
  text = "a mode may be misnamed, since {evidence}"
  if has_order_zero(known) { "{text}. {closed_shell_advice}" } else { text }
}

pub fn Refusal.reason(self, known: [Known]) -> Text {
  match self {
    :not_knowable(given) =>
      "{given.shape} isn't among an ideal head's lowest {knowable_count} modes"
    :repeated(given) if given.shape == shape.lowest => "(0,1) is given twice, counting any --lowest"
    :repeated(given) => "{given.shape} is given twice"
    :no_pitch(mode) => misnamed_text(known, "{mode.shape} would have no positive pitch")
    :too_far(mode, shift) =>
      misnamed_text(known, "{mode.shape} would shift by {pitch.signed(shift)} cents")
  }
}

pub type Basis = known | between | beyond

pub type Fit {
  pub readonly overtones: Overtones,
  pub readonly known: List<Known>,
  pub readonly modes: List<Mode>,
  curve: Curve,
}
  // No overtone is skipped, counted twice or made up.
  claim is_permutation(@modes, @overtones.modes) and @modes.size == 734

  // They're in order of pitch, and equal pitches are in ideal order.
  claim every i in 1..@modes.size {
    spec lower = fitted_hertz(@known, @curve, @overtones, @modes[i - 1])
    spec upper = fitted_hertz(@known, @curve, @overtones, @modes[i])
    lower < upper or (lower == upper and @modes[i - 1].zero <= @modes[i].zero)
  }

  // Each known mode is listed, and has exactly the pitch that she gave.
  claim are_among(@known, @modes)
  claim every given in @known {
    every mode in @modes {
      if mode.shape == given.shape {
        fitted_hertz(@known, @curve, @overtones, mode) == given.hertz
      }
    }
  }

  claim are_plausible(@known, @curve, @overtones)

// Whether every mode has a positive pitch, and a shift of no more than an octave.
spec fn are_plausible(known: [Known], curve: Curve, overtones: Overtones) -> Bool {
  every mode in overtones.modes {
    spec hertz = fitted_hertz(known, curve, overtones, mode)
    hertz > 0.0 and -1200 <= curve.shift(overtones.ratio(mode), hertz) <= 1200
  }
}

spec fn are_among(known: [Known], modes: [Mode]) -> Bool {
  every given in known {
    any mode in modes { mode.shape == given.shape }
  }
}

spec fn are_all_different(known: [Known]) -> Bool {
  every i in 0..known.size {
    every j in 0..i { known[i].shape != known[j].shape }
  }
}

fn fitted_hertz(known: [Known], curve: Curve, overtones: Overtones, mode: Mode) -> F64 {
  match known.first_where(given => given.shape == mode.shape) {
    some(given) => given.hertz
    none => curve.hertz(overtones.ratio(mode))
  }
}

fn plot(overtones: Overtones, known: [Known]) -> List<Point> {
  // It refuses a mode outside the lowest 20 or one that's given twice, and nothing else.
  claim succeeds == (are_among(known, overtones.modes[..20]) and are_all_different(known))
  claim if succeeds { result.size == known.size }

  var points = List<Point>()
  for i, given in known {
    mode = overtones.modes[..knowable_count].first_where(each => given.shape == each.shape)
      else fail Refusal.not_knowable(given)
    if known[..i].any(earlier => earlier.shape == mode.shape) { fail Refusal.repeated(given) }
    points.push(Point { ratio: overtones.ratio(mode), hertz: given.hertz })
  }

  points
}

fn check_pitches(known: [Known], curve: Curve, overtones: Overtones) {
  claim succeeds == are_plausible(known, curve, overtones)

  for mode in overtones.modes {
    hertz = fitted_hertz(known, curve, overtones, mode)
    if not (hertz > 0.0) { fail Refusal.no_pitch(mode) }
    shift = curve.shift(overtones.ratio(mode), hertz)
    if shift.abs() > greatest_shift { fail Refusal.too_far(mode, shift) }
  }
}

pub fn Fit.new(take overtones: Overtones, take known: List<Known>) -> Fit {
  require known.size > 0

  claim if succeeds {
    identical(result.known, known) and identical(result.overtones, overtones)
  }

  claim if succeeds {
    are_among(known, overtones.modes[..20]) and are_all_different(known)
  }

  curve = Curve.through(plot(overtones, known))
  check_pitches(known, curve, overtones)

  // The sort is stable, so equal pitches stay in ideal order.
  modes = overtones.modes.sorted_by(mode => fitted_hertz(known, curve, overtones, mode))
  prove every mode in modes { fitted_hertz(known, curve, overtones, mode) > 0.0 }
  prove every j in 0..overtones.modes.size {
    every i in 0..j { overtones.modes[i].zero <= overtones.modes[j].zero }
  }

  Fit { overtones, known, modes, curve }
}

pub fn Fit.hertz(self, mode: Mode) -> F64 {
  // The report reads the pitches that the claims on Fit are about.
  claim identical(result, fitted_hertz(@known, @curve, @overtones, mode))

  fitted_hertz(@known, @curve, @overtones, mode)
}

// The pitch that a mode with this ideal ratio would have.
pub fn Fit.hertz_at(self, ratio: F64) -> F64 { @curve.hertz(ratio) }

// The mode's pitch as a multiple of the first known mode's.
pub fn Fit.ratio(self, mode: Mode) -> F64 { @hertz(mode) / @curve.first().hertz }

pub fn Fit.shift(self, mode: Mode) -> Int { @curve.shift(@overtones.ratio(mode), @hertz(mode)) }

pub fn Fit.basis(self, mode: Mode) -> Basis {
  if @known.any(given => given.shape == mode.shape) { return :known }
  if @curve.spans(@overtones.ratio(mode)) { :between } else { :beyond }
}

pub fn Fit.knows_lowest(self) -> Bool { @known.any(given => given.shape == shape.lowest) }

pub fn Fit.knows_order_zero(self) -> Bool { has_order_zero(@known) }

// The known mode with the least ideal ratio, which needn't have the lowest pitch.
pub fn Fit.first_known(self) -> Mode {
  @overtones.modes.first_where(mode => @basis(mode) is :known) else panic("a fit has a known mode")
}

// The first known mode, in order of pitch, whose shift is unusual.
pub fn Fit.first_unusual(self) -> Mode? {
  @modes.first_where(mode => {
    @basis(mode) is :known and not (least_usual_shift <= @shift(mode) <= greatest_usual_shift)
  })
}

pub fn Fit.lowest(self, count: Count) -> [Mode] {
  // There are enough modes for any count that the command line accepts.
  claim never panics

  @modes[..count]
}
