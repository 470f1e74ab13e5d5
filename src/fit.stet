// Gives every overtone a pitch, from the modes that the maker knows. If she only knows one, those
// are the pitches of an ideal head.
import ./curve { Curve, Point }
import ./head { Known }
import ./overtones { Count, Mode, Overtones }
import ./pitch

// A known mode has to be among this many of an ideal head's lowest.
const knowable_count = 20

// A shift of over this many cents, either way, is more likely from a misnamed mode than from air.
const greatest_shift = 1200

pub type Refusal =
  | not_knowable(Known)
  | repeated(Known)
  | no_pitch(Mode)
  | too_far(Mode, shift: Int)

pub fn Refusal.reason(self) -> Text {
  match self {
    :not_knowable(known) =>
      "{known.name()} isn't among an ideal head's lowest {knowable_count} modes"
    :repeated(known) if known.is_lowest() => "(0,1) is given twice, counting any --lowest"
    :repeated(known) => "{known.name()} is given twice"
    :no_pitch(mode) => "a mode may be misnamed, since {mode.name()} would have no positive pitch"
    :too_far(mode, shift) =>
      "a mode may be misnamed, since {mode.name()} would shift by {pitch.signed(shift)} cents"
  }
}

pub type Basis = known | between | beyond

// `modes` has the overtones in order of fitted pitch.
pub type Fit {
  pub readonly overtones: Overtones,
  pub readonly known: List<Known>,
  pub readonly modes: List<Mode>,
  curve: Curve,
}
  // No overtone is skipped, counted twice or made up.
  claim is_permutation(@modes, @overtones.modes) and @modes.size == 734

fn is_mode(known: Known, mode: Mode) -> Bool {
  known.diameters == mode.diameters and known.circles == mode.circles
}

fn fitted_hertz(known: [Known], curve: Curve, overtones: Overtones, mode: Mode) -> F64 {
  match known.first_where(given => is_mode(given, mode)) {
    some(given) => given.hertz
    none => curve.hertz(overtones.ratio(mode))
  }
}

fn plot(overtones: Overtones, known: [Known]) -> List<Point> {
  var points = List<Point>()
  for i, given in known {
    mode = overtones.lowest(knowable_count).first_where(each => is_mode(given, each))
      else fail Refusal.not_knowable(given)
    if known[..i].any(earlier => is_mode(earlier, mode)) { fail Refusal.repeated(given) }
    points.push(Point { ratio: overtones.ratio(mode), hertz: given.hertz })
  }

  points
}

pub fn Fit.new(take overtones: Overtones, take known: List<Known>) -> Fit {
  require known.size > 0

  curve = Curve.through(plot(overtones, known))

  // The sort is stable, so equal pitches stay in ideal order.
  modes = overtones.modes.sorted_by(mode => fitted_hertz(known, curve, overtones, mode))
  fit = Fit { overtones, known, modes, curve }
  for mode in fit.overtones.modes {
    if not (fit.hertz(mode) > 0.0) { fail Refusal.no_pitch(mode) }
    shift = fit.shift(mode)
    if shift.abs() > greatest_shift { fail Refusal.too_far(mode, shift) }
  }

  fit
}

pub fn Fit.hertz(self, mode: Mode) -> F64 { fitted_hertz(@known, @curve, @overtones, mode) }

// The pitch that a mode with this ideal ratio would have.
pub fn Fit.hertz_at(self, ratio: F64) -> F64 { @curve.hertz(ratio) }

// The mode's pitch as a multiple of the first known mode's.
pub fn Fit.ratio(self, mode: Mode) -> F64 { @hertz(mode) / @curve.first().hertz }

// How many cents the mode is above that of an ideal head with the first known mode's pitch.
pub fn Fit.shift(self, mode: Mode) -> Int {
  pitch.cents_above(@hertz(mode), @curve.first().in_proportion(@overtones.ratio(mode)))
}

pub fn Fit.basis(self, mode: Mode) -> Basis {
  if @known.any(given => is_mode(given, mode)) { return :known }
  if @curve.spans(@overtones.ratio(mode)) { :between } else { :beyond }
}

// The known mode with the least ideal ratio, which needn't have the lowest pitch.
pub fn Fit.first_known(self) -> Mode {
  @overtones.modes.first_where(mode => @basis(mode) is :known) else panic("a fit has a known mode")
}

pub fn Fit.lowest(self, count: Count) -> [Mode] {
  // There are enough modes for any count that the command line accepts.
  claim never panics

  @modes[..count]
}
