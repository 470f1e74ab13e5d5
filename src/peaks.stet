// Judges measured peaks against a head's overtones. peak_report.stet puts the verdicts into words.
import ./fit { Fit }
import ./head { Hertz }
import ./matching
import ./overtones { Mode }
import ./pitch

// Above the pitch of this ideal ratio, neighboring overtones are always closer than the matching
// margin, so every peak is ambiguous. It's far enough below the end of the list that a peak under
// it has all of its rivals listed. The limit on a fit's shifts keeps both true of a fitted head.
pub const crowded_ratio = 30.0

// A peak that's up to this many cents above a (0,n) mode may be that mode, on a closed shell.
const greatest_rise = 100

// A mode that a peak is compared with, its pitch, and how many cents the peak is above that.
pub data Candidate { mode: Mode, hertz: F64, cents: Int }

// The one mode that a peak likely is, and the others that it could still be.
pub data Match {
  best: Candidate,
  lesser: List<Candidate>,  // These are within the tolerance too.
  raised: List<Candidate>,  // It may be one of these (0,n) modes, if trapped air has raised it.
}

// All the lists in a verdict are in the table's order.
pub type Verdict =
  | likely(Match)
  | ambiguous(rivals: List<Candidate>)
  | no_match(nearest: Candidate, doubts_lowest: Bool)
  | crowded(above_hertz: F64)

// Every mode, in the table's order, with its own pitch and its distance from the peak.
pub spec fn candidates_of(fit: Fit, peak: Hertz) -> [Candidate] {
  fit.modes.map(mode => {
    Candidate { mode, hertz: fit.hertz(mode), cents: pitch.cents_above(peak, fit.hertz(mode)) }
  })
}

pub spec fn is_crowded(fit: Fit, peak: Hertz) -> Bool { peak > fit.hertz_at(30.0) }

pub spec fn fits_nothing(all: [Candidate]) -> Bool {
  every each in all { each.cents.abs() > 50 }
}

// Whether this mode fits, and no other is nearly as close.
pub spec fn fits_alone(all: [Candidate], chosen: Int) -> Bool {
  0 <= chosen < all.size and all[chosen].cents.abs() <= 50 and every at, each in all {
    at == chosen or each.cents.abs() > all[chosen].cents.abs() + 25
  }
}

// Whether this mode is the closest, or nearly as close.
pub spec fn is_rival(all: [Candidate], candidate: Candidate) -> Bool {
  every each in all { candidate.cents.abs() <= each.cents.abs() + 25 }
}

pub spec fn is_right(verdict: Verdict, fit: Fit, peak: Hertz) -> Bool {
  if is_crowded(fit, peak) { return verdict is :crowded(_) }
  all = candidates_of(fit, peak)
  match verdict {
    :likely(found) => any at, each in all { identical(found.best, each) and fits_alone(all, at) }
    :ambiguous(rivals) => not fits_nothing(all)
      and rivals.size >= 2
      and identical(rivals[..], all.filter(each => is_rival(all, each))[..])
    :no_match(nearest, _) => fits_nothing(all)
      and (any each in all { identical(nearest, each) })
      and every each in all { nearest.cents.abs() <= each.cents.abs() }
    :crowded(_) => false
  }
}

fn compare(fit: Fit, peak: Hertz, mode: Mode) -> Candidate {
  hertz = fit.hertz(mode)
  Candidate { mode, hertz, cents: pitch.cents_above(peak, hertz) }
}

fn Candidate.fits(self) -> Bool { @cents.abs() <= matching.tolerance }

// Once she has given a (0,n) mode, the fit has already allowed for any trapped air.
fn Candidate.may_be_raised(self, fit: Fit) -> Bool {
  @mode.shape.diameters == 0 and 0 < @cents <= greatest_rise and not fit.knows_order_zero()
}

fn match_with(best: Candidate, nearby: [Candidate], fit: Fit) -> Match {
  others = nearby.filter(each => each.mode != best.mode)
  Match {
    best,
    lesser: others.filter(each => each.fits()),
    raised: others.filter(each => each.may_be_raised(fit)),
  }
}

// The modes are in order of pitch, so a peak that's below the first is below them all.
fn is_below_every_mode(fit: Fit, peak: Hertz) -> Bool { compare(fit, peak, fit.modes[0]).cents < 0 }

// Taking the rivals by their positions, in rising order, gives each of them once.
proof fn positions_give_the_rivals(all: [Candidate], positions: [Size], end: Size) {
  require end <= all.size
  require every at in positions { at < end }
  require every i in 1..positions.size { positions[i - 1] < positions[i] }
  require every at in 0..end { positions.has(at) == is_rival(all, all[at]) }

  claim identical(positions.map(at => all[at]), all[..end].filter(each => is_rival(all, each)))

  if end > 0 {
    if is_rival(all, all[end - 1]) {
      positions_give_the_rivals(all, positions[..positions.size - 1], end - 1)
    } else {
      positions_give_the_rivals(all, positions, end - 1)
    }
  }
}

pub fn judge(fit: Fit, peak: Hertz) -> Verdict {
  claim is_right(result, fit, peak)

  crowding = fit.hertz_at(crowded_ratio)
  if peak > crowding { return :crowded(crowding) }

  // Only the few modes that matter are made into candidates, since all 734 would be slower.
  modes = fit.modes
  offsets = modes.map(mode => pitch.cents_above(peak, fit.hertz(mode)))
  distances = offsets.map(cents => Size(cents.abs()))
  spec all = candidates_of(fit, peak)
  prove every at, each in all {
    identical(each, compare(fit, peak, modes[at])) and distances[at] == each.cents.abs()
  }

  match matching.choose(distances) {
    :likely(chosen) => {
      reach = max(matching.tolerance, greatest_rise)
      nearby = matching.within_reach(distances, reach).map(at => compare(fit, peak, modes[at]))
      :likely(match_with(compare(fit, peak, modes[chosen]), nearby, fit))
    }
    :ambiguous(positions) => {
      rivals = positions.map(at => compare(fit, peak, modes[at]))
      prove identical(rivals[..], positions.map(at => all[at]))
      proof positions_give_the_rivals(all, positions, all.size)
      :ambiguous(rivals)
    }
    :no_fit(nearest) => {
      doubts_lowest = is_below_every_mode(fit, peak) and fit.knows_lowest()
      :no_match(compare(fit, peak, modes[nearest]), doubts_lowest)
    }
  }
}
