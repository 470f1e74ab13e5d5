// Predicts a real head's pitch at any ideal ratio, by straight lines through the known pitches.
import ./head { Hertz }
import ./pitch

// A known mode's ideal ratio, and the pitch that it really has.
pub data Point { ratio: F64, hertz: Hertz }

// Two points that are closer than this in ratio are too close to give a slope to go on with.
const least_span = 0.5

pub type Curve { pub readonly points: List<Point> }
  claim @points.size > 0

pub fn Curve.through(points: [Point]) -> Curve {
  require points.size > 0

  claim is_permutation(result.points, points)

  Curve { points: points.sorted_by(point => point.ratio) }
}

pub fn Curve.first(self) -> Point { @points[0] }

fn Curve.last(self) -> Point { @points[@points.size - 1] }

// The pitch at this ratio of an ideal head that has the point's pitch.
fn Point.in_proportion(self, ratio: F64) -> F64 { @hertz * (ratio / @ratio) }

// In this form a level line gives exactly its points' pitch, so the modes on it tie.
fn on_line(from: Point, to: Point, ratio: F64) -> F64 {
  from.hertz + (to.hertz - from.hertz) * ((ratio - from.ratio) / (to.ratio - from.ratio))
}

// A line that falls can give a pitch of 0 or less.
pub fn Curve.hertz(self, ratio: F64) -> F64 {
  below =
    @points.last_where(point => point.ratio <= ratio) else return @first().in_proportion(ratio)
  if @points.first_where(point => point.ratio > ratio) is some(above) {
    return on_line(below, above, ratio)
  }

  match @points.last_where(point => below.ratio - point.ratio >= least_span) {
    some(earlier) => on_line(below, earlier, ratio)
    none => below.in_proportion(ratio)
  }
}

// How many cents the pitch is above this ratio's on an ideal head with the first point's pitch.
pub fn Curve.shift(self, ratio: F64, hertz: F64) -> Int {
  pitch.cents_above(hertz, @first().in_proportion(ratio))
}

pub fn Curve.spans(self, ratio: F64) -> Bool { @first().ratio <= ratio <= @last().ratio }
