import ./model
import ./overtones { Overtones }
import ./samples { fit_to }
import ./zeros { Zeros }

// Past 220, the zeros of order 0 alone are close enough, since they're under π apart.
test "the crowded overtones really are closer together than the margin" {
  set_time_limit(120s)
  var all = List<F64>()
  for row in Zeros.find(222.0).rows { all.extend(row[..row.size - 1]) }
  all.sort_by(zero => zero)
  for i in 1..all.size {
    if all[i] > crowded_ratio * all[0] {
      expect pitch.cents_above(all[i], all[i - 1]) < matching.margin
    }
  }
}

test "the list reaches past every rival of the highest peak that's compared with it" {
  expect pitch.cents_above(model.five_octaves, crowded_ratio) > matching.tolerance + matching.margin
}

// These are about the flattest and the steepest lines that the limit on shifts allows.
test "a fitted head's overtones are crowded there too, and the list reaches past every rival" {
  fitted = fit_to(Overtones.find(), "0,1=100 {each("0,4=980 3,3=991.7", "0,4=246 3,3=361.5")}")
  limit = fitted.hertz_at(crowded_ratio)
  pitches = fitted.modes.map(mode => fitted.hertz(mode))
  var widest = 0
  for i in 1..pitches.size {
    if pitches[i] > limit {
      widest = max(widest, pitch.cents_above(pitches[i], pitches[i - 1]))
    }
  }

  expect 0 < widest < matching.margin
  expect pitch.cents_above(pitches[733], limit) > widest + matching.margin
}
