import ./bessel { Libm }
import ./fakes { Cached, Confused, Shifted }
import ./model

// The ratios are from Fletcher and Rossing, The Physics of Musical Instruments.
test "the first twelve modes are the textbook's" {
  overtones = Overtones.find()
  listed = overtones.modes[..12].map(mode => "{mode.shape} {overtones.ratio(mode).to_fixed(2)}")
  expect listed.join(" ")
    == "(0,1) 1.00 (1,1) 1.59 (2,1) 2.14 (0,2) 2.30 (3,1) 2.65 (1,2) 2.92 "
      + "(4,1) 3.16 (2,2) 3.50 (0,3) 3.60 (5,1) 3.65 (3,2) 4.06 (6,1) 4.13"
}

test "the list rises all the way, and covers five octaves" {
  overtones = Overtones.find()
  modes = overtones.modes
  expect modes.size == 734  // This many of the zeros in test/reference/zeros.txt are under 77.
  for i in 1..modes.size { expect modes[i - 1].zero < modes[i].zero }
  expect model.five_octaves * modes[0].zero < overtones.zeros.limit
}

test "zeros that interlace, but leave some overtones out of range, give an error" {
  with Libm = Shifted {} { expect Overtones.find() fails WrongCount { .. } }
}

// Order 70 is the last that's searched, and only shows that it has no zero in range.
test "whichever order comes back as its neighbor, the overtones are the true ones or there are none"
    with Libm = Cached {} {
  set_time_limit(120s)
  truth = Overtones.find().modes
  for order in 0..=70 {
    for other in [order - 1, order + 1].filter(each => each >= 0) {
      with Libm = Confused { order, other, mending: :never_mends } {
        found = Overtones.find() catch _ { continue }
        expect order == 70 and found.modes == truth
      }
    }
  }
}
