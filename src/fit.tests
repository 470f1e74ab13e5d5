import random
import ./model
import ./samples { fit_to }

fn names(modes: [Mode]) -> Text { modes.map(mode => "{mode.shape}").join(" ") }

test "modes swap places, and the first known mode still goes by ideal ratio" {
  fit = fit_to(Overtones.find(), "0,2=250 2,1=260")
  expect names(fit.lowest(5)) == "(0,1) (1,1) (0,2) (2,1) (3,1)"
  expect "{fit.first_known().shape}" == "(2,1)" and fit.ratio(fit.modes[2]) == 250.0 / 260.0
  expect fit.lowest(5).map(mode => fit.shift(mode)) == [0, 0, -193, 0, -193]
}

test "equal pitches go in ideal order" {
  fit = fit_to(Overtones.find(), "4,1=300.1 3,3=600 2,1=300.1")
  expect names(fit.modes.filter(mode => fit.hertz(mode) == 300.1))
    == "(2,1) (0,2) (3,1) (1,2) (4,1)"
}

test "a mode is known, between the known ones, or beyond them on either side" {
  fit = fit_to(Overtones.find(), "3,1=298 1,1=150")
  expect fit.lowest(6).map(mode => fit.basis(mode))
    == [:beyond, :known, :between, :between, :known, :beyond]
}

test "only the lowest 20 modes can be known, and each only once" {
  ideal = Overtones.find()
  expect fit_to(ideal, "3,3=600") succeeds
  for value in ["1,4=600", "0,0=600", "1,0=600", "999,1=600"] {
    expect fit_to(ideal, value) fails :not_knowable(_)
  }

  expect fit_to(ideal, "1,1=150 2,1=227 1,1=150") fails :repeated(_)
  expect fit_to(ideal, "1,1=150 1,1=151") fails :repeated(_)
}

// With (2,1) at 100 Hz, an ideal (0,2) is at 107.486 Hz.
test "a shift can be 1200 whole cents either way, and no more" {
  ideal = Overtones.find()
  expect fit_to(ideal, "2,1=100 0,2=215.02") succeeds
  expect fit_to(ideal, "2,1=100 0,2=215.05") fails :too_far(_, 1201)
  expect fit_to(ideal, "2,1=100 0,2=53.73") succeeds
  expect fit_to(ideal, "2,1=100 0,2=53.72") fails :too_far(_, -1201)
}

test "a fit is refused for a mode that's far past the known ones" {
  ideal = Overtones.find()
  expect fit_to(ideal, "0,1=110 1,1=245") fails :too_far(_, 1201)
  expect fit_to(ideal, "0,1=110 1,1=141") fails :too_far(_, -1201)
}

test "a line that falls below 0 Hz is refused" {
  expect fit_to(Overtones.find(), "1,1=300 2,1=202") fails :too_far(_, _)
  expect fit_to(Overtones.find(), "0,1=100 0,2=450 2,2=690 5,1=720 1,3=215") fails :no_pitch(_)
}

test "random fits and refusals agree with the model, whatever order the modes are given in" {
  set_time_limit(120s)
  ideal = Overtones.find()
  modes = model.ideal_modes()
  var rng = random.new(1), refusals = 0
  for _ in 0..300 {
    known = model.draw_known(edit rng, modes)
    expected = model.fitted(modes, known) else {
      expect Fit.new(ideal, known) fails :no_pitch(_) | :too_far(_, _)
      refusals += 1
      continue
    }

    fit = Fit.new(ideal, known)
    reversed = Fit.new(ideal, known.reversed())
    for i, row in expected {
      mode = fit.modes[i]
      expect "{mode.shape}" == row.name and fit.basis(mode).name == row.basis
      expect F64(fit.shift(mode)) == row.shift and (fit.hertz(mode) / row.hertz - 1.0).abs() < 1e-7
      expect row.basis != "known" or fit.hertz(mode) == row.hertz
      expect reversed.modes[i] == mode and reversed.hertz(mode) == fit.hertz(mode)
    }
  }

  expect 30 < refusals < 150
}
