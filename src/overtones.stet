// The vibrations of an ideal head, in order of pitch. Each Bessel zero gives one.
import ./shape { Shape }
import ./zeros { Zeros }

// The list ends at this zero. It's just over 32 times the first, so the list covers five octaves.
const zero_limit = 77.0

// This many Bessel zeros are under zero_limit.
const mode_count = 734

pub type Count = Int where 1 <= it <= mode_count, "must be from 1 to 734, which covers five octaves"

// The library's zeros interlaced, but this many of them were in range, and not mode_count.
pub data WrongCount { found: Size }

// A mode's frequency is proportional to its zero.
pub data Mode { shape: Shape, zero: F64 }

pub type Overtones { pub readonly zeros: Zeros, pub readonly modes: List<Mode> }
  // No overtone is skipped, counted twice or made up.
  claim lists_each_zero_once(@zeros, @modes)
  claim every mode in @modes { is_in_table(@zeros, mode) }
  claim every i in 1..@modes.size { @modes[i - 1].zero <= @modes[i].zero }
  claim @zeros.limit == 77.0 and @modes.size == 734

pub fn Overtones.find() -> Overtones {
  zeros = Zeros.find(zero_limit)
  modes = modes_by_pitch(zeros)
  if modes.size != mode_count { fail WrongCount { found: modes.size } }
  Overtones { zeros, modes }
}

// The mode's frequency as a multiple of the lowest pitch.
pub fn Overtones.ratio(self, mode: Mode) -> F64 { mode.zero / @zeros.rows[0][0] }

// Whether the mode is one of the table's, with its own zero, and isn't past the limit.
spec fn is_in_table(zeros: Zeros, mode: Mode) -> Bool {
  0 <= mode.shape.diameters < zeros.rows.size
    and 1 <= mode.shape.circles < zeros.rows[mode.shape.diameters].size
    and identical(mode.zero, zeros.rows[mode.shape.diameters][mode.shape.circles - 1])
    and mode.zero <= zeros.limit
}

spec fn times_listed(modes: [Mode], diameters: Int, circles: Int) -> Int {
  modes.count(mode => mode.shape.diameters == diameters and mode.shape.circles == circles)
}

spec fn lists_each_zero_once(zeros: Zeros, modes: [Mode]) -> Bool {
  every order, row in zeros.rows {
    every i, zero in row {
      if zero <= zeros.limit { times_listed(modes, order, i + 1) == 1 }
    }
  }
}

fn modes_by_pitch(zeros: Zeros) -> List<Mode> {
  claim lists_each_zero_once(zeros, result)
  claim every mode in result { is_in_table(zeros, mode) }
  claim every i in 1..result.size { result[i - 1].zero <= result[i].zero }

  var modes = List<Mode>()
  for diameters, row in zeros.rows {
    // A row's last zero is past the limit, where other rows may have gaps.
    for circles in 1..row.size {
      invariant every order: Int, n: Int {
        times_listed(modes, order, n)
          == if 0 <= order < diameters and 1 <= n < zeros.rows[order].size {
            1
          } else if order == diameters and 1 <= n < circles {
            1
          } else {
            0
          }
      }

      modes.push(Mode { shape: Shape { diameters, circles }, zero: row[circles - 1] })
    }
  }

  modes.sort_by(mode => mode.zero)
  modes
}
