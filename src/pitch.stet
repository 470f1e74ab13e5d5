// Frequencies, the intervals between them, and their notes in equal temperament.

const concert_a = 440.0
const cents_from_c0_to_a4 = 5700
const note_names: List<Text> = ["C", "C#", "D", "D#", "E", "F", "F#", "G", "G#", "A", "A#", "B"]

// How far a frequency is above another, to the nearest cent. Both have to be positive and finite.
pub fn cents_above(hertz: F64, base: F64) -> Int {
  // Dividing first could overflow.
  (1200.0 * (hertz.log2() - base.log2())).round().to_int() else panic("not a frequency")
}

pub fn signed(cents: Int) -> Text {
  if cents < 0 { "{cents}" } else { "+{cents}" }
}

// The nearest note, and how many cents sharp of it the frequency is, as in "F3 +6".
pub fn note(hertz: F64) -> Text {
  cents = cents_from_c0_to_a4 + cents_above(hertz, concert_a)
  semitones = (cents + 50).floor_div(100)
  name = note_names[semitones.floor_mod(12)]
  "{name}{semitones.floor_div(12)} {signed(cents - 100 * semitones)}"
}

test cents_above {
  880.0, 440.0  => 1200
  440.0, 660.0  => -702
  1e300, 1e-300 => 2_391_788
}

test note {
  440.0   => "A4 +0"
  261.63  => "C4 +0"
  246.94  => "B3 +0"
  255.0   => "C4 -44"
  452.8   => "A#4 -50"
  452.6   => "A4 +49"
  15.4339 => "B-1 +0"
}
