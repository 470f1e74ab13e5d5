# Notes

## Open questions
- **Is the "lowest pitch" the head's lowest vibration?** It's taken to be that, mode (0,1). On a
  kettledrum the note that one hears is mode (1,1), so the report warns against entering that. If
  she does anyway, a peak can get a wrong "likely". The alternative is an option that says which
  mode her pitch is.
- **May two peaks match one overtone?** "Counted twice" is taken to be about the list of overtones.
  Uneven tension can split one overtone into two peaks, so each peak is judged alone, and the report
  warns when different peaks have the same likely match. The lowest pitch doesn't count as a peak
  for that, so with 110 Hz lowest, a peak at 113 Hz is likely (0,1) with no warning. The alternative
  is to warn there too, which would also flag a second reading of the same pitch.
- **Should values that are wrong but plausible be caught?** Only the checks that the spec asks for
  are made. A library that moves order 1 by 0.25 passes them, and lists (1,1) over a semitone sharp.
  The alternative is to check each zero against the orders on either side, where
  J(m-1) + J(m+1) has to be 0, at two more calls for each zero.
- **Should a library that crashes or hangs get exit code 1?** A crash gives a stack trace, no report
  and 101, and a hang lasts until she stops it. The alternative is a time limit on `jn`, which a
  busy machine could also reach, and catching the panic, which could blame the library for a bug here.

## Rules that must always hold
1. No overtone is skipped or counted twice.
2. Zeros of neighboring orders interlace. A root that breaks the pattern is rejected and searched
   for again, whichever of the two orders it's in. If that doesn't mend it, I get an error and no
   report.
3. A value from the C library that isn't finite and in range is never used.
4. If my peak fits two overtones about equally well, I'm told so, and neither is called likely.
5. If my peak fits no overtone, I'm told so, and I'm not sent to damp the nearest one.
6. A suggested damper is on the head, where that overtone moves, and never on one of its still
   circles. That goes for the distance as it's printed.

## Other rules that a user would notice
- Distances are rounded to whole cents before a peak is judged, so verdicts agree with what's printed.
- A rival counts even if it's just outside the tolerance: 49 cents against 51 is ambiguous.
- Peaks are compared with all the overtones, and not only those that `--count` lists.
- A likely match also names any other overtone that's within the tolerance.
- A peak over 30 times the lowest pitch is called ambiguous, with no candidates named.
- A peak below the lowest pitch that fits nothing gets a hint to check that pitch.
- The lowest pitch is itself listed and matched, as (0,1).
- A mode and its turned twin have one pitch, so they're one overtone.
- `--count` goes up to 734, which covers five octaves.
- The diameter needs its unit, and dampers are given in that unit. It doesn't affect the pitches.
- A diameter under 1e-308 of its unit is refused.
- A damper is given to 0.01 in, 0.1 cm or 1 mm. On a small head it gets more decimal places, if
  rounding would move it by over about a sixth of the space between its mode's still circles.
- If the library's zeros don't come to 734 overtones, or it puts a crest next to a still circle,
  there's an error and no report.
- An overtone's frequency is given to 0.1 Hz, or under 10 Hz to at least three digits.
- Notes are in equal temperament with A4 at 440 Hz, and are spelled with sharps.
