# Notes

## Open questions
None.

## Rules that must always hold
1. No overtone is skipped or counted twice, even if one order's values come back as its neighbor's.
2. Zeros of neighboring orders interlace, and are at least 0.5 apart. A root that breaks the pattern
   is rejected and searched for again, whichever of the two orders it's in. If that doesn't mend it,
   I get an error and no report.
3. A value from the C library that isn't finite and in range is never used.
4. If my peak fits two overtones about equally well, I'm told so, and neither is called likely.
5. If my peak fits no overtone, I'm told so, and I'm not sent to damp the nearest one.
6. A suggested damper is on the head, where that overtone moves, and never on one of its still
   circles. That goes for the distance as it's printed.
7. Each known mode has exactly the pitch that I gave, whatever order I give them in.
8. Fitting never skips an overtone or counts one twice, and the table is in order of fitted pitch.
9. My peaks are judged against the same pitches that the table shows, so 4 and 5 hold of those.
10. My ruler never changes a mode, a pitch or a verdict.
11. Without `--ruler`, my report is exactly as it would be if there were no such option.
12. A caution never changes a mode, a pitch, a verdict or the exit code.
13. At any mark that I'm sent to, the overtone moves at least half as much as at the exact distance.

## Other rules that a user would notice
- Distances are rounded to whole cents before a peak is judged, so verdicts agree with what's printed.
- A rival counts even if it's just outside the tolerance: 49 cents against 51 is ambiguous.
- Peaks are compared with all the overtones, and not only those that `--count` lists.
- A likely match also names any other overtone that's within the tolerance.
- Equally near rivals, and "also fits" lines, go in the table's order. Known modes get no favor.
- The lines about raised (0,n) modes go in the table's order, listed or not. A mode can have both one
  of those and an "also fits" line.
- A peak over the pitch of an ideal ratio of 30 is called ambiguous, with no candidates named. With
  `--known`, the verdict names that pitch.
- A peak that's below every mode and fits nothing gets a hint to check the lowest pitch, if (0,1) is
  known.
- Different peaks with the same likely match bring a caution. Neither `--lowest` nor `--known` counts
  as a peak for that.
- `--lowest` is a known (0,1), and is listed and matched as that. It or a `--known` is needed.
- A repeated `--lowest`, `--diameter`, `--count` or `--ruler` takes its last value. A repeated
  `--lowest` isn't a mode given twice, even with `--known`.
- Any `--known` gives the fitted report, even if it's only (0,1). A likely match that's `beyond` the
  known modes then says so.
- `--known M,N=HZ` has only digits in M and N, and no spaces. HZ has the limits of `--lowest`. The mode
  has to be among an ideal head's lowest 20, and can't be given twice, even at one pitch.
- Known pitches are plotted against their unrounded ideal ratios. A mode between two neighbors is on
  the line through them. One past the last is on the line through the last and the nearest that's at
  least 0.5 less, or if there's none, keeps its ideal proportion to the last. One before the first
  keeps its ideal proportion to the first.
- Modes with equal fitted pitches, before rounding, go in ideal order.
- A fit is refused if any of the 734 modes, listed or not, has no positive pitch or a shift of over
  1200 cents either way. Shifts are rounded to whole cents first.
- Those two refusals, and the caution about an unusual shift, say to leave out the (0,n) modes on a
  closed shell only if one is known, counting `--lowest`.
- The caution about an unusual shift is given once, for the first such known mode in the table's
  order, listed or not. It goes by whole cents, so -200 and +500 bring none.
- A mode and its turned twin have one pitch, so they're one overtone.
- `--count` goes up to 734, which covers five octaves.
- The diameter needs its unit, and dampers are given in that unit. It doesn't affect the pitches.
- A diameter under 1e-308 of its unit is refused.
- Without `--ruler`, a damper is given to 0.01 in, 0.1 cm or 1 mm. On a small head it gets more
  decimal places, if rounding would move it by over about a sixth of the space between its mode's
  still circles.
- `--ruler` is exactly `1/2`, `1/4`, `1/8`, `1/16` or `1/32`, and needs a diameter in inches.
- With `--ruler`, a damper is given at the mark nearest its exact distance, and halfway goes toward
  the center. It's written as whole inches and a fraction in lowest terms, without a part that's
  zero. If both are zero, which only the "Or at" of a (0,n) mode can be, it's `0 in`.
- A mark is no place for a damper if it's off the head, or within that same sixth of a space of the
  rim, a still circle or a still center, or if it breaks rule 13. Just that distance is then given in
  decimals, as it is without `--ruler`. Any other nearest mark is used, even if it's across a still
  circle, or "Damper" and "Or at" then agree.
- If the library's zeros don't come to 734 overtones, or it puts a crest next to a still circle,
  there's an error and no report.
- An overtone's frequency is given to 0.1 Hz, or under 10 Hz to at least three digits. A known mode's
  is printed that way too, but all of its digits are used.
- Notes are in equal temperament with A4 at 440 Hz, and are spelled with sharps.
