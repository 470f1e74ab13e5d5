# Notes

## Rules that must always hold
1. No overtone is skipped or counted twice, even if one order's values come back as its neighbor's.
   Fitted or not, the table is in order of pitch.
2. Zeros of neighboring orders interlace, and are at least 0.5 apart. A root that breaks the pattern
   is rejected and searched for again, whichever of the two orders it's in. If that doesn't mend it,
   I get an error and no report.
3. A value from the C library that isn't finite and in range is never used.
4. My peaks are judged against the pitches that the table shows. If one fits two overtones about
   equally well, I'm told so, and neither is called likely. If it fits none, I'm told so, and I'm not
   sent to damp the nearest one.
5. A damper's distance, as it's printed, is on the head, where that overtone moves, and never on one
   of its still circles. At a ruler's mark, it moves at least half as much as at the exact distance.
6. Each known mode has exactly the pitch that I gave, whatever order I give them in.
7. Neither my ruler nor a caution ever changes a mode, a pitch or a verdict, and a caution never
   changes the exit code.

## Other rules that a user would notice
### Arguments
- `--lowest` or a `--known` is needed. Any `--known` gives the fitted report, even if it's only (0,1).
- A repeated `--lowest`, `--diameter`, `--count` or `--ruler` takes its last value. A repeated
  `--lowest` isn't a mode given twice, even with `--known`.
- `--known M,N=HZ` has only digits in M and N, and no spaces. HZ has the limits of `--lowest`. A mode
  can't be given twice, even at one pitch.
- `--count` goes up to 734, which covers five octaves.
- A diameter under 1e-308 of its unit is refused. The diameter doesn't affect the pitches.

### Pitches
- A mode and its turned twin have one pitch, so they're one overtone.
- Known pitches are plotted against their unrounded ideal ratios. A mode between two neighbors is on
  the line through them. One past the last is on the line through the last and the nearest that's at
  least 0.5 less, or if there's none, keeps its ideal proportion to the last. One before the first
  keeps its ideal proportion to the first.
- Modes with equal fitted pitches, before rounding, go in ideal order.
- A fit's refusal and its caution go by shifts in whole cents, and look at modes that aren't listed
  too. The caution follows the table, and is given once, for the first known mode in the table's order
  that calls for it.
- An overtone's frequency is given to 0.1 Hz, or under 10 Hz to at least three digits. A known mode's
  is printed that way too, but all of its digits are used.
- Notes are in equal temperament with A4 at 440 Hz, and are spelled with sharps.

### Peaks
- Distances are rounded to whole cents before a peak is judged, so verdicts agree with what's printed.
- A rival counts even if it's just outside the tolerance: 49 cents against 51 is ambiguous.
- Peaks are compared with all the overtones, and not only those that `--count` lists.
- A likely match also names any other overtone that's within the tolerance. In a fitted report, one
  that's `beyond` the known modes says so.
- Equally near rivals, "also fits" lines and the lines about raised (0,n) modes go in the table's
  order. Known modes get no favor, and a mode can have both kinds of line.
- A peak among the crowded overtones has no candidates named. With `--known`, its verdict names the
  pitch where the crowding begins.
- A peak that's below every mode and fits nothing gets a hint to check the lowest pitch, if (0,1) is
  known.
- Different peaks with the same likely match bring a caution. Neither `--lowest` nor `--known` counts
  as a peak for that.

### Dampers
- Without `--ruler`, a damper is given in the diameter's unit, to 0.01 in, 0.1 cm or 1 mm. On a small
  head it gets more decimal places, if rounding would move it by over about a sixth of the space
  between its mode's still circles.
- A distance that's halfway between two marks goes toward the center. A mark is written as whole
  inches and a fraction in lowest terms, without a part that's zero. If both are zero, which only the
  "Or at" of a (0,n) mode can be, it's `0 in`.
- A mark is too near where its mode is still if it's within that same sixth of a space of the rim, a
  still circle or a still center. A nearest mark that isn't ruled out is used even if it's across a
  still circle, or "Damper" and "Or at" then agree.

### The C library
- An order whose zeros break the pattern is searched up to three times, each on a finer grid. Then the
  search starts over from order 0, and only gives up when that gets no further.
- If the library's zeros don't come to 734 overtones, or it puts a crest next to a still circle,
  there's an error and no report. If it crashes, there's a message, a stack trace and no report.
