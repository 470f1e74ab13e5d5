# Drumhead Overtone Finder

Predicts an ideal drumhead's overtones, matches them to the peaks that you've measured, and says how
far from the center to try a damper.

Build it with `stet build`, which needs a C compiler and the GNU C library. Keep tmp/main beside its
folder, tmp/main.foreign. Give it the diameter (in, cm or mm), the lowest pitch and any peaks, in Hz:

    tmp/main --diameter 14in --lowest 110 176 399 205

It lists the lowest 12 modes (`--count` changes that) with their notes and dampers, and then:

    Peak at 176 Hz (F3 +14): likely (1,1).
      Mode   Frequency   Peak is   Damper  Or at  Pair
      (1,1)   175.3 Hz  +7 cents  3.36 in      -   90°

    Peak at 399 Hz (G4 +31): AMBIGUOUS. It fits 2 overtones about equally well.
      Mode   Frequency    Peak is   Damper    Or at  Pair
      (5,1)   401.2 Hz  -10 cents  5.12 in        -   18°
      (0,3)   395.8 Hz  +14 cents   center  5.67 in     -

    Peak at 205 Hz (G#3 -22): NO MATCH. It fits no overtone within 50 cents.
      It's -236 cents from the nearest, (2,1) at 234.9 Hz.
      It may be a shifted overtone, or come from the shell, air or hardware.

A peak fits an overtone within 50 cents, and is ambiguous if a second one is no more than 25 cents
further away. The report ends by explaining its columns. Air and the shell can shift a real drum's
pitches by over a semitone, so **test a match with tape or a fingertip before you cut anything.**

It exits with 0 after a report, whatever the verdicts, 1 if the C library's values can't be trusted,
2 for a wrong argument or a missing main.foreign, and 3 if the report couldn't be written. If the C
library crashes, it says that the library's process ended, prints no report, and exits with 101.

## How it works
Mode (m,n)'s frequency is proportional to the nth zero of the Bessel function of order m. The values
come from `jn`, in a sandbox with no network and none of your files. Each order is scanned for changes
of sign, and each is narrowed by bisection. If a root doesn't interlace with the order below, that
order is searched again on a finer grid, for up to three searches in all. If it still doesn't fit, the
false root may be in a lower order, so the search starts over from order 0. It only gives up when
starting over gets no further.

## How sure it is
**Proved**
- Each zero in range that the search found becomes exactly one overtone, none is made up, and they're
  in order of pitch. That holds of the list that the report reads. The table's rows are the first
  `--count` of them, each with its own name and frequency.
- Each peak's paragraph opens with its own verdict. Up to 30 times the lowest pitch, the peak is
  compared with every overtone. It's NO MATCH exactly when none is within 50 cents, and "likely",
  with that overtone's name, exactly when one is and every other is over 25 cents further away.
  Anything else is AMBIGUOUS.
- The rows under a verdict are for exactly the overtones within 25 cents of the best fit, each with
  its own name, frequency and distance. They're worked out for each compared peak that fits, and no
  damper is worked out for one that fits nothing.
- A narrowed root is inside its bracket. An order is only given up on after three searches, and the
  whole search only after it has started over.
- Once a value from `jn` is refused or the whole search has given up, no report is printed.
- The report is for the head and the count that you gave, and has a paragraph for every peak. It's
  printed whole, once and with nothing else, and the exit code is 0 exactly when that worked.

The proofs stop at the cells of a table and the opening words of a paragraph, so getting the cells
into a printed table is only tested. They take as given the code that names a mode, works out a
frequency or a distance in cents, and reads back a printed length. They don't say that a run gives a
report.

**Checked on every run,** with a proof that the check can't be skipped
- Each value that's used from `jn` is finite and in range.
- The zeros of neighboring orders interlace, each order's zeros go past the end of the range, and
  order 0's lie where theory puts them.
- There are exactly 734 overtones, so there are enough for any `--count`.
- A damper's distance, as it's printed, is inside the rim. It's clear of the rim, of its mode's still
  circles and of a still center, by about a sixth of the space between two circles.

A library whose values are wrong but plausible could pass these checks.

**Only tested**
- That the zeros are the true ones. All 734 are compared with mpmath's, as are the names, frequencies
  and notes that are printed for them. A printed frequency is within half a percent, however low.
- That searching again mends a rejected root, in whichever order it is, by using libraries that give
  wrong signs or shifted values.
- That a root is only taken where the values really cross zero, and not where they jump or stay at 0.
- That each damper is on a crest of its mode, for all 734 modes. Their printed distances are compared
  with mpmath's still circles, on heads of many sizes in each unit.
- That every peak over 30 times the lowest pitch really is ambiguous, and that a peak under that has
  no rival past the end of the list.
- Reading the arguments, working out distances in cents, laying out the tables, and the rest of the
  wording: the nearest overtone of a NO MATCH, "also fits" and the cautions. The printed verdicts and
  distances are compared with a plain model's.
- Each exit code, and the messages about the library. One test builds C code that really crashes.
