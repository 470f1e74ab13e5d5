# Drumhead Overtone Finder

Predicts an ideal drumhead's overtones, matches them to the peaks that you've measured, and says how
far from the center to try a damper.

Build it with `stet build`, which needs a C compiler and the GNU C library. Keep tmp/main beside its
folder, tmp/main.foreign. Give it the diameter (in, cm or mm), the lowest pitch and any peaks, in Hz:

    tmp/main --diameter 14in --lowest 110 176 399 205

It lists the lowest 12 modes (`--count` changes that) with their notes and dampers, and then:

    Peak at 176 Hz (F3 +14): likely (1,1).
      Mode   Frequency   Peak is   Damper  Or at  Pair
      (1,1)   175.3 Hz  +7 cents  3.36 in      -   90°

    Peak at 399 Hz (G4 +31): AMBIGUOUS. It fits 2 overtones about equally well.
      Mode   Frequency    Peak is   Damper    Or at  Pair
      (5,1)   401.2 Hz  -10 cents  5.12 in        -   18°
      (0,3)   395.8 Hz  +14 cents   center  5.67 in     -

    Peak at 205 Hz (G#3 -22): NO MATCH. It fits no overtone within 50 cents.
      It's -236 cents from the nearest, (2,1) at 234.9 Hz.
      It may be a shifted overtone, or come from the shell, air or hardware.

A peak fits an overtone within 50 cents, and is ambiguous if a second one is no more than 25 cents
further away. The report ends by explaining its columns. Air and the shell can shift a real drum's
pitches by over a semitone, so **test a match with tape or a fingertip before you cut anything.**

It exits with 0 after a report, whatever the verdicts, 1 if the C library's values can't be trusted,
2 for a wrong argument, and 3 if the output was lost.

## How it works
Mode (m,n)'s frequency is proportional to the nth zero of the Bessel function of order m. The values
come from `jn`, in a sandbox with no network and none of your files. Each order is scanned for changes
of sign, and each is narrowed by bisection. If a root doesn't interlace with the order below, that
order is searched again on a finer grid, for up to three searches in all.

## How sure it is
**Proved**
- Given the table of zeros, each one in range becomes exactly one overtone, none is made up, and
  they're in order of pitch.
- Given a peak's distance from each overtone, "no match" is the verdict exactly when none is within
  50 cents. "Likely" is only the verdict when one is, and every other is over 25 cents further away.
  "Ambiguous" names at least two overtones, and exactly those within 25 cents of the best fit.

**Checked on every run,** with a proof that the check can't be skipped
- Each value that's used from `jn` is finite and in range.
- The zeros of neighboring orders interlace, each order's zeros go past the end of the range, and
  order 0's lie where theory puts them.
- A damper's spot is inside the rim.

**Only tested**
- That the zeros are the true ones. All 734 that the program uses are compared with mpmath's.
- That a rejected root is searched for again, by using a library that gives wrong signs.
- That each damper is on a crest of its mode, for all 734 modes.
- That every peak over 30 times the lowest pitch really is ambiguous.
- Reading the arguments, working out frequencies, notes and distances, and wording the report. The
  printed verdicts are compared with a plain model's.
