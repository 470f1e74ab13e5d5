# Drumhead Overtone Finder

Predicts a drumhead's overtones, matches them to the peaks that you've measured, and says how far
from the center to try a damper. The overtones are an ideal head's, or are fitted to modes you know.

Build it with `stet build`, which needs a C compiler and the GNU C library. Keep tmp/main beside its
folder, tmp/main.foreign. Give it the diameter (in, cm or mm), the lowest pitch and any peaks, in Hz:

    tmp/main --diameter 14in --lowest 110 176 399 205

It lists the lowest 12 modes (`--count` changes that) with their notes and dampers, and then:

    Peak at 176 Hz (F3 +14): likely (1,1).
      Mode   Frequency   Peak is   Damper  Or at  Pair
      (1,1)   175.3 Hz  +7 cents  3.36 in      -   90°

    Peak at 399 Hz (G4 +31): AMBIGUOUS. It fits 2 overtones about equally well.
      Mode   Frequency    Peak is   Damper    Or at  Pair
      (5,1)   401.2 Hz  -10 cents  5.12 in        -   18°
      (0,3)   395.8 Hz  +14 cents   center  5.67 in     -

    Peak at 205 Hz (G#3 -22): NO MATCH. It fits no overtone within 50 cents.
      It's -236 cents from the nearest, (2,1) at 234.9 Hz.
      It may be a shifted overtone, or come from the shell, air or hardware.

A peak fits an overtone within 50 cents, and is ambiguous if a second one is no more than 25 cents
further away. The report ends by explaining its columns. Air and the shell can shift a real drum's
pitches by over a semitone, so **test a match with tape or a fingertip before you cut anything.**

## Fitting to modes that you know
If you can identify a few modes, give each one as `--known M,N=HZ` (or `-k`), in any order, and the
rest are predicted from them. They have to be among an ideal head's lowest 20. `--lowest` counts as a
known (0,1), and you can then leave it out. For a kettledrum, give the note that you hear as (1,1).

    tmp/main -d 14in -l 110 -k 1,1=187.4 -k 3,1=328.3 -n 7 259.3 395.6

    Your 14 in head, fitted to 3 known modes:

    Mode   Ratio  Frequency  Note     Shift  Basis     Damper    Or at   Pair
    (0,1)  1.000   110.0 Hz  A2 +0       +0  known     center        -      -
    (1,1)  1.704   187.4 Hz  F#3 +22   +116  known    3.36 in        -    90°
    (2,1)  2.359   259.5 Hz  C4 -14    +172  between  4.16 in        -    45°
    (0,2)  2.552   280.7 Hz  C#4 +22   +184  between   center  4.86 in      -
    (3,1)  2.985   328.3 Hz  E4 -7     +204  known    4.61 in        -    30°
    (1,2)  3.304   363.4 Hz  F#4 -31   +215  beyond   1.84 in  5.32 in    90°
    (4,1)  3.592   395.1 Hz  G4 +14    +224  beyond   4.91 in        -  22.5°

    Peak at 259.3 Hz (C4 -15): likely (2,1).
      Mode   Frequency   Peak is   Damper  Or at  Pair
      (2,1)   259.5 Hz  -1 cents  4.16 in      -   45°

    Peak at 395.6 Hz (G4 +16): likely (4,1).
      Mode   Frequency   Peak is   Damper  Or at   Pair
      (4,1)   395.1 Hz  +2 cents  4.91 in      -  22.5°
      (4,1) is beyond your known modes, so its pitch is less certain.

Without the fit, 259.3 Hz would be called (0,2). But **the fit is an estimate.** It draws straight
lines through your pitches, plotted against their modes' ideal ratios. So it's surer `between` your
modes than `beyond` them, and a misnamed mode spoils both. It's refused if any mode would have no
positive pitch, or a shift of over an octave from ideal.

If a known mode's shift is under -200 cents or over +500, a caution follows the table. Here (1,1)'s
pitch was given as (2,1), with `-d 14in -l 110 -k 2,1=175.3`:

    CAUTION: your (2,1) has a shift of -507 cents, which is unusual.
      Check the names of all your known modes before you trust this fit.
      On a closed shell, leave out --lowest and every other (0,n) mode.

**Having no caution doesn't show that your names are right.** It misses a mistake that leaves every
shift in that range, such as giving (2,1)'s pitch as (0,2), which is only -125 cents. It misses names
that are all out by about the same interval, since shifts are measured from your first known mode. So it
never questions a single known mode. And it can question right names, on a drum that's far from ideal.

To identify a mode, watch a spectrum while you touch the head lightly and tap it halfway to the rim:
- **(1,1)** has one still line through the center. Rest a fingertip on the center, which stops the
  (0,n) modes. The lowest peak that still rings is (1,1).
- **(2,1)** has two still lines at right angles, and is the next peak up that still rings. To check,
  rest two fingertips halfway to the rim and a quarter turn apart, and tap midway between them. That
  stops (1,1), and leaves (2,1) ringing.

**On a closed shell, leave out the (0,n) modes,** and so `--lowest` too. Trapped air raises them, and
the fit would pass that on to the other modes. That can make right names look wrong, so if you gave a
(0,n) mode, a caution or a refusal that questions your names reminds you of this.

Once they're left out, they're predicted as if no air were trapped. So when none of them is known, a
likely match ends by naming each other (0,n) mode that your peak is above by up to 100 cents. With
`-d 26in -k 1,1=150 -k 2,1=227 -k 3,1=298 441`, "likely (5,1)" is followed by:

      On a closed shell it may be (0,3), raised 53 cents by trapped air.

That misses a mode that's raised by over 100 cents, as the lowest ones can be. There's no such line for
a peak that's AMBIGUOUS or NO MATCH, though it may be a raised mode too, or once you give any (0,n)
mode. And the program can't tell whether your shell is closed, so ignore the line if it's open.

## Using an inch ruler
Say how your ruler is marked with `--ruler` (or `-r`): `1/2`, `1/4`, `1/8`, `1/16` or `1/32`. Dampers
are then given at the nearest mark, whether or not the head is fitted. The diameter has to be in
inches.

    tmp/main -d 14in -l 110 --ruler 1/8 -n 4 399

    An ideal 14 in head whose lowest pitch is 110.0 Hz:

    Mode   Ratio  Frequency  Note       Damper     Or at  Pair
    (0,1)  1.000   110.0 Hz  A2 +0      center         -     -
    (1,1)  1.593   175.3 Hz  F3 +6    3 3/8 in         -   90°
    (2,1)  2.136   234.9 Hz  A#3 +14  4 1/8 in         -   45°
    (0,2)  2.295   252.5 Hz  B3 +39     center  4 7/8 in     -

    Peak at 399 Hz (G4 +31): AMBIGUOUS. It fits 2 overtones about equally well.
      Mode   Frequency    Peak is    Damper     Or at  Pair
      (5,1)   401.2 Hz  -10 cents  5 1/8 in         -   18°
      (0,3)   395.8 Hz  +14 cents    center  5 5/8 in     -

**A distance that's still in decimals falls between your marks, and shouldn't be rounded.** Its
nearest mark is off the head, too near where that overtone is still, or where it moves under half as
much as at the exact distance. On a 6 in head with a ruler in halves, (1,6)'s "Or at" stays 2.76 in,
since 3 in is the rim. It happens with coarse rulers, small heads and high modes.

## Exit codes and limits
It exits with 0 after a report, whatever the verdicts, 1 if the C library's values can't be trusted,
2 for a wrong argument, a refused fit or a missing main.foreign, and 3 if the report couldn't be
written.

If the C library crashes, it says that the library's process ended, prints a stack trace and no
report, and exits with 101. If the library hangs, so does the program, until you stop it. Values that
are wrong but plausible can pass the checks below, and give a wrong report.

## How it works
Mode (m,n)'s frequency is proportional to the nth zero of the Bessel function of order m. The values
come from `jn`, in a sandbox with no network and none of your files. Each order is scanned for changes
of sign, and each is narrowed by bisection. If a root doesn't interlace with the order below, or is
under 0.5 from one of its zeros, that order is searched again on a finer grid, for up to three searches
in all. If it still doesn't fit, the false root may be in a lower order, so the search starts over from
order 0. It only gives up when starting over gets no further.

## How sure it is
**Proved**
- No overtone that the search found in range is skipped or counted twice, and none is made up. Fitted
  or not, they're in order of pitch, and equal pitches are in ideal order.
- The table's rows are the lowest overtones, in that order, each with its own name and frequency.
- Each known mode, counting `--lowest`, has exactly the pitch that you gave, in whatever order.
- A fit is only made if the known modes are all different and among the lowest 20, and every overtone
  has a positive pitch and a shift of at most 1200 cents either way.
- Each peak gets its own verdict, from the same pitches as the table's, whatever your ruler:
  - NO MATCH, if no overtone is within 50 cents. You aren't given a damper for it.
  - "likely", with the overtone's name, if one is within 50 cents and every other is over 25 cents
    further away.
  - AMBIGUOUS otherwise, and always where overtones are crowded. That's above 30 times an ideal
    head's lowest pitch, or the fitted pitch for that ratio.
- Below the crowding, a peak that fits has a row for each overtone within 25 cents of its best fit, and
  for no other. Each row has its own overtone's name, frequency and cents.
- A narrowed root is inside its bracket. An order is only given up on after three searches, and the
  whole search only after it has started over.
- If a value from `jn` is refused, or the search gives up, there's no report. A refused fit gives exit
  code 2 and no report.
- A report is for your head and known modes, and has a paragraph for every peak. It's printed whole,
  once and with nothing else, and the exit code is 0 exactly when that worked.

**Partly proved**
- With `--ruler`, a damper is at the nearest mark, unless that fails the check on dampers below, or
  the mode moves under half as much there as at its crest. Then it's in decimals, as it is without
  a ruler. The choice between a mark and decimals is proved. That the mark is the nearest, and that the
  report uses that choice, are only tested.

**Where the proofs stop.** They start from your arguments as the program read them, and end at a
table's cells and a paragraph's opening words. They trust the code that names a mode, writes a number
or reads one back, and works out a predicted pitch, a shift, cents or how far a mode moves. All of that
is only tested. They also don't promise that a run gives a report.

**Checked on every run,** with a proof that the check can't be skipped
- Each value that's used from `jn` is finite and in range.
- The zeros of neighboring orders interlace and are at least 0.5 apart, each order's zeros go past the
  end of the range, and order 0's lie where theory puts them.
- There are exactly 734 overtones, so there are enough for any `--count`.
- A damper's distance, as it's printed in decimals or as a mark, is inside the rim. It's clear of the
  rim, of its mode's still circles and of a still center, by a twelfth to a sixth of the space between
  two circles.

**Only tested**
- That the zeros are the true ones. All 734 are compared with mpmath's, as are the names, frequencies
  and notes that are printed for them. A printed frequency is within half a percent, however low.
- That the predicted pitches are on the right lines, and their ratios, shifts and bases. 300 random
  fits and refusals, and one whole printed table, are compared with a plain model's. Reversing the
  known modes changes none of the pitches.
- That searching again mends a rejected root, in whichever order it is, by using libraries that give
  wrong signs, shifted values or a neighboring order's values.
- That no overtone is skipped or counted twice if an order always comes back as its neighbor. Every
  order is tried, as the one above and as the one below.
- That a root is only taken where the values really cross zero, and not where they jump or stay at 0.
- That each damper is on a crest of its mode, for all 734 modes. Their printed distances are compared
  with mpmath's still circles, on heads of many sizes in each unit.
- That a printed mark is on the ruler, is the nearest, goes toward the center at halfway and is in
  lowest terms, and that a ruler changes nothing else in a report. Whole reports of 734 modes are
  compared with a plain model's, for eight heads and each ruler on at least one.
- That a mode moves at least half as much at each printed distance as at the exact one, for all 734
  modes of 40 random heads and rulers.
- That every peak over where crowding begins really is ambiguous, and that a peak under that has no
  rival past the end of the list. For fits, the flattest and steepest are tried, to the list's end.
- When you get the caution about an unusual shift, the lines about raised (0,n) modes, and the advice
  on closed shells. Those of random fits and refusals are compared with a plain model's, and the rest
  of a report with a caution is compared with what it would be without one.
- Reading the arguments, working out distances in cents, laying out the tables with `--count` rows,
  and the rest of the wording: the nearest overtone of a NO MATCH, "also fits", "beyond" and the
  other caution. The printed verdicts and distances are compared with a plain model's.
- Each exit code, and the messages about the library. One test builds C code that really crashes.
