# Drumhead Overtone Finder

This program helps a drum maker find which vibration is causing an unwanted ring. It predicts a
head's overtones, matches them to the peaks that you've measured, and says where to try a damper.

## Finding a ring
Build it with `stet build`, which needs a C compiler and the GNU C library. Keep tmp/main beside its
folder, tmp/main.foreign. Then give it the diameter (in, cm or mm), the lowest pitch and your peaks,
in hertz. It lists the lowest 12 modes, unless you give another `--count`.

    tmp/main --diameter 14in --lowest 110 --count 3 176 399 205

The report begins like this, and ends by explaining its columns.

    An ideal 14 in head whose lowest pitch is 110.0 Hz:

    Mode   Ratio  Frequency  Note      Damper  Or at  Pair
    (0,1)  1.000   110.0 Hz  A2 +0     center      -     -
    (1,1)  1.593   175.3 Hz  F3 +6    3.36 in      -   90°
    (2,1)  2.136   234.9 Hz  A#3 +14  4.16 in      -   45°

    Peak at 176 Hz (F3 +14): likely (1,1).
      Mode   Frequency   Peak is   Damper  Or at  Pair
      (1,1)   175.3 Hz  +7 cents  3.36 in      -   90°

    Peak at 399 Hz (G4 +31): AMBIGUOUS. It fits 2 overtones about equally well.
      Mode   Frequency    Peak is   Damper    Or at  Pair
      (5,1)   401.2 Hz  -10 cents  5.12 in        -   18°
      (0,3)   395.8 Hz  +14 cents   center  5.67 in     -

    Peak at 205 Hz (G#3 -22): NO MATCH. It fits no overtone within 50 cents.
      It's -236 cents from the nearest, (2,1) at 234.9 Hz.
      It may be a shifted overtone, or come from the shell, air or hardware.

Mode (2,1) has two still lines across the head and one still circle, counting the rim. "Damper" is a
distance from the center, and 100 cents make a semitone.

A peak fits an overtone within 50 cents, and is ambiguous if a second one is no more than 25 cents
further away. Above 30 times the lowest pitch, or the fitted pitch for that ratio, overtones are so
crowded that every peak is ambiguous. Air and the shell can shift a real drum's pitches by over a
semitone, so **test a match with tape or a fingertip before you cut anything.**

## Fitting to modes that you know
If you can identify some of an ideal head's lowest 20 modes, give each as `--known M,N=HZ`, and the
rest are predicted from them. `--lowest` counts as a known (0,1), and you can now leave it out. On a
kettledrum, the note that you hear is (1,1).

    tmp/main --diameter 14in --lowest 110 --known 1,1=187.4 --known 3,1=328.3 259.3

That peak is likely (2,1), though an ideal head would make it (0,2). The fit is an estimate, which is
surer between your modes than beyond them. It's refused if any mode would have no positive pitch, or
a shift of over an octave from ideal.

To identify a mode, watch a spectrum while you touch the head lightly and tap it halfway to the rim.
- **(1,1)** has one still line through the center. Rest a fingertip on the center, which stops the
  (0,n) modes. The lowest peak that still rings is (1,1).
- **(2,1)** has two still lines at right angles, and is the next peak up that still rings. To check,
  rest two fingertips halfway to the rim and a quarter turn apart, and tap midway between them. That
  stops (1,1), and leaves (2,1) ringing.

**On a closed shell, leave out the (0,n) modes,** and so `--lowest` too. Trapped air raises them, and
the fit would pass that on to the other modes. If you gave one, a caution or a refusal that questions
your names reminds you of this.

## What the cautions miss
You get a caution if a known mode's shift is under -200 cents or over +500. **Having no caution
doesn't show that your names are right.** It misses a mistake that leaves every shift in that range,
such as giving (2,1)'s pitch as (0,2). Shifts are measured from your first known mode, so it also
misses names that are all out by about the same interval, and never questions a single known mode. It
can question right names, on a drum that's far from ideal.

When no (0,n) mode is known, a likely match names each other (0,n) mode that your peak is above by up
to 100 cents, in case trapped air has raised it. That misses a mode that's raised by more, as the
lowest ones can be. An AMBIGUOUS or NO MATCH peak gets no such line, though it may be a raised mode
too. The program can't tell whether your shell is closed, so ignore the line if it's open.

## Using an inch ruler
With a diameter in inches, `--ruler 1/8` gives each damper at the nearest mark, such as `3 3/8 in`.
The marks can be `1/2`, `1/4`, `1/8`, `1/16` or `1/32`.

**A distance that's still in decimals falls between your marks, and shouldn't be rounded.** Its
nearest mark is off the head, too near where that overtone is still, or where it moves under half as
much as at the exact distance.

## When something goes wrong
The program exits with 0 after a report, whatever the verdicts. It exits with 1 if the C library's
values can't be trusted, and with 2 for a wrong argument, a refused fit or a missing main.foreign. It
exits with 3 if the report couldn't be written, and with 101 if the library crashes. If the library
hangs, so does the program.

The overtones come from the zeros of Bessel functions, whose values come from the library's `jn`, in a
sandbox. Values that are wrong but plausible can pass every check, and give a wrong report. One such
case is a library that answers for order 70 with order 71's values.

## What is proved and what is only tested
**These are proved,** for every run that gives a report.
- No overtone that the search found is skipped, counted twice or made up. The table has the lowest
  ones in order of pitch, each with its own name and frequency.
- Each known mode has exactly the pitch that you gave, and a fit that breaks the limits above is
  never used.
- Every peak gets the verdict that the rules above call for, from the table's own pitches. You're
  given dampers for just the overtones that fit it best, and for none if it's crowded or fits nothing.
- With a ruler, the nearest mark is chosen over decimals exactly when a damper would work there.
- The report is for your head, and is printed whole and once if the exit code is 0.

**These are checked on every run,** and it's proved that the checks can't be skipped.
- Each value that's used from `jn` is finite and in range.
- The zeros of neighboring orders interlace and are at least 0.5 apart, and they give exactly 734
  overtones. The search is repeated before it gives up.
- Each damper's distance, as it's printed, is inside the rim and clear of its mode's still circles
  and of a still center.

**The rest is only tested.** The proofs start from the arguments as the program read them, and end at
a table's cells and a verdict's opening words.
- Tests compare the zeros with mpmath's, and check that each damper is on a crest of its mode.
- They compare predicted pitches, shifts, cents, notes, printed numbers and a ruler's marks with plain
  models. The proofs trust the code that works those out, and that measures how far a mode moves. That
  a mark is the nearest, and that the report uses the proved choice, are only tested too.
- They check the cautions, the advice, the lines after a verdict, and that overtones really are
  crowded where the report says so.
- They try odd arguments, each exit code, and libraries that give wrong values or crash.

## Working on it
`stet prove` checks the claims, and `stet test --scripts` runs the tests. The tests of the whole
command are in src/command, with a file for each subject. They share the stand-in libraries in
src/fakes.tests, the plain model in src/model.tests and the sample heads in src/samples.tests.
NOTES.md has the rules that must always hold, and the finer ones that this page leaves out.
