# Reviews

## 2027-01-06, at 493a2ad
**No bug found.**

### What was tried
- 600 random runs against a new model built on mpmath's zeros and crests: ideal and fitted heads, tied
  pitches, each unit and ruler, up to 734 rows, and 25 peaks each. The 500 reports agreed on order,
  pitches, notes, shifts, bases, dampers, verdicts and rivals. The other 100 were rightly refused.
- Odd and extreme arguments (`14,5cm`, `13 1/2in`, `1,200`, `nan`, 1e-300 and 1e300 Hz, 1e-308 and
  1.7e308 in), repeated options and peaks, both sides of the crowding limit, and README.md's examples.
- Closed and full output, an empty environment, running through a link, and a missing main.foreign.
- Copies with a faulty `jn`. One wrong sign was mended. A stretch of zeros and an infinity each gave
  exit code 1 and no report.
- 734 rows and 1,067 peaks with a ruler, which took 6 s. An everyday run takes 0.1 s.

### Gaps for the owner to decide
The program does what README.md and NOTES.md say in each of these.

1. **A misnamed mode gives a confident wrong match.** `-d 14in -l 110 -k 2,1=175.3 234.9` gives an
   ideal head's (1,1) as (2,1), which is only one mode out. It's accepted with a shift of -507 cents,
   and the peak, which is the true (2,1), is "likely (4,1)" at +7 cents. Her only warnings are the
   "beyond" line and the closing paragraph, which a good fit gets too. Should a shift of several
   semitones bring a caution?
2. **A coarse ruler can give a weak spot, while the report says that the mode "moves most" there.**
   With `-d 6in -l 110 -r 1/2 -n 734`, (9,10)'s damper is `1/2 in` for 0.73 in, where it moves 24% as
   much. (3,12)'s is `1/2 in` for 0.30 in, which is across a still circle. A tenth is allowed, so she
   could try the right mode, hear little change and rule it out. On the heads tried, from 4 to 22 in,
   it took a high mode: the first under half its swing was the 32nd at 6 in, and the 168th at 14 in.
   Is a tenth enough?
3. **The report doesn't say why a distance is still in decimals.** In that same run, (1,6)'s "Or at" is
   `2.76 in`. Only README.md tells her not to round it, and her nearest mark is the rim. This goes with
   the open question in NOTES.md.

Two more gaps were seen, and need no decision. A `jn` that stretches x by 4% for order 1 below 5 passes
every check, and puts (1,1) at 168.5 Hz for 175.3 Hz, but the owner has accepted that limit. And (0,2)'s
"Or at" is `0 in` with `-d 0.7in -l 110 -r 1/2`, but no real head is that small.

### What's called proved
A scratch copy still proved all 95 claims with these four slips in it at once: "Damper" ignored the
ruler and gave the outermost crest, every mark was an inch too far, the table stopped at 100 rows, and
the diameter was read as double. README.md called the ruler's marks and the count proved, and now says
which parts are. It already listed reading the arguments as only tested. Also, a damper's margin is a
sixth of the space between still circles only where they're closest, and a twelfth where they're
widest.

## 2027-01-06, a second review, at 8e3ad77
**No bug found.** The code is the same as above, so this looked where that review didn't. It didn't
check what README.md calls proved again.

### What was tried
- The edge of a fit's refusal. Each of the 190 pairs of the lowest 20 modes was made as sharp and as
  flat as a model allows, and then up to 0.01 cents more. The 380 inside were accepted, with the right
  verdicts at their known pitches and on both sides of the crowding. The 380 outside were refused, as
  was the 21st mode.
- A peak at every cent over three octaves, on an ideal head, a kettledrum and a fit whose modes swap
  places. All 11,100 agreed with a model built on mpmath's zeros, in verdicts, rivals and their order,
  "also fits", hints and cautions. Four heads' lowest 200 printed pitches, given back as peaks, each
  named their own mode.
- Every ruler on 16 heads from 4 to 40 in, for all 734 modes. Each of the 109,920 distances was the
  nearest mark, or was in decimals exactly when NOTES.md says. "Or at" was always outside "Damper".
- Other ways to write the arguments (`-r1/8`, `--known=1,1=187.4`, `--`, peaks among the options),
  empty values, a forgotten `-k`, bytes that aren't UTF-8, and a mode number over 2^64.
- 16 runs at once, one core, closed standard input and error, few open files, a slow nonblocking pipe,
  odd folder names, a renamed program, and main.foreign cut short or deleted during a run. The program
  and the library's process were each paused and killed. Every run gave the whole right report, or
  none and a failing exit code. Killing the program left no process behind.
- A copy with a faulty `jn`. All 900 brief faults in the search for zeros, of 1 to 200 wrong values,
  were mended. Answering one order with its neighbor's values was refused in 133 of 140 cases. For the
  other seven, see gap 5.

### More gaps for the owner to decide
4. **On a closed shell, a raised (0,n) mode can be called "likely" as its neighbor.** She follows
   README.md and leaves the (0,n) modes out: `-d 26in -k 1,1=150 -k 2,1=227 -k 3,1=298 441`. They're
   then predicted as if no air were trapped, with (0,3) at 427.7 Hz. If air raises it by 53 cents to
   441 Hz, that peak is "likely (5,1)", and (0,3) isn't named. She gets the "beyond" line and the
   closing paragraphs. (0,2) is even listed as "between", which the report calls surer. When no (0,n)
   is known, should a match just above one bring a caution?
5. **Two orders with the same zeros can pass as interlacing.** This takes a faulty library, and wasn't
   seen with the real one. With a `jn` that answers order 50 with order 49's values,
   `-d 14in -l 110 2565` exits with 0, and lists both (49,1) and (50,1) at 2564.9 Hz. The true (50,1),
   at 2612.6 Hz, is missing. All seven cases were at order 50 or above. The owner has accepted wrong
   but plausible values, but here one overtone is counted twice and another skipped, which is what
   interlacing is meant to catch. Does the accepted limit cover that?
6. **Rightly named modes can be refused as misnamed.** `-d 26in -l 127 -k 1,1=150` is a closed shell
   whose (0,1) is well raised. It gives "a mode may be misnamed, since (0,3) would shift by -1206
   cents". That follows the rules, but she never gave (0,3), and only README.md says to leave out
   `--lowest`. She could rename a right mode instead. Should the message say what to leave out?

Three smaller things need no decision. One wrong sign during the search for a damper's crest isn't
mended as it is for a zero: 112 of 200 gave exit code 1, and the rest the right report. With a coarse
ruler, the "weaker" spot can be the stronger, first for the 53rd mode of a 6 in head in halves, which
goes with gap 2. And `-d 14in -l 65.1 1953` says "over 30 times the lowest pitch" of a peak that's
exactly 30 times it, but the verdict is AMBIGUOUS either way.
