# Reviews

## 2027-01-06, at 493a2ad
**No bug found.**

### What was tried
- 600 random runs against a new model built on mpmath's zeros and crests: ideal and fitted heads, tied
  pitches, each unit and ruler, up to 734 rows, and 25 peaks each. The 500 reports agreed on order,
  pitches, notes, shifts, bases, dampers, verdicts and rivals. The other 100 were rightly refused.
- Odd and extreme arguments (`14,5cm`, `13 1/2in`, `1,200`, `nan`, 1e-300 and 1e300 Hz, 1e-308 and
  1.7e308 in), repeated options and peaks, both sides of the crowding limit, and README.md's examples.
- Closed and full output, an empty environment, running through a link, and a missing main.foreign.
- Copies with a faulty `jn`. One wrong sign was mended. A stretch of zeros and an infinity each gave
  exit code 1 and no report.
- 734 rows and 1,067 peaks with a ruler, which took 6 s. An everyday run takes 0.1 s.

### Gaps for the owner to decide
The program does what README.md and NOTES.md say in each of these.

1. **A misnamed mode gives a confident wrong match.** `-d 14in -l 110 -k 2,1=175.3 234.9` gives an
   ideal head's (1,1) as (2,1), which is only one mode out. It's accepted with a shift of -507 cents,
   and the peak, which is the true (2,1), is "likely (4,1)" at +7 cents. Her only warnings are the
   "beyond" line and the closing paragraph, which a good fit gets too. Should a shift of several
   semitones bring a caution?
2. **A coarse ruler can give a weak spot, while the report says that the mode "moves most" there.**
   With `-d 6in -l 110 -r 1/2 -n 734`, (9,10)'s damper is `1/2 in` for 0.73 in, where it moves 24% as
   much. (3,12)'s is `1/2 in` for 0.30 in, which is across a still circle. A tenth is allowed, so she
   could try the right mode, hear little change and rule it out. On the heads tried, from 4 to 22 in,
   it took a high mode: the first under half its swing was the 32nd at 6 in, and the 168th at 14 in.
   Is a tenth enough?
3. **The report doesn't say why a distance is still in decimals.** In that same run, (1,6)'s "Or at" is
   `2.76 in`. Only README.md tells her not to round it, and her nearest mark is the rim. This goes with
   the open question in NOTES.md.

Two more gaps were seen, and need no decision. A `jn` that stretches x by 4% for order 1 below 5 passes
every check, and puts (1,1) at 168.5 Hz for 175.3 Hz, but the owner has accepted that limit. And (0,2)'s
"Or at" is `0 in` with `-d 0.7in -l 110 -r 1/2`, but no real head is that small.

### What's called proved
A scratch copy still proved all 95 claims with these four slips in it at once: "Damper" ignored the
ruler and gave the outermost crest, every mark was an inch too far, the table stopped at 100 rows, and
the diameter was read as double. README.md called the ruler's marks and the count proved, and now says
which parts are. It already listed reading the arguments as only tested. Also, a damper's margin is a
sixth of the space between still circles only where they're closest, and a twelfth where they're
widest.
