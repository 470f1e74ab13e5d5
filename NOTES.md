# Notes

## Open questions
- **Is the "lowest pitch" the head's lowest vibration?** It's taken to be that, mode (0,1). On a
  kettledrum the note that one hears is mode (1,1), so the report warns against entering that.
- **May two peaks match one overtone?** "Counted twice" is taken to be about the list of overtones.
  Uneven tension can split one overtone into two peaks, so each peak is judged alone, and the report
  warns when different peaks have the same likely match.

## Rules that must always hold
1. No overtone is skipped or counted twice.
2. Zeros of neighboring orders interlace. A root that breaks the pattern is rejected and searched
   for again, and if that doesn't mend it, I get an error and no report.
3. A value from the C library that isn't finite and in range is never used.
4. If my peak fits two overtones about equally well, I'm told so, and neither is called likely.
5. If my peak fits no overtone, I'm told so, and I'm not sent to damp the nearest one.
6. A suggested damper is on the head, where that overtone moves, and never on one of its still
   circles.
