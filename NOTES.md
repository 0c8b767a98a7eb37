# Notes

## Open questions
SPEC.md is a brief, so these were decided here.
- Is "within your ring" the colored band, or all that it encloses? All that it encloses.
- What stops a pilot from parking on the sun's side, where no ring can reach? Nothing did in one
  long flight, and good pilots drew 0 to 0. So a duel is a series of short passes, and the pilots
  take turns to start on that side.

## Rules that must always hold
1. A photograph counts only when the rival is inside my ring with rain behind it, and then it
   always counts.
2. The computer's photographs pass the same whole-number test as mine.
3. Both maneuvers take effect together: neither of us gains by going first.
4. The computer never flies a maneuver that its speed forbids, and nor do I.
5. The computer doesn't see my maneuver before it picks its own.
6. I always have a maneuver that I can fly, and a typing mistake never costs me a turn.
7. The chart tells the truth: the sun and the rain that it shows are the ones that count.
