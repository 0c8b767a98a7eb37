# Notes

## Open questions
SPEC.md is a brief, so these were decided here.
- Is "within your ring" the colored band, or all that it encloses? All that it encloses.
- What stops a pilot from parking on the sun's side, where no ring can reach? Nothing did in one
  long flight, and good pilots drew 0 to 0. So a duel is a series of short passes, and the pilots
  take turns to start on that side.
- Does a photograph need anything else? No: the camera has no range and no blind spot, and works
  from inside a shower. Distance only sets the points.

## Rules that must always hold
1. A photograph counts only when the rival is inside my ring with rain behind it, and then it
   always counts.
2. The computer's photographs pass the same whole-number test as mine.
3. Both maneuvers take effect together: neither of us gains by going first.
4. The computer never flies a maneuver that its speed forbids, and nor do I.
5. The computer doesn't see my maneuver before it picks its own.
6. I always have a maneuver that I can fly, and a typing mistake never costs me a turn.
7. The chart tells the truth: the sun and the rain that it shows are the ones that count.
8. At a terminal of 80 by 24 or more, I get to read every line before it scrolls away, unless I
   skip the waits by `quit` or the end of the input.
9. The same seed, rival and maneuvers give the same duel, at a terminal of any height or through a
   pipe, and however many hints I ask for.
10. The board tells me of all the rain that can count this turn.
11. With `--pilots`, until both have picked, nothing on the screen depends on which maneuver the
    first pilot picked.
12. Two pilots get just the photographs and points that the same seed and maneuvers would give me
    and the computer.
13. Without `--pilots`, my typing is shown. With it, the terminal shows typing again however the
    game ends, except by `kill -9`.
14. A hint is always a maneuver that I can fly.
15. A hint flies nothing, and never uses up my turn.
16. A hint gives away nothing of a pick that's waiting for mine, the computer's or a pilot's.
17. Neither the computer nor a hint picks a maneuver when another does as well against every reply,
    and better against some. On a pass's last turn that goes by points gained less points given,
    and earlier by the computer's own reckoning of what follows.
18. On the duel's last turn, neither picks a maneuver when another's result is as good against every
    reply, and better against some. So a sure win is always taken.

## Other rules
- A line of sight has missed a shower if it only touches its corner, or reaches it exactly at the
  ground or the clouds.
- Planes never collide. If they end a turn in the same place, neither gets a photograph.
- A diagonal step counts as one cell of flight, but a photograph's distance is the true one.
- Showers drift across the sunlight, and what leaves one side of the chart enters at the other.
- The computer and its hints are equally likely to pick maneuvers that do the same against every
  reply.
- They fly the duel's last turn for the result, by both totals, with a draw worth half a win. All
  earlier turns are flown for points. So is the last, if the best maneuvers all have the same
  results, as when the duel is settled or there are several sure wins.
- Equal totals are a draw. Quitting, or the end of the input, shows the album and names no winner.
- When its input is a terminal, the game waits for Enter before each pass, after a photograph, and
  wherever else a line would scroll off unread. From a pipe or a file it never waits.
- What fits goes by the terminal's height at that moment, or 24 if that's unknown or less. A row is
  left for the line that I type, or for the shell's prompt at the end. Blank lines may scroll off.
- A wait never splits a board, a `look KEY`, a turn's report with its photograph, a paragraph of
  `help`, an entry of the album, or the verdict and the seed's line.
- At a wait, `quit` or the end of the input leaves the duel. Once the duel is over or I've left it,
  either one prints all the rest with no more waits. Anything else only goes on, and is never flown.
- Leaving by Ctrl-D prints the album with no waits, so its top can scroll off. After `quit` it waits.
- A duel has one series of draws for its hints, which only a hint moves on. So an extra hint may
  change the later ones, even the other pilot's, but a look, `help`, a mistake or a wait never does.

With `--pilots`:
- Names have to differ in more than case, and are printed as typed. Bad names, or any `--rival`,
  exit with 2 and only an error that names `--pilots`. If it's repeated, the last one counts.
- Each pilot's board, `look KEY` and refusals are from that pilot's own seat, and still say "you" and
  "the rival". Only the two lines under the chart have names, the picker's first.
- A look, a hint, `help` or a mistake asks the same pilot again, and keeps the other's pick.
- If either pilot leaves, a pick that was waiting for the other's is neither flown nor revealed.
- A report gives the first-named pilot's maneuver first. Under the chart and in the album, names are
  padded to the longer name and one space. A CLICK line of over 80 columns breaks at the last space
  that fits.
- The wait before a pass or after a photograph comes once, and the second pilot's board follows the
  first's pick at once.
- At a terminal, nothing that's typed is shown, even at a wait in the album, and Enter doesn't move
  the cursor. Ctrl-Z and Ctrl-\ work as usual, and typing is shown until `fg`.
- Ctrl-W erases the last word, back to a space or a Tab. Punctuation is part of a word.
- While typing is hidden, Ctrl-D in the middle of a line does nothing. A second one ends the input,
  and the unfinished line isn't flown. Printed lines end in CR LF, even in a pipe such as `| tee`.
- Ctrl-C, Ctrl-\ and a signal to stop end the game at once, even if its output is going unread, and
  so does `kill %1` after `bg`. Lines that are typed while the output is held up are kept.
