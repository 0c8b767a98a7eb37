# Notes

## Rules that must always hold
1. A photograph counts exactly when the rival is inside my ring with rain behind it, by the same
   whole-number test for both pilots.
2. Both maneuvers take effect together, so neither pilot gains by going first.
3. A pick is secret until both are made. The computer doesn't see my maneuver before it picks its
   own, and nothing on the screen, not even a hint, depends on a pick that's waiting for the other.
4. No pilot flies a maneuver that its speed forbids. I always have a maneuver that I can fly, and a
   hint always names such a one.
5. A hint or a typing mistake flies nothing, and never costs me a turn.
6. The board tells the truth: the sun and the rain that it shows are the ones that count, and it
   tells me of all the rain that can count this turn.
7. Neither the computer nor a hint picks a maneuver that another outdoes, by doing as well against
   every reply and better against some. On a pass's last turn that goes by points gained less points
   given, and earlier by the computer's own reckoning of what follows. On the duel's last turn it
   goes by the result too, so a sure win is always taken.
8. The same seed and maneuvers give the same photographs and points, whether two pilots fly them or
   I and the computer do. Against the same rival, my maneuvers give the same duel at a terminal of
   any height or through a pipe, and however many hints I ask for.
9. At a terminal of 80 by 24 or more, I get to read every line before it scrolls away, unless I skip
   the waits by `quit` or the end of the input.
10. Typing is only hidden with `--pilots`, and the terminal shows it again however the game ends,
    except by `kill -9`.

## Other rules
Photographs
- Inside the ring means all that it encloses, and not just the colored band.
- The camera has no range and no blind spot, and works from inside a shower. Distance only sets the
  points.
- A line of sight has missed a shower if it only touches its corner, or reaches it exactly at the
  ground or the clouds.
- Planes never collide. If they end a turn in the same place, neither gets a photograph.
- A diagonal step counts as one cell of flight, but a photograph's distance is the true one.
- Showers drift across the sunlight, and what leaves one side of the chart enters at the other.

The computer and its hints
- On the duel's last turn, they fly for points if the best maneuvers all have the same results, as
  when the duel is settled or there are several sure wins.
- A duel has one series of draws for its hints, which only a hint moves on. So an extra hint may
  change the later ones, even the other pilot's, but a look, `help`, a mistake or a wait never does.

Waiting and leaving
- Equal totals are a draw. Quitting, or the end of the input, shows the album and names no winner.
- The game only waits for Enter when its input is a terminal.
- What fits goes by the terminal's height at that moment, or 24 if that's unknown or less. A row is
  left for the line that I type, or for the shell's prompt at the end. Blank lines may scroll off.
- A wait never splits a board, a `look KEY`, a turn's report with its photograph, a paragraph of
  `help`, an entry of the album, or the verdict and the seed's line.
- At a wait, `quit` or the end of the input leaves the duel. Once the duel is over or I've left it,
  either one prints all the rest with no more waits. Anything else only goes on.
- Leaving by Ctrl-D prints the album with no waits, so its top can scroll off. After `quit` it
  waits.

Two pilots
- Names have to differ in more than case, and are printed as typed. Bad names, or any `--rival`,
  exit with 2 and only an error that names `--pilots`. If it's repeated, the last one counts.
- A pilot's board, `look KEY` and refusals call that pilot "you" and the other "the rival". Only the
  two lines under the chart have names, the picker's first.
- A look, a hint, `help` or a mistake asks the same pilot again, and keeps the other's pick.
- If either pilot leaves, a pick that was waiting for the other's isn't revealed.
- A report gives the first-named pilot's maneuver first. Under the chart and in the album, names are
  padded to the longer name and one space. A CLICK line of over 80 columns breaks at the last space
  that fits.
- The wait before a pass or after a photograph comes once, and the second pilot's board follows the
  first's pick at once.

Hidden typing
- It's hidden even at a wait in the album, and Enter doesn't move the cursor. Ctrl-Z suspends the
  game, and typing is shown until `fg`.
- Ctrl-W erases back to a space or a Tab, so punctuation is part of a word.
- Ctrl-D in the middle of a line does nothing. A second one ends the input, and the unfinished line
  isn't flown.
- Printed lines end in CR LF, even in a pipe such as `| tee`.
- Ctrl-\ ends the game at once, even if its output is going unread. Lines that are typed while the
  output is held up are kept.
