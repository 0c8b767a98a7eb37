# Reviews
The bugs and questions in both reviews of 2027-01-07 were fixed or settled by the ticket "Stop
throwing away points and wins, and three smaller faults".

## 2027-01-07, after `hint` was added

### Bug: the computer flies, and `hint` names, maneuvers that are plainly worse than another
SPEC.md says that the computer "randomizes among the good ones". But it also picks a maneuver when
another does at least as well against every reply, and better against most. Both examples are on a
pass's last turn, so there's no later turn to gain by. This costs nothing against a perfect reply,
so it meets the claims and the tests, but it gives points away against a person.

**A hint.** Run with `--seed 610 --rival ace`, and type `cl`, `hr`, `l`, `hint`, `hint`.
- The second hint is `The ace might fly "dive right" (dr).`, and so were 171 of 1,000.
- It should never be. That's the worst line on the menu, and the only one that's sure to get me
  photographed. `look` shows:

  | If the rival flies | `dr`     | `f`      |
  |-|-|-|
  | hard left          | Rival +1 | nothing  |
  | hard right         | Rival +1 | Rival +1 |
  | wingover           | Rival +2 | nothing  |

**The rival's own pick.** Run with `--seed 233`, and type `w` four times.
- On the fourth turn the rookie flies "right", and I get a portrait for 2 points.
- It shouldn't fly that. "right" is photographed after 9 of my 10 maneuvers, and "climb" after 4,
  never for more points. Neither can take a photograph, and here "climb" would have escaped.

**How often.** With seeds 0 to 999 and `w` every turn, about 12% of the picks on the last turns of
passes 1 and 2 were matched or beaten by one other maneuver against every reply, and beaten against
some: 238 of the ace's 2,000, and 243 of the rookie's. So were 9% of 14,400 hints on last turns.

### For the owner to decide
- Leaving by Ctrl-D prints the album with no waits, as NOTES.md says. With `--seed 1 --rival ace`,
  23 of `w` and then Ctrl-D, that's 30 lines at once, so its top scrolls off a terminal of 24.
- With `--pilots`, `kill -9` leaves typing hidden under a shell such as dash. README.md says so, but
  rule 13 in NOTES.md promises that typing is shown "however the game ends".
- With `--pilots`, after Ctrl-Z and `bg`, or a start with `&`, `kill %1` leaves the game stopped
  until `fg`, which then ends it. Without `--pilots`, or without the `bg`, it ends at once.

### Tried, with nothing else found
- 900 whole duels against the rookie, the ace and a second pilot, judged from the screen by a new
  referee. It checked the ring's marks, the menu, `look`, the drift, the nearest rain, the points,
  the album's total, the verdict and the width of each line. Every hint could be flown, and each
  duel printed the same when it was replayed without hints and looks.
- 240 of them on a pseudo-terminal of 24 to 50 rows, with hints, help and mistakes, and with `hint`
  or `w` typed at waits. No line scrolled off unread, and the text was the same as through a pipe.
- Bob's hints and looks after three different picks by Ann, which were the same each time.
- Hidden typing with the editing keys, Ctrl-C, Ctrl-D, Ctrl-Z, signals, `| tee` and a wrapper script.
- Bad and repeated options, odd spacing, bad UTF-8, a line of 200 MB, a closed input, a full disk,
  and the game piped into itself.

## 2027-01-07, a second look at the same code
The bug and the questions above still stand.

### Bug (small): with `--pilots`, Ctrl-W erases past a Tab, and the wrong maneuver is flown
NOTES.md says that Ctrl-W works as usual, and the game takes a Tab between words as it does a space.
At a terminal, run with `--seed 3 --pilots Ann,Bob`, and press Enter. For Ann, type `hard`, Tab,
`r`, Ctrl-W, `left` and Enter. Then type `w` for Bob.
- Ann should fly "hard left", to J10. Those keys do that against the computer, and so does a space
  in place of the Tab with `--pilots`.
- The report is `Ann: left, to J8 at altitude 3.` Her typing is hidden, so she has no warning.
- Likewise `look`, Tab, `hl`, Ctrl-W, `w` should only look, but it uses her turn on a wingover.

### For the owner to decide
- **The computer plays for points, and not to win the duel.** README.md says that it may pass up a
  sure photograph for a gamble, but it does so even on the last turn, when the sure one would win.
  - With `--seed 5800` and 24 of `w`, the last turn starts at 11 all. Any of four maneuvers would
    win for the rookie, whatever I fly. It flies "dive right", misses, and draws.
  - Hints do it too. With `--seed 18127`, type 23 of `w` and then `hint`. I lead 12 to 9, and five
    maneuvers are sure to win. The hint is "dive left", which two of the rival's replies turn
    into a draw.
  - It's rare. In 3,000 duels in which I followed the hints, the ace's last pick risked a sure win
    in 6. In 13 it was sure to lose, where another pick had a chance to win.
- **A friend with another size of terminal can get other hints from the same typed lines,** though
  README.md says that they get the same. A shorter terminal has more waits, and each takes a line.
  With `--seed 8`, type Enter, `w`, `hint` three times, `w`, and `hint` twice. At 50 rows the hints
  are r, r, dr, w and f. At 24 rows they're r, r and dl.
- **With `--pilots`, Ctrl-C and `kill` do nothing while the output is held up.** Pipe the game into
  `sleep 60`, and type Enter and 60 of `look`. Ctrl-C, SIGINT, SIGTERM and SIGHUP then leave it
  running, with typing hidden, until the reader ends. Without `--pilots`, each ends it at once.

### Tried, with nothing else found
- 79,000 photographs in 4,000 duels of two pilots, from 509 different angles and distances. Each
  caption's maneuver and side, and the plane's place in each print, agreed with the geometry. The
  album kept the captions in order, and no duel crashed.
- 400 hints at each of 800 boards, on all four turns of a pass, against an exact solution of the two
  turns that the ace looks at. Their odds gave up about 0.01 of a point on average, and no more than
  0.07 when four of the worst boards were sampled again with 10,000 hints.
- Whether a hint's luck gives away the ace's waiting pick, over 8,000 seeds. It didn't.
- Following the hints against the ace, which is an even match: 1,280 wins, 1,251 losses, 469 draws.
- About 40 spellings of the options, such as `--pilots=A,B --rival=ace`, `--` and abbreviations.
- A terminal that's resized, hung up, non-blocking, or not the controlling one. Typing before the
  game starts, arrow keys, CR LF, a last line with no end, and a folder as the input.
