# Reviews

## 2027-01-07, after `hint` was added

### Bug: the computer flies, and `hint` names, maneuvers that are plainly worse than another
SPEC.md says that the computer "randomizes among the good ones". But it also picks a maneuver when
another does at least as well against every reply, and better against most. Both examples are on a
pass's last turn, so there's no later turn to gain by. This costs nothing against a perfect reply,
so it meets the claims and the tests, but it gives points away against a person.

**A hint.** Run with `--seed 610 --rival ace`, and type `cl`, `hr`, `l`, `hint`, `hint`.
- The second hint is `The ace might fly "dive right" (dr).`, and so were 171 of 1,000.
- It should never be. That's the worst line on the menu, and the only one that's sure to get me
  photographed. `look` shows:

  | If the rival flies | `dr`     | `f`      |
  |-|-|-|
  | hard left          | Rival +1 | nothing  |
  | hard right         | Rival +1 | Rival +1 |
  | wingover           | Rival +2 | nothing  |

**The rival's own pick.** Run with `--seed 233`, and type `w` four times.
- On the fourth turn the rookie flies "right", and I get a portrait for 2 points.
- It shouldn't fly that. "right" is photographed after 9 of my 10 maneuvers, and "climb" after 4,
  never for more points. Neither can take a photograph, and here "climb" would have escaped.

**How often.** With seeds 0 to 999 and `w` every turn, about 12% of the picks on the last turns of
passes 1 and 2 were matched or beaten by one other maneuver against every reply, and beaten against
some: 238 of the ace's 2,000, and 243 of the rookie's. So were 9% of 14,400 hints on last turns.

### For the owner to decide
- Leaving by Ctrl-D prints the album with no waits, as NOTES.md says. With `--seed 1 --rival ace`,
  23 of `w` and then Ctrl-D, that's 30 lines at once, so its top scrolls off a terminal of 24.
- With `--pilots`, `kill -9` leaves typing hidden under a shell such as dash. README.md says so, but
  rule 13 in NOTES.md promises that typing is shown "however the game ends".
- With `--pilots`, after Ctrl-Z and `bg`, or a start with `&`, `kill %1` leaves the game stopped
  until `fg`, which then ends it. Without `--pilots`, or without the `bg`, it ends at once.

### Tried, with nothing else found
- 900 whole duels against the rookie, the ace and a second pilot, judged from the screen by a new
  referee. It checked the ring's marks, the menu, `look`, the drift, the nearest rain, the points,
  the album's total, the verdict and the width of each line. Every hint could be flown, and each
  duel printed the same when it was replayed without hints and looks.
- 240 of them on a pseudo-terminal of 24 to 50 rows, with hints, help and mistakes, and with `hint`
  or `w` typed at waits. No line scrolled off unread, and the text was the same as through a pipe.
- Bob's hints and looks after three different picks by Ann, which were the same each time.
- Hidden typing with the editing keys, Ctrl-C, Ctrl-D, Ctrl-Z, signals, `| tee` and a wrapper script.
- Bad and repeated options, odd spacing, bad UTF-8, a line of 200 MB, a closed input, a full disk,
  and the game piped into itself.
