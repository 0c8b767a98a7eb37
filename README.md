# Framed in the Rainbow

A flying duel for the terminal. From the air a rainbow is a full circle, opposite the sun, and
yours goes wherever you go. Each turn, you and the computer secretly pick a maneuver and fly them
together. If your rival ends up inside your ring with rain behind, you get the photograph.

    CLICK! You photograph the rival against the rain at B5: a long shot, 1 point.
    ░░░░░░░.-=======-.░░░░░░░
    ░░░░.='           '=.░░░░
    ░░░/          -o-    \░░░
    ░░(                   )░░   "Winding up to the right, crowned in seven colors."
    ░░░\                 /░░░
    ░░░░'=.           .='░░░░
    ░░░░░░░'-=======-'░░░░░░░

## Playing
It needs a UTF-8 terminal of at least 80 columns by 24 rows.

    stet build
    tmp/main                   # against the rookie, who looks one turn ahead
    tmp/main --rival ace       # against the ace, who looks two
    tmp/main --seed 3          # the same skies each time. Open with w for the photograph above
    tmp/main --pilots Ann,Bob  # two people at one keyboard, with no computer

The seed repeats the computer's luck too, so the same seed, rival and maneuvers replay the same
duel.

Type a key from the menu beside the chart, such as `hl` for a hard left. `look hl` shows how that
would fare against each of the rival's maneuvers, `help` has the full rules, and `quit` leaves.
A plane hides the weather in its cell, so its line under the chart says `in rain` if it's raining
there.

If you don't know what to fly, type `hint`. It doesn't use up your turn.

    The ace might fly "hard left" (hl).

The maneuver is picked as the ace would pick it in your place, whichever rival you're flying
against. The ace mixes its maneuvers, and each hint is a fresh draw at its odds, so asking again may
name another. Ask as often as you like, since hints never change the duel. The same seed and
options get the same hints, if you type the same lines when you're asked for a maneuver. Lines typed
at "(Press Enter.)" don't count.

A duel is six passes of four turns. You fly each sky twice: first with the sun at your back, and
then in the rival's place. A photograph is worth 1 to 3 points, more from nearer, and the higher
total wins. The computer and its hints fly for points until the duel's last turn. Then they fly to
win, and count a draw as half a win.

### Two pilots
`--pilots` takes two different names of 1 to 10 letters from A to Z, and can't be used with
`--rival`. Each turn, the pilot who started the pass with the sun picks first, then the other picks,
and both maneuvers are flown together. Each gets the board from their own seat, so `Y` is whoever is
being asked. A seed gives the same skies as against the computer, with the first name in your seat.

Nothing that's typed is shown, so you can both watch the screen. Backspace and Ctrl-W still work,
Ctrl-U starts the line again, and Ctrl-C stops the game. You can both see what a `look` prints, so
it may be a bluff. Either of you may ask for a `hint` for your own plane, and you both see that too.
From a pipe or a file, the lines are read in the order of picking.

Typing is shown again however the game ends, except by `kill -9`, after which you may need
`stty sane`. While typing is hidden, Ctrl-C reaches only the game. So if you've piped it into a
command that outlives it, such as `sleep 60`, that takes a second Ctrl-C.

## What's proved
The proofs are about the rules. Three jobs around them are only tested: reading what you type as a
maneuver or a command, setting the odds among the maneuvers that the computer or a hint may pick,
and printing the text, apart from what's under "The screen" below.

Photographs
- A photograph counts exactly when the rival is inside the ring and the line of sight meets rain
  beyond the rival, however far off, before it meets the ground or the clouds. Crossing any part of
  a rainy cell will do. Rain in front, or in the rival's own cell, never counts. That the rain named
  in the report is the nearest is only tested.
- The sun is in the east in the morning, the south at midday and the west in the evening. It rains
  under the showers and nowhere else, from the ground to altitude 6. They drift one cell with the
  wind, after the photographs. Where they start is only tested.
- The ring depends only on the sun and on the offset between the planes, and at most one pilot
  scores in a turn.
- A photograph is worth 3 points from within 3 cells, 2 from within 6, and otherwise 1. Each pilot's
  total is the worth of its photographs in the album.

Fair play
- Both pilots are judged alike, from where both planes end up. If they trade seats and maneuvers,
  they trade results.
- You start the first pass in each sky with the rival in your ring. The second starts as the first
  did, with the seats traded.
- A maneuver is refused only if the plane's speed forbids it, or it would leave the dotted box or
  altitudes 1 to 5. Neither pilot ever flies one that's refused, and each always has one to fly. The
  speeds that each maneuver needs, and where it ends, are only tested.
- The computer picks its own maneuver once a turn, before you're asked, at the level that you asked
  for, and flies what it picked.
- You fly the maneuver that your last line was read as. Nothing that you type at "(Press Enter.)" is
  ever flown.
- A line that's read as a mistake, `look`, `hint` or `help` neither flies a turn nor ends the duel.

The computer's picks, and hints
- On a pass's last turn, neither is a maneuver that's plainly worse than another: one that gains no
  more points, less those that it gives, against any reply, and fewer against some.
- On the duel's last turn, nor is either plainly worse for the result, going by both totals. If a
  maneuver is sure to win, so is the one that's picked.
- On earlier turns, neither is plainly worse by the values that the computer gives each pair of
  maneuvers. That those values are good ones is only tested.
- A hint is always a maneuver that you can fly. It's picked by the ace, put in your place for this
  turn.

Two pilots
- The pilot who starts a pass with the sun is asked first in each of its turns, and the other only
  after that pick.
- Both are shown the duel as it stood before either picked, each from their own seat. That nothing
  else on the screen depends on the first pick is only tested.
- Each plane flies its own pilot's pick, by the same rules as against the computer, which is only
  consulted for hints. If either pilot leaves, neither pick is flown.
- The game only hides your typing with `--pilots`. That it's hidden then, and shown again
  afterwards, is only tested.

The screen
- A cell of the chart shows the sun, rain, a plane or your ring exactly when it's there, except that
  a plane hides the rest of its cell. The ring is only drawn over the dotted box that you fly in, at
  the rival's altitude.
- The board and `look` draw the sky that this turn's photographs will be judged under. Putting the
  cells into rows, and the rows on the screen, is only tested.
- The board's title names the true sun and wind. Each pilot's line has its own total, and then ends
  with `in rain` exactly when it's raining in the cell that its plane hides.

## What's only tested
- The whole-number ring is a real rainbow's 42 degrees, to within 0.2 of a degree.
- What's printed adds up. A referee (src/referee.tests) reads 16 whole duels off the screen, and
  works out each photograph, the drift, the totals, the album and the verdict with none of the
  game's code.
- The menu, the outcomes that `look` lists, the instruments, the captions and the numbers in the
  help agree with the rules. So do the names and arrows of the compass.
- Nothing on the screen gives away the computer's pick before you've made yours, not even a hint.
- Each hint is a fresh draw, and a seed repeats them. A duel with hints prints just what it would
  without them, apart from their lines and prompts.
- The computer's odds are close to the best possible for the values that it gives each pair of
  maneuvers, and equal maneuvers are equally likely. It takes the best photograph of a rival that
  can't dodge, but may pass up a sure one for a gamble that's worth as much. It dodges, and varies
  its dodges.
- On the duel's last turn, its odds are close to the best for the result, or for points if the
  result is settled.
- The ace sets up its next photograph where the rookie doesn't, and outscores it over four duels.
- At a terminal, the game waits before each pass, after a photograph, and just where a line would
  otherwise scroll off unread. Whole duels are checked at many heights (src/pages.tests), and their
  text is the same as through a pipe.
- Two pilots get the reports, the album and the verdict that the same seed and maneuvers give you
  and the computer, with their names, in lines of at most 80 columns.
- On a real pseudo-terminal (test/terminal.py), their typing isn't shown, and the terminal shows
  typing again after `quit`, Ctrl-D, Ctrl-C, Ctrl-Z, a closed pipe, SIGINT, SIGTERM or SIGHUP.
  Ctrl-C and those signals end the game at once even if its output is going unread, and so does
  `kill %1` after Ctrl-Z and `bg`.
- In hidden typing, Ctrl-W erases one word, whether spaces or Tabs are between the words.

The proofs are about calls that return, and don't rule out a crash. Arithmetic and indexes that the
compiler couldn't prove safe are checked at run time. So is the range of the computer's odds, and
that leaving out the plainly worse maneuvers leaves it one to pick.
