# Framed in the Rainbow

This is a flying duel for the terminal, which you play against the computer or a friend. From the
air a rainbow is a full circle, opposite the sun, and yours goes wherever you go. Each turn, you and
your rival secretly pick a maneuver and fly them together. If your rival ends up inside your ring
with rain behind, you get the photograph, and the photographs decide who wins.

## How to play a duel
The game needs a UTF-8 terminal of at least 80 columns by 24 rows. Build it, and start a duel.

    stet build
    tmp/main --seed 3

Press Enter after the welcome, and you get the first board.

    == Pass 1 of 6, turn 1 of 4: morning sun in the east, rain drifting north ==
       A B C D E F G H I J K L M N O P Q   key maneuver      to  alt spd snap risk
     1   ░░░░░░                            s   straight      J6   3   2     8    -
     2 ░░░░░░░░░░  ░░░░░░                  f   full throttle I5   3   3     7    -
     3 ░░░░░░░░░░  ░░░░░░                  l   left          J8   3   2    11    -
     4 ░░░░░░*░*░* ·░·░·░· · · · ·         r   right         L6   3   2    10    -
     5   ░░░░*░* * * * · · · · · ·         hl  hard left     J10  3   2     6    -
     6       * * * * * * · · · · ·         hr  hard right    N6   3   2    10    -
     7     ░░*░*░* * * * * · · · ·         c   climb         K7   4   1    13    -
     8   ░░░░*░*░*░R↖* * *░*░Y↖· ·         cl  climb left    K8   4   1    12    -
     9   ░░░░*░*░*░* * * *░·░·░· ·     ☼   cr  climb right   L7   4   1    12    -
    10   ░░░░*░*░*░* * * ·░·░·░· ·         d   dive          I5   2   3     5    -
    11     ░░*░*░* * * · · · · · ·         dl  dive left     I8   2   3     6    -
    12       * * * · · · · ·░·░·░·         dr  dive right    L5   2   3     8    -
    13   ░░░░*░* · · · · · ·░·░·░·         w   wingover      M9   3   1    13    -
    14 ░░░░░░*░·░· · · · · ·░·░·░·
    15 ░░░░░░░░░░                          The rival has 13 maneuvers to pick from.
    16 ░░░░░░░░░░
    17   ░░░░░░
    Y you   R rival   ☼ sun   ░ rain   o your ring   * your ring, with rain behind
    You   L8   heading NW  speed 2   altitude 3 ███··   score 0   in rain
    Rival G8   heading NW  speed 2   altitude 3 ███··   score 0
    Your maneuver? (or: look KEY, help, quit)

The chart shows the sky from above. You are `Y`, and you want `R` to end the turn on one of the
stars, which move with you. A plane hides the weather in its cell, so its line under the chart says
`in rain` if it's raining there.

The menu lists what you can fly, and where each maneuver would leave you. Its `snap` column counts
the rival's maneuvers that would give you a photograph, and `risk` counts those that would give the
rival one. Here a wingover catches all 13, so type `w` and press Enter.

    You: wingover, to M9 at altitude 3.
    Rival: full throttle, to D5 at altitude 3.
    CLICK! You photograph the rival against the rain at C5: a long shot, 1 point.
    ░░░░░░░.-=======-.░░░░░░░
    ░░░░.='           '=.░░░░
    ░░░/           -o-   \░░░
    ░░(                   )░░   "Running for it at full throttle, sunlit against the
    ░░░\                 /░░░   gray, at the right of the ring."
    ░░░░'=.           .='░░░░
    ░░░░░░░'-=======-'░░░░░░░

A photograph is worth 3 points from within 3 cells, 2 from within 6, and otherwise 1. A duel is six
passes of four turns. You fly each sky twice, first with the sun at your back and then in the
rival's place, because the pilot on the sun's side has the better chances. At the end you get an
album of the photographs, and the higher total wins.

### Other things to type
Type `look hl` to see how a hard left would fare against each of the rival's maneuvers, or `look` to
see the board again. Type `help` for the full rules, and `quit` to leave.

If you don't know what to fly, type `hint`. On the board above, the first answer is this one.

    The ace might fly "climb" (c).

The maneuver is picked as the ace would pick it in your place, whichever rival you're flying
against. The ace mixes its maneuvers, and each hint is a fresh draw at its odds, so asking again may
name another. Ask as often as you like, since a hint never uses up your turn or changes the duel.

### Rivals and seeds
You fly against the rookie, who looks one turn ahead. Add `--rival ace` to fly against the ace, who
looks two. The computer and its hints fly for points until the duel's last turn. Then they fly to
win, and count a draw as half a win.

Leave out `--seed` to get new skies, and the game tells you their seed at the end. A seed repeats
the computer's luck too, so the same seed, rival and maneuvers replay the same duel. The same seed
and options also get the same hints, if you type the same lines when you're asked for a maneuver.
Lines that you type at "(Press Enter.)" don't count.

### Two pilots
Two people can share the keyboard, and fly against each other.

    tmp/main --pilots Ann,Bob

The option takes two different names of 1 to 10 letters from A to Z, and can't be used with
`--rival`. Each turn, the pilot who started the pass with the sun picks first, then the other picks,
and both maneuvers are flown together. Each gets the board from their own seat, so `Y` is whoever is
being asked. A seed gives the same skies as against the computer, with the first name in your seat.

Nothing that's typed is shown, so you can both watch the screen. Backspace and Ctrl-W still work,
Ctrl-U starts the line again, and Ctrl-C stops the game. You can both see what a `look` prints, so
it may be a bluff. Either of you may ask for a `hint` for your own plane, and you both see that too.
From a pipe or a file, the lines are read in the order of picking.

Typing is shown again however the game ends, except by `kill -9`, after which you may need
`stty sane`. While typing is hidden, Ctrl-C reaches only the game. So if you've piped it into a
command that outlives it, such as `sleep 60`, that takes a second Ctrl-C.

## What's proved
`stet prove` shows that each of these holds in every duel. The proofs are about calls that return,
so they don't rule out a crash.

### Photographs
- A photograph counts exactly when the rival is inside the ring and the line of sight meets rain
  beyond the rival, however far off, before it meets the ground or the clouds. Crossing any part of
  a rainy cell will do. Rain in front, or in the rival's own cell, never counts.
- The sun is in the east in the morning, the south at midday and the west in the evening. It rains
  under the showers and nowhere else, from the ground to altitude 6. They drift one cell with the
  wind, after the photographs.
- The ring depends only on the sun and on the offset between the planes, and at most one pilot
  scores in a turn.
- A photograph is worth 3 points from within 3 cells, 2 from within 6, and otherwise 1. Each pilot's
  total is the worth of its photographs in the album.

### Fair play
- Both pilots are judged alike, from where both planes end up. If they trade seats and maneuvers,
  they trade results.
- You start the first pass in each sky with the rival in your ring. The second starts as the first
  did, with the seats traded.
- A maneuver is refused only if the plane's speed forbids it, or it would leave the dotted box or
  altitudes 1 to 5. Neither pilot ever flies one that's refused, and each always has one to fly.
- The computer picks its own maneuver once a turn, before you're asked, at the level that you asked
  for, and flies what it picked.
- You fly the maneuver that your last line was read as. Nothing that you type at "(Press Enter.)" is
  ever flown.
- A line that's read as a mistake, `look`, `hint` or `help` neither flies a turn nor ends the duel.

### The computer's picks and hints
One maneuver *outdoes* another if it does as well against every reply, and better against some.
- On a pass's last turn, no pick or hint is outdone on the points that it gains, less those that it
  gives.
- On the duel's last turn, no pick or hint is outdone on the result either, going by both totals. If
  a maneuver is sure to win, so is the one that's picked.
- On earlier turns, no pick or hint is outdone on the values that the computer itself gives each
  pair of maneuvers.
- A hint is always a maneuver that you can fly. It's picked by the ace, put in your place for this
  turn.

### Turns of two pilots
- The pilot who starts a pass with the sun is asked first in each of its turns, and the other only
  after that pick.
- Both are shown the duel as it stood before either picked, each from their own seat.
- Each plane flies its own pilot's pick, by the same rules as against the computer, which is only
  consulted for hints. If either pilot leaves, neither pick is flown.
- The game never hides your typing without `--pilots`.

### The board
- A cell of the chart shows the sun, rain, a plane or your ring exactly when it's there, except that
  a plane hides the rest of its cell. The ring is only drawn over the dotted box that you fly in, at
  the rival's altitude.
- The board and `look` draw the sky that this turn's photographs will be judged under.
- The board's title names the true sun and wind. Each pilot's line has its own total, and then ends
  with `in rain` exactly when it's raining in the cell that its plane hides.

## What's only tested
`stet test --scripts` tries each of these on examples, and nothing proves them.

### The sky and the planes
- The whole-number ring is a real rainbow's 42 degrees, to within 0.2 of a degree.
- The large showers start opposite the sun and stay there, and the rain that a report names is the
  nearest behind the rival.
- Each maneuver needs the speeds that the help gives, and ends where the help says.

### What's read and printed
- What you type is read as the maneuver or the command that you meant, and bad options are refused.
- The chart's cells are put into the right rows, and the rows on the screen. Some games are compared
  with their whole text (src/end_to_end/transcripts.tests), and this page's example is run.
- What's printed adds up. A referee (src/referee.tests) reads 16 whole duels off the screen, and
  works out each photograph, the drift, the totals, the album and the verdict with none of the
  game's code.
- The menu, the outcomes that `look` lists, the instruments, the captions and the numbers in the
  help agree with the rules. So do the names and arrows of the compass.
- Nothing on the screen, not even a hint, gives away the computer's pick or the first pilot's before
  the other is made.
- Two pilots get the reports, the album and the verdict that the same seed and maneuvers give you
  and the computer, with their names, in lines of at most 80 columns.

### How well the computer flies
- Its odds are close to the best possible for the values that it gives each pair of maneuvers, and
  maneuvers that do the same against every reply are equally likely.
- Those values are good ones. It takes the best photograph of a rival that can't dodge, though it
  may pass up a sure one for a gamble that's worth as much. It dodges, and varies its dodges.
- On the duel's last turn, its odds are close to the best for the result, or for points if the
  result is settled.
- The ace sets up its next photograph where the rookie doesn't, and outscores it over four duels.
- Each hint is a fresh draw, each seed has its own, and a seed repeats them. A duel with hints
  prints just what it would without them, apart from their lines and prompts.

### At a terminal
- The game waits before each pass, after a photograph, and just where a line would otherwise scroll
  off unread. Whole duels are checked at many heights (src/pages.tests), and their text is the same
  as through a pipe.
- On a real pseudo-terminal (test/terminal.py), two pilots' typing isn't shown, and the terminal
  shows typing again after `quit`, Ctrl-D, Ctrl-C, Ctrl-Z, a closed pipe, SIGINT, SIGTERM or SIGHUP.
  Ctrl-C and those signals end the game at once even if its output is going unread, and so does
  `kill %1` after Ctrl-Z and `bg`.
- In hidden typing, Ctrl-W erases one word, whether spaces or Tabs are between the words.

## What's checked as it runs
Arithmetic and indexes that the compiler couldn't prove safe are checked while the game runs. So is
the range of the computer's odds, and that leaving out the outdone maneuvers leaves it one to pick.
If one of those checks failed, the game would stop with an error.
