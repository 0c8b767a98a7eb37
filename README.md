# Framed in the Rainbow

A flying duel for the terminal. From the air a rainbow is a full circle, opposite the sun, and
yours goes wherever you go. Each turn, you and the computer secretly pick a maneuver and fly them
together. If your rival ends up inside your ring with rain behind, you get the photograph.

    CLICK! You photograph the rival against the rain at B5: a long shot, 1 point.
    ░░░░░░░.-=======-.░░░░░░░
    ░░░░.='           '=.░░░░
    ░░░/          -o-    \░░░
    ░░(                   )░░   "Winding up to the right, crowned in seven colors."
    ░░░\                 /░░░
    ░░░░'=.           .='░░░░
    ░░░░░░░'-=======-'░░░░░░░

## Playing
It needs a UTF-8 terminal that's 80 columns wide.

    stet build
    tmp/main                # against the rookie, who looks one turn ahead
    tmp/main --rival ace    # against the ace, who looks two
    tmp/main --seed 3       # the same skies each time. Open with w for the photograph above

Type a key from the menu beside the chart, such as `hl` for a hard left. `look hl` shows how that
would fare against each of the rival's maneuvers, `help` has the full rules, and `quit` leaves.

A duel is six passes of four turns. You fly each sky twice: first with the sun at your back, and
then in the rival's place. A photograph is worth 1 to 3 points, more from nearer, and the higher
total wins.

## What's proved
- A photograph counts exactly when the rival is inside the ring and the line of sight, followed for
  the width of the chart, meets rain beyond the rival. Rain in front never counts. Where it's
  raining, the sunlight's direction and which cells the line crosses are only tested.
- The ring depends only on the sun and on the offset between the planes, and at most one pilot
  scores in a turn.
- Both pilots are judged alike, from where both planes end up. If they trade seats and maneuvers,
  they trade results. The second pass in each sky starts as the first did, with the seats traded.
- Neither pilot ever flies a maneuver that its speed forbids, or leaves the box. Each always has a
  maneuver to fly.
- The computer picks once a turn, before you're asked, and flies what it picked.

## What's only tested
- The whole-number ring is a real rainbow's 42 degrees, to within 0.2 of a degree.
- The computer's odds are close to the best possible for the values that it gives each pair of
  maneuvers. It takes sure photographs, dodges, and varies its dodges.
- The chart, the menu, the captions and the totals agree with the rules.
- A typing mistake, a look or a request for help doesn't cost a turn.

Arithmetic and indexes that the compiler couldn't prove safe are checked at run time.
