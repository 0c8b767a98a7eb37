// Three games of two pilots, written out in full, as a pipe gets them.

pub const introduction = """
  FRAMED IN THE RAINBOW

  From the air a rainbow is a full circle, opposite the sun, and yours goes
  wherever you go. Each turn, you and your rival secretly pick a maneuver, and
  fly them together. If your rival ends up inside your ring, with rain behind,
  you get the photograph. Your rival is after the same picture of you.

  In the menu, "snap" counts the rival's maneuvers that would give you a
  photograph, and "risk" counts those that would give the rival one.

  You share the keyboard, and the pilot with the sun picks first. What you type
  isn't shown, but you can both see what a look prints.
  """

const anns_first_board = """
  == Pass 1 of 6, turn 1 of 4: morning sun in the east, rain drifting north ==
     A B C D E F G H I J K L M N O P Q   key maneuver      to  alt spd snap risk
   1   ░░░░░░                            s   straight      J6   3   2     8    -
   2 ░░░░░░░░░░  ░░░░░░                  f   full throttle I5   3   3     7    -
   3 ░░░░░░░░░░  ░░░░░░                  l   left          J8   3   2    11    -
   4 ░░░░░░*░*░* ·░·░·░· · · · ·         r   right         L6   3   2    10    -
   5   ░░░░*░* * * * · · · · · ·         hl  hard left     J10  3   2     6    -
   6       * * * * * * · · · · ·         hr  hard right    N6   3   2    10    -
   7     ░░*░*░* * * * * · · · ·         c   climb         K7   4   1    13    -
   8   ░░░░*░*░*░R↖* * *░*░Y↖· ·         cl  climb left    K8   4   1    12    -
   9   ░░░░*░*░*░* * * *░·░·░· ·     ☼   cr  climb right   L7   4   1    12    -
  10   ░░░░*░*░*░* * * ·░·░·░· ·         d   dive          I5   2   3     5    -
  11     ░░*░*░* * * · · · · · ·         dl  dive left     I8   2   3     6    -
  12       * * * · · · · ·░·░·░·         dr  dive right    L5   2   3     8    -
  13   ░░░░*░* · · · · · ·░·░·░·         w   wingover      M9   3   1    13    -
  14 ░░░░░░*░·░· · · · · ·░·░·░·
  15 ░░░░░░░░░░                          The rival has 13 maneuvers to pick from.
  16 ░░░░░░░░░░
  17   ░░░░░░
  Y you   R rival   ☼ sun   ░ rain   o your ring   * your ring, with rain behind
  Ann L8   heading NW  speed 2   altitude 3 ███··   score 0   in rain
  Bob G8   heading NW  speed 2   altitude 3 ███··   score 0
  """

const bobs_first_board = """
  == Pass 1 of 6, turn 1 of 4: morning sun in the east, rain drifting north ==
     A B C D E F G H I J K L M N O P Q   key maneuver      to  alt spd snap risk
   1   ░░░░░░                            s   straight      E6   3   2     -    7
   2 ░░░░░░░░░░  ░░░░░░                  f   full throttle D5   3   3     -   12
   3 ░░░░░░░░░░  ░░░░░░                  l   left          E8   3   2     -   12
   4 ░░░░░░·░·░· ·░·░·░· · · · ·         r   right         G6   3   2     -    7
   5   ░░░░·░· · · · · · · · · ·         hl  hard left     E10  3   2     -    9
   6       * · · · · · · · · · ·         hr  hard right    I6   3   2     -    4
   7     ░░*░*░· · · · · · · · ·         c   climb         F7   4   1     -    9
   8   ░░░░*░*░*░Y↖· · ·░·░R↖· ·         cl  climb left    F8   4   1     -    9
   9   ░░░░*░*░·░· · · ·░·░·░· ·     ☼   cr  climb right   G7   4   1     -    8
  10   ░░░░*░·░·░· · · ·░·░·░· ·         d   dive          D5   2   3     -   13
  11     ░░·░·░· · · · · · · · ·         dl  dive left     D8   2   3     -   13
  12       · · · · · · · ·░·░·░·         dr  dive right    G5   2   3     -   10
  13   ░░░░·░· · · · · · ·░·░·░·         w   wingover      H9   3   1     -    8
  14 ░░░░░░·░·░· · · · · ·░·░·░·
  15 ░░░░░░░░░░                          The rival has 13 maneuvers to pick from.
  16 ░░░░░░░░░░
  17   ░░░░░░
  Y you   R rival   ☼ sun   ░ rain   o your ring   * your ring, with rain behind
  Bob G8   heading NW  speed 2   altitude 3 ███··   score 0
  Ann L8   heading NW  speed 2   altitude 3 ███··   score 0   in rain
  """

const one_turn = """
  {introduction}

  A new sky. Ann has the sun.

  {anns_first_board}
  Ann, your maneuver? (or: look KEY, help, quit)

  {bobs_first_board}
  Bob, your maneuver? (or: look KEY, help, quit)

  Ann: wingover, to M9 at altitude 3.
  Bob: climb right, to G7 at altitude 4.
  CLICK! Ann photographs Bob against the rain at B5: a long shot, 1 point.
  ░░░░░░░.-=======-.░░░░░░░
  ░░░░.='           '=.░░░░
  ░░░/          -o-    \\░░░
  ░░(                   )░░   "Winding up to the right, crowned in seven colors."
  ░░░\\                 /░░░
  ░░░░'=.           .='░░░░
  ░░░░░░░'-=======-'░░░░░░░

  == Pass 1 of 6, turn 2 of 4: morning sun in the east, rain drifting north ==
     A B C D E F G H I J K L M N O P Q   key maneuver      to  alt spd snap risk
   1 ░░░░░░░░░░  ░░░░░░                  s   straight      N10  3   1     7    -
   2 ░░░░░░░░░░  ░░░░░░                  l   left          N9   3   1     9    -
   3 ░░░░░░░░░░  ░░░░░░                  r   right         M10  3   1     5    -
   4   ░░░░*░* · · · · · · · · ·         hl  hard left     N8   3   1    10    -
   5       * * * · · · · · · · ·         hr  hard right    L10  3   1     3    -
   6     ░░*░*░* * * · · · · · ·         dr  dive right    M11  2   2     -    -
   7   ░░░░*░*░*░R↑* * ·░·░·░· ·         w   wingover      L8   3   1     9    -
   8   ░░░░*░*░*░* * * *░·░·░· ·
   9   ░░░░*░*░*░* * * *░·░·░Y↘·     ☼   The rival has 10 maneuvers to pick from.
  10     ░░*░*░* * o * * · · · ·
  11       * * * * * * · ·░·░·░·
  12   ░░░░*░* * * * · · ·░·░·░·
  13 ░░░░░░*░*░* · · · · ·░·░·░·
  14 ░░░░░░*░*░· · · · · · · · ·
  15 ░░░░░░░░░░
  16   ░░░░░░
  17   ░░░░░░
  Y you   R rival   ☼ sun   ░ rain   o your ring   * your ring, with rain behind
  Ann M9   heading SE  speed 1   altitude 3 ███··   score 1
  Bob G7   heading N   speed 1   altitude 4 ████·   score 0
  Ann, your maneuver? (or: look KEY, help, quit)

  == The album ==
  Ann +1  morning  Winding up to the right, crowned in seven colors.

  You land early.
  To fly these skies again, add --seed 3

  """

const looks_and_mistakes = """
  {introduction}

  A new sky. Ann has the sun.

  {anns_first_board}
  Ann, your maneuver? (or: look KEY, help, quit)

  == If you fly "wingover" ==
     A B C D E F G H I J K L M N O P Q   if the rival flies  alt  then
   1   ░░░░░░                            straight       E6    3   You +1
   2 ░░░░░░░░░░  ░░░░░░                  full throttle  D5    3   You +1
   3 ░░░░░░░░░░  ░░░░░░                  left           E8    3   You +1
   4 ░░░░░░*░*░* ·░·░·░· · · · ·         right          G6    3   You +1
   5   ░░░░*░* * * · · · · · · ·         hard left      E10   3   You +1
   6       * * * * * * · · · · ·         hard right     I6    3   You +2
   7     ░░*░*░* * * * * · · · ·         climb          F7    4   You +1
   8   ░░░░*░*░*░R↖* * *░*░·░· ·         climb left     F8    4   You +1
   9   ░░░░*░*░*░* * * *░*░*░Y↘·     ☼   climb right    G7    4   You +1
  10   ░░░░*░*░*░* * * *░*░·░· ·         dive           D5    2   You +1
  11     ░░*░*░* * * * * · · · ·         dive left      D8    2   You +1
  12       * * * * * * · ·░·░·░·         dive right     G5    2   You +1
  13   ░░░░*░* * * · · · ·░·░·░·         wingover       H9    3   You +2
  14 ░░░░░░*░*░* · · · · ·░·░·░·
  15 ░░░░░░░░░░
  16 ░░░░░░░░░░
  17   ░░░░░░
  Ann, your maneuver? (or: look KEY, help, quit)
  You can't fly "half loop" now: you're too slow.
  Ann, your maneuver? (or: look KEY, help, quit)

  {bobs_first_board}
  Bob, your maneuver? (or: look KEY, help, quit)
  That isn't a maneuver. Type a key from the menu, such as w, or help.
  Bob, your maneuver? (or: look KEY, help, quit)

  == If you fly "hard right" ==
     A B C D E F G H I J K L M N O P Q   if the rival flies  alt  then
   1   ░░░░░░                            straight       J6    3   no rain
   2 ░░░░░░░░░░  ░░░░░░                  full throttle  I5    3   -
   3 ░░░░░░░░░░  ░░░░░░                  left           J8    3   -
   4 ░░░░░░*░*░* ·░·░·░· · · · ·         right          L6    3   no rain
   5   ░░░░*░* * * · · · · · · ·         hard left      J10   3   -
   6       o o o o o Y↗· · · · ·         hard right     N6    3   no rain
   7     ░░*░*░* * · · · · · · ·         climb          K7    4   Rival +3
   8   ░░░░*░*░*░· · · ·░·░R↖· ·         climb left     K8    4   -
   9   ░░░░*░*░·░· · · ·░·░·░· ·     ☼   climb right    L7    4   Rival +2
  10   ░░░░·░·░·░· · · ·░·░·░· ·         dive           I5    2   -
  11     ░░·░·░· · · · · · · · ·         dive left      I8    2   -
  12       · · · · · · · ·░·░·░·         dive right     L5    2   Rival +2
  13   ░░░░·░· · · · · · ·░·░·░·         wingover       M9    3   Rival +2
  14 ░░░░░░·░·░· · · · · ·░·░·░·
  15 ░░░░░░░░░░
  16 ░░░░░░░░░░
  17   ░░░░░░
  Bob, your maneuver? (or: look KEY, help, quit)

  The album is empty.

  You land early.
  To fly these skies again, add --seed 3

  """

const long_names = """
  {introduction}

  A new sky. Alexandria has the sun.

  == Pass 1 of 6, turn 1 of 4: morning sun in the east, rain drifting north ==
     A B C D E F G H I J K L M N O P Q   key maneuver      to  alt spd snap risk
   1     ░░░░░░                          s   straight      L6   3   2    10    -
   2   ░░░░░░░░░░      ░░░░░░            f   full throttle L5   3   3    10    -
   3   ░░░░░░░░░░      ░░░░░░            l   left          J6   3   2     7    -
   4   ░░░░*░*░*░· · · ·░·░·░· ·         r   right         N6   3   2    11    -
   5     ░░*░*░* * * · · · · · ·         hl  hard left     J8   3   2    13    -
   6       o * * * * * · · · · ·         hr  hard right    N8   3   2    13    -
   7   ░░░░*░* * o o * * · · · ·         c   climb         L7   4   1    12    -
   8 ░░░░░░*░*░* R←*░*░* * Y↑· ·         cl  climb left    K7   4   1    12    -
   9 ░░░░░░*░*░* *░*░*░* · · · ·     ☼   cr  climb right   M7   4   1    12    -
  10 ░░░░░░*░*░* *░*░*░· · · · ·         d   dive          L5   2   3     7    -
  11   ░░░░*░* * *░*░·░· · · · ·         dl  dive left     I5   2   3     4    -
  12       * * * ·░·░·░· · · · ·         w   wingover      L9   3   1    12    -
  13     ░░*░*░· ·░·░·░· · · · ·
  14   ░░░░*░·░·░· · · · · · · ·         The rival has 13 maneuvers to pick from.
  15   ░░░░░░░░░░
  16   ░░░░░░░░░░
  17     ░░░░░░
  Y you   R rival   ☼ sun   ░ rain   o your ring   * your ring, with rain behind
  Alexandria L8   heading N   speed 2   altitude 3 ███··   score 0
  Rosalind   G8   heading W   speed 2   altitude 3 ███··   score 0   in rain
  Alexandria, your maneuver? (or: look KEY, help, quit)

  == Pass 1 of 6, turn 1 of 4: morning sun in the east, rain drifting north ==
     A B C D E F G H I J K L M N O P Q   key maneuver      to  alt spd snap risk
   1     ░░░░░░                          s   straight      E8   3   2     -   11
   2   ░░░░░░░░░░      ░░░░░░            f   full throttle D8   3   3     -   12
   3   ░░░░░░░░░░      ░░░░░░            l   left          E10  3   2     -    9
   4   ░░░░·░·░·░· · · ·░·░·░· ·         r   right         E6   3   2     -    4
   5     ░░·░·░· · · · · · · · ·         hl  hard left     G10  3   2     -    7
   6       * · · · · · · · · · ·         hr  hard right    G6   3   2     -    8
   7   ░░░░*░* · · · · · · · · ·         c   climb         F8   4   1     -   10
   8 ░░░░░░*░*░* Y←·░·░· · R↑· ·         cl  climb left    F9   4   1     -    8
   9 ░░░░░░*░*░· ·░·░·░· · · · ·     ☼   cr  climb right   F7   4   1     -   10
  10 ░░░░░░*░·░· ·░·░·░· · · · ·         d   dive          D8   2   3     -   12
  11   ░░░░·░· · ·░·░·░· · · · ·         dl  dive left     D11  2   3     -   11
  12       · · · ·░·░·░· · · · ·         dr  dive right    D5   2   3     -   12
  13     ░░·░·░· ·░·░·░· · · · ·         w   wingover      H8   3   1     -    9
  14   ░░░░·░·░·░· · · · · · · ·
  15   ░░░░░░░░░░                        The rival has 12 maneuvers to pick from.
  16   ░░░░░░░░░░
  17     ░░░░░░
  Y you   R rival   ☼ sun   ░ rain   o your ring   * your ring, with rain behind
  Rosalind   G8   heading W   speed 2   altitude 3 ███··   score 0   in rain
  Alexandria L8   heading N   speed 2   altitude 3 ███··   score 0
  Rosalind, your maneuver? (or: look KEY, help, quit)

  Alexandria: right, to N6 at altitude 3.
  Rosalind: hard right, to G6 at altitude 3.
  No photograph. Rosalind was in Alexandria's ring, but with no rain behind.

  == Pass 1 of 6, turn 2 of 4: morning sun in the east, rain drifting north ==
     A B C D E F G H I J K L M N O P Q   key maneuver      to  alt spd snap risk
   1   ░░░░░░░░░░      ░░░░░░            l   left          N4   3   2     9    -
   2   ░░░░░░░░░░      ░░░░░░            hl  hard left     L4   3   2     9    -
   3   ░░░░░░░░░░      ░░░░░░            cl  climb left    N5   4   1     6    -
   4     ░░*░*░* * * * * * · · ·         w   wingover      M7   3   1     9    -
   5       o o o * * * * * * · ·
   6   ░░░░*░* * R↑* * * * * * Y↗        The rival has 9 maneuvers to pick from.
   7 ░░░░░░*░*░* *░*░*░* * * · ·
   8 ░░░░░░*░*░* *░*░*░* * · · ·
   9 ░░░░░░*░*░* *░*░*░* · · · ·     ☼
  10   ░░░░*░* * *░*░·░· · · · ·
  11       * * * *░·░·░· · · · ·
  12     ░░*░*░* ·░·░·░· · · · ·
  13   ░░░░*░*░·░· · · · · · · ·
  14   ░░░░·░·░·░· · · · · · · ·
  15   ░░░░░░░░░░
  16     ░░░░░░
  17     ░░░░░░
  Y you   R rival   ☼ sun   ░ rain   o your ring   * your ring, with rain behind
  Alexandria N6   heading NE  speed 2   altitude 3 ███··   score 0
  Rosalind   G6   heading N   speed 2   altitude 3 ███··   score 0
  Alexandria, your maneuver? (or: look KEY, help, quit)

  == Pass 1 of 6, turn 2 of 4: morning sun in the east, rain drifting north ==
     A B C D E F G H I J K L M N O P Q   key maneuver      to  alt spd snap risk
   1   ░░░░░░░░░░      ░░░░░░            s   straight      G4   3   2     -    4
   2   ░░░░░░░░░░      ░░░░░░            l   left          E4   3   2     -    4
   3   ░░░░░░░░░░      ░░░░░░            r   right         I4   3   2     -    4
   4     ░░*░·░· · · · · · · · ·         hl  hard left     E6   3   2     -    4
   5       o * · · · · · · · · ·         hr  hard right    I6   3   2     -    4
   6   ░░░░*░* * Y↑· · · · · · R↗        c   climb         G5   4   1     -    3
   7 ░░░░░░*░*░· ·░·░·░· · · · ·         cl  climb left    F5   4   1     -    3
   8 ░░░░░░*░·░· ·░·░·░· · · · ·         cr  climb right   H5   4   1     -    3
   9 ░░░░░░·░·░· ·░·░·░· · · · ·     ☼   w   wingover      G7   3   1     -    4
  10   ░░░░·░· · ·░·░·░· · · · ·
  11       · · · ·░·░·░· · · · ·         The rival has 4 maneuvers to pick from.
  12     ░░·░·░· ·░·░·░· · · · ·
  13   ░░░░·░·░·░· · · · · · · ·
  14   ░░░░·░·░·░· · · · · · · ·
  15   ░░░░░░░░░░
  16     ░░░░░░
  17     ░░░░░░
  Y you   R rival   ☼ sun   ░ rain   o your ring   * your ring, with rain behind
  Rosalind   G6   heading N   speed 2   altitude 3 ███··   score 0
  Alexandria N6   heading NE  speed 2   altitude 3 ███··   score 0
  Rosalind, your maneuver? (or: look KEY, help, quit)

  Alexandria: wingover, to M7 at altitude 3.
  Rosalind: right, to I4 at altitude 3.
  CLICK! Alexandria photographs Rosalind against the rain at F2: a portrait, 2
  points.
  ░░░░░░░.-=======-.░░░░░░░
  ░░░░.='           '=.░░░░
  ░░░/             ──o──░░░
  ░░(                   )░░   "Tipping a wing to the right, brushing the colors at
  ░░░\\                 /░░░   the right of the ring."
  ░░░░'=.           .='░░░░
  ░░░░░░░'-=======-'░░░░░░░

  == Pass 1 of 6, turn 3 of 4: morning sun in the east, rain drifting north ==
     A B C D E F G H I J K L M N O P Q   key maneuver      to  alt spd snap risk
   1   ░░░░░░░░░░      ░░░░░░            s   straight      L8   3   1     1    -
   2   ░░░░░░░░░░      ░░░░░░            f   full throttle K9   3   2     -    -
   3     ░░░░░░                          l   left          M8   3   1     1    -
   4       o * * * * R↗· · · · ·         r   right         L7   3   1     1    -
   5   ░░░░*░* * o * * * · · · ·         hl  hard left     N8   3   1     2    -
   6 ░░░░░░*░*░* *░*░*░* * · · ·         hr  hard right    L6   3   1     1    -
   7 ░░░░░░*░*░* *░*░*░* * * Y↙·         d   dive          K9   2   2     -    -
   8 ░░░░░░*░*░* *░*░*░* * · · ·         dl  dive left     M9   2   2     -    -
   9   ░░░░*░* * o░*░*░* · · · ·     ☼   dr  dive right    K7   2   2     -    -
  10       o * * *░*░*░· · · · ·         w   wingover      N6   3   1     3    -
  11     ░░*░*░* *░·░·░· · · · ·
  12   ░░░░*░*░*░· · · · · · · ·         The rival has 5 maneuvers to pick from.
  13   ░░░░*░*░·░· · · · · · · ·
  14   ░░░░*░·░·░· · · · · · · ·
  15     ░░░░░░
  16     ░░░░░░
  17   ░░░░░░░░░░      ░░░░░░
  Y you   R rival   ☼ sun   ░ rain   o your ring   * your ring, with rain behind
  Alexandria M7   heading SW  speed 1   altitude 3 ███··   score 2
  Rosalind   I4   heading NE  speed 2   altitude 3 ███··   score 0
  Alexandria, your maneuver? (or: look KEY, help, quit)

  == Pass 1 of 6, turn 3 of 4: morning sun in the east, rain drifting north ==
     A B C D E F G H I J K L M N O P Q   key maneuver      to  alt spd snap risk
   1   ░░░░░░░░░░      ░░░░░░            r   right         K4   3   2     -    1
   2   ░░░░░░░░░░      ░░░░░░            hr  hard right    K6   3   2     -    3
   3     ░░░░░░                          cr  climb right   J4   4   1     -    1
   4       o o o o o Y↗· · · · ·         dr  dive right    L4   2   3     -    -
   5   ░░░░*░* * * · · · · · · ·         w   wingover      H5   3   1     -    4
   6 ░░░░░░*░*░* ·░·░·░· · · · ·
   7 ░░░░░░*░*░· ·░·░·░· · · R↙·         The rival has 10 maneuvers to pick from.
   8 ░░░░░░·░·░· ·░·░·░· · · · ·
   9   ░░░░·░· · ·░·░·░· · · · ·     ☼
  10       · · · ·░·░·░· · · · ·
  11     ░░·░·░· ·░·░·░· · · · ·
  12   ░░░░·░·░·░· · · · · · · ·
  13   ░░░░·░·░·░· · · · · · · ·
  14   ░░░░·░·░·░· · · · · · · ·
  15     ░░░░░░
  16     ░░░░░░
  17   ░░░░░░░░░░      ░░░░░░
  Y you   R rival   ☼ sun   ░ rain   o your ring   * your ring, with rain behind
  Rosalind   I4   heading NE  speed 2   altitude 3 ███··   score 0
  Alexandria M7   heading SW  speed 1   altitude 3 ███··   score 2
  Rosalind, your maneuver? (or: look KEY, help, quit)

  Alexandria: right, to L7 at altitude 3.
  Rosalind: right, to K4 at altitude 3.
  No photograph. Neither of you was in the other's ring.

  == Pass 1 of 6, turn 4 of 4: morning sun in the east, rain drifting north ==
     A B C D E F G H I J K L M N O P Q   key maneuver      to  alt spd snap risk
   1   ░░░░░░░░░░      ░░░░░░            s   straight      K7   3   1     -    2
   2     ░░░░░░                          f   full throttle J7   3   2     -    3
   3                                     l   left          K8   3   1     -    1
   4   ░░░░*░* * * * · · R→· · ·         r   right         K6   3   1     -    3
   5 ░░░░░░*░*░* *░*░*░· · · · ·         hl  hard left     L8   3   1     -    -
   6 ░░░░░░*░*░* *░*░*░* · · · ·         hr  hard right    L6   3   1     1    1
   7 ░░░░░░*░*░* *░*░*░* * Y←· ·         d   dive          J7   2   2     -    4
   8   ░░░░*░* * o░*░*░* · · · ·         dl  dive left     J9   2   2     -    1
   9       o * * *░*░*░· · · · ·     ☼   dr  dive right    J5   2   2     -    7
  10     ░░*░*░* *░*░·░· · · · ·         w   wingover      M7   3   1     1    -
  11   ░░░░*░*░*░· · · · · · · ·
  12   ░░░░*░*░·░· · · · · · · ·         The rival has 9 maneuvers to pick from.
  13   ░░░░*░·░·░· · · · · · · ·
  14     ░░·░·░· · · · · · · · ·
  15     ░░░░░░
  16   ░░░░░░░░░░      ░░░░░░
  17   ░░░░░░░░░░      ░░░░░░
  Y you   R rival   ☼ sun   ░ rain   o your ring   * your ring, with rain behind
  Alexandria L7   heading W   speed 1   altitude 3 ███··   score 2
  Rosalind   K4   heading E   speed 2   altitude 3 ███··   score 0
  Alexandria, your maneuver? (or: look KEY, help, quit)

  == Pass 1 of 6, turn 4 of 4: morning sun in the east, rain drifting north ==
     A B C D E F G H I J K L M N O P Q   key maneuver      to  alt spd snap risk
   1   ░░░░░░░░░░      ░░░░░░            s   straight      M4   3   2     1    -
   2     ░░░░░░                          f   full throttle N4   3   3     4    -
   3                                     r   right         M6   3   2     6    -
   4   ░░░░*░* * * * * * Y→· · ·         hr  hard right    K6   3   2     -    2
   5 ░░░░░░*░*░* *░*░*░· · · · ·         c   climb         L4   4   1     1    -
   6 ░░░░░░*░*░* *░*░·░· · · · ·         cr  climb right   L5   4   1     1    -
   7 ░░░░░░*░*░* *░·░·░· · R←· ·         d   dive          N4   2   3     2    -
   8   ░░░░*░* · ·░·░·░· · · · ·         dr  dive right    N7   2   3     7    -
   9       * · · ·░·░·░· · · · ·     ☼   w   wingover      J4   3   1     -    -
  10     ░░·░·░· ·░·░·░· · · · ·
  11   ░░░░·░·░·░· · · · · · · ·         The rival has 10 maneuvers to pick from.
  12   ░░░░·░·░·░· · · · · · · ·
  13   ░░░░·░·░·░· · · · · · · ·
  14     ░░·░·░· · · · · · · · ·
  15     ░░░░░░
  16   ░░░░░░░░░░      ░░░░░░
  17   ░░░░░░░░░░      ░░░░░░
  Y you   R rival   ☼ sun   ░ rain   o your ring   * your ring, with rain behind
  Rosalind   K4   heading E   speed 2   altitude 3 ███··   score 0
  Alexandria L7   heading W   speed 1   altitude 3 ███··   score 2
  Rosalind, your maneuver? (or: look KEY, help, quit)

  Alexandria: full throttle, to J7 at altitude 3.
  Rosalind: right, to M6 at altitude 3.
  CLICK! Rosalind photographs Alexandria against the rain at I7: a portrait, 2
  points.
  ░░░░░░░.-=======-.░░░░░░░
  ░░░░.='           '=.░░░░
  ░░░/   ──o──         \\░░░
  ░░(                   )░░   "Running for it at full throttle, with the rainbow
  ░░░\\                 /░░░   curling around the left of the frame."
  ░░░░'=.           .='░░░░
  ░░░░░░░'-=======-'░░░░░░░

  The same sky again, with places traded. Rosalind has the sun.

  == Pass 2 of 6, turn 1 of 4: morning sun in the east, rain drifting north ==
     A B C D E F G H I J K L M N O P Q   key maneuver      to  alt spd snap risk
   1     ░░░░░░                          s   straight      L6   3   2    10    -
   2   ░░░░░░░░░░      ░░░░░░            f   full throttle L5   3   3    10    -
   3   ░░░░░░░░░░      ░░░░░░            l   left          J6   3   2     7    -
   4   ░░░░*░*░*░· · · ·░·░·░· ·         r   right         N6   3   2    11    -
   5     ░░*░*░* * * · · · · · ·         hl  hard left     J8   3   2    13    -
   6       o * * * * * · · · · ·         hr  hard right    N8   3   2    13    -
   7   ░░░░*░* * o o * * · · · ·         c   climb         L7   4   1    12    -
   8 ░░░░░░*░*░* R←*░*░* * Y↑· ·         cl  climb left    K7   4   1    12    -
   9 ░░░░░░*░*░* *░*░*░* · · · ·     ☼   cr  climb right   M7   4   1    12    -
  10 ░░░░░░*░*░* *░*░*░· · · · ·         d   dive          L5   2   3     7    -
  11   ░░░░*░* * *░*░·░· · · · ·         dl  dive left     I5   2   3     4    -
  12       * * * ·░·░·░· · · · ·         w   wingover      L9   3   1    12    -
  13     ░░*░*░· ·░·░·░· · · · ·
  14   ░░░░*░·░·░· · · · · · · ·         The rival has 13 maneuvers to pick from.
  15   ░░░░░░░░░░
  16   ░░░░░░░░░░
  17     ░░░░░░
  Y you   R rival   ☼ sun   ░ rain   o your ring   * your ring, with rain behind
  Rosalind   L8   heading N   speed 2   altitude 3 ███··   score 2
  Alexandria G8   heading W   speed 2   altitude 3 ███··   score 2   in rain
  Rosalind, your maneuver? (or: look KEY, help, quit)

  == Pass 2 of 6, turn 1 of 4: morning sun in the east, rain drifting north ==
     A B C D E F G H I J K L M N O P Q   key maneuver      to  alt spd snap risk
   1     ░░░░░░                          s   straight      E8   3   2     -   11
   2   ░░░░░░░░░░      ░░░░░░            f   full throttle D8   3   3     -   12
   3   ░░░░░░░░░░      ░░░░░░            l   left          E10  3   2     -    9
   4   ░░░░·░·░·░· · · ·░·░·░· ·         r   right         E6   3   2     -    4
   5     ░░·░·░· · · · · · · · ·         hl  hard left     G10  3   2     -    7
   6       * · · · · · · · · · ·         hr  hard right    G6   3   2     -    8
   7   ░░░░*░* · · · · · · · · ·         c   climb         F8   4   1     -   10
   8 ░░░░░░*░*░* Y←·░·░· · R↑· ·         cl  climb left    F9   4   1     -    8
   9 ░░░░░░*░*░· ·░·░·░· · · · ·     ☼   cr  climb right   F7   4   1     -   10
  10 ░░░░░░*░·░· ·░·░·░· · · · ·         d   dive          D8   2   3     -   12
  11   ░░░░·░· · ·░·░·░· · · · ·         dl  dive left     D11  2   3     -   11
  12       · · · ·░·░·░· · · · ·         dr  dive right    D5   2   3     -   12
  13     ░░·░·░· ·░·░·░· · · · ·         w   wingover      H8   3   1     -    9
  14   ░░░░·░·░·░· · · · · · · ·
  15   ░░░░░░░░░░                        The rival has 12 maneuvers to pick from.
  16   ░░░░░░░░░░
  17     ░░░░░░
  Y you   R rival   ☼ sun   ░ rain   o your ring   * your ring, with rain behind
  Alexandria G8   heading W   speed 2   altitude 3 ███··   score 2   in rain
  Rosalind   L8   heading N   speed 2   altitude 3 ███··   score 2
  Alexandria, your maneuver? (or: look KEY, help, quit)

  Alexandria: wingover, to H8 at altitude 3.
  Rosalind: right, to N6 at altitude 3.
  CLICK! Rosalind photographs Alexandria against the rain at G8: a long shot, 1
  point.
  ░░░░░░░.-=======-.░░░░░░░
  ░░░░.='           '=.░░░░
  ░░░/    -o-          \\░░░
  ░░(                   )░░   "Cartwheeling on one wingtip, with the rainbow
  ░░░\\                 /░░░   curling around the left of the frame."
  ░░░░'=.           .='░░░░
  ░░░░░░░'-=======-'░░░░░░░

  == Pass 2 of 6, turn 2 of 4: morning sun in the east, rain drifting north ==
     A B C D E F G H I J K L M N O P Q   key maneuver      to  alt spd snap risk
   1   ░░░░░░░░░░      ░░░░░░            l   left          N4   3   2     4    -
   2   ░░░░░░░░░░      ░░░░░░            hl  hard left     L4   3   2     1    -
   3   ░░░░░░░░░░      ░░░░░░            cl  climb left    N5   4   1     9    -
   4     ░░*░*░* * * * * * · · ·         w   wingover      M7   3   1     9    -
   5       o o o * * * * * * · ·
   6   ░░░░*░* * * * * * * * * Y↗        The rival has 10 maneuvers to pick from.
   7 ░░░░░░*░*░* *░*░*░* * * · ·
   8 ░░░░░░*░*░* *░R→*░* * · · ·
   9 ░░░░░░*░*░* *░*░*░* · · · ·     ☼
  10   ░░░░*░* * *░*░·░· · · · ·
  11       * * * *░·░·░· · · · ·
  12     ░░*░*░* ·░·░·░· · · · ·
  13   ░░░░*░*░·░· · · · · · · ·
  14   ░░░░·░·░·░· · · · · · · ·
  15   ░░░░░░░░░░
  16     ░░░░░░
  17     ░░░░░░
  Y you   R rival   ☼ sun   ░ rain   o your ring   * your ring, with rain behind
  Rosalind   N6   heading NE  speed 2   altitude 3 ███··   score 3
  Alexandria H8   heading E   speed 1   altitude 3 ███··   score 2   in rain
  Rosalind, your maneuver? (or: look KEY, help, quit)

  == The album ==
  Alexandria +2  morning  Tipping a wing to the right, brushing the colors at the
                          right of the ring.
  Rosalind   +2  morning  Running for it at full throttle, with the rainbow
                          curling around the left of the frame.
  Rosalind   +1  morning  Cartwheeling on one wingtip, with the rainbow curling
                          around the left of the frame.

  You land early.
  To fly these skies again, add --seed 7

  """

pub data Transcript { arguments: Text, input: Text, output: Text }

pub fn games() -> List<Transcript> {
  [
    Transcript { arguments: "--seed 3 --pilots Ann,Bob", input: "w\ncr\nquit\n", output: one_turn },
    Transcript {
      arguments: "--seed 3 --pilots Ann,Bob",
      input: "look w\no\nw\nzz\nlook hr\n",
      output: looks_and_mistakes,
    },
    Transcript {
      arguments: "--seed 7 --pilots Alexandria,Rosalind",
      input: "r\nhr\nw\nr\nr\nr\nf\nr\nr\nw\nquit\n",
      output: long_names,
    },
  ]
}
