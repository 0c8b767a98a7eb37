// Three games in which one maneuver is plainly the best on a pass's last turn, written out in full,
// as a pipe gets them.
import ./hint_transcripts
import ./pilot_transcripts { Transcript }

const rookies_photograph = """
  {hint_transcripts.introduction}

  A new sky. You have the sun at your back, so go and get the picture.

  == Pass 1 of 6, turn 1 of 4: morning sun in the east, rain drifting north ==
     A B C D E F G H I J K L M N O P Q   key maneuver      to  alt spd snap risk
   1 ░░░░░░░░░░                          s   straight      L11  3   2     4    -
   2 ░░░░░░░░░░                          f   full throttle L12  3   3     2    -
   3   ░░░░░░                            l   left          N11  3   2     9    -
   4       * * · · · · · · · · ·         r   right         J11  3   2     2    -
   5     ░░*░*░* · · · · ·░·░·░·         hl  hard left     N9   3   2    12    -
   6   ░░░░*░*░*░* * · · ·░·░·░·         hr  hard right    J9   3   2     5    -
   7   ░░░░*░*░*░* * * · ·░·░·░·         c   climb         L10  4   1     9    -
   8   ░░░░*░*░*░R↑* * * · · · ·         cl  climb left    M10  4   1    11    -
   9     ░░*░*░* * * *░*░*░Y↓· ·     ☼   cr  climb right   K10  4   1     6    -
  10       o o * * * *░*░·░· · ·         d   dive          L12  2   3     2    -
  11   ░░░░*░* * * * *░·░·░· · ·         dr  dive right    I12  2   3     -    -
  12 ░░░░░░*░*░* * * · · · · · ·         w   wingover      L8   3   1    12    -
  13 ░░░░░░*░*░* · · · · · · · ·
  14 ░░░░░░*░*░· ·░·░·░· · · · ·         The rival has 13 maneuvers to pick from.
  15   ░░░░░░    ░░░░░░
  16   ░░░░░░    ░░░░░░
  17 ░░░░░░░░░░
  Y you   R rival   ☼ sun   ░ rain   o your ring   * your ring, with rain behind
  You   L9   heading S   speed 2   altitude 3 ███··   score 0
  Rival G8   heading N   speed 2   altitude 3 ███··   score 0
  Your maneuver? (or: look KEY, help, quit)

  You: full throttle, to L12 at altitude 3.
  Rival: dive right, to J5 at altitude 2.
  No photograph. Neither of you was in the other's ring.

  == Pass 1 of 6, turn 2 of 4: morning sun in the east, rain drifting north ==
     A B C D E F G H I J K L M N O P Q   key maneuver      to  alt spd snap risk
   1 ░░░░░░░░░░                          c   climb         L14  4   2     -    -
   2   ░░░░░░                            cl  climb left    N14  4   2     -    -
   3                                     cr  climb right   J14  4   2     -    -
   4     ░░·░·░· · · · · ·░·░·░·         o   half loop     L10  4   2     1    -
   5   ░░░░·░·░·░· · · R↗·░·░·░·         w   wingover      L11  3   1     -    -
   6   ░░░░*░*░·░· · · · ·░·░·░·
   7   ░░░░*░*░*░· · · · · · · ·         The rival has 4 maneuvers to pick from.
   8     ░░*░*░* * · ·░·░·░· · ·
   9       * * * * * ·░·░·░· · ·     ☼
  10   ░░░░*░* o * * *░·░·░· · ·
  11 ░░░░░░*░*░* * * o * · · · ·
  12 ░░░░░░*░*░* * * * o o Y↓· ·
  13 ░░░░░░*░*░* *░*░*░* · · · ·
  14   ░░░░*░* * *░*░*░· · · · ·
  15   ░░░░░░    ░░░░░░
  16 ░░░░░░░░░░
  17 ░░░░░░░░░░
  Y you   R rival   ☼ sun   ░ rain   o your ring   * your ring, with rain behind
  You   L12  heading S   speed 3   altitude 3 ███··   score 0
  Rival J5   heading NE  speed 3   altitude 2 ██···   score 0
  Your maneuver? (or: look KEY, help, quit)

  You: wingover, to L11 at altitude 3.
  Rival: right, to M5 at altitude 2.
  No photograph. Neither of you was in the other's ring.

  == Pass 1 of 6, turn 3 of 4: morning sun in the east, rain drifting north ==
     A B C D E F G H I J K L M N O P Q   key maneuver      to  alt spd snap risk
   1   ░░░░░░                            s   straight      L10  3   1     -    -
   2                                     f   full throttle L9   3   2     -    -
   3     ░░░░░░          ░░░░░░          l   left          K10  3   1     -    -
   4   ░░░░·░·░·░· · · · ·░·░·░·         r   right         M10  3   1     -    -
   5   ░░░░*░*░·░· · · · ·░·░R→·         hl  hard left     K11  3   1     -    -
   6   ░░░░*░*░*░· · · · · · · ·         hr  hard right    M11  3   1     -    -
   7     ░░*░*░* * · ·░·░·░· · ·         d   dive          L9   2   2     -    -
   8       * * * * * ·░·░·░· · ·         dl  dive left     J9   2   2     -    -
   9   ░░░░*░* o * * *░·░·░· · ·     ☼   dr  dive right    N9   2   2     -    -
  10 ░░░░░░*░*░* * * o * · · · ·         w   wingover      L12  3   1     -    -
  11 ░░░░░░*░*░* * * * o o Y↑· ·
  12 ░░░░░░*░*░* *░*░*░* · · · ·         The rival has 2 maneuvers to pick from.
  13   ░░░░*░* * *░*░*░· · · · ·
  14   ░░░░*░* * *░*░·░· · · · ·
  15 ░░░░░░░░░░
  16 ░░░░░░░░░░
  17 ░░░░░░░░░░
  Y you   R rival   ☼ sun   ░ rain   o your ring   * your ring, with rain behind
  You   L11  heading N   speed 1   altitude 3 ███··   score 0
  Rival M5   heading E   speed 3   altitude 2 ██···   score 0   in rain
  Your maneuver? (or: look KEY, help, quit)

  You: full throttle, to L9 at altitude 3.
  Rival: wingover, to L5 at altitude 2.
  No photograph. Neither of you was in the other's ring.

  == Pass 1 of 6, turn 4 of 4: morning sun in the east, rain drifting north ==
     A B C D E F G H I J K L M N O P Q   key maneuver      to  alt spd snap risk
   1                                     s   straight      L7   3   2     1    -
   2     ░░░░░░          ░░░░░░          f   full throttle L6   3   3     3    -
   3   ░░░░░░░░░░        ░░░░░░          l   left          J7   3   2     -    -
   4   ░░░░*░*░*░· · · · ·░·░·░·         r   right         N7   3   2     4    -
   5   ░░░░*░*░*░* · · · · R←· ·         hl  hard left     J9   3   2     -    -
   6     ░░*░*░* * * ·░·░·░· · ·         hr  hard right    N9   3   2     1    -
   7       o * * * * *░·░·░· · ·         c   climb         L8   4   1     1    -
   8   ░░░░*░* * o o *░*░·░· · ·         cl  climb left    K8   4   1     -    -
   9 ░░░░░░*░*░* * * * o o Y↑· ·     ☼   cr  climb right   M8   4   1     1    -
  10 ░░░░░░*░*░* * * * * · · · ·         d   dive          L6   2   3     3    -
  11 ░░░░░░*░*░* *░*░*░· · · · ·         dl  dive left     I6   2   3     -    5
  12   ░░░░*░* * *░*░·░· · · · ·         w   wingover      L10  3   1     -    -
  13   ░░░░*░* * *░·░·░· · · · ·
  14 ░░░░░░*░*░* · · · · · · · ·         The rival has 9 maneuvers to pick from.
  15 ░░░░░░░░░░
  16 ░░░░░░░░░░
  17   ░░░░░░
  Y you   R rival   ☼ sun   ░ rain   o your ring   * your ring, with rain behind
  You   L9   heading N   speed 2   altitude 3 ███··   score 0
  Rival L5   heading W   speed 1   altitude 2 ██···   score 0
  Your maneuver? (or: look KEY, help, quit)

  You: dive left, to I6 at altitude 2.
  Rival: straight, to K5 at altitude 2.
  CLICK! The rival photographs you against the rain at D8: a close-up, 3 points.
  ░░░░░░░.-=======-.░░░░░░░
  ░░░░.='           '=.░░░░
  ░░░/──╤O╤──          \\░░░
  ░░(                   )░░   "Peeling away to the left, with the rainbow curling
  ░░░\\                 /░░░   around the left of the frame."
  ░░░░'=.           .='░░░░
  ░░░░░░░'-=======-'░░░░░░░

  The same sky again, with places traded. The rival has the sun, so hide.

  == Pass 2 of 6, turn 1 of 4: morning sun in the east, rain drifting north ==
     A B C D E F G H I J K L M N O P Q   key maneuver      to  alt spd snap risk
   1 ░░░░░░░░░░                          s   straight      G6   3   2     -    5
   2 ░░░░░░░░░░                          f   full throttle G5   3   3     -    3
   3   ░░░░░░                            l   left          E6   3   2     -    8
   4       · · · · · · · · · · ·         r   right         I6   3   2     -    2
   5     ░░·░·░· · · · · ·░·░·░·         hl  hard left     E8   3   2     -   11
   6   ░░░░*░·░·░· · · · ·░·░·░·         hr  hard right    I8   3   2     -    5
   7   ░░░░*░*░·░· · · · ·░·░·░·         c   climb         G7   4   1     -    6
   8   ░░░░*░*░*░Y↑· · · · · · ·         cl  climb left    F7   4   1     -    7
   9     ░░*░*░· · · ·░·░·░R↓· ·     ☼   cr  climb right   H7   4   1     -    4
  10       * · · · · ·░·░·░· · ·         d   dive          G5   2   3     -    4
  11   ░░░░·░· · · · ·░·░·░· · ·         dl  dive left     D5   2   3     -    8
  12 ░░░░░░·░·░· · · · · · · · ·         dr  dive right    J5   2   3     -    -
  13 ░░░░░░·░·░· · · · · · · · ·         w   wingover      G9   3   1     -   11
  14 ░░░░░░·░·░· ·░·░·░· · · · ·
  15   ░░░░░░    ░░░░░░                  The rival has 12 maneuvers to pick from.
  16   ░░░░░░    ░░░░░░
  17 ░░░░░░░░░░
  Y you   R rival   ☼ sun   ░ rain   o your ring   * your ring, with rain behind
  You   G8   heading N   speed 2   altitude 3 ███··   score 0
  Rival L9   heading S   speed 2   altitude 3 ███··   score 3
  Your maneuver? (or: look KEY, help, quit)

  == The album ==
  Rival +3  morning  Peeling away to the left, with the rainbow curling around the
                     left of the frame.

  You land early.
  To fly these skies again, add --seed 8

  """

const anns_escape = """
  {pilot_transcripts.introduction}

  A new sky. Ann has the sun.

  == Pass 1 of 6, turn 1 of 4: morning sun in the east, rain drifting north ==
     A B C D E F G H I J K L M N O P Q   key maneuver      to  alt spd snap risk
   1   ░░░░░░      ░░░░░░                s   straight      L10  3   2     7    -
   2 ░░░░░░░░░░    ░░░░░░                f   full throttle L11  3   3     4    -
   3 ░░░░░░░░░░                          l   left          N10  3   2    11    -
   4 ░░░░░░*░*░* · · · · · · · ·         r   right         J10  3   2     3    -
   5   ░░░░*░* * * * · · · · · ·         hl  hard left     N8   3   2    13    -
   6       * * * * * * · · ·░·░·░        hr  hard right    J8   3   2     8    -
   7     ░░*░*░* * * * * · ·░·░·░        c   climb         L9   4   1    11    -
   8   ░░░░*░*░*░R↑* * * * Y↓·░·░        cl  climb left    M9   4   1    12    -
   9   ░░░░*░*░*░* * * * · · · ·     ☼   cr  climb right   K9   4   1     9    -
  10   ░░░░*░*░*░* * * · · · · ·         d   dive          L11  2   3     3    -
  11     ░░*░*░* * * · · · · · ·         dr  dive right    I11  2   3     -    -
  12   ░░░░*░* * · · · · · ·░·░·░        w   wingover      L7   3   1    11    -
  13 ░░░░░░*░*░· · · · · · ·░·░·░
  14 ░░░░░░*░·░· · · · · · ·░·░·░        The rival has 13 maneuvers to pick from.
  15 ░░░░░░░░░░
  16   ░░░░░░
  17               ░░░░░░
  Y you   R rival   ☼ sun   ░ rain   o your ring   * your ring, with rain behind
  Ann L8   heading S   speed 2   altitude 3 ███··   score 0   in rain
  Bob G8   heading N   speed 2   altitude 3 ███··   score 0
  Ann, your maneuver? (or: look KEY, help, quit)

  == Pass 1 of 6, turn 1 of 4: morning sun in the east, rain drifting north ==
     A B C D E F G H I J K L M N O P Q   key maneuver      to  alt spd snap risk
   1   ░░░░░░      ░░░░░░                s   straight      G6   3   2     -    7
   2 ░░░░░░░░░░    ░░░░░░                f   full throttle G5   3   3     -    5
   3 ░░░░░░░░░░                          l   left          E6   3   2     -    8
   4 ░░░░░░·░·░· · · · · · · · ·         r   right         I6   3   2     -    3
   5   ░░░░·░· · · · · · · · · ·         hl  hard left     E8   3   2     -   11
   6       * · · · · · · · ·░·░·░        hr  hard right    I8   3   2     -    8
   7     ░░*░*░· · · · · · ·░·░·░        c   climb         G7   4   1     -    8
   8   ░░░░*░*░*░Y↑· · · · R↓·░·░        cl  climb left    F7   4   1     -    8
   9   ░░░░*░*░·░· · · · · · · ·     ☼   cr  climb right   H7   4   1     -    6
  10   ░░░░*░·░·░· · · · · · · ·         d   dive          G5   2   3     -    5
  11     ░░·░·░· · · · · · · · ·         dl  dive left     D5   2   3     -   11
  12   ░░░░·░· · · · · · · ·░·░·░        dr  dive right    J5   2   3     -    1
  13 ░░░░░░·░·░· · · · · · ·░·░·░        w   wingover      G9   3   1     -   11
  14 ░░░░░░·░·░· · · · · · ·░·░·░
  15 ░░░░░░░░░░                          The rival has 12 maneuvers to pick from.
  16   ░░░░░░
  17               ░░░░░░
  Y you   R rival   ☼ sun   ░ rain   o your ring   * your ring, with rain behind
  Bob G8   heading N   speed 2   altitude 3 ███··   score 0
  Ann L8   heading S   speed 2   altitude 3 ███··   score 0   in rain
  Bob, your maneuver? (or: look KEY, help, quit)

  Ann: full throttle, to L11 at altitude 3.
  Bob: hard right, to I8 at altitude 3.
  No photograph. Neither of you was in the other's ring.

  == Pass 1 of 6, turn 2 of 4: morning sun in the east, rain drifting north ==
     A B C D E F G H I J K L M N O P Q   key maneuver      to  alt spd snap risk
   1 ░░░░░░░░░░    ░░░░░░                s   straight      L14  3   3     -    -
   2 ░░░░░░░░░░                          r   right         I14  3   3     -    -
   3 ░░░░░░░░░░                          c   climb         L13  4   2     -    -
   4   ░░░░·░· · · · · · · · · ·         cl  climb left    N13  4   2     2    -
   5       * · · · · · · · ·░·░·░        cr  climb right   J13  4   2     -    -
   6     ░░*░*░· · · · · · ·░·░·░        o   half loop     L9   4   2     4    -
   7   ░░░░*░*░*░· · · · · ·░·░·░        w   wingover      L10  3   1     3    -
   8   ░░░░*░*░*░* * R→· · · · ·
   9   ░░░░*░*░*░* * * · · · · ·     ☼   The rival has 13 maneuvers to pick from.
  10     ░░*░*░* * * * * · · · ·
  11   ░░░░*░* * * * * * * Y↓·░·░
  12 ░░░░░░*░*░* * * * * · ·░·░·░
  13 ░░░░░░*░*░* * * * · · ·░·░·░
  14 ░░░░░░*░*░* * * · · · · · ·
  15   ░░░░░░
  16               ░░░░░░
  17   ░░░░░░      ░░░░░░
  Y you   R rival   ☼ sun   ░ rain   o your ring   * your ring, with rain behind
  Ann L11  heading S   speed 3   altitude 3 ███··   score 0   in rain
  Bob I8   heading E   speed 2   altitude 3 ███··   score 0
  Ann, your maneuver? (or: look KEY, help, quit)

  == Pass 1 of 6, turn 2 of 4: morning sun in the east, rain drifting north ==
     A B C D E F G H I J K L M N O P Q   key maneuver      to  alt spd snap risk
   1 ░░░░░░░░░░    ░░░░░░                s   straight      K8   3   2     -    -
   2 ░░░░░░░░░░                          f   full throttle L8   3   3     -    -
   3 ░░░░░░░░░░                          l   left          K6   3   2     -    -
   4   ░░░░·░· · · · · · · · · ·         r   right         K10  3   2     -    1
   5       * * · · · · · · ·░·░·░        hl  hard left     I6   3   2     -    -
   6     ░░*░*░* · · · · · ·░·░·░        hr  hard right    I10  3   2     -    3
   7   ░░░░*░*░*░* · · · · ·░·░·░        c   climb         J8   4   1     -    1
   8   ░░░░*░*░*░* * Y→· · · · ·         cl  climb left    J7   4   1     -    -
   9   ░░░░*░*░*░* · · · · · · ·     ☼   cr  climb right   J9   4   1     -    1
  10     ░░*░*░* · · · · · · · ·         d   dive          L8   2   3     -    -
  11   ░░░░*░* · · · · · · R↓·░·░        dl  dive left     L5   2   3     -    -
  12 ░░░░░░·░·░· · · · · · ·░·░·░        dr  dive right    L11  2   3     -    -
  13 ░░░░░░·░·░· · · · · · ·░·░·░        w   wingover      H8   3   1     -    3
  14 ░░░░░░·░·░· · · · · · · · ·
  15   ░░░░░░                            The rival has 7 maneuvers to pick from.
  16               ░░░░░░
  17   ░░░░░░      ░░░░░░
  Y you   R rival   ☼ sun   ░ rain   o your ring   * your ring, with rain behind
  Bob I8   heading E   speed 2   altitude 3 ███··   score 0
  Ann L11  heading S   speed 3   altitude 3 ███··   score 0   in rain
  Bob, your maneuver? (or: look KEY, help, quit)

  Ann: climb right, to J13 at altitude 4.
  Bob: dive, to L8 at altitude 2.
  No photograph. Neither of you was in the other's ring.

  == Pass 1 of 6, turn 3 of 4: morning sun in the east, rain drifting north ==
     A B C D E F G H I J K L M N O P Q   key maneuver      to  alt spd snap risk
   1 ░░░░░░░░░░                          r   right         H13  4   2     -    1
   2 ░░░░░░░░░░                          hr  hard right    H11  4   2     -    2
   3   ░░░░░░                            c   climb         I14  5   1     -    -
   4       · · · · · · · · ·░·░·░        cl  climb left    J14  5   1     -    -
   5     ░░·░·░· · · · · · ·░·░·░        cr  climb right   I13  5   1     -    -
   6   ░░░░·░·░·░· · · · · ·░·░·░        dr  dive right    G13  3   3     -    2
   7   ░░░░·░·░·░· · · · · · · ·         w   wingover      K12  4   1     -    -
   8   ░░░░*░·░·░· · · · · R→· ·
   9     ░░*░*░· · · · · · · · ·     ☼   The rival has 5 maneuvers to pick from.
  10   ░░░░*░* * * · · · · ·░·░·░
  11 ░░░░░░*░*░* * · · · · ·░·░·░
  12 ░░░░░░*░*░* * o · · · ·░·░·░
  13 ░░░░░░*░*░* * o · Y↙· · · ·
  14   ░░░░*░* * o o · · · · · ·
  15               ░░░░░░
  16   ░░░░░░      ░░░░░░
  17 ░░░░░░░░░░    ░░░░░░
  Y you   R rival   ☼ sun   ░ rain   o your ring   * your ring, with rain behind
  Ann J13  heading SW  speed 2   altitude 4 ████·   score 0
  Bob L8   heading E   speed 3   altitude 2 ██···   score 0
  Ann, your maneuver? (or: look KEY, help, quit)

  == Pass 1 of 6, turn 3 of 4: morning sun in the east, rain drifting north ==
     A B C D E F G H I J K L M N O P Q   key maneuver      to  alt spd snap risk
   1 ░░░░░░░░░░                          c   climb         N8   3   2     2    -
   2 ░░░░░░░░░░                          cl  climb left    N6   3   2     -    -
   3   ░░░░░░                            cr  climb right   N10  3   2     3    -
   4       * · · · · · · · ·░·░·░        o   half loop     J8   3   2     -    -
   5     ░░*░*░· · · · · · ·░·░·░        w   wingover      K8   2   1     -    -
   6   ░░░░*░*░*░· · · · · ·░·░·░
   7   ░░░░*░*░*░* · · · · · · ·         The rival has 7 maneuvers to pick from.
   8   ░░░░*░*░*░* · · · · Y→· ·
   9     ░░*░*░* * · · · · · · ·     ☼
  10   ░░░░*░* * · · · · · ·░·░·░
  11 ░░░░░░*░*░· · · · · · ·░·░·░
  12 ░░░░░░*░·░· · · · · · ·░·░·░
  13 ░░░░░░·░·░· · · · R↙· · · ·
  14   ░░░░·░· · · · · · · · · ·
  15               ░░░░░░
  16   ░░░░░░      ░░░░░░
  17 ░░░░░░░░░░    ░░░░░░
  Y you   R rival   ☼ sun   ░ rain   o your ring   * your ring, with rain behind
  Bob L8   heading E   speed 3   altitude 2 ██···   score 0
  Ann J13  heading SW  speed 2   altitude 4 ████·   score 0
  Bob, your maneuver? (or: look KEY, help, quit)

  Ann: dive right, to G13 at altitude 3.
  Bob: climb, to N8 at altitude 3.
  CLICK! Bob photographs Ann against the rain at C16: a long shot, 1 point.
  ░░░░░░░.-=======-.░░░░░░░
  ░░░░.='           '=.░░░░
  ░░░/-o-              \\░░░
  ░░(                   )░░   "Swooping off to the right, grazing the violet at
  ░░░\\                 /░░░   the left."
  ░░░░'=.           .='░░░░
  ░░░░░░░'-=======-'░░░░░░░

  == Pass 1 of 6, turn 4 of 4: morning sun in the east, rain drifting north ==
     A B C D E F G H I J K L M N O P Q   key maneuver      to  alt spd snap risk
   1 ░░░░░░░░░░                          s   straight      D13  3   3     -    3
   2   ░░░░░░                            r   right         D10  3   3     -    3
   3                       ░░░░░░        c   climb         E13  4   2     -    2
   4     ░░·░·░· · · · · · ·░·░·░        cr  climb right   E11  4   2     -    3
   5   ░░░░·░·░·░· · · · · ·░·░·░        o   half loop     I13  4   2     -    1
   6   ░░░░·░·░·░· · · · · · · ·         w   wingover      H13  3   1     -    1
   7   ░░░░·░·░·░· · · · · · · ·
   8     ░░·░·░· · · · · · · · R→        The rival has 3 maneuvers to pick from.
   9   ░░░░·░· · · · · · · ·░·░·░    ☼
  10 ░░░░░░·░·░· · · · · · ·░·░·░
  11 ░░░░░░*░·░· · · · · · ·░·░·░
  12 ░░░░░░*░*░· · · · · · · · ·
  13   ░░░░*░* * Y←· · · · · · ·
  14       * * · · ·░·░·░· · · ·
  15   ░░░░░░      ░░░░░░
  16 ░░░░░░░░░░    ░░░░░░
  17 ░░░░░░░░░░
  Y you   R rival   ☼ sun   ░ rain   o your ring   * your ring, with rain behind
  Ann G13  heading W   speed 3   altitude 3 ███··   score 0
  Bob N8   heading E   speed 2   altitude 3 ███··   score 1
  Ann, your maneuver? (or: look KEY, help, quit)
  The ace might fly "wingover" (w).
  Ann, your maneuver? (or: look KEY, help, quit)
  The ace might fly "wingover" (w).
  Ann, your maneuver? (or: look KEY, help, quit)
  The ace might fly "wingover" (w).
  Ann, your maneuver? (or: look KEY, help, quit)

  == The album ==
  Bob +1  morning  Swooping off to the right, grazing the violet at the left.

  You land early.
  To fly these skies again, add --seed 9

  """

const a_hint_for_each = """
  {pilot_transcripts.introduction}

  A new sky. Ann has the sun.

  == Pass 1 of 6, turn 1 of 4: morning sun in the east, rain drifting north ==
     A B C D E F G H I J K L M N O P Q   key maneuver      to  alt spd snap risk
   1   ░░░░░░                            s   straight      J6   3   2     8    -
   2 ░░░░░░░░░░  ░░░░░░                  f   full throttle I5   3   3     7    -
   3 ░░░░░░░░░░  ░░░░░░                  l   left          J8   3   2    11    -
   4 ░░░░░░*░*░* ·░·░·░· · · · ·         r   right         L6   3   2    10    -
   5   ░░░░*░* * * * · · · · · ·         hl  hard left     J10  3   2     6    -
   6       * * * * * * · · · · ·         hr  hard right    N6   3   2    10    -
   7     ░░*░*░* * * * * · · · ·         c   climb         K7   4   1    13    -
   8   ░░░░*░*░*░R↖* * *░*░Y↖· ·         cl  climb left    K8   4   1    12    -
   9   ░░░░*░*░*░* * * *░·░·░· ·     ☼   cr  climb right   L7   4   1    12    -
  10   ░░░░*░*░*░* * * ·░·░·░· ·         d   dive          I5   2   3     5    -
  11     ░░*░*░* * * · · · · · ·         dl  dive left     I8   2   3     6    -
  12       * * * · · · · ·░·░·░·         dr  dive right    L5   2   3     8    -
  13   ░░░░*░* · · · · · ·░·░·░·         w   wingover      M9   3   1    13    -
  14 ░░░░░░*░·░· · · · · ·░·░·░·
  15 ░░░░░░░░░░                          The rival has 13 maneuvers to pick from.
  16 ░░░░░░░░░░
  17   ░░░░░░
  Y you   R rival   ☼ sun   ░ rain   o your ring   * your ring, with rain behind
  Ann L8   heading NW  speed 2   altitude 3 ███··   score 0   in rain
  Bob G8   heading NW  speed 2   altitude 3 ███··   score 0
  Ann, your maneuver? (or: look KEY, help, quit)

  == Pass 1 of 6, turn 1 of 4: morning sun in the east, rain drifting north ==
     A B C D E F G H I J K L M N O P Q   key maneuver      to  alt spd snap risk
   1   ░░░░░░                            s   straight      E6   3   2     -    7
   2 ░░░░░░░░░░  ░░░░░░                  f   full throttle D5   3   3     -   12
   3 ░░░░░░░░░░  ░░░░░░                  l   left          E8   3   2     -   12
   4 ░░░░░░·░·░· ·░·░·░· · · · ·         r   right         G6   3   2     -    7
   5   ░░░░·░· · · · · · · · · ·         hl  hard left     E10  3   2     -    9
   6       * · · · · · · · · · ·         hr  hard right    I6   3   2     -    4
   7     ░░*░*░· · · · · · · · ·         c   climb         F7   4   1     -    9
   8   ░░░░*░*░*░Y↖· · ·░·░R↖· ·         cl  climb left    F8   4   1     -    9
   9   ░░░░*░*░·░· · · ·░·░·░· ·     ☼   cr  climb right   G7   4   1     -    8
  10   ░░░░*░·░·░· · · ·░·░·░· ·         d   dive          D5   2   3     -   13
  11     ░░·░·░· · · · · · · · ·         dl  dive left     D8   2   3     -   13
  12       · · · · · · · ·░·░·░·         dr  dive right    G5   2   3     -   10
  13   ░░░░·░· · · · · · ·░·░·░·         w   wingover      H9   3   1     -    8
  14 ░░░░░░·░·░· · · · · ·░·░·░·
  15 ░░░░░░░░░░                          The rival has 13 maneuvers to pick from.
  16 ░░░░░░░░░░
  17   ░░░░░░
  Y you   R rival   ☼ sun   ░ rain   o your ring   * your ring, with rain behind
  Bob G8   heading NW  speed 2   altitude 3 ███··   score 0
  Ann L8   heading NW  speed 2   altitude 3 ███··   score 0   in rain
  Bob, your maneuver? (or: look KEY, help, quit)

  Ann: right, to L6 at altitude 3.
  Bob: dive, to D5 at altitude 2.
  CLICK! Ann photographs Bob against the rain at C5: a long shot, 1 point.
  ░░░░░░░.-=======-.░░░░░░░
  ░░░░.='           '=.░░░░
  ░░░/        -o-      \\░░░
  ░░(                   )░░   "Nose down, scarf streaming, high in the ring, with
  ░░░\\                 /░░░   every raindrop lit."
  ░░░░'=.           .='░░░░
  ░░░░░░░'-=======-'░░░░░░░

  == Pass 1 of 6, turn 2 of 4: morning sun in the east, rain drifting north ==
     A B C D E F G H I J K L M N O P Q   key maneuver      to  alt spd snap risk
   1 ░░░░░░░░░░  ░░░░░░                  s   straight      L4   3   2     2    -
   2 ░░░░░░░░░░  ░░░░░░                  l   left          J4   3   2     2    -
   3 ░░░░░░░░░░  ░░░░░░                  r   right         N4   3   2     2    -
   4   ░░░░*░* * * * * · · · · ·         hl  hard left     J6   3   2     2    -
   5       R↖o * * * * * · · · ·         hr  hard right    N6   3   2     2    -
   6     ░░*░*░* * * * o o Y↑· ·         c   climb         L5   4   1     2    -
   7   ░░░░*░*░*░* * * *░·░·░· ·         cl  climb left    K5   4   1     2    -
   8   ░░░░*░*░*░* * * ·░·░·░· ·         cr  climb right   M5   4   1     2    -
   9   ░░░░*░*░*░* * · ·░·░·░· ·     ☼   w   wingover      L7   3   1     2    -
  10     ░░*░*░* * · · · · · · ·
  11       * * * · · · · ·░·░·░·         The rival has 2 maneuvers to pick from.
  12   ░░░░*░* · · · · · ·░·░·░·
  13 ░░░░░░·░·░· · · · · ·░·░·░·
  14 ░░░░░░·░·░· · · · · · · · ·
  15 ░░░░░░░░░░
  16   ░░░░░░
  17   ░░░░░░
  Y you   R rival   ☼ sun   ░ rain   o your ring   * your ring, with rain behind
  Ann L6   heading N   speed 2   altitude 3 ███··   score 1
  Bob D5   heading NW  speed 3   altitude 2 ██···   score 0
  Ann, your maneuver? (or: look KEY, help, quit)

  == Pass 1 of 6, turn 2 of 4: morning sun in the east, rain drifting north ==
     A B C D E F G H I J K L M N O P Q   key maneuver      to  alt spd snap risk
   1 ░░░░░░░░░░  ░░░░░░                  o   half loop     F7   3   2     -    9
   2 ░░░░░░░░░░  ░░░░░░                  w   wingover      E6   2   1     -    9
   3 ░░░░░░░░░░  ░░░░░░
   4   ░░░░·░· · · · · · · · · ·         The rival has 9 maneuvers to pick from.
   5       Y↖· · · · · · · · · ·
   6     ░░·░·░· · · · · · R↑· ·
   7   ░░░░·░·░·░· · · ·░·░·░· ·
   8   ░░░░·░·░·░· · · ·░·░·░· ·
   9   ░░░░·░·░·░· · · ·░·░·░· ·     ☼
  10     ░░·░·░· · · · · · · · ·
  11       · · · · · · · ·░·░·░·
  12   ░░░░·░· · · · · · ·░·░·░·
  13 ░░░░░░·░·░· · · · · ·░·░·░·
  14 ░░░░░░·░·░· · · · · · · · ·
  15 ░░░░░░░░░░
  16   ░░░░░░
  17   ░░░░░░
  Y you   R rival   ☼ sun   ░ rain   o your ring   * your ring, with rain behind
  Bob D5   heading NW  speed 3   altitude 2 ██···   score 0
  Ann L6   heading N   speed 2   altitude 3 ███··   score 1
  Bob, your maneuver? (or: look KEY, help, quit)

  Ann: wingover, to L7 at altitude 3.
  Bob: half loop, to F7 at altitude 3.
  CLICK! Ann photographs Bob against the rain at E7: a portrait, 2 points.
  ░░░░░░░.-=======-.░░░░░░░
  ░░░░.='           '=.░░░░
  ░░░/      ──o──      \\░░░
  ░░(                   )░░   "Upside down at the top of a loop, high in the ring,
  ░░░\\                 /░░░   with every raindrop lit."
  ░░░░'=.           .='░░░░
  ░░░░░░░'-=======-'░░░░░░░

  == Pass 1 of 6, turn 3 of 4: morning sun in the east, rain drifting north ==
     A B C D E F G H I J K L M N O P Q   key maneuver      to  alt spd snap risk
   1 ░░░░░░░░░░  ░░░░░░                  s   straight      L8   3   1    13    -
   2 ░░░░░░░░░░  ░░░░░░                  f   full throttle L9   3   2    12    -
   3   ░░░░░░                            l   left          M8   3   1    12    -
   4       * * * * * · · · · · ·         r   right         K8   3   1    10    -
   5     ░░*░*░* * * * · · · · ·         hl  hard left     M7   3   1    13    -
   6   ░░░░*░*░*░* * * *░·░·░· ·         hr  hard right    K7   3   1    11    -
   7   ░░░░*░*░R↘* * * *░*░Y↓· ·         d   dive          L9   2   2    11    -
   8   ░░░░*░*░*░* * * *░·░·░· ·         dl  dive left     N9   2   2    12    -
   9     ░░*░*░* * * * · · · · ·     ☼   dr  dive right    J9   2   2     4    -
  10       * * * * * · · ·░·░·░·         w   wingover      L6   3   1    11    -
  11   ░░░░*░* * · · · · ·░·░·░·
  12 ░░░░░░*░*░· · · · · ·░·░·░·         The rival has 13 maneuvers to pick from.
  13 ░░░░░░*░·░· · · · · · · · ·
  14 ░░░░░░·░·░· · · · · · · · ·
  15   ░░░░░░
  16   ░░░░░░
  17 ░░░░░░░░░░  ░░░░░░
  Y you   R rival   ☼ sun   ░ rain   o your ring   * your ring, with rain behind
  Ann L7   heading S   speed 1   altitude 3 ███··   score 3   in rain
  Bob F7   heading SE  speed 2   altitude 3 ███··   score 0   in rain
  Ann, your maneuver? (or: look KEY, help, quit)

  == Pass 1 of 6, turn 3 of 4: morning sun in the east, rain drifting north ==
     A B C D E F G H I J K L M N O P Q   key maneuver      to  alt spd snap risk
   1 ░░░░░░░░░░  ░░░░░░                  s   straight      H9   3   2     -    8
   2 ░░░░░░░░░░  ░░░░░░                  f   full throttle I10  3   3     -    6
   3   ░░░░░░                            l   left          H7   3   2     -    9
   4       · · · · · · · · · · ·         r   right         F9   3   2     -   10
   5     ░░·░·░· · · · · · · · ·         hl  hard left     H5   3   2     -    5
   6   ░░░░*░·░·░· · · ·░·░·░· ·         hr  hard right    D9   3   2     -   10
   7   ░░░░*░*░Y↘· · · ·░·░R↓· ·         c   climb         G8   4   1     -    9
   8   ░░░░*░·░·░· · · ·░·░·░· ·         cl  climb left    G7   4   1     -    8
   9     ░░·░·░· · · · · · · · ·     ☼   cr  climb right   F8   4   1     -    9
  10       · · · · · · · ·░·░·░·         d   dive          I10  2   3     -    6
  11   ░░░░·░· · · · · · ·░·░·░·         dl  dive left     I7   2   3     -    9
  12 ░░░░░░·░·░· · · · · ·░·░·░·         dr  dive right    F10  2   3     -   10
  13 ░░░░░░·░·░· · · · · · · · ·         w   wingover      E6   3   1     -   10
  14 ░░░░░░·░·░· · · · · · · · ·
  15   ░░░░░░                            The rival has 10 maneuvers to pick from.
  16   ░░░░░░
  17 ░░░░░░░░░░  ░░░░░░
  Y you   R rival   ☼ sun   ░ rain   o your ring   * your ring, with rain behind
  Bob F7   heading SE  speed 2   altitude 3 ███··   score 0   in rain
  Ann L7   heading S   speed 1   altitude 3 ███··   score 3   in rain
  Bob, your maneuver? (or: look KEY, help, quit)

  Ann: hard right, to K7 at altitude 3.
  Bob: dive, to I10 at altitude 2.
  No photograph. Neither of you was in the other's ring.

  == Pass 1 of 6, turn 4 of 4: morning sun in the east, rain drifting north ==
     A B C D E F G H I J K L M N O P Q   key maneuver      to  alt spd snap risk
   1 ░░░░░░░░░░  ░░░░░░                  s   straight      J7   3   1     1    -
   2   ░░░░░░                            f   full throttle I7   3   2     1    -
   3                                     l   left          J8   3   1     2    -
   4     ░░*░*░* * · · · · · · ·         r   right         J6   3   1     1    -
   5   ░░░░*░*░*░* * · ·░·░·░· ·         hl  hard left     K8   3   1     2    -
   6   ░░░░*░*░*░* * * ·░·░·░· ·         hr  hard right    K6   3   1     1    -
   7   ░░░░*░*░*░* * * o░Y←·░· ·         d   dive          I7   2   2     -    -
   8     ░░*░*░* * * o · · · · ·         dl  dive left     I9   2   2     -    2
   9       * * * * * · · ·░·░·░·     ☼   dr  dive right    I5   2   2     -    -
  10   ░░░░*░* * * · R↘· ·░·░·░·         w   wingover      L7   3   1     2    -
  11 ░░░░░░*░*░* · · · · ·░·░·░·
  12 ░░░░░░*░*░· · · · · · · · ·         The rival has 8 maneuvers to pick from.
  13 ░░░░░░*░·░· · · · · · · · ·
  14   ░░░░·░· · · · · · · · · ·
  15   ░░░░░░
  16 ░░░░░░░░░░  ░░░░░░
  17 ░░░░░░░░░░  ░░░░░░
  Y you   R rival   ☼ sun   ░ rain   o your ring   * your ring, with rain behind
  Ann K7   heading W   speed 1   altitude 3 ███··   score 3   in rain
  Bob I10  heading SE  speed 3   altitude 2 ██···   score 0
  Ann, your maneuver? (or: look KEY, help, quit)
  The ace might fly "left" (l).
  Ann, your maneuver? (or: look KEY, help, quit)
  The ace might fly "left" (l).
  Ann, your maneuver? (or: look KEY, help, quit)

  == Pass 1 of 6, turn 4 of 4: morning sun in the east, rain drifting north ==
     A B C D E F G H I J K L M N O P Q   key maneuver      to  alt spd snap risk
   1 ░░░░░░░░░░  ░░░░░░                  s   straight      L13  2   3     -    -
   2   ░░░░░░                            l   left          L10  2   3     1    -
   3                                     r   right         I13  2   3     -    -
   4     ░░·░·░· · · · · · · · ·         c   climb         K12  3   2     -    -
   5   ░░░░·░·░·░· · · ·░·░·░· ·         cl  climb left    K10  3   2     1    -
   6   ░░░░·░·░·░· · · ·░·░·░· ·         cr  climb right   I12  3   2     -    -
   7   ░░░░*░·░·░· · · ·░R←·░· ·         o   half loop     G8   3   2     -    7
   8     ░░*░*░· · · · · · · · ·         w   wingover      H9   2   1     -    3
   9       o * * · · · · ·░·░·░·     ☼
  10   ░░░░*░* * · · Y↘· ·░·░·░·         The rival has 10 maneuvers to pick from.
  11 ░░░░░░*░*░* · · · · ·░·░·░·
  12 ░░░░░░*░*░· · · · · · · · ·
  13 ░░░░░░*░·░· · · · · · · · ·
  14   ░░░░·░· · · · · · · · · ·
  15   ░░░░░░
  16 ░░░░░░░░░░  ░░░░░░
  17 ░░░░░░░░░░  ░░░░░░
  Y you   R rival   ☼ sun   ░ rain   o your ring   * your ring, with rain behind
  Bob I10  heading SE  speed 3   altitude 2 ██···   score 0
  Ann K7   heading W   speed 1   altitude 3 ███··   score 3   in rain
  Bob, your maneuver? (or: look KEY, help, quit)
  The ace might fly "climb left" (cl).
  Bob, your maneuver? (or: look KEY, help, quit)
  The ace might fly "climb left" (cl).
  Bob, your maneuver? (or: look KEY, help, quit)

  == The album ==
  Ann +1  morning  Nose down, scarf streaming, high in the ring, with every
                   raindrop lit.
  Ann +2  morning  Upside down at the top of a loop, high in the ring, with every
                   raindrop lit.

  You land early.
  To fly these skies again, add --seed 3

  """

pub fn games() -> List<Transcript> {
  [
    Transcript { arguments: "--seed 8", input: "f\nw\nf\ndl\nquit\n", output: rookies_photograph },
    Transcript {
      arguments: "--seed 9 --pilots Ann,Bob",
      input: "f\nhr\ncr\nd\ndr\nc\nhint\nhint\nhint\nquit\n",
      output: anns_escape,
    },
    Transcript {
      arguments: "--seed 3 --pilots Ann,Bob",
      input: "r\nd\nw\no\nhr\nd\nhint\nhint\nw\nhint\nhint\nquit\n",
      output: a_hint_for_each,
    },
  ]
}
