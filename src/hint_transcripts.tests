// Five short games with a hint or the help, written out in full, as a pipe gets them.
import ./pilot_transcripts { Transcript }

pub const introduction = """
  FRAMED IN THE RAINBOW

  From the air a rainbow is a full circle, opposite the sun, and yours goes
  wherever you go. Each turn, you and your rival secretly pick a maneuver, and
  fly them together. If your rival ends up inside your ring, with rain behind,
  you get the photograph. Your rival is after the same picture of you.

  In the menu, "snap" counts the rival's maneuvers that would give you a
  photograph, and "risk" counts those that would give the rival one.
  """

const first_turn = """
  {introduction}

  A new sky. You have the sun at your back, so go and get the picture.

  == Pass 1 of 6, turn 1 of 4: morning sun in the east, rain drifting north ==
     A B C D E F G H I J K L M N O P Q   key maneuver      to  alt spd snap risk
   1 ░░░░░░░░░░                          s   straight      J8   3   2     3    -
   2   ░░░░░░                            f   full throttle I8   3   3     2    -
   3                                     l   left          J10  3   2     8    -
   4   ░░░░*░* * · · · · · · · ·         r   right         J6   3   2     -    -
   5 ░░░░░░*░*░* * *░·░·░· · · ·         hl  hard left     L10  3   2    12    -
   6 ░░░░░░*░*░* * *░*░·░· · · ·         hr  hard right    L6   3   2     2    -
   7 ░░░░░░*░*░* * *░*░*░· · · ·         c   climb         K8   4   1     6    -
   8   ░░░░*░* * * * * * * Y←·░·░        cl  climb left    K9   4   1     9    -
   9     ░░*░*░* * * * * · ·░·░·░    ☼   cr  climb right   K7   4   1     4    -
  10   ░░░░*░*░*░R↓* * · · ·░·░·░        d   dive          I8   2   3     1    -
  11   ░░░░*░*░*░* * · · · · · ·         dl  dive left     I11  2   3     3    -
  12   ░░░░*░*░*░· · · · · · · ·         dr  dive right    I5   2   3     -    -
  13     ░░*░*░· · · · · · · · ·         w   wingover      M8   3   1    10    -
  14       * · · · · · · · · · ·
  15   ░░░░░░        ░░░░░░              The rival has 13 maneuvers to pick from.
  16 ░░░░░░░░░░      ░░░░░░
  17 ░░░░░░░░░░      ░░░░░░
  Y you   R rival   ☼ sun   ░ rain   o your ring   * your ring, with rain behind
  You   L8   heading W   speed 2   altitude 3 ███··   score 0   in rain
  Rival G10  heading S   speed 2   altitude 3 ███··   score 0
  Your maneuver? (or: look KEY, help, quit)
  The ace might fly "hard left" (hl).
  Your maneuver? (or: look KEY, help, quit)

  The album is empty.

  You land early.
  To fly these skies again, add --seed 228

  """

const against_the_ace = """
  {introduction}

  A new sky. You have the sun at your back, so go and get the picture.

  == Pass 1 of 6, turn 1 of 4: morning sun in the east, rain drifting south ==
     A B C D E F G H I J K L M N O P Q   key maneuver      to  alt spd snap risk
   1     ░░░░░░            ░░░░░░        s   straight      L7   3   2     7    -
   2   ░░░░░░░░░░          ░░░░░░        f   full throttle L6   3   3     4    -
   3   ░░░░░░░░░░                        l   left          J7   3   2     3    -
   4   ░░░░*░*░·░· · · · · · · ·         r   right         N7   3   2    11    -
   5     ░░*░*░* · · · · · · · ·         hl  hard left     J9   3   2     8    -
   6       * * * * * · · · · · ·         hr  hard right    N9   3   2    13    -
   7     ░░*░*░* *░*░*░· · · · ·         c   climb         L8   4   1    11    -
   8   ░░░░*░*░*░*░*░*░* · · · ·         cl  climb left    K8   4   1     9    -
   9   ░░░░*░*░*░R↓*░*░* * Y↑· ·     ☼   cr  climb right   M8   4   1    12    -
  10   ░░░░*░*░*░* * * * · · · ·         d   dive          L6   2   3     3    -
  11     ░░*░*░* * * * · · · · ·         dl  dive left     I6   2   3     -    -
  12       * * * * *░·░·░· · · ·         w   wingover      L10  3   1    12    -
  13   ░░░░*░* * · ·░·░·░· · · ·
  14 ░░░░░░*░*░· · ·░·░·░· · · ·         The rival has 13 maneuvers to pick from.
  15 ░░░░░░░░░░
  16 ░░░░░░░░░░
  17   ░░░░░░              ░░░░░░
  Y you   R rival   ☼ sun   ░ rain   o your ring   * your ring, with rain behind
  You   L9   heading N   speed 2   altitude 3 ███··   score 0
  Rival G9   heading S   speed 2   altitude 3 ███··   score 0   in rain
  Your maneuver? (or: look KEY, help, quit)
  The ace might fly "hard right" (hr).
  Your maneuver? (or: look KEY, help, quit)
  The ace might fly "hard right" (hr).
  Your maneuver? (or: look KEY, help, quit)
  That isn't a maneuver. Type a key from the menu, such as w, or help.
  Your maneuver? (or: look KEY, help, quit)

  The album is empty.

  You land early.
  To fly these skies again, add --seed 63

  """

const last_turn = """
  {introduction}

  A new sky. You have the sun at your back, so go and get the picture.

  == Pass 1 of 6, turn 1 of 4: morning sun in the east, rain drifting north ==
     A B C D E F G H I J K L M N O P Q   key maneuver      to  alt spd snap risk
   1                     ░░░░░░          s   straight      J12  3   2     2    -
   2     ░░░░░░          ░░░░░░          f   full throttle I13  3   3     -    -
   3   ░░░░░░░░░░                        l   left          L12  3   2     4    -
   4   ░░░░*░·░·░· · · · · · · ·         r   right         J10  3   2     5    -
   5   ░░░░*░*░·░· · · · · · · ·         hl  hard left     N12  3   2     9    -
   6     ░░*░*░* · · · · · · · ·         hr  hard right    J8   3   2     8    -
   7       * * * * * · · · · · ·         c   climb         K11  4   1     6    -
   8     ░░*░*░* * * * · · · · ·         cl  climb left    L11  4   1     9    -
   9   ░░░░*░*░*░R↑* * * · ·░·░·░    ☼   cr  climb right   K10  4   1     9    -
  10   ░░░░*░*░*░* * * * * Y↙·░·░        d   dive          I13  2   3     -    -
  11   ░░░░*░*░*░* * * * · ·░·░·░        dl  dive left     L13  2   3     2    -
  12     ░░*░*░* * *░*░·░· · · ·         dr  dive right    I10  2   3     1    -
  13     ░░*░*░* * *░·░·░· · · ·         w   wingover      M9   3   1    11    -
  14   ░░░░*░*░*░· ·░·░·░· · · ·
  15   ░░░░░░░░░░                        The rival has 13 maneuvers to pick from.
  16   ░░░░░░░░░░
  17     ░░░░░░          ░░░░░░
  Y you   R rival   ☼ sun   ░ rain   o your ring   * your ring, with rain behind
  You   L10  heading SW  speed 2   altitude 3 ███··   score 0   in rain
  Rival G9   heading N   speed 2   altitude 3 ███··   score 0
  Your maneuver? (or: look KEY, help, quit)

  You: straight, to J12 at altitude 3.
  Rival: dive right, to J6 at altitude 2.
  No photograph. Neither of you was in the other's ring.

  == Pass 1 of 6, turn 2 of 4: morning sun in the east, rain drifting north ==
     A B C D E F G H I J K L M N O P Q   key maneuver      to  alt spd snap risk
   1     ░░░░░░          ░░░░░░          s   straight      H14  3   2     -    -
   2   ░░░░░░░░░░                        l   left          J14  3   2     -    -
   3   ░░░░░░░░░░                        r   right         H12  3   2     -    -
   4   ░░░░·░·░·░· · · · · · · ·         hl  hard left     L14  3   2     -    -
   5     ░░·░·░· · · · · · · · ·         hr  hard right    H10  3   2     -    -
   6       · · · · · · R↗· · · ·         c   climb         I13  4   1     -    -
   7     ░░*░·░· · · · · · · · ·         cl  climb left    J13  4   1     -    -
   8   ░░░░*░*░·░· · · · · ·░·░·░        cr  climb right   I12  4   1     -    -
   9   ░░░░*░*░*░· · · · · ·░·░·░    ☼   dr  dive right    G12  2   3     -    -
  10   ░░░░*░*░*░* · · · · ·░·░·░        w   wingover      K11  3   1     -    -
  11     ░░*░*░* * *░·░·░· · · ·
  12     ░░*░*░* * *░*░Y↙· · · ·         The rival has 6 maneuvers to pick from.
  13   ░░░░*░*░*░* *░·░·░· · · ·
  14   ░░░░*░*░*░* · · · · · · ·
  15   ░░░░░░░░░░
  16     ░░░░░░          ░░░░░░
  17                     ░░░░░░
  Y you   R rival   ☼ sun   ░ rain   o your ring   * your ring, with rain behind
  You   J12  heading SW  speed 2   altitude 3 ███··   score 0   in rain
  Rival J6   heading NE  speed 3   altitude 2 ██···   score 0
  Your maneuver? (or: look KEY, help, quit)

  You: right, to H12 at altitude 3.
  Rival: right, to M6 at altitude 2.
  No photograph. Neither of you was in the other's ring.

  == Pass 1 of 6, turn 3 of 4: morning sun in the east, rain drifting north ==
     A B C D E F G H I J K L M N O P Q   key maneuver      to  alt spd snap risk
   1   ░░░░░░░░░░                        s   straight      F12  3   2     -    -
   2   ░░░░░░░░░░                        f   full throttle E12  3   3     -    -
   3   ░░░░░░░░░░                        l   left          F14  3   2     -    -
   4     ░░·░·░· · · · · · · · ·         r   right         F10  3   2     -    -
   5       · · · · · · · · · · ·         hl  hard left     H14  3   2     -    -
   6     ░░·░·░· · · · · · · R→·         hr  hard right    H10  3   2     -    -
   7   ░░░░·░·░·░· · · · · ·░·░·░        c   climb         G12  4   1     -    -
   8   ░░░░·░·░·░· · · · · ·░·░·░        cl  climb left    G13  4   1     -    -
   9   ░░░░*░·░·░· · · · · ·░·░·░    ☼   cr  climb right   G11  4   1     -    -
  10     ░░*░*░· · ·░·░·░· · · ·         d   dive          E12  2   3     -    -
  11     ░░*░*░* · ·░·░·░· · · ·         dr  dive right    E9   2   3     -    2
  12   ░░░░*░*░*░* Y←·░·░· · · ·         w   wingover      I12  3   1     -    -
  13   ░░░░*░*░*░· · · · · · · ·
  14   ░░░░*░*░·░· · · · · · · ·         The rival has 2 maneuvers to pick from.
  15     ░░░░░░          ░░░░░░
  16                     ░░░░░░
  17     ░░░░░░          ░░░░░░
  Y you   R rival   ☼ sun   ░ rain   o your ring   * your ring, with rain behind
  You   H12  heading W   speed 2   altitude 3 ███··   score 0   in rain
  Rival M6   heading E   speed 3   altitude 2 ██···   score 0
  Your maneuver? (or: look KEY, help, quit)

  You: right, to F10 at altitude 3.
  Rival: wingover, to L6 at altitude 2.
  No photograph. Neither of you was in the other's ring.

  == Pass 1 of 6, turn 4 of 4: morning sun in the east, rain drifting north ==
     A B C D E F G H I J K L M N O P Q   key maneuver      to  alt spd snap risk
   1   ░░░░░░░░░░                        s   straight      D8   3   2     -    9
   2   ░░░░░░░░░░                        l   left          D10  3   2     -    6
   3     ░░░░░░                          r   right         F8   3   2     -    7
   4       · · · · · · · · · · ·         hl  hard left     D12  3   2     -    2
   5     ░░·░·░· · · · · · · · ·         hr  hard right    H8   3   2     -    3
   6   ░░░░·░·░·░· · · · · R←·░·░        c   climb         E9   4   1     -    3
   7   ░░░░·░·░·░· · · · · ·░·░·░        cl  climb left    E10  4   1     -    2
   8   ░░░░·░·░·░· · · · · ·░·░·░        cr  climb right   F9   4   1     -    2
   9     ░░*░·░· · ·░·░·░· · · ·     ☼   dr  dive right    F7   2   3     -    9
  10     ░░*░*░Y↖· ·░·░·░· · · ·         w   wingover      G11  3   1     -    -
  11   ░░░░*░·░·░· ·░·░·░· · · ·
  12   ░░░░·░·░·░· · · · · · · ·         The rival has 10 maneuvers to pick from.
  13   ░░░░·░·░·░· · · · · · · ·
  14     ░░·░·░· · · · · ·░·░·░·
  15                     ░░░░░░
  16     ░░░░░░          ░░░░░░
  17   ░░░░░░░░░░
  Y you   R rival   ☼ sun   ░ rain   o your ring   * your ring, with rain behind
  You   F10  heading NW  speed 2   altitude 3 ███··   score 0
  Rival L6   heading W   speed 1   altitude 2 ██···   score 0   in rain
  Your maneuver? (or: look KEY, help, quit)
  The ace might fly "wingover" (w).
  Your maneuver? (or: look KEY, help, quit)

  The album is empty.

  You land early.
  To fly these skies again, add --seed 10

  """

const two_pilots = """
  {introduction}

  You share the keyboard, and the pilot with the sun picks first. What you type
  isn't shown, but you can both see what a look prints.

  A new sky. Ann has the sun.

  == Pass 1 of 6, turn 1 of 4: morning sun in the east, rain drifting north ==
     A B C D E F G H I J K L M N O P Q   key maneuver      to  alt spd snap risk
   1 ░░░░░░░░░░                          s   straight      J8   3   2     3    -
   2   ░░░░░░                            f   full throttle I8   3   3     2    -
   3                                     l   left          J10  3   2     8    -
   4   ░░░░*░* * · · · · · · · ·         r   right         J6   3   2     -    -
   5 ░░░░░░*░*░* * *░·░·░· · · ·         hl  hard left     L10  3   2    12    -
   6 ░░░░░░*░*░* * *░*░·░· · · ·         hr  hard right    L6   3   2     2    -
   7 ░░░░░░*░*░* * *░*░*░· · · ·         c   climb         K8   4   1     6    -
   8   ░░░░*░* * * * * * * Y←·░·░        cl  climb left    K9   4   1     9    -
   9     ░░*░*░* * * * * · ·░·░·░    ☼   cr  climb right   K7   4   1     4    -
  10   ░░░░*░*░*░R↓* * · · ·░·░·░        d   dive          I8   2   3     1    -
  11   ░░░░*░*░*░* * · · · · · ·         dl  dive left     I11  2   3     3    -
  12   ░░░░*░*░*░· · · · · · · ·         dr  dive right    I5   2   3     -    -
  13     ░░*░*░· · · · · · · · ·         w   wingover      M8   3   1    10    -
  14       * · · · · · · · · · ·
  15   ░░░░░░        ░░░░░░              The rival has 13 maneuvers to pick from.
  16 ░░░░░░░░░░      ░░░░░░
  17 ░░░░░░░░░░      ░░░░░░
  Y you   R rival   ☼ sun   ░ rain   o your ring   * your ring, with rain behind
  Ann L8   heading W   speed 2   altitude 3 ███··   score 0   in rain
  Bob G10  heading S   speed 2   altitude 3 ███··   score 0
  Ann, your maneuver? (or: look KEY, help, quit)
  The ace might fly "hard left" (hl).
  Ann, your maneuver? (or: look KEY, help, quit)

  == Pass 1 of 6, turn 1 of 4: morning sun in the east, rain drifting north ==
     A B C D E F G H I J K L M N O P Q   key maneuver      to  alt spd snap risk
   1 ░░░░░░░░░░                          s   straight      G12  3   2     -    4
   2   ░░░░░░                            f   full throttle G13  3   3     -    1
   3                                     l   left          I12  3   2     -    1
   4   ░░░░·░· · · · · · · · · ·         r   right         E12  3   2     -    7
   5 ░░░░░░·░·░· · ·░·░·░· · · ·         hl  hard left     I10  3   2     -    4
   6 ░░░░░░·░·░· · ·░·░·░· · · ·         hr  hard right    E10  3   2     -   11
   7 ░░░░░░·░·░· · ·░·░·░· · · ·         c   climb         G11  4   1     -    5
   8   ░░░░*░· · · · · · · R←·░·░        cl  climb left    H11  4   1     -    3
   9     ░░*░*░· · · · · · ·░·░·░    ☼   cr  climb right   F11  4   1     -    5
  10   ░░░░*░*░*░Y↓· · · · ·░·░·░        d   dive          G13  2   3     -    2
  11   ░░░░*░*░·░· · · · · · · ·         dl  dive left     J13  2   3     -    -
  12   ░░░░*░·░·░· · · · · · · ·         dr  dive right    D13  2   3     -    8
  13     ░░·░·░· · · · · · · · ·         w   wingover      G9   3   1     -    9
  14       · · · · · · · · · · ·
  15   ░░░░░░        ░░░░░░              The rival has 13 maneuvers to pick from.
  16 ░░░░░░░░░░      ░░░░░░
  17 ░░░░░░░░░░      ░░░░░░
  Y you   R rival   ☼ sun   ░ rain   o your ring   * your ring, with rain behind
  Bob G10  heading S   speed 2   altitude 3 ███··   score 0
  Ann L8   heading W   speed 2   altitude 3 ███··   score 0   in rain
  Bob, your maneuver? (or: look KEY, help, quit)
  The ace might fly "dive left" (dl).
  Bob, your maneuver? (or: look KEY, help, quit)

  Ann: hard left, to L10 at altitude 3.
  Bob: dive left, to J13 at altitude 2.
  No photograph. Neither of you was in the other's ring.

  == Pass 1 of 6, turn 2 of 4: morning sun in the east, rain drifting north ==
     A B C D E F G H I J K L M N O P Q   key maneuver      to  alt spd snap risk
   1   ░░░░░░                            s   straight      L12  3   2     2    -
   2                                     f   full throttle L13  3   3     2    -
   3   ░░░░░░                            l   left          N12  3   2     3    -
   4 ░░░░░░*░*░· · ·░·░·░· · · ·         r   right         J12  3   2     1    2
   5 ░░░░░░*░*░* · ·░·░·░· · · ·         hl  hard left     N10  3   2     2    -
   6 ░░░░░░*░*░* * ·░·░·░· · · ·         hr  hard right    J10  3   2     1    -
   7   ░░░░*░* * * * · · · ·░·░·░        c   climb         L11  4   1     1    -
   8     ░░*░*░* * * * · · ·░·░·░        cl  climb left    M11  4   1     1    -
   9   ░░░░*░*░*░* * * o · ·░·░·░    ☼   cr  climb right   K11  4   1     1    -
  10   ░░░░*░*░*░* * * * o Y↓· ·         d   dive          L13  2   3     2    -
  11   ░░░░*░*░*░* * * o · · · ·         dr  dive right    I13  2   3     -    -
  12     ░░*░*░* * * * · · · · ·         w   wingover      L9   3   1     1    -
  13       * * * * * · R↘· · · ·
  14   ░░░░*░* * * · ·░·░·░· · ·         The rival has 4 maneuvers to pick from.
  15 ░░░░░░░░░░      ░░░░░░
  16 ░░░░░░░░░░      ░░░░░░
  17 ░░░░░░░░░░
  Y you   R rival   ☼ sun   ░ rain   o your ring   * your ring, with rain behind
  Ann L10  heading S   speed 2   altitude 3 ███··   score 0
  Bob J13  heading SE  speed 3   altitude 2 ██···   score 0
  Ann, your maneuver? (or: look KEY, help, quit)

  The album is empty.

  You land early.
  To fly these skies again, add --seed 228

  """

const help = """
  {introduction}

  A new sky. You have the sun at your back, so go and get the picture.

  == Pass 1 of 6, turn 1 of 4: morning sun in the east, rain drifting north ==
     A B C D E F G H I J K L M N O P Q   key maneuver      to  alt spd snap risk
   1     ░░░░░░  ░░░░░░                  s   straight      L6   3   2    10    -
   2   ░░░░░░░░░░░░░░░░                  f   full throttle L5   3   3    10    -
   3   ░░░░░░░░░░                        l   left          J6   3   2     7    -
   4   ░░░░*░*░*░· · · · · · · ·         r   right         N6   3   2    11    -
   5     ░░*░*░* * * · · · · · ·         hl  hard left     J8   3   2    13    -
   6       o * * * * * · · · · ·         hr  hard right    N8   3   2    13    -
   7   ░░░░*░* * o o * * · · · ·         c   climb         L7   4   1    12    -
   8 ░░░░░░*░*░* R←* * * * Y↑·░·░        cl  climb left    K7   4   1    12    -
   9 ░░░░░░*░*░* * * * * · ·░·░·░    ☼   cr  climb right   M7   4   1    12    -
  10 ░░░░░░*░*░* * * * · · ·░·░·░        d   dive          L5   2   3     7    -
  11   ░░░░*░* * * * · · · · · ·         dl  dive left     I5   2   3     4    -
  12       * * * · · · · · · · ·         w   wingover      L9   3   1    12    -
  13   ░░░░*░* · · · ·░·░·░· · ·
  14 ░░░░░░*░·░· · · ·░·░·░· · ·         The rival has 13 maneuvers to pick from.
  15 ░░░░░░░░░░      ░░░░░░
  16 ░░░░░░░░░░
  17   ░░░░░░    ░░░░░░
  Y you   R rival   ☼ sun   ░ rain   o your ring   * your ring, with rain behind
  You   L8   heading N   speed 2   altitude 3 ███··   score 0   in rain
  Rival G8   heading W   speed 2   altitude 3 ███··   score 0
  Your maneuver? (or: look KEY, help, quit)

  Type a maneuver's key or name to fly it. These don't use up your turn:
    look hl   shows what a maneuver would do against each of the rival's
    look      shows the chart again
    hint      names a maneuver that the ace might fly in your place
    help      shows this page, and quit ends the duel

    s   straight       at speed 1 to 3
    f   full throttle  at speed 1 to 2
    l   left           at speed 1 to 3
    r   right          at speed 1 to 3
    hl  hard left      at speed 1 to 2
    hr  hard right     at speed 1 to 2
    c   climb          at speed 2 to 3
    cl  climb left     at speed 2 to 3
    cr  climb right    at speed 2 to 3
    d   dive           at speed 1 to 2
    dl  dive left      at speed 1 to 2
    dr  dive right     at speed 1 to 2
    o   half loop      at speed 3
    w   wingover       at speed 1 to 3

  You turn first, and then fly as many cells as your new speed. Left and right
  turn 45 degrees, and hard turns 90. Full throttle adds 1 to your speed. Diving
  trades 1 altitude for 1 speed, and climbing trades it back. A half loop climbs
  and turns you around. A wingover turns you around, and leaves you at speed 1.
  You have to stay over the dotted box, at altitude 1 to 5.

  Your ring is a cone that opens away from the sun and a little downward. The
  chart shows it at the rival's altitude. Rain counts if your line of sight meets
  it beyond the rival, and before the ground or the clouds at altitude 6. Rain in
  the rival's own cell isn't behind it, and doesn't count. The showers drift a
  cell after the photographs. A photograph is worth 3 points from within 3 cells,
  2 from within 6, and otherwise 1. The higher score wins.
  Your maneuver? (or: look KEY, help, quit)

  The album is empty.

  You land early.
  To fly these skies again, add --seed 1

  """

pub fn games() -> List<Transcript> {
  [
    Transcript { arguments: "--seed 228", input: "hint\nquit\n", output: first_turn },
    Transcript {
      arguments: "--seed 63 --rival ace",
      input: "  HINT \nhint\nhint hr\n",
      output: against_the_ace,
    },
    Transcript { arguments: "--seed 10", input: "s\nr\nr\nhint\nquit\n", output: last_turn },
    Transcript {
      arguments: "--seed 228 --pilots Ann,Bob",
      input: "hint\nhl\nhint\ndl\nquit\n",
      output: two_pilots,
    },
    Transcript { arguments: "--seed 1", input: "help\nquit\n", output: help },
  ]
}
