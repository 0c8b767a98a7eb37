// Four short games, written out in full, as a pipe gets them.

const introduction = """
  FRAMED IN THE RAINBOW

  From the air a rainbow is a full circle, opposite the sun, and yours goes
  wherever you go. Each turn, you and your rival secretly pick a maneuver, and
  fly them together. If your rival ends up inside your ring, with rain behind,
  you get the photograph. Your rival is after the same picture of you.

  In the menu, "snap" counts the rival's maneuvers that would give you a
  photograph, and "risk" counts those that would give the rival one.

  A new sky. You have the sun at your back, so go and get the picture.
  """

const both_in_rain = """
  == Pass 1 of 6, turn 1 of 4: morning sun in the east, rain drifting north ==
     A B C D E F G H I J K L M N O P Q   key maneuver      to  alt spd snap risk
   1   ░░░░░░                            s   straight      J12  3   2     4    -
   2 ░░░░░░░░░░      ░░░░░░              f   full throttle I13  3   3     3    -
   3 ░░░░░░░░░░      ░░░░░░              l   left          L12  3   2     8    -
   4 ░░░░░░*░·░· · · ·░·░·░· · ·         r   right         J10  3   2     9    -
   5   ░░░░*░* · · · · · · · · ·         hl  hard left     N12  3   2    10    -
   6     ░░*░*░* ·░·░·░· · · · ·         hr  hard right    J8   3   2    11    -
   7   ░░░░*░*░*░*░*░·░· · · · ·         c   climb         K11  4   1     9    -
   8   ░░░░*░*░*░R↙*░*░· · · · ·         cl  climb left    L11  4   1     9    -
   9   ░░░░*░*░*░* * * * · · · ·     ☼   cr  climb right   K10  4   1    10    -
  10     ░░*░*░* * * * * * Y↙·░·░        d   dive          I13  2   3     2    -
  11       o o * * * * * · ·░·░·░        dl  dive left     L13  2   3     4    -
  12     ░░*░*░* * * * · · ·░·░·░        dr  dive right    I10  2   3     4    -
  13   ░░░░*░*░*░* * · · · · · ·         w   wingover      M9   3   1    11    -
  14   ░░░░*░*░*░· · · · · · · ·
  15   ░░░░░░░░░░                        The rival has 13 maneuvers to pick from.
  16     ░░░░░░
  17
  Y you   R rival   ☼ sun   ░ rain   o your ring   * your ring, with rain behind
  You   L10  heading SW  speed 2   altitude 3 ███··   score 0   in rain
  Rival G8   heading SW  speed 2   altitude 3 ███··   score 0   in rain
  """

const player_in_rain = """
  == Pass 1 of 6, turn 1 of 4: morning sun in the east, rain drifting north ==
     A B C D E F G H I J K L M N O P Q   key maneuver      to  alt spd snap risk
   1     ░░░░░░  ░░░░░░                  s   straight      L6   3   2    10    -
   2   ░░░░░░░░░░░░░░░░                  f   full throttle L5   3   3    10    -
   3   ░░░░░░░░░░                        l   left          J6   3   2     7    -
   4   ░░░░*░*░*░· · · · · · · ·         r   right         N6   3   2    11    -
   5     ░░*░*░* * * · · · · · ·         hl  hard left     J8   3   2    13    -
   6       o * * * * * · · · · ·         hr  hard right    N8   3   2    13    -
   7   ░░░░*░* * o o * * · · · ·         c   climb         L7   4   1    12    -
   8 ░░░░░░*░*░* R←* * * * Y↑·░·░        cl  climb left    K7   4   1    12    -
   9 ░░░░░░*░*░* * * * * · ·░·░·░    ☼   cr  climb right   M7   4   1    12    -
  10 ░░░░░░*░*░* * * * · · ·░·░·░        d   dive          L5   2   3     7    -
  11   ░░░░*░* * * * · · · · · ·         dl  dive left     I5   2   3     4    -
  12       * * * · · · · · · · ·         w   wingover      L9   3   1    12    -
  13   ░░░░*░* · · · ·░·░·░· · ·
  14 ░░░░░░*░·░· · · ·░·░·░· · ·         The rival has 13 maneuvers to pick from.
  15 ░░░░░░░░░░      ░░░░░░
  16 ░░░░░░░░░░
  17   ░░░░░░    ░░░░░░
  Y you   R rival   ☼ sun   ░ rain   o your ring   * your ring, with rain behind
  You   L8   heading N   speed 2   altitude 3 ███··   score 0   in rain
  Rival G8   heading W   speed 2   altitude 3 ███··   score 0
  """

const rival_in_rain = """
  == Pass 1 of 6, turn 1 of 4: morning sun in the east, rain drifting north ==
     A B C D E F G H I J K L M N O P Q   key maneuver      to  alt spd snap risk
   1     ░░░░░░                          s   straight      L6   3   2    10    -
   2   ░░░░░░░░░░      ░░░░░░            f   full throttle L5   3   3    10    -
   3   ░░░░░░░░░░      ░░░░░░            l   left          J6   3   2     7    -
   4   ░░░░*░*░*░· · · ·░·░·░· ·         r   right         N6   3   2    11    -
   5     ░░*░*░* * * · · · · · ·         hl  hard left     J8   3   2    13    -
   6       o * * * * * · · · · ·         hr  hard right    N8   3   2    13    -
   7   ░░░░*░* * o o * * · · · ·         c   climb         L7   4   1    12    -
   8 ░░░░░░*░*░* R←*░*░* * Y↑· ·         cl  climb left    K7   4   1    12    -
   9 ░░░░░░*░*░* *░*░*░* · · · ·     ☼   cr  climb right   M7   4   1    12    -
  10 ░░░░░░*░*░* *░*░*░· · · · ·         d   dive          L5   2   3     7    -
  11   ░░░░*░* * *░*░·░· · · · ·         dl  dive left     I5   2   3     4    -
  12       * * * ·░·░·░· · · · ·         w   wingover      L9   3   1    12    -
  13     ░░*░*░· ·░·░·░· · · · ·
  14   ░░░░*░·░·░· · · · · · · ·         The rival has 13 maneuvers to pick from.
  15   ░░░░░░░░░░
  16   ░░░░░░░░░░
  17     ░░░░░░
  Y you   R rival   ☼ sun   ░ rain   o your ring   * your ring, with rain behind
  You   L8   heading N   speed 2   altitude 3 ███··   score 0
  Rival G8   heading W   speed 2   altitude 3 ███··   score 0   in rain
  """

const wingover_preview = """
  == If you fly "wingover" ==
     A B C D E F G H I J K L M N O P Q   if the rival flies  alt  then
   1     ░░░░░░                          straight       E8    3   You +1
   2   ░░░░░░░░░░      ░░░░░░            full throttle  D8    3   You +1
   3   ░░░░░░░░░░      ░░░░░░            left           E10   3   You +1
   4   ░░░░*░*░·░· · · ·░·░·░· ·         right          E6    3   You +1
   5     ░░*░*░* · · · · · · · ·         hard left      G10   3   You +2
   6       * * * * * · · · · · ·         hard right     G6    3   You +2
   7   ░░░░*░* o * * * · · · · ·         climb          F8    4   You +1
   8 ░░░░░░*░*░* R←*░*░* · · · ·         climb left     F9    4   You +1
   9 ░░░░░░*░*░* *░*░*░* * Y↓· ·     ☼   climb right    F7    4   no rain
  10 ░░░░░░*░*░* *░*░*░* · · · ·         dive           D8    2   You +1
  11   ░░░░*░* o *░*░*░· · · · ·         dive left      D11   2   You +1
  12       * * * *░*░·░· · · · ·         dive right     D5    2   You +1
  13     ░░*░*░* ·░·░·░· · · · ·         wingover       H8    3   You +2
  14   ░░░░*░*░·░· · · · · · · ·
  15   ░░░░░░░░░░
  16   ░░░░░░░░░░
  17     ░░░░░░
  """

const neither_in_rain = """
  == Pass 1 of 6, turn 1 of 4: morning sun in the east, rain drifting north ==
     A B C D E F G H I J K L M N O P Q   key maneuver      to  alt spd snap risk
   1 ░░░░░░░░░░          ░░░░░░          s   straight      J7   3   2     9    -
   2 ░░░░░░░░░░                          f   full throttle I6   3   3     6    -
   3 ░░░░░░░░░░                          l   left          J9   3   2     5    -
   4   ░░░░*░* · · · · · · · · ·         r   right         L7   3   2    11    -
   5       * * * · · · · ·░·░·░·         hl  hard left     J11  3   2     2    -
   6   ░░░░*░* * * * · · ·░·░·░·         hr  hard right    N7   3   2    11    -
   7 ░░░░░░*░*░* * * * · ·░·░·░·         c   climb         K8   4   1    11    -
   8 ░░░░░░*░*░* R↑* * * · · · ·         cl  climb left    K9   4   1     9    -
   9 ░░░░░░*░*░* * * * * * Y↖· ·     ☼   cr  climb right   L8   4   1    12    -
  10   ░░░░*░* * * * *░*░·░· · ·         d   dive          I6   2   3     3    -
  11     ░░*░*░* * * *░·░·░· · ·         dl  dive left     I9   2   3     1    -
  12   ░░░░*░*░*░* * ·░·░·░· · ·         dr  dive right    L6   2   3    10    -
  13   ░░░░*░*░*░· · · · · · · ·         w   wingover      M10  3   1    10    -
  14   ░░░░*░*░·░· · · · · · · ·
  15     ░░░░░░                          The rival has 13 maneuvers to pick from.
  16                     ░░░░░░
  17   ░░░░░░            ░░░░░░
  Y you   R rival   ☼ sun   ░ rain   o your ring   * your ring, with rain behind
  You   L9   heading NW  speed 2   altitude 3 ███··   score 0
  Rival G8   heading N   speed 2   altitude 3 ███··   score 0
  """

pub data Transcript { seed: Int, input: Text, output: Text }

fn transcript(seed: Int, input: Str, screens: [Str]) -> Transcript {
  shown = screens.map(screen => "\n{screen}\nYour maneuver? (or: look KEY, help, quit)\n").join("")
  ending = "The album is empty.\n\nYou land early.\nTo fly these skies again, add --seed {seed}"
  Transcript { seed, input, output: "{introduction}\n{shown}\n{ending}\n" }
}

pub fn openings() -> List<Transcript> {
  [
    transcript(195, "quit\n", [both_in_rain]),
    transcript(1, "quit\n", [player_in_rain]),
    transcript(7, "look w\nlook\nquit\n", [rival_in_rain, wingover_preview, rival_in_rain]),
    transcript(2, "quit\n", [neither_in_rain]),
  ]
}
