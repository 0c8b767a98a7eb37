// Games that are written out in full, as a pipe gets them. To add one, add an entry to `games`.
import server/scenarios
import ./driver { play, with_game }

// `shown` is all that's printed between the welcome and the last line, which gives the seed.
data Transcript { arguments: Text, input: Text, shown: Text }

fn Transcript.output(self) -> Text {
  opening: Text = if @arguments.contains("--pilots") { "{welcome}\n\n{sharing}" } else { welcome }
  (_, some(rest)) = @arguments.replace("=", " ").cut_text("--seed ") else panic("it has a seed")
  "{opening}\n\n{@shown}\nTo fly these skies again, add --seed {rest.cut(' ').0}\n"
}

test "each of these games is printed exactly" with scenarios {
  game = games[each(0..games.size)]
  with_game(() => { expect play(game.arguments, game.input) == game.output() })
}

const welcome = """
  FRAMED IN THE RAINBOW

  From the air a rainbow is a full circle, opposite the sun, and yours goes
  wherever you go. Each turn, you and your rival secretly pick a maneuver, and
  fly them together. If your rival ends up inside your ring, with rain behind,
  you get the photograph. Your rival is after the same picture of you.

  In the menu, "snap" counts the rival's maneuvers that would give you a
  photograph, and "risk" counts those that would give the rival one.
  """

const sharing = """
  You share the keyboard, and the pilot with the sun picks first. What you type
  isn't shown, but you can both see what a look prints.
  """

// These opening boards are each shown more than once.
const my_board_with_seed_1 = """
  == Pass 1 of 6, turn 1 of 4: morning sun in the east, rain drifting north ==
     A B C D E F G H I J K L M N O P Q   key maneuver      to  alt spd snap risk
   1     ░░░░░░  ░░░░░░                  s   straight      L6   3   2    10    -
   2   ░░░░░░░░░░░░░░░░                  f   full throttle L5   3   3    10    -
   3   ░░░░░░░░░░                        l   left          J6   3   2     7    -
   4   ░░░░*░*░*░· · · · · · · ·         r   right         N6   3   2    11    -
   5     ░░*░*░* * * · · · · · ·         hl  hard left     J8   3   2    13    -
   6       o * * * * * · · · · ·         hr  hard right    N8   3   2    13    -
   7   ░░░░*░* * o o * * · · · ·         c   climb         L7   4   1    12    -
   8 ░░░░░░*░*░* R←* * * * Y↑·░·░        cl  climb left    K7   4   1    12    -
   9 ░░░░░░*░*░* * * * * · ·░·░·░    ☼   cr  climb right   M7   4   1    12    -
  10 ░░░░░░*░*░* * * * · · ·░·░·░        d   dive          L5   2   3     7    -
  11   ░░░░*░* * * * · · · · · ·         dl  dive left     I5   2   3     4    -
  12       * * * · · · · · · · ·         w   wingover      L9   3   1    12    -
  13   ░░░░*░* · · · ·░·░·░· · ·
  14 ░░░░░░*░·░· · · ·░·░·░· · ·         The rival has 13 maneuvers to pick from.
  15 ░░░░░░░░░░      ░░░░░░
  16 ░░░░░░░░░░
  17   ░░░░░░    ░░░░░░
  Y you   R rival   ☼ sun   ░ rain   o your ring   * your ring, with rain behind
  You   L8   heading N   speed 2   altitude 3 ███··   score 0   in rain
  Rival G8   heading W   speed 2   altitude 3 ███··   score 0
  """

const my_board_with_seed_7 = """
  == Pass 1 of 6, turn 1 of 4: morning sun in the east, rain drifting north ==
     A B C D E F G H I J K L M N O P Q   key maneuver      to  alt spd snap risk
   1     ░░░░░░                          s   straight      L6   3   2    10    -
   2   ░░░░░░░░░░      ░░░░░░            f   full throttle L5   3   3    10    -
   3   ░░░░░░░░░░      ░░░░░░            l   left          J6   3   2     7    -
   4   ░░░░*░*░*░· · · ·░·░·░· ·         r   right         N6   3   2    11    -
   5     ░░*░*░* * * · · · · · ·         hl  hard left     J8   3   2    13    -
   6       o * * * * * · · · · ·         hr  hard right    N8   3   2    13    -
   7   ░░░░*░* * o o * * · · · ·         c   climb         L7   4   1    12    -
   8 ░░░░░░*░*░* R←*░*░* * Y↑· ·         cl  climb left    K7   4   1    12    -
   9 ░░░░░░*░*░* *░*░*░* · · · ·     ☼   cr  climb right   M7   4   1    12    -
  10 ░░░░░░*░*░* *░*░*░· · · · ·         d   dive          L5   2   3     7    -
  11   ░░░░*░* * *░*░·░· · · · ·         dl  dive left     I5   2   3     4    -
  12       * * * ·░·░·░· · · · ·         w   wingover      L9   3   1    12    -
  13     ░░*░*░· ·░·░·░· · · · ·
  14   ░░░░*░·░·░· · · · · · · ·         The rival has 13 maneuvers to pick from.
  15   ░░░░░░░░░░
  16   ░░░░░░░░░░
  17     ░░░░░░
  Y you   R rival   ☼ sun   ░ rain   o your ring   * your ring, with rain behind
  You   L8   heading N   speed 2   altitude 3 ███··   score 0
  Rival G8   heading W   speed 2   altitude 3 ███··   score 0   in rain
  """

const my_board_with_seed_19 = """
  == Pass 1 of 6, turn 1 of 4: morning sun in the east, rain drifting north ==
     A B C D E F G H I J K L M N O P Q   key maneuver      to  alt spd snap risk
   1 ░░░░░░░░░░        ░░░░░░            s   straight      J10  3   2     8    -
   2 ░░░░░░░░░░        ░░░░░░            f   full throttle I10  3   3     6    -
   3   ░░░░░░                            l   left          J12  3   2     9    -
   4       * · · · · · · · · · ·         r   right         J8   3   2     7    -
   5   ░░░░*░* · · · ·░·░·░· · ·         hl  hard left     L12  3   2    12    -
   6 ░░░░░░*░*░* · · ·░·░·░· · ·         hr  hard right    L8   3   2    10    -
   7 ░░░░░░*░*░* * * ·░·░·░· · ·         c   climb         K10  4   1     8    -
   8 ░░░░░░*░*░* * * * · · · · ·         cl  climb left    K11  4   1    11    -
   9   ░░░░*░* * * * * * · · · ·     ☼   cr  climb right   K9   4   1    10    -
  10       o o o R←o o o o Y←· ·         d   dive          I10  2   3     4    -
  11     ░░*░*░* * * * * · ·░·░·░        dl  dive left     I13  2   3     4    -
  12   ░░░░*░*░*░* * * · · ·░·░·░        dr  dive right    I7   2   3     4    -
  13   ░░░░*░*░*░* * · · · ·░·░·░        w   wingover      M10  3   1     8    -
  14   ░░░░*░*░*░· · · · · · · ·
  15     ░░░░░░                          The rival has 13 maneuvers to pick from.
  16   ░░░░░░
  17 ░░░░░░░░░░        ░░░░░░
  Y you   R rival   ☼ sun   ░ rain   o your ring   * your ring, with rain behind
  You   L10  heading W   speed 2   altitude 3 ███··   score 0
  Rival G10  heading W   speed 2   altitude 3 ███··   score 0
  """

const anns_board_with_seed_3 = """
  == Pass 1 of 6, turn 1 of 4: morning sun in the east, rain drifting north ==
     A B C D E F G H I J K L M N O P Q   key maneuver      to  alt spd snap risk
   1   ░░░░░░                            s   straight      J6   3   2     8    -
   2 ░░░░░░░░░░  ░░░░░░                  f   full throttle I5   3   3     7    -
   3 ░░░░░░░░░░  ░░░░░░                  l   left          J8   3   2    11    -
   4 ░░░░░░*░*░* ·░·░·░· · · · ·         r   right         L6   3   2    10    -
   5   ░░░░*░* * * * · · · · · ·         hl  hard left     J10  3   2     6    -
   6       * * * * * * · · · · ·         hr  hard right    N6   3   2    10    -
   7     ░░*░*░* * * * * · · · ·         c   climb         K7   4   1    13    -
   8   ░░░░*░*░*░R↖* * *░*░Y↖· ·         cl  climb left    K8   4   1    12    -
   9   ░░░░*░*░*░* * * *░·░·░· ·     ☼   cr  climb right   L7   4   1    12    -
  10   ░░░░*░*░*░* * * ·░·░·░· ·         d   dive          I5   2   3     5    -
  11     ░░*░*░* * * · · · · · ·         dl  dive left     I8   2   3     6    -
  12       * * * · · · · ·░·░·░·         dr  dive right    L5   2   3     8    -
  13   ░░░░*░* · · · · · ·░·░·░·         w   wingover      M9   3   1    13    -
  14 ░░░░░░*░·░· · · · · ·░·░·░·
  15 ░░░░░░░░░░                          The rival has 13 maneuvers to pick from.
  16 ░░░░░░░░░░
  17   ░░░░░░
  Y you   R rival   ☼ sun   ░ rain   o your ring   * your ring, with rain behind
  Ann L8   heading NW  speed 2   altitude 3 ███··   score 0   in rain
  Bob G8   heading NW  speed 2   altitude 3 ███··   score 0
  """

const bobs_board_with_seed_3 = """
  == Pass 1 of 6, turn 1 of 4: morning sun in the east, rain drifting north ==
     A B C D E F G H I J K L M N O P Q   key maneuver      to  alt spd snap risk
   1   ░░░░░░                            s   straight      E6   3   2     -    7
   2 ░░░░░░░░░░  ░░░░░░                  f   full throttle D5   3   3     -   12
   3 ░░░░░░░░░░  ░░░░░░                  l   left          E8   3   2     -   12
   4 ░░░░░░·░·░· ·░·░·░· · · · ·         r   right         G6   3   2     -    7
   5   ░░░░·░· · · · · · · · · ·         hl  hard left     E10  3   2     -    9
   6       * · · · · · · · · · ·         hr  hard right    I6   3   2     -    4
   7     ░░*░*░· · · · · · · · ·         c   climb         F7   4   1     -    9
   8   ░░░░*░*░*░Y↖· · ·░·░R↖· ·         cl  climb left    F8   4   1     -    9
   9   ░░░░*░*░·░· · · ·░·░·░· ·     ☼   cr  climb right   G7   4   1     -    8
  10   ░░░░*░·░·░· · · ·░·░·░· ·         d   dive          D5   2   3     -   13
  11     ░░·░·░· · · · · · · · ·         dl  dive left     D8   2   3     -   13
  12       · · · · · · · ·░·░·░·         dr  dive right    G5   2   3     -   10
  13   ░░░░·░· · · · · · ·░·░·░·         w   wingover      H9   3   1     -    8
  14 ░░░░░░·░·░· · · · · ·░·░·░·
  15 ░░░░░░░░░░                          The rival has 13 maneuvers to pick from.
  16 ░░░░░░░░░░
  17   ░░░░░░
  Y you   R rival   ☼ sun   ░ rain   o your ring   * your ring, with rain behind
  Bob G8   heading NW  speed 2   altitude 3 ███··   score 0
  Ann L8   heading NW  speed 2   altitude 3 ███··   score 0   in rain
  """

const games: List<Transcript> = [
  // Both planes start in rain.
  Transcript {
    arguments: "--seed 195",
    input: "quit\n",
    shown: """
      A new sky. You have the sun at your back, so go and get the picture.

      == Pass 1 of 6, turn 1 of 4: morning sun in the east, rain drifting north ==
         A B C D E F G H I J K L M N O P Q   key maneuver      to  alt spd snap risk
       1   ░░░░░░                            s   straight      J12  3   2     4    -
       2 ░░░░░░░░░░      ░░░░░░              f   full throttle I13  3   3     3    -
       3 ░░░░░░░░░░      ░░░░░░              l   left          L12  3   2     8    -
       4 ░░░░░░*░·░· · · ·░·░·░· · ·         r   right         J10  3   2     9    -
       5   ░░░░*░* · · · · · · · · ·         hl  hard left     N12  3   2    10    -
       6     ░░*░*░* ·░·░·░· · · · ·         hr  hard right    J8   3   2    11    -
       7   ░░░░*░*░*░*░*░·░· · · · ·         c   climb         K11  4   1     9    -
       8   ░░░░*░*░*░R↙*░*░· · · · ·         cl  climb left    L11  4   1     9    -
       9   ░░░░*░*░*░* * * * · · · ·     ☼   cr  climb right   K10  4   1    10    -
      10     ░░*░*░* * * * * * Y↙·░·░        d   dive          I13  2   3     2    -
      11       o o * * * * * · ·░·░·░        dl  dive left     L13  2   3     4    -
      12     ░░*░*░* * * * · · ·░·░·░        dr  dive right    I10  2   3     4    -
      13   ░░░░*░*░*░* * · · · · · ·         w   wingover      M9   3   1    11    -
      14   ░░░░*░*░*░· · · · · · · ·
      15   ░░░░░░░░░░                        The rival has 13 maneuvers to pick from.
      16     ░░░░░░
      17
      Y you   R rival   ☼ sun   ░ rain   o your ring   * your ring, with rain behind
      You   L10  heading SW  speed 2   altitude 3 ███··   score 0   in rain
      Rival G8   heading SW  speed 2   altitude 3 ███··   score 0   in rain
      Your maneuver? (or: look KEY, help, quit)

      The album is empty.

      You land early.
      """,
  },

  // Only my plane starts in rain.
  Transcript {
    arguments: "--seed 1",
    input: "quit\n",
    shown: """
      A new sky. You have the sun at your back, so go and get the picture.

      {my_board_with_seed_1}
      Your maneuver? (or: look KEY, help, quit)

      The album is empty.

      You land early.
      """,
  },

  // Only the rival starts in rain. A look shows a maneuver, or the board again.
  Transcript {
    arguments: "--seed 7",
    input: "look w\nlook\nquit\n",
    shown: """
      A new sky. You have the sun at your back, so go and get the picture.

      {my_board_with_seed_7}
      Your maneuver? (or: look KEY, help, quit)

      == If you fly "wingover" ==
         A B C D E F G H I J K L M N O P Q   if the rival flies  alt  then
       1     ░░░░░░                          straight       E8    3   You +1
       2   ░░░░░░░░░░      ░░░░░░            full throttle  D8    3   You +1
       3   ░░░░░░░░░░      ░░░░░░            left           E10   3   You +1
       4   ░░░░*░*░·░· · · ·░·░·░· ·         right          E6    3   You +1
       5     ░░*░*░* · · · · · · · ·         hard left      G10   3   You +2
       6       * * * * * · · · · · ·         hard right     G6    3   You +2
       7   ░░░░*░* o * * * · · · · ·         climb          F8    4   You +1
       8 ░░░░░░*░*░* R←*░*░* · · · ·         climb left     F9    4   You +1
       9 ░░░░░░*░*░* *░*░*░* * Y↓· ·     ☼   climb right    F7    4   no rain
      10 ░░░░░░*░*░* *░*░*░* · · · ·         dive           D8    2   You +1
      11   ░░░░*░* o *░*░*░· · · · ·         dive left      D11   2   You +1
      12       * * * *░*░·░· · · · ·         dive right     D5    2   You +1
      13     ░░*░*░* ·░·░·░· · · · ·         wingover       H8    3   You +2
      14   ░░░░*░*░·░· · · · · · · ·
      15   ░░░░░░░░░░
      16   ░░░░░░░░░░
      17     ░░░░░░
      Your maneuver? (or: look KEY, help, quit)

      {my_board_with_seed_7}
      Your maneuver? (or: look KEY, help, quit)

      The album is empty.

      You land early.
      """,
  },

  // Neither plane starts in rain.
  Transcript {
    arguments: "--seed 2",
    input: "quit\n",
    shown: """
      A new sky. You have the sun at your back, so go and get the picture.

      == Pass 1 of 6, turn 1 of 4: morning sun in the east, rain drifting north ==
         A B C D E F G H I J K L M N O P Q   key maneuver      to  alt spd snap risk
       1 ░░░░░░░░░░          ░░░░░░          s   straight      J7   3   2     9    -
       2 ░░░░░░░░░░                          f   full throttle I6   3   3     6    -
       3 ░░░░░░░░░░                          l   left          J9   3   2     5    -
       4   ░░░░*░* · · · · · · · · ·         r   right         L7   3   2    11    -
       5       * * * · · · · ·░·░·░·         hl  hard left     J11  3   2     2    -
       6   ░░░░*░* * * * · · ·░·░·░·         hr  hard right    N7   3   2    11    -
       7 ░░░░░░*░*░* * * * · ·░·░·░·         c   climb         K8   4   1    11    -
       8 ░░░░░░*░*░* R↑* * * · · · ·         cl  climb left    K9   4   1     9    -
       9 ░░░░░░*░*░* * * * * * Y↖· ·     ☼   cr  climb right   L8   4   1    12    -
      10   ░░░░*░* * * * *░*░·░· · ·         d   dive          I6   2   3     3    -
      11     ░░*░*░* * * *░·░·░· · ·         dl  dive left     I9   2   3     1    -
      12   ░░░░*░*░*░* * ·░·░·░· · ·         dr  dive right    L6   2   3    10    -
      13   ░░░░*░*░*░· · · · · · · ·         w   wingover      M10  3   1    10    -
      14   ░░░░*░*░·░· · · · · · · ·
      15     ░░░░░░                          The rival has 13 maneuvers to pick from.
      16                     ░░░░░░
      17   ░░░░░░            ░░░░░░
      Y you   R rival   ☼ sun   ░ rain   o your ring   * your ring, with rain behind
      You   L9   heading NW  speed 2   altitude 3 ███··   score 0
      Rival G8   heading N   speed 2   altitude 3 ███··   score 0
      Your maneuver? (or: look KEY, help, quit)

      The album is empty.

      You land early.
      """,
  },

  // The help tells of every command and maneuver.
  Transcript {
    arguments: "--seed 1",
    input: "help\nquit\n",
    shown: """
      A new sky. You have the sun at your back, so go and get the picture.

      {my_board_with_seed_1}
      Your maneuver? (or: look KEY, help, quit)

      Type a maneuver's key or name to fly it. These don't use up your turn:
        look hl   shows what a maneuver would do against each of the rival's
        look      shows the chart again
        hint      names a maneuver that the ace might fly in your place
        help      shows this page, and quit ends the duel

        s   straight       at speed 1 to 3
        f   full throttle  at speed 1 to 2
        l   left           at speed 1 to 3
        r   right          at speed 1 to 3
        hl  hard left      at speed 1 to 2
        hr  hard right     at speed 1 to 2
        c   climb          at speed 2 to 3
        cl  climb left     at speed 2 to 3
        cr  climb right    at speed 2 to 3
        d   dive           at speed 1 to 2
        dl  dive left      at speed 1 to 2
        dr  dive right     at speed 1 to 2
        o   half loop      at speed 3
        w   wingover       at speed 1 to 3

      You turn first, and then fly as many cells as your new speed. Left and right
      turn 45 degrees, and hard turns 90. Full throttle adds 1 to your speed. Diving
      trades 1 altitude for 1 speed, and climbing trades it back. A half loop climbs
      and turns you around. A wingover turns you around, and leaves you at speed 1.
      You have to stay over the dotted box, at altitude 1 to 5.

      Your ring is a cone that opens away from the sun and a little downward. The
      chart shows it at the rival's altitude. Rain counts if your line of sight meets
      it beyond the rival, and before the ground or the clouds at altitude 6. Rain in
      the rival's own cell isn't behind it, and doesn't count. The showers drift a
      cell after the photographs. A photograph is worth 3 points from within 3 cells,
      2 from within 6, and otherwise 1. The higher score wins.
      Your maneuver? (or: look KEY, help, quit)

      The album is empty.

      You land early.
      """,
  },

  // A hint on the first turn.
  Transcript {
    arguments: "--seed 228",
    input: "hint\nquit\n",
    shown: """
      A new sky. You have the sun at your back, so go and get the picture.

      == Pass 1 of 6, turn 1 of 4: morning sun in the east, rain drifting north ==
         A B C D E F G H I J K L M N O P Q   key maneuver      to  alt spd snap risk
       1 ░░░░░░░░░░                          s   straight      J8   3   2     3    -
       2   ░░░░░░                            f   full throttle I8   3   3     2    -
       3                                     l   left          J10  3   2     8    -
       4   ░░░░*░* * · · · · · · · ·         r   right         J6   3   2     -    -
       5 ░░░░░░*░*░* * *░·░·░· · · ·         hl  hard left     L10  3   2    12    -
       6 ░░░░░░*░*░* * *░*░·░· · · ·         hr  hard right    L6   3   2     2    -
       7 ░░░░░░*░*░* * *░*░*░· · · ·         c   climb         K8   4   1     6    -
       8   ░░░░*░* * * * * * * Y←·░·░        cl  climb left    K9   4   1     9    -
       9     ░░*░*░* * * * * · ·░·░·░    ☼   cr  climb right   K7   4   1     4    -
      10   ░░░░*░*░*░R↓* * · · ·░·░·░        d   dive          I8   2   3     1    -
      11   ░░░░*░*░*░* * · · · · · ·         dl  dive left     I11  2   3     3    -
      12   ░░░░*░*░*░· · · · · · · ·         dr  dive right    I5   2   3     -    -
      13     ░░*░*░· · · · · · · · ·         w   wingover      M8   3   1    10    -
      14       * · · · · · · · · · ·
      15   ░░░░░░        ░░░░░░              The rival has 13 maneuvers to pick from.
      16 ░░░░░░░░░░      ░░░░░░
      17 ░░░░░░░░░░      ░░░░░░
      Y you   R rival   ☼ sun   ░ rain   o your ring   * your ring, with rain behind
      You   L8   heading W   speed 2   altitude 3 ███··   score 0   in rain
      Rival G10  heading S   speed 2   altitude 3 ███··   score 0
      Your maneuver? (or: look KEY, help, quit)
      The ace might fly "hard left" (hl).
      Your maneuver? (or: look KEY, help, quit)

      The album is empty.

      You land early.
      """,
  },

  // A hint is asked for in any case and spacing, but takes no maneuver.
  Transcript {
    arguments: "--seed 63 --rival ace",
    input: "  HINT \nhint\nhint hr\n",
    shown: """
      A new sky. You have the sun at your back, so go and get the picture.

      == Pass 1 of 6, turn 1 of 4: morning sun in the east, rain drifting south ==
         A B C D E F G H I J K L M N O P Q   key maneuver      to  alt spd snap risk
       1     ░░░░░░            ░░░░░░        s   straight      L7   3   2     7    -
       2   ░░░░░░░░░░          ░░░░░░        f   full throttle L6   3   3     4    -
       3   ░░░░░░░░░░                        l   left          J7   3   2     3    -
       4   ░░░░*░*░·░· · · · · · · ·         r   right         N7   3   2    11    -
       5     ░░*░*░* · · · · · · · ·         hl  hard left     J9   3   2     8    -
       6       * * * * * · · · · · ·         hr  hard right    N9   3   2    13    -
       7     ░░*░*░* *░*░*░· · · · ·         c   climb         L8   4   1    11    -
       8   ░░░░*░*░*░*░*░*░* · · · ·         cl  climb left    K8   4   1     9    -
       9   ░░░░*░*░*░R↓*░*░* * Y↑· ·     ☼   cr  climb right   M8   4   1    12    -
      10   ░░░░*░*░*░* * * * · · · ·         d   dive          L6   2   3     3    -
      11     ░░*░*░* * * * · · · · ·         dl  dive left     I6   2   3     -    -
      12       * * * * *░·░·░· · · ·         w   wingover      L10  3   1    12    -
      13   ░░░░*░* * · ·░·░·░· · · ·
      14 ░░░░░░*░*░· · ·░·░·░· · · ·         The rival has 13 maneuvers to pick from.
      15 ░░░░░░░░░░
      16 ░░░░░░░░░░
      17   ░░░░░░              ░░░░░░
      Y you   R rival   ☼ sun   ░ rain   o your ring   * your ring, with rain behind
      You   L9   heading N   speed 2   altitude 3 ███··   score 0
      Rival G9   heading S   speed 2   altitude 3 ███··   score 0   in rain
      Your maneuver? (or: look KEY, help, quit)
      The ace might fly "hard right" (hr).
      Your maneuver? (or: look KEY, help, quit)
      The ace might fly "hard right" (hr).
      Your maneuver? (or: look KEY, help, quit)
      That isn't a maneuver. Type a key from the menu, such as w, or help.
      Your maneuver? (or: look KEY, help, quit)

      The album is empty.

      You land early.
      """,
  },

  // A hint on a pass's last turn.
  Transcript {
    arguments: "--seed 10",
    input: "s\nr\nr\nhint\nquit\n",
    shown: """
      A new sky. You have the sun at your back, so go and get the picture.

      == Pass 1 of 6, turn 1 of 4: morning sun in the east, rain drifting north ==
         A B C D E F G H I J K L M N O P Q   key maneuver      to  alt spd snap risk
       1                     ░░░░░░          s   straight      J12  3   2     2    -
       2     ░░░░░░          ░░░░░░          f   full throttle I13  3   3     -    -
       3   ░░░░░░░░░░                        l   left          L12  3   2     4    -
       4   ░░░░*░·░·░· · · · · · · ·         r   right         J10  3   2     5    -
       5   ░░░░*░*░·░· · · · · · · ·         hl  hard left     N12  3   2     9    -
       6     ░░*░*░* · · · · · · · ·         hr  hard right    J8   3   2     8    -
       7       * * * * * · · · · · ·         c   climb         K11  4   1     6    -
       8     ░░*░*░* * * * · · · · ·         cl  climb left    L11  4   1     9    -
       9   ░░░░*░*░*░R↑* * * · ·░·░·░    ☼   cr  climb right   K10  4   1     9    -
      10   ░░░░*░*░*░* * * * * Y↙·░·░        d   dive          I13  2   3     -    -
      11   ░░░░*░*░*░* * * * · ·░·░·░        dl  dive left     L13  2   3     2    -
      12     ░░*░*░* * *░*░·░· · · ·         dr  dive right    I10  2   3     1    -
      13     ░░*░*░* * *░·░·░· · · ·         w   wingover      M9   3   1    11    -
      14   ░░░░*░*░*░· ·░·░·░· · · ·
      15   ░░░░░░░░░░                        The rival has 13 maneuvers to pick from.
      16   ░░░░░░░░░░
      17     ░░░░░░          ░░░░░░
      Y you   R rival   ☼ sun   ░ rain   o your ring   * your ring, with rain behind
      You   L10  heading SW  speed 2   altitude 3 ███··   score 0   in rain
      Rival G9   heading N   speed 2   altitude 3 ███··   score 0
      Your maneuver? (or: look KEY, help, quit)

      You: straight, to J12 at altitude 3.
      Rival: dive right, to J6 at altitude 2.
      No photograph. Neither of you was in the other's ring.

      == Pass 1 of 6, turn 2 of 4: morning sun in the east, rain drifting north ==
         A B C D E F G H I J K L M N O P Q   key maneuver      to  alt spd snap risk
       1     ░░░░░░          ░░░░░░          s   straight      H14  3   2     -    -
       2   ░░░░░░░░░░                        l   left          J14  3   2     -    -
       3   ░░░░░░░░░░                        r   right         H12  3   2     -    -
       4   ░░░░·░·░·░· · · · · · · ·         hl  hard left     L14  3   2     -    -
       5     ░░·░·░· · · · · · · · ·         hr  hard right    H10  3   2     -    -
       6       · · · · · · R↗· · · ·         c   climb         I13  4   1     -    -
       7     ░░*░·░· · · · · · · · ·         cl  climb left    J13  4   1     -    -
       8   ░░░░*░*░·░· · · · · ·░·░·░        cr  climb right   I12  4   1     -    -
       9   ░░░░*░*░*░· · · · · ·░·░·░    ☼   dr  dive right    G12  2   3     -    -
      10   ░░░░*░*░*░* · · · · ·░·░·░        w   wingover      K11  3   1     -    -
      11     ░░*░*░* * *░·░·░· · · ·
      12     ░░*░*░* * *░*░Y↙· · · ·         The rival has 6 maneuvers to pick from.
      13   ░░░░*░*░*░* *░·░·░· · · ·
      14   ░░░░*░*░*░* · · · · · · ·
      15   ░░░░░░░░░░
      16     ░░░░░░          ░░░░░░
      17                     ░░░░░░
      Y you   R rival   ☼ sun   ░ rain   o your ring   * your ring, with rain behind
      You   J12  heading SW  speed 2   altitude 3 ███··   score 0   in rain
      Rival J6   heading NE  speed 3   altitude 2 ██···   score 0
      Your maneuver? (or: look KEY, help, quit)

      You: right, to H12 at altitude 3.
      Rival: right, to M6 at altitude 2.
      No photograph. Neither of you was in the other's ring.

      == Pass 1 of 6, turn 3 of 4: morning sun in the east, rain drifting north ==
         A B C D E F G H I J K L M N O P Q   key maneuver      to  alt spd snap risk
       1   ░░░░░░░░░░                        s   straight      F12  3   2     -    -
       2   ░░░░░░░░░░                        f   full throttle E12  3   3     -    -
       3   ░░░░░░░░░░                        l   left          F14  3   2     -    -
       4     ░░·░·░· · · · · · · · ·         r   right         F10  3   2     -    -
       5       · · · · · · · · · · ·         hl  hard left     H14  3   2     -    -
       6     ░░·░·░· · · · · · · R→·         hr  hard right    H10  3   2     -    -
       7   ░░░░·░·░·░· · · · · ·░·░·░        c   climb         G12  4   1     -    -
       8   ░░░░·░·░·░· · · · · ·░·░·░        cl  climb left    G13  4   1     -    -
       9   ░░░░*░·░·░· · · · · ·░·░·░    ☼   cr  climb right   G11  4   1     -    -
      10     ░░*░*░· · ·░·░·░· · · ·         d   dive          E12  2   3     -    -
      11     ░░*░*░* · ·░·░·░· · · ·         dr  dive right    E9   2   3     -    2
      12   ░░░░*░*░*░* Y←·░·░· · · ·         w   wingover      I12  3   1     -    -
      13   ░░░░*░*░*░· · · · · · · ·
      14   ░░░░*░*░·░· · · · · · · ·         The rival has 2 maneuvers to pick from.
      15     ░░░░░░          ░░░░░░
      16                     ░░░░░░
      17     ░░░░░░          ░░░░░░
      Y you   R rival   ☼ sun   ░ rain   o your ring   * your ring, with rain behind
      You   H12  heading W   speed 2   altitude 3 ███··   score 0   in rain
      Rival M6   heading E   speed 3   altitude 2 ██···   score 0
      Your maneuver? (or: look KEY, help, quit)

      You: right, to F10 at altitude 3.
      Rival: wingover, to L6 at altitude 2.
      No photograph. Neither of you was in the other's ring.

      == Pass 1 of 6, turn 4 of 4: morning sun in the east, rain drifting north ==
         A B C D E F G H I J K L M N O P Q   key maneuver      to  alt spd snap risk
       1   ░░░░░░░░░░                        s   straight      D8   3   2     -    9
       2   ░░░░░░░░░░                        l   left          D10  3   2     -    6
       3     ░░░░░░                          r   right         F8   3   2     -    7
       4       · · · · · · · · · · ·         hl  hard left     D12  3   2     -    2
       5     ░░·░·░· · · · · · · · ·         hr  hard right    H8   3   2     -    3
       6   ░░░░·░·░·░· · · · · R←·░·░        c   climb         E9   4   1     -    3
       7   ░░░░·░·░·░· · · · · ·░·░·░        cl  climb left    E10  4   1     -    2
       8   ░░░░·░·░·░· · · · · ·░·░·░        cr  climb right   F9   4   1     -    2
       9     ░░*░·░· · ·░·░·░· · · ·     ☼   dr  dive right    F7   2   3     -    9
      10     ░░*░*░Y↖· ·░·░·░· · · ·         w   wingover      G11  3   1     -    -
      11   ░░░░*░·░·░· ·░·░·░· · · ·
      12   ░░░░·░·░·░· · · · · · · ·         The rival has 10 maneuvers to pick from.
      13   ░░░░·░·░·░· · · · · · · ·
      14     ░░·░·░· · · · · ·░·░·░·
      15                     ░░░░░░
      16     ░░░░░░          ░░░░░░
      17   ░░░░░░░░░░
      Y you   R rival   ☼ sun   ░ rain   o your ring   * your ring, with rain behind
      You   F10  heading NW  speed 2   altitude 3 ███··   score 0
      Rival L6   heading W   speed 1   altitude 2 ██···   score 0   in rain
      Your maneuver? (or: look KEY, help, quit)
      The ace might fly "wingover" (w).
      Your maneuver? (or: look KEY, help, quit)

      The album is empty.

      You land early.
      """,
  },

  // Each of two pilots gets a hint.
  Transcript {
    arguments: "--seed 228 --pilots Ann,Bob",
    input: "hint\nhl\nhint\ndl\nquit\n",
    shown: """
      A new sky. Ann has the sun.

      == Pass 1 of 6, turn 1 of 4: morning sun in the east, rain drifting north ==
         A B C D E F G H I J K L M N O P Q   key maneuver      to  alt spd snap risk
       1 ░░░░░░░░░░                          s   straight      J8   3   2     3    -
       2   ░░░░░░                            f   full throttle I8   3   3     2    -
       3                                     l   left          J10  3   2     8    -
       4   ░░░░*░* * · · · · · · · ·         r   right         J6   3   2     -    -
       5 ░░░░░░*░*░* * *░·░·░· · · ·         hl  hard left     L10  3   2    12    -
       6 ░░░░░░*░*░* * *░*░·░· · · ·         hr  hard right    L6   3   2     2    -
       7 ░░░░░░*░*░* * *░*░*░· · · ·         c   climb         K8   4   1     6    -
       8   ░░░░*░* * * * * * * Y←·░·░        cl  climb left    K9   4   1     9    -
       9     ░░*░*░* * * * * · ·░·░·░    ☼   cr  climb right   K7   4   1     4    -
      10   ░░░░*░*░*░R↓* * · · ·░·░·░        d   dive          I8   2   3     1    -
      11   ░░░░*░*░*░* * · · · · · ·         dl  dive left     I11  2   3     3    -
      12   ░░░░*░*░*░· · · · · · · ·         dr  dive right    I5   2   3     -    -
      13     ░░*░*░· · · · · · · · ·         w   wingover      M8   3   1    10    -
      14       * · · · · · · · · · ·
      15   ░░░░░░        ░░░░░░              The rival has 13 maneuvers to pick from.
      16 ░░░░░░░░░░      ░░░░░░
      17 ░░░░░░░░░░      ░░░░░░
      Y you   R rival   ☼ sun   ░ rain   o your ring   * your ring, with rain behind
      Ann L8   heading W   speed 2   altitude 3 ███··   score 0   in rain
      Bob G10  heading S   speed 2   altitude 3 ███··   score 0
      Ann, your maneuver? (or: look KEY, help, quit)
      The ace might fly "hard left" (hl).
      Ann, your maneuver? (or: look KEY, help, quit)

      == Pass 1 of 6, turn 1 of 4: morning sun in the east, rain drifting north ==
         A B C D E F G H I J K L M N O P Q   key maneuver      to  alt spd snap risk
       1 ░░░░░░░░░░                          s   straight      G12  3   2     -    4
       2   ░░░░░░                            f   full throttle G13  3   3     -    1
       3                                     l   left          I12  3   2     -    1
       4   ░░░░·░· · · · · · · · · ·         r   right         E12  3   2     -    7
       5 ░░░░░░·░·░· · ·░·░·░· · · ·         hl  hard left     I10  3   2     -    4
       6 ░░░░░░·░·░· · ·░·░·░· · · ·         hr  hard right    E10  3   2     -   11
       7 ░░░░░░·░·░· · ·░·░·░· · · ·         c   climb         G11  4   1     -    5
       8   ░░░░*░· · · · · · · R←·░·░        cl  climb left    H11  4   1     -    3
       9     ░░*░*░· · · · · · ·░·░·░    ☼   cr  climb right   F11  4   1     -    5
      10   ░░░░*░*░*░Y↓· · · · ·░·░·░        d   dive          G13  2   3     -    2
      11   ░░░░*░*░·░· · · · · · · ·         dl  dive left     J13  2   3     -    -
      12   ░░░░*░·░·░· · · · · · · ·         dr  dive right    D13  2   3     -    8
      13     ░░·░·░· · · · · · · · ·         w   wingover      G9   3   1     -    9
      14       · · · · · · · · · · ·
      15   ░░░░░░        ░░░░░░              The rival has 13 maneuvers to pick from.
      16 ░░░░░░░░░░      ░░░░░░
      17 ░░░░░░░░░░      ░░░░░░
      Y you   R rival   ☼ sun   ░ rain   o your ring   * your ring, with rain behind
      Bob G10  heading S   speed 2   altitude 3 ███··   score 0
      Ann L8   heading W   speed 2   altitude 3 ███··   score 0   in rain
      Bob, your maneuver? (or: look KEY, help, quit)
      The ace might fly "dive left" (dl).
      Bob, your maneuver? (or: look KEY, help, quit)

      Ann: hard left, to L10 at altitude 3.
      Bob: dive left, to J13 at altitude 2.
      No photograph. Neither of you was in the other's ring.

      == Pass 1 of 6, turn 2 of 4: morning sun in the east, rain drifting north ==
         A B C D E F G H I J K L M N O P Q   key maneuver      to  alt spd snap risk
       1   ░░░░░░                            s   straight      L12  3   2     2    -
       2                                     f   full throttle L13  3   3     2    -
       3   ░░░░░░                            l   left          N12  3   2     3    -
       4 ░░░░░░*░*░· · ·░·░·░· · · ·         r   right         J12  3   2     1    2
       5 ░░░░░░*░*░* · ·░·░·░· · · ·         hl  hard left     N10  3   2     2    -
       6 ░░░░░░*░*░* * ·░·░·░· · · ·         hr  hard right    J10  3   2     1    -
       7   ░░░░*░* * * * · · · ·░·░·░        c   climb         L11  4   1     1    -
       8     ░░*░*░* * * * · · ·░·░·░        cl  climb left    M11  4   1     1    -
       9   ░░░░*░*░*░* * * o · ·░·░·░    ☼   cr  climb right   K11  4   1     1    -
      10   ░░░░*░*░*░* * * * o Y↓· ·         d   dive          L13  2   3     2    -
      11   ░░░░*░*░*░* * * o · · · ·         dr  dive right    I13  2   3     -    -
      12     ░░*░*░* * * * · · · · ·         w   wingover      L9   3   1     1    -
      13       * * * * * · R↘· · · ·
      14   ░░░░*░* * * · ·░·░·░· · ·         The rival has 4 maneuvers to pick from.
      15 ░░░░░░░░░░      ░░░░░░
      16 ░░░░░░░░░░      ░░░░░░
      17 ░░░░░░░░░░
      Y you   R rival   ☼ sun   ░ rain   o your ring   * your ring, with rain behind
      Ann L10  heading S   speed 2   altitude 3 ███··   score 0
      Bob J13  heading SE  speed 3   altitude 2 ██···   score 0
      Ann, your maneuver? (or: look KEY, help, quit)

      The album is empty.

      You land early.
      """,
  },

  // Six hints, while the rookie's dive is waiting.
  Transcript {
    arguments: "--seed 19",
    input: "hint\nhint\nhint\nhint\nhint\nhint\nw\nquit\n",
    shown: """
      A new sky. You have the sun at your back, so go and get the picture.

      {my_board_with_seed_19}
      Your maneuver? (or: look KEY, help, quit)
      The ace might fly "hard right" (hr).
      Your maneuver? (or: look KEY, help, quit)
      The ace might fly "climb left" (cl).
      Your maneuver? (or: look KEY, help, quit)
      The ace might fly "climb left" (cl).
      Your maneuver? (or: look KEY, help, quit)
      The ace might fly "hard right" (hr).
      Your maneuver? (or: look KEY, help, quit)
      The ace might fly "hard left" (hl).
      Your maneuver? (or: look KEY, help, quit)
      The ace might fly "hard right" (hr).
      Your maneuver? (or: look KEY, help, quit)

      You: wingover, to M10 at altitude 3.
      Rival: dive, to D10 at altitude 2.
      No photograph. The rival was in your ring, but with no rain behind.

      == Pass 1 of 6, turn 2 of 4: morning sun in the east, rain drifting north ==
         A B C D E F G H I J K L M N O P Q   key maneuver      to  alt spd snap risk
       1 ░░░░░░░░░░        ░░░░░░            s   straight      N10  3   1     2    -
       2   ░░░░░░                            l   left          N9   3   1     2    -
       3                                     r   right         N11  3   1     2    -
       4   ░░░░*░* * · · ·░·░·░· · ·         hl  hard left     M9   3   1     2    -
       5 ░░░░░░*░*░* * · ·░·░·░· · ·         hr  hard right    M11  3   1     2    -
       6 ░░░░░░*░*░* * * ·░·░·░· · ·         w   wingover      L10  3   1     2    -
       7 ░░░░░░*░*░* * * * · · · · ·
       8   ░░░░*░* * * * * * · · · ·         The rival has 2 maneuvers to pick from.
       9       o o * * * * * o · · ·     ☼
      10     ░░R←*░* * * * * o o░Y→·░
      11   ░░░░*░*░*░* * * * o ·░·░·░
      12   ░░░░*░*░*░* * * * · ·░·░·░
      13   ░░░░*░*░*░* * * · · · · ·
      14     ░░*░*░* * * · · · · · ·
      15   ░░░░░░
      16 ░░░░░░░░░░        ░░░░░░
      17 ░░░░░░░░░░        ░░░░░░
      Y you   R rival   ☼ sun   ░ rain   o your ring   * your ring, with rain behind
      You   M10  heading E   speed 1   altitude 3 ███··   score 0   in rain
      Rival D10  heading W   speed 3   altitude 2 ██···   score 0   in rain
      Your maneuver? (or: look KEY, help, quit)

      The album is empty.

      You land early.
      """,
  },

  // The same six hints, while the ace's wingover is waiting.
  Transcript {
    arguments: "--seed 19 --rival ace",
    input: "hint\nhint\nhint\nhint\nhint\nhint\nw\nquit\n",
    shown: """
      A new sky. You have the sun at your back, so go and get the picture.

      {my_board_with_seed_19}
      Your maneuver? (or: look KEY, help, quit)
      The ace might fly "hard right" (hr).
      Your maneuver? (or: look KEY, help, quit)
      The ace might fly "climb left" (cl).
      Your maneuver? (or: look KEY, help, quit)
      The ace might fly "climb left" (cl).
      Your maneuver? (or: look KEY, help, quit)
      The ace might fly "hard right" (hr).
      Your maneuver? (or: look KEY, help, quit)
      The ace might fly "hard left" (hl).
      Your maneuver? (or: look KEY, help, quit)
      The ace might fly "hard right" (hr).
      Your maneuver? (or: look KEY, help, quit)

      You: wingover, to M10 at altitude 3.
      Rival: wingover, to H10 at altitude 3.
      No photograph. The rival was in your ring, but with no rain behind.

      == Pass 1 of 6, turn 2 of 4: morning sun in the east, rain drifting north ==
         A B C D E F G H I J K L M N O P Q   key maneuver      to  alt spd snap risk
       1 ░░░░░░░░░░        ░░░░░░            s   straight      N10  3   1    10    -
       2   ░░░░░░                            l   left          N9   3   1     8    -
       3                                     r   right         N11  3   1     9    -
       4   ░░░░*░* · · · ·░·░·░· · ·         hl  hard left     M9   3   1     7    -
       5 ░░░░░░*░*░* · · ·░·░·░· · ·         hr  hard right    M11  3   1     9    -
       6 ░░░░░░*░*░* * · ·░·░·░· · ·         w   wingover      L10  3   1     7    -
       7 ░░░░░░*░*░* * * * · · · · ·
       8   ░░░░*░* * * * * * · · · ·         The rival has 10 maneuvers to pick from.
       9       o o * * * * * * · · ·     ☼
      10     ░░*░*░* * R→* * * *░Y→·░
      11   ░░░░*░*░*░* * * * * ·░·░·░
      12   ░░░░*░*░*░* * * * · ·░·░·░
      13   ░░░░*░*░*░* * * · · · · ·
      14     ░░*░*░* * · · · · · · ·
      15   ░░░░░░
      16 ░░░░░░░░░░        ░░░░░░
      17 ░░░░░░░░░░        ░░░░░░
      Y you   R rival   ☼ sun   ░ rain   o your ring   * your ring, with rain behind
      You   M10  heading E   speed 1   altitude 3 ███··   score 0   in rain
      Rival H10  heading E   speed 1   altitude 3 ███··   score 0
      Your maneuver? (or: look KEY, help, quit)

      The album is empty.

      You land early.
      """,
  },

  // On a pass's last turn, the rookie takes the close-up that outdoes its other maneuvers.
  Transcript {
    arguments: "--seed 8",
    input: "f\nw\nf\ndl\nquit\n",
    shown: """
      A new sky. You have the sun at your back, so go and get the picture.

      == Pass 1 of 6, turn 1 of 4: morning sun in the east, rain drifting north ==
         A B C D E F G H I J K L M N O P Q   key maneuver      to  alt spd snap risk
       1 ░░░░░░░░░░                          s   straight      L11  3   2     4    -
       2 ░░░░░░░░░░                          f   full throttle L12  3   3     2    -
       3   ░░░░░░                            l   left          N11  3   2     9    -
       4       * * · · · · · · · · ·         r   right         J11  3   2     2    -
       5     ░░*░*░* · · · · ·░·░·░·         hl  hard left     N9   3   2    12    -
       6   ░░░░*░*░*░* * · · ·░·░·░·         hr  hard right    J9   3   2     5    -
       7   ░░░░*░*░*░* * * · ·░·░·░·         c   climb         L10  4   1     9    -
       8   ░░░░*░*░*░R↑* * * · · · ·         cl  climb left    M10  4   1    11    -
       9     ░░*░*░* * * *░*░*░Y↓· ·     ☼   cr  climb right   K10  4   1     6    -
      10       o o * * * *░*░·░· · ·         d   dive          L12  2   3     2    -
      11   ░░░░*░* * * * *░·░·░· · ·         dr  dive right    I12  2   3     -    -
      12 ░░░░░░*░*░* * * · · · · · ·         w   wingover      L8   3   1    12    -
      13 ░░░░░░*░*░* · · · · · · · ·
      14 ░░░░░░*░*░· ·░·░·░· · · · ·         The rival has 13 maneuvers to pick from.
      15   ░░░░░░    ░░░░░░
      16   ░░░░░░    ░░░░░░
      17 ░░░░░░░░░░
      Y you   R rival   ☼ sun   ░ rain   o your ring   * your ring, with rain behind
      You   L9   heading S   speed 2   altitude 3 ███··   score 0
      Rival G8   heading N   speed 2   altitude 3 ███··   score 0
      Your maneuver? (or: look KEY, help, quit)

      You: full throttle, to L12 at altitude 3.
      Rival: dive right, to J5 at altitude 2.
      No photograph. Neither of you was in the other's ring.

      == Pass 1 of 6, turn 2 of 4: morning sun in the east, rain drifting north ==
         A B C D E F G H I J K L M N O P Q   key maneuver      to  alt spd snap risk
       1 ░░░░░░░░░░                          c   climb         L14  4   2     -    -
       2   ░░░░░░                            cl  climb left    N14  4   2     -    -
       3                                     cr  climb right   J14  4   2     -    -
       4     ░░·░·░· · · · · ·░·░·░·         o   half loop     L10  4   2     1    -
       5   ░░░░·░·░·░· · · R↗·░·░·░·         w   wingover      L11  3   1     -    -
       6   ░░░░*░*░·░· · · · ·░·░·░·
       7   ░░░░*░*░*░· · · · · · · ·         The rival has 4 maneuvers to pick from.
       8     ░░*░*░* * · ·░·░·░· · ·
       9       * * * * * ·░·░·░· · ·     ☼
      10   ░░░░*░* o * * *░·░·░· · ·
      11 ░░░░░░*░*░* * * o * · · · ·
      12 ░░░░░░*░*░* * * * o o Y↓· ·
      13 ░░░░░░*░*░* *░*░*░* · · · ·
      14   ░░░░*░* * *░*░*░· · · · ·
      15   ░░░░░░    ░░░░░░
      16 ░░░░░░░░░░
      17 ░░░░░░░░░░
      Y you   R rival   ☼ sun   ░ rain   o your ring   * your ring, with rain behind
      You   L12  heading S   speed 3   altitude 3 ███··   score 0
      Rival J5   heading NE  speed 3   altitude 2 ██···   score 0
      Your maneuver? (or: look KEY, help, quit)

      You: wingover, to L11 at altitude 3.
      Rival: right, to M5 at altitude 2.
      No photograph. Neither of you was in the other's ring.

      == Pass 1 of 6, turn 3 of 4: morning sun in the east, rain drifting north ==
         A B C D E F G H I J K L M N O P Q   key maneuver      to  alt spd snap risk
       1   ░░░░░░                            s   straight      L10  3   1     -    -
       2                                     f   full throttle L9   3   2     -    -
       3     ░░░░░░          ░░░░░░          l   left          K10  3   1     -    -
       4   ░░░░·░·░·░· · · · ·░·░·░·         r   right         M10  3   1     -    -
       5   ░░░░*░*░·░· · · · ·░·░R→·         hl  hard left     K11  3   1     -    -
       6   ░░░░*░*░*░· · · · · · · ·         hr  hard right    M11  3   1     -    -
       7     ░░*░*░* * · ·░·░·░· · ·         d   dive          L9   2   2     -    -
       8       * * * * * ·░·░·░· · ·         dl  dive left     J9   2   2     -    -
       9   ░░░░*░* o * * *░·░·░· · ·     ☼   dr  dive right    N9   2   2     -    -
      10 ░░░░░░*░*░* * * o * · · · ·         w   wingover      L12  3   1     -    -
      11 ░░░░░░*░*░* * * * o o Y↑· ·
      12 ░░░░░░*░*░* *░*░*░* · · · ·         The rival has 2 maneuvers to pick from.
      13   ░░░░*░* * *░*░*░· · · · ·
      14   ░░░░*░* * *░*░·░· · · · ·
      15 ░░░░░░░░░░
      16 ░░░░░░░░░░
      17 ░░░░░░░░░░
      Y you   R rival   ☼ sun   ░ rain   o your ring   * your ring, with rain behind
      You   L11  heading N   speed 1   altitude 3 ███··   score 0
      Rival M5   heading E   speed 3   altitude 2 ██···   score 0   in rain
      Your maneuver? (or: look KEY, help, quit)

      You: full throttle, to L9 at altitude 3.
      Rival: wingover, to L5 at altitude 2.
      No photograph. Neither of you was in the other's ring.

      == Pass 1 of 6, turn 4 of 4: morning sun in the east, rain drifting north ==
         A B C D E F G H I J K L M N O P Q   key maneuver      to  alt spd snap risk
       1                                     s   straight      L7   3   2     1    -
       2     ░░░░░░          ░░░░░░          f   full throttle L6   3   3     3    -
       3   ░░░░░░░░░░        ░░░░░░          l   left          J7   3   2     -    -
       4   ░░░░*░*░*░· · · · ·░·░·░·         r   right         N7   3   2     4    -
       5   ░░░░*░*░*░* · · · · R←· ·         hl  hard left     J9   3   2     -    -
       6     ░░*░*░* * * ·░·░·░· · ·         hr  hard right    N9   3   2     1    -
       7       o * * * * *░·░·░· · ·         c   climb         L8   4   1     1    -
       8   ░░░░*░* * o o *░*░·░· · ·         cl  climb left    K8   4   1     -    -
       9 ░░░░░░*░*░* * * * o o Y↑· ·     ☼   cr  climb right   M8   4   1     1    -
      10 ░░░░░░*░*░* * * * * · · · ·         d   dive          L6   2   3     3    -
      11 ░░░░░░*░*░* *░*░*░· · · · ·         dl  dive left     I6   2   3     -    5
      12   ░░░░*░* * *░*░·░· · · · ·         w   wingover      L10  3   1     -    -
      13   ░░░░*░* * *░·░·░· · · · ·
      14 ░░░░░░*░*░* · · · · · · · ·         The rival has 9 maneuvers to pick from.
      15 ░░░░░░░░░░
      16 ░░░░░░░░░░
      17   ░░░░░░
      Y you   R rival   ☼ sun   ░ rain   o your ring   * your ring, with rain behind
      You   L9   heading N   speed 2   altitude 3 ███··   score 0
      Rival L5   heading W   speed 1   altitude 2 ██···   score 0
      Your maneuver? (or: look KEY, help, quit)

      You: dive left, to I6 at altitude 2.
      Rival: straight, to K5 at altitude 2.
      CLICK! The rival photographs you against the rain at D8: a close-up, 3 points.
      ░░░░░░░.-=======-.░░░░░░░
      ░░░░.='           '=.░░░░
      ░░░/──╤O╤──          \\░░░
      ░░(                   )░░   "Peeling away to the left, with the rainbow curling
      ░░░\\                 /░░░   around the left of the frame."
      ░░░░'=.           .='░░░░
      ░░░░░░░'-=======-'░░░░░░░

      The same sky again, with places traded. The rival has the sun, so hide.

      == Pass 2 of 6, turn 1 of 4: morning sun in the east, rain drifting north ==
         A B C D E F G H I J K L M N O P Q   key maneuver      to  alt spd snap risk
       1 ░░░░░░░░░░                          s   straight      G6   3   2     -    5
       2 ░░░░░░░░░░                          f   full throttle G5   3   3     -    3
       3   ░░░░░░                            l   left          E6   3   2     -    8
       4       · · · · · · · · · · ·         r   right         I6   3   2     -    2
       5     ░░·░·░· · · · · ·░·░·░·         hl  hard left     E8   3   2     -   11
       6   ░░░░*░·░·░· · · · ·░·░·░·         hr  hard right    I8   3   2     -    5
       7   ░░░░*░*░·░· · · · ·░·░·░·         c   climb         G7   4   1     -    6
       8   ░░░░*░*░*░Y↑· · · · · · ·         cl  climb left    F7   4   1     -    7
       9     ░░*░*░· · · ·░·░·░R↓· ·     ☼   cr  climb right   H7   4   1     -    4
      10       * · · · · ·░·░·░· · ·         d   dive          G5   2   3     -    4
      11   ░░░░·░· · · · ·░·░·░· · ·         dl  dive left     D5   2   3     -    8
      12 ░░░░░░·░·░· · · · · · · · ·         dr  dive right    J5   2   3     -    -
      13 ░░░░░░·░·░· · · · · · · · ·         w   wingover      G9   3   1     -   11
      14 ░░░░░░·░·░· ·░·░·░· · · · ·
      15   ░░░░░░    ░░░░░░                  The rival has 12 maneuvers to pick from.
      16   ░░░░░░    ░░░░░░
      17 ░░░░░░░░░░
      Y you   R rival   ☼ sun   ░ rain   o your ring   * your ring, with rain behind
      You   G8   heading N   speed 2   altitude 3 ███··   score 0
      Rival L9   heading S   speed 2   altitude 3 ███··   score 3
      Your maneuver? (or: look KEY, help, quit)

      == The album ==
      Rival +3  morning  Peeling away to the left, with the rainbow curling around the
                         left of the frame.

      You land early.
      """,
  },

  // On a pass's last turn, every hint names Ann's best escape.
  Transcript {
    arguments: "--seed 9 --pilots Ann,Bob",
    input: "f\nhr\ncr\nd\ndr\nc\nhint\nhint\nhint\nquit\n",
    shown: """
      A new sky. Ann has the sun.

      == Pass 1 of 6, turn 1 of 4: morning sun in the east, rain drifting north ==
         A B C D E F G H I J K L M N O P Q   key maneuver      to  alt spd snap risk
       1   ░░░░░░      ░░░░░░                s   straight      L10  3   2     7    -
       2 ░░░░░░░░░░    ░░░░░░                f   full throttle L11  3   3     4    -
       3 ░░░░░░░░░░                          l   left          N10  3   2    11    -
       4 ░░░░░░*░*░* · · · · · · · ·         r   right         J10  3   2     3    -
       5   ░░░░*░* * * * · · · · · ·         hl  hard left     N8   3   2    13    -
       6       * * * * * * · · ·░·░·░        hr  hard right    J8   3   2     8    -
       7     ░░*░*░* * * * * · ·░·░·░        c   climb         L9   4   1    11    -
       8   ░░░░*░*░*░R↑* * * * Y↓·░·░        cl  climb left    M9   4   1    12    -
       9   ░░░░*░*░*░* * * * · · · ·     ☼   cr  climb right   K9   4   1     9    -
      10   ░░░░*░*░*░* * * · · · · ·         d   dive          L11  2   3     3    -
      11     ░░*░*░* * * · · · · · ·         dr  dive right    I11  2   3     -    -
      12   ░░░░*░* * · · · · · ·░·░·░        w   wingover      L7   3   1    11    -
      13 ░░░░░░*░*░· · · · · · ·░·░·░
      14 ░░░░░░*░·░· · · · · · ·░·░·░        The rival has 13 maneuvers to pick from.
      15 ░░░░░░░░░░
      16   ░░░░░░
      17               ░░░░░░
      Y you   R rival   ☼ sun   ░ rain   o your ring   * your ring, with rain behind
      Ann L8   heading S   speed 2   altitude 3 ███··   score 0   in rain
      Bob G8   heading N   speed 2   altitude 3 ███··   score 0
      Ann, your maneuver? (or: look KEY, help, quit)

      == Pass 1 of 6, turn 1 of 4: morning sun in the east, rain drifting north ==
         A B C D E F G H I J K L M N O P Q   key maneuver      to  alt spd snap risk
       1   ░░░░░░      ░░░░░░                s   straight      G6   3   2     -    7
       2 ░░░░░░░░░░    ░░░░░░                f   full throttle G5   3   3     -    5
       3 ░░░░░░░░░░                          l   left          E6   3   2     -    8
       4 ░░░░░░·░·░· · · · · · · · ·         r   right         I6   3   2     -    3
       5   ░░░░·░· · · · · · · · · ·         hl  hard left     E8   3   2     -   11
       6       * · · · · · · · ·░·░·░        hr  hard right    I8   3   2     -    8
       7     ░░*░*░· · · · · · ·░·░·░        c   climb         G7   4   1     -    8
       8   ░░░░*░*░*░Y↑· · · · R↓·░·░        cl  climb left    F7   4   1     -    8
       9   ░░░░*░*░·░· · · · · · · ·     ☼   cr  climb right   H7   4   1     -    6
      10   ░░░░*░·░·░· · · · · · · ·         d   dive          G5   2   3     -    5
      11     ░░·░·░· · · · · · · · ·         dl  dive left     D5   2   3     -   11
      12   ░░░░·░· · · · · · · ·░·░·░        dr  dive right    J5   2   3     -    1
      13 ░░░░░░·░·░· · · · · · ·░·░·░        w   wingover      G9   3   1     -   11
      14 ░░░░░░·░·░· · · · · · ·░·░·░
      15 ░░░░░░░░░░                          The rival has 12 maneuvers to pick from.
      16   ░░░░░░
      17               ░░░░░░
      Y you   R rival   ☼ sun   ░ rain   o your ring   * your ring, with rain behind
      Bob G8   heading N   speed 2   altitude 3 ███··   score 0
      Ann L8   heading S   speed 2   altitude 3 ███··   score 0   in rain
      Bob, your maneuver? (or: look KEY, help, quit)

      Ann: full throttle, to L11 at altitude 3.
      Bob: hard right, to I8 at altitude 3.
      No photograph. Neither of you was in the other's ring.

      == Pass 1 of 6, turn 2 of 4: morning sun in the east, rain drifting north ==
         A B C D E F G H I J K L M N O P Q   key maneuver      to  alt spd snap risk
       1 ░░░░░░░░░░    ░░░░░░                s   straight      L14  3   3     -    -
       2 ░░░░░░░░░░                          r   right         I14  3   3     -    -
       3 ░░░░░░░░░░                          c   climb         L13  4   2     -    -
       4   ░░░░·░· · · · · · · · · ·         cl  climb left    N13  4   2     2    -
       5       * · · · · · · · ·░·░·░        cr  climb right   J13  4   2     -    -
       6     ░░*░*░· · · · · · ·░·░·░        o   half loop     L9   4   2     4    -
       7   ░░░░*░*░*░· · · · · ·░·░·░        w   wingover      L10  3   1     3    -
       8   ░░░░*░*░*░* * R→· · · · ·
       9   ░░░░*░*░*░* * * · · · · ·     ☼   The rival has 13 maneuvers to pick from.
      10     ░░*░*░* * * * * · · · ·
      11   ░░░░*░* * * * * * * Y↓·░·░
      12 ░░░░░░*░*░* * * * * · ·░·░·░
      13 ░░░░░░*░*░* * * * · · ·░·░·░
      14 ░░░░░░*░*░* * * · · · · · ·
      15   ░░░░░░
      16               ░░░░░░
      17   ░░░░░░      ░░░░░░
      Y you   R rival   ☼ sun   ░ rain   o your ring   * your ring, with rain behind
      Ann L11  heading S   speed 3   altitude 3 ███··   score 0   in rain
      Bob I8   heading E   speed 2   altitude 3 ███··   score 0
      Ann, your maneuver? (or: look KEY, help, quit)

      == Pass 1 of 6, turn 2 of 4: morning sun in the east, rain drifting north ==
         A B C D E F G H I J K L M N O P Q   key maneuver      to  alt spd snap risk
       1 ░░░░░░░░░░    ░░░░░░                s   straight      K8   3   2     -    -
       2 ░░░░░░░░░░                          f   full throttle L8   3   3     -    -
       3 ░░░░░░░░░░                          l   left          K6   3   2     -    -
       4   ░░░░·░· · · · · · · · · ·         r   right         K10  3   2     -    1
       5       * * · · · · · · ·░·░·░        hl  hard left     I6   3   2     -    -
       6     ░░*░*░* · · · · · ·░·░·░        hr  hard right    I10  3   2     -    3
       7   ░░░░*░*░*░* · · · · ·░·░·░        c   climb         J8   4   1     -    1
       8   ░░░░*░*░*░* * Y→· · · · ·         cl  climb left    J7   4   1     -    -
       9   ░░░░*░*░*░* · · · · · · ·     ☼   cr  climb right   J9   4   1     -    1
      10     ░░*░*░* · · · · · · · ·         d   dive          L8   2   3     -    -
      11   ░░░░*░* · · · · · · R↓·░·░        dl  dive left     L5   2   3     -    -
      12 ░░░░░░·░·░· · · · · · ·░·░·░        dr  dive right    L11  2   3     -    -
      13 ░░░░░░·░·░· · · · · · ·░·░·░        w   wingover      H8   3   1     -    3
      14 ░░░░░░·░·░· · · · · · · · ·
      15   ░░░░░░                            The rival has 7 maneuvers to pick from.
      16               ░░░░░░
      17   ░░░░░░      ░░░░░░
      Y you   R rival   ☼ sun   ░ rain   o your ring   * your ring, with rain behind
      Bob I8   heading E   speed 2   altitude 3 ███··   score 0
      Ann L11  heading S   speed 3   altitude 3 ███··   score 0   in rain
      Bob, your maneuver? (or: look KEY, help, quit)

      Ann: climb right, to J13 at altitude 4.
      Bob: dive, to L8 at altitude 2.
      No photograph. Neither of you was in the other's ring.

      == Pass 1 of 6, turn 3 of 4: morning sun in the east, rain drifting north ==
         A B C D E F G H I J K L M N O P Q   key maneuver      to  alt spd snap risk
       1 ░░░░░░░░░░                          r   right         H13  4   2     -    1
       2 ░░░░░░░░░░                          hr  hard right    H11  4   2     -    2
       3   ░░░░░░                            c   climb         I14  5   1     -    -
       4       · · · · · · · · ·░·░·░        cl  climb left    J14  5   1     -    -
       5     ░░·░·░· · · · · · ·░·░·░        cr  climb right   I13  5   1     -    -
       6   ░░░░·░·░·░· · · · · ·░·░·░        dr  dive right    G13  3   3     -    2
       7   ░░░░·░·░·░· · · · · · · ·         w   wingover      K12  4   1     -    -
       8   ░░░░*░·░·░· · · · · R→· ·
       9     ░░*░*░· · · · · · · · ·     ☼   The rival has 5 maneuvers to pick from.
      10   ░░░░*░* * * · · · · ·░·░·░
      11 ░░░░░░*░*░* * · · · · ·░·░·░
      12 ░░░░░░*░*░* * o · · · ·░·░·░
      13 ░░░░░░*░*░* * o · Y↙· · · ·
      14   ░░░░*░* * o o · · · · · ·
      15               ░░░░░░
      16   ░░░░░░      ░░░░░░
      17 ░░░░░░░░░░    ░░░░░░
      Y you   R rival   ☼ sun   ░ rain   o your ring   * your ring, with rain behind
      Ann J13  heading SW  speed 2   altitude 4 ████·   score 0
      Bob L8   heading E   speed 3   altitude 2 ██···   score 0
      Ann, your maneuver? (or: look KEY, help, quit)

      == Pass 1 of 6, turn 3 of 4: morning sun in the east, rain drifting north ==
         A B C D E F G H I J K L M N O P Q   key maneuver      to  alt spd snap risk
       1 ░░░░░░░░░░                          c   climb         N8   3   2     2    -
       2 ░░░░░░░░░░                          cl  climb left    N6   3   2     -    -
       3   ░░░░░░                            cr  climb right   N10  3   2     3    -
       4       * · · · · · · · ·░·░·░        o   half loop     J8   3   2     -    -
       5     ░░*░*░· · · · · · ·░·░·░        w   wingover      K8   2   1     -    -
       6   ░░░░*░*░*░· · · · · ·░·░·░
       7   ░░░░*░*░*░* · · · · · · ·         The rival has 7 maneuvers to pick from.
       8   ░░░░*░*░*░* · · · · Y→· ·
       9     ░░*░*░* * · · · · · · ·     ☼
      10   ░░░░*░* * · · · · · ·░·░·░
      11 ░░░░░░*░*░· · · · · · ·░·░·░
      12 ░░░░░░*░·░· · · · · · ·░·░·░
      13 ░░░░░░·░·░· · · · R↙· · · ·
      14   ░░░░·░· · · · · · · · · ·
      15               ░░░░░░
      16   ░░░░░░      ░░░░░░
      17 ░░░░░░░░░░    ░░░░░░
      Y you   R rival   ☼ sun   ░ rain   o your ring   * your ring, with rain behind
      Bob L8   heading E   speed 3   altitude 2 ██···   score 0
      Ann J13  heading SW  speed 2   altitude 4 ████·   score 0
      Bob, your maneuver? (or: look KEY, help, quit)

      Ann: dive right, to G13 at altitude 3.
      Bob: climb, to N8 at altitude 3.
      CLICK! Bob photographs Ann against the rain at C16: a long shot, 1 point.
      ░░░░░░░.-=======-.░░░░░░░
      ░░░░.='           '=.░░░░
      ░░░/-o-              \\░░░
      ░░(                   )░░   "Swooping off to the right, grazing the violet at
      ░░░\\                 /░░░   the left."
      ░░░░'=.           .='░░░░
      ░░░░░░░'-=======-'░░░░░░░

      == Pass 1 of 6, turn 4 of 4: morning sun in the east, rain drifting north ==
         A B C D E F G H I J K L M N O P Q   key maneuver      to  alt spd snap risk
       1 ░░░░░░░░░░                          s   straight      D13  3   3     -    3
       2   ░░░░░░                            r   right         D10  3   3     -    3
       3                       ░░░░░░        c   climb         E13  4   2     -    2
       4     ░░·░·░· · · · · · ·░·░·░        cr  climb right   E11  4   2     -    3
       5   ░░░░·░·░·░· · · · · ·░·░·░        o   half loop     I13  4   2     -    1
       6   ░░░░·░·░·░· · · · · · · ·         w   wingover      H13  3   1     -    1
       7   ░░░░·░·░·░· · · · · · · ·
       8     ░░·░·░· · · · · · · · R→        The rival has 3 maneuvers to pick from.
       9   ░░░░·░· · · · · · · ·░·░·░    ☼
      10 ░░░░░░·░·░· · · · · · ·░·░·░
      11 ░░░░░░*░·░· · · · · · ·░·░·░
      12 ░░░░░░*░*░· · · · · · · · ·
      13   ░░░░*░* * Y←· · · · · · ·
      14       * * · · ·░·░·░· · · ·
      15   ░░░░░░      ░░░░░░
      16 ░░░░░░░░░░    ░░░░░░
      17 ░░░░░░░░░░
      Y you   R rival   ☼ sun   ░ rain   o your ring   * your ring, with rain behind
      Ann G13  heading W   speed 3   altitude 3 ███··   score 0
      Bob N8   heading E   speed 2   altitude 3 ███··   score 1
      Ann, your maneuver? (or: look KEY, help, quit)
      The ace might fly "wingover" (w).
      Ann, your maneuver? (or: look KEY, help, quit)
      The ace might fly "wingover" (w).
      Ann, your maneuver? (or: look KEY, help, quit)
      The ace might fly "wingover" (w).
      Ann, your maneuver? (or: look KEY, help, quit)

      == The album ==
      Bob +1  morning  Swooping off to the right, grazing the violet at the left.

      You land early.
      """,
  },

  // On a pass's last turn, each pilot's hints name that pilot's best maneuver.
  Transcript {
    arguments: "--seed 3 --pilots Ann,Bob",
    input: "r\nd\nw\no\nhr\nd\nhint\nhint\nw\nhint\nhint\nquit\n",
    shown: """
      A new sky. Ann has the sun.

      {anns_board_with_seed_3}
      Ann, your maneuver? (or: look KEY, help, quit)

      {bobs_board_with_seed_3}
      Bob, your maneuver? (or: look KEY, help, quit)

      Ann: right, to L6 at altitude 3.
      Bob: dive, to D5 at altitude 2.
      CLICK! Ann photographs Bob against the rain at C5: a long shot, 1 point.
      ░░░░░░░.-=======-.░░░░░░░
      ░░░░.='           '=.░░░░
      ░░░/        -o-      \\░░░
      ░░(                   )░░   "Nose down, scarf streaming, high in the ring, with
      ░░░\\                 /░░░   every raindrop lit."
      ░░░░'=.           .='░░░░
      ░░░░░░░'-=======-'░░░░░░░

      == Pass 1 of 6, turn 2 of 4: morning sun in the east, rain drifting north ==
         A B C D E F G H I J K L M N O P Q   key maneuver      to  alt spd snap risk
       1 ░░░░░░░░░░  ░░░░░░                  s   straight      L4   3   2     2    -
       2 ░░░░░░░░░░  ░░░░░░                  l   left          J4   3   2     2    -
       3 ░░░░░░░░░░  ░░░░░░                  r   right         N4   3   2     2    -
       4   ░░░░*░* * * * * · · · · ·         hl  hard left     J6   3   2     2    -
       5       R↖o * * * * * · · · ·         hr  hard right    N6   3   2     2    -
       6     ░░*░*░* * * * o o Y↑· ·         c   climb         L5   4   1     2    -
       7   ░░░░*░*░*░* * * *░·░·░· ·         cl  climb left    K5   4   1     2    -
       8   ░░░░*░*░*░* * * ·░·░·░· ·         cr  climb right   M5   4   1     2    -
       9   ░░░░*░*░*░* * · ·░·░·░· ·     ☼   w   wingover      L7   3   1     2    -
      10     ░░*░*░* * · · · · · · ·
      11       * * * · · · · ·░·░·░·         The rival has 2 maneuvers to pick from.
      12   ░░░░*░* · · · · · ·░·░·░·
      13 ░░░░░░·░·░· · · · · ·░·░·░·
      14 ░░░░░░·░·░· · · · · · · · ·
      15 ░░░░░░░░░░
      16   ░░░░░░
      17   ░░░░░░
      Y you   R rival   ☼ sun   ░ rain   o your ring   * your ring, with rain behind
      Ann L6   heading N   speed 2   altitude 3 ███··   score 1
      Bob D5   heading NW  speed 3   altitude 2 ██···   score 0
      Ann, your maneuver? (or: look KEY, help, quit)

      == Pass 1 of 6, turn 2 of 4: morning sun in the east, rain drifting north ==
         A B C D E F G H I J K L M N O P Q   key maneuver      to  alt spd snap risk
       1 ░░░░░░░░░░  ░░░░░░                  o   half loop     F7   3   2     -    9
       2 ░░░░░░░░░░  ░░░░░░                  w   wingover      E6   2   1     -    9
       3 ░░░░░░░░░░  ░░░░░░
       4   ░░░░·░· · · · · · · · · ·         The rival has 9 maneuvers to pick from.
       5       Y↖· · · · · · · · · ·
       6     ░░·░·░· · · · · · R↑· ·
       7   ░░░░·░·░·░· · · ·░·░·░· ·
       8   ░░░░·░·░·░· · · ·░·░·░· ·
       9   ░░░░·░·░·░· · · ·░·░·░· ·     ☼
      10     ░░·░·░· · · · · · · · ·
      11       · · · · · · · ·░·░·░·
      12   ░░░░·░· · · · · · ·░·░·░·
      13 ░░░░░░·░·░· · · · · ·░·░·░·
      14 ░░░░░░·░·░· · · · · · · · ·
      15 ░░░░░░░░░░
      16   ░░░░░░
      17   ░░░░░░
      Y you   R rival   ☼ sun   ░ rain   o your ring   * your ring, with rain behind
      Bob D5   heading NW  speed 3   altitude 2 ██···   score 0
      Ann L6   heading N   speed 2   altitude 3 ███··   score 1
      Bob, your maneuver? (or: look KEY, help, quit)

      Ann: wingover, to L7 at altitude 3.
      Bob: half loop, to F7 at altitude 3.
      CLICK! Ann photographs Bob against the rain at E7: a portrait, 2 points.
      ░░░░░░░.-=======-.░░░░░░░
      ░░░░.='           '=.░░░░
      ░░░/      ──o──      \\░░░
      ░░(                   )░░   "Upside down at the top of a loop, high in the ring,
      ░░░\\                 /░░░   with every raindrop lit."
      ░░░░'=.           .='░░░░
      ░░░░░░░'-=======-'░░░░░░░

      == Pass 1 of 6, turn 3 of 4: morning sun in the east, rain drifting north ==
         A B C D E F G H I J K L M N O P Q   key maneuver      to  alt spd snap risk
       1 ░░░░░░░░░░  ░░░░░░                  s   straight      L8   3   1    13    -
       2 ░░░░░░░░░░  ░░░░░░                  f   full throttle L9   3   2    12    -
       3   ░░░░░░                            l   left          M8   3   1    12    -
       4       * * * * * · · · · · ·         r   right         K8   3   1    10    -
       5     ░░*░*░* * * * · · · · ·         hl  hard left     M7   3   1    13    -
       6   ░░░░*░*░*░* * * *░·░·░· ·         hr  hard right    K7   3   1    11    -
       7   ░░░░*░*░R↘* * * *░*░Y↓· ·         d   dive          L9   2   2    11    -
       8   ░░░░*░*░*░* * * *░·░·░· ·         dl  dive left     N9   2   2    12    -
       9     ░░*░*░* * * * · · · · ·     ☼   dr  dive right    J9   2   2     4    -
      10       * * * * * · · ·░·░·░·         w   wingover      L6   3   1    11    -
      11   ░░░░*░* * · · · · ·░·░·░·
      12 ░░░░░░*░*░· · · · · ·░·░·░·         The rival has 13 maneuvers to pick from.
      13 ░░░░░░*░·░· · · · · · · · ·
      14 ░░░░░░·░·░· · · · · · · · ·
      15   ░░░░░░
      16   ░░░░░░
      17 ░░░░░░░░░░  ░░░░░░
      Y you   R rival   ☼ sun   ░ rain   o your ring   * your ring, with rain behind
      Ann L7   heading S   speed 1   altitude 3 ███··   score 3   in rain
      Bob F7   heading SE  speed 2   altitude 3 ███··   score 0   in rain
      Ann, your maneuver? (or: look KEY, help, quit)

      == Pass 1 of 6, turn 3 of 4: morning sun in the east, rain drifting north ==
         A B C D E F G H I J K L M N O P Q   key maneuver      to  alt spd snap risk
       1 ░░░░░░░░░░  ░░░░░░                  s   straight      H9   3   2     -    8
       2 ░░░░░░░░░░  ░░░░░░                  f   full throttle I10  3   3     -    6
       3   ░░░░░░                            l   left          H7   3   2     -    9
       4       · · · · · · · · · · ·         r   right         F9   3   2     -   10
       5     ░░·░·░· · · · · · · · ·         hl  hard left     H5   3   2     -    5
       6   ░░░░*░·░·░· · · ·░·░·░· ·         hr  hard right    D9   3   2     -   10
       7   ░░░░*░*░Y↘· · · ·░·░R↓· ·         c   climb         G8   4   1     -    9
       8   ░░░░*░·░·░· · · ·░·░·░· ·         cl  climb left    G7   4   1     -    8
       9     ░░·░·░· · · · · · · · ·     ☼   cr  climb right   F8   4   1     -    9
      10       · · · · · · · ·░·░·░·         d   dive          I10  2   3     -    6
      11   ░░░░·░· · · · · · ·░·░·░·         dl  dive left     I7   2   3     -    9
      12 ░░░░░░·░·░· · · · · ·░·░·░·         dr  dive right    F10  2   3     -   10
      13 ░░░░░░·░·░· · · · · · · · ·         w   wingover      E6   3   1     -   10
      14 ░░░░░░·░·░· · · · · · · · ·
      15   ░░░░░░                            The rival has 10 maneuvers to pick from.
      16   ░░░░░░
      17 ░░░░░░░░░░  ░░░░░░
      Y you   R rival   ☼ sun   ░ rain   o your ring   * your ring, with rain behind
      Bob F7   heading SE  speed 2   altitude 3 ███··   score 0   in rain
      Ann L7   heading S   speed 1   altitude 3 ███··   score 3   in rain
      Bob, your maneuver? (or: look KEY, help, quit)

      Ann: hard right, to K7 at altitude 3.
      Bob: dive, to I10 at altitude 2.
      No photograph. Neither of you was in the other's ring.

      == Pass 1 of 6, turn 4 of 4: morning sun in the east, rain drifting north ==
         A B C D E F G H I J K L M N O P Q   key maneuver      to  alt spd snap risk
       1 ░░░░░░░░░░  ░░░░░░                  s   straight      J7   3   1     1    -
       2   ░░░░░░                            f   full throttle I7   3   2     1    -
       3                                     l   left          J8   3   1     2    -
       4     ░░*░*░* * · · · · · · ·         r   right         J6   3   1     1    -
       5   ░░░░*░*░*░* * · ·░·░·░· ·         hl  hard left     K8   3   1     2    -
       6   ░░░░*░*░*░* * * ·░·░·░· ·         hr  hard right    K6   3   1     1    -
       7   ░░░░*░*░*░* * * o░Y←·░· ·         d   dive          I7   2   2     -    -
       8     ░░*░*░* * * o · · · · ·         dl  dive left     I9   2   2     -    2
       9       * * * * * · · ·░·░·░·     ☼   dr  dive right    I5   2   2     -    -
      10   ░░░░*░* * * · R↘· ·░·░·░·         w   wingover      L7   3   1     2    -
      11 ░░░░░░*░*░* · · · · ·░·░·░·
      12 ░░░░░░*░*░· · · · · · · · ·         The rival has 8 maneuvers to pick from.
      13 ░░░░░░*░·░· · · · · · · · ·
      14   ░░░░·░· · · · · · · · · ·
      15   ░░░░░░
      16 ░░░░░░░░░░  ░░░░░░
      17 ░░░░░░░░░░  ░░░░░░
      Y you   R rival   ☼ sun   ░ rain   o your ring   * your ring, with rain behind
      Ann K7   heading W   speed 1   altitude 3 ███··   score 3   in rain
      Bob I10  heading SE  speed 3   altitude 2 ██···   score 0
      Ann, your maneuver? (or: look KEY, help, quit)
      The ace might fly "left" (l).
      Ann, your maneuver? (or: look KEY, help, quit)
      The ace might fly "left" (l).
      Ann, your maneuver? (or: look KEY, help, quit)

      == Pass 1 of 6, turn 4 of 4: morning sun in the east, rain drifting north ==
         A B C D E F G H I J K L M N O P Q   key maneuver      to  alt spd snap risk
       1 ░░░░░░░░░░  ░░░░░░                  s   straight      L13  2   3     -    -
       2   ░░░░░░                            l   left          L10  2   3     1    -
       3                                     r   right         I13  2   3     -    -
       4     ░░·░·░· · · · · · · · ·         c   climb         K12  3   2     -    -
       5   ░░░░·░·░·░· · · ·░·░·░· ·         cl  climb left    K10  3   2     1    -
       6   ░░░░·░·░·░· · · ·░·░·░· ·         cr  climb right   I12  3   2     -    -
       7   ░░░░*░·░·░· · · ·░R←·░· ·         o   half loop     G8   3   2     -    7
       8     ░░*░*░· · · · · · · · ·         w   wingover      H9   2   1     -    3
       9       o * * · · · · ·░·░·░·     ☼
      10   ░░░░*░* * · · Y↘· ·░·░·░·         The rival has 10 maneuvers to pick from.
      11 ░░░░░░*░*░* · · · · ·░·░·░·
      12 ░░░░░░*░*░· · · · · · · · ·
      13 ░░░░░░*░·░· · · · · · · · ·
      14   ░░░░·░· · · · · · · · · ·
      15   ░░░░░░
      16 ░░░░░░░░░░  ░░░░░░
      17 ░░░░░░░░░░  ░░░░░░
      Y you   R rival   ☼ sun   ░ rain   o your ring   * your ring, with rain behind
      Bob I10  heading SE  speed 3   altitude 2 ██···   score 0
      Ann K7   heading W   speed 1   altitude 3 ███··   score 3   in rain
      Bob, your maneuver? (or: look KEY, help, quit)
      The ace might fly "climb left" (cl).
      Bob, your maneuver? (or: look KEY, help, quit)
      The ace might fly "climb left" (cl).
      Bob, your maneuver? (or: look KEY, help, quit)

      == The album ==
      Ann +1  morning  Nose down, scarf streaming, high in the ring, with every
                       raindrop lit.
      Ann +2  morning  Upside down at the top of a loop, high in the ring, with every
                       raindrop lit.

      You land early.
      """,
  },

  // Two pilots fly one turn, with a photograph.
  Transcript {
    arguments: "--seed 3 --pilots Ann,Bob",
    input: "w\ncr\nquit\n",
    shown: """
      A new sky. Ann has the sun.

      {anns_board_with_seed_3}
      Ann, your maneuver? (or: look KEY, help, quit)

      {bobs_board_with_seed_3}
      Bob, your maneuver? (or: look KEY, help, quit)

      Ann: wingover, to M9 at altitude 3.
      Bob: climb right, to G7 at altitude 4.
      CLICK! Ann photographs Bob against the rain at B5: a long shot, 1 point.
      ░░░░░░░.-=======-.░░░░░░░
      ░░░░.='           '=.░░░░
      ░░░/          -o-    \\░░░
      ░░(                   )░░   "Winding up to the right, crowned in seven colors."
      ░░░\\                 /░░░
      ░░░░'=.           .='░░░░
      ░░░░░░░'-=======-'░░░░░░░

      == Pass 1 of 6, turn 2 of 4: morning sun in the east, rain drifting north ==
         A B C D E F G H I J K L M N O P Q   key maneuver      to  alt spd snap risk
       1 ░░░░░░░░░░  ░░░░░░                  s   straight      N10  3   1     7    -
       2 ░░░░░░░░░░  ░░░░░░                  l   left          N9   3   1     9    -
       3 ░░░░░░░░░░  ░░░░░░                  r   right         M10  3   1     5    -
       4   ░░░░*░* · · · · · · · · ·         hl  hard left     N8   3   1    10    -
       5       * * * · · · · · · · ·         hr  hard right    L10  3   1     3    -
       6     ░░*░*░* * * · · · · · ·         dr  dive right    M11  2   2     -    -
       7   ░░░░*░*░*░R↑* * ·░·░·░· ·         w   wingover      L8   3   1     9    -
       8   ░░░░*░*░*░* * * *░·░·░· ·
       9   ░░░░*░*░*░* * * *░·░·░Y↘·     ☼   The rival has 10 maneuvers to pick from.
      10     ░░*░*░* * o * * · · · ·
      11       * * * * * * · ·░·░·░·
      12   ░░░░*░* * * * · · ·░·░·░·
      13 ░░░░░░*░*░* · · · · ·░·░·░·
      14 ░░░░░░*░*░· · · · · · · · ·
      15 ░░░░░░░░░░
      16   ░░░░░░
      17   ░░░░░░
      Y you   R rival   ☼ sun   ░ rain   o your ring   * your ring, with rain behind
      Ann M9   heading SE  speed 1   altitude 3 ███··   score 1
      Bob G7   heading N   speed 1   altitude 4 ████·   score 0
      Ann, your maneuver? (or: look KEY, help, quit)

      == The album ==
      Ann +1  morning  Winding up to the right, crowned in seven colors.

      You land early.
      """,
  },

  // Looks and mistakes, and then the input ends while Ann's pick is waiting.
  Transcript {
    arguments: "--seed 3 --pilots Ann,Bob",
    input: "look w\no\nw\nzz\nlook hr\n",
    shown: """
      A new sky. Ann has the sun.

      {anns_board_with_seed_3}
      Ann, your maneuver? (or: look KEY, help, quit)

      == If you fly "wingover" ==
         A B C D E F G H I J K L M N O P Q   if the rival flies  alt  then
       1   ░░░░░░                            straight       E6    3   You +1
       2 ░░░░░░░░░░  ░░░░░░                  full throttle  D5    3   You +1
       3 ░░░░░░░░░░  ░░░░░░                  left           E8    3   You +1
       4 ░░░░░░*░*░* ·░·░·░· · · · ·         right          G6    3   You +1
       5   ░░░░*░* * * · · · · · · ·         hard left      E10   3   You +1
       6       * * * * * * · · · · ·         hard right     I6    3   You +2
       7     ░░*░*░* * * * * · · · ·         climb          F7    4   You +1
       8   ░░░░*░*░*░R↖* * *░*░·░· ·         climb left     F8    4   You +1
       9   ░░░░*░*░*░* * * *░*░*░Y↘·     ☼   climb right    G7    4   You +1
      10   ░░░░*░*░*░* * * *░*░·░· ·         dive           D5    2   You +1
      11     ░░*░*░* * * * * · · · ·         dive left      D8    2   You +1
      12       * * * * * * · ·░·░·░·         dive right     G5    2   You +1
      13   ░░░░*░* * * · · · ·░·░·░·         wingover       H9    3   You +2
      14 ░░░░░░*░*░* · · · · ·░·░·░·
      15 ░░░░░░░░░░
      16 ░░░░░░░░░░
      17   ░░░░░░
      Ann, your maneuver? (or: look KEY, help, quit)
      You can't fly "half loop" now: you're too slow.
      Ann, your maneuver? (or: look KEY, help, quit)

      {bobs_board_with_seed_3}
      Bob, your maneuver? (or: look KEY, help, quit)
      That isn't a maneuver. Type a key from the menu, such as w, or help.
      Bob, your maneuver? (or: look KEY, help, quit)

      == If you fly "hard right" ==
         A B C D E F G H I J K L M N O P Q   if the rival flies  alt  then
       1   ░░░░░░                            straight       J6    3   no rain
       2 ░░░░░░░░░░  ░░░░░░                  full throttle  I5    3   -
       3 ░░░░░░░░░░  ░░░░░░                  left           J8    3   -
       4 ░░░░░░*░*░* ·░·░·░· · · · ·         right          L6    3   no rain
       5   ░░░░*░* * * · · · · · · ·         hard left      J10   3   -
       6       o o o o o Y↗· · · · ·         hard right     N6    3   no rain
       7     ░░*░*░* * · · · · · · ·         climb          K7    4   Rival +3
       8   ░░░░*░*░*░· · · ·░·░R↖· ·         climb left     K8    4   -
       9   ░░░░*░*░·░· · · ·░·░·░· ·     ☼   climb right    L7    4   Rival +2
      10   ░░░░·░·░·░· · · ·░·░·░· ·         dive           I5    2   -
      11     ░░·░·░· · · · · · · · ·         dive left      I8    2   -
      12       · · · · · · · ·░·░·░·         dive right     L5    2   Rival +2
      13   ░░░░·░· · · · · · ·░·░·░·         wingover       M9    3   Rival +2
      14 ░░░░░░·░·░· · · · · ·░·░·░·
      15 ░░░░░░░░░░
      16 ░░░░░░░░░░
      17   ░░░░░░
      Bob, your maneuver? (or: look KEY, help, quit)

      The album is empty.

      You land early.
      """,
  },

  // Long names, into the second pass, where the second pilot picks first.
  Transcript {
    arguments: "--seed 7 --pilots Alexandria,Rosalind",
    input: "r\nhr\nw\nr\nr\nr\nf\nr\nr\nw\nquit\n",
    shown: """
      A new sky. Alexandria has the sun.

      == Pass 1 of 6, turn 1 of 4: morning sun in the east, rain drifting north ==
         A B C D E F G H I J K L M N O P Q   key maneuver      to  alt spd snap risk
       1     ░░░░░░                          s   straight      L6   3   2    10    -
       2   ░░░░░░░░░░      ░░░░░░            f   full throttle L5   3   3    10    -
       3   ░░░░░░░░░░      ░░░░░░            l   left          J6   3   2     7    -
       4   ░░░░*░*░*░· · · ·░·░·░· ·         r   right         N6   3   2    11    -
       5     ░░*░*░* * * · · · · · ·         hl  hard left     J8   3   2    13    -
       6       o * * * * * · · · · ·         hr  hard right    N8   3   2    13    -
       7   ░░░░*░* * o o * * · · · ·         c   climb         L7   4   1    12    -
       8 ░░░░░░*░*░* R←*░*░* * Y↑· ·         cl  climb left    K7   4   1    12    -
       9 ░░░░░░*░*░* *░*░*░* · · · ·     ☼   cr  climb right   M7   4   1    12    -
      10 ░░░░░░*░*░* *░*░*░· · · · ·         d   dive          L5   2   3     7    -
      11   ░░░░*░* * *░*░·░· · · · ·         dl  dive left     I5   2   3     4    -
      12       * * * ·░·░·░· · · · ·         w   wingover      L9   3   1    12    -
      13     ░░*░*░· ·░·░·░· · · · ·
      14   ░░░░*░·░·░· · · · · · · ·         The rival has 13 maneuvers to pick from.
      15   ░░░░░░░░░░
      16   ░░░░░░░░░░
      17     ░░░░░░
      Y you   R rival   ☼ sun   ░ rain   o your ring   * your ring, with rain behind
      Alexandria L8   heading N   speed 2   altitude 3 ███··   score 0
      Rosalind   G8   heading W   speed 2   altitude 3 ███··   score 0   in rain
      Alexandria, your maneuver? (or: look KEY, help, quit)

      == Pass 1 of 6, turn 1 of 4: morning sun in the east, rain drifting north ==
         A B C D E F G H I J K L M N O P Q   key maneuver      to  alt spd snap risk
       1     ░░░░░░                          s   straight      E8   3   2     -   11
       2   ░░░░░░░░░░      ░░░░░░            f   full throttle D8   3   3     -   12
       3   ░░░░░░░░░░      ░░░░░░            l   left          E10  3   2     -    9
       4   ░░░░·░·░·░· · · ·░·░·░· ·         r   right         E6   3   2     -    4
       5     ░░·░·░· · · · · · · · ·         hl  hard left     G10  3   2     -    7
       6       * · · · · · · · · · ·         hr  hard right    G6   3   2     -    8
       7   ░░░░*░* · · · · · · · · ·         c   climb         F8   4   1     -   10
       8 ░░░░░░*░*░* Y←·░·░· · R↑· ·         cl  climb left    F9   4   1     -    8
       9 ░░░░░░*░*░· ·░·░·░· · · · ·     ☼   cr  climb right   F7   4   1     -   10
      10 ░░░░░░*░·░· ·░·░·░· · · · ·         d   dive          D8   2   3     -   12
      11   ░░░░·░· · ·░·░·░· · · · ·         dl  dive left     D11  2   3     -   11
      12       · · · ·░·░·░· · · · ·         dr  dive right    D5   2   3     -   12
      13     ░░·░·░· ·░·░·░· · · · ·         w   wingover      H8   3   1     -    9
      14   ░░░░·░·░·░· · · · · · · ·
      15   ░░░░░░░░░░                        The rival has 12 maneuvers to pick from.
      16   ░░░░░░░░░░
      17     ░░░░░░
      Y you   R rival   ☼ sun   ░ rain   o your ring   * your ring, with rain behind
      Rosalind   G8   heading W   speed 2   altitude 3 ███··   score 0   in rain
      Alexandria L8   heading N   speed 2   altitude 3 ███··   score 0
      Rosalind, your maneuver? (or: look KEY, help, quit)

      Alexandria: right, to N6 at altitude 3.
      Rosalind: hard right, to G6 at altitude 3.
      No photograph. Rosalind was in Alexandria's ring, but with no rain behind.

      == Pass 1 of 6, turn 2 of 4: morning sun in the east, rain drifting north ==
         A B C D E F G H I J K L M N O P Q   key maneuver      to  alt spd snap risk
       1   ░░░░░░░░░░      ░░░░░░            l   left          N4   3   2     9    -
       2   ░░░░░░░░░░      ░░░░░░            hl  hard left     L4   3   2     9    -
       3   ░░░░░░░░░░      ░░░░░░            cl  climb left    N5   4   1     6    -
       4     ░░*░*░* * * * * * · · ·         w   wingover      M7   3   1     9    -
       5       o o o * * * * * * · ·
       6   ░░░░*░* * R↑* * * * * * Y↗        The rival has 9 maneuvers to pick from.
       7 ░░░░░░*░*░* *░*░*░* * * · ·
       8 ░░░░░░*░*░* *░*░*░* * · · ·
       9 ░░░░░░*░*░* *░*░*░* · · · ·     ☼
      10   ░░░░*░* * *░*░·░· · · · ·
      11       * * * *░·░·░· · · · ·
      12     ░░*░*░* ·░·░·░· · · · ·
      13   ░░░░*░*░·░· · · · · · · ·
      14   ░░░░·░·░·░· · · · · · · ·
      15   ░░░░░░░░░░
      16     ░░░░░░
      17     ░░░░░░
      Y you   R rival   ☼ sun   ░ rain   o your ring   * your ring, with rain behind
      Alexandria N6   heading NE  speed 2   altitude 3 ███··   score 0
      Rosalind   G6   heading N   speed 2   altitude 3 ███··   score 0
      Alexandria, your maneuver? (or: look KEY, help, quit)

      == Pass 1 of 6, turn 2 of 4: morning sun in the east, rain drifting north ==
         A B C D E F G H I J K L M N O P Q   key maneuver      to  alt spd snap risk
       1   ░░░░░░░░░░      ░░░░░░            s   straight      G4   3   2     -    4
       2   ░░░░░░░░░░      ░░░░░░            l   left          E4   3   2     -    4
       3   ░░░░░░░░░░      ░░░░░░            r   right         I4   3   2     -    4
       4     ░░*░·░· · · · · · · · ·         hl  hard left     E6   3   2     -    4
       5       o * · · · · · · · · ·         hr  hard right    I6   3   2     -    4
       6   ░░░░*░* * Y↑· · · · · · R↗        c   climb         G5   4   1     -    3
       7 ░░░░░░*░*░· ·░·░·░· · · · ·         cl  climb left    F5   4   1     -    3
       8 ░░░░░░*░·░· ·░·░·░· · · · ·         cr  climb right   H5   4   1     -    3
       9 ░░░░░░·░·░· ·░·░·░· · · · ·     ☼   w   wingover      G7   3   1     -    4
      10   ░░░░·░· · ·░·░·░· · · · ·
      11       · · · ·░·░·░· · · · ·         The rival has 4 maneuvers to pick from.
      12     ░░·░·░· ·░·░·░· · · · ·
      13   ░░░░·░·░·░· · · · · · · ·
      14   ░░░░·░·░·░· · · · · · · ·
      15   ░░░░░░░░░░
      16     ░░░░░░
      17     ░░░░░░
      Y you   R rival   ☼ sun   ░ rain   o your ring   * your ring, with rain behind
      Rosalind   G6   heading N   speed 2   altitude 3 ███··   score 0
      Alexandria N6   heading NE  speed 2   altitude 3 ███··   score 0
      Rosalind, your maneuver? (or: look KEY, help, quit)

      Alexandria: wingover, to M7 at altitude 3.
      Rosalind: right, to I4 at altitude 3.
      CLICK! Alexandria photographs Rosalind against the rain at F2: a portrait, 2
      points.
      ░░░░░░░.-=======-.░░░░░░░
      ░░░░.='           '=.░░░░
      ░░░/             ──o──░░░
      ░░(                   )░░   "Tipping a wing to the right, brushing the colors at
      ░░░\\                 /░░░   the right of the ring."
      ░░░░'=.           .='░░░░
      ░░░░░░░'-=======-'░░░░░░░

      == Pass 1 of 6, turn 3 of 4: morning sun in the east, rain drifting north ==
         A B C D E F G H I J K L M N O P Q   key maneuver      to  alt spd snap risk
       1   ░░░░░░░░░░      ░░░░░░            s   straight      L8   3   1     1    -
       2   ░░░░░░░░░░      ░░░░░░            f   full throttle K9   3   2     -    -
       3     ░░░░░░                          l   left          M8   3   1     1    -
       4       o * * * * R↗· · · · ·         r   right         L7   3   1     1    -
       5   ░░░░*░* * o * * * · · · ·         hl  hard left     N8   3   1     2    -
       6 ░░░░░░*░*░* *░*░*░* * · · ·         hr  hard right    L6   3   1     1    -
       7 ░░░░░░*░*░* *░*░*░* * * Y↙·         d   dive          K9   2   2     -    -
       8 ░░░░░░*░*░* *░*░*░* * · · ·         dl  dive left     M9   2   2     -    -
       9   ░░░░*░* * o░*░*░* · · · ·     ☼   dr  dive right    K7   2   2     -    -
      10       o * * *░*░*░· · · · ·         w   wingover      N6   3   1     3    -
      11     ░░*░*░* *░·░·░· · · · ·
      12   ░░░░*░*░*░· · · · · · · ·         The rival has 5 maneuvers to pick from.
      13   ░░░░*░*░·░· · · · · · · ·
      14   ░░░░*░·░·░· · · · · · · ·
      15     ░░░░░░
      16     ░░░░░░
      17   ░░░░░░░░░░      ░░░░░░
      Y you   R rival   ☼ sun   ░ rain   o your ring   * your ring, with rain behind
      Alexandria M7   heading SW  speed 1   altitude 3 ███··   score 2
      Rosalind   I4   heading NE  speed 2   altitude 3 ███··   score 0
      Alexandria, your maneuver? (or: look KEY, help, quit)

      == Pass 1 of 6, turn 3 of 4: morning sun in the east, rain drifting north ==
         A B C D E F G H I J K L M N O P Q   key maneuver      to  alt spd snap risk
       1   ░░░░░░░░░░      ░░░░░░            r   right         K4   3   2     -    1
       2   ░░░░░░░░░░      ░░░░░░            hr  hard right    K6   3   2     -    3
       3     ░░░░░░                          cr  climb right   J4   4   1     -    1
       4       o o o o o Y↗· · · · ·         dr  dive right    L4   2   3     -    -
       5   ░░░░*░* * * · · · · · · ·         w   wingover      H5   3   1     -    4
       6 ░░░░░░*░*░* ·░·░·░· · · · ·
       7 ░░░░░░*░*░· ·░·░·░· · · R↙·         The rival has 10 maneuvers to pick from.
       8 ░░░░░░·░·░· ·░·░·░· · · · ·
       9   ░░░░·░· · ·░·░·░· · · · ·     ☼
      10       · · · ·░·░·░· · · · ·
      11     ░░·░·░· ·░·░·░· · · · ·
      12   ░░░░·░·░·░· · · · · · · ·
      13   ░░░░·░·░·░· · · · · · · ·
      14   ░░░░·░·░·░· · · · · · · ·
      15     ░░░░░░
      16     ░░░░░░
      17   ░░░░░░░░░░      ░░░░░░
      Y you   R rival   ☼ sun   ░ rain   o your ring   * your ring, with rain behind
      Rosalind   I4   heading NE  speed 2   altitude 3 ███··   score 0
      Alexandria M7   heading SW  speed 1   altitude 3 ███··   score 2
      Rosalind, your maneuver? (or: look KEY, help, quit)

      Alexandria: right, to L7 at altitude 3.
      Rosalind: right, to K4 at altitude 3.
      No photograph. Neither of you was in the other's ring.

      == Pass 1 of 6, turn 4 of 4: morning sun in the east, rain drifting north ==
         A B C D E F G H I J K L M N O P Q   key maneuver      to  alt spd snap risk
       1   ░░░░░░░░░░      ░░░░░░            s   straight      K7   3   1     -    2
       2     ░░░░░░                          f   full throttle J7   3   2     -    3
       3                                     l   left          K8   3   1     -    1
       4   ░░░░*░* * * * · · R→· · ·         r   right         K6   3   1     -    3
       5 ░░░░░░*░*░* *░*░*░· · · · ·         hl  hard left     L8   3   1     -    -
       6 ░░░░░░*░*░* *░*░*░* · · · ·         hr  hard right    L6   3   1     1    1
       7 ░░░░░░*░*░* *░*░*░* * Y←· ·         d   dive          J7   2   2     -    4
       8   ░░░░*░* * o░*░*░* · · · ·         dl  dive left     J9   2   2     -    1
       9       o * * *░*░*░· · · · ·     ☼   dr  dive right    J5   2   2     -    7
      10     ░░*░*░* *░*░·░· · · · ·         w   wingover      M7   3   1     1    -
      11   ░░░░*░*░*░· · · · · · · ·
      12   ░░░░*░*░·░· · · · · · · ·         The rival has 9 maneuvers to pick from.
      13   ░░░░*░·░·░· · · · · · · ·
      14     ░░·░·░· · · · · · · · ·
      15     ░░░░░░
      16   ░░░░░░░░░░      ░░░░░░
      17   ░░░░░░░░░░      ░░░░░░
      Y you   R rival   ☼ sun   ░ rain   o your ring   * your ring, with rain behind
      Alexandria L7   heading W   speed 1   altitude 3 ███··   score 2
      Rosalind   K4   heading E   speed 2   altitude 3 ███··   score 0
      Alexandria, your maneuver? (or: look KEY, help, quit)

      == Pass 1 of 6, turn 4 of 4: morning sun in the east, rain drifting north ==
         A B C D E F G H I J K L M N O P Q   key maneuver      to  alt spd snap risk
       1   ░░░░░░░░░░      ░░░░░░            s   straight      M4   3   2     1    -
       2     ░░░░░░                          f   full throttle N4   3   3     4    -
       3                                     r   right         M6   3   2     6    -
       4   ░░░░*░* * * * * * Y→· · ·         hr  hard right    K6   3   2     -    2
       5 ░░░░░░*░*░* *░*░*░· · · · ·         c   climb         L4   4   1     1    -
       6 ░░░░░░*░*░* *░*░·░· · · · ·         cr  climb right   L5   4   1     1    -
       7 ░░░░░░*░*░* *░·░·░· · R←· ·         d   dive          N4   2   3     2    -
       8   ░░░░*░* · ·░·░·░· · · · ·         dr  dive right    N7   2   3     7    -
       9       * · · ·░·░·░· · · · ·     ☼   w   wingover      J4   3   1     -    -
      10     ░░·░·░· ·░·░·░· · · · ·
      11   ░░░░·░·░·░· · · · · · · ·         The rival has 10 maneuvers to pick from.
      12   ░░░░·░·░·░· · · · · · · ·
      13   ░░░░·░·░·░· · · · · · · ·
      14     ░░·░·░· · · · · · · · ·
      15     ░░░░░░
      16   ░░░░░░░░░░      ░░░░░░
      17   ░░░░░░░░░░      ░░░░░░
      Y you   R rival   ☼ sun   ░ rain   o your ring   * your ring, with rain behind
      Rosalind   K4   heading E   speed 2   altitude 3 ███··   score 0
      Alexandria L7   heading W   speed 1   altitude 3 ███··   score 2
      Rosalind, your maneuver? (or: look KEY, help, quit)

      Alexandria: full throttle, to J7 at altitude 3.
      Rosalind: right, to M6 at altitude 3.
      CLICK! Rosalind photographs Alexandria against the rain at I7: a portrait, 2
      points.
      ░░░░░░░.-=======-.░░░░░░░
      ░░░░.='           '=.░░░░
      ░░░/   ──o──         \\░░░
      ░░(                   )░░   "Running for it at full throttle, with the rainbow
      ░░░\\                 /░░░   curling around the left of the frame."
      ░░░░'=.           .='░░░░
      ░░░░░░░'-=======-'░░░░░░░

      The same sky again, with places traded. Rosalind has the sun.

      == Pass 2 of 6, turn 1 of 4: morning sun in the east, rain drifting north ==
         A B C D E F G H I J K L M N O P Q   key maneuver      to  alt spd snap risk
       1     ░░░░░░                          s   straight      L6   3   2    10    -
       2   ░░░░░░░░░░      ░░░░░░            f   full throttle L5   3   3    10    -
       3   ░░░░░░░░░░      ░░░░░░            l   left          J6   3   2     7    -
       4   ░░░░*░*░*░· · · ·░·░·░· ·         r   right         N6   3   2    11    -
       5     ░░*░*░* * * · · · · · ·         hl  hard left     J8   3   2    13    -
       6       o * * * * * · · · · ·         hr  hard right    N8   3   2    13    -
       7   ░░░░*░* * o o * * · · · ·         c   climb         L7   4   1    12    -
       8 ░░░░░░*░*░* R←*░*░* * Y↑· ·         cl  climb left    K7   4   1    12    -
       9 ░░░░░░*░*░* *░*░*░* · · · ·     ☼   cr  climb right   M7   4   1    12    -
      10 ░░░░░░*░*░* *░*░*░· · · · ·         d   dive          L5   2   3     7    -
      11   ░░░░*░* * *░*░·░· · · · ·         dl  dive left     I5   2   3     4    -
      12       * * * ·░·░·░· · · · ·         w   wingover      L9   3   1    12    -
      13     ░░*░*░· ·░·░·░· · · · ·
      14   ░░░░*░·░·░· · · · · · · ·         The rival has 13 maneuvers to pick from.
      15   ░░░░░░░░░░
      16   ░░░░░░░░░░
      17     ░░░░░░
      Y you   R rival   ☼ sun   ░ rain   o your ring   * your ring, with rain behind
      Rosalind   L8   heading N   speed 2   altitude 3 ███··   score 2
      Alexandria G8   heading W   speed 2   altitude 3 ███··   score 2   in rain
      Rosalind, your maneuver? (or: look KEY, help, quit)

      == Pass 2 of 6, turn 1 of 4: morning sun in the east, rain drifting north ==
         A B C D E F G H I J K L M N O P Q   key maneuver      to  alt spd snap risk
       1     ░░░░░░                          s   straight      E8   3   2     -   11
       2   ░░░░░░░░░░      ░░░░░░            f   full throttle D8   3   3     -   12
       3   ░░░░░░░░░░      ░░░░░░            l   left          E10  3   2     -    9
       4   ░░░░·░·░·░· · · ·░·░·░· ·         r   right         E6   3   2     -    4
       5     ░░·░·░· · · · · · · · ·         hl  hard left     G10  3   2     -    7
       6       * · · · · · · · · · ·         hr  hard right    G6   3   2     -    8
       7   ░░░░*░* · · · · · · · · ·         c   climb         F8   4   1     -   10
       8 ░░░░░░*░*░* Y←·░·░· · R↑· ·         cl  climb left    F9   4   1     -    8
       9 ░░░░░░*░*░· ·░·░·░· · · · ·     ☼   cr  climb right   F7   4   1     -   10
      10 ░░░░░░*░·░· ·░·░·░· · · · ·         d   dive          D8   2   3     -   12
      11   ░░░░·░· · ·░·░·░· · · · ·         dl  dive left     D11  2   3     -   11
      12       · · · ·░·░·░· · · · ·         dr  dive right    D5   2   3     -   12
      13     ░░·░·░· ·░·░·░· · · · ·         w   wingover      H8   3   1     -    9
      14   ░░░░·░·░·░· · · · · · · ·
      15   ░░░░░░░░░░                        The rival has 12 maneuvers to pick from.
      16   ░░░░░░░░░░
      17     ░░░░░░
      Y you   R rival   ☼ sun   ░ rain   o your ring   * your ring, with rain behind
      Alexandria G8   heading W   speed 2   altitude 3 ███··   score 2   in rain
      Rosalind   L8   heading N   speed 2   altitude 3 ███··   score 2
      Alexandria, your maneuver? (or: look KEY, help, quit)

      Alexandria: wingover, to H8 at altitude 3.
      Rosalind: right, to N6 at altitude 3.
      CLICK! Rosalind photographs Alexandria against the rain at G8: a long shot, 1
      point.
      ░░░░░░░.-=======-.░░░░░░░
      ░░░░.='           '=.░░░░
      ░░░/    -o-          \\░░░
      ░░(                   )░░   "Cartwheeling on one wingtip, with the rainbow
      ░░░\\                 /░░░   curling around the left of the frame."
      ░░░░'=.           .='░░░░
      ░░░░░░░'-=======-'░░░░░░░

      == Pass 2 of 6, turn 2 of 4: morning sun in the east, rain drifting north ==
         A B C D E F G H I J K L M N O P Q   key maneuver      to  alt spd snap risk
       1   ░░░░░░░░░░      ░░░░░░            l   left          N4   3   2     4    -
       2   ░░░░░░░░░░      ░░░░░░            hl  hard left     L4   3   2     1    -
       3   ░░░░░░░░░░      ░░░░░░            cl  climb left    N5   4   1     9    -
       4     ░░*░*░* * * * * * · · ·         w   wingover      M7   3   1     9    -
       5       o o o * * * * * * · ·
       6   ░░░░*░* * * * * * * * * Y↗        The rival has 10 maneuvers to pick from.
       7 ░░░░░░*░*░* *░*░*░* * * · ·
       8 ░░░░░░*░*░* *░R→*░* * · · ·
       9 ░░░░░░*░*░* *░*░*░* · · · ·     ☼
      10   ░░░░*░* * *░*░·░· · · · ·
      11       * * * *░·░·░· · · · ·
      12     ░░*░*░* ·░·░·░· · · · ·
      13   ░░░░*░*░·░· · · · · · · ·
      14   ░░░░·░·░·░· · · · · · · ·
      15   ░░░░░░░░░░
      16     ░░░░░░
      17     ░░░░░░
      Y you   R rival   ☼ sun   ░ rain   o your ring   * your ring, with rain behind
      Rosalind   N6   heading NE  speed 2   altitude 3 ███··   score 3
      Alexandria H8   heading E   speed 1   altitude 3 ███··   score 2   in rain
      Rosalind, your maneuver? (or: look KEY, help, quit)

      == The album ==
      Alexandria +2  morning  Tipping a wing to the right, brushing the colors at the
                              right of the ring.
      Rosalind   +2  morning  Running for it at full throttle, with the rainbow
                              curling around the left of the frame.
      Rosalind   +1  morning  Cartwheeling on one wingtip, with the rainbow curling
                              around the left of the frame.

      You land early.
      """,
  },

  // Whole names of maneuvers, q, and refusals for height, the box and speed.
  Transcript {
    arguments: "--seed 1 --pilots Ann,Bob",
    input: "Dive\ns\nWingover\nhl\nDive Left\nf\nDive Right\ncl\nWingover\nlook dr\nDive Right\nq\n"
      + "",
    shown: """
      A new sky. Ann has the sun.

      == Pass 1 of 6, turn 1 of 4: morning sun in the east, rain drifting north ==
         A B C D E F G H I J K L M N O P Q   key maneuver      to  alt spd snap risk
       1     ░░░░░░  ░░░░░░                  s   straight      L6   3   2    10    -
       2   ░░░░░░░░░░░░░░░░                  f   full throttle L5   3   3    10    -
       3   ░░░░░░░░░░                        l   left          J6   3   2     7    -
       4   ░░░░*░*░*░· · · · · · · ·         r   right         N6   3   2    11    -
       5     ░░*░*░* * * · · · · · ·         hl  hard left     J8   3   2    13    -
       6       o * * * * * · · · · ·         hr  hard right    N8   3   2    13    -
       7   ░░░░*░* * o o * * · · · ·         c   climb         L7   4   1    12    -
       8 ░░░░░░*░*░* R←* * * * Y↑·░·░        cl  climb left    K7   4   1    12    -
       9 ░░░░░░*░*░* * * * * · ·░·░·░    ☼   cr  climb right   M7   4   1    12    -
      10 ░░░░░░*░*░* * * * · · ·░·░·░        d   dive          L5   2   3     7    -
      11   ░░░░*░* * * * · · · · · ·         dl  dive left     I5   2   3     4    -
      12       * * * · · · · · · · ·         w   wingover      L9   3   1    12    -
      13   ░░░░*░* · · · ·░·░·░· · ·
      14 ░░░░░░*░·░· · · ·░·░·░· · ·         The rival has 13 maneuvers to pick from.
      15 ░░░░░░░░░░      ░░░░░░
      16 ░░░░░░░░░░
      17   ░░░░░░    ░░░░░░
      Y you   R rival   ☼ sun   ░ rain   o your ring   * your ring, with rain behind
      Ann L8   heading N   speed 2   altitude 3 ███··   score 0   in rain
      Bob G8   heading W   speed 2   altitude 3 ███··   score 0
      Ann, your maneuver? (or: look KEY, help, quit)

      == Pass 1 of 6, turn 1 of 4: morning sun in the east, rain drifting north ==
         A B C D E F G H I J K L M N O P Q   key maneuver      to  alt spd snap risk
       1     ░░░░░░  ░░░░░░                  s   straight      E8   3   2     -   11
       2   ░░░░░░░░░░░░░░░░                  f   full throttle D8   3   3     -   12
       3   ░░░░░░░░░░                        l   left          E10  3   2     -    9
       4   ░░░░·░·░·░· · · · · · · ·         r   right         E6   3   2     -    4
       5     ░░·░·░· · · · · · · · ·         hl  hard left     G10  3   2     -    7
       6       * · · · · · · · · · ·         hr  hard right    G6   3   2     -    8
       7   ░░░░*░* · · · · · · · · ·         c   climb         F8   4   1     -   10
       8 ░░░░░░*░*░* Y←· · · · R↑·░·░        cl  climb left    F9   4   1     -    8
       9 ░░░░░░*░*░· · · · · · ·░·░·░    ☼   cr  climb right   F7   4   1     -   10
      10 ░░░░░░*░·░· · · · · · ·░·░·░        d   dive          D8   2   3     -   12
      11   ░░░░·░· · · · · · · · · ·         dl  dive left     D11  2   3     -   11
      12       · · · · · · · · · · ·         dr  dive right    D5   2   3     -   12
      13   ░░░░·░· · · · ·░·░·░· · ·         w   wingover      H8   3   1     -    9
      14 ░░░░░░·░·░· · · ·░·░·░· · ·
      15 ░░░░░░░░░░      ░░░░░░              The rival has 12 maneuvers to pick from.
      16 ░░░░░░░░░░
      17   ░░░░░░    ░░░░░░
      Y you   R rival   ☼ sun   ░ rain   o your ring   * your ring, with rain behind
      Bob G8   heading W   speed 2   altitude 3 ███··   score 0
      Ann L8   heading N   speed 2   altitude 3 ███··   score 0   in rain
      Bob, your maneuver? (or: look KEY, help, quit)

      Ann: dive, to L5 at altitude 2.
      Bob: straight, to E8 at altitude 3.
      CLICK! Ann photographs Bob against the rain at D8: a long shot, 1 point.
      ░░░░░░░.-=======-.░░░░░░░
      ░░░░.='           '=.░░░░
      ░░░/   -o-           \\░░░
      ░░(                   )░░   "Straight, level and unsuspecting, under the arch of
      ░░░\\                 /░░░   the rainbow."
      ░░░░'=.           .='░░░░
      ░░░░░░░'-=======-'░░░░░░░

      == Pass 1 of 6, turn 2 of 4: morning sun in the east, rain drifting north ==
         A B C D E F G H I J K L M N O P Q   key maneuver      to  alt spd snap risk
       1   ░░░░░░░░░░░░░░░░                  o   half loop     L7   3   2     6    -
       2   ░░░░░░░░░░                        w   wingover      L6   2   1     6    -
       3   ░░░░░░░░░░
       4     ░░*░*░* * * * · · · · ·         The rival has 6 maneuvers to pick from.
       5       o o o o o o · · Y↑· ·
       6   ░░░░*░* * * * * · · · · ·
       7 ░░░░░░*░*░* * * · · · ·░·░·░
       8 ░░░░░░*░R←* * · · · · ·░·░·░
       9 ░░░░░░*░*░· · · · · · ·░·░·░    ☼
      10   ░░░░*░· · · · · · · · · ·
      11       · · · · · · · · · · ·
      12   ░░░░·░· · · · ·░·░·░· · ·
      13 ░░░░░░·░·░· · · ·░·░·░· · ·
      14 ░░░░░░·░·░· · · ·░·░·░· · ·
      15 ░░░░░░░░░░
      16   ░░░░░░    ░░░░░░
      17     ░░░░░░  ░░░░░░
      Y you   R rival   ☼ sun   ░ rain   o your ring   * your ring, with rain behind
      Ann L5   heading N   speed 3   altitude 2 ██···   score 1
      Bob E8   heading W   speed 2   altitude 3 ███··   score 0   in rain
      Ann, your maneuver? (or: look KEY, help, quit)

      == Pass 1 of 6, turn 2 of 4: morning sun in the east, rain drifting north ==
         A B C D E F G H I J K L M N O P Q   key maneuver      to  alt spd snap risk
       1   ░░░░░░░░░░░░░░░░                  hl  hard left     E10  3   2     -    2
       2   ░░░░░░░░░░                        hr  hard right    E6   3   2     -    2
       3   ░░░░░░░░░░                        c   climb         D8   4   1     -    2
       4     ░░·░·░· · · · · · · · ·         cl  climb left    D9   4   1     -    2
       5       · · · · · · · · R↑· ·         cr  climb right   D7   4   1     -    2
       6   ░░░░·░· · · · · · · · · ·         w   wingover      F8   3   1     -    2
       7 ░░░░░░·░·░· · · · · · ·░·░·░
       8 ░░░░░░*░Y←· · · · · · ·░·░·░        The rival has 2 maneuvers to pick from.
       9 ░░░░░░·░·░· · · · · · ·░·░·░    ☼
      10   ░░░░·░· · · · · · · · · ·
      11       · · · · · · · · · · ·
      12   ░░░░·░· · · · ·░·░·░· · ·
      13 ░░░░░░·░·░· · · ·░·░·░· · ·
      14 ░░░░░░·░·░· · · ·░·░·░· · ·
      15 ░░░░░░░░░░
      16   ░░░░░░    ░░░░░░
      17     ░░░░░░  ░░░░░░
      Y you   R rival   ☼ sun   ░ rain   o your ring   * your ring, with rain behind
      Bob E8   heading W   speed 2   altitude 3 ███··   score 0   in rain
      Ann L5   heading N   speed 3   altitude 2 ██···   score 1
      Bob, your maneuver? (or: look KEY, help, quit)

      Ann: wingover, to L6 at altitude 2.
      Bob: hard left, to E10 at altitude 3.
      CLICK! Ann photographs Bob against the rain at D10: a long shot, 1 point.
      ░░░░░░░.-=======-.░░░░░░░
      ░░░░.='           '=.░░░░
      ░░░/ -o-             \\░░░
      ░░(                   )░░   "On a knife edge to the left, brushing the colors at
      ░░░\\                 /░░░   the left of the ring."
      ░░░░'=.           .='░░░░
      ░░░░░░░'-=======-'░░░░░░░

      == Pass 1 of 6, turn 3 of 4: morning sun in the east, rain drifting north ==
         A B C D E F G H I J K L M N O P Q   key maneuver      to  alt spd snap risk
       1   ░░░░░░░░░░                        s   straight      L7   2   1     3    -
       2   ░░░░░░░░░░                        f   full throttle L8   2   2     6    -
       3     ░░░░░░                          l   left          M7   2   1     6    -
       4       o * * * * · · · · · ·         r   right         K7   2   1     1    -
       5   ░░░░*░* * o o * · · · · ·         hl  hard left     M6   2   1     2    -
       6 ░░░░░░*░*░* * * * · · Y↓·░·░        hr  hard right    K6   2   1     1    -
       7 ░░░░░░*░*░* * * * · · ·░·░·░        d   dive          L8   1   2     1    -
       8 ░░░░░░*░*░* * * · · · ·░·░·░        dl  dive left     N8   1   2     7    -
       9   ░░░░*░* * * · · · · · · ·     ☼   dr  dive right    J8   1   2     1    -
      10       * R↓· · · · · · · · ·         w   wingover      L5   2   1     1    -
      11   ░░░░*░· · · · ·░·░·░· · ·
      12 ░░░░░░·░·░· · · ·░·░·░· · ·         The rival has 10 maneuvers to pick from.
      13 ░░░░░░·░·░· · · ·░·░·░· · ·
      14 ░░░░░░·░·░· · · · · · · · ·
      15   ░░░░░░    ░░░░░░
      16     ░░░░░░  ░░░░░░
      17   ░░░░░░░░░░░░░░░░
      Y you   R rival   ☼ sun   ░ rain   o your ring   * your ring, with rain behind
      Ann L6   heading S   speed 1   altitude 2 ██···   score 2   in rain
      Bob E10  heading S   speed 2   altitude 3 ███··   score 0
      Ann, your maneuver? (or: look KEY, help, quit)

      == Pass 1 of 6, turn 3 of 4: morning sun in the east, rain drifting north ==
         A B C D E F G H I J K L M N O P Q   key maneuver      to  alt spd snap risk
       1   ░░░░░░░░░░                        s   straight      E12  3   2     -    3
       2   ░░░░░░░░░░                        f   full throttle E13  3   3     -    1
       3     ░░░░░░                          l   left          G12  3   2     -    -
       4       · · · · · · · · · · ·         hl  hard left     G10  3   2     -    4
       5   ░░░░·░· · · · · · · · · ·         c   climb         E11  4   1     -    3
       6 ░░░░░░·░·░· · · · · · R↓·░·░        cl  climb left    F11  4   1     -    -
       7 ░░░░░░·░·░· · · · · · ·░·░·░        cr  climb right   D11  4   1     -    5
       8 ░░░░░░·░·░· · · · · · ·░·░·░        d   dive          E13  2   3     -    3
       9   ░░░░·░· · · · · · · · · ·     ☼   dl  dive left     H13  2   3     -    -
      10       o Y↓· · · · · · · · ·         w   wingover      E9   3   1     -   10
      11   ░░░░·░· · · · ·░·░·░· · ·
      12 ░░░░░░·░·░· · · ·░·░·░· · ·         The rival has 10 maneuvers to pick from.
      13 ░░░░░░·░·░· · · ·░·░·░· · ·
      14 ░░░░░░·░·░· · · · · · · · ·
      15   ░░░░░░    ░░░░░░
      16     ░░░░░░  ░░░░░░
      17   ░░░░░░░░░░░░░░░░
      Y you   R rival   ☼ sun   ░ rain   o your ring   * your ring, with rain behind
      Bob E10  heading S   speed 2   altitude 3 ███··   score 0
      Ann L6   heading S   speed 1   altitude 2 ██···   score 2   in rain
      Bob, your maneuver? (or: look KEY, help, quit)

      Ann: dive left, to N8 at altitude 1.
      Bob: full throttle, to E13 at altitude 3.
      CLICK! Ann photographs Bob against the rain at D13: a long shot, 1 point.
      ░░░░░░░.-=======-.░░░░░░░
      ░░░░.-o-          '=.░░░░
      ░░░/                 \\░░░
      ░░(                   )░░   "Running for it at full throttle, grazing the violet
      ░░░\\                 /░░░   at the left."
      ░░░░'=.           .='░░░░
      ░░░░░░░'-=======-'░░░░░░░

      == Pass 1 of 6, turn 4 of 4: morning sun in the east, rain drifting north ==
         A B C D E F G H I J K L M N O P Q   key maneuver      to  alt spd snap risk
       1   ░░░░░░░░░░                        r   right         N10  1   2     2    -
       2     ░░░░░░                          hr  hard right    L10  1   2     1    -
       3                                     cr  climb right   N9   2   1     2    -
       4   ░░░░*░* * · · · · · · · ·         w   wingover      M7   1   1     -    -
       5 ░░░░░░*░*░* * · · · · ·░·░·░
       6 ░░░░░░*░*░* * * · · · ·░·░·░        The rival has 2 maneuvers to pick from.
       7 ░░░░░░*░*░* * * * · · ·░·░·░
       8   ░░░░*░* * * * * · · · · Y↘
       9       o o * * * * · · · · ·     ☼
      10   ░░░░*░* * * * ·░·░·░· · ·
      11 ░░░░░░*░*░* * · ·░·░·░· · ·
      12 ░░░░░░*░*░* · · ·░·░·░· · ·
      13 ░░░░░░*░R↓· · · · · · · · ·
      14   ░░░░*░· · ·░·░·░· · · · ·
      15     ░░░░░░  ░░░░░░
      16   ░░░░░░░░░░░░░░░░
      17   ░░░░░░░░░░
      Y you   R rival   ☼ sun   ░ rain   o your ring   * your ring, with rain behind
      Ann N8   heading SE  speed 2   altitude 1 █····   score 3
      Bob E13  heading S   speed 3   altitude 3 ███··   score 0   in rain
      Ann, your maneuver? (or: look KEY, help, quit)
      You can't fly "dive right" now: you're too low.
      Ann, your maneuver? (or: look KEY, help, quit)
      You can't fly "climb left" now: it would leave the box.
      Ann, your maneuver? (or: look KEY, help, quit)

      == Pass 1 of 6, turn 4 of 4: morning sun in the east, rain drifting north ==
         A B C D E F G H I J K L M N O P Q   key maneuver      to  alt spd snap risk
       1   ░░░░░░░░░░                        o   half loop     E11  4   2     -    2
       2     ░░░░░░                          w   wingover      E12  3   1     -    3
       3
       4   ░░░░·░· · · · · · · · · ·         The rival has 4 maneuvers to pick from.
       5 ░░░░░░·░·░· · · · · · ·░·░·░
       6 ░░░░░░·░·░· · · · · · ·░·░·░
       7 ░░░░░░·░·░· · · · · · ·░·░·░
       8   ░░░░·░· · · · · · · · · R↘
       9       · · · · · · · · · · ·     ☼
      10   ░░░░·░· · · · ·░·░·░· · ·
      11 ░░░░░░·░·░· · · ·░·░·░· · ·
      12 ░░░░░░·░·░· · · ·░·░·░· · ·
      13 ░░░░░░·░Y↓· · · · · · · · ·
      14   ░░░░·░· · ·░·░·░· · · · ·
      15     ░░░░░░  ░░░░░░
      16   ░░░░░░░░░░░░░░░░
      17   ░░░░░░░░░░
      Y you   R rival   ☼ sun   ░ rain   o your ring   * your ring, with rain behind
      Bob E13  heading S   speed 3   altitude 3 ███··   score 0   in rain
      Ann N8   heading SE  speed 2   altitude 1 █····   score 3
      Bob, your maneuver? (or: look KEY, help, quit)
      You can't fly "dive right" now: you're too fast.
      Bob, your maneuver? (or: look KEY, help, quit)
      You can't fly "dive right" now: you're too fast.
      Bob, your maneuver? (or: look KEY, help, quit)

      == The album ==
      Ann +1  morning  Straight, level and unsuspecting, under the arch of the
                       rainbow.
      Ann +1  morning  On a knife edge to the left, brushing the colors at the left of
                       the ring.
      Ann +1  morning  Running for it at full throttle, grazing the violet at the
                       left.

      You land early.
      """,
  },

  // Both planes end a turn in the same place.
  Transcript {
    arguments: "--seed 2 --pilots Ann,Bob",
    input: "f\nr\nquit\n",
    shown: """
      A new sky. Ann has the sun.

      == Pass 1 of 6, turn 1 of 4: morning sun in the east, rain drifting north ==
         A B C D E F G H I J K L M N O P Q   key maneuver      to  alt spd snap risk
       1 ░░░░░░░░░░          ░░░░░░          s   straight      J7   3   2     9    -
       2 ░░░░░░░░░░                          f   full throttle I6   3   3     6    -
       3 ░░░░░░░░░░                          l   left          J9   3   2     5    -
       4   ░░░░*░* · · · · · · · · ·         r   right         L7   3   2    11    -
       5       * * * · · · · ·░·░·░·         hl  hard left     J11  3   2     2    -
       6   ░░░░*░* * * * · · ·░·░·░·         hr  hard right    N7   3   2    11    -
       7 ░░░░░░*░*░* * * * · ·░·░·░·         c   climb         K8   4   1    11    -
       8 ░░░░░░*░*░* R↑* * * · · · ·         cl  climb left    K9   4   1     9    -
       9 ░░░░░░*░*░* * * * * * Y↖· ·     ☼   cr  climb right   L8   4   1    12    -
      10   ░░░░*░* * * * *░*░·░· · ·         d   dive          I6   2   3     3    -
      11     ░░*░*░* * * *░·░·░· · ·         dl  dive left     I9   2   3     1    -
      12   ░░░░*░*░*░* * ·░·░·░· · ·         dr  dive right    L6   2   3    10    -
      13   ░░░░*░*░*░· · · · · · · ·         w   wingover      M10  3   1    10    -
      14   ░░░░*░*░·░· · · · · · · ·
      15     ░░░░░░                          The rival has 13 maneuvers to pick from.
      16                     ░░░░░░
      17   ░░░░░░            ░░░░░░
      Y you   R rival   ☼ sun   ░ rain   o your ring   * your ring, with rain behind
      Ann L9   heading NW  speed 2   altitude 3 ███··   score 0
      Bob G8   heading N   speed 2   altitude 3 ███··   score 0
      Ann, your maneuver? (or: look KEY, help, quit)

      == Pass 1 of 6, turn 1 of 4: morning sun in the east, rain drifting north ==
         A B C D E F G H I J K L M N O P Q   key maneuver      to  alt spd snap risk
       1 ░░░░░░░░░░          ░░░░░░          s   straight      G6   3   2     -    8
       2 ░░░░░░░░░░                          f   full throttle G5   3   3     -    7
       3 ░░░░░░░░░░                          l   left          E6   3   2     -   11
       4   ░░░░·░· · · · · · · · · ·         r   right         I6   3   2     -    3
       5       · · · · · · · ·░·░·░·         hl  hard left     E8   3   2     -   13
       6   ░░░░*░· · · · · · ·░·░·░·         hr  hard right    I8   3   2     -    6
       7 ░░░░░░*░*░· · · · · ·░·░·░·         c   climb         G7   4   1     -    8
       8 ░░░░░░*░*░* Y↑· · · · · · ·         cl  climb left    F7   4   1     -   10
       9 ░░░░░░*░*░· · · · · · R↖· ·     ☼   cr  climb right   H7   4   1     -    6
      10   ░░░░*░· · · · ·░·░·░· · ·         d   dive          G5   2   3     -    9
      11     ░░·░·░· · · ·░·░·░· · ·         dl  dive left     D5   2   3     -    7
      12   ░░░░·░·░·░· · ·░·░·░· · ·         dr  dive right    J5   2   3     -    2
      13   ░░░░·░·░·░· · · · · · · ·         w   wingover      G9   3   1     -   10
      14   ░░░░·░·░·░· · · · · · · ·
      15     ░░░░░░                          The rival has 13 maneuvers to pick from.
      16                     ░░░░░░
      17   ░░░░░░            ░░░░░░
      Y you   R rival   ☼ sun   ░ rain   o your ring   * your ring, with rain behind
      Bob G8   heading N   speed 2   altitude 3 ███··   score 0
      Ann L9   heading NW  speed 2   altitude 3 ███··   score 0
      Bob, your maneuver? (or: look KEY, help, quit)

      Ann: full throttle, to I6 at altitude 3.
      Bob: right, to I6 at altitude 3.
      No photograph. Neither of you was in the other's ring.

      == Pass 1 of 6, turn 2 of 4: morning sun in the east, rain drifting north ==
         A B C D E F G H I J K L M N O P Q   key maneuver      to  alt spd snap risk
       1 ░░░░░░░░░░                          l   left          F6   3   3     -    9
       2 ░░░░░░░░░░                          c   climb         G4   4   2     -    4
       3   ░░░░░░                            cl  climb left    G6   4   2     -    7
       4       * * * · · · · ·░·░·░·         cr  climb right   I4   4   2     -    -
       5   ░░░░*░* o * · · · ·░·░·░·         o   half loop     K8   4   2     1    -
       6 ░░░░░░*░*░* * * YR· ·░·░·░·         w   wingover      J7   3   1     1    -
       7 ░░░░░░*░*░* * · · · · · · ·
       8 ░░░░░░*░*░* · · · · · · · ·         The rival has 10 maneuvers to pick from.
       9   ░░░░*░* · · · ·░·░·░· · ·     ☼
      10     ░░·░·░· · · ·░·░·░· · ·
      11   ░░░░·░·░·░· · ·░·░·░· · ·
      12   ░░░░·░·░·░· · · · · · · ·
      13   ░░░░·░·░·░· · · · · · · ·
      14     ░░·░·░· · · · · · · · ·
      15                     ░░░░░░
      16   ░░░░░░            ░░░░░░
      17 ░░░░░░░░░░          ░░░░░░
      Y you   R rival   ☼ sun   ░ rain   o your ring   * your ring, with rain behind
      Ann I6   heading NW  speed 3   altitude 3 ███··   score 0
      Bob I6   heading NE  speed 2   altitude 3 ███··   score 0
      Ann, your maneuver? (or: look KEY, help, quit)

      The album is empty.

      You land early.
      """,
  },

  // A repeated --pilots, the largest seed, and a last line with no end.
  Transcript {
    arguments: "--pilots Ann,Bob --seed=18446744073709551615 --pilots=jo,MAXIMILIAN",
    input: "w",
    shown: """
      A new sky. jo has the sun.

      == Pass 1 of 6, turn 1 of 4: morning sun in the east, rain drifting south ==
         A B C D E F G H I J K L M N O P Q   key maneuver      to  alt spd snap risk
       1 ░░░░░░░░░░                          s   straight      J10  3   2     9    -
       2   ░░░░░░        ░░░░░░              f   full throttle I10  3   3     5    -
       3   ░░░░░░        ░░░░░░              l   left          J12  3   2     7    -
       4 ░░░░░░*░·░· · · ·░·░·░· · ·         r   right         J8   3   2     4    -
       5 ░░░░░░*░*░· · · · · · · · ·         hl  hard left     L12  3   2    10    -
       6 ░░░░░░*░*░* · · · · · · · ·         hr  hard right    L8   3   2     9    -
       7   ░░░░*░* * * * · · · · · ·         c   climb         K10  4   1    12    -
       8       * * * * * * · · · · ·         cl  climb left    K11  4   1    11    -
       9   ░░░░*░* * R↓*░*░*░· · · ·     ☼   cr  climb right   K9   4   1    11    -
      10 ░░░░░░*░*░* * *░*░*░* Y←· ·         d   dive          I10  2   3     3    -
      11 ░░░░░░*░*░* * *░*░*░· · · ·         dl  dive left     I13  2   3     3    -
      12 ░░░░░░*░*░* * * * · · · · ·         dr  dive right    I7   2   3     1    -
      13   ░░░░*░* * * * · · · · · ·         w   wingover      M10  3   1    13    -
      14       * * * · · ·░·░·░· · ·
      15   ░░░░░░        ░░░░░░              The rival has 13 maneuvers to pick from.
      16 ░░░░░░░░░░      ░░░░░░
      17 ░░░░░░░░░░
      Y you   R rival   ☼ sun   ░ rain   o your ring   * your ring, with rain behind
      jo         L10  heading W   speed 2   altitude 3 ███··   score 0
      MAXIMILIAN G9   heading S   speed 2   altitude 3 ███··   score 0
      jo, your maneuver? (or: look KEY, help, quit)

      == Pass 1 of 6, turn 1 of 4: morning sun in the east, rain drifting south ==
         A B C D E F G H I J K L M N O P Q   key maneuver      to  alt spd snap risk
       1 ░░░░░░░░░░                          s   straight      G11  3   2     -    9
       2   ░░░░░░        ░░░░░░              f   full throttle G12  3   3     -    7
       3   ░░░░░░        ░░░░░░              l   left          I11  3   2     -    4
       4 ░░░░░░·░·░· · · ·░·░·░· · ·         r   right         E11  3   2     -   12
       5 ░░░░░░·░·░· · · · · · · · ·         hl  hard left     I9   3   2     -    4
       6 ░░░░░░·░·░· · · · · · · · ·         hr  hard right    E9   3   2     -   12
       7   ░░░░*░· · · · · · · · · ·         c   climb         G10  4   1     -    7
       8       * * · · · · · · · · ·         cl  climb left    H10  4   1     -    6
       9   ░░░░*░* * Y↓·░·░·░· · · ·     ☼   cr  climb right   F10  4   1     -   10
      10 ░░░░░░*░*░· · ·░·░·░· R←· ·         d   dive          G12  2   3     -    9
      11 ░░░░░░*░·░· · ·░·░·░· · · ·         dl  dive left     J12  2   3     -    1
      12 ░░░░░░·░·░· · · · · · · · ·         dr  dive right    D12  2   3     -   12
      13   ░░░░·░· · · · · · · · · ·         w   wingover      G8   3   1     -    5
      14       · · · · · ·░·░·░· · ·
      15   ░░░░░░        ░░░░░░              The rival has 13 maneuvers to pick from.
      16 ░░░░░░░░░░      ░░░░░░
      17 ░░░░░░░░░░
      Y you   R rival   ☼ sun   ░ rain   o your ring   * your ring, with rain behind
      MAXIMILIAN G9   heading S   speed 2   altitude 3 ███··   score 0
      jo         L10  heading W   speed 2   altitude 3 ███··   score 0
      MAXIMILIAN, your maneuver? (or: look KEY, help, quit)

      The album is empty.

      You land early.
      """,
  },

  // A whole duel that I win against the ace, under all three suns.
  Transcript {
    arguments: "--seed 3 --rival ace",
    input: "c\nw\nd\ndr\nhl\nhl\nhl\nd\nw\ndr\ncl\nw\n"
      + "hr\ndr\ncr\nr\nw\nr\nhl\nd\nhl\nw\nd\ndr\n",
    shown: """
      A new sky. You have the sun at your back, so go and get the picture.

      == Pass 1 of 6, turn 1 of 4: morning sun in the east, rain drifting north ==
         A B C D E F G H I J K L M N O P Q   key maneuver      to  alt spd snap risk
       1   ░░░░░░                            s   straight      J6   3   2     8    -
       2 ░░░░░░░░░░  ░░░░░░                  f   full throttle I5   3   3     7    -
       3 ░░░░░░░░░░  ░░░░░░                  l   left          J8   3   2    11    -
       4 ░░░░░░*░*░* ·░·░·░· · · · ·         r   right         L6   3   2    10    -
       5   ░░░░*░* * * * · · · · · ·         hl  hard left     J10  3   2     6    -
       6       * * * * * * · · · · ·         hr  hard right    N6   3   2    10    -
       7     ░░*░*░* * * * * · · · ·         c   climb         K7   4   1    13    -
       8   ░░░░*░*░*░R↖* * *░*░Y↖· ·         cl  climb left    K8   4   1    12    -
       9   ░░░░*░*░*░* * * *░·░·░· ·     ☼   cr  climb right   L7   4   1    12    -
      10   ░░░░*░*░*░* * * ·░·░·░· ·         d   dive          I5   2   3     5    -
      11     ░░*░*░* * * · · · · · ·         dl  dive left     I8   2   3     6    -
      12       * * * · · · · ·░·░·░·         dr  dive right    L5   2   3     8    -
      13   ░░░░*░* · · · · · ·░·░·░·         w   wingover      M9   3   1    13    -
      14 ░░░░░░*░·░· · · · · ·░·░·░·
      15 ░░░░░░░░░░                          The rival has 13 maneuvers to pick from.
      16 ░░░░░░░░░░
      17   ░░░░░░
      Y you   R rival   ☼ sun   ░ rain   o your ring   * your ring, with rain behind
      You   L8   heading NW  speed 2   altitude 3 ███··   score 0   in rain
      Rival G8   heading NW  speed 2   altitude 3 ███··   score 0
      Your maneuver? (or: look KEY, help, quit)

      You: climb, to K7 at altitude 4.
      Rival: hard left, to E10 at altitude 3.
      CLICK! You photograph the rival against the rain at D10: a long shot, 1 point.
      ░░░░░░░.-=======-.░░░░░░░
      ░░░░.='           '=.░░░░
      ░░░/                 \\░░░
      ░░(    -o-            )░░   "On a knife edge to the left, left of center in a
      ░░░\\                 /░░░   curtain of bright rain."
      ░░░░'=.           .='░░░░
      ░░░░░░░'-=======-'░░░░░░░

      == Pass 1 of 6, turn 2 of 4: morning sun in the east, rain drifting north ==
         A B C D E F G H I J K L M N O P Q   key maneuver      to  alt spd snap risk
       1 ░░░░░░░░░░  ░░░░░░                  s   straight      J6   4   1     2    -
       2 ░░░░░░░░░░  ░░░░░░                  f   full throttle I5   4   2     -    -
       3 ░░░░░░░░░░  ░░░░░░                  l   left          J7   4   1     3    -
       4   ░░░░*░* * * · · · · · · ·         r   right         K6   4   1     3    -
       5       * * * * * · · · · · ·         hl  hard left     J8   4   1     5    -
       6     ░░*░*░* * * * · · · · ·         hr  hard right    L6   4   1     5    -
       7   ░░░░*░*░*░* * * o░Y↖·░· ·         d   dive          I5   3   2     -    -
       8   ░░░░*░*░*░* * * ·░·░·░· ·         dl  dive left     I7   3   2     2    -
       9   ░░░░*░*░*░* * · ·░·░·░· ·     ☼   dr  dive right    K5   3   2     -    -
      10     ░░*░R↙* * · · · · · · ·         w   wingover      L8   4   1     7    -
      11       * * * · · · · ·░·░·░·
      12   ░░░░*░* · · · · · ·░·░·░·         The rival has 7 maneuvers to pick from.
      13 ░░░░░░*░·░· · · · · ·░·░·░·
      14 ░░░░░░·░·░· · · · · · · · ·
      15 ░░░░░░░░░░
      16   ░░░░░░
      17   ░░░░░░
      Y you   R rival   ☼ sun   ░ rain   o your ring   * your ring, with rain behind
      You   K7   heading NW  speed 1   altitude 4 ████·   score 1   in rain
      Rival E10  heading SW  speed 2   altitude 3 ███··   score 0   in rain
      Your maneuver? (or: look KEY, help, quit)

      You: wingover, to L8 at altitude 4.
      Rival: hard left, to G12 at altitude 3.
      CLICK! You photograph the rival against the rain at E13: a long shot, 1 point.
      ░░░░░░░.-=======-.░░░░░░░
      ░░░░.='           '=.░░░░
      ░░░/                 \\░░░
      ░░( -o-               )░░   "On a knife edge to the left, brushing the colors at
      ░░░\\                 /░░░   the left of the ring."
      ░░░░'=.           .='░░░░
      ░░░░░░░'-=======-'░░░░░░░

      == Pass 1 of 6, turn 3 of 4: morning sun in the east, rain drifting north ==
         A B C D E F G H I J K L M N O P Q   key maneuver      to  alt spd snap risk
       1 ░░░░░░░░░░  ░░░░░░                  s   straight      M9   4   1     7    -
       2 ░░░░░░░░░░  ░░░░░░                  f   full throttle N10  4   2     8    -
       3   ░░░░░░                            l   left          M8   4   1     3    -
       4       * * * * · · · · · · ·         r   right         L9   4   1     4    -
       5     ░░*░*░* * * · · · · · ·         hl  hard left     M7   4   1     2    -
       6   ░░░░*░*░*░* * * ·░·░·░· ·         hr  hard right    K9   4   1     3    -
       7   ░░░░*░*░*░* * * *░·░·░· ·         d   dive          N10  3   2     8    -
       8   ░░░░*░*░*░* * * *░*░Y↘· ·         dl  dive left     N8   3   2     3    -
       9     ░░*░*░* * * * * · · · ·     ☼   dr  dive right    L10  3   2     5    -
      10       * * * * * * · ·░·░·░·         w   wingover      K7   4   1     1    -
      11   ░░░░*░* * * * · · ·░·░·░·
      12 ░░░░░░*░*░* R↘· · · ·░·░·░·         The rival has 10 maneuvers to pick from.
      13 ░░░░░░*░*░* · · · · · · · ·
      14 ░░░░░░*░*░· · · · · · · · ·
      15   ░░░░░░
      16   ░░░░░░
      17 ░░░░░░░░░░  ░░░░░░
      Y you   R rival   ☼ sun   ░ rain   o your ring   * your ring, with rain behind
      You   L8   heading SE  speed 1   altitude 4 ████·   score 2   in rain
      Rival G12  heading SE  speed 2   altitude 3 ███··   score 0
      Your maneuver? (or: look KEY, help, quit)

      You: dive, to N10 at altitude 3.
      Rival: straight, to I14 at altitude 3.
      No photograph. Neither of you was in the other's ring.

      == Pass 1 of 6, turn 4 of 4: morning sun in the east, rain drifting north ==
         A B C D E F G H I J K L M N O P Q   key maneuver      to  alt spd snap risk
       1 ░░░░░░░░░░  ░░░░░░                  r   right         N12  3   2     4    -
       2   ░░░░░░                            hr  hard right    L12  3   2     2    -
       3                                     cr  climb right   N11  4   1     3    -
       4     ░░*░*░* · · · · · · · ·         dr  dive right    N13  2   3     4    -
       5   ░░░░*░*░*░* · · ·░·░·░· ·         w   wingover      M9   3   1     -    -
       6   ░░░░*░*░*░* * · ·░·░·░· ·
       7   ░░░░*░*░*░* * * *░·░·░· ·         The rival has 5 maneuvers to pick from.
       8     ░░*░*░* * * * * * · · ·
       9       o o o * * * * *░*░·░·     ☼
      10   ░░░░*░* * * * * * *░*░*░Y↘
      11 ░░░░░░*░*░* * * * * *░*░·░·
      12 ░░░░░░*░*░* * * * * * · · ·
      13 ░░░░░░*░*░* * * * * · · · ·
      14   ░░░░*░* * * * R↘· · · · ·
      15   ░░░░░░
      16 ░░░░░░░░░░  ░░░░░░
      17 ░░░░░░░░░░  ░░░░░░
      Y you   R rival   ☼ sun   ░ rain   o your ring   * your ring, with rain behind
      You   N10  heading SE  speed 2   altitude 3 ███··   score 2
      Rival I14  heading SE  speed 2   altitude 3 ███··   score 0
      Your maneuver? (or: look KEY, help, quit)

      You: dive right, to N13 at altitude 2.
      Rival: dive left, to L14 at altitude 2.
      CLICK! You photograph the rival against the rain at I16: a close-up, 3 points.
      ░░░░░░░.-=======-.░░░░░░░
      ░░░░.='           '=.░░░░
      ░░░/──╤O╤──          \\░░░
      ░░(                   )░░   "Peeling away to the left, with the rainbow curling
      ░░░\\                 /░░░   around the left of the frame."
      ░░░░'=.           .='░░░░
      ░░░░░░░'-=======-'░░░░░░░

      The same sky again, with places traded. The rival has the sun, so hide.

      == Pass 2 of 6, turn 1 of 4: morning sun in the east, rain drifting north ==
         A B C D E F G H I J K L M N O P Q   key maneuver      to  alt spd snap risk
       1   ░░░░░░                            s   straight      E6   3   2     -    7
       2 ░░░░░░░░░░  ░░░░░░                  f   full throttle D5   3   3     -   12
       3 ░░░░░░░░░░  ░░░░░░                  l   left          E8   3   2     -   12
       4 ░░░░░░·░·░· ·░·░·░· · · · ·         r   right         G6   3   2     -    7
       5   ░░░░·░· · · · · · · · · ·         hl  hard left     E10  3   2     -    9
       6       * · · · · · · · · · ·         hr  hard right    I6   3   2     -    4
       7     ░░*░*░· · · · · · · · ·         c   climb         F7   4   1     -    9
       8   ░░░░*░*░*░Y↖· · ·░·░R↖· ·         cl  climb left    F8   4   1     -    9
       9   ░░░░*░*░·░· · · ·░·░·░· ·     ☼   cr  climb right   G7   4   1     -    8
      10   ░░░░*░·░·░· · · ·░·░·░· ·         d   dive          D5   2   3     -   13
      11     ░░·░·░· · · · · · · · ·         dl  dive left     D8   2   3     -   13
      12       · · · · · · · ·░·░·░·         dr  dive right    G5   2   3     -   10
      13   ░░░░·░· · · · · · ·░·░·░·         w   wingover      H9   3   1     -    8
      14 ░░░░░░·░·░· · · · · ·░·░·░·
      15 ░░░░░░░░░░                          The rival has 13 maneuvers to pick from.
      16 ░░░░░░░░░░
      17   ░░░░░░
      Y you   R rival   ☼ sun   ░ rain   o your ring   * your ring, with rain behind
      You   G8   heading NW  speed 2   altitude 3 ███··   score 5
      Rival L8   heading NW  speed 2   altitude 3 ███··   score 0   in rain
      Your maneuver? (or: look KEY, help, quit)

      You: hard left, to E10 at altitude 3.
      Rival: climb, to K7 at altitude 4.
      CLICK! The rival photographs you against the rain at D10: a long shot, 1 point.
      ░░░░░░░.-=======-.░░░░░░░
      ░░░░.='           '=.░░░░
      ░░░/                 \\░░░
      ░░(    -o-            )░░   "On a knife edge to the left, left of center in a
      ░░░\\                 /░░░   curtain of bright rain."
      ░░░░'=.           .='░░░░
      ░░░░░░░'-=======-'░░░░░░░

      == Pass 2 of 6, turn 2 of 4: morning sun in the east, rain drifting north ==
         A B C D E F G H I J K L M N O P Q   key maneuver      to  alt spd snap risk
       1 ░░░░░░░░░░  ░░░░░░                  l   left          E12  3   2     -    3
       2 ░░░░░░░░░░  ░░░░░░                  hl  hard left     G12  3   2     -    1
       3 ░░░░░░░░░░  ░░░░░░                  c   climb         D11  4   1     -    5
       4   ░░░░·░· · · · · · · · · ·         cl  climb left    E11  4   1     -    3
       5       · · · · · · · · · · ·         cr  climb right   D10  4   1     -    7
       6     ░░·░·░· · · · · · · · ·         dl  dive left     E13  2   3     -    1
       7   ░░░░·░·░·░· · · ·░R↖·░· ·         w   wingover      F9   3   1     -    7
       8   ░░░░·░·░·░· · · ·░·░·░· ·
       9   ░░░░·░·░·░· · · ·░·░·░· ·     ☼   The rival has 10 maneuvers to pick from.
      10     ░░·░Y↙· · · · · · · · ·
      11       · · · · · · · ·░·░·░·
      12   ░░░░·░· · · · · · ·░·░·░·
      13 ░░░░░░·░·░· · · · · ·░·░·░·
      14 ░░░░░░·░·░· · · · · · · · ·
      15 ░░░░░░░░░░
      16   ░░░░░░
      17   ░░░░░░
      Y you   R rival   ☼ sun   ░ rain   o your ring   * your ring, with rain behind
      You   E10  heading SW  speed 2   altitude 3 ███··   score 5   in rain
      Rival K7   heading NW  speed 1   altitude 4 ████·   score 1   in rain
      Your maneuver? (or: look KEY, help, quit)

      You: hard left, to G12 at altitude 3.
      Rival: wingover, to L8 at altitude 4.
      CLICK! The rival photographs you against the rain at E13: a long shot, 1 point.
      ░░░░░░░.-=======-.░░░░░░░
      ░░░░.='           '=.░░░░
      ░░░/                 \\░░░
      ░░( -o-               )░░   "On a knife edge to the left, brushing the colors at
      ░░░\\                 /░░░   the left of the ring."
      ░░░░'=.           .='░░░░
      ░░░░░░░'-=======-'░░░░░░░

      == Pass 2 of 6, turn 3 of 4: morning sun in the east, rain drifting north ==
         A B C D E F G H I J K L M N O P Q   key maneuver      to  alt spd snap risk
       1 ░░░░░░░░░░  ░░░░░░                  s   straight      I14  3   2     -    1
       2 ░░░░░░░░░░  ░░░░░░                  l   left          I12  3   2     -    4
       3   ░░░░░░                            r   right         G14  3   2     -    3
       4       · · · · · · · · · · ·         hl  hard left     I10  3   2     -    6
       5     ░░·░·░· · · · · · · · ·         hr  hard right    E14  3   2     -    8
       6   ░░░░·░·░·░· · · ·░·░·░· ·         c   climb         H13  4   1     -    2
       7   ░░░░·░·░·░· · · ·░·░·░· ·         cl  climb left    H12  4   1     -    5
       8   ░░░░·░·░·░· · · ·░·░R↘· ·         cr  climb right   G13  4   1     -    4
       9     ░░·░·░· · · · · · · · ·     ☼   dl  dive left     J12  2   3     -    1
      10       · · · · · · · ·░·░·░·         w   wingover      F11  3   1     -   10
      11   ░░░░*░· · · · · · ·░·░·░·
      12 ░░░░░░*░·░· Y↘· · · ·░·░·░·         The rival has 10 maneuvers to pick from.
      13 ░░░░░░*░·░· · · · · · · · ·
      14 ░░░░░░·░·░· · · · · · · · ·
      15   ░░░░░░
      16   ░░░░░░
      17 ░░░░░░░░░░  ░░░░░░
      Y you   R rival   ☼ sun   ░ rain   o your ring   * your ring, with rain behind
      You   G12  heading SE  speed 2   altitude 3 ███··   score 5
      Rival L8   heading SE  speed 1   altitude 4 ████·   score 2   in rain
      Your maneuver? (or: look KEY, help, quit)

      You: hard left, to I10 at altitude 3.
      Rival: dive, to N10 at altitude 3.
      No photograph. You were in the rival's ring, but with no rain behind.

      == Pass 2 of 6, turn 4 of 4: morning sun in the east, rain drifting north ==
         A B C D E F G H I J K L M N O P Q   key maneuver      to  alt spd snap risk
       1 ░░░░░░░░░░  ░░░░░░                  s   straight      K8   3   2     -    1
       2   ░░░░░░                            f   full throttle L7   3   3     -    -
       3                                     l   left          I8   3   2     -    2
       4     ░░·░·░· · · · · · · · ·         r   right         K10  3   2     -    3
       5   ░░░░·░·░·░· · · ·░·░·░· ·         hl  hard left     G8   3   2     -    3
       6   ░░░░·░·░·░· · · ·░·░·░· ·         hr  hard right    K12  3   2     -    4
       7   ░░░░*░*░·░· · · ·░·░·░· ·         c   climb         J9   4   1     -    1
       8     ░░*░*░* · · · · · · · ·         cl  climb left    I9   4   1     -    2
       9       o * * * · · · ·░·░·░·     ☼   cr  climb right   J10  4   1     -    3
      10   ░░░░*░* * * * Y↗· ·░·░·░R↘        d   dive          L7   2   3     -    -
      11 ░░░░░░*░*░* * · · · ·░·░·░·         dl  dive left     I7   2   3     -    2
      12 ░░░░░░*░*░* · · · · · · · ·         dr  dive right    L10  2   3     -    1
      13 ░░░░░░*░*░· · · · · · · · ·         w   wingover      H11  3   1     -    5
      14   ░░░░·░· · · · · · · · · ·
      15   ░░░░░░                            The rival has 5 maneuvers to pick from.
      16 ░░░░░░░░░░  ░░░░░░
      17 ░░░░░░░░░░  ░░░░░░
      Y you   R rival   ☼ sun   ░ rain   o your ring   * your ring, with rain behind
      You   I10  heading NE  speed 2   altitude 3 ███··   score 5
      Rival N10  heading SE  speed 2   altitude 3 ███··   score 2
      Your maneuver? (or: look KEY, help, quit)

      You: dive, to L7 at altitude 2.
      Rival: wingover, to M9 at altitude 3.
      No photograph. Neither of you was in the other's ring.

      A new sky. You have the sun at your back, so go and get the picture.

      == Pass 3 of 6, turn 1 of 4: midday sun in the south, rain drifting east ==
         A B C D E F G H I J K L M N O P Q   key maneuver      to  alt spd snap risk
       1       ░░░░░░                ░░░░░░  s   straight      K12  3   2    11    -
       2 ░░  ░░░░░░░░░░  ░░░░░░    ░░░░░░░░  f   full throttle L12  3   3     7    -
       3 ░░  ░░░░░░░░░░░░░░░░░░░░  ░░░░░░░░  l   left          K10  3   2     7    -
       4 ░░  ░░*░*░*░*░*░*░*░*░*░* *░░░░░░░  r   right         K14  3   2    13    -
       5       *░*░*░* *░*░*░*░*░* * ░░░░░░  hl  hard left     I10  3   2    12    -
       6       · * * * * *░*░*░* * ·         hr  hard right    I14  3   2    13    -
       7       · · * * R↑* * * * · ·         c   climb         J12  4   1    13    -
       8       · · * * * * * * * · ·         cl  climb left    J11  4   1    12    -
       9 ░░░░  · · · * * * * * · · ·     ░░  cr  climb right   J13  4   1    13    -
      10 ░░░░  · · · · * * * · · · ·     ░░  d   dive          L12  2   3     6    -
      11 ░░░░  · · · · · * · · · · ·     ░░  dl  dive left     L9   2   3     2    -
      12       · · · ·░·░Y→· · ·░·░·░        w   wingover      H12  3   1    13    -
      13       · · · ·░·░·░· · ·░·░·░
      14       · · · ·░·░·░· · ·░·░·░        The rival has 13 maneuvers to pick from.
      15
      16
      17                 ☼
      Y you   R rival   ☼ sun   ░ rain   o your ring   * your ring, with rain behind
      You   I12  heading E   speed 2   altitude 3 ███··   score 5   in rain
      Rival H7   heading N   speed 2   altitude 3 ███··   score 2
      Your maneuver? (or: look KEY, help, quit)

      You: wingover, to H12 at altitude 3.
      Rival: left, to F5 at altitude 3.
      CLICK! You photograph the rival against the rain at F4: a long shot, 1 point.
      ░░░░░░░.-=======-.░░░░░░░
      ░░░░.='           '=.░░░░
      ░░░/    -o-          \\░░░
      ░░(                   )░░   "Leaning into a lazy left, high in the ring, with
      ░░░\\                 /░░░   every raindrop lit."
      ░░░░'=.           .='░░░░
      ░░░░░░░'-=======-'░░░░░░░

      == Pass 3 of 6, turn 2 of 4: midday sun in the south, rain drifting east ==
         A B C D E F G H I J K L M N O P Q   key maneuver      to  alt spd snap risk
       1 ░░      ░░░░░░                ░░░░  s   straight      G12  3   1     6    -
       2 ░░░░  ░░░░░░░░░░  ░░░░░░    ░░░░░░  f   full throttle F12  3   2     6    -
       3 ░░░░  ░░░░░░░░░░░░░░░░░░░░  ░░░░░░  l   left          G13  3   1     6    -
       4 ░░░░  *░*░*░*░*░*░*░*░*░*░* ░░░░░░  r   right         G11  3   1     6    -
       5 ░░    * *░R↖*░* *░*░*░*░*░·   ░░░░  hl  hard left     H13  3   1     6    -
       6       * * * * * * *░*░*░· ·         hr  hard right    H11  3   1     5    -
       7       · * * * * * * * · · ·         d   dive          F12  2   2     6    -
       8       · * * * * * * * · · ·         dl  dive left     F14  2   2     6    -
       9 ░░░░░░· · * * * * * · · · ·         dr  dive right    F10  2   2     5    -
      10 ░░░░░░· · · * * * · · · · ·         w   wingover      I12  3   1     5    -
      11 ░░░░░░· · · · * · · · · · ·
      12       · · · · Y←·░·░· · ·░·░░░      The rival has 6 maneuvers to pick from.
      13       · · · · ·░·░·░· · ·░·░░░
      14       · · · · ·░·░·░· · ·░·░░░
      15
      16
      17                 ☼
      Y you   R rival   ☼ sun   ░ rain   o your ring   * your ring, with rain behind
      You   H12  heading W   speed 1   altitude 3 ███··   score 6   in rain
      Rival F5   heading NW  speed 2   altitude 3 ███··   score 2   in rain
      Your maneuver? (or: look KEY, help, quit)

      You: dive right, to F10 at altitude 2.
      Rival: climb left, to E5 at altitude 4.
      CLICK! You photograph the rival against the rain at E4: a portrait, 2 points.
      ░░░░░░░.-=======-.░░░░░░░
      ░░░░.=' ──o──     '=.░░░░
      ░░░/                 \\░░░
      ░░(                   )░░   "Spiraling up to the left, grazing the violet at the
      ░░░\\                 /░░░   top."
      ░░░░'=.           .='░░░░
      ░░░░░░░'-=======-'░░░░░░░

      == Pass 3 of 6, turn 3 of 4: midday sun in the south, rain drifting east ==
         A B C D E F G H I J K L M N O P Q   key maneuver      to  alt spd snap risk
       1 ░░░░      ░░░░░░                ░░  s   straight      D8   2   2     -    -
       2 ░░░░░░  ░░░░░░░░░░  ░░░░░░    ░░░░  l   left          D10  2   2     1    -
       3 ░░░░░░  ░░░░░░░░░░░░░░░░░░░░  ░░░░  r   right         F8   2   2     -    -
       4 ░░░░░░* *░*░*░*░·░·░·░·░·░·░  ░░░░  hl  hard left     D12  2   2     3    -
       5 ░░░░  · R←*░*░·░· ·░·░·░·░·░    ░░  hr  hard right    H8   2   2     -    -
       6       · · · · · · · ·░·░·░·         c   climb         E9   3   1     5    -
       7       · · · · · · · · · · ·         cl  climb left    E10  3   1     5    -
       8       · · · · · · · · · · ·         cr  climb right   F9   3   1     4    -
       9   ░░░░·░· · · · · · · · · ·         dr  dive right    F7   1   3     -    -
      10   ░░░░·░· Y↖· · · · · · · ·         w   wingover      G11  2   1     3    -
      11   ░░░░·░· · · · · · · · · ·
      12       · · · · · ·░·░·░· · ·░░░░░    The rival has 6 maneuvers to pick from.
      13       · · · · · ·░·░·░· · ·░░░░░
      14       · · · · · ·░·░·░· · ·░░░░░
      15
      16
      17                 ☼
      Y you   R rival   ☼ sun   ░ rain   o your ring   * your ring, with rain behind
      You   F10  heading NW  speed 2   altitude 2 ██···   score 8
      Rival E5   heading W   speed 1   altitude 4 ████·   score 2
      Your maneuver? (or: look KEY, help, quit)

      You: climb left, to E10 at altitude 3.
      Rival: hard left, to E6 at altitude 4.
      CLICK! You photograph the rival against the rain at E4: a portrait, 2 points.
      ░░░░░░░.-=======-.░░░░░░░
      ░░░░.='   ──o──   '=.░░░░
      ░░░/                 \\░░░
      ░░(                   )░░   "On a knife edge to the left, crowned in seven
      ░░░\\                 /░░░   colors."
      ░░░░'=.           .='░░░░
      ░░░░░░░'-=======-'░░░░░░░

      == Pass 3 of 6, turn 4 of 4: midday sun in the south, rain drifting east ==
         A B C D E F G H I J K L M N O P Q   key maneuver      to  alt spd snap risk
       1 ░░░░░░      ░░░░░░                  s   straight      D10  3   1     6    -
       2 ░░░░░░░░  ░░░░░░░░░░  ░░░░░░    ░░  l   left          D11  3   1     8    -
       3 ░░░░░░░░  ░░░░░░░░░░░░░░░░░░░░  ░░  r   right         D9   3   1     2    -
       4 ░░░░░░*░o *░*░*░·░·░·░·░·░·░░░  ░░  hl  hard left     E11  3   1     5    -
       5 ░░░░░░* o * *░*░·░· ·░·░·░·░░░      hr  hard right    E9   3   1     2    -
       6       * R↓* * · · · · ·░·░·░        w   wingover      F10  3   1     7    -
       7       * o * · · · · · · · ·
       8       · · · · · · · · · · ·         The rival has 9 maneuvers to pick from.
       9     ░░·░·░· · · · · · · · ·
      10     ░░·░Y←· · · · · · · · ·
      11     ░░·░·░· · · · · · · · ·
      12       · · · · · · ·░·░·░· · ░░░░░░
      13       · · · · · · ·░·░·░· · ░░░░░░
      14       · · · · · · ·░·░·░· · ░░░░░░
      15
      16
      17                 ☼
      Y you   R rival   ☼ sun   ░ rain   o your ring   * your ring, with rain behind
      You   E10  heading W   speed 1   altitude 3 ███··   score 10   in rain
      Rival E6   heading S   speed 1   altitude 4 ████·   score 2
      Your maneuver? (or: look KEY, help, quit)

      You: wingover, to F10 at altitude 3.
      Rival: full throttle, to E8 at altitude 4.
      No photograph. Neither of you was in the other's ring.

      The same sky again, with places traded. The rival has the sun, so hide.

      == Pass 4 of 6, turn 1 of 4: midday sun in the south, rain drifting east ==
         A B C D E F G H I J K L M N O P Q   key maneuver      to  alt spd snap risk
       1       ░░░░░░                ░░░░░░  s   straight      H5   3   2     -   11
       2 ░░  ░░░░░░░░░░  ░░░░░░    ░░░░░░░░  f   full throttle H4   3   3     -   11
       3 ░░  ░░░░░░░░░░░░░░░░░░░░  ░░░░░░░░  l   left          F5   3   2     -    8
       4 ░░  ░░·░·░*░*░*░*░*░·░·░· ·░░░░░░░  r   right         J5   3   2     -   12
       5       ·░·░·░* *░*░·░·░·░· · ░░░░░░  hl  hard left     F7   3   2     -    5
       6       · · · · * ·░·░·░· · ·         hr  hard right    J7   3   2     -   11
       7       · · · · Y↑· · · · · ·         c   climb         H6   4   1     -    8
       8       · · · · · · · · · · ·         cl  climb left    G6   4   1     -    7
       9 ░░░░  · · · · · · · · · · ·     ░░  cr  climb right   I6   4   1     -   10
      10 ░░░░  · · · · · · · · · · ·     ░░  d   dive          H4   2   3     -   11
      11 ░░░░  · · · · · · · · · · ·     ░░  dl  dive left     E4   2   3     -    8
      12       · · · ·░·░R→· · ·░·░·░        dr  dive right    K4   2   3     -   12
      13       · · · ·░·░·░· · ·░·░·░        w   wingover      H8   3   1     -    8
      14       · · · ·░·░·░· · ·░·░·░
      15                                     The rival has 12 maneuvers to pick from.
      16
      17                 ☼
      Y you   R rival   ☼ sun   ░ rain   o your ring   * your ring, with rain behind
      You   H7   heading N   speed 2   altitude 3 ███··   score 10
      Rival I12  heading E   speed 2   altitude 3 ███··   score 2   in rain
      Your maneuver? (or: look KEY, help, quit)

      You: hard right, to J7 at altitude 3.
      Rival: wingover, to H12 at altitude 3.
      CLICK! The rival photographs you against the rain at J6: a portrait, 2 points.
      ░░░░░░░.-=======-.░░░░░░░
      ░░░░.='           '=.░░░░
      ░░░/          ──o──  \\░░░
      ░░(                   )░░   "Hauling hard right, wires singing, sunlit against
      ░░░\\                 /░░░   the gray, at the right of the ring."
      ░░░░'=.           .='░░░░
      ░░░░░░░'-=======-'░░░░░░░

      == Pass 4 of 6, turn 2 of 4: midday sun in the south, rain drifting east ==
         A B C D E F G H I J K L M N O P Q   key maneuver      to  alt spd snap risk
       1 ░░      ░░░░░░                ░░░░  s   straight      L7   3   2     -    2
       2 ░░░░  ░░░░░░░░░░  ░░░░░░    ░░░░░░  f   full throttle M7   3   3     -    -
       3 ░░░░  ░░░░░░░░░░░░░░░░░░░░  ░░░░░░  l   left          L5   3   2     -    6
       4 ░░░░  ·░·░·░·░*░*░*░*░*░·░· ░░░░░░  r   right         L9   3   2     -    -
       5 ░░    · ·░·░·░· *░*░*░·░·░·   ░░░░  hl  hard left     J5   3   2     -    9
       6       · · · · · · *░·░·░· ·         hr  hard right    J9   3   2     -    3
       7       · · · · · · Y→· · · ·         c   climb         K7   4   1     -    2
       8       · · · · · · · · · · ·         cl  climb left    K6   4   1     -    4
       9 ░░░░░░· · · · · · · · · · ·         cr  climb right   K8   4   1     -    2
      10 ░░░░░░· · · · · · · · · · ·         d   dive          M7   2   3     -    2
      11 ░░░░░░· · · · · · · · · · ·         dl  dive left     M4   2   3     -    7
      12       · · · · R←·░·░· · ·░·░░░      dr  dive right    M10  2   3     -    -
      13       · · · · ·░·░·░· · ·░·░░░      w   wingover      I7   3   1     -    9
      14       · · · · ·░·░·░· · ·░·░░░
      15                                     The rival has 10 maneuvers to pick from.
      16
      17                 ☼
      Y you   R rival   ☼ sun   ░ rain   o your ring   * your ring, with rain behind
      You   J7   heading E   speed 2   altitude 3 ███··   score 10
      Rival H12  heading W   speed 1   altitude 3 ███··   score 4   in rain
      Your maneuver? (or: look KEY, help, quit)

      You: dive right, to M10 at altitude 2.
      Rival: hard left, to H13 at altitude 3.
      No photograph. Neither of you was in the other's ring.

      == Pass 4 of 6, turn 3 of 4: midday sun in the south, rain drifting east ==
         A B C D E F G H I J K L M N O P Q   key maneuver      to  alt spd snap risk
       1 ░░░░      ░░░░░░                ░░  r   right         M13  2   3     -    -
       2 ░░░░░░  ░░░░░░░░░░  ░░░░░░    ░░░░  cr  climb right   M12  3   2     -    -
       3 ░░░░░░  ░░░░░░░░░░░░░░░░░░░░  ░░░░  o   half loop     K8   3   2     -    5
       4 ░░░░░░· ·░·░·░·░·░*░*░*░*░*░  ░░░░  w   wingover      L9   2   1     -    3
       5 ░░░░  · · ·░·░·░· *░*░*░*░*░    ░░
       6       · · · · · · · *░*░*░*         The rival has 6 maneuvers to pick from.
       7       · · · · · · · · * * *
       8       · · · · · · · · · · ·
       9   ░░░░·░· · · · · · · · · ·
      10   ░░░░·░· · · · · · · · Y↘·
      11   ░░░░·░· · · · · · · · · ·
      12       · · · · · ·░·░·░· · ·░░░░░
      13       · · · · R↓·░·░·░· · ·░░░░░
      14       · · · · · ·░·░·░· · ·░░░░░
      15
      16
      17                 ☼
      Y you   R rival   ☼ sun   ░ rain   o your ring   * your ring, with rain behind
      You   M10  heading SE  speed 3   altitude 2 ██···   score 10
      Rival H13  heading S   speed 1   altitude 3 ███··   score 4
      Your maneuver? (or: look KEY, help, quit)

      You: climb right, to M12 at altitude 3.
      Rival: hard left, to I13 at altitude 3.
      No photograph. Neither of you was in the other's ring.

      == Pass 4 of 6, turn 4 of 4: midday sun in the south, rain drifting east ==
         A B C D E F G H I J K L M N O P Q   key maneuver      to  alt spd snap risk
       1 ░░░░░░      ░░░░░░                  s   straight      M14  3   2     1    -
       2 ░░░░░░░░  ░░░░░░░░░░  ░░░░░░    ░░  r   right         K14  3   2     4    -
       3 ░░░░░░░░  ░░░░░░░░░░░░░░░░░░░░  ░░  hr  hard right    K12  3   2     -    2
       4 ░░░░░░·░· ·░*░*░*░*░*░*░*░*░░░  ░░  c   climb         M13  4   1     -    -
       5 ░░░░░░· · · ·░*░*░* *░*░*░*░░░      cl  climb left    N13  4   1     -    -
       6       · · · · · * * * *░*░*░        cr  climb right   L13  4   1     -    -
       7       · · · · · · * * * * *         w   wingover      M11  3   1     -    -
       8       · · · · · · * * * * *
       9     ░░·░·░· · · · · * * * *         The rival has 9 maneuvers to pick from.
      10     ░░·░·░· · · · · · * * *
      11     ░░·░·░· · · · · · · * ·
      12       · · · · · · ·░·░·░Y↓· ░░░░░░
      13       · · · · · R→·░·░·░· · ░░░░░░
      14       · · · · · · ·░·░·░· · ░░░░░░
      15
      16
      17                 ☼
      Y you   R rival   ☼ sun   ░ rain   o your ring   * your ring, with rain behind
      You   M12  heading S   speed 2   altitude 3 ███··   score 10
      Rival I13  heading E   speed 1   altitude 3 ███··   score 4
      Your maneuver? (or: look KEY, help, quit)

      You: right, to K14 at altitude 3.
      Rival: right, to J14 at altitude 3.
      No photograph. Neither of you was in the other's ring.

      A new sky. You have the sun at your back, so go and get the picture.

      == Pass 5 of 6, turn 1 of 4: evening sun in the west, rain drifting north ==
         A B C D E F G H I J K L M N O P Q   key maneuver      to  alt spd snap risk
       1                                     s   straight      H7   3   2     6    -
       2                           ░░░░░░    f   full throttle I6   3   3     3    -
       3                         ░░░░░░░░░░  l   left          F7   3   2    10    -
       4       · ·░·░·░· · · · · *░*░░░░░░░  r   right         H9   3   2    11    -
       5       · ·░·░·░· · · · * *░*░░░░░░░  hl  hard left     D7   3   2    12    -
       6       · ·░·░·░· · * * * * *░░░░░    hr  hard right    H11  3   2     9    -
       7       · · · · · * * * * * *░░░░░    c   climb         G8   4   1    11    -
       8       · · · · *░*░*░* * *░*░░░░░░░  cl  climb left    F8   4   1    12    -
       9 ☼     · · Y↗* *░*░*░R↘* *░*░░░░░░░  cr  climb right   G9   4   1    12    -
      10       · · · · *░*░*░* * *░*░░░░░░░  d   dive          I6   2   3     2    -
      11       · · · · · * * * o * *░░░░░    dl  dive left     F6   2   3     5    -
      12       · · · · · · * * * * *         dr  dive right    I9   2   3     6    -
      13       · · · · · · · · * * *░░░░░    w   wingover      E10  3   1    13    -
      14       · · · · · · · · · *░*░░░░░░░
      15                 ░░░░░░  ░░░░░░░░░░  The rival has 13 maneuvers to pick from.
      16                 ░░░░░░  ░░░░░░░░░░
      17                 ░░░░░░    ░░░░░░
      Y you   R rival   ☼ sun   ░ rain   o your ring   * your ring, with rain behind
      You   F9   heading NE  speed 2   altitude 3 ███··   score 10
      Rival K9   heading SE  speed 2   altitude 3 ███··   score 4
      Your maneuver? (or: look KEY, help, quit)

      You: wingover, to E10 at altitude 3.
      Rival: hard right, to I11 at altitude 3.
      CLICK! You photograph the rival against the rain at O13: a portrait, 2 points.
      ░░░░░░░.-=======-.░░░░░░░
      ░░░░.='           '=.░░░░
      ░░░/        ──o──    \\░░░
      ░░(                   )░░   "Hauling hard right, wires singing, high in the
      ░░░\\                 /░░░   ring, with every raindrop lit."
      ░░░░'=.           .='░░░░
      ░░░░░░░'-=======-'░░░░░░░

      == Pass 5 of 6, turn 2 of 4: evening sun in the west, rain drifting north ==
         A B C D E F G H I J K L M N O P Q   key maneuver      to  alt spd snap risk
       1                           ░░░░░░    s   straight      D11  3   1     8    -
       2                         ░░░░░░░░░░  l   left          E11  3   1     6    -
       3         ░░░░░░          ░░░░░░░░░░  r   right         D10  3   1     9    -
       4       · ·░·░·░· · · · · *░*░░░░░░░  hl  hard left     F11  3   1     4    -
       5       · ·░·░·░· · · · * * *░░░░░    hr  hard right    D9   3   1     5    -
       6       · · · · · · · * * * *░░░░░    dl  dive left     E12  2   2     4    -
       7       · · · · ·░*░*░* * *░*░░░░░░░  w   wingover      F9   3   1     2    -
       8       · · · · *░*░*░* * *░*░░░░░░░
       9 ☼     · · · * *░*░*░* * *░*░░░░░░░  The rival has 13 maneuvers to pick from.
      10       · Y↙* * * * * * * * *░░░░░
      11       · · · * * R↙* * * o o
      12       · · · · * * * * * * *░░░░░
      13       · · · · · * * * * *░*░░░░░░░
      14       · · · · · ·░·░*░* *░*░░░░░░░
      15                 ░░░░░░  ░░░░░░░░░░
      16                 ░░░░░░    ░░░░░░
      17
      Y you   R rival   ☼ sun   ░ rain   o your ring   * your ring, with rain behind
      You   E10  heading SW  speed 1   altitude 3 ███··   score 12
      Rival I11  heading SW  speed 2   altitude 3 ███··   score 4
      Your maneuver? (or: look KEY, help, quit)

      You: right, to D10 at altitude 3.
      Rival: full throttle, to F14 at altitude 3.
      No photograph. Neither of you was in the other's ring.

      == Pass 5 of 6, turn 3 of 4: evening sun in the west, rain drifting north ==
         A B C D E F G H I J K L M N O P Q   key maneuver      to  alt spd snap risk
       1                         ░░░░░░░░░░  hl  hard left     D11  3   1     2    -
       2         ░░░░░░          ░░░░░░░░░░  hr  hard right    D9   3   1     -    -
       3         ░░░░░░          ░░░░░░░░░░  w   wingover      E10  3   1     -    -
       4       · ·░·░·░· · · · * * *░░░░░
       5       · · · · · · · * * * *░░░░░    The rival has 3 maneuvers to pick from.
       6       · · · · ·░·░*░* * *░*░░░░░░░
       7       · · · · *░*░*░* * *░*░░░░░░░
       8       · · · * *░*░*░* * *░*░░░░░░░
       9 ☼     · · * * * * * * * * *░░░░░
      10       Y←o o o o o o o o o o
      11       · · * * * * * * * * *░░░░░
      12       · · · * * * * * * *░*░░░░░░░
      13       · · · · * *░*░*░* *░*░░░░░░░
      14       · · R↙· · ·░*░*░* *░*░░░░░░░
      15                 ░░░░░░    ░░░░░░
      16
      17                           ░░░░░░
      Y you   R rival   ☼ sun   ░ rain   o your ring   * your ring, with rain behind
      You   D10  heading W   speed 1   altitude 3 ███··   score 12
      Rival F14  heading SW  speed 3   altitude 3 ███··   score 4
      Your maneuver? (or: look KEY, help, quit)

      You: hard left, to D11 at altitude 3.
      Rival: climb right, to D14 at altitude 4.
      No photograph. Neither of you was in the other's ring.

      == Pass 5 of 6, turn 4 of 4: evening sun in the west, rain drifting north ==
         A B C D E F G H I J K L M N O P Q   key maneuver      to  alt spd snap risk
       1         ░░░░░░          ░░░░░░░░░░  s   straight      D12  3   1     -    -
       2         ░░░░░░          ░░░░░░░░░░  f   full throttle D13  3   2     -    -
       3         ░░░░░░            ░░░░░░    l   left          E12  3   1     -    -
       4       · · · · · · · · · · *░░░░░    hl  hard left     E11  3   1     -    -
       5       · · · · ·░·░·░· · *░*░░░░░░░  d   dive          D13  2   2     -    -
       6       · · · · ·░·░·░· * *░*░░░░░░░  dl  dive left     F13  2   2     -    -
       7       · · · · ·░·░·░* * *░*░░░░░░░  w   wingover      D10  3   1     -    -
       8       · · · · · * * * * * *░░░░░
       9 ☼     · · · · * * * * * * o         The rival has 2 maneuvers to pick from.
      10       · · · o * o o * * * *░░░░░
      11       Y↓· · * * * * * * *░*░░░░░░░
      12       · · · * * *░*░*░* *░*░░░░░░░
      13       · · · · * *░*░*░* *░*░░░░░░░
      14       R←· · · · *░*░*░* * *░░░░░
      15
      16                           ░░░░░░
      17                         ░░░░░░░░░░
      Y you   R rival   ☼ sun   ░ rain   o your ring   * your ring, with rain behind
      You   D11  heading S   speed 1   altitude 3 ███··   score 12
      Rival D14  heading W   speed 2   altitude 4 ████·   score 4
      Your maneuver? (or: look KEY, help, quit)

      You: dive, to D13 at altitude 2.
      Rival: hard right, to D12 at altitude 4.
      No photograph. Neither of you was in the other's ring.

      The same sky again, with places traded. The rival has the sun, so hide.

      == Pass 6 of 6, turn 1 of 4: evening sun in the west, rain drifting north ==
         A B C D E F G H I J K L M N O P Q   key maneuver      to  alt spd snap risk
       1                                     s   straight      M11  3   2     -    9
       2                           ░░░░░░    f   full throttle N12  3   3     -    8
       3                         ░░░░░░░░░░  l   left          M9   3   2     -   12
       4       · ·░·░·░· · · · · ·░·░░░░░░░  r   right         K11  3   2     -    7
       5       · ·░·░·░· · · · · ·░·░░░░░░░  hl  hard left     M7   3   2     -   12
       6       · ·░·░·░· · · · · · ·░░░░░    hr  hard right    I11  3   2     -    2
       7       · · · · · · · · · · *░░░░░    c   climb         L10  4   1     -    8
       8       · · · · ·░·░·░· · *░*░░░░░░░  cl  climb left    L9   4   1     -    9
       9 ☼     · · R↗· ·░·░·░Y↘* *░*░░░░░░░  cr  climb right   K10  4   1     -    8
      10       · · · · ·░·░·░· · *░*░░░░░░░  d   dive          N12  2   3     -   10
      11       · · · · · · · · · · *░░░░░    dl  dive left     N9   2   3     -   13
      12       · · · · · · · · · · ·         dr  dive right    K12  2   3     -    5
      13       · · · · · · · · · · ·░░░░░    w   wingover      J8   3   1     -    9
      14       · · · · · · · · · ·░·░░░░░░░
      15                 ░░░░░░  ░░░░░░░░░░  The rival has 13 maneuvers to pick from.
      16                 ░░░░░░  ░░░░░░░░░░
      17                 ░░░░░░    ░░░░░░
      Y you   R rival   ☼ sun   ░ rain   o your ring   * your ring, with rain behind
      You   K9   heading SE  speed 2   altitude 3 ███··   score 12
      Rival F9   heading NE  speed 2   altitude 3 ███··   score 4
      Your maneuver? (or: look KEY, help, quit)

      You: hard left, to M7 at altitude 3.
      Rival: right, to H9 at altitude 3.
      CLICK! The rival photographs you against the rain at N7: a portrait, 2 points.
      ░░░░░░░.-=======-.░░░░░░░
      ░░░░.='           '=.░░░░
      ░░░/  ──o──          \\░░░
      ░░(                   )░░   "On a knife edge to the left, sunlit against the
      ░░░\\                 /░░░   gray, at the left of the ring."
      ░░░░'=.           .='░░░░
      ░░░░░░░'-=======-'░░░░░░░

      == Pass 6 of 6, turn 2 of 4: evening sun in the west, rain drifting north ==
         A B C D E F G H I J K L M N O P Q   key maneuver      to  alt spd snap risk
       1                           ░░░░░░    l   left          M5   3   2     -    4
       2                         ░░░░░░░░░░  hl  hard left     K5   3   2     -    1
       3         ░░░░░░          ░░░░░░░░░░  c   climb         N6   4   1     -    5
       4       · ·░·░·░· · · · · ·░·░░░░░░░  cl  climb left    M6   4   1     -    5
       5       · ·░·░·░· · · · · · ·░░░░░    cr  climb right   N7   4   1     -    7
       6       · · · · · · · · · · ·░░░░░    dl  dive left     M4   2   3     -    2
       7       · · · · ·░·░·░· · Y↗*░░░░░░░  w   wingover      L8   3   1     -    8
       8       · · · · ·░·░·░· · ·░·░░░░░░░
       9 ☼     · · · · R→·░·░· · ·░·░░░░░░░  The rival has 13 maneuvers to pick from.
      10       · · · · · · · · · · ·░░░░░
      11       · · · · · · · · · · ·
      12       · · · · · · · · · · ·░░░░░
      13       · · · · · · · · · ·░·░░░░░░░
      14       · · · · · ·░·░·░· ·░·░░░░░░░
      15                 ░░░░░░  ░░░░░░░░░░
      16                 ░░░░░░    ░░░░░░
      17
      Y you   R rival   ☼ sun   ░ rain   o your ring   * your ring, with rain behind
      You   M7   heading NE  speed 2   altitude 3 ███··   score 12   in rain
      Rival H9   heading E   speed 2   altitude 3 ███··   score 6   in rain
      Your maneuver? (or: look KEY, help, quit)

      You: wingover, to L8 at altitude 3.
      Rival: hard left, to H7 at altitude 3.
      CLICK! The rival photographs you against the rain at M8: a portrait, 2 points.
      ░░░░░░░.-=======-.░░░░░░░
      ░░░░.='           '=.░░░░
      ░░░/        ──o──    \\░░░
      ░░(                   )░░   "Cartwheeling on one wingtip, crowned in seven
      ░░░\\                 /░░░   colors."
      ░░░░'=.           .='░░░░
      ░░░░░░░'-=======-'░░░░░░░

      == Pass 6 of 6, turn 3 of 4: evening sun in the west, rain drifting north ==
         A B C D E F G H I J K L M N O P Q   key maneuver      to  alt spd snap risk
       1                         ░░░░░░░░░░  s   straight      K9   3   1     -    3
       2         ░░░░░░          ░░░░░░░░░░  f   full throttle J10  3   2     -    1
       3         ░░░░░░          ░░░░░░░░░░  l   left          L9   3   1     -    4
       4       · ·░·░·░· · · · · · ·░░░░░    r   right         K8   3   1     -    5
       5       · · · · · · · · · · ·░░░░░    hl  hard left     M9   3   1     -    8
       6       · · · · ·░·░·░· · ·░·░░░░░░░  hr  hard right    K7   3   1     -    9
       7       · · · · R↑·░·░· · ·░*░░░░░░░  d   dive          J10  2   2     -    1
       8       · · · · ·░·░·░· Y↙*░*░░░░░░░  dl  dive left     L10  2   2     -    4
       9 ☼     · · · · · · · · · · *░░░░░    dr  dive right    J8   2   2     -    3
      10       · · · · · · · · · · ·         w   wingover      M7   3   1     -   12
      11       · · · · · · · · · · ·░░░░░
      12       · · · · · · · · · ·░·░░░░░░░  The rival has 13 maneuvers to pick from.
      13       · · · · · ·░·░·░· ·░·░░░░░░░
      14       · · · · · ·░·░·░· ·░·░░░░░░░
      15                 ░░░░░░    ░░░░░░
      16
      17                           ░░░░░░
      Y you   R rival   ☼ sun   ░ rain   o your ring   * your ring, with rain behind
      You   L8   heading SW  speed 1   altitude 3 ███··   score 12
      Rival H7   heading N   speed 2   altitude 3 ███··   score 8   in rain
      Your maneuver? (or: look KEY, help, quit)

      You: dive, to J10 at altitude 2.
      Rival: wingover, to H8 at altitude 3.
      No photograph. Neither of you was in the other's ring.

      == Pass 6 of 6, turn 4 of 4: evening sun in the west, rain drifting north ==
         A B C D E F G H I J K L M N O P Q   key maneuver      to  alt spd snap risk
       1         ░░░░░░          ░░░░░░░░░░  s   straight      H12  2   2     -    -
       2         ░░░░░░          ░░░░░░░░░░  f   full throttle G13  2   3     -    -
       3         ░░░░░░            ░░░░░░    l   left          J12  2   2     -    1
       4       · · · · · · · · · · ·░░░░░    r   right         H10  2   2     1    1
       5       · · · · ·░·░·░· · ·░·░░░░░░░  hl  hard left     L12  2   2     -    6
       6       · · · · ·░·░·░· · ·░·░░░░░░░  hr  hard right    H8   2   2     -    -
       7       · · · · ·░·░·░· · ·░·░░░░░░░  c   climb         I11  3   1     -    1
       8       · · · · R↓· · · · · *░░░░░    cl  climb left    J11  3   1     -    3
       9 ☼     · · · · · · · · · * *         cr  climb right   I10  3   1     -    3
      10       · · · · · · Y↙· · * *░░░░░    d   dive          G13  1   3     -    -
      11       · · · · · · · · · *░*░░░░░░░  dl  dive left     J13  1   3     -    1
      12       · · · · · ·░·░·░· ·░*░░░░░░░  dr  dive right    G10  1   3     1    -
      13       · · · · · ·░·░·░· ·░·░░░░░░░  w   wingover      K9   2   1     -    6
      14       · · · · · ·░·░·░· · ·░░░░░
      15                                     The rival has 10 maneuvers to pick from.
      16                           ░░░░░░
      17                         ░░░░░░░░░░
      Y you   R rival   ☼ sun   ░ rain   o your ring   * your ring, with rain behind
      You   J10  heading SW  speed 2   altitude 2 ██···   score 12
      Rival H8   heading S   speed 1   altitude 3 ███··   score 8
      Your maneuver? (or: look KEY, help, quit)

      You: dive right, to G10 at altitude 1.
      Rival: dive right, to F10 at altitude 2.
      No photograph. You were in the rival's ring, but with no rain behind.

      == The album ==
      You   +1  morning  On a knife edge to the left, left of center in a curtain of
                         bright rain.
      You   +1  morning  On a knife edge to the left, brushing the colors at the left
                         of the ring.
      You   +3  morning  Peeling away to the left, with the rainbow curling around the
                         left of the frame.
      Rival +1  morning  On a knife edge to the left, left of center in a curtain of
                         bright rain.
      Rival +1  morning  On a knife edge to the left, brushing the colors at the left
                         of the ring.
      You   +1  midday   Leaning into a lazy left, high in the ring, with every
                         raindrop lit.
      You   +2  midday   Spiraling up to the left, grazing the violet at the top.
      You   +2  midday   On a knife edge to the left, crowned in seven colors.
      Rival +2  midday   Hauling hard right, wires singing, sunlit against the gray,
                         at the right of the ring.
      You   +2  evening  Hauling hard right, wires singing, high in the ring, with
                         every raindrop lit.
      Rival +2  evening  On a knife edge to the left, sunlit against the gray, at the
                         left of the ring.
      Rival +2  evening  Cartwheeling on one wingtip, crowned in seven colors.

      You win, 12 to 8!
      """,
  },
]
