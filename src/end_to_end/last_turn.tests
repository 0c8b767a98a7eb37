// The computer and its hints fly the duel's last turn for the result.
import server/scenarios
import ./driver { hint_start, hints_in, lines_starting, play, wingovers, with_game }

// With seed 604, the last turn starts at 8 all.
test "the rookie takes a sure win on the duel's last turn" with scenarios {
  (seed, verdict) = each((604, "The rival wins, 10 to 8."), (5800, "The rival wins, 13 to 11."))
  with_game(() => {
    expect lines_starting(play("--seed {seed}", wingovers), "The rival wins") == [verdict]
  })
}

// Ann leads 24 to 22 with seed 12, and has one sure win. Bob trails 18 to 20 with seed 16, and can
// only hope for a draw.
test "on the duel's last turn, hints play for the asker's result" with scenarios {
  (seed, picks, best) = each((12, 47, "\"dive left\" (dl)."), (16, 46, "\"wingover\" (w)."))
  with_game(() => {
    output = play("--seed {seed} --pilots Ann,Bob", "w\n".repeat(picks) + "hint\n".repeat(50))
    expect hints_in(output) == List.filled(50, hint_start + best)
  })
}
