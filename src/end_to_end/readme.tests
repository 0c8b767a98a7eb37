// The example in README.md runs as it's shown.
import server/scenarios
import ./driver { play, with_game }

const readme: Str = embed "../../README.md"

test "the README's board, hint and photograph are what its seed prints" with scenarios {
  examples = readme.split_text("\n\n").filter(block => block.starts_with("    "))
  expect examples[0] == "    stet build\n    tmp/main --seed 3"

  screens = examples.filter(block => not block.contains("tmp/main"))
  expect screens.size == 3
  with_game(() => {
    output = play("--seed 3", "hint\nw\n")
    for screen in screens {
      expect output.contains("\n{screen}\n".replace("\n    ", "\n"))
    }
  })
}
