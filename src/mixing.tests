fn game(rows: List<List<Int>>) -> Payoffs { Payoffs { column_count: rows[0].size, rows } }

// Each row's odds, to the nearest 5 percent.
fn odds(rows: List<List<Int>>) -> List<Int> {
  weights = solve(game(rows), 500).weights
  weights.map(weight => (weight * 40 / weights.sum() + 1) / 2 * 5)
}

test "it finds the known answers to small games" {
  expect odds([[100, -100], [-100, 100]]) == [50, 50]
  expect odds([[300, 0], [0, 100]]) == [25, 75]
  expect odds([[100, 200], [0, 900]]) == [100, 0]
  expect odds([[7]]) == [100]
}

test "rows that are equally good are equally likely" {
  expect odds([[0, 0], [0, 0], [-1, -1], [0, 0], [0, 0]]) == [25, 25, 0, 25, 25]
}

test "a row that isn't allowed has no chance, however good it is" {
  expect solve_among(game([[300, 0], [900, 900], [0, 100]]), [0, 2], 500).weights == [25, 0, 75]
}

test "the value is what the mix wins on average" {
  expect value(game([[300, 0], [0, 100]]), 500) == 75
}

type Payoff = Int where -300 <= it <= 300

fn game_of(cells: [[Payoff; 4]; 5]) -> Payoffs {
  game(cells.map(row => row.map(cell => Int(cell))))
}

// The other side's own mix shows the most that any mix of ours could be sure of.
fn expect_near_best(cells: [[Payoff; 4]; 5]) {
  theirs = game([0, 1, 2, 3].map(column => cells.map(row => -Int(row[column]))))
  best = -value(theirs, 500)
  weights = solve(game_of(cells), 500).weights
  for column in 0..4 {
    var won = 0
    for row, weight in weights { won += weight * cells[row][column] }
    expect won / weights.sum() >= best - 12  // That's 2 percent of the payoffs' range.
  }
}

test "no reply takes the mix far below the best possible" (cells: [[Payoff; 4]; 5]) {
  expect_near_best(cells)
}

test "small differences beside large ones don't mislead it" {
  expect_near_best([[0, 0, 0, 0], [0, 0, -293, 2], [3, 2, 191, 1], [0, 0, 0, 0], [0, 0, 0, 0]])
  outdone: [Payoff; 4] = [0, 0, -294, 0]
  expect_near_best([outdone, outdone, [1, 1, -293, 1], [0, -172, 0, 0], outdone])
}

// With so few payoffs, rows often tie against some replies, or against all.
type Coarse = Int where -1 <= it <= 1

test "a row has no chance if another outdoes it, and the same chance as one that's equal" (
  fine: [[Payoff; 4]; 5],
  coarse: [[Coarse; 3]; 6],
) {
  coarse_game = game(coarse.map(row => row.map(cell => 100 * cell)))
  for (payoffs, rehearsals) in [(game_of(fine), 200), (coarse_game, 500)] {
    weights = solve(payoffs, rehearsals).weights
    for row, own in payoffs.rows {
      for at, other in payoffs.rows {
        if other == own {
          expect weights[row] == weights[at]
        } else if every column, payoff in own { other[column] >= payoff } {
          expect weights[row] == 0
        }
      }
    }
  }
}

test "draws follow the weights" {
  var rng = random.new(1), counts = [0; 3]
  for _ in 0..4000 { counts[Mix { weights: [1, 0, 3] }.draw(edit rng)] += 1 }

  expect 900 < counts[0] < 1100 and counts[1] == 0
}
