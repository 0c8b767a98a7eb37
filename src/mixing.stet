// Finds a good way to randomize in a game where one side picks a row, the other secretly picks a
// column, and the first wins what the second loses.
//
// It uses regret matching: the sides rehearse the game many times, and each leans toward the
// choices that it wishes it had made. Their average odds approach the ones that can't be exploited.
import random

// What the side that picks a row wins, for each row and column.
pub data Payoffs { rows: List<List<Int>>, column_count: Size }
  where rows.size >= 1 and column_count >= 1 and rows.all(row => row.size == column_count)

// One row does as well as the other whichever column is picked, and better for some.
pub spec fn outdoes(one: [Int], other: [Int]) -> Bool {
  one.size == other.size
    and (every column in 0..one.size { one[column] >= other[column] })
    and any column in 0..one.size { one[column] > other[column] }
}

// A contender is a row that no other outdoes.
pub spec fn is_contender(payoffs: Payoffs, row: Int) -> Bool {
  0 <= row < payoffs.rows.size
    and every other in payoffs.rows { not outdoes(other, payoffs.rows[row]) }
}

pub fn Payoffs.is_outdone(self, row: Int) -> Bool {
  claim result == any other in @rows { outdoes(other, @rows[row]) }

  own = @rows[row]
  @rows.any(other => {
    (every column in 0..@column_count { other[column] >= own[column] })
      and any column in 0..@column_count { other[column] > own[column] }
  })
}

pub fn Payoffs.contenders(self) -> List<Int> {
  claim every row in result { is_contender(self, row) }

  List.filled_by(@rows.size, row => row).filter(row => not @is_outdone(row))
}

// One side of the rehearsals. `regrets` says how much more each choice would have won so far.
type Learner { regrets: List<F64>, odds: List<F64> }

fn Learner.new(choices: Size) -> Learner {
  Learner { regrets: List.filled(choices, 0.0), odds: List.filled(choices, 1.0 / F64(choices)) }
}

// Shifts the odds toward the choices that would have done better than the odds did.
fn Learner.learn(edit self, winnings: [F64]) {
  expected = weighted_sum(@odds, choice => winnings[choice])
  for choice, won in winnings {
    @regrets[choice] = max(@regrets[choice] + won - expected, 0.0)
  }

  total = @regrets.sum()
  if total > 0.0 {
    for choice, regret in @regrets { @odds[choice] = regret / total }
  }
}

fn weighted_sum(odds: [F64], amount: fn(Int) -> F64) -> F64 {
  var sum = 0.0
  for choice, chance in odds { sum += chance * amount(choice) }
  sum
}

// Returns the odds of each row. They add up to 1.
fn rehearse(payoffs: Payoffs, rehearsals: Int) -> List<F64> {
  require rehearsals >= 1

  rows = payoffs.rows
  var us = Learner(rows.size), them = Learner(payoffs.column_count)
  var our_winnings = List.filled(rows.size, 0.0)
  var their_winnings = List.filled(payoffs.column_count, 0.0)
  var average = List.filled(rows.size, 0.0)
  for rehearsal in 1..=rehearsals {
    for row, edit won in our_winnings {
      won = weighted_sum(them.odds, column => F64(rows[row][column]))
    }

    us.learn(our_winnings)
    for column, edit won in their_winnings {
      won = -weighted_sum(us.odds, row => F64(rows[row][column]))
    }

    them.learn(their_winnings)

    // Later rehearsals are better informed, so each counts in proportion to its number.
    share = 2.0 / F64(rehearsal + 1)
    for row, edit chance in average { chance += share * (us.odds[row] - chance) }
  }

  average
}

// What the side that picks a row can be sure to win on average, to a close estimate from below.
pub fn value(payoffs: Payoffs, rehearsals: Int) -> Int {
  odds = rehearse(payoffs, rehearsals)
  by_column = List.filled_by(payoffs.column_count, column => {
    won = weighted_sum(odds, row => F64(payoffs.rows[row][column]))
    won.round().to_int() else panic("an average of whole numbers is in range")
  })

  by_column.min() else panic("a game has a column")
}

// The odds of each row, in whole percents, so they may not add up to exactly 100.
pub data Mix { weights: List<Size> }

// Rehearsals are slow to drop a row that only just loses to another, and keep one that only loses
// to a poor reply. So the rows that are outdone sit out.
pub fn solve(payoffs: Payoffs, rehearsals: Int) -> Mix {
  claim result.weights.size == payoffs.rows.size
  claim every row, weight in result.weights { weight == 0 or is_contender(payoffs, row) }

  solve_among(payoffs, payoffs.contenders(), rehearsals)
}

// Gives all of the odds to the `allowed` rows, of which there has to be at least one.
pub fn solve_among(payoffs: Payoffs, allowed: [Int], rehearsals: Int) -> Mix {
  claim result.weights.size == payoffs.rows.size
  claim every row, weight in result.weights { weight == 0 or allowed.has(row) }

  odds = rehearse(Payoffs { ..payoffs, rows: allowed.map(row => payoffs.rows[row]) }, rehearsals)
  Mix {
    weights: List.filled_by(payoffs.rows.size, row => {
      if allowed.find(row) is some(at) { percent(odds[at]) } else { 0 }
    }),
  }
}

fn percent(chance: F64) -> Size {
  (chance * 100.0).round().to_int(0, 100) else panic("a chance is from 0 to 1")
}

// Picks a row at random, by its weight.
pub fn Mix.draw(self, edit rng: random.Rng) -> Int {
  claim 0 <= result < @weights.size and @weights[result] > 0

  var ticket = rng.below(@weights.sum())
  for row, weight in @weights {
    if ticket < weight { return row }
    ticket -= weight
  }

  panic("the ticket is less than the sum of the weights")
}
