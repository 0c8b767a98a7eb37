import ./computer { Skill }

// A pilot with no skill picks at random.
fn pick(now: View, goal: Goal, skill: Skill?, edit rng: random.Rng) -> Maneuver {
  if skill is some(level) { return computer.choose(now, goal, level, edit rng) }
  rng.choice(now.own().plane.options()) else panic("there's always an option")
}

fn flown(seed: Int, first: Skill?, second: Skill?) -> Duel {
  var rng = random.new(seed)
  var duel = Duel(edit rng), turns = 0
  while duel.current() is some(at) {
    turns += 1
    expect (duel.goal(at, :first) is :win(_)) == (turns == 24)
    by_first = pick(duel.seen_from(at, :first), duel.goal(at, :first), first, edit rng)
    by_second = pick(duel.seen_from(at, :second), duel.goal(at, :second), second, edit rng)
    _ = duel.fly(at, by_first, by_second)
  }

  expect turns == 24
  duel
}

test "the album adds up to the scores" (seed: Int) {
  duel = flown(seed, none, none)
  for seat in Seat.all {
    photos = duel.album.filter(photo => photo.taker == seat)
    expect photos.sum(photo => Int(photo.framing().points)) == duel.score(seat)
  }
}

test "the computer beats a pilot who picks at random" {
  duel = flown(each(1..=3), none, :rookie)
  expect duel.score(:second) > duel.score(:first)
}

test "good pilots still catch each other" {
  expect flown(each(1..=3), :rookie, :rookie).album.size >= 4
}

test "the ace beats the rookie over a few duels" {
  set_time_limit(120s)
  duels = [1, 2, 3, 4].map(seed => flown(seed, :rookie, :ace))
  expect duels.sum(duel => duel.score(:second)) > duels.sum(duel => duel.score(:first))
}
