import ./samples { sample_season }

test "a habit draws with itself, unless both towns run out" (seed: u32, habit: Habit) {
  game = play(sample_season(seed), habit, habit)
  expect game.winner() is none
  expect game.outcome(:blue) == if game.blue.ran_out() { Outcome.lost } else { Outcome.drew }
}

test "changing sides changes nothing" (seed: u32, one: Habit, other: Habit) {
  game = play(sample_season(seed), one, other)
  swapped = play(sample_season(seed), other, one)
  expect game.blue == swapped.red and game.outcome(:blue) == swapped.outcome(:red)
  expect game.gap() == swapped.gap()
}

test "a town that runs out loses, even with more suppers" {
  var upsets = 0
  for seed in 0..20 {
    game = play(sample_season(u32(seed)), :missed, :neighbour)
    if game.blue.ran_out() and not game.red.ran_out() and game.lead(:blue) > 0 {
      expect game.winner() == :red
      upsets += 1
    }
  }

  expect upsets > 0
}

test "standing still loses, even with more suppers and hay to spare" {
  games = List.filled_by(20, seed => play(sample_season(u32(seed)), :stay, :neighbour, 99))
  expect games.any(game => game.lead(:blue) > 0) and games.all(game => game.winner() == :red)
}

test "the verdict names each way that a match can end" {
  season = sample_season(1)
  game = play(season, :neighbour, :middle)
  expect game.verdict()
    == "“Make for the middle” wins, by {game.red.score()} suppers to {game.blue.score()}."
  expect play(season, :middle, :neighbour).verdict() == game.verdict()
  expect play(season, :middle, :stay).verdict() == play(season, :stay, :middle).verdict()
  expect play(season, :middle, :middle).verdict()
    == "A dead heat, at {game.red.score()} suppers each."
  expect play(season, :stay, :middle).verdict()
    == "“Make for the middle” wins, as the other town runs out of grazing."
  expect play(season, :stay, :stay).verdict() == "Both towns run out of grazing, and nobody wins."
}
