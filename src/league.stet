// Every pairing of habits, the standings, and the match that's worth replaying.
import random
import ./contest { Match, Outcome, Side, gaps_until }
import ./habit { Habit, regulars }
import ./journey { Bales, usual_hay }
import ./season { Season, day_count }
import ./town { Friendship }

// The town keeps its friendships all through, and each match has its own ground and weather.
pub type League {
  rng: random.Rng,
  friendships: List<Friendship>,
  pub readonly hay_store: Bales,
  pub readonly habits: List<Habit>,
  pub readonly matches: List<Match>,
}
  // Every two habits meet once, none meets itself, and no other habit plays.
  claim every one: Habit, other: Habit {
    meetings(@matches, one, other) + meetings(@matches, other, one)
      == Int(one != other and @habits.has(one) and @habits.has(other))
  }

  claim every habit: Habit { @habits.count(it => it == habit) <= 1 }
  claim every game in @matches { game.season.friendships == @friendships }
  claim every game in @matches { game.hay_store == @hay_store }
  claim season.has_no_repeats(@friendships)
  claim every game in @matches { town.is_roomy(game.season.start) }

// Plays every pairing of the regular habits.
pub fn League.new(seed: u64, hay_store: Bales = usual_hay) -> League {
  claim result.habits == regulars and result.hay_store == hay_store

  var rng = random.new(seed)
  friendships = season.make_friends(edit rng)
  var matches = List<Match>()
  for at, blue in regulars {
    invariant every game in matches { game.season.friendships == friendships }

    // Each habit before this one has met all of those after it.
    invariant every one: Habit, other: Habit {
      meetings(matches, one, other) == Int(place(one) < at and place(one) < place(other) < 7)
    }

    for played, red in regulars[at + 1..] {
      invariant every one: Habit, other: Habit {
        meetings(matches, one, other)
          == Int(place(one) < place(other) < 7 and (place(one), place(other)) <= (at, at + played))
      }

      matches.push(contest.play(Season(edit rng, friendships), blue, red, hay_store))
    }
  }

  League { rng, friendships, hay_store, habits: regulars, matches }
}

// Where a habit comes among the regulars. An entrant comes after them all.
spec fn place(habit: Habit) -> Int { regulars.find(habit) else 7 }

// The newcomer plays red against every habit before it.
pub fn League.enter(edit self, newcomer: Habit) {
  require not @habits.has(newcomer)
  claim @habits == old @habits + [newcomer]

  // No earlier match changes.
  claim @matches.size == (old @matches).size + (old @habits).size
  claim @matches[..(old @matches).size] == old @matches

  claim every at, rival in old @habits {
    game = @matches[(old @matches).size + at]
    game.habit(:blue) == rival and game.habit(:red) == newcomer
  }

  for played, rival in @habits {
    invariant every one: Habit, other: Habit {
      meetings(@matches, one, other)
        == meetings(old @matches, one, other)
          + Int(other == newcomer and @habits[..played].has(one))
    }

    // No habit is listed twice, so the newcomer hasn't met this one yet.
    prove not @habits[..played].has(rival) by {
      prove @habits[..played + 1].count(it => it == rival) <= 1
    }

    @matches.push(contest.play(Season(edit @rng, @friendships), rival, newcomer, @hay_store))
  }

  @habits.push(newcomer)
}

spec fn meetings(matches: [Match], blue: Habit, red: Habit) -> Int {
  matches.count(game => game.habit(:blue) == blue and game.habit(:red) == red)
}

// The closest of the matches in which every watched habit played. Of those that end equally close,
// this picks the one that was closest along the way.
pub fn closest(matches: [Match], watched: [Habit] = []) -> read Match {
  from matches
  require matches.any(game => game.features(watched))
  claim matches.has(result) and all_played(watched, result)

  // None has fewer towns run out, so one that both finished is never passed over for a forfeit.
  claim every other in matches {
    if all_played(watched, other) {
      result.gap() <= other.gap() and towns_out(result) <= towns_out(other)
    }
  }

  // Of those in which as few towns ran out, none has a smaller margin, and none that ends as close
  // was closer night by night.
  claim every other in matches {
    if all_played(watched, other) and towns_out(other) == towns_out(result) {
      (margin(result), gaps_until(result, day_count))
        <= (margin(other), gaps_until(other, day_count))
    }
  }

  matches.min_by(game => (not game.features(watched), game.gap(), game.running_gap()))
    else panic("there's at least one match")
}

spec fn all_played(habits: [Habit], game: Match) -> Bool {
  every habit in habits { game.habit(:blue) == habit or game.habit(:red) == habit }
}

spec fn towns_out(game: Match) -> Int {
  Int(game.journey(:blue).ran_out()) + Int(game.journey(:red).ran_out())
}

spec fn margin(game: Match) -> Int {
  (game.journey(:blue).score() - game.journey(:red).score()).abs()
}

pub data Standing { habit: Habit, won: Int, drew: Int, lost: Int, ran_out: Int, suppers: Int }

pub fn Standing.points(self) -> Int {
  claim result == merit(self).0

  2 * @won + @drew
}

// The best comes first: by points, then by suppers, and then in the order of `habits`.
pub fn standings(habits: [Habit], matches: [Match]) -> List<Standing> {
  // Each habit has one row, which adds up its own matches.
  claim every habit: Habit {
    result.count(row => row.habit == habit) == habits.count(it => it == habit)
  }

  claim every row in result { adds_up(row, matches) }

  // No habit is placed below one that did worse.
  claim every high in 0..result.size, low in high..result.size {
    merit(result[high]) >= merit(result[low])
  }

  rows = habits.map(habit => standing(habit, matches))
  rows.sorted_by(row => (-row.points(), -row.suppers))
}

spec fn merit(row: Standing) -> (Int, Int) { (2 * row.won + row.drew, row.suppers) }

spec fn adds_up(row: Standing, matches: [Match]) -> Bool {
  row.won == total(matches, row.habit, (game, side) => Int(game.outcome(side) == :won))
    and row.drew == total(matches, row.habit, (game, side) => Int(game.outcome(side) == :drew))
    and row.lost == total(matches, row.habit, (game, side) => Int(game.outcome(side) == :lost))
    and row.ran_out == total(matches, row.habit, (game, side) => Int(game.journey(side).ran_out()))
    and row.suppers == total(matches, row.habit, (game, side) => game.journey(side).score())
}

// Adds up `amount` over each town that this habit led.
spec fn total(matches: [Match], habit: Habit, amount: fn(Match, Side) -> Int) -> Int {
  matches.sum(game => {
    (if game.habit(:blue) == habit { amount(game, :blue) } else { 0 })
      + (if game.habit(:red) == habit { amount(game, :red) } else { 0 })
  })
}

fn standing(habit: Habit, matches: [Match]) -> Standing {
  claim result.habit == habit and adds_up(result, matches)
  claim if habit == :stay { result.won == 0 and result.drew == 0 }

  var row = Standing { habit, won: 0, drew: 0, lost: 0, ran_out: 0, suppers: 0 }
  for at, game in matches {
    invariant row.habit == habit and adds_up(row, matches[..at])

    for side in Side.all {
      if game.habit(side) != habit { continue }
      match game.outcome(side) {
        :won => row.won += 1
        :drew => row.drew += 1
        :lost => row.lost += 1
      }

      if game.journey(side).ran_out() { row.ran_out += 1 }
      row.suppers += game.journey(side).score()
    }
  }

  row
}
