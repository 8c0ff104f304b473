// Every pairing of habits, the standings, and the match that's worth replaying.
import random
import ./contest { Match, Outcome, Side, gaps_until }
import ./habit { Habit }
import ./season { Season, day_count }
import ./town

// The town keeps its friendships all through, and each match has its own ground and weather.
pub fn play_all(seed: u64) -> List<Match> {
  // Every two habits meet once, and none meets itself.
  claim every one: Habit, other: Habit {
    meetings(result, one, other) + meetings(result, other, one) == if one == other { 0 } else { 1 }
  }

  claim every game in result { game.season.friendships == result[0].season.friendships }
  claim every game in result { season.has_no_repeats(game.season.friendships) }
  claim every game in result { town.is_roomy(game.season.start) }

  var rng = random.new(seed)
  friendships = season.make_friends(edit rng)
  var matches = List<Match>()
  for at, blue in Habit.all {
    invariant every game in matches { game.season.friendships == friendships }

    // Each habit before this one has met all of those after it.
    invariant every one: Habit, other: Habit {
      meetings(matches, one, other) == Int(Int(one) < at and Int(one) < Int(other))
    }

    for played, red in Habit.all[at + 1..] {
      invariant every one: Habit, other: Habit {
        meetings(matches, one, other)
          == Int(Int(one) < Int(other) and (Int(one), Int(other)) <= (at, at + played))
      }

      matches.push(contest.play(Season(edit rng, friendships), blue, red))
    }
  }

  matches
}

spec fn meetings(matches: [Match], blue: Habit, red: Habit) -> Int {
  matches.count(game => game.habit(:blue) == blue and game.habit(:red) == red)
}

// Of matches that end equally close, this picks the one that was closest along the way.
pub fn closest(matches: [Match]) -> read Match {
  require not matches.is_empty()
  claim matches.has(result)
  claim every other in matches { result.gap() <= other.gap() }

  // No match that both towns finished is passed over for a forfeit, or for a wider margin.
  claim every other in matches {
    if both_finished(other) { both_finished(result) and margin(result) <= margin(other) }
  }

  // Of those that end as close, none was closer night by night.
  claim every other in matches {
    if both_finished(other) and margin(other) == margin(result) {
      gaps_until(result, day_count) <= gaps_until(other, day_count)
    }
  }

  matches.min_by(game => (game.gap(), game.running_gap())) else panic("there's at least one match")
}

spec fn both_finished(game: Match) -> Bool {
  not game.journey(:blue).ran_out() and not game.journey(:red).ran_out()
}

spec fn margin(game: Match) -> Int {
  (game.journey(:blue).score() - game.journey(:red).score()).abs()
}

pub data Standing { habit: Habit, won: Int, drew: Int, lost: Int, ran_out: Int, suppers: Int }

pub fn Standing.points(self) -> Int {
  claim result == merit(self).0

  2 * @won + @drew
}

// The best comes first: by points, and then by suppers.
pub fn standings(matches: [Match]) -> List<Standing> {
  // Each habit has one row, which adds up its own matches.
  claim every habit: Habit { result.count(row => row.habit == habit) == 1 }
  claim every row in result { adds_up(row, matches) }

  // No habit is placed below one that did worse.
  claim every high in 0..result.size, low in high..result.size {
    merit(result[high]) >= merit(result[low])
  }

  rows = Habit.all.map(habit => standing(habit, matches))
  rows.sorted_by(row => (-row.points(), -row.suppers))
}

spec fn merit(row: Standing) -> (Int, Int) { (2 * row.won + row.drew, row.suppers) }

spec fn adds_up(row: Standing, matches: [Match]) -> Bool {
  row.won == total(matches, row.habit, (game, side) => Int(game.outcome(side) == :won))
    and row.drew == total(matches, row.habit, (game, side) => Int(game.outcome(side) == :drew))
    and row.lost == total(matches, row.habit, (game, side) => Int(game.outcome(side) == :lost))
    and row.ran_out == total(matches, row.habit, (game, side) => Int(game.journey(side).ran_out()))
    and row.suppers == total(matches, row.habit, (game, side) => game.journey(side).score())
}

// Adds up `amount` over each town that this habit led.
spec fn total(matches: [Match], habit: Habit, amount: fn(Match, Side) -> Int) -> Int {
  matches.sum(game => {
    (if game.habit(:blue) == habit { amount(game, :blue) } else { 0 })
      + (if game.habit(:red) == habit { amount(game, :red) } else { 0 })
  })
}

fn standing(habit: Habit, matches: [Match]) -> Standing {
  claim result.habit == habit and adds_up(result, matches)
  claim if habit == :stay { result.won == 0 and result.drew == 0 }

  var row = Standing { habit, won: 0, drew: 0, lost: 0, ran_out: 0, suppers: 0 }
  for at, game in matches {
    invariant row.habit == habit and adds_up(row, matches[..at])

    for side in Side.all {
      if game.habit(side) != habit { continue }
      match game.outcome(side) {
        :won => row.won += 1
        :drew => row.drew += 1
        :lost => row.lost += 1
      }

      if game.journey(side).ran_out() { row.ran_out += 1 }
      row.suppers += game.journey(side).score()
    }
  }

  row
}
