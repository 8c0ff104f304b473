import ./habit { Entrant }
import ./rule
import ./samples { marcher, sample_season }

test "every two habits meet once, in a town with the same friendships" {
  matches = League(each(u64(0), u64.max_value())).matches
  expect matches.size == 21
  for first, one in regulars {
    for second, other in regulars {
      meetings = matches.count(game => game.habit(:blue) == one and game.habit(:red) == other)
      expect meetings == if first < second { 1 } else { 0 }
    }
  }

  expect matches.all(game => game.season.friendships == matches[0].season.friendships)

  // Each pairing has its own ground and weather.
  for at, game in matches {
    expect matches[..at].all(other => other.season.patches != game.season.patches)
    expect matches[..at].all(other => other.season.forecasts != game.season.forecasts)
  }
}

test "the standings add up, in order, and standing still comes last" {
  matches = League(u64(each(0..8))).matches
  rows = standings(regulars, matches)
  expect rows.all(row => row.won + row.drew + row.lost == 6 and row.ran_out <= row.lost)
  expect rows.sum(row => row.won) == matches.count(game => game.winner() is not none)
  expect rows.sum(row => row.suppers)
    == matches.sum(game => game.journey(:blue).score() + game.journey(:red).score())
  expect rows.map(row => (-2 * row.won - row.drew, -row.suppers)).is_sorted()
  expect rows[6].habit == :stay and rows[6].ran_out == 6
}

test "two towns that tie by standing still aren't a close match" {
  season = sample_season(1)
  matches = [contest.play(season, :stay, :stay), contest.play(season, :neighbour, :middle)]
  expect closest(matches).habit(:red) == :middle
}

test "of two dead heats, the one that was level all the way is picked, wherever it's listed" {
  level = contest.play(sample_season(1), :middle, :middle)
  uneven = closest(League(5).matches)
  expect level.outcome(:blue) == :drew and uneven.outcome(:blue) == :drew
  expect closest([level, uneven]) == level
  expect closest([uneven, level]) == level
}

test "no finished match ends closer than the closest" {
  matches = League(u64(each(0..8))).matches
  finished = matches.filter(game => Side.all.all(side => not game.journey(side).ran_out()))
  margins = finished.map(game => (game.journey(:blue).score() - game.journey(:red).score()).abs())
  best = closest(matches)
  expect finished.has(best)
  expect margins.min() == (best.journey(:blue).score() - best.journey(:red).score()).abs()
}

test "each entrant plays red against every habit before it, and changes no earlier match" (
  seed: u64,
  rules: [List<rule.Rule>; 3],
) {
  set_time_limit(120s)
  var played = League(seed)
  for at, name in ["One", "Two", "Three"] {
    before = copy played
    newcomer = Habit.entered(Entrant { name, rules: rules[at] })
    played.enter(newcomer)
    expect played.matches[..before.matches.size] == before.matches
    added = played.matches[before.matches.size..]
    expect added.map(game => game.habit(:blue)) == before.habits
    expect added.all(game => game.habit(:red) == newcomer)
  }

  expect played.matches.size == 45
  expect Set.of(played.matches.map(game => game.season.forecasts)).size == 45
}

test "every town sets out with the league's hay, entrants included" {
  hay = each(0, 7, 99)
  var played = League(1, hay)
  played.enter(marcher("Onward"))

  // The frost catches nobody on the first night.
  expect played.matches.all(game => Side.all.all(side => game.journey(side).days[0].hay == hay))
}

test "the hay doesn't change the seasons that are dealt" {
  seasons = [6, each(0, 99)].map(hay => {
    var played = League(1, hay)
    played.enter(marcher("Onward"))
    played.matches.map(game => game.season)
  })

  expect seasons[0] == seasons[1]
}

test "habits that are level on points and suppers stay in the order that they entered" {
  entrants = ["Zed", "Abe"].map(name => marcher(name))
  habits = regulars[..] + entrants
  expect standings(habits, []).map(row => row.habit) == habits
}

test "a watched habit's closest match is one of its own, with as few towns run out as can be" {
  matches = League(u64(each(0..4))).matches
  for one in regulars {
    for other in regulars {
      theirs = matches.filter(game => {
        [one, other].all(habit => Side.all.any(side => game.habit(side) == habit))
      })

      best = theirs.min_by(game => {
        (blue, red) = (game.journey(:blue), game.journey(:red))
        nightly = List.filled_by(12, day => blue.score_after(day + 1) - red.score_after(day + 1))
        out = [blue, red].count(trip => trip.ran_out())
        (out, nightly[11].abs(), nightly.sum(gap => gap.abs()))
      })

      expect closest(matches, if one == other { [one] } else { [one, other] }) == best
    }
  }
}
