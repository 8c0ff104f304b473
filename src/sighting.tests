import ./fixed { array_of }
import ./habit { Aim }
import ./samples { sample_season }
import ./season { Patch, Weather }
import ./town { Spot }
import ./walk { Hour }

const pair = Friendship(:bakery, :widower)

// The houses stand well apart along the north side, ahead of the frost for the first few days.
const row = StreetPlan { spots: array_of(house => Spot { x: 1200 - house * 125, y: 0 }) }

// A day on which every house stands at `plan`, and the bakery aims for `aim` for some hours.
fn day_at(plan: StreetPlan, aim: Aim = :rest, hours: Int = 0) -> Day {
  Day {
    weather: :fine,
    hours: List.filled_by(hours_per_day, hour => Hour {
      aims: array_of(house => if house == 0 and hour < hours { aim } else { Aim.rest }),
      plan,
    }),
    suppers: [],
    hay: 6,
  }
}

fn bakery_at(x: Int, y: Int) -> StreetPlan {
  var plan = row
  plan.spots[0] = Spot { x, y }
  plan
}

// A night at the first of these stops, and then a day on which the bakery reaches the next one each
// hour, until it's at the last.
fn walk_through(stops: [(Int, Int)], aim: Aim = :march, hours: Int = 8) -> List<Day> {
  plans = stops.map(((x, y)) => bakery_at(x, y))
  var day = day_at(plans[0], aim, hours)
  for at in 0..hours_per_day { day.hours[at].plan = plans[min(at + 1, plans.size - 1)] }
  [day_at(plans[0]), day]
}

// One day for each letter: "s" if the bakery had supper with the widower, and "-" if not.
fn nights(pattern: Str) -> List<Day> {
  pattern.bytes.map(night => Day { ..day_at(row), suppers: if night == 's' { [pair] } else { [] } })
}

// All that could be said of the last of these days, if it has `words` in it.
fn said(days: [Day], words: Str, rival: (Int, Int) = (0, 0)) -> List<Text> {
  marsh = Patch { ground: :marsh, middle: Spot { x: 1200, y: 200 }, radius: 20 }
  season = Season { ..sample_season(1), friendships: [pair], patches: [marsh] }
  scene = Scene { season, days, rival_score_before: rival.0, rival_score: rival.1 }
  scene.sightings().map(sighting => sighting.sentence()).filter(line => line.contains(words))
}

test "waiting takes two hours of standing still, and 'again' takes an earlier day of it" {
  still = day_at(row)
  waiting = day_at(row, :wait_for(:widower), 2)
  expect said([still, day_at(row, :wait_for(:widower), 1)], "waited") == []
  expect said([day_at(bakery_at(1190, 0)), waiting], "waited") == []
  expect said([still, waiting], "waited") == ["Bakery waited for the widower."]
  expect said([still, waiting, still, waiting], "again") == ["Bakery waited for the widower again."]
  expect said([still, day_at(row, :wait_for(:twins), 2), waiting], "again") == []
}

test "how the day's walk went" {
  eastward = List.filled_by(9, hour => (1200 + 10 * hour, 0))
  expect said(walk_through(eastward, :follow(:twins), 4), "steered") == []
  expect said(walk_through(eastward, :follow(:twins), 5), "steered")
    == ["Bakery steered by the twins most of the day."]

  southward = List.filled_by(5, hour => (1200, 15 * hour))
  expect said(walk_through(southward, :wander(90), 3), "ideas") == []
  expect said(walk_through(southward, :wander(90), 4), "ideas")
    == ["Crumpet had ideas, and took the bakery south all morning."]
  expect said(walk_through(southward.reversed(), :wander(0), 4), "ideas")
    == ["Crumpet had ideas, and took the bakery north all morning."]

  expect said(walk_through([(1200, 200)]), "hours")
    == ["Bakery spent a good eight hours in the marsh."]
  crossing = List.filled_by(9, hour => (1165 + 8 * hour, 200))
  expect said(walk_through(crossing), "hours") == ["Bakery spent a good four hours in the marsh."]
}

test "a tortoise that turned back, or kept level for an hour, didn't go south all morning" {
  noon = each(51, 54)
  stops = [(1200, 0), (1218, 18), (1236, 36), (1254, 54), (1272, noon)]
  expect said(walk_through(stops, :wander(54), 4), "all morning") == []
}

test "a house that stood still most of the day didn't steer by anyone" {
  stops = [(1200, 0), (1210, 0), (1220, 0), (1230, 0), (1240, 0)]
  expect said(walk_through(stops.first_items(each(1, 5)), :follow(:twins)), "steered") == []
}

test "a house that reaches the marsh with three hours to go doesn't spend four in it" {
  stops = List.filled_by(9, hour => (1130 + 10 * hour, 200))
  expect said(walk_through(stops), "hours") == ["Bakery spent a good three hours in the marsh."]
  expect said(walk_through(List.filled_by(9, hour => (1120 + 10 * hour, 200))), "hours") == []
}

test "only the first house into the pasture is announced" {
  there = day_at(bakery_at(pasture, 0))
  expect said([day_at(bakery_at(pasture - 1, 0))], "pasture") == []
  expect said([there], "pasture")
    == ["Bakery slept in the winter pasture before the rest of the town."]
  expect said([there, day_at(row), there], "pasture") == []
}

test "runs of nights are counted exactly" {
  expect said(nights("s-sss"), "dined")
    == ["Bakery and the widower have dined three nights running."]
  expect said(nights("s----s"), "dined")
    == ["Bakery and the widower dined after four nights apart."]
  expect said(nights("---s"), "Bakery and")
    == ["Bakery and the widower had their first supper together."]
  expect said(nights("-s--"), "for the bakery")
    == ["No company for the bakery, two nights running."]
  expect said(nights("---s"), "for the bakery") == []
}

test "a supper that nearly happened" {
  expect said([day_at(bakery_at(1196, 0))], "missed")
    == ["Bakery and the widower missed supper by one pace."]
  expect said([day_at(bakery_at(1195, 0))], "missed") == []
  expect said([Day { ..day_at(bakery_at(1195, 0)), weather: :rain }], "rain")
    == ["Only the rain kept the bakery from the widower."]
  expect said([Day { ..day_at(bakery_at(1196, 0)), weather: :rain }], "rain") == []
}

test "strangers don't miss a supper, and nor do friends who are just within reach" {
  (x, weather, sighting, is_true_of_friends) = each(
    (1196, Weather.fine, Sighting.near_miss(pair, 1), true),
    (1195, Weather.fine, Sighting.near_miss(pair, 0), false),
    (1195, Weather.rain, Sighting.rained_off(pair), true),
  )

  are_friends = each(true, false)
  season = Season { ..sample_season(1), friendships: if are_friends { [pair] } else { [] } }
  days = [Day { ..day_at(bakery_at(x, 0)), weather }]
  scene = Scene { season, days, rival_score_before: 0, rival_score: 0 }
  expect scene.happened(sighting) == (are_friends and is_true_of_friends)
}

test "the town as a whole" {
  expect said(nights("s"), "counted") == ["I counted one supper."]
  expect said(nights("s"), "Nobody") == []
  everyone = Resident.all[1..].map(friend => Friendship(:bakery, friend))
  feast = Day { ..day_at(row), suppers: everyone }
  expect said([feast], "Nobody") == ["Nobody in the town ate alone."]
  expect said([day_at(row), feast], "lead", rival: (1, 6)) == ["Into the lead, 7 suppers to 6."]
  expect said([day_at(row), feast], "lead", rival: (1, 7)) == []
  expect said([feast, feast], "lead", rival: (1, 6)) == []
  expect said([day_at(row), Day { ..feast, hay: -1, run_out: :no_hay }], "lead", rival: (1, 6))
    == []
  expect said([day_at(row), Day { ..feast, run_out: :short_of_pasture }], "lead", rival: (1, 6))
    == []
}

test "hay and its end" {
  behind = day_at(bakery_at(0, 0))
  expect said([Day { ..behind, hay: 0 }], "Frost")
    == ["Frost caught one house. Hay left: no bales."]
  expect said([Day { ..behind, hay: 0 }], "run out") == []
  expect said([Day { ..behind, hay: -1, run_out: :no_hay }], "Frost") == []
  expect said([Day { ..behind, hay: -1, run_out: :no_hay }], "run out")
    == ["The grazing has run out."]
}

test "a town that runs out with hay that has lasted is told why, if no house is in the pasture" {
  (x, hay, words) = each(
    (1299, 18, "No house is in the pasture, so the grazing has run out."),
    (1299, 0, "No house is in the pasture, so the grazing has run out."),
    (1299, -1, "The grazing has run out."),
    (1300, 18, "The grazing has run out."),
  )

  dusk = bakery_at(x, 0)
  run_out = journey.run_out_reason(11, hay, dusk, has_walked: false)
  expect said([Day { ..day_at(dusk), hay, run_out }], "run out") == [words]
}

test "the hay left is in words up to twelve, and then in figures" {
  (left, words) = each((1, "one bale"), (12, "twelve bales"), (13, "13 bales"), (98, "98 bales"))
  expect Sighting.ate_hay(1, left).sentence() == "Frost caught one house. Hay left: {words}."
}
