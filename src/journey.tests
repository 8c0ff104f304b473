import ./entry
import ./habit { Aim, Outlook }
import ./samples { sample_season, wayward_season }

test "a town that stands still runs out within four nights, wherever it starts" (seed: u32) {
  journey = travel(sample_season(seed), :stay)
  expect journey.ran_out() and journey.days.size <= 4
}

test "each tortoise behind the frost eats a bale, and the journey ends when they're gone" (
  seed: u32,
  habit: Habit,
  hay_store: Bales,
) {
  var hay: Int = each(6, hay_store)
  journey = travel(sample_season(seed), habit, hay)
  for number, day in journey.days {
    expect hay >= 0
    for spot in day.dusk().spots {
      if spot.x < 68 + 112 * number { hay -= 1 }
    }

    expect day.hay == hay
  }

  stopped_short = journey.days[journey.days.size - 1].dusk().spots.all(spot => spot.x < 1300)
  expect journey.ran_out()
    == (hay < 0 or stopped_short or steps_taken(sample_season(seed), journey) == 0)
  expect journey.days.any(day => day.run_out == :no_hay) == (hay < 0)
  expect journey.days.any(day => day.run_out == :short_of_pasture) == (hay >= 0 and stopped_short)
  expect hay < 0 or journey.days.size == 12
}

// The times that a house has moved, other than on a whim.
fn steps_taken(season: Season, journey: Journey) -> Int {
  var steps = 0, before = season.start
  for hour in journey.days.flat_map(day => day.hours) {
    moved = Resident.all.filter(who => hour.plan.at(who) != before.at(who))
    steps += moved.count(who => hour.aims[Int(who)] is not :wander(_))
    before = hour.plan
  }

  steps
}

test "with hay to spare, a town that stands still runs out on the twelfth night" (seed: u32) {
  habit = each(Habit.stay, :entered(entry.read("Sit tight\nrest", [])))
  days = travel(sample_season(seed), habit, 99).days
  expect days.find_where(day => day.ran_out()) == 11 and days[11].hay > 0
}

test "a town that walks, but stops short of the pasture, runs out on the twelfth night" {
  dawdler = entry.read("Dawdle\nif bakery and frost within 100 and morning: march\nrest", [])
  journey = travel(sample_season(1), :entered(dawdler), 99)
  expect journey.days.find_where(day => day.ran_out()) == 11
  expect journey.days[11].run_out == :short_of_pasture
  expect journey.days[11].dusk().spots.all(spot => spot.x < pasture)
}

test "a town that stands still runs out, even if whims carry it into the pasture" {
  journey = travel(wayward_season(), :entered(entry.read("Sit tight\nrest", [])), 99)
  expect journey.days.find_where(day => day.ran_out()) == 11 and journey.days[11].hay > 0
  expect journey.days[11].dusk().spots.any(spot => spot.x >= pasture)
  expect journey.days[11].run_out == :stood_still
}

test "more hay never ends a journey sooner, and changes nothing but the hay" (
  seed: u32,
  habit: Habit,
  one: Bales,
  other: Bales,
) {
  less = travel(sample_season(seed), habit, min(one, other))
  more = travel(sample_season(seed), habit, max(one, other))
  expect less.days.size <= more.days.size and (less.ran_out() or not more.ran_out())
  has_walked = steps_taken(sample_season(seed), less) > 0
  for number, day in less.days {
    hay = day.hay + (one - other).abs()

    // A town that's saved by the extra hay is still judged on the same walk.
    is_saved = day.hay < 0 <= hay
    run_out = if is_saved {
      run_out_reason(number, hay, day.dusk(), has_walked)
    } else {
      day.run_out
    }

    expect more.days[number] == Day { ..day, hay, run_out }
  }
}

test "each day starts where the last one stopped" (seed: u32, habit: Habit) {
  season = sample_season(seed)
  var before = season.start
  for day in travel(season, habit).days {
    for me in Resident.all { expect day.hours[0].plan.at(me).is_within(35, before.at(me)) }
    before = day.dusk()
  }
}

test "a friend who has never come to supper is missed most" {
  friendships = [Resident.twins, :post, :library].map(friend => Friendship(:bakery, friend))
  nights: List<List<Friendship>> = [[friendships[1]], [friendships[0]]]
  expect friends_by_longing(:bakery, friendships, nights) == [:library, :post, :twins]
}

test "a tortoise has its whim first, and then the habit steers by that day's town" (
  seed: u32,
  habit: Habit,
) {
  season = sample_season(seed)
  days = travel(season, habit).days
  var now = season.start
  for number, day in days {
    last_night = now
    nights = days[..number].map(earlier => earlier.suppers)
    frost = 68 + 112 * number
    for hour, record in day.hours {
      for me in Resident.all {
        whim = season.forecasts[number].whims[Int(me)]
        friends = friends_by_longing(me, season.friendships, nights)
        outlook = Outlook { me, hour, weather: day.weather, frost, now, last_night, friends }
        has_whim = hour < whim.hours and habit != :stay
        expect record.aims[Int(me)]
          == if has_whim { Aim.wander(whim.toward) } else { habit.aim(outlook) }
      }

      now = record.plan
    }
  }
}
