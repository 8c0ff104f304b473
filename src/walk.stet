// A day's walk, an hour at a time: from what each house aims for to where its tortoise gets.
import ./fixed { array_of }
import ./habit { Aim, Habit, Outlook }
import ./season { Forecast, Season, Weather, hours_per_day }
import ./town {
  Easting, Resident, Southing, Spot, StreetPlan, are_within, elbow_room, house_count, is_roomy,
}

// What each house aimed for during an hour, and where they all stood at the end of it.
pub data Hour { aims: [Aim; house_count], plan: StreetPlan }

// A house that keeps company still ambles this far toward the pasture each hour, or two that
// followed each other would never get anywhere. One that marches aims further than it can walk.
const amble = 18
const hurry = 40

// A house that's ahead of its companion slows to this, but doesn't turn back.
const dawdle = 4

// Tortoises like to be about this far apart. They edge away from anyone who is nearer, which keeps
// a close town from jamming.
const comfortable = 80

// The hardest that a companion draws a house, in paces an hour.
const strongest_pull = 30

// Where a house would like to be in an hour. It may be outside the valley.
data Goal { x: Int, y: Int }

// Sixteen compass points, in hundredths, rounded down so that no step is longer than a stride.
const headings = [
  (100, 0),
  (92, 38),
  (92, -38),
  (70, 70),
  (70, -70),
  (38, 92),
  (38, -92),
  (0, 100),
  (0, -100),
  (-38, 92),
  (-38, -92),
  (-70, 70),
  (-70, -70),
  (-92, 38),
  (-92, -38),
  (-100, 0),
]

// Whether an hour could follow `before`: no tortoise goes further than the weather and the ground
// under it allow, and one that's resting or waiting doesn't move.
pub spec fn keeps_pace(season: Season, weather: Weather, before: StreetPlan, hour: Hour) -> Bool {
  every who: Resident {
    from = before.spots[Int(who)]
    to = hour.plan.spots[Int(who)]
    if hour.aims[Int(who)] is :rest | :wait_for(_) {
      to == from
    } else {
      are_within(who.pace * weather.pace * season.ground_at(from).pace / 10_000, from, to)
    }
  }
}

// Whether each of these hours could follow the last, beginning from `dawn`.
pub spec fn is_walkable(season: Season, weather: Weather, dawn: StreetPlan, hours: [Hour]) -> Bool {
  opaque
  every at, hour in hours {
    keeps_pace(season, weather, if at == 0 { dawn } else { hours[at - 1].plan }, hour)
  }
}

// In each of these hours, each house stayed where it was, unless its tortoise had a whim.
pub spec fn stands_still(dawn: StreetPlan, hours: [Hour]) -> Bool {
  every at, hour in hours {
    before = if at == 0 { dawn } else { hours[at - 1].plan }
    every house in 0..8 {
      hour.plan.spots[house] == before.spots[house] or hour.aims[house] is :wander(_)
    }
  }
}

// Whether any house moved in these hours, other than on its tortoise's whim.
pub fn has_walked(dawn: StreetPlan, hours: [Hour]) -> Bool {
  claim result == not stands_still(dawn, hours)

  for at, hour in hours {
    before = if at == 0 { dawn } else { hours[at - 1].plan }
    for house, aim in hour.aims {
      if aim is not :wander(_) and hour.plan.spots[house] != before.spots[house] { return true }
    }
  }

  false
}

// `friends` has a list for each resident, with the most missed friend first.
pub fn walk_day(
  season: Season,
  forecast: Forecast,
  frost: Int,
  habit: Habit,
  dawn: StreetPlan,
  friends: [List<Resident>],
) -> List<Hour> {
  claim result.size == hours_per_day
  claim is_walkable(season, forecast.weather, dawn, result)
  claim if is_roomy(dawn) {
    every hour in result { is_roomy(hour.plan) }
  }

  claim if habit == :stay {
    every hour in result { hour.plan == dawn }
  }

  var hours = List<Hour>(), plan = dawn
  for hour in 0..hours_per_day {
    invariant hours.size == hour and plan == if hour == 0 { dawn } else { hours[hour - 1].plan }

    // Under "Stay where it's nice", the tortoises don't even have their whims, so nobody moves at
    // all. Any other habit is only asked once a whim is over, even one that always says to rest.
    var aims = [Aim.rest; house_count]
    if habit != :stay {
      aims = array_of(house => {
        whim = forecast.whims[house]
        if hour < whim.hours { return Aim.wander(whim.toward) }
        habit.aim(Outlook {
          me: Resident.all[house],
          hour,
          weather: forecast.weather,
          frost,
          now: plan,
          last_night: dawn,
          friends: friends[house],
        })
      })

      plan = walk_hour(season, forecast.weather, plan, aims)
    }

    hours.push(Hour { aims, plan })
  }

  hours
}

// The house in front moves first, which makes room for those behind it.
fn walk_hour(
  season: Season,
  weather: Weather,
  before: StreetPlan,
  aims: [Aim; house_count],
) -> StreetPlan {
  claim keeps_pace(season, weather, before, Hour { aims, plan: result })
  claim if is_roomy(before) { is_roomy(result) }

  var plan = before
  order = Resident.all.sorted_by(resident => -before.at(resident).x)
  for at, me in order {
    invariant every later in at..order.size { plan.at(order[later]) == before.at(order[later]) }
    invariant keeps_pace(season, weather, before, Hour { aims, plan })
    invariant if is_roomy(before) { is_roomy(plan) }

    toward = goal(aims[Int(me)], me, before) else continue
    stride = me.pace * weather.pace * season.ground_at(before.at(me)).pace / 10_000
    plan.spots[Int(me)] = step(me, plan, toward, stride)
  }

  plan
}

// Returns none if the tortoise is to stand still.
fn goal(aim: Aim, me: Resident, plan: StreetPlan) -> Goal? {
  claim (result is none) == (aim is :rest | :wait_for(_))

  here = plan.at(me)
  var wish = match aim {
    :rest | :wait_for(_) => return none
    :march => Goal { x: here.x + hurry, y: here.y }
    :wander(toward) => Goal {
      x: here.x + amble,
      y: here.y + (toward - here.y).clamp(-amble, amble),
    }
    :follow(other) => amble_near(here, plan.at(other))
    :gather => amble_near(here, plan.middle())
  }

  for spot in plan.spots {
    distance = here.distance(spot)
    if 0 < distance < comfortable { wish.shift(spot, here, comfortable - distance) }
  }

  wish
}

fn amble_near(here: Spot, companion: Spot) -> Goal {
  var wish = Goal { x: here.x + amble, y: here.y }
  distance = here.distance(companion)
  if distance > comfortable {
    wish.shift(here, companion, min(distance - comfortable, strongest_pull))
  }

  wish.x = max(wish.x, here.x + dawdle)
  wish
}

// Moves the goal by `paces`, in the direction that leads from one spot to the other.
fn Goal.shift(edit self, from: Spot, to: Spot, paces: Int) {
  require from != to

  @x += (to.x - from.x) * paces / from.distance(to)
  @y += (to.y - from.y) * paces / from.distance(to)
}

fn Goal.squared_distance(self, spot: Spot) -> Int { (@x - spot.x).pow(2) + (@y - spot.y).pow(2) }

// Takes whichever stride, or part of one, ends nearest to `toward` and crowds nobody, if any helps.
fn step(me: Resident, plan: StreetPlan, toward: Goal, stride: Size) -> Spot {
  claim is_free_step(me, plan, stride, result)

  from = plan.at(me)
  var best = from
  for length in [stride, stride * 2 / 3, stride / 3] {
    for (east, south) in headings {
      proof heading_is_short(east, south, length, stride)
      x = Easting.of(from.x + east * length / 100) else continue
      y = Southing.of(from.y + south * length / 100) else continue
      to = Spot { x, y }
      is_nearer = toward.squared_distance(to) < toward.squared_distance(best)
      if is_nearer and has_room(me, to, plan) { best = to }
    }
  }

  best
}

// The tortoise stays put, or else goes no more than a stride, to a spot that crowds nobody.
spec fn is_free_step(me: Resident, plan: StreetPlan, stride: Int, to: Spot) -> Bool {
  to == plan.at(me) or (are_within(stride, plan.at(me), to) and is_clear(me, to, plan))
}

spec fn is_clear(me: Resident, spot: Spot, plan: StreetPlan) -> Bool {
  every other in 0..house_count {
    other == Int(me) or not are_within(66, plan.spots[other], spot)
  }
}

// Rounding toward zero never makes a step longer than the stride.
proof fn heading_is_short(east: Int, south: Int, length: Int, stride: Int) {
  require east * east + south * south <= 10_000, 0 <= length <= stride

  spec across = east * length / 100
  spec down = south * length / 100
  claim across * across + down * down <= stride * stride

  prove 10_000 * across * across <= east * east * length * length
  prove 10_000 * down * down <= south * south * length * length
}

fn has_room(me: Resident, spot: Spot, plan: StreetPlan) -> Bool {
  claim result == is_clear(me, spot, plan)

  Resident.all.all(other => other == me or not plan.at(other).is_within(elbow_room, spot))
}
