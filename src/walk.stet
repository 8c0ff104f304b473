// A day's walk, an hour at a time: from what each house aims for to where its tortoise gets.
import arrays
import ./habit { Aim, Habit, Outlook }
import ./season { Forecast, Season, Weather, hours_per_day }
import ./town { Easting, Resident, Southing, Spot, StreetPlan, elbow_room, house_count }

// What each house aimed for during an hour, and where they all stood at the end of it.
pub data Hour { aims: [Aim; house_count], plan: StreetPlan }

// A house that follows another aims this far ahead of it, or two that followed each other would
// never get anywhere.
const lead = 62

// Sixteen compass points, in hundredths, rounded down so that no step is longer than a stride.
const headings = [
  (100, 0),
  (92, 38),
  (92, -38),
  (70, 70),
  (70, -70),
  (38, 92),
  (38, -92),
  (0, 100),
  (0, -100),
  (-38, 92),
  (-38, -92),
  (-70, 70),
  (-70, -70),
  (-92, 38),
  (-92, -38),
  (-100, 0),
]

// `friends` has a list for each resident, with the most missed friend first.
pub fn walk_day(
  season: Season,
  forecast: Forecast,
  habit: Habit,
  dawn: StreetPlan,
  friends: [List<Resident>],
) -> List<Hour> {
  claim result.size == hours_per_day
  claim if habit == :stay {
    every hour in result { hour.plan == dawn }
  }

  var hours = List<Hour>(), plan = dawn
  for hour in 0..hours_per_day {
    var aims = [Aim.rest; house_count]
    if habit != :stay {
      aims = arrays.filled_by(house => {
        whim = forecast.whims[house]
        if hour < whim.hours { return Aim.wander(whim.toward) }
        habit.aim(Outlook {
          me: Resident.all[house],
          hour,
          weather: forecast.weather,
          now: plan,
          last_night: dawn,
          friends: friends[house],
        })
      })

      plan = walk_hour(season, forecast.weather, plan, aims)
    }

    hours.push(Hour { aims, plan })
  }

  hours
}

// The house in front moves first, which makes room for those behind it.
fn walk_hour(
  season: Season,
  weather: Weather,
  before: StreetPlan,
  aims: [Aim; house_count],
) -> StreetPlan {
  var plan = before
  for me in Resident.all.sorted_by(resident => -before.at(resident).x) {
    toward = goal(aims[Int(me)], me, before) else continue
    stride = me.pace * weather.pace * season.ground_at(before.at(me)).pace / 10_000
    plan.spots[Int(me)] = step(me, plan, toward, stride)
  }

  plan
}

// Returns none if the tortoise is to stand still.
fn goal(aim: Aim, me: Resident, plan: StreetPlan) -> Spot? {
  match aim {
    :rest | :wait_for(_) => none
    :march => ahead_of(plan.at(me))
    :wander(toward) => ahead_of(Spot { x: plan.at(me).x, y: toward })
    :follow(other) => ahead_of(plan.at(other))
    :gather => ahead_of(plan.middle())
  }
}

// Nobody aims past the far end of the pasture.
fn ahead_of(spot: Spot) -> Spot {
  Spot { x: min(spot.x + lead, town.valley_length), y: spot.y }
}

// Takes whichever whole or half stride ends nearest to `toward` and crowds nobody, if any helps.
fn step(me: Resident, plan: StreetPlan, toward: Spot, stride: Int) -> Spot {
  from = plan.at(me)
  var best = from
  for length in [stride, stride / 2] {
    for (east, south) in headings {
      x = Easting.of(from.x + east * length / 100) else continue
      y = Southing.of(from.y + south * length / 100) else continue
      to = Spot { x, y }
      is_nearer = to.squared_distance(toward) < best.squared_distance(toward)
      if is_nearer and has_room(me, to, plan) { best = to }
    }
  }

  best
}

fn has_room(me: Resident, spot: Spot, plan: StreetPlan) -> Bool {
  Resident.all.all(other => other == me or not plan.at(other).is_within(elbow_room, spot))
}
