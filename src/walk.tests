import ./journey
import ./samples { sample_season }
import ./season { Patch }

test "no tortoise outruns its pace, moves while it waits or crowds another, on any day" (
  seed: u32,
  habit: Habit,
) {
  season = sample_season(seed)
  var before = season.start
  for day in journey.travel(season, habit).days {
    for hour in day.hours {
      for me in Resident.all {
        here = hour.plan.at(me)
        expect here.is_within(me.pace * day.weather.pace / 100, before.at(me))
        expect hour.plan.spots.count(spot => spot.is_within(66, here)) == 1
        if hour.aims[Int(me)] is :rest | :wait_for(_) { expect here == before.at(me) }
      }

      before = hour.plan
    }
  }
}

test "marsh and cold both slow a tortoise" {
  column = StreetPlan { spots: array_of(house => Spot { x: house * 200, y: 100 }) }
  marsh = Patch { ground: :marsh, middle: column.at(:bakery), radius: 50 }
  meadow = Season { ..sample_season(1), patches: [] }
  marching = [Aim.march; house_count]
  expect walk_hour(meadow, :fine, column, marching).at(:bakery).x == 24
  expect walk_hour(meadow, :cold, column, marching).at(:bakery).x == 18
  expect walk_hour(Season { ..meadow, patches: [marsh] }, :fine, column, marching).at(:bakery).x
    == 10
}
