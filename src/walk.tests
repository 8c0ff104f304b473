import ./journey
import ./samples { sample_season }
import ./season { Ground, Patch }

test "no tortoise outruns its pace, moves while it waits or crowds another, on any day" (
  seed: u32,
  habit: Habit,
) {
  season = sample_season(seed)
  var before = season.start
  for day in journey.travel(season, habit).days {
    for hour in day.hours {
      for me in Resident.all {
        here = hour.plan.at(me)
        expect here.is_within(me.pace * day.weather.pace / 100, before.at(me))
        expect hour.plan.spots.count(spot => spot.is_within(66, here)) == 1
        if hour.aims[Int(me)] is :rest | :wait_for(_) { expect here == before.at(me) }
      }

      before = hour.plan
    }
  }
}

test "marsh and cold both slow a tortoise" {
  column = StreetPlan { spots: array_of(house => Spot { x: house * 200, y: 100 }) }
  marsh = Patch { ground: :marsh, middle: column.at(:bakery), radius: 50 }
  meadow = Season { ..sample_season(1), patches: [] }
  marching = [Aim.march; house_count]
  expect walk_hour(meadow, :fine, column, marching).at(:bakery).x == 24
  expect walk_hour(meadow, :cold, column, marching).at(:bakery).x == 18
  expect walk_hour(Season { ..meadow, patches: [marsh] }, :fine, column, marching).at(:bakery).x
    == 10
}

test "each weather and each ground sets the pace" {
  (weather, ground, paces) = each(
    (Weather.warm, Ground.meadow, 34),
    (:fine, :meadow, 29),
    (:rain, :meadow, 27),
    (:fog, :meadow, 27),
    (:cold, :meadow, 21),
    (:fine, :scree, 20),
    (:fine, :clover, 17),
    (:fine, :marsh, 13),
  )

  column = StreetPlan { spots: array_of(house => Spot { x: house * 200, y: 100 }) }
  patch = Patch { ground, middle: column.at(:post), radius: 50 }
  season = Season { ..sample_season(1), patches: [patch] }
  after = walk_hour(season, weather, column, [Aim.march; house_count])
  expect after.at(:post) == Spot { x: 600 + paces, y: 100 }
}

test "a house heads for what it aims for, but doesn't turn back for a companion" {
  // The twins are south-west of the post office, and everyone else is along the north side.
  var plan = StreetPlan { spots: array_of(house => Spot { x: 200 + house * 100, y: 0 }) }
  plan.spots[Int(Resident.post)] = Spot { x: 500, y: 160 }
  plan.spots[Int(Resident.twins)] = Spot { x: 400, y: 230 }
  (aim, southward) = each(
    (Aim.march, 0),
    (:wander(0), -1),
    (:wander(230), 1),
    (:follow(:lighthouse), -1),
    (:follow(:twins), 1),
    (:gather, -1),
  )

  var aims = [Aim.rest; house_count]
  aims[Int(Resident.post)] = aim
  after = walk_hour(Season { ..sample_season(1), patches: [] }, :fine, plan, aims).at(:post)
  expect after.x > 500 and (after.y - 160).sign() == southward
}
