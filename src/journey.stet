// One town's whole season: walk, graze and have supper, until the days or the grazing run out.
import ./habit { Habit }
import ./season { Season, Weather, day_count, hours_per_day }
import ./supper
import ./town { Friendship, Resident, StreetPlan, is_roomy }
import ./walk { Hour }

// The winter pasture begins here.
pub const pasture = 1300

// The hay that a town sets out with. A tortoise that ends the day behind the frost eats a bale.
pub type Bales = Int where 0 <= it <= 99
pub const usual_hay = 6

const frost_pace = 112

// Days are counted from 0, and the frost reaches the edge of the pasture on the last.
pub fn frost_line(day: Int) -> Int {
  claim result == 68 + 112 * day

  pasture - (day_count - 1 - day) * frost_pace
}

// How many tortoises the frost has caught. The numbers are written out again, so that a slip in the
// constants above can't change the claims too.
pub spec fn caught(dusk: StreetPlan, day: Int) -> Int {
  dusk.spots.count(spot => spot.x < 68 + 112 * day)
}

// The bales that the town has on the morning of a day.
pub spec fn hay_before(hay_store: Int, days: [Day], day: Int) -> Int {
  if 0 < day <= days.size { days[day - 1].hay } else { hay_store }
}

pub fn bales_needed(dusk: StreetPlan, day: Int) -> Int {
  claim result == caught(dusk, day)
  claim if result < 8 { dusk.spots.any(spot => spot.x >= frost_line(day)) }

  dusk.spots.count(spot => spot.x < frost_line(day))
}

type Hours = List<Hour> where it.size == hours_per_day

// Why a town ran out of grazing.
pub type RunOut =
  | no_hay  // It needed more bales than it had left.
  | short_of_pasture  // Its hay lasted the season, but no house is in the pasture.
  | stood_still  // Its hay lasted, and a house is in the pasture, but only whims took it there.

pub data Day {
  weather: Weather,
  hours: Hours,
  suppers: List<Friendship>,
  hay: Int,                 // The bales left that night. It's below zero if there weren't enough.
  run_out: RunOut? = none,  // Why the town ran out that night, if it did.
} where fits_night(run_out, hay, hours[hours_per_day - 1].plan)

// A day's record can't give a reason that its own hay or houses contradict.
fn fits_night(run_out: RunOut?, hay: Int, dusk: StreetPlan) -> Bool {
  reason = run_out else return hay >= 0
  match reason {
    :no_hay => hay < 0
    :short_of_pasture => hay >= 0 and is_short_of_pasture(dusk)
    :stood_still => hay >= 0 and not is_short_of_pasture(dusk)
  }
}

// No amount of hay saves a town that dawdles or stands still, but that's only judged on the last
// night. `has_walked` says whether any house has yet moved, other than on a whim.
pub fn run_out_reason(day: Int, hay: Int, dusk: StreetPlan, has_walked: Bool) -> RunOut? {
  if hay < 0 { return :no_hay }
  if day < day_count - 1 { return none }
  if is_short_of_pasture(dusk) { return :short_of_pasture }
  if has_walked { none } else { :stood_still }
}

fn is_short_of_pasture(plan: StreetPlan) -> Bool { plan.spots.all(spot => spot.x < pasture) }

pub fn Day.ran_out(self) -> Bool { @run_out is not none }

pub fn Day.dusk(self) -> StreetPlan { @hours[hours_per_day - 1].plan }

// A journey ends early on the night that the town runs out of grazing.
pub data Journey { habit: Habit, days: List<Day> }

pub fn Journey.ran_out(self) -> Bool { @days.any(day => day.ran_out()) }

// Every supper is worth one, even on the night that a town runs out.
pub spec fn suppers_shared(days: [Day], nights: Int) -> Int {
  days[..nights.clamp(0, days.size)].sum(day => day.suppers.size)
}

pub fn Journey.score(self) -> Int {
  claim result == suppers_shared(@days, @days.size)

  @days.sum(day => day.suppers.size)
}

// The suppers shared in the first `nights` nights.
pub fn Journey.score_after(self, nights: Size) -> Int {
  claim result == suppers_shared(@days, nights)

  @days.first_items(nights).sum(day => day.suppers.size)
}

// Where the houses stand on the morning of a day.
pub spec fn plan_before(season: Season, days: [Day], day: Int) -> StreetPlan {
  if 0 < day <= days.size { days[day - 1].hours[hours_per_day - 1].plan } else { season.start }
}

// No house has moved in any of these days, except on a whim.
pub spec fn stood_still(season: Season, days: [Day]) -> Bool {
  every number, day in days {
    walk.stands_still(plan_before(season, days, number), day.hours)
  }
}

// Whether a house slept in the pasture on the twelfth night. They all set out far to the west of
// it.
pub spec fn reached_pasture(days: [Day]) -> Bool {
  days.size == 12 and days[11].dusk().spots.any(spot => spot.x >= 1300)
}

pub fn travel(season: Season, habit: Habit, hay_store: Bales = usual_hay) -> Journey {
  claim result.habit == habit and 1 <= result.days.size <= day_count

  // Each night's suppers are just those of the friends who ended that day within walking distance.
  claim every number, day in result.days {
    day.weather == season.forecasts[number].weather
      and day.suppers
        == season.friendships.filter(pair => supper.can_meet(pair, day.dusk(), day.weather))
  }

  // Each day is walked from where the last one stopped, and no tortoise ever crowds another.
  claim every number, day in result.days {
    walk.is_walkable(season, day.weather, plan_before(season, result.days, number), day.hours)
  }

  // A day's walk depends on the suppers before it, but not on the hay.
  claim every number, day in result.days {
    earlier = result.days.map(it => it.suppers)[..number]
    day.hours == walk_next_day(season, habit, plan_before(season, result.days, number), earlier)
  }

  claim if is_roomy(season.start) {
    every day in result.days {
      every hour in day.hours { is_roomy(hour.plan) }
    }
  }

  // Each tortoise behind the frost eats one bale, and the town stops when there aren't enough.
  claim every number, day in result.days {
    hay_before(hay_store, result.days, number) >= 0
      and day.hay == hay_before(hay_store, result.days, number) - caught(day.dusk(), number)
  }

  // It runs out if its hay doesn't last, or it ends short of the pasture, or it has stood still all
  // season, and for no other reason.
  spec dawdled = not reached_pasture(result.days) or stood_still(season, result.days)
  claim result.ran_out() == (result.days[result.days.size - 1].hay < 0 or dawdled)

  // That night's record gives the first of those reasons that applies.
  claim every number, day in result.days {
    is_judged = number == 11 and day.hay >= 0
    (day.run_out == :no_hay) == (day.hay < 0)
      and (day.run_out == :short_of_pasture) == (is_judged and not reached_pasture(result.days))
      and (day.run_out == :stood_still) == (is_judged and reached_pasture(result.days) and dawdled)
  }

  claim result.days.size == 12 or result.days[result.days.size - 1].hay < 0

  // A town that sets out with fewer bales than tortoises can't survive a night when it's all behind
  // the frost. So if its hay lasts, it has reached the pasture.
  claim if hay_store < 8 and result.days[result.days.size - 1].hay >= 0 {
    reached_pasture(result.days)
  }

  claim if habit == :stay { result.ran_out() }

  var days = List<Day>(), dawn = season.start, hay = hay_store, has_walked = false
  var nights = List<List<Friendship>>()
  for number in 0..day_count {
    invariant days.size == number and 0 <= hay <= hay_store
    invariant if number > 0 {
      days[number - 1].dusk() == dawn and bales_needed(dawn, number - 1) <= hay_store
    }

    invariant hay == hay_before(hay_store, days, number)
      and dawn == plan_before(season, days, number)
    invariant has_walked == not stood_still(season, days)
    invariant nights == days.map(day => day.suppers)
    invariant every at, day in days {
      day.hours == walk_next_day(season, habit, plan_before(season, days, at), nights[..at])
    }

    forecast = season.forecasts[number]
    hours = walk_next_day(season, habit, dawn, nights)
    dusk = hours[hours_per_day - 1].plan
    hay -= bales_needed(dusk, number)
    suppers = supper.suppers(season.friendships, dusk, forecast.weather)
    nights.push(suppers)
    has_walked = has_walked or walk.has_walked(dawn, hours)
    run_out = run_out_reason(number, hay, dusk, has_walked)
    days.push(Day { weather: forecast.weather, hours, suppers, hay, run_out })
    if run_out is not none { break }
    dawn = dusk
  }

  Journey { habit, days }
}

// More hay never makes a town run out sooner, and changes no step or supper of the days that it
// would have walked with less.
pub proof fn more_hay_does_no_harm(season: Season, habit: Habit, less: Bales, more: Bales) {
  require less <= more

  spec lean = travel(season, habit, less)
  spec rich = travel(season, habit, more)
  claim lean.days.size <= rich.days.size
  claim if rich.ran_out() { lean.ran_out() }
  claim every number, day in lean.days {
    day.hours == rich.days[number].hours and day.suppers == rich.days[number].suppers
  }

  days_agree(season, habit, less, more, min(lean.days.size, rich.days.size))
}

proof fn days_agree(season: Season, habit: Habit, less: Bales, more: Bales, count: Int) {
  spec lean = travel(season, habit, less).days
  spec rich = travel(season, habit, more).days

  require 0 <= count

  claim if count <= lean.size and count <= rich.size {
    every number in 0..count {
      lean[number].hours == rich[number].hours
        and lean[number].suppers == rich[number].suppers
        and rich[number].hay - lean[number].hay == more - less
    }
  }

  if 0 < count <= min(lean.size, rich.size) {
    days_agree(season, habit, less, more, count - 1)
    prove lean.map(day => day.suppers)[..count - 1] == rich.map(day => day.suppers)[..count - 1]
  }
}

// `nights` has the suppers of each day so far.
fn walk_next_day(
  season: Season,
  habit: Habit,
  dawn: StreetPlan,
  nights: [List<Friendship>],
) -> List<Hour> {
  friends = Resident.all.map(me => friends_by_longing(me, season.friendships, nights))
  walk.walk_day(
    season,
    season.forecasts[nights.size],
    frost_line(nights.size),
    habit,
    dawn,
    friends,
  )
}

// Puts the friend whose last supper with `me` was longest ago first.
fn friends_by_longing(
  me: Resident,
  friendships: [Friendship],
  nights: [List<Friendship>],
) -> List<Resident> {
  mine = friendships.filter(pair => pair.includes(me))
  by_last_supper =
    mine.sorted_by(pair => nights.find_last_where(suppers => suppers.has(pair)) else -1)
  by_last_supper.map(pair => pair.friend_of(me))
}
