// Helpers that several modules' tests share.
import random
import ./fixed { array_of }
import ./habit { Entrant, Habit, Name, Outlook }
import ./league { Standing }
import ./season { Season, make_friends }
import ./town { Resident, Spot, StreetPlan }

pub fn sample_season(seed: u32) -> Season {
  var rng = random.new(seed)
  friendships = make_friends(edit rng)
  Season(edit rng, friendships)
}

// Every whim lasts as long as one can, on open meadow.
pub fn wayward_season() -> Season {
  var season = Season { ..sample_season(1), patches: [] }
  for edit forecast in season.forecasts {
    for edit whim in forecast.whims { whim.hours = 5 }
  }

  season
}

// An entrant with no rules, which just marches.
pub fn marcher(take name: Name) -> Habit { :entered(Entrant { name, rules: [] }) }

// No habit can have bigger numbers than these.
pub fn widest_row(habit: Habit) -> Standing {
  Standing { habit, won: 9, drew: 9, lost: 9, ran_out: 9, suppers: 1404 }
}

// The houses stand this many paces apart, from the bakery in the west to the beekeeper.
pub fn houses_in_a_row(paces: Int = 70) -> StreetPlan {
  StreetPlan { spots: array_of(house => Spot { x: house * paces, y: 0 }) }
}

const friends = [Resident.beekeeper, Resident.library]

// What a house in that row knows, first thing on a fine morning.
pub fn seen_from(me: Resident) -> Outlook {
  row = houses_in_a_row()
  Outlook { me, hour: 0, weather: :fine, frost: 100, now: row, last_night: row, friends }
}
