// Helpers that several modules' tests share.
import random
import ./season { Season, make_friends }

pub fn sample_season(seed: u32) -> Season {
  var rng = random.new(seed)
  friendships = make_friends(edit rng)
  Season(edit rng, friendships)
}

// Every whim lasts as long as one can, on open meadow.
pub fn wayward_season() -> Season {
  var season = Season { ..sample_season(1), patches: [] }
  for edit forecast in season.forecasts {
    for edit whim in forecast.whims { whim.hours = 5 }
  }

  season
}
