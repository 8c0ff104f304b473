// Everything that a habit can't choose: the ground, the weather, the friendships, the starting
// places and the tortoises' own ideas.
import random
import ./fixed { array_of }
import ./town {
  Friendship, Resident, Spot, StreetPlan, are_within, house_count, is_roomy, valley_width,
}

pub const day_count = 12
pub const hours_per_day = 8

// Every house starts at or west of this line.
pub const village_edge = 340

const friendship_count = 13
const patch_count = 11

pub type Percent = Int where 0 <= it <= 120

// `pace` scales the tortoises' walk, and `slippers` the residents'. `sight` is in paces.
pub table Weather | pace: Percent | slippers: Percent | sight: Int {
  fine            | 100           | 100               | 400
  warm            | 120           | 100               | 400
  rain            | 95            | 80                | 300
  fog             | 95            | 90                | 110
  cold            | 75            | 100               | 400
}

pub table Ground | pace: Percent {
  meadow         | 100
  scree          | 70
  clover         | 60
  marsh          | 45
}

pub data Patch { ground: Ground, middle: Spot, radius: Int }

pub fn Patch.covers(self, spot: Spot) -> Bool { @middle.is_within(@radius, spot) }

// For the first `hours` of a day, a tortoise ignores the town's habit, and makes for `toward`, a
// distance south of the valley's north side.
pub data Whim { hours: Int, toward: town.Southing }

pub data Forecast { weather: Weather, whims: [Whim; house_count] }

pub data Season {
  friendships: List<Friendship>,
  start: StreetPlan,
  patches: List<Patch>,
  forecasts: [Forecast; day_count],
} where start.spots.all(spot => spot.x <= village_edge)

pub fn Season.ground_at(self, spot: Spot) -> Ground {
  @patches.first_where(patch => patch.covers(spot))?.ground else :meadow
}

// A pair that was listed twice would score twice for each supper.
pub spec fn has_no_repeats(pairs: [Friendship]) -> Bool {
  opaque
  every at in 0..pairs.size, earlier in 0..at { pairs[at] != pairs[earlier] }
}

// A ring through the whole town leaves nobody friendless, and the rest are picked by chance. The
// bakery is always fond of the widower.
pub fn make_friends(edit rng: random.Rng) -> List<Friendship> {
  claim has_no_repeats(result)

  var ring = Resident.all.filter(resident => resident is not :bakery | :widower)
  rng.shuffle(edit ring)
  ring.extend([Resident.bakery, Resident.widower])

  var friendships = List<Friendship>()
  for at, resident in ring {
    _ = friendships.push_unique(Friendship(resident, ring[(at + 1) % ring.size]))
  }

  while friendships.size < friendship_count {
    pair = rng.sample(ring, 2)
    _ = friendships.push_unique(Friendship(pair[0], pair[1]))
  }

  friendships
}

pub fn Season.new(edit rng: random.Rng, friendships: [Friendship]) -> Season {
  claim result.friendships == friendships and is_roomy(result.start)

  // allow(slow-guard): it looks at eight houses, once a match.
  Season {
    friendships: copy friendships,
    start: make_village(edit rng),
    patches: make_patches(edit rng),
    forecasts: array_of(_ => make_forecast(edit rng)),
  }
}

// Deals the houses onto a loose grid of three by three plots.
fn make_village(edit rng: random.Rng) -> StreetPlan {
  claim is_roomy(result)

  var plots = List.filled_by(9, plot => plot)
  rng.shuffle(edit plots)

  // Shuffling leaves no plot in the list twice.
  prove every i in 0..9, j in 0..i { plots[i] != plots[j] }
  var spots = [Spot { x: 0, y: 0 }; house_count]
  for house in 0..house_count {
    // Each house is on a plot of its own, which is what keeps them apart.
    invariant every dealt in 0..house { is_on_plot(spots[dealt], plots[dealt]) }

    spots[house] = Spot {
      x: village_edge - plots[house] / 3 * 100 - rng.below(30),
      y: 20 + plots[house] % 3 * 85 + rng.below(18),
    }
  }

  prove is_roomy(StreetPlan { spots }) by {
    prove every one in 0..house_count, other in 0..house_count {
      one == other or not are_within(66, spots[one], spots[other])
    } by {
      plots_are_apart(spots[one], plots[one], spots[other], plots[other])
    }
  }

  StreetPlan { spots }
}

spec fn is_on_plot(spot: Spot, plot: Int) -> Bool {
  0 <= village_edge - plot / 3 * 100 - spot.x < 30 and 0 <= spot.y - 20 - plot % 3 * 85 < 18
}

proof fn plots_are_apart(spot: Spot, plot: Int, other_spot: Spot, other_plot: Int) {
  require is_on_plot(spot, plot), is_on_plot(other_spot, other_plot), plot >= 0, other_plot >= 0
  claim plot == other_plot or not are_within(66, spot, other_spot)

  prove plot == other_plot
    or (spot.x - other_spot.x).abs() > 66
    or (spot.y - other_spot.y).abs() > 66
}

// Spreads the patches along the route, so that none overlaps another.
fn make_patches(edit rng: random.Rng) -> List<Patch> {
  rough = [Ground.scree, Ground.clover, Ground.marsh]
  var patches = List<Patch>()
  for index in 0..patch_count {
    patch = Patch {
      ground: rough[rng.below(rough.size)],
      middle: Spot { x: 420 + index * 80 + rng.below(40), y: rng.between(20, valley_width - 20) },
      radius: rng.between(42, 68),
    }

    if not patches.any(other => other.middle.is_within(other.radius + patch.radius, patch.middle)) {
      patches.push(patch)
    }
  }

  patches
}

fn make_forecast(edit rng: random.Rng) -> Forecast {
  climate = [Weather.fine, :fine, :fine, :warm, :warm, :rain, :rain, :fog, :cold]
  Forecast {
    weather: climate[rng.below(climate.size)],
    whims: array_of(_ => Whim { hours: rng.between(0, 5), toward: rng.between(0, valley_width) }),
  }
}
