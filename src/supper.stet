// Who has supper with whom, once the tortoises have stopped for the night.
import ./season { Weather }
import ./town { Friendship, Resident, StreetPlan }

// The friend with the sturdier slippers makes the walk.
pub fn walker(pair: Friendship) -> Resident {
  if pair.one.slippers >= pair.other.slippers { pair.one } else { pair.other }
}

pub fn walking_distance(pair: Friendship, weather: Weather) -> Int {
  walker(pair).slippers * weather.slippers / 100
}

// Whether `guest` will walk to `host`, worked out without any of the code's helpers.
pub spec fn will_walk(guest: Resident, host: Resident, dusk: StreetPlan, weather: Weather) -> Bool {
  from = dusk.spots[Int(guest)]
  to = dusk.spots[Int(host)]
  limit = guest.slippers * weather.slippers / 100
  (to.x - from.x) * (to.x - from.x) + (to.y - from.y) * (to.y - from.y) <= limit * limit
}

pub spec fn can_meet(pair: Friendship, dusk: StreetPlan, weather: Weather) -> Bool {
  will_walk(pair.one, pair.other, dusk, weather) or will_walk(pair.other, pair.one, dusk, weather)
}

fn is_in_reach(pair: Friendship, dusk: StreetPlan, weather: Weather) -> Bool {
  claim result == can_meet(pair, dusk, weather)

  // No weather sends anyone further than their slippers go.
  claim if result {
    dusk.at(pair.one).is_within(walker(pair).slippers, dusk.at(pair.other))
  }

  dusk.at(pair.one).is_within(walking_distance(pair, weather), dusk.at(pair.other))
}

pub fn suppers(friendships: [Friendship], dusk: StreetPlan, weather: Weather) -> List<Friendship> {
  claim result == friendships.filter(pair => can_meet(pair, dusk, weather))

  friendships.filter(pair => is_in_reach(pair, dusk, weather))
}
