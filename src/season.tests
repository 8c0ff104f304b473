import ./samples { sample_season }
import ./town { elbow_room }

test "everyone has two friends or more, and no friendship is listed twice" (seed: u32) {
  friendships = sample_season(seed).friendships
  expect Set.of(friendships).size == friendships.size
  expect friendships.has(Friendship(:bakery, :widower))
  for resident in Resident.all {
    expect friendships.count(pair => pair.includes(resident)) >= 2
  }
}

test "the houses start in the village, with room between them" (seed: u32) {
  spots = sample_season(seed).start.spots
  for at, spot in spots {
    expect spot.x <= village_edge
    expect not spots[..at].any(other => other.is_within(elbow_room, spot))
  }
}

test "the ground is rough inside a patch, and meadow outside" {
  marsh = Patch { ground: :marsh, middle: Spot { x: 500, y: 100 }, radius: 50 }
  season = Season { ..sample_season(1), patches: [marsh] }
  expect season.ground_at(Spot { x: 550, y: 100 }) == :marsh
  expect season.ground_at(Spot { x: 551, y: 100 }) == :meadow
}

test "a whim lasts five hours at most, and no two patches overlap" (seed: u32) {
  season = sample_season(seed)
  expect season.forecasts.all(forecast => forecast.whims.all(whim => 0 <= whim.hours <= 5))
  for at, patch in season.patches {
    expect not season.patches[..at].any(
      other => other.middle.is_within(other.radius + patch.radius, patch.middle)
    )
  }
}
