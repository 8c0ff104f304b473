import ./habit { Habit }
import ./samples { sample_season }

test "there's a trail for each supper, from one friend's door to the other's" (
  seed: u32,
  habit: Habit,
) {
  trip = journey.travel(sample_season(seed), habit)
  expect lanterns(trip).text().count("class=\"trail\"") == trip.score()
  for day in trip.days {
    for pair in day.suppers {
      points = arc(pair, day)
      ends = [points[..2], points.last_items(2)].map(end => Spot { x: end[0], y: end[1] })
      expect ends.has(day.dusk().at(pair.one)) and ends.has(day.dusk().at(pair.other))

      // It starts from the sturdier slippers.
      guest = if pair.one.slippers > pair.other.slippers { pair.one } else { pair.other }
      expect ends[0] == day.dusk().at(guest)
    }
  }
}
