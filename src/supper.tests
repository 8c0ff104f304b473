import ./fixed { array_of }
import ./town { Spot }

// The bakery, whose slippers go 120 paces, is this far from the widower, whose go 95. Everyone else
// is next door to the bakery, but isn't a friend.
fn supper_count(east: Int, south: Int, weather: Weather) -> Int {
  var dusk = StreetPlan { spots: array_of(_ => Spot { x: 0, y: 0 }) }
  dusk.spots[Int(Resident.widower)] = Spot { x: east, y: south }
  suppers([Friendship(:bakery, :widower)], dusk, weather).size
}

test "the sturdier slippers decide, to the pace" {
  expect supper_count(120, 0, :fine) == 1
  expect supper_count(121, 0, :fine) == 0
  expect supper_count(96, 72, :fine) == 1
  expect supper_count(96, 73, :fine) == 0
}

test "nobody walks as far in rain or fog" {
  expect supper_count(96, 0, :rain) == 1
  expect supper_count(97, 0, :rain) == 0
  expect supper_count(108, 0, :fog) == 1
  expect supper_count(109, 0, :fog) == 0
}
