import ./fixed { array_of }
import ./town { Spot }

// The houses stand in a row, 70 paces apart, from the bakery in the west to the beekeeper.
const row = StreetPlan { spots: array_of(house => Spot { x: house * 70, y: 0 }) }
const friends = [Resident.beekeeper, Resident.library]

fn from(me: Resident) -> Outlook {
  Outlook { me, hour: 0, weather: :fine, frost: 0, now: row, last_night: row, friends }
}

test "those who are well ahead wait for the hindmost house that they can see" {
  expect Habit.slowest.aim(from(:twins)) == :wait_for(:bakery)
  expect Habit.slowest.aim(from(:beekeeper)) == :wait_for(:library)
  expect Habit.slowest.aim(from(:widower)) == :march
}

test "a house waits once it's more than 140 paces ahead, which it can't see in fog" {
  var now = row
  now.spots[Int(Resident.library)].x = 141
  expect Habit.slowest.aim(from(:library)) == :march
  expect Habit.slowest.aim(Outlook { ..from(:library), now }) == :wait_for(:bakery)
  expect Habit.slowest.aim(Outlook { ..from(:library), now, weather: :fog }) == :march
}

test "last night's neighbour is followed, even when another is nearer now" {
  var last_night = row
  last_night.spots[Int(Resident.twins)] = Spot { x: 0, y: 67 }
  expect Habit.neighbour.aim(Outlook { ..from(:bakery), last_night }) == :follow(:twins)
}

test "when last night's neighbour is out of sight, the next nearest that's in sight will do" {
  var last_night = row
  last_night.spots[Int(Resident.twins)] = Spot { x: 0, y: 67 }
  expect Habit.neighbour.aim(Outlook { ..from(:bakery), last_night, weather: :fog })
    == :follow(:widower)
}

test "the most missed friend is sought, among those in sight" {
  expect Habit.missed.aim(from(:twins)) == :follow(:beekeeper)
  expect Habit.missed.aim(from(:bakery)) == :follow(:library)
}

test "the bakery leads those who can see it" {
  expect Habit.bread.aim(from(:bakery)) == :march
  expect Habit.bread.aim(from(:library)) == :follow(:bakery)
  expect Habit.bread.aim(Outlook { ..from(:library), weather: :fog }) == :march
}

test "calls on the nearest friend begin after lunch" {
  expect Habit.lunch.aim(Outlook { ..from(:post), hour: 3 }) == :march
  expect Habit.lunch.aim(Outlook { ..from(:post), hour: 4 }) == :follow(:library)
}

expect Habit.middle.aim(from(:post)) == :gather
expect Habit.stay.aim(from(:post)) == :rest

test "with nobody in sight, every house but a stay-at-home just marches" (me: Resident) {
  apart = StreetPlan { spots: array_of(house => Spot { x: house * 111, y: 0 }) }
  for habit in regulars {
    expect habit.aim(Outlook { ..from(me), hour: 7, weather: :fog, now: apart })
      == if habit == :stay { Aim.rest } else { Aim.march }
  }
}
