import ./samples { houses_in_a_row, seen_from }
import ./town { Spot }

test "those who are well ahead wait for the hindmost house that they can see" {
  expect Habit.slowest.aim(seen_from(:twins)) == :wait_for(:bakery)
  expect Habit.slowest.aim(seen_from(:beekeeper)) == :wait_for(:library)
  expect Habit.slowest.aim(seen_from(:widower)) == :march
}

test "a house waits once it's more than 140 paces ahead, which it can't see in fog" {
  var now = houses_in_a_row()
  now.spots[Int(Resident.library)].x = 141
  expect Habit.slowest.aim(seen_from(:library)) == :march
  expect Habit.slowest.aim(Outlook { ..seen_from(:library), now }) == :wait_for(:bakery)
  expect Habit.slowest.aim(Outlook { ..seen_from(:library), now, weather: :fog }) == :march
}

test "last night's neighbour is followed, even when another is nearer now" {
  var last_night = houses_in_a_row()
  last_night.spots[Int(Resident.twins)] = Spot { x: 0, y: 67 }
  expect Habit.neighbour.aim(Outlook { ..seen_from(:bakery), last_night }) == :follow(:twins)
}

test "when last night's neighbour is out of sight, the next nearest that's in sight will do" {
  var last_night = houses_in_a_row()
  last_night.spots[Int(Resident.twins)] = Spot { x: 0, y: 67 }
  expect Habit.neighbour.aim(Outlook { ..seen_from(:bakery), last_night, weather: :fog })
    == :follow(:widower)
}

test "the most missed friend is sought, among those in sight" {
  expect Habit.missed.aim(seen_from(:twins)) == :follow(:beekeeper)
  expect Habit.missed.aim(seen_from(:bakery)) == :follow(:library)
}

test "the bakery leads those who can see it" {
  expect Habit.bread.aim(seen_from(:bakery)) == :march
  expect Habit.bread.aim(seen_from(:library)) == :follow(:bakery)
  expect Habit.bread.aim(Outlook { ..seen_from(:library), weather: :fog }) == :march
}

test "calls on the nearest friend begin after lunch" {
  expect Habit.lunch.aim(Outlook { ..seen_from(:post), hour: 3 }) == :march
  expect Habit.lunch.aim(Outlook { ..seen_from(:post), hour: 4 }) == :follow(:library)
}

expect Habit.middle.aim(seen_from(:post)) == :gather
expect Habit.stay.aim(seen_from(:post)) == :rest

test "with nobody in sight, every house but a stay-at-home just marches" (me: Resident) {
  apart = houses_in_a_row(111)
  for habit in regulars {
    expect habit.aim(Outlook { ..seen_from(me), hour: 7, weather: :fog, now: apart })
      == if habit == :stay { Aim.rest } else { Aim.march }
  }
}
