import ./fixed { array_of }
import ./town { Spot, StreetPlan }

// The houses stand in a row, 70 paces apart, from the bakery in the west to the beekeeper.
const row = StreetPlan { spots: array_of(house => Spot { x: house * 70, y: 0 }) }
const friends = [Resident.beekeeper, Resident.library]

fn from(me: Resident) -> Outlook {
  Outlook { me, hour: 0, weather: :fine, frost: 100, now: row, last_night: row, friends }
}

fn when(fact: Fact, action: Action) -> Rule { Rule { conditions: [Condition { fact }], action } }

test "the first rule that holds and is possible is obeyed, and failing that a house marches" {
  rules = [
    when(:weather(:rain), :rest),
    Rule { action: :follow(:house(:bakery)) },
    when(:am(:beekeeper), :gather),
  ]
  expect obey(rules, Outlook { ..from(:post), weather: :rain }) == :rest
  expect obey(rules, from(:post)) == :follow(:bakery)
  expect obey(rules, from(:beekeeper)) == :gather
  expect obey(rules, from(:bakery)) == :march
  expect obey([], from(:post)) == :march
}

test "every condition has to hold, and one that's negated has to be false" {
  conditions = [Condition { fact: :morning }, Condition { fact: :am(:post), is_negated: true }]
  rules = [Rule { conditions, action: :rest }]
  expect obey(rules, Outlook { ..from(:twins), hour: 3 }) == :rest
  expect obey(rules, Outlook { ..from(:twins), hour: 4 }) == :march
  expect obey(rules, from(:post)) == :march
}

test "behind means more than so many paces further west, and is false for nobody" {
  expect Fact.behind(:house(:bakery), 209).holds(from(:post))
  expect not Fact.behind(:house(:bakery), 210).holds(from(:post))
  expect not Fact.behind(:house(:twins), 0).holds(from(:post))
  expect not Fact.behind(:house(:bakery), 0).holds(from(:beekeeper))
}

test "the frost is within so many paces of a house that's that far east of it, or is west of it" {
  expect Fact.frost_within(110).holds(from(:post))
  expect not Fact.frost_within(109).holds(from(:post))
  expect Fact.frost_within(0).holds(from(:bakery))
}

test "a house can wait for one that's ahead, but never for itself" {
  expect obey([Rule { action: :wait_for(:hindmost) }], from(:bakery)) == :wait_for(:widower)
  expect obey([Rule { action: :wait_for(:house(:bakery)) }], from(:bakery)) == :march
}

test "with nobody in sight, a house can only march or rest" (me: Resident, who: Who) {
  apart = StreetPlan { spots: array_of(house => Spot { x: house * 111, y: 0 }) }
  rules = [Action.gather, :follow(who), :wait_for(who), :rest].map(action => Rule { action })
  expect obey(rules, Outlook { ..from(me), weather: :fog, now: apart }) == :rest
}
