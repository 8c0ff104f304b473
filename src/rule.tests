import ./samples { houses_in_a_row, seen_from }

fn when(fact: Fact, action: Action) -> Rule { Rule { conditions: [Condition { fact }], action } }

test "the first rule that holds and is possible is obeyed, and failing that a house marches" {
  rules = [
    when(:weather(:rain), :rest),
    Rule { action: :follow(:house(:bakery)) },
    when(:am(:beekeeper), :gather),
  ]
  expect obey(rules, Outlook { ..seen_from(:post), weather: :rain }) == :rest
  expect obey(rules, seen_from(:post)) == :follow(:bakery)
  expect obey(rules, seen_from(:beekeeper)) == :gather
  expect obey(rules, seen_from(:bakery)) == :march
  expect obey([], seen_from(:post)) == :march
}

test "every condition has to hold, and one that's negated has to be false" {
  conditions = [Condition { fact: :morning }, Condition { fact: :am(:post), is_negated: true }]
  rules = [Rule { conditions, action: :rest }]
  expect obey(rules, Outlook { ..seen_from(:twins), hour: 3 }) == :rest
  expect obey(rules, Outlook { ..seen_from(:twins), hour: 4 }) == :march
  expect obey(rules, seen_from(:post)) == :march
}

test "behind means more than so many paces further west, and is false for nobody" {
  expect Fact.behind(:house(:bakery), 209).holds(seen_from(:post))
  expect not Fact.behind(:house(:bakery), 210).holds(seen_from(:post))
  expect not Fact.behind(:house(:twins), 0).holds(seen_from(:post))
  expect not Fact.behind(:house(:bakery), 0).holds(seen_from(:beekeeper))
}

test "the frost is within so many paces of a house that's that far east of it, or is west of it" {
  expect Fact.frost_within(110).holds(seen_from(:post))
  expect not Fact.frost_within(109).holds(seen_from(:post))
  expect Fact.frost_within(0).holds(seen_from(:bakery))
}

test "a house can wait for one that's ahead, but never for itself" {
  expect obey([Rule { action: :wait_for(:hindmost) }], seen_from(:bakery)) == :wait_for(:widower)
  expect obey([Rule { action: :wait_for(:house(:bakery)) }], seen_from(:bakery)) == :march
}

test "with nobody in sight, a house can only march or rest" (me: Resident, who: Who) {
  apart = houses_in_a_row(111)
  rules = [Action.gather, :follow(who), :wait_for(who), :rest].map(action => Rule { action })
  expect obey(rules, Outlook { ..seen_from(me), weather: :fog, now: apart }) == :rest
}
