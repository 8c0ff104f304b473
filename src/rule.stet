// The rules that an entered habit is made of, and what they tell a house to aim for.
import ./habit { Aim, Habit, Outlook, Who, lunchtime }
import ./season { Weather }
import ./town { Resident }

pub type Paces = Int where 0 <= it <= 2000

pub type Action = march | rest | gather | follow(Who) | wait_for(Who)

pub type Fact =
  | morning
  | weather(Weather)
  | am(Resident)  // this is that house
  | behind(Who, Paces)
  | frost_within(Paces)

pub data Condition { fact: Fact, is_negated: Bool = false }
pub data Rule { conditions: List<Condition> = [], action: Action }

// Obeys the first rule whose conditions hold and whose action is possible, or else marches.
pub fn obey(rules: [Rule], outlook: Outlook) -> Aim {
  claim if rules.all(rule => rule.aim(outlook) is none) { result == :march }
  claim every at, rule in rules {
    if rules[..at].all(earlier => earlier.aim(outlook) is none) and rule.aim(outlook) is some(aim) {
      result == aim
    }
  }

  // Whatever the rules say, a house only steers by, or waits for, another that it can see.
  claim if result is :follow(other) | :wait_for(other) { habit.is_in_sight(outlook, other) }

  // Nor can they pass a house's walk off as its tortoise's whim.
  claim result is not :wander(_)

  for rule in rules {
    if rule.aim(outlook) is some(aim) { return aim }
  }

  :march
}

// Returns none unless the rule's conditions hold and its action is possible.
fn Rule.aim(self, outlook: Outlook) -> Aim? {
  applies = @conditions.all(it => it.fact.holds(outlook) != it.is_negated)
  if applies { @action.aim(outlook) } else { none }
}

fn Fact.holds(self, outlook: Outlook) -> Bool {
  match self {
    :morning => outlook.hour < lunchtime
    :weather(weather) => outlook.weather == weather
    :am(house) => outlook.me == house
    :behind(who, paces) => outlook.pick(who) is some(other) and outlook.lead_over(other) > paces
    :frost_within(paces) => outlook.now.at(outlook.me).x - paces <= outlook.frost
  }
}

// Returns none if the action is impossible.
fn Action.aim(self, outlook: Outlook) -> Aim? {
  match self {
    :march => Aim.march
    :rest => Aim.rest
    :gather => if outlook.sees_anyone() { Aim.gather } else { none }
    :follow(who) => Aim.follow(try outlook.pick(who))
    :wait_for(who) => Aim.wait_for(try outlook.pick(who))
  }
}

// Each walking habit can be written as rules, which choose as it does wherever a house finds
// itself.
pub proof fn rules_can_copy_each_habit(outlook: Outlook) {
  spec lagging = Condition { fact: :behind(:hindmost, 140) }
  spec waiting = Rule { conditions: [lagging], action: :wait_for(:hindmost) }
  spec marching = Rule { conditions: [Condition { fact: :morning }], action: :march }
  claim obey([waiting], outlook) == Habit.slowest.aim(outlook)
  claim obey([Rule { action: :follow(:neighbour) }], outlook) == Habit.neighbour.aim(outlook)
  claim obey([Rule { action: :follow(:missed) }], outlook) == Habit.missed.aim(outlook)
  claim obey([Rule { action: :gather }], outlook) == Habit.middle.aim(outlook)
  claim obey([Rule { action: :follow(:house(:bakery)) }], outlook) == Habit.bread.aim(outlook)
  claim obey([marching, Rule { action: :follow(:friend) }], outlook) == Habit.lunch.aim(outlook)
}
