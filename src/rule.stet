// The rules that an entered habit is made of, and what they tell a house to aim for.
import ./habit { Aim, Outlook, Who, lunchtime }
import ./season { Weather }
import ./town { Resident }

pub type Paces = Int where 0 <= it <= 2000

pub type Action = march | rest | gather | follow(Who) | wait_for(Who)

pub type Fact =
  | morning
  | weather(Weather)
  | am(Resident)  // this is that house
  | behind(Who, Paces)
  | frost_within(Paces)

pub data Condition { fact: Fact, is_negated: Bool = false }
pub data Rule { conditions: List<Condition> = [], action: Action }

// Obeys the first rule whose conditions hold and whose action is possible, or else marches.
pub fn obey(rules: [Rule], outlook: Outlook) -> Aim {
  // Whatever the rules say, a house only steers by, or waits for, another that it can see.
  claim if result is :follow(other) | :wait_for(other) { habit.is_in_sight(outlook, other) }

  // Nor can they pass a house's walk off as its tortoise's whim.
  claim result is not :wander(_)

  for rule in rules {
    applies = rule.conditions.all(it => it.fact.holds(outlook) != it.is_negated)
    if applies and rule.action.aim(outlook) is some(aim) { return aim }
  }

  :march
}

fn Fact.holds(self, outlook: Outlook) -> Bool {
  match self {
    :morning => outlook.hour < lunchtime
    :weather(weather) => outlook.weather == weather
    :am(house) => outlook.me == house
    :behind(who, paces) => outlook.pick(who) is some(other) and outlook.lead_over(other) > paces
    :frost_within(paces) => outlook.now.at(outlook.me).x - paces <= outlook.frost
  }
}

// Returns none if the action is impossible.
fn Action.aim(self, outlook: Outlook) -> Aim? {
  match self {
    :march => Aim.march
    :rest => Aim.rest
    :gather => if outlook.sees_anyone() { Aim.gather } else { none }
    :follow(who) => Aim.follow(try outlook.pick(who))
    :wait_for(who) => Aim.wait_for(try outlook.pick(who))
  }
}
