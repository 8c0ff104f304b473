// Reads a habit from the text of its file.
import unicode
import ./habit { Entrant, Habit, Name, Who, longest_name }
import ./rule { Action, Condition, Fact, Paces, Rule }
import ./season { Weather }
import ./town { Resident }

// Lines are counted from 1. A file with no name has no line to blame.
pub data Mistake { line: Int?, reason: Text }

// What's wrong with a line, before it's known which.
data Slip { reason: Text }

// The name may not be that of any of the `others`.
pub fn read(text: Str, others: [Habit]) -> Entrant {
  var name: Name? = none, rules = List<Rule>()
  for at, written in text.lines() {
    line = unicode.trim(written)
    if line.is_empty() or line.starts_with("#") { continue }
    {
      if name is none { name = read_name(line, others) } else { rules.push(read_rule(line)) }
    } catch slip {
      fail Mistake { line: at + 1, reason: slip.reason }
    }
  }

  Entrant { name: name else fail Mistake { line: none, reason: "the habit has no name" }, rules }
}

fn read_name(line: Str, others: [Habit]) -> Name {
  if is_rule(line) {
    fail Slip { reason: "this is a rule, but the name must come first, and can't begin with #" }
  }

  name = Name.of(line)
    else fail Slip { reason: "a name has at most {longest_name} characters, all of them printable" }
  if others.first_where(other => other.is_called(name)) is some(other) {
    fail Slip { reason: "there's already a habit called “{other.title()}”" }
  }

  name
}

fn is_rule(line: Str) -> Bool {
  _ = read_rule(line) catch _ { return false }
  true
}

fn read_rule(line: Str) -> Rule {
  (before, after) = line.cut(':')
  words = unicode.words(before)
  if words.first() != "if" { return Rule { action: read_action(unicode.words(line)) } }
  action = after else fail Slip { reason: "expected a colon between the conditions and the action" }
  Rule {
    conditions: words[1..].split_where(word => word == "and").map(part => read_condition(part)),
    action: read_action(unicode.words(action)),
  }
}

fn read_action(words: [Str]) -> Action {
  match words {
    ["march"] => :march
    ["rest"] => :rest
    ["gather"] => :gather
    ["follow", ..] => :follow(read_who(words[1..]))
    ["wait", "for", ..] => :wait_for(read_who(words[2..]))
    else => fail expected("an action (march, rest, gather, follow WHO or wait for WHO)", words)
  }
}

fn read_condition(words: [Str]) -> Condition {
  is_negated = words.first() == "not"
  Condition { fact: read_fact(words[Int(is_negated)..]), is_negated }
}

fn read_fact(words: [Str]) -> Fact {
  if words.find("behind") is some(at) {
    return :behind(read_who(words[..at]), read_paces(words[at + 1..]))
  }

  match words {
    ["morning"] => :morning
    ["frost", "within", ..] => :frost_within(read_paces(words[2..]))
    [word] if Weather.from_name(word) is some(weather) => :weather(weather)
    else => {
      kinds = "morning, fine, warm, rain, fog, cold, a house, WHO behind N or frost within N"
      :am(house_labelled(words) else fail expected("a condition ({kinds})", words))
    }
  }
}

fn read_who(words: [Str]) -> Who {
  match words {
    ["hindmost"] => :hindmost
    ["neighbour"] => :neighbour
    ["missed"] => :missed
    ["friend"] => :friend
    else => {
      labels = Resident.all.map(house => house.label()).join(", ")
      choices = "hindmost, neighbour, missed, friend or a house ({labels})"
      :house(house_labelled(words) else fail expected(choices, words))
    }
  }
}

fn house_labelled(words: [Str]) -> Resident? {
  label = words.join(" ")
  Resident.all.first_where(house => house.label() == label)
}

fn read_paces(words: [Str]) -> Paces {
  if words is [digits] and digits.parse_digits(10) is some(number) {
    if Paces.of(number) is some(paces) { return paces }
  }

  fail expected("a whole number from 0 to 2000", words)
}

fn expected(what: Str, words: [Str]) -> Slip {
  found = if words.is_empty() { "nothing" } else { "“{words.join(" ")}”" }
  Slip { reason: "expected {what}, but found {found}" }
}
