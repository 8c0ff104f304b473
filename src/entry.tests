import ./habit { regulars }
import ./journey { Bales, travel }
import ./samples { marcher, sample_season }

fn entered(rules: Str) -> Habit { :entered(read("Mine\n{rules}", regulars)) }

test "each walking habit can be written as a file, which leads a town just as it does" (seed: u32) {
  (original, rules) = each(
    (Habit.slowest, "if hindmost behind 140: wait for hindmost"),
    (:neighbour, "follow neighbour"),
    (:missed, "follow missed"),
    (:middle, "gather"),
    (:bread, "follow bakery"),
    (:lunch, "if morning: march\nfollow friend"),
  )

  season = sample_season(seed)
  expect travel(season, entered(rules)).days == travel(season, original).days
}

test "a town that's told to stand still runs out, for all its tortoises' whims" (
  seed: u32,
  hay: Bales,
) {
  rules = each("rest", "wait for hindmost\nrest", "if not fog: rest\nif fog: wait for friend\nrest")
  expect travel(sample_season(seed), entered(rules), each(6, hay, 99)).ran_out()
}

test "a tortoise that's told to rest still has its whims" (seed: u32) {
  season = sample_season(seed)
  days = travel(season, entered("rest"), 99).days
  for number, day in days {
    for house, whim in season.forecasts[number].whims {
      for at, hour in day.hours {
        expect hour.aims[house] == if at < whim.hours { :wander(whim.toward) } else { :rest }
      }
    }
  }

  expect days[11].dusk().middle().x > season.start.middle().x
}

const labels = "bakery,widower,library,post office,twins,lighthouse,astronomer,beekeeper"

fn label_of(house: Resident) -> Str { labels.split(',').list()[Int(house)] }

fn Who.written(self) -> Text {
  if self is :house(house) { label_of(house) } else { "{self}" }
}

fn Condition.written(self) -> Text {
  fact: Text = match @fact {
    :morning => "morning"
    :weather(weather) => weather.name
    :am(house) => label_of(house)
    :behind(who, paces) => "{who.written()} behind {paces}"
    :frost_within(paces) => "frost within {paces}"
  }

  if @is_negated { "not {fact}" } else { fact }
}

fn Rule.written(self) -> Text {
  action = match @action {
    :follow(who) => "follow {who.written()}"
    :wait_for(who) => "wait for {who.written()}"
    else => "{@action}"
  }

  if @conditions.is_empty() { return action }
  "if {@conditions.map(condition => condition.written()).join(" and ")}: {action}"
}

test "any rules can be written down, and read back the same" (rules: List<Rule>) {
  lines = rules.map(rule => rule.written())
  expect entered(lines.join("\n")) == :entered(Entrant { name: "Mine", rules })
}

test "no rule is ever taken for a name, however long it is or however it's spaced" (
  first: Rule,
  others: List<Rule>,
) {
  (above, line) = each(("", 1), ("\u{feff}", 1), ("#1 herder\n\n", 3))
  space = each(" ", "  ", "\t")
  rules = ([first] + others).map(rule => rule.written().replace(" ", space))
  _ = read(above + rules.join("\n"), regulars) catch mistake {
    expect mistake.line == line
    expect mistake.reason.contains("the name must come first, and can't begin with #")
    return
  }

  panic("it was accepted")
}

test "a name may look like a rule, so long as it isn't one" {
  name = each("Follow missed", "follow the leader", "Rest", "march on", "if only", "if fog: dance")
  expect read("{name}\ngather", regulars) == Entrant { name, rules: [Rule { action: :gather }] }
}

test "blank lines, comments and spaces are ignored, except for those inside the name" {
  text = "\u{feff}# Mine\r\n\r\n \tTea  & #2: if \r\n  # rest\n if  fog :follow post  office\t\n \n"
  conditions = [Condition { fact: :weather(:fog) }]
  rule = Rule { conditions, action: :follow(:house(:post)) }
  expect read(text, regulars) == Entrant { name: "Tea  & #2: if", rules: [rule] }
}

test "a name has up to 29 characters, however many bytes they take" {
  letter = each("W", "é", "亀", "🐢")
  expect read(letter.repeat(29), regulars).name == letter.repeat(29)
  expect read(letter.repeat(30), regulars) fails Mistake { line: 1, .. }
}

test "a name that can't be printed, or is another habit's, is refused" {
  name = each("a\tb", "a\u{1b}[2J", "a\u{202e}b", "a\u{ffff}", "make FOR the middle", "CAFE\u{301}")
  others = regulars[..] + [marcher("Café")]
  expect read("\n{name}\nmarch", others) fails Mistake { line: 2, .. }
}

test "a file needs a name" {
  expect read(each("", " \n", "# march\n"), regulars) fails Mistake { line: none, .. }
}

test "a bad rule is refused, with its line and what's wrong" {
  (line, wrong) = each(
    ("dance", "expected an action"),
    ("March", "found “March”"),
    ("march # on", "found “march # on”"),
    ("march: rest", "found “march: rest”"),
    ("fog: rest", "found “fog: rest”"),
    ("wait hindmost", "found “wait hindmost”"),
    ("follow", "found nothing"),
    ("follow post", "found “post”"),
    ("follow the bakery", "found “the bakery”"),
    ("if fog rest", "expected a colon"),
    ("if fog:", "found nothing"),
    ("if: rest", "expected a condition"),
    ("if fog and: rest", "found nothing"),
    ("if and fog: rest", "found nothing"),
    ("if not: rest", "found nothing"),
    ("if not not fog: rest", "found “not fog”"),
    ("if fog or rain: rest", "found “fog or rain”"),
    ("if fog: if rain: rest", "found “if rain: rest”"),
    ("if hindmost: rest", "found “hindmost”"),
    ("if behind 5: rest", "expected hindmost"),
    ("if twins behind: rest", "from 0 to 2000"),
    ("if twins behind 5 6: rest", "found “5 6”"),
    ("if frost within 2001: rest", "from 0 to 2000"),
    ("if frost within -1: rest", "from 0 to 2000"),
    ("if frost within 1.5: rest", "from 0 to 2000"),
    ("if frost within 99999999999999999999: rest", "from 0 to 2000"),
  )

  _ = read("Mine\n\n# A slip:\n{line}\nnonsense", regulars) catch mistake {
    expect mistake.line == 4 and mistake.reason.contains(wrong)
    return
  }

  panic("it was accepted")
}

test "any text is read or refused, and never panics" (name: Text, words: List<Text>) {
  _ = read("{name}\n{each("", "if ")}{words.join(" ")}", regulars) catch _ { return }
}
