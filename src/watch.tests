import ./habit { regulars }
import ./samples { marcher }

fn ten_habits() -> List<Habit> {
  regulars[..] + [marcher("Bread"), marcher("Café"), marcher("Plain")]
}

test "a whole name is preferred to a part of one, and case is ignored" {
  (text, habit) = each(
    ("BREAD", marcher("Bread")),
    (" bread", Habit.bread),
    ("Slowest", Habit.slowest),
    ("FÉ", marcher("Café")),
  )

  expect watched(ten_habits(), [text]) == [habit]
}

test "the last entrant is watched, unless others are asked for" {
  expect watched(regulars, []) == []
  expect watched(ten_habits(), []) == [marcher("Plain")]
  expect watched(ten_habits(), ["nice", "lunch"]) == [:stay, :lunch]
}

test "a text that fits no habit, several, or one that's already watched is refused" {
  expect watched(regulars, ["toast"]) fails Refusal { reason: "no habit's name contains “toast”" }
  expect watched(regulars, ["follow"]) fails Refusal {
    reason: "“follow” fits several habits: “Follow last night's neighbour”, “Follow the smell of bread”",
  }

  expect watched(regulars, [""]) fails Refusal { .. }
  expect watched(regulars, ["make", "middle"]) fails Refusal {
    reason: "“Make for the middle” is already watched",
  }
}
