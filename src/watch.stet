// Which habits are watched.
import ./habit { Habit, caseless }

pub data Refusal { reason: Text }

// One habit for each text. With no text, the last entrant is watched, if there is one.
pub fn watched(habits: [Habit], texts: [Text]) -> List<Habit> {
  if texts.is_empty() {
    return habits.last_items(1).filter(last => last is :entered(_))
  }

  var picked = List<Habit>()
  for text in texts {
    habit = find(habits, text)
    if picked.has(habit) {
      fail Refusal { reason: "“{habit.title()}” is already watched" }
    }

    picked.push(habit)
  }

  picked
}

// The habit of that name, or else the only one whose name contains the text.
fn find(habits: [Habit], text: Str) -> Habit {
  if habits.first_where(habit => habit.is_called(text)) is some(habit) { return habit }
  match habits.filter(habit => caseless(habit.title()).contains(caseless(text))) {
    [only] => only
    [] => fail Refusal { reason: "no habit's name contains “{text}”" }
    several => {
      names = several.map(habit => "“{habit.title()}”").join(", ")
      fail Refusal { reason: "“{text}” fits several habits: {names}" }
    }
  }
}
