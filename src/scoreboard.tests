import ./fonts { room_for }
import ./habit { Habit }
import ./journey { Bales }
import ./samples { marcher, sample_season }
import ./timeline { loop_ms }
import ./viewer { Mark, after_supper, before_supper, page_of, sheet_of }

// What's written just above a town's sheet, in any colour.
fn heading_of(marks: [Mark], side: Side) -> List<Mark> {
  top = sheet_of(marks, side).y
  marks.filter(mark => mark.section == "" and mark.x < 1000 and top - 30 < mark.y < top)
}

fn texts(marks: [Mark]) -> List<Text> {
  marks.filter(mark => mark.tag.name == "text").map(mark => Text(mark.text))
}

// A habit's name may be in brackets too, but that's at the sheet's left edge.
fn is_endearment(mark: Mark) -> Bool { mark.text.starts_with("(") and mark.x > 100 }

test "each sheet is headed with its own habit, hay and running total, in its own colour" (
  seed: u32,
  blue: Habit,
  red: Habit,
) {
  game = contest.play(sample_season(seed), blue, red)
  picture = page_of(game)
  for day in 0..game.length() {
    for (ms, nights) in [(before_supper(day), day), (after_supper(day), day + 1)] {
      marks = picture.at(ms)
      for (side, habit) in [(Side.blue, blue), (Side.red, red)] {
        past = game.journey(side).days.first_items(nights)
        total = past.sum(night => night.suppers.size).with_noun("supper", "suppers")
        heading = heading_of(marks, side)
        expect heading.all(mark => mark.colour != side.rival())
        expect texts(heading.filter(mark => mark.colour == side and not is_endearment(mark)))
          == [Text(habit.title()), total]

        // An eaten bale is left as a ghost.
        bales = heading.filter(mark => mark.uses("bale"))
        expect bales.size == 6
        expect bales.count(bale => bale.opacity > 20) == max(past.last()?.hay else 6, 0)
      }
    }
  }
}

// Checks each sheet's hay before and after every supper, and in the still picture.
fn expect_hay_shown(game: Match, hay_store: Int) {
  picture = page_of(game)
  var moments: List<(Int?, Int)> = [(0, 0), (loop_ms - 1, 12), (none, 12)]
  for day in 0..game.length() {
    moments.extend([(before_supper(day), day), (suppertime(day), day + 1)])
  }

  for (moment, nights) in moments {
    marks = picture.at(moment)
    for side in Side.all {
      var left = hay_store
      for number, day in game.journey(side).days.first_items(nights) {
        left = max(left - day.dusk().spots.count(spot => spot.x < 68 + 112 * number), 0)
      }

      heading = heading_of(marks, side)
      bales = heading.filter(mark => mark.uses("bale"))

      // A habit's name may be a number too, but that's at the sheet's left edge.
      figures = heading.filter(mark => mark.text.to_int() is not none and mark.x > 100)
      expect texts(heading).has("hay")
      if hay_store <= 6 {
        expect figures.is_empty()
        expect bales.map(bale => bale.opacity)
          == List.filled_by(hay_store, at => if at < left { 100 } else { 15 })
        continue
      }

      expect texts(figures) == ["{left}"] and (bales + figures).map(it => it.opacity) == [100, 100]

      // The number fits between the bale and the running total, which is written leftward.
      figure = figures[0]
      total = heading.first_where(mark => mark.get("data-total") != "") else panic("it has a total")
      expect picture.east_of(bales[0]) + 3.0 < F64(figure.x)
      expect F64(figure.x) + room_for(figure) < F64(total.x) - room_for(total)
    }
  }
}

test "each sheet shows the hay that its town has left" (
  seed: u32,
  blue: Habit,
  red: Habit,
  hay: Bales,
) {
  expect_hay_shown(contest.play(sample_season(seed), blue, red, hay), hay)
}

test "up to six bales are drawn one by one, and more are counted, down to 0" {
  hay = each(0, 1, 6, 7, 20, 99)
  expect_hay_shown(contest.play(sample_season(1), :missed, :stay, hay), hay)
}

test "a habit whose name is a number has its hay shown like any other" {
  (numbered, hay) = (marcher("1"), each(0, 7))
  expect_hay_shown(contest.play(sample_season(0), numbered, :lunch, hay), hay)
}

test "the calendar gives each day's weather, and each town's suppers once they've been had" (
  seed: u32,
  blue: Habit,
  red: Habit,
) {
  game = contest.play(sample_season(seed), blue, red)
  picture = page_of(game)
  dates = List.filled_by(game.length(), day => "{day + 1}, {game.season.forecasts[day].weather}")
  scores = List.filled_by(game.length(), day => {
    Side.all.map(
      side => game.journey(side).days.get(day).map(night => "{night.suppers.size}") else "out"
    )
  })

  for day in 0..game.length() {
    for (ms, nights) in [(before_supper(day), day), (after_supper(day), day + 1)] {
      marks = picture.at(ms)
      top = sheet_of(marks, :blue).y + sheet.height
      boxes = marks.filter(mark => mark.section == "" and mark.x < 1000 and top < mark.y < top + 50)
      date_row = boxes.filter(mark => mark.text.contains(", "))
      score_row = boxes.filter(mark => mark.text.contains(" : "))
      expect texts(date_row) == dates
      expect texts(score_row) == scores[..nights].map(pair => pair.join(" : "))
      expect score_row.map(mark => mark.x) == date_row[..nights].map(mark => mark.x)
      expect boxes.filter(mark => mark.uses("ring")).map(ring => ring.x) == [date_row[day].x]
      for at, side in Side.all {
        expect boxes.filter(mark => mark.colour == side).map(mark => Text(mark.text))
          == scores[..nights].map(pair => pair[at])
      }
    }
  }
}

test "the verdict waits for the last supper, and ends with her last word in her favourite's colour" (
  seed: u32,
  blue: Habit,
  red: Habit,
) {
  game = contest.play(sample_season(seed), blue, red)
  book = notebook.write(game)
  picture = page_of(game)
  expect not picture.at(suppertime(game.length() - 1)).any(mark => mark.section == "verdict")

  verdict = picture.at(loop_ms - 1).filter(mark => mark.section == "verdict")
  expect texts(verdict) == ["{game.verdict()} {book.last_word(game)}"]
  expect verdict.map(mark => mark.colour) == [none, book.favourite]
}

test "her endearments go to her favourite alone, one more every three days" {
  (blue, red) = each((Habit.neighbour, Habit.middle), (:middle, :neighbour))
  game = contest.play(sample_season(1), blue, red)
  favourite = notebook.write(game).favourite
  picture = page_of(game)
  for day in 0..12 {
    marks = picture.at(after_supper(day))
    for side in Side.all {
      count = if side == favourite { day / 3 } else { 0 }
      expect texts(heading_of(marks, side).filter(mark => is_endearment(mark)))
        == ["(promising)", "(rather dear)", "(mine)"][..count].map(text => Text(text))
    }
  }
}
