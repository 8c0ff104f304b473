import ./fonts { room_for }
import ./habit { Habit }
import ./samples { sample_season }
import ./sheet
import ./viewer { Mark, after_supper, page_of, view_of }

test "the frame shows every house whole, however scattered the town" (plan: town.StreetPlan) {
  view = frame(plan.spots)
  for spot in plan.spots {
    expect view.left <= spot.x - 40 and spot.x + 40 <= view.right()
    expect view.top <= spot.y - 45 and spot.y + 35 <= view.bottom()
  }
}

// A sheet with this view is crossed from top to bottom by the barrier, and shows all its label.
fn expect_end_in_view(marks: [Mark], view: View) {
  // A sheet trims a little from the sides of a frame that isn't quite its own shape.
  trim = (F64(view.across) - F64(view.down * sheet.width) / F64(sheet.height)) / 2.0
  east = F64(view.right()) - trim
  wall = ground.barrier(marks)
  expect wall.opacity == 100 and wall.number("width") >= 10.0
  expect marks.any(
    mark => wall.get("fill") == "url(#{mark.section})" and mark.style.line() is not none
  )
  expect view.left < wall.x and F64(wall.x) + wall.number("width") < east
  expect wall.y <= view.top and F64(view.bottom()) <= F64(wall.y) + wall.number("height")

  [label] = marks.filter(mark => mark.section == "valley-end" and mark.text == "valley's end")
    else panic("there's one label")
  size = label.number("font-size")
  expect label.opacity == 100 and label.style.fill() is not none and label.get("text-anchor") == ""
  expect F64(wall.x) + wall.number("width") < F64(label.x)
  expect F64(label.x) + room_for(label) < east
  expect F64(view.top) < F64(label.y) - size and F64(label.y) + size / 2.0 < F64(view.bottom())
}

type DayNumber = Int where 0 <= it <= 12
type FewPaces = Int where 0 <= it <= 10

// Whether a house is within ten paces of the furthest that one can go.
fn is_at_end(plan: town.StreetPlan) -> Bool {
  plan.spots.any(spot => town.Easting.of(spot.x + 11) is none)
}

test "a house that has reached the valley's end is seen to have, by day, by night and in the still" (
  seed: u32,
  blue: Habit,
  red: Habit,
  first_warm_day: DayNumber,
) {
  // Warmth hurries the towns, so that more of them get there, and a marching bakery usually does.
  var season = sample_season(seed)
  for edit forecast in season.forecasts[first_warm_day..] { forecast.weather = :warm }
  game = contest.play(season, each(blue, Habit.bread), red)
  picture = page_of(game)
  for side in Side.all {
    days = game.journey(side).days
    var moments = List<Int?>()
    for number, day in days {
      if day.hours.find_where(hour => is_at_end(hour.plan)) is some(hour) {
        moments.push(hour_start(number, hour + 1))
      }

      if is_at_end(day.dusk()) { moments.push(after_supper(number)) }
    }

    if is_at_end(days[days.size - 1].dusk()) { moments.push(none) }
    for moment in moments {
      marks = picture.at(moment)
      expect_end_in_view(marks, view_of(marks, side))
    }
  }
}

test "the valley's end is in the frame with a house that's at it, however scattered the town" (
  plan: town.StreetPlan,
  short_by: FewPaces,
  y: town.Southing,
) {
  picture = page_of(contest.play(sample_season(1), :stay, :stay))
  spots = plan.spots[1..] + [Spot { x: town.valley_length - short_by, y }]
  expect_end_in_view(picture.at(none), frame(spots))
}
