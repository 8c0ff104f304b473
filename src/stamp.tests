import ./fixed { array_of }
import ./fonts { room_for }
import ./habit { Entrant, Habit }
import ./rule { Rule }
import ./samples { sample_season, wayward_season }
import ./town { Spot }
import ./viewer { Mark, Picture, before_supper, page_of, view_of }

test "from the night that a town runs out, and only then, its sheet says so, clear of the houses" (
  seed: u32,
  blue: Habit,
  red: Habit,
  hay: journey.Bales,
) {
  set_time_limit(120s)
  (habit, bales) = each((blue, 6), (Habit.stay, 6), (blue, hay), (Habit.stay, 99))
  game = contest.play(sample_season(seed), habit, red, bales)
  picture = page_of(game)

  // Each moment, and how many nights have come by then.
  var moments: List<(Int?, Int)> = [(none, 12), (timeline.loop_ms - 1, 12)]
  for day in 0..game.length() {
    moments.extend([(before_supper(day), day), (timeline.suppertime(day), day + 1)])
  }

  for (moment, nights) in moments {
    marks = picture.at(moment)
    for side in Side.all {
      drawn = marks.filter(mark => mark.section == "{side}-sheet")
      stamps = drawn.filter(mark => mark.get("class") == "stamp")
      expect stamps.map(stamp => stamp.text)
        == game.journey(side).days.first_items(nights).filter_map(day => stamp_for(day))
      houses = drawn.filter(mark => mark.get("data-house") != "").map(house => (house.x, house.y))
      for stamp in stamps {
        expect stamp.opacity == 100 and viewer.pencil(stamp.style.fill()) == side
        expect_clear(stamp, view_of(marks, side), houses)
      }
    }
  }
}

fn stamp_for(day: journey.Day) -> Str? {
  if day.hay < 0 { return "out of grazing" }
  if not day.ran_out() { return none }
  if day.dusk().spots.any(spot => spot.x >= 1300) {
    "out of grazing"
  } else {
    "short of the pasture"
  }
}

// It's all on the sheet. Each house is beside it or above it, or else that house's label, which is
// from 18 to 35 paces to the south, is below it.
fn expect_clear(stamp: Mark, view: View, houses: [(Int, Int)]) {
  size = stamp.number("font-size")
  (half, tall) = (room_for(stamp) / 2.0, size.to_int() else panic("it's whole"))
  expect F64(view.left) < F64(stamp.x) - half and F64(stamp.x) + half < F64(view.right())
  expect view.top < stamp.y - tall and stamp.y + tall / 2 < view.bottom()
  for (x, y) in houses {
    expect F64(x - stamp.x).abs() > half + 35.0
      or y + 35 < stamp.y - tall
      or stamp.y + tall / 2 < y + 18
  }
}

test "the stamp covers no label, however the town stands, even all along the foot of the sheet" (
  scattered: StreetPlan,
) {
  plan = each(
    scattered,
    StreetPlan {
      spots: array_of(at => Spot { ..scattered.spots[at], x: scattered.spots[at].x / 3 }),
    },
    StreetPlan { spots: array_of(house => Spot { x: 100 * house, y: 230 }) },
    StreetPlan { spots: array_of(house => Spot { x: 100 * house, y: 230 * (house % 2) }) },
  )

  view = camera.frame(plan.spots)
  picture = Picture(place(each("out of grazing", "short of the pasture"), plan, view).text())
  expect_clear(picture.at(none)[0], view, plan.spots.map(spot => (Int(spot.x), Int(spot.y))))
}

test "a town that whims have carried into the pasture isn't said to be short of it" {
  sitter = Entrant { name: "Sit tight", rules: [Rule { action: :rest }] }
  picture = page_of(contest.play(wayward_season(), :entered(sitter), :stay, 99))
  stamps = picture.at(none).filter(mark => mark.get("class") == "stamp")
  expect stamps.map(stamp => stamp.text) == ["out of grazing", "short of the pasture"]
}
