import ./fixed { array_of }
import ./fonts { room_for }
import ./habit { Entrant, Habit }
import ./rule { Rule }
import ./samples { sample_season, wayward_season }
import ./season { Weather }
import ./town { Spot }
import ./viewer { Mark, Picture, after_supper, before_supper, page_of, sheet_of, view_of }

test "both sheets have the match's ground, and each day's own sky while their town is walking" (
  seed: u32,
  blue: Habit,
  red: Habit,
) {
  game = contest.play(sample_season(seed), blue, red)
  picture = page_of(game)
  for day in 0..game.length() {
    marks = picture.at(hour_start(day, 4))
    weather = game.season.forecasts[day].weather
    for side in Side.all {
      skies = marks.filter(mark => {
        mark.colour == side and Weather.all.any(sky => mark.get("fill") == "url(#{sky})")
      })

      is_clear = weather == :fine or day >= game.journey(side).days.size
      expect skies.map(sky => Text(sky.get("fill")))
        == if is_clear { [] } else { ["url(#{weather})"] }
      expect skies.all(sky => sky.opacity == 100 and sky.y == sheet_of(marks, side).y)
    }

    expect marks.filter(mark => mark.uses("ground")).map(mark => mark.section)
      == ["blue-sheet", "red-sheet"]
    expect marks
        .filter(mark => mark.section == "ground" and mark.get("class") == "label")
        .map(label => (label.text, label.x))
      == game.season.patches.map(patch => (patch.ground.name, Int(patch.middle.x)))
  }
}

fn places(marks: [Mark]) -> List<(Int, Int)> { marks.map(mark => (mark.x, mark.y)) }

fn is_darkness(mark: Mark) -> Bool { mark.get("fill") == "#4a55c8" }

// The two doors that each visible trail joins, in order, since either friend may make the walk.
fn trails(marks: [Mark]) -> List<List<(Int, Int)>> {
  marks.filter(mark => mark.is_visible_trail()).map(trail => {
    [trail.points[..2], trail.points.last_items(2)].map(end => (end[0], end[1])).sorted()
  })
}

test "each night, a sheet shows its own town, the frost, and the lights of that night's suppers" (
  seed: u32,
  blue: Habit,
  red: Habit,
) {
  game = contest.play(sample_season(seed), blue, red)
  picture = page_of(game)
  for number in 0..game.length() {
    noon = picture.at(hour_start(number, 4))
    night = picture.at(after_supper(number))
    for side in Side.all {
      // A town that has run out stays as it was on its last night.
      days = game.journey(side).days
      last = min(number, days.size - 1)
      doors = days[last].dusk().spots.map(spot => (Int(spot.x), Int(spot.y)))
      suppers =
        days[last].suppers.map(pair => [doors[Int(pair.one)], doors[Int(pair.other)]].sorted())

      marks = night.filter(mark => mark.section == "{side}-sheet")
      expect marks.all(mark => mark.colour == side)
      expect places(marks.filter(mark => mark.get("data-house") != "")) == doors
      expect marks.filter(mark => mark.tag.get("data-frost") is not none).map(frost => frost.x)
        == [68 + 112 * last]
      expect trails(marks) == suppers
      expect places(marks.filter(mark => mark.uses("glow")))
        == doors.filter(door => suppers.any(ends => ends.has(door)))

      // Each earlier night's street plan is left faintly on the paper.
      expect places(marks.filter(mark => mark.uses("plot")))
        == days[..last].flat_map(day => day.dusk().spots.map(spot => (Int(spot.x), Int(spot.y))))

      expect marks.count(mark => is_darkness(mark)) == 1
      expect noon.any(mark => mark.colour == side and is_darkness(mark)) == (number > last)

      view = view_of(night, side)
      expect doors.all(((x, y)) => view.left < x < view.right() and view.top < y < view.bottom())
      if number == last {
        expect not noon.any(
          mark => mark.colour == side and (mark.uses("glow") or mark.get("class") == "trail")
        )
      }
    }
  }
}

test "earlier nights' trails stay on the paper, and all together are no darker than one" (
  seed: u32,
  blue: Habit,
  red: Habit,
  hay: journey.Bales,
) {
  set_time_limit(120s)
  (habit, bales) = each((blue, hay), (Habit.stay, 99))
  game = contest.play(sample_season(seed), habit, red, bales)
  picture = page_of(game)
  var earlier = Side.all.map(_ => Set<List<Int>>())
  for number in 0..game.length() {
    for (ms, darkest) in [(hour_start(number, 4), 65), (after_supper(number), 40)] {
      lines = picture.at(ms).filter(mark => mark.tag.name == "polyline")
      for at, side in Side.all {
        if number >= game.journey(side).days.size { continue }
        expect picture.piled_up(ms, mark => is_old_trail(mark, side)) <= darkest

        // Each is drawn once, since even in one layer, the soft edges of copies would add up.
        old_trails = lines.filter(line => is_old_trail(line, side))
        expect old_trails.map(trail => trail.points).sorted() == earlier[at].keys().sorted()

        tonight = lines.filter(line => line.colour == side and line.is_visible_trail())
        earlier[at].extend(tonight.map(trail => trail.points))
      }
    }
  }
}

fn is_old_trail(mark: Mark, side: Side) -> Bool {
  mark.colour == side and mark.tag.name == "polyline" and mark.get("class") != "trail"
}

test "from the night that a town runs out, and only then, its sheet says so, clear of the houses" (
  seed: u32,
  blue: Habit,
  red: Habit,
  hay: journey.Bales,
) {
  set_time_limit(120s)
  (habit, bales) = each((blue, 6), (Habit.stay, 6), (blue, hay), (Habit.stay, 99))
  game = contest.play(sample_season(seed), habit, red, bales)
  picture = page_of(game)

  // Each moment, and how many nights have come by then.
  var moments: List<(Int?, Int)> = [(none, 12), (timeline.loop_ms - 1, 12)]
  for day in 0..game.length() {
    moments.extend([(before_supper(day), day), (timeline.suppertime(day), day + 1)])
  }

  for (moment, nights) in moments {
    marks = picture.at(moment)
    for side in Side.all {
      drawn = marks.filter(mark => mark.section == "{side}-sheet")
      stamps = drawn.filter(mark => mark.get("class") == "stamp")
      expect stamps.map(stamp => stamp.text)
        == game.journey(side).days.first_items(nights).filter_map(day => stamp_for(day))
      houses = places(drawn.filter(mark => mark.get("data-house") != ""))
      for stamp in stamps {
        expect stamp.opacity == 100 and viewer.pencil(stamp.style.fill()) == side
        expect_clear(stamp, view_of(marks, side), houses)
      }
    }
  }
}

fn stamp_for(day: journey.Day) -> Str? {
  if day.hay < 0 { return "out of grazing" }
  if not day.ran_out() { return none }
  if day.dusk().spots.any(spot => spot.x >= 1300) {
    "out of grazing"
  } else {
    "short of the pasture"
  }
}

// It's all on the sheet. Each house is beside it or above it, or else that house's label, which is
// from 18 to 35 paces to the south, is below it.
fn expect_clear(stamp: Mark, view: View, houses: [(Int, Int)]) {
  size = stamp.number("font-size")
  (half, tall) = (room_for(stamp) / 2.0, size.to_int() else panic("it's whole"))
  expect F64(view.left) < F64(stamp.x) - half and F64(stamp.x) + half < F64(view.right())
  expect view.top < stamp.y - tall and stamp.y + tall / 2 < view.bottom()
  for (x, y) in houses {
    expect F64(x - stamp.x).abs() > half + 35.0
      or y + 35 < stamp.y - tall
      or stamp.y + tall / 2 < y + 18
  }
}

test "the stamp covers no label, however the town stands, even all along the foot of the sheet" (
  scattered: town.StreetPlan,
) {
  plan = each(
    scattered,
    town.StreetPlan {
      spots: array_of(at => Spot { ..scattered.spots[at], x: scattered.spots[at].x / 3 }),
    },
    town.StreetPlan { spots: array_of(house => Spot { x: 100 * house, y: 230 }) },
    town.StreetPlan { spots: array_of(house => Spot { x: 100 * house, y: 230 * (house % 2) }) },
  )

  view = camera.frame(plan.spots)
  picture = Picture(stamp(each("out of grazing", "short of the pasture"), plan, view).text())
  expect_clear(picture.at(none)[0], view, plan.spots.map(spot => (Int(spot.x), Int(spot.y))))
}

test "a town that whims have carried into the pasture isn't said to be short of it" {
  sitter = Entrant { name: "Sit tight", rules: [Rule { action: :rest }] }
  picture = page_of(contest.play(wayward_season(), :entered(sitter), :stay, 99))
  stamps = picture.at(none).filter(mark => mark.get("class") == "stamp")
  expect stamps.map(stamp => stamp.text) == ["out of grazing", "short of the pasture"]
}

test "a last night of rain is still rainy while it lingers, and in the still picture" {
  var season = sample_season(1)
  season.forecasts[11].weather = :rain
  picture = page_of(contest.play(season, :middle, :lunch))
  marks = picture.at(each<Int?>(timeline.loop_ms - 1, none))
  expect marks.filter(mark => mark.get("fill") == "url(#rain)").size == 2
}
