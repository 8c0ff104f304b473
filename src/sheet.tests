import ./fixed { array_of }
import ./fonts { room_for }
import ./habit { Entrant, Habit }
import ./rule { Rule }
import ./samples { sample_season, wayward_season }
import ./season { Weather }
import ./viewer { Mark, Picture, after_supper, before_supper, page_of, sheet_of }

test "the frame shows every house whole, however scattered the town" (plan: town.StreetPlan) {
  view = frame(plan.spots)
  for spot in plan.spots {
    expect view[0] <= spot.x - 40 and spot.x + 40 <= view[0] + view[2]
    expect view[1] <= spot.y - 45 and spot.y + 35 <= view[1] + view[3]
  }
}

test "both sheets have the match's ground, and each day's own sky while their town is walking" (
  seed: u32,
  blue: Habit,
  red: Habit,
) {
  game = contest.play(sample_season(seed), blue, red)
  picture = page_of(game)
  for day in 0..game.length() {
    marks = picture.at(hour_start(day, 4))
    weather = game.season.forecasts[day].weather
    for side in Side.all {
      skies = marks.filter(mark => {
        mark.colour == side and Weather.all.any(sky => mark.get("fill") == "url(#{sky})")
      })

      is_clear = weather == :fine or day >= game.journey(side).days.size
      expect skies.map(sky => Text(sky.get("fill")))
        == if is_clear { [] } else { ["url(#{weather})"] }
      expect skies.all(sky => sky.opacity == 100 and sky.y == sheet_of(marks, side).y)
    }

    expect marks.filter(mark => mark.uses("ground")).map(mark => mark.section)
      == ["blue-sheet", "red-sheet"]
    expect marks
        .filter(mark => mark.section == "ground" and mark.get("class") == "label")
        .map(label => (label.text, label.x))
      == game.season.patches.map(patch => (patch.ground.name, Int(patch.middle.x)))
  }
}

fn places(marks: [Mark]) -> List<(Int, Int)> { marks.map(mark => (mark.x, mark.y)) }

fn is_darkness(mark: Mark) -> Bool { mark.get("fill") == "#4a55c8" }

// The two doors that each visible trail joins, in order, since either friend may make the walk.
fn trails(marks: [Mark]) -> List<List<(Int, Int)>> {
  marks.filter(mark => mark.is_visible_trail()).map(trail => {
    [trail.points[..2], trail.points.last_items(2)].map(end => (end[0], end[1])).sorted()
  })
}

test "each night, a sheet shows its own town, the frost, and the lights of that night's suppers" (
  seed: u32,
  blue: Habit,
  red: Habit,
) {
  game = contest.play(sample_season(seed), blue, red)
  picture = page_of(game)
  for number in 0..game.length() {
    noon = picture.at(hour_start(number, 4))
    night = picture.at(after_supper(number))
    for side in Side.all {
      // A town that has run out stays as it was on its last night.
      days = game.journey(side).days
      last = min(number, days.size - 1)
      doors = days[last].dusk().spots.map(spot => (Int(spot.x), Int(spot.y)))
      suppers =
        days[last].suppers.map(pair => [doors[Int(pair.one)], doors[Int(pair.other)]].sorted())

      marks = night.filter(mark => mark.section == "{side}-sheet")
      expect marks.all(mark => mark.colour == side)
      expect places(marks.filter(mark => mark.get("data-house") != "")) == doors
      expect marks.filter(mark => mark.tag.get("data-frost") is not none).map(frost => frost.x)
        == [68 + 112 * last]
      expect trails(marks) == suppers
      expect places(marks.filter(mark => mark.uses("glow")))
        == doors.filter(door => suppers.any(ends => ends.has(door)))

      // Each earlier night's street plan is left faintly on the paper.
      expect places(marks.filter(mark => mark.uses("plot")))
        == days[..last].flat_map(day => day.dusk().spots.map(spot => (Int(spot.x), Int(spot.y))))

      expect marks.count(mark => is_darkness(mark)) == 1
      expect noon.any(mark => mark.colour == side and is_darkness(mark)) == (number > last)

      [left, top, across, down] = sheet_of(night, side).points else panic("it has a viewBox")
      expect doors.all(((x, y)) => left < x < left + across and top < y < top + down)
      if number == last {
        expect not noon.any(
          mark => mark.colour == side and (mark.uses("glow") or mark.get("class") == "trail")
        )
      }
    }
  }
}

test "earlier nights' trails stay on the paper, and all together are no darker than one" (
  seed: u32,
  blue: Habit,
  red: Habit,
  hay: journey.Bales,
) {
  set_time_limit(120s)
  (habit, bales) = each((blue, hay), (Habit.stay, 99))
  game = contest.play(sample_season(seed), habit, red, bales)
  picture = page_of(game)
  var earlier = Side.all.map(_ => Set<List<Int>>())
  for number in 0..game.length() {
    for (ms, darkest) in [(hour_start(number, 4), 65), (after_supper(number), 40)] {
      lines = picture.at(ms).filter(mark => mark.tag.name == "polyline")
      for at, side in Side.all {
        if number >= game.journey(side).days.size { continue }
        expect picture.piled_up(ms, mark => is_old_trail(mark, side)) <= darkest

        // Each is drawn once, since even in one layer, the soft edges of copies would add up.
        old_trails = lines.filter(line => is_old_trail(line, side))
        expect old_trails.map(trail => trail.points).sorted() == earlier[at].keys().sorted()

        tonight = lines.filter(line => line.colour == side and line.is_visible_trail())
        earlier[at].extend(tonight.map(trail => trail.points))
      }
    }
  }
}

fn is_old_trail(mark: Mark, side: Side) -> Bool {
  mark.colour == side and mark.tag.name == "polyline" and mark.get("class") != "trail"
}

test "from the night that a town runs out, and only then, its sheet says so, clear of the houses" (
  seed: u32,
  blue: Habit,
  red: Habit,
  hay: journey.Bales,
) {
  set_time_limit(120s)
  (habit, bales) = each((blue, 6), (Habit.stay, 6), (blue, hay), (Habit.stay, 99))
  game = contest.play(sample_season(seed), habit, red, bales)
  picture = page_of(game)

  // Each moment, and how many nights have come by then.
  var moments: List<(Int?, Int)> = [(none, 12), (timeline.loop_ms - 1, 12)]
  for day in 0..game.length() {
    moments.extend([(before_supper(day), day), (timeline.suppertime(day), day + 1)])
  }

  for (moment, nights) in moments {
    marks = picture.at(moment)
    for side in Side.all {
      drawn = marks.filter(mark => mark.section == "{side}-sheet")
      stamps = drawn.filter(mark => mark.get("class") == "stamp")
      expect stamps.map(stamp => stamp.text)
        == game.journey(side).days.first_items(nights).filter_map(day => stamp_for(day))
      houses = places(drawn.filter(mark => mark.get("data-house") != ""))
      for stamp in stamps {
        expect stamp.opacity == 100 and viewer.pencil(stamp.style.fill()) == side
        expect_clear(stamp, sheet_of(marks, side).points, houses)
      }
    }
  }
}

fn stamp_for(day: journey.Day) -> Str? {
  if day.hay < 0 { return "out of grazing" }
  if not day.ran_out() { return none }
  if day.dusk().spots.any(spot => spot.x >= 1300) {
    "out of grazing"
  } else {
    "short of the pasture"
  }
}

// It's all on the sheet. Each house is beside it or above it, or else that house's label, which is
// from 18 to 35 paces to the south, is below it.
fn expect_clear(stamp: Mark, view: [Int], houses: [(Int, Int)]) {
  size = stamp.number("font-size")
  (half, tall) = (room_for(stamp) / 2.0, size.to_int() else panic("it's whole"))
  [left, top, across, down] = view else panic("it's a viewBox")
  expect F64(left) < F64(stamp.x) - half and F64(stamp.x) + half < F64(left + across)
  expect top < stamp.y - tall and stamp.y + tall / 2 < top + down
  for (x, y) in houses {
    expect F64(x - stamp.x).abs() > half + 35.0
      or y + 35 < stamp.y - tall
      or stamp.y + tall / 2 < y + 18
  }
}

test "the stamp covers no label, however the town stands, even all along the foot of the sheet" (
  scattered: town.StreetPlan,
) {
  plan = each(
    scattered,
    town.StreetPlan {
      spots: array_of(at => Spot { ..scattered.spots[at], x: scattered.spots[at].x / 3 }),
    },
    town.StreetPlan { spots: array_of(house => Spot { x: 100 * house, y: 230 }) },
    town.StreetPlan { spots: array_of(house => Spot { x: 100 * house, y: 230 * (house % 2) }) },
  )

  view = frame(plan.spots)
  picture = Picture(stamp(each("out of grazing", "short of the pasture"), plan, view).text())
  expect_clear(picture.at(none)[0], view, plan.spots.map(spot => (Int(spot.x), Int(spot.y))))
}

test "a town that whims have carried into the pasture isn't said to be short of it" {
  sitter = Entrant { name: "Sit tight", rules: [Rule { action: :rest }] }
  picture = page_of(contest.play(wayward_season(), :entered(sitter), :stay, 99))
  stamps = picture.at(none).filter(mark => mark.get("class") == "stamp")
  expect stamps.map(stamp => stamp.text) == ["out of grazing", "short of the pasture"]
}

test "a last night of rain is still rainy while it lingers, and in the still picture" {
  var season = sample_season(1)
  season.forecasts[11].weather = :rain
  picture = page_of(contest.play(season, :middle, :lunch))
  marks = picture.at(each<Int?>(timeline.loop_ms - 1, none))
  expect marks.filter(mark => mark.get("fill") == "url(#rain)").size == 2
}

// What stops a tortoise at the end of the valley.
fn barrier(marks: [Mark]) -> read Mark {
  marks.first_where(mark => mark.section == "valley-end" and mark.tag.name == "rect")
    else panic("the valley's end is drawn")
}

// A sheet with this viewBox is crossed from top to bottom by the barrier, and shows all its label.
fn expect_end_in_view(marks: [Mark], view: [Int]) {
  [left, top, across, down] = view else panic("it's a viewBox")

  // A sheet trims a little from the sides of a frame that isn't quite its own shape.
  trim = (F64(across) - F64(down * width) / F64(height)) / 2.0
  east = F64(left + across) - trim
  wall = barrier(marks)
  expect wall.opacity == 100 and wall.number("width") >= 10.0
  expect marks.any(
    mark => wall.get("fill") == "url(#{mark.section})" and mark.style.line() is not none
  )
  expect left < wall.x and F64(wall.x) + wall.number("width") < east
  expect wall.y <= top and F64(top + down) <= F64(wall.y) + wall.number("height")

  [label] = marks.filter(mark => mark.section == "valley-end" and mark.text == "valley's end")
    else panic("there's one label")
  size = label.number("font-size")
  expect label.opacity == 100 and label.style.fill() is not none and label.get("text-anchor") == ""
  expect F64(wall.x) + wall.number("width") < F64(label.x)
  expect F64(label.x) + room_for(label) < east
  expect F64(top) < F64(label.y) - size and F64(label.y) + size / 2.0 < F64(top + down)
}

type DayNumber = Int where 0 <= it <= 12
type FewPaces = Int where 0 <= it <= 10

// Whether a house is within ten paces of the furthest that one can go.
fn is_at_end(plan: town.StreetPlan) -> Bool {
  plan.spots.any(spot => town.Easting.of(spot.x + 11) is none)
}

test "a house that has reached the valley's end is seen to have, by day, by night and in the still" (
  seed: u32,
  blue: Habit,
  red: Habit,
  first_warm_day: DayNumber,
) {
  // Warmth hurries the towns, so that more of them get there, and a marching bakery usually does.
  var season = sample_season(seed)
  for edit forecast in season.forecasts[first_warm_day..] { forecast.weather = :warm }
  game = contest.play(season, each(blue, Habit.bread), red)
  picture = page_of(game)
  for side in Side.all {
    days = game.journey(side).days
    var moments = List<Int?>()
    for number, day in days {
      if day.hours.find_where(hour => is_at_end(hour.plan)) is some(hour) {
        moments.push(hour_start(number, hour + 1))
      }

      if is_at_end(day.dusk()) { moments.push(after_supper(number)) }
    }

    if is_at_end(days[days.size - 1].dusk()) { moments.push(none) }
    for moment in moments {
      marks = picture.at(moment)
      expect_end_in_view(marks, sheet_of(marks, side).points)
    }
  }
}

test "the valley's end is in the frame with a house that's at it, however scattered the town" (
  plan: town.StreetPlan,
  short_by: FewPaces,
  y: town.Southing,
) {
  picture = page_of(contest.play(sample_season(1), :stay, :stay))
  spots = plan.spots[1..] + [Spot { x: town.valley_length - short_by, y }]
  expect_end_in_view(picture.at(none), frame(spots))
}

test "a tortoise at the valley's end has its nose to the barrier, and nothing on it or past it" {
  game = contest.play(sample_season(1), :slowest, :middle)
  picture = page_of(game)

  // How far east of where a house stands each of its parts ever reaches.
  var reach = Map<Text, F64>()
  for ms in 0..dawn(3) by timeline.hour_ms / 2 {
    marks = picture.at(ms)
    for at, house in marks {
      if house.get("data-house") == "" { continue }
      for part in marks[at..] {
        is_name = part.get("class") == "label"
        if not is_name and part.tag.name != "use" { continue }
        east = if is_name { F64(part.x) + room_for(part) / 2.0 } else { picture.east_of(part) }

        edit furthest = reach.get_or_insert(part.get("href"), 0.0)
        furthest = max(furthest, east - F64(house.x))
        if is_name { break }
      }
    }
  }

  room = F64(barrier(picture.at(none)).x - town.valley_length)
  expect reach.has("#waiting") and Resident.all.all(who => reach.has("#{who}"))
  expect reach.all((_, paces) => paces < room)
  expect room - (reach.get("#head") else panic("it has a head")) < 10.0
}
