import ./habit { Habit }
import ./journey
import ./samples { sample_season }
import ./season { Weather }
import ./timeline { hour_start }
import ./viewer { Mark, after_supper, page_of, sheet_of, view_of }

test "both sheets have the match's ground, and each day's own sky while their town is walking" (
  seed: u32,
  blue: Habit,
  red: Habit,
) {
  game = contest.play(sample_season(seed), blue, red)
  picture = page_of(game)
  for day in 0..game.length() {
    marks = picture.at(hour_start(day, 4))
    weather = game.season.forecasts[day].weather
    for side in Side.all {
      skies = marks.filter(mark => {
        mark.colour == side and Weather.all.any(sky => mark.get("fill") == "url(#{sky})")
      })

      is_clear = weather == :fine or day >= game.journey(side).days.size
      expect skies.map(sky => Text(sky.get("fill")))
        == if is_clear { [] } else { ["url(#{weather})"] }
      expect skies.all(sky => sky.opacity == 100 and sky.y == sheet_of(marks, side).y)
    }

    expect marks.filter(mark => mark.uses("ground")).map(mark => mark.section)
      == ["blue-sheet", "red-sheet"]
    expect marks
        .filter(mark => mark.section == "ground" and mark.get("class") == "label")
        .map(label => (label.text, label.x))
      == game.season.patches.map(patch => (patch.ground.name, Int(patch.middle.x)))
  }
}

fn places(marks: [Mark]) -> List<(Int, Int)> { marks.map(mark => (mark.x, mark.y)) }

fn is_darkness(mark: Mark) -> Bool { mark.get("fill") == "#4a55c8" }

// The two doors that each visible trail joins, in order, since either friend may make the walk.
fn trails(marks: [Mark]) -> List<List<(Int, Int)>> {
  marks.filter(mark => mark.is_visible_trail()).map(trail => {
    [trail.points[..2], trail.points.last_items(2)].map(end => (end[0], end[1])).sorted()
  })
}

test "each night, a sheet shows its own town, the frost, and the lights of that night's suppers" (
  seed: u32,
  blue: Habit,
  red: Habit,
) {
  game = contest.play(sample_season(seed), blue, red)
  picture = page_of(game)
  for number in 0..game.length() {
    noon = picture.at(hour_start(number, 4))
    night = picture.at(after_supper(number))
    for side in Side.all {
      // A town that has run out stays as it was on its last night.
      days = game.journey(side).days
      last = min(number, days.size - 1)
      doors = days[last].dusk().spots.map(spot => (Int(spot.x), Int(spot.y)))
      suppers =
        days[last].suppers.map(pair => [doors[Int(pair.one)], doors[Int(pair.other)]].sorted())

      marks = night.filter(mark => mark.section == "{side}-sheet")
      expect marks.all(mark => mark.colour == side)
      expect places(marks.filter(mark => mark.get("data-house") != "")) == doors
      expect marks.filter(mark => mark.tag.get("data-frost") is not none).map(frost => frost.x)
        == [68 + 112 * last]
      expect trails(marks) == suppers
      expect places(marks.filter(mark => mark.uses("glow")))
        == doors.filter(door => suppers.any(ends => ends.has(door)))

      // Each earlier night's street plan is left faintly on the paper.
      expect places(marks.filter(mark => mark.uses("plot")))
        == days[..last].flat_map(day => day.dusk().spots.map(spot => (Int(spot.x), Int(spot.y))))

      expect marks.count(mark => is_darkness(mark)) == 1
      expect noon.any(mark => mark.colour == side and is_darkness(mark)) == (number > last)

      view = view_of(night, side)
      expect doors.all(((x, y)) => view.left < x < view.right() and view.top < y < view.bottom())
      if number == last {
        expect not noon.any(
          mark => mark.colour == side and (mark.uses("glow") or mark.get("class") == "trail")
        )
      }
    }
  }
}

test "earlier nights' trails stay on the paper, and all together are no darker than one" (
  seed: u32,
  blue: Habit,
  red: Habit,
  hay: journey.Bales,
) {
  set_time_limit(120s)
  (habit, bales) = each((blue, hay), (Habit.stay, 99))
  game = contest.play(sample_season(seed), habit, red, bales)
  picture = page_of(game)
  var earlier = Side.all.map(_ => Set<List<Int>>())
  for number in 0..game.length() {
    for (ms, darkest) in [(hour_start(number, 4), 65), (after_supper(number), 40)] {
      lines = picture.at(ms).filter(mark => mark.tag.name == "polyline")
      for at, side in Side.all {
        if number >= game.journey(side).days.size { continue }
        expect picture.piled_up(ms, mark => is_old_trail(mark, side)) <= darkest

        // Each is drawn once, since even in one layer, the soft edges of copies would add up.
        old_trails = lines.filter(line => is_old_trail(line, side))
        expect old_trails.map(trail => trail.points).sorted() == earlier[at].keys().sorted()

        tonight = lines.filter(line => line.colour == side and line.is_visible_trail())
        earlier[at].extend(tonight.map(trail => trail.points))
      }
    }
  }
}

fn is_old_trail(mark: Mark, side: Side) -> Bool {
  mark.colour == side and mark.tag.name == "polyline" and mark.get("class") != "trail"
}

test "a last night of rain is still rainy while it lingers, and in the still picture" {
  var season = sample_season(1)
  season.forecasts[11].weather = :rain
  picture = page_of(contest.play(season, :middle, :lunch))
  marks = picture.at(each<Int?>(timeline.loop_ms - 1, none))
  expect marks.filter(mark => mark.get("fill") == "url(#rain)").size == 2
}
