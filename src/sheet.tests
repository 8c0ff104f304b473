import ./habit { Habit }
import ./samples { sample_season }
import ./season { Weather }
import ./viewer { page_of, sheet_of }

test "the frame shows every house whole, however scattered the town" (plan: town.StreetPlan) {
  view = frame(plan.spots)
  for spot in plan.spots {
    expect view[0] <= spot.x - 40 and spot.x + 40 <= view[0] + view[2]
    expect view[1] <= spot.y - 45 and spot.y + 35 <= view[1] + view[3]
  }
}

test "both sheets have the match's ground, and each day's own sky while their town is walking" (
  seed: u32,
  blue: Habit,
  red: Habit,
) {
  game = contest.play(sample_season(seed), blue, red)
  picture = page_of(game)
  for day in 0..game.length() {
    marks = picture.at(hour_start(day, 4))
    weather = game.season.forecasts[day].weather
    for side in Side.all {
      skies = marks.filter(mark => {
        mark.colour == side and Weather.all.any(sky => mark.get("fill") == "url(#{sky})")
      })

      is_clear = weather == :fine or day >= game.journey(side).days.size
      expect skies.map(sky => Text(sky.get("fill")))
        == if is_clear { [] } else { ["url(#{weather})"] }
      expect skies.all(sky => sky.opacity == 100 and sky.y == sheet_of(marks, side).y)
    }

    expect marks.filter(mark => mark.uses("ground")).map(mark => mark.section)
      == ["blue-sheet", "red-sheet"]
    expect marks
        .filter(mark => mark.section == "ground" and mark.get("class") == "label")
        .map(label => (label.text, label.x))
      == game.season.patches.map(patch => (patch.ground.name, Int(patch.middle.x)))
  }
}
