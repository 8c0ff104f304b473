import ./habit { Habit }
import ./samples { sample_season }
import ./viewer { Picture }

test "a house is drawn and named as itself, stands where it stood, and shows when it's waiting" (
  seed: u32,
  habit: Habit,
  who: Resident,
) {
  game = contest.play(sample_season(seed), habit, :slowest)
  for side in Side.all {
    picture = Picture(draw(game, side, who).text())
    first = picture.at(0)
    expect Spot { x: first[0].x, y: first[0].y } == game.season.start.at(who)
    expect Resident.all.filter(other => first.any(mark => mark.uses(other.name))) == [who]
    expect first.any(mark => mark.uses(who.name) and mark.get("fill") == "url(#{side})")
    expect first.any(mark => "the {mark.text}" == who.called)
    for number, day in game.journey(side).days {
      for at, hour in day.hours {
        marks = picture.at(hour_start(number, at + 1))
        expect Spot { x: marks[0].x, y: marks[0].y } == hour.plan.at(who)
        expect marks.any(mark => mark.uses("waiting")) == (hour.aims[Int(who)] is :wait_for(_))
      }
    }
  }
}
