import ./habit { Habit }
import ./samples { sample_season }

test "any match can be drawn, with its standings, notes and verdict, however early it ends" (
  seed: u32,
  blue: Habit,
  red: Habit,
) {
  game = contest.play(sample_season(seed), blue, red)
  picture = draw(game, notebook.write(game), league.standings([game]), seed)
  expect picture.count("data-note=") == game.length()
  expect picture.count("data-house=") == 16
  expect picture.contains("Standings") and picture.contains("id=\"verdict\"")
  for side in contest.Side.all {
    expect picture.contains(">{game.journey(side).score().with_noun("supper", "suppers")}</text>")
  }
}
