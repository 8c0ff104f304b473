import ./fonts { expect_uncrowded }
import ./habit { Habit, regulars }
import ./journey { Bales }
import ./samples { marcher, sample_season, widest_row }
import ./timeline { loop_ms }
import ./viewer { Mark, Picture, after_supper, page_of, page_with }

test "any match can be drawn, with its standings, notes and verdict, however early it ends" (
  seed: u32,
  blue: Habit,
  red: Habit,
) {
  game = contest.play(sample_season(seed), blue, red)
  picture = draw(game, notebook.write(game), league.standings(regulars, [game]), seed)
  expect Picture(picture).attributes("data-note").size == game.length()
  expect Picture(picture).attributes("data-house").size == 16
  expect picture.contains("Standings") and picture.contains("id=\"verdict\"")
  for side in contest.Side.all {
    expect picture.contains(">{game.journey(side).score().with_noun("supper", "suppers")}</text>")
  }
}

test "a viewer that can't animate shows what the replay ends on" (
  seed: u32,
  blue: Habit,
  red: Habit,
) {
  picture = page_of(contest.play(sample_season(seed), blue, red))
  (still, ending) = (picture.at(none), picture.at(loop_ms - 1))
  expect still.size == ending.size
  for at, mark in still { expect mark == ending[at] }
}

test "the replay ends on the last night just as it was, with only the verdict added" (
  seed: u32,
  blue: Habit,
  red: Habit,
) {
  game = contest.play(sample_season(seed), blue, red)
  picture = page_of(game)
  night = picture.at(after_supper(game.length() - 1)).filter(mark => is_scenery(mark))
  ending = picture.at(loop_ms - 1).filter(mark => is_scenery(mark))
  expect ending.size == night.size
  for at, mark in ending { expect mark == night[at] }
}

// Anything but the verdict. The group that fades it in, and any window that trims it, draw nothing
// of their own.
fn is_scenery(mark: Mark) -> Bool {
  is_window = mark.tag.name == "svg" and mark.section == ""
  mark.section != "verdict" and mark.tag.name != "g" and not is_window
}

test "every shape and paint that the page names is there, once" (seed: u32) {
  picture = page_of(contest.play(sample_season(seed), :slowest, :middle))
  ids = picture.attributes("id")
  expect Set.of(ids).size == ids.size
  paints = picture.attributes("fill").filter(fill => fill.starts_with("url("))
  for link in picture.attributes("href") + paints {
    expect ids.has(link.trim_prefix("url(").trim_prefix("#").trim_suffix(")"))
  }
}

test "no writing outside the sheets touches any other or leaves the page, on any night" (
  seed: u32,
  blue: Habit,
  red: Habit,
  hay: Bales,
) {
  widest = ["W", "M", "亀"].map(letter => marcher(letter.repeat(29)))
  (habits, one, other) = each((regulars[..], blue, red), (regulars[..] + widest, widest[0], red))
  game = contest.play(sample_season(seed), one, other, hay)
  picture = page_with(game, habits.map(widest_row), seed: u64.max_value())
  expect_uncrowded(picture, none)
  for day in 0..game.length() { expect_uncrowded(picture, after_supper(day)) }
}
