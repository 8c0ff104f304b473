import ./fonts { Font }
import ./habit { Habit, regulars }
import ./journey { Bales }
import ./samples { marcher, sample_season, widest_row }
import ./sighting { Sighting }
import ./timeline { loop_ms }
import ./viewer { Mark, Picture, after_supper, page_of, page_with }
import ./town

test "any match can be drawn, with its standings, notes and verdict, however early it ends" (
  seed: u32,
  blue: Habit,
  red: Habit,
) {
  game = contest.play(sample_season(seed), blue, red)
  picture = draw(game, notebook.write(game), league.standings(regulars, [game]), seed)
  expect Picture(picture).attributes("data-note").size == game.length()
  expect Picture(picture).attributes("data-house").size == 16
  expect picture.contains("Standings") and picture.contains("id=\"verdict\"")
  for side in contest.Side.all {
    expect picture.contains(">{game.journey(side).score().with_noun("supper", "suppers")}</text>")
  }
}

test "a viewer that can't animate shows what the replay ends on" (
  seed: u32,
  blue: Habit,
  red: Habit,
) {
  picture = page_of(contest.play(sample_season(seed), blue, red))
  (still, ending) = (picture.at(none), picture.at(loop_ms - 1))
  expect still.size == ending.size
  for at, mark in still { expect mark == ending[at] }
}

test "the replay ends on the last night just as it was, with only the verdict added" (
  seed: u32,
  blue: Habit,
  red: Habit,
) {
  game = contest.play(sample_season(seed), blue, red)
  picture = page_of(game)
  night = picture.at(after_supper(game.length() - 1)).filter(mark => is_scenery(mark))
  ending = picture.at(loop_ms - 1).filter(mark => is_scenery(mark))
  expect ending.size == night.size
  for at, mark in ending { expect mark == night[at] }
}

// Anything but the verdict. The group that fades it in, and any window that trims it, draw nothing
// of their own.
fn is_scenery(mark: Mark) -> Bool {
  is_window = mark.tag.name == "svg" and mark.section == ""
  mark.section != "verdict" and mark.tag.name != "g" and not is_window
}

test "every shape and paint that the page names is there, once" (seed: u32) {
  picture = page_of(contest.play(sample_season(seed), :slowest, :middle))
  ids = picture.attributes("id")
  expect Set.of(ids).size == ids.size
  paints = picture.attributes("fill").filter(fill => fill.starts_with("url("))
  for link in picture.attributes("href") + paints {
    expect ids.has(link.trim_prefix("url(").trim_prefix("#").trim_suffix(")"))
  }
}

fn writing_outside_sheets(marks: [Mark]) -> List<Mark> {
  on_sheets = ["blue-sheet", "red-sheet", "ground", "valley-end"]
  marks.filter(mark => {
    mark.tag.name == "text" and mark.text != "" and not on_sheets.any(id => id == mark.section)
  })
}

// In each font, every text is on the page, and touches no other.
fn expect_uncrowded(texts: [Mark]) {
  var faults = List<Text>()
  for font in Font.all {
    extents = texts.map(text => font.extent(text))
    for at, extent in extents {
      words = texts[at].text
      is_on_page =
        4.0 < extent.left and extent.right < 1436.0 and 0.0 < extent.top and extent.bottom < 1000.0
      if not is_on_page { faults.push("in {font}, {words} leaves the page") }
      if extents[..at].find_where(other => other.touches(extent)) is some(other) {
        faults.push("in {font}, {words} touches {texts[other].text}")
      }
    }
  }

  expect faults == []
}

// Only a line with a habit's name in it, or a label in the key, is ever in small writing.
fn expect_large_enough(texts: [Mark]) {
  for text in texts {
    is_named = text.get("xml:space") == "preserve"
    least = if is_named { 7.0 } else if text.get("class") == "label" { 10.5 } else { 12.0 }
    expect text.style.font_size() >= least
  }
}

test "on any night, writing outside the sheets is on the page, uncrowded and large enough" (
  seed: u32,
  blue: Habit,
  red: Habit,
  hay: Bales,
) {
  widest = ["W", "M", "亀"].map(letter => marcher(letter.repeat(29)))
  (habits, one, other) = each((regulars[..], blue, red), (regulars[..] + widest, widest[0], red))
  game = contest.play(sample_season(seed), one, other, hay)
  picture = page_with(game, habits.map(widest_row), seed: u64.max_value())
  var moments: List<Int?> = [none]
  for day in 0..game.length() { moments.push(after_supper(day)) }
  for moment in moments {
    writing = writing_outside_sheets(picture.at(moment))
    expect_uncrowded(writing)
    expect_large_enough(writing)
  }
}

test "twelve of her longest notes fit on the page, below the standings of ten habits" {
  pair = town.Friendship(:astronomer, :lighthouse)
  sighting = each<Sighting>(
    :arrived(:astronomer),
    :reunion(pair, 11),
    :streak(pair, 12),
    :near_miss(pair, 3),
    :first_supper(pair),
    :strayed(:post, :south),
    :short_of_pasture,
  )

  book = notebook.filled_with(sighting, each(contest.Side.all))
  game = contest.play(sample_season(1), :slowest, :middle)
  rows = league.standings(List.filled(10, Habit.slowest), [game])
  picture = page_with(game, rows, book)
  writing = writing_outside_sheets(picture.at(none))
  expect_uncrowded(writing)
  expect_large_enough(writing)
}
