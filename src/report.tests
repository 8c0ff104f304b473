import ./habit { Habit }
import ./samples { sample_season }

// The cells of each line, which two spaces or more keep apart.
fn cells(printed: Str) -> List<List<Text>> {
  printed.lines().map(line => {
    line.split_text("  ").filter(cell => not cell.is_blank()).map(cell => Text(cell.trim()))
  })
}

test "a result has each score beside its own habit, starred if that town ran out" (
  seed: u32,
  blue: Habit,
  red: Habit,
) {
  game = contest.play(sample_season(seed), blue, red)
  scores = Side.all.map(side => {
    days = game.journey(side).days
    star = if days[days.size - 1].hay < 0 { "*" } else { "" }
    "{days.sum(day => day.suppers.size)}{star}"
  })

  expect results([game]).lines() == [
    "{blue.title()}  {scores[0]}  v  {scores[1]}  {red.title()}",
    "* ran out of grazing, and so lost",
  ]
}

test "each number of the standings is under its own heading" {
  rows = [
    Standing { habit: :middle, won: 3, drew: 1, lost: 2, ran_out: 0, suppers: 400 },
    Standing { habit: :stay, won: 0, drew: 0, lost: 6, ran_out: 5, suppers: 78 },
  ]
  expect standings(rows).lines() == [
    "Habit                 Won  Drew  Lost  Ran out  Suppers  Points",
    "Make for the middle     3     1     2        0      400       7",
    "Stay where it's nice    0     0     6        5       78       0",
  ]
}

test "the closest match names each side's habit, and marks each note with its own town" (
  seed: u32,
  blue: Habit,
  red: Habit,
) {
  game = contest.play(sample_season(seed), blue, red)
  book = notebook.write(game)
  printed = closest(game, book)
  lines = printed.lines()
  expect lines.size == book.notes.size + 2
  expect lines[0] == "The closest match: “{blue.title()}” (blue) v “{red.title()}” (red)"
  for day, note in book.notes {
    expect cells(lines[day + 1]) == [[Text(note.side.name), book.words(note)]]
  }

  expect lines[lines.size - 1] == "{game.verdict()} {book.last_word(game)}"
}
