// What the command prints.
import unicode { Align }
import ./contest { Match, Side }
import ./league { Standing }
import ./notebook { Notebook }

pub fn results(matches: [Match]) -> Text {
  rows: List<List<Text>> = matches.map(game => [
    Text(game.habit(:blue).title()),
    score(game, :blue),
    "v",
    score(game, :red),
    Text(game.habit(:red).title()),
  ])
  unicode.format_table(rows, [Align.left, :right, :left, :left])
    + "* ran out of grazing, and so lost\n"
}

fn score(game: Match, side: Side) -> Text {
  journey = game.journey(side)
  if journey.ran_out() { "{journey.score()}*" } else { "{journey.score()}" }
}

pub fn standings(rows: [Standing]) -> Text {
  var cells: List<List<Text>> = [["Habit", "Won", "Drew", "Lost", "Ran out", "Suppers", "Points"]]
  for row in rows {
    numbers = [row.won, row.drew, row.lost, row.ran_out, row.suppers, row.points()]
    cells.push([Text(row.habit.title())] + numbers.map(number => "{number}"))
  }

  unicode.format_table(cells, [Align.left, :right, :right, :right, :right, :right, :right])
}

pub fn closest(game: Match, book: Notebook, is_chosen: Bool = false) -> Text {
  kind = if is_chosen { "chosen" } else { "closest" }
  rows: List<List<Text>> = book.notes.map(note => ["  {note.side}", book.words(note)])
  "The {kind} match: “{game.habit(:blue).title()}” (blue) v “{game.habit(:red).title()}” (red)\n"
    + unicode.format_table(rows, [])
    + "{game.verdict()} {book.last_word(game)}\n"
}
