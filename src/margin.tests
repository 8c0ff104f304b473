import ./habit { Habit }
import ./samples { sample_season }

test "every note is written out whole, and they all fit in the margin" (
  seed: u32,
  blue: Habit,
  red: Habit,
) {
  book = notebook.write(contest.play(sample_season(seed), blue, red))
  var bottom = notes_top
  for note in book.notes {
    lines = wrap(book.words(note))
    expect lines.join(" ") == book.words(note)
    expect lines.all(line => line.size <= letters_per_line)
    bottom += lines.size * line_height + note_gap
  }

  expect bottom < 990
}
