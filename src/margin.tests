import ./habit { Habit }
import ./samples { sample_season }

test "every note is written out whole, and they all fit in the margin" (
  seed: u32,
  blue: Habit,
  red: Habit,
) {
  book = notebook.write(contest.play(sample_season(seed), blue, red))
  wrapped = book.notes.map(note => wrap(book.words(note)))
  expect wrapped.map(lines => lines.join(" ")) == book.notes.map(note => book.words(note))
  expect wrapped.all(lines => lines.all(line => line.size <= letters_per_line))

  step = line_height(wrapped)
  expect step >= 15
  expect notes_top + wrapped.sum(lines => lines.size * step + step / 2) <= notes_bottom
}

test "the key shows each friendship" {
  key = friendships(sample_season(1).friendships).text()
  expect key.count("data-one=") == 13 and key.contains(`data-one="bakery" data-other="widower"`)
}
