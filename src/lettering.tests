import ./contest
import ./fonts { Font }
import ./habit { Habit, Name, regulars }
import ./notebook
import ./samples { marcher, sample_season, widest_row }
import ./viewer { Picture, page_of, page_with }

// On a page where this habit wins, its name is in its heading, the verdict and the standings.
fn expect_to_fit(habit: Habit) {
  game = contest.play(sample_season(1), habit, :stay)
  book = notebook.write(game)
  texts = page_with(game, [widest_row(habit)]).at(none).filter(mark => mark.tag.name == "text")
  named = texts.filter(mark => mark.get("xml:space") == "preserve" and mark.colour != :red)
  [heading, verdict, row] = named.filter(mark => mark.text != "") else panic("there are three")
  expect heading.text == habit.title() and row.text == habit.title()
  expect verdict.text == "{game.verdict()} {book.last_word(game)}"

  // What comes next on each line: her first endearment, the margin's rule and the number of wins.
  wins = texts.first_where(mark => mark.y == row.y and mark.x > row.x) else panic("it has numbers")
  for (mark, next) in [(heading, 36 + 344), (verdict, 1000), (row, wins.x - 10)] {
    for font in Font.all { expect F64(mark.x) + font.width(mark) + 4.0 <= F64(next) }
    expect mark.number("font-size") >= 7.0
  }
}

test "a name appears just as it was written, and stops short of whatever comes next" (name: Name) {
  expect_to_fit(marcher(name))
}

test "the longest name that can be made of any one character appears whole, and fits" {
  ascii = List.filled_by(94, at => "{Char(u8(33 + at))}")
  letter = each(ascii + ["亀", "🐢", "Ж", "\u{fdfd}", "\u{301}"])
  expect_to_fit(marcher(letter.repeat(29)))
}

test "a name that looks like markup, or has a run of spaces, appears as written, and fits" {
  name = each("Tea & <toast>", "</text>]]>&amp;\"", "Wide{" ".repeat(20)}apart")
  expect_to_fit(marcher(name))
}

test "a pile of accents is cut off before the next row, but a letter with two isn't" {
  line = Line { words: "Z" + "\u{301}\u{316}".repeat(14), y: 73, size: 15, room: 200 }
  picture = Picture(line.draw().text())
  [window, text] = picture.at(none) else panic("the text is inside a window")
  expect (text.text, text.x, text.y) == (line.words, 0, 73) and window.points == [-4, 58, 208, 20]
  expect ["x", "y", "width", "height"].map(name => window.number(name)) == [-4.0, 58.0, 208.0, 20.0]
  expect not has_pile_of_accents("Vie\u{323}\u{302}t cafe\u{301}")
}

test "the regular habits' names fit at full size" {
  habit = each(regulars)
  game = contest.play(sample_season(1), habit, habit)
  names = page_of(game).at(none).filter(mark => mark.text == habit.title())
  expect names.map(name => name.number("font-size")) == [22.0, 22.0, 15.0]
}
