import ./habit { Habit, regulars }
import ./samples { marcher, sample_season }
import ./viewer { Mark, Picture, after_supper, page_of, page_with, pencil, sheet_of }

test "every note is written out whole, and they all fit in the margin" (
  seed: u32,
  blue: Habit,
  red: Habit,
) {
  book = notebook.write(contest.play(sample_season(seed), blue, red))
  for habit_count in 7..=10 {
    Hand { size, step } = handwriting(book, habit_count)
    wrapped = book.notes.map(note => wrap(book.words(note), size))
    expect wrapped.map(lines => lines.join(" ")) == book.notes.map(note => book.words(note))
    expect wrapped.all(lines => lines.all(line => size * lettering.width(line) <= 100 * width))
    expect step >= 15
    expect notes_top(habit_count) + wrapped.sum(lines => lines.size * step + step / 2)
      <= notes_bottom
  }
}

test "the key shows each friendship" {
  key = friendships(sample_season(1).friendships).text()
  expect key.count("data-one=") == 13 and key.contains(`data-one="bakery" data-other="widower"`)
}

test "each arc in the key joins the two friends' houses" (seed: u32) {
  pairs = sample_season(seed).friendships
  picture = Picture(friendships(pairs).text())
  marks = picture.at(none)
  houses = Resident.all.map(who => {
    house = marks.first_where(mark => mark.uses(who.name)) else panic("the key has every house")
    expect marks.any(mark => mark.x == house.x and "the {mark.text}" == who.called)
    house.x
  })

  // An arc is "M x y q across up across 0".
  ends = marks.filter(mark => mark.tag.name == "path").map(arc => {
    numbers =
      arc.get("d").replace("M", "").replace("q", " ").words().filter_map(word => word.to_int())
    (numbers[0], numbers[0] + numbers[4])
  })

  expect Set.of(houses).size == 8
  expect ends == pairs.map(pair => (houses[Int(pair.one)], houses[Int(pair.other)]))
}

// The notes on show, from the top down, each with its arrow and then its lines.
fn entries(marks: [Mark]) -> List<List<Mark>> {
  var found = List<List<Mark>>()
  for mark in marks {
    is_in_margin = mark.section == "" and mark.x >= 1000
    if not (is_in_margin and notes_top(7) - 10 < mark.y <= notes_bottom) { continue }
    if mark.tag.name == "use" { found.push([]) }
    found[found.size - 1].push(mark)
  }

  found
}

test "a note appears on its own night and stays, in its town's colour and pointing to its sheet" (
  seed: u32,
  blue: Habit,
  red: Habit,
) {
  game = contest.play(sample_season(seed), blue, red)
  book = notebook.write(game)
  picture = page_of(game)
  for day in 0..game.length() {
    side = book.notes[day].side
    expect picture.read_note(day) == (side, if side == :blue { :up } else { :down })

    // Until the suppers have been had, there's nothing to say of the day.
    expect entries(picture.at(suppertime(day))).size == day
    marks = picture.at(after_supper(day))
    written = entries(marks)
    expect written.size == day + 1
    for at, entry in written {
      note = book.notes[at]
      expect entry[1..].map(line => line.text).join(" ") == book.words(note)
      expect entry.all(mark => mark.colour == note.side and mark.opacity == 100)
      expect entry[0].uses("{note.side}-arrow")
    }

    // The blue arrow points up, and the red one down.
    expect sheet_of(marks, :blue).y < sheet_of(marks, :red).y
    lines = written.flat_map(entry => entry[1..].map(line => line.y))
    for at in 1..lines.size { expect lines[at] - lines[at - 1] >= 15 }
  }
}

test "each sheet is headed in the colour of its town's notes" {
  game = contest.play(sample_season(1), :slowest, :middle)
  picture = page_of(game)
  side = each(Side.all)
  titles = picture.at(none).filter(mark => mark.text == game.habit(side).title())

  // It's there, and in the standings.
  expect titles.map(title => pencil(title.style.fill())) == [side, side]
}

test "each number of the standings is under its own heading, and the two sides are in colour" {
  rows = [
    Standing { habit: :middle, won: 3, drew: 1, lost: 2, ran_out: 0, suppers: 400 },
    Standing { habit: :bread, won: 2, drew: 0, lost: 4, ran_out: 1, suppers: 300 },
    Standing { habit: :stay, won: 0, drew: 0, lost: 6, ran_out: 5, suppers: 78 },
  ]
  picture = Picture(standings(rows, contest.play(sample_season(1), :stay, :middle)).text())
  cells = picture.at(none)
    .filter(mark => mark.section == "standings" and mark.text != "")
    .sorted_by(cell => (cell.y, cell.x))
  lines = cells.chunks(7)
  expect lines.map(line => line.map(cell => cell.text).join("|")) == [
    "Standings|W|D|L|out|suppers|pts",
    "Make for the middle|3|1|2|0|400|7",
    "Follow the smell of bread|2|0|4|1|300|4",
    "Stay where it's nice|0|0|6|5|78|0",
  ]

  colours: List<Side?> = [none, :red, none, :blue]
  for at, line in lines.list() {
    expect line.map(cell => cell.x) == cells[..7].map(heading => heading.x)
    expect line.all(cell => cell.y == line[0].y and cell.colour == colours[at])
  }
}

test "the standings show every habit, and the notes and the key go below them, in turn" {
  entrants = ["One", "Two", "Three"].map(name => marcher(name))
  habits = regulars[..] + entrants[..each(0..=3)]
  game = contest.play(sample_season(1), :slowest, :middle)
  rows = league.standings(habits, [game])
  marks = page_with(game, rows).at(none)
  lines = marks.filter(mark => mark.tag.name == "text" and mark.x == 1028 and mark.text != "")
  expect lines[..habits.size + 2].map(line => line.text)
    == ["Standings"] + rows.map(row => row.habit.title()) + ["Observations"]
  expect lines[lines.size - 1].text == "Who hopes to see whom"
  for at in 1..lines.size { expect lines[at].y - lines[at - 1].y >= 16 }
}
