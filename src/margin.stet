// The page's margin: the standings, the notes as they're written, and a key to the friendships.
import markup
import ./contest { Match, Side }
import ./league { Standing }
import ./lettering { Line }
import ./notebook { Note, Notebook }
import ./timeline { shown, suppertime }
import ./town { Friendship, Resident }

const width = 402
const title_y = 46  // The columns' headings are on the same line as the title.
const first_row_y = 73
const row_height = 21
const notes_bottom = 846

// The notes begin below the standings, which have a row for each habit.
fn notes_top(habit_count: Int) -> Int { 115 + habit_count * row_height }

pub fn standings(rows: [Standing], game: Match) -> Html {
  var lines = List<Html>()
  for at, row in rows {
    side = Side.all.first_where(side => game.habit(side) == row.habit)
    numbers = [row.won, row.drew, row.lost, row.ran_out, row.suppers, row.points()]
    cells = numbers.map(number => "{number}")
    y = first_row_y + at * row_height
    lines.push(table_row(row.habit.title(), cells, y, size: 15, class: side?.name else ""))
  }

  headings =
    table_row("", ["W", "D", "L", "out", "suppers", "pts"], title_y, size: 13, class: "faint")
  """
    <g id="standings">
    <text y="{title_y}" font-size="22">Standings</text>
    {headings}
    <path class="pencil" d="M0 53q190 2 {width}-.5" opacity=".6"/>
    {lines}
    </g>
    <text y="{notes_top(rows.size) - 26}" font-size="22">Observations</text>
    <path class="pencil" d="M0 {notes_top(rows.size) - 19}q190-1.5 {width} .5" opacity=".6"/>
    """
}

fn table_row(title: Str, cells: [Text], y: Int, size: Int, class: Str) -> Html {
  columns = [248, 265, 282, 312, 373, 401]
  var texts: List<Html> = [Line { words: title, y, size, room: 230 }.draw()]
  for at, cell in cells {
    texts.push("<text x=\"{columns[at]}\" y=\"{y}\" text-anchor=\"end\">{cell}</text>")
  }

  "<g class=\"{class}\" font-size=\"{size}\">{texts}</g>\n"
}

pub fn notes(book: Notebook, habit_count: Int) -> Html {
  hand = handwriting(book, habit_count)
  var entries = List<Html>(), y = notes_top(habit_count) + 4
  for note in book.notes {
    lines = wrap(book.words(note), hand.size)
    entries.push(shown(suppertime(note.day), none, entry(note, lines, y, hand), 400))
    y += lines.size * hand.step + hand.step / 2
  }

  "{entries}"
}

// The size of the notes' letters, and the distance from one line to the next.
data Hand { size: Int, step: Int }

// Half a line is left after each note. She writes closer when she has more to say, and then
// smaller, since lines of the tallest font touch if they're much closer than 6/5 of its size.
fn handwriting(book: Notebook, habit_count: Int) -> Hand {
  for size in reverse 12..=15 {
    half_lines = book.notes.sum(note => 2 * wrap(book.words(note), size).size + 1)
    step = min(2 * (notes_bottom - notes_top(habit_count)) / half_lines, 19)
    if 5 * step >= 6 * size { return Hand { size, step } }
  }

  panic("twelve of her longest notes fit in her smallest writing")
}

// A note is in its town's colour, and its arrow points up or down to that town's sheet.
fn entry(note: Note, lines: [Text], top: Int, hand: Hand) -> Html {
  var texts = List<Html>()
  for at, line in lines {
    texts.push("<text y=\"{top + at * hand.step}\">{line}</text>")
  }

  """
    <g class="{note.side}" data-note="{note.day + 1}" font-size="{hand.size}">
    <use href="#{note.side}-arrow" x="-10" y="{top - 5}"/>{texts}
    </g>
    """
}

// SVG doesn't wrap text.
fn wrap(words: Str, size: Int) -> List<Text> {
  var lines = List<Text>()
  for word in words.words() {
    if lines.last() is some(line) and size * lettering.width("{line} {word}") <= 100 * width {
      lines[lines.size - 1].add(" {word}")
    } else {
      lines.push(word)
    }
  }

  lines
}

// The houses in a row, with an arc between each two friends.
pub fn friendships(pairs: [Friendship]) -> Html {
  arcs: List<Html> = pairs.map(pair => {
    (from, to) = (key_x(pair.one), key_x(pair.other))
    rise = 16 + (to - from) / 4
    "<path data-one=\"{pair.one}\" data-other=\"{pair.other}\" d=\"M{from} 934q{(to - from) / 2} {-rise} {to - from} 0\"/>"
  })

  houses: List<Html> = Resident.all.map(who => """
    <g transform="translate({key_x(who)} 984)">
    <use href="#{who}" transform="scale(.8)" fill="url(#olive)"/>
    <text class="label" y="{-5 + Int(who) % 2 * 13}">{who.label()}</text>
    </g>
    """)
  """
    <text y="{notes_bottom + 22}" font-size="17">Who hopes to see whom</text>
    <g fill="none" stroke="#b9721c" stroke-width=".9">{arcs}</g>
    <g class="pencil">{houses}</g>
    """
}

fn key_x(who: Resident) -> Int { 16 + Int(who) * 50 }
