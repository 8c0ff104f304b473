// The page's margin: the standings, the notes as they're written, and a key to the friendships.
import markup
import ./contest { Match, Side }
import ./league { Standing }
import ./lettering { Line }
import ./notebook { Note, Notebook }
import ./timeline { shown, suppertime }
import ./town { Friendship, Resident }

const row_height = 21
const notes_bottom = 846

// The notes begin below the standings, which have a row for each habit.
fn notes_top(habit_count: Int) -> Int { 115 + habit_count * row_height }

// SVG doesn't wrap text. This leaves room for the widest of the page's fonts.
const letters_per_line = 54

pub fn standings(rows: [Standing], game: Match) -> Html {
  var lines = List<Html>()
  for at, row in rows {
    side = Side.all.first_where(side => game.habit(side) == row.habit)
    numbers = [row.won, row.drew, row.lost, row.ran_out, row.suppers, row.points()]
    cells = numbers.map(number => "{number}")
    lines.push(table_row(at + 1, side?.name else "", row.habit.title(), cells))
  }

  """
    <g id="standings" font-size="15">
    <text y="46" font-size="22">Standings</text>
    {table_row(0, "faint", "", ["W", "D", "L", "out", "suppers", "pts"])}
    <path class="pencil" d="M0 53q190 2 386-.5" opacity=".6"/>
    {lines}
    </g>
    <text y="{notes_top(rows.size) - 26}" font-size="22">Observations</text>
    <path class="pencil" d="M0 {notes_top(rows.size) - 19}q190-1.5 386 .5" opacity=".6"/>
    """
}

fn table_row(row: Int, class: Str, title: Str, cells: [Text]) -> Html {
  columns = [232, 251, 269, 298, 358, 384]
  y = if row == 0 { 46 } else { 52 + row * row_height }
  var texts: List<Html> = [Line { words: title, y, size: 15, room: 214 }.draw()]
  for at, cell in cells {
    texts.push("<text x=\"{columns[at]}\" y=\"{y}\" text-anchor=\"end\">{cell}</text>")
  }

  "<g class=\"{class}\">{texts}</g>\n"
}

pub fn notes(book: Notebook, habit_count: Int) -> Html {
  wrapped = book.notes.map(note => wrap(book.words(note)))
  step = line_height(wrapped, habit_count)
  var entries = List<Html>(), y = notes_top(habit_count) + 4
  for at, note in book.notes {
    entries.push(shown(suppertime(note.day), none, entry(note, wrapped[at], y, step), 400))
    y += wrapped[at].size * step + step / 2
  }

  "{entries}"
}

// Half a line is left after each note, and she writes closer when she has more to say.
fn line_height(wrapped: [List<Text>], habit_count: Int) -> Int {
  half_lines = wrapped.sum(lines => 2 * lines.size + 1)
  min(2 * (notes_bottom - notes_top(habit_count)) / half_lines, 19)
}

// A note is in its town's colour, and its arrow points up or down to that town's sheet.
fn entry(note: Note, lines: [Text], top: Int, step: Int) -> Html {
  var texts = List<Html>()
  for at, line in lines { texts.push("<text y=\"{top + at * step}\">{line}</text>") }

  """
    <g class="{note.side}" data-note="{note.day + 1}" font-size="15">
    <use href="#{note.side}-arrow" x="-10" y="{top - 5}"/>{texts}
    </g>
    """
}

fn wrap(words: Str) -> List<Text> {
  var lines = List<Text>()
  for word in words.words() {
    if lines.last() is some(line) and line.size + 1 + word.size <= letters_per_line {
      lines[lines.size - 1].add(" {word}")
    } else {
      lines.push(word)
    }
  }

  lines
}

// The houses in a row, with an arc between each two friends.
pub fn friendships(pairs: [Friendship]) -> Html {
  arcs: List<Html> = pairs.map(pair => {
    (from, to) = (key_x(pair.one), key_x(pair.other))
    rise = 16 + (to - from) / 4
    "<path data-one=\"{pair.one}\" data-other=\"{pair.other}\" d=\"M{from} 934q{(to - from) / 2} {-rise} {to - from} 0\"/>"
  })

  houses: List<Html> = Resident.all.map(who => """
    <g transform="translate({key_x(who)} 984)">
    <use href="#{who}" transform="scale(.8)" fill="url(#olive)"/>
    <text class="label" y="{-4 + Int(who) % 2 * 9}">{who.label()}</text>
    </g>
    """)
  """
    <text y="{notes_bottom + 22}" font-size="17">Who hopes to see whom</text>
    <g fill="none" stroke="#b9721c" stroke-width=".9">{arcs}</g>
    <g class="pencil">{houses}</g>
    """
}

fn key_x(who: Resident) -> Int { 16 + Int(who) * 50 }
