// The page's margin: the standings, and below them the notes, each written in at its suppertime.
import markup
import ./contest { Match, Side }
import ./league { Standing }
import ./notebook { Note, Notebook }
import ./timeline { shown, suppertime }

const notes_top = 262
const line_height = 18
const note_gap = 9

// SVG doesn't wrap text. This leaves room for the widest of the page's fonts.
const letters_per_line = 54

pub fn standings(rows: [Standing], game: Match) -> Html {
  var lines = List<Html>()
  for at, row in rows {
    side = Side.all.first_where(side => game.habit(side) == row.habit)
    numbers = [row.won, row.drew, row.lost, row.suppers, row.points()].map(number => "{number}")
    lines.push(table_row(at + 1, side?.name else "", row.habit.title, numbers))
  }

  """
    <g id="standings" font-size="15">
    <text y="46" font-size="22">Standings</text>
    {table_row(0, "faint", "", ["W", "D", "L", "suppers", "pts"])}
    <path class="pencil" d="M0 53q190 2 386-.5" opacity=".6"/>
    {lines}
    </g>
    <text y="{notes_top - 26}" font-size="22">Observations</text>
    <path class="pencil" d="M0 {notes_top - 19}q190-1.5 386 .5" opacity=".6"/>
    """
}

fn table_row(row: Int, class: Str, title: Str, cells: [Text]) -> Html {
  columns = [236, 260, 282, 350, 384]
  y = if row == 0 { 46 } else { 52 + row * 21 }
  var texts: List<Html> = ["<text y=\"{y}\">{title}</text>"]
  for at, cell in cells {
    texts.push("<text x=\"{columns[at]}\" y=\"{y}\" text-anchor=\"end\">{cell}</text>")
  }

  "<g class=\"{class}\">{texts}</g>\n"
}

pub fn notes(book: Notebook) -> Html {
  var entries = List<Html>(), y = notes_top + 4
  for note in book.notes {
    lines = wrap(book.words(note))
    entries.push(shown(suppertime(note.day), none, entry(note, lines, y), 400))
    y += lines.size * line_height + note_gap
  }

  "{entries}"
}

// A note is in its town's colour, and its arrow points up or down to that town's sheet.
fn entry(note: Note, lines: [Text], top: Int) -> Html {
  var texts = List<Html>()
  for at, line in lines {
    texts.push("<text y=\"{top + at * line_height}\">{line}</text>")
  }

  """
    <g class="{note.side}" data-note="{note.day + 1}" font-size="15">
    <use href="#{note.side}-arrow" x="-10" y="{top - 5}"/>{texts}
    </g>
    """
}

fn wrap(words: Str) -> List<Text> {
  var lines = List<Text>()
  for word in words.words() {
    if lines.last() is some(line) and line.size + 1 + word.size <= letters_per_line {
      lines[lines.size - 1].add(" {word}")
    } else {
      lines.push(word)
    }
  }

  lines
}
