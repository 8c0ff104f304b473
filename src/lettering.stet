// Fits writing to its place on the page. SVG can't measure text, so its width is estimated.
import markup
import unicode

// A line of text that begins at x = 0, and is written smaller if it would go past `room`.
pub data Line { words: Text, y: Int, size: Int, room: Int }

pub fn Line.draw(self) -> Html { @draw_as("{@words}") }

// `content` has the same words, but may put some in another colour.
pub fn Line.draw_as(self, content: Html, id: Str? = none) -> Html {
  // Marks on their own have no width, but something is drawn for them.
  ems = F64(max(width(@words), 100)) / 100.0
  size = min(F64(@size), (10.0 * F64(@room) / ems).floor() / 10.0)

  // Any font might supply an unfamiliar character, so then the viewer is told the line's width.
  is_familiar = @words.chars.all(char => char is ' '..='~' | '“' | '”')
  length: Text? = if is_familiar { none } else { "{(ems * size).floor()}" }
  text: Html = """
    <text id="{id}" y="{@y}" font-size="{size}" textLength="{length}" lengthAdjust="spacingAndGlyphs" xml:space="preserve">{content}</text>
    """
  if has_pile_of_accents(@words) { @trimmed(text) } else { text }
}

// Accents can be piled on a letter to any height.
fn has_pile_of_accents(words: Str) -> Bool {
  words.char_list().split_where(char => unicode.char_width(char) > 0).any(run => run.size > 2)
}

// An inner <svg> shows nothing outside its own box.
fn Line.trimmed(self, text: Html) -> Html {
  (top, across, down) = (@y - @size, @room + 8, @size * 4 / 3)
  """
    <svg x="-4" y="{top}" width="{across}" height="{down}" viewBox="-4 {top} {across} {down}">{text}</svg>
    """
}

// No less than these words take in any font that the page names, in hundredths of the font's size.
pub fn width(words: Str) -> Int { words.char_list().sum(char => width_of(char)) }

// For ASCII, it's enough for the widest of the page's fonts, which is mostly DejaVu Serif.
fn width_of(char: Char) -> Int {
  match char {
    ' ' | '\'' | '.' | ',' | 'i' | 'j' | 'l' => 32
    'f' | 't' => 41
    'r' | 'I' | '!' | '(' | ')' | '-' | ':' => 48
    's' | 'z' => 53
    'a' | 'c' | 'e' | 'k' | 'o' | 'v' | 'x' | 'y' | '“' | '”' => 61
    'm' | 'w' => 95
    'a'..='z' | '0'..='9' => 65
    'D' | 'G' | 'H' | 'N' | 'O' | 'Q' | 'U' | '&' | '#' | '+' | '<' | '=' | '>' | '^' | '~' => 90
    'M' | 'W' | '@' | '%' => 103
    '!'..='~' => 78
    else => 52 * unicode.char_width(char)
  }
}
