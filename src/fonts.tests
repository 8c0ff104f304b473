// How much of the page a text takes up, in each font that was measured.
import ./viewer { Mark }

pub type Font = liberation | dejavu

// The widths of ASCII from the space on, in hundredths of an em, from Liberation Serif Italic.
const liberation = """
  25 33 42 50 50 83 78 21 33 33 50 67 25 33 25 28 50 50 50 50 50 50 50 50 50 50 33 33 67 67 67 50
  92 61 61 67 72 61 61 72 72 33 44 67 56 83 67 72 61 72 61 50 56 72 61 83 61 56 56 39 28 39 42 50
  33 50 50 44 50 44 28 50 50 28 28 44 28 72 50 50 50 50 39 39 28 50 44 67 44 44 39 40 27 40 54
  """

// The same from DejaVu Serif, upright or italic. They're rounded up, and include the most that
// kerning adds.
const dejavu = """
  32 41 46 84 64 95 89 28 39 39 50 84 32 34 32 34 64 64 64 64 64 64 64 64 64 64 34 34 84 84 84 54
  100 73 76 77 83 75 70 82 88 40 41 75 67 103 88 86 68 86 78 73 69 85 73 103 72 66 70 39 34 39 84 50
  50 60 64 56 64 60 37 64 65 32 31 61 32 95 65 61 64 64 48 52 41 65 57 86 57 57 53 64 34 64 84
  """

// A character that wasn't measured is taken to be as wide as any can be.
pub fn Font.width(self, mark: Mark) -> F64 {
  if mark.get("textlength") != "" {
    expect mark.get("lengthadjust") == "spacingAndGlyphs"
    return mark.number("textlength")
  }

  (measured, quote) = if self == :liberation { (liberation, 56) } else { (dejavu, 59) }
  widths = measured.words().filter_map(word => word.to_int())
  hundredths = mark.text.char_list().sum(char => {
    if char is '“' | '”' { quote } else { widths.get(Int(char) - 32) else 1000 }
  })

  mark.style.font_size() * F64(hundredths) / 100.0
}

// The room to leave for a text: its width in the widest font that was measured. Georgia wasn't, so
// as a margin for that, it's never less than 0.6 of an em for each letter.
pub fn room_for(mark: Mark) -> F64 {
  least = 0.6 * mark.style.font_size() * F64(mark.text.char_count())
  max(least, max(Font.liberation.width(mark), Font.dejavu.width(mark)))
}

pub data Extent { left: F64, right: F64, top: F64, bottom: F64 }

// Its height is that of a whole line of DejaVu Serif, which is the taller.
pub fn Font.extent(self, mark: Mark) -> Extent {
  (width, size) = (@width(mark), mark.style.font_size())
  left = F64(mark.x) - width * mark.style.anchor()
  Extent {
    left,
    right: left + width,
    top: F64(mark.y) - 0.93 * size,
    bottom: F64(mark.y) + 0.24 * size,
  }
}

// Texts that are side by side need a gap, or they read as one word.
pub fn Extent.touches(self, other: Extent) -> Bool {
  @left < other.right + 4.0
    and other.left < @right + 4.0
    and @top < other.bottom
    and other.top < @bottom
}
