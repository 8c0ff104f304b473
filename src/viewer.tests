// Reads a drawing back as a viewer would, so that a test can ask what's on show at some moment.
import colors { Color }
import html
import ./camera { View }
import ./contest { Match, Side }
import ./habit { regulars }
import ./league { Standing }
import ./notebook { Notebook }
import ./outline { points_of }
import ./page
import ./style { Style, Stylesheet }
import ./timeline { dawn, dusk }

// The whole page for a match, so that its tests also cover how the parts are put together.
pub fn page_of(game: Match) -> Picture { page_with(game, league.standings(regulars, [game])) }

// The same, with standings of the test's choosing, and perhaps its own notes or seed.
pub fn page_with(
  game: Match,
  rows: [Standing],
  take book: Notebook? = none,
  seed: u64 = 0,
) -> Picture {
  Picture(page.draw(game, book else notebook.write(game), rows, seed))
}

// A moment when a day's walk is over and nobody has set out to supper, and one when they've all
// arrived.
pub fn before_supper(day: Int) -> Int { dusk(day) }
pub fn after_supper(day: Int) -> Int { dawn(day + 1) - 1 }

pub type Picture { stylesheet: Stylesheet, elements: List<Element> }

data Element {
  tag: html.Tag,
  style: Style,
  parent: Int?,
  text: Text = "",
  animations: List<Animation> = [],
}

data Animation { attribute: Text, times: List<Int>, values: List<List<F64>> }

// An element as it looks at one moment, with all that it takes from the elements around it.
pub data Mark {
  tag: read html.Tag,
  style: read Style,
  text: Str,
  section: Text,  // the nearest id
  colour: Side?,  // none if it's in neither town's pencil
  x: Int,         // in paces on a sheet, and otherwise from the corner of the page
  y: Int,
  scale: F64,
  opacity: Int,  // in percent
  points: List<Int>,
}

pub fn Mark.get(self, attribute: Str) -> Str { @tag.get(attribute) else "" }
pub fn Mark.uses(self, shape: Str) -> Bool { @tag.get("href")?.trim_prefix("#") == shape }

pub fn Mark.is_visible_trail(self) -> Bool {
  @get("class") == "trail" and @opacity == 100 and @style.line() is not none
}

pub fn Mark.number(self, attribute: Str) -> F64 { parse_numbers(@get(attribute))[0] }

// Where a town's sheet is on the page.
pub fn sheet_of(marks: [Mark], side: Side) -> read Mark {
  marks.first_where(mark => mark.get("id") == "{side}-sheet") else panic("each town has a sheet")
}

// The part of the valley that a town's sheet shows.
pub fn view_of(marks: [Mark], side: Side) -> View {
  [left, top, across, down] = sheet_of(marks, side).points else panic("a sheet has a viewBox")
  View { left, top, across, down }
}

pub fn Picture.new(svg: Str) -> Picture {
  stylesheet = Stylesheet((svg.cut_text("<style>").1 else "").cut_text("</style>").0)
  var elements = List<Element>(), open = List<Int>()
  for token in html.tokens(svg) {
    match token {
      :start(tag) if tag.get("keytimes") is not none =>
        elements[open[open.size - 1]].animations.push(Animation(tag))
      :start(tag) => {
        style = stylesheet.style_of(tag, open.last().map(at => elements[at].style))
        elements.push(Element { tag, style, parent: open.last() })
        if not tag.is_self_closing { open.push(elements.size - 1) }
      }
      :end(_) => _ = open.pop()
      :text(text) => for at in open {
        if elements[at].tag.name is "text" | "tspan" { elements[at].text.add(text) }
      }
      :comment(_) => {}
    }
  }

  Picture { stylesheet, elements }
}

// This attribute of every element that has it, whether or not it's on show.
pub fn Picture.attributes(self, name: Str) -> List<Str> {
  @elements.filter_map(element => element.tag.get(name))
}

// The position of the element that a <use> draws.
fn Picture.find_shape(self, user: html.Tag) -> Int {
  id = (user.get("href") else "").trim_prefix("#")
  @elements.find_where(element => element.tag.get("id") == id) else panic("the shape is defined")
}

// How far east the paths that a <use> draws can reach.
pub fn Picture.east_of(self, user: Mark) -> F64 {
  shape = @find_shape(user.tag)
  parts = [@elements[shape]] + @elements.filter(element => element.parent == shape)
  eastings = parts.flat_map(part => points_of(part.tag.get("d") else "").map(point => point.x))
  F64(user.x) + user.scale * (eastings.max() else panic("the shape has a path"))
}

// Whose pencil a reader would take this to be in, by its colour alone.
pub fn pencil(colour: Color?) -> Side? {
  ink = try colour
  (red, green, blue) = (Int(ink.red()), Int(ink.green()), Int(ink.blue()))
  if blue > max(red, green) + 40 {
    :blue
  } else if red > max(green, blue) + 40 {
    :red
  } else {
    none
  }
}

pub type Pointing = up | down

// The pencil that a day's note and its arrow are in, and which way the arrow points.
pub fn Picture.read_note(self, day: Int) -> (Side?, Pointing) {
  note = @elements.find_where(element => element.tag.get("data-note") == "{day + 1}")
  parts = @elements.filter(element => element.parent == note)
  (arrow, lines) = (parts[0], parts[1..])
  shape = @elements[@find_shape(arrow.tag)]
  colour = pencil(@stylesheet.style_of(shape.tag, arrow.style).fill())
  is_one_colour = lines.size > 0 and lines.all(line => pencil(line.style.fill()) == colour)

  // A triangle points away from its level side.
  [top, middle, bottom] = points_of(shape.tag.get("d") else "").sorted_by(corner => corner.y)
    else panic("an arrow has three corners")
  if (middle.y == top.y) == (middle.y == bottom.y) { panic("an arrow points up or down") }
  (if is_one_colour { colour } else { none }, if middle.y == bottom.y { :up } else { :down })
}

// All that can be seen `ms` into the replay, or with none, in a viewer that can't animate.
pub fn Picture.at(self, ms: Int?) -> List<Mark> { @marks(ms).filter(mark => mark.opacity > 0) }

// How opaque some marks are together, in percent, at a spot that they all cover. What's in a group
// is painted first, and then the group is faded as a whole.
pub fn Picture.piled_up(self, ms: Int?, is_in_pile: fn(Mark) -> Bool) -> Int {
  marks = @marks(ms)
  var painted = marks.map(mark => if is_in_pile(mark) { 1.0 } else { 0.0 })
  for at, element in reverse @elements {
    painted[at] *= element.opacity(ms)
    if element.parent is some(group) { painted[group] += (1.0 - painted[group]) * painted[at] }
  }

  rounded(100.0 * painted[0])
}

// One for each element, whether or not it's on show.
fn Picture.marks(self, ms: Int?) -> List<Mark> {
  var marks = List<Mark>()
  for element in @elements {
    around = element.parent.map(at => marks[at])
    marks.push(element.mark(around, ms))
  }

  marks
}

// Where the elements inside this one are measured from. A sheet begins again, in paces.
fn Mark.origin(self) -> (Int, Int) {
  if @tag.name != "svg" { return (@x, @y) }
  if @get("id") == "" and @points is [left, top, _, _] { (@x - left, @y - top) } else { (0, 0) }
}

fn Element.mark(self, around: Mark?, ms: Int?) -> Mark {
  from self

  (left, top) = if around is some(outer) { outer.origin() } else { (0, 0) }
  shift = @numbers("transform", ms)
  scale = around?.scale else 1.0
  zoom = (@tag.get("transform") else "").cut_text("scale(").1 else "1"
  class = @tag.get("class") else ""
  Mark {
    tag: @tag,
    style: @style,
    text: @text,
    section: if @tag.get("id") is some(id) { id } else { around?.section else "" },
    colour: if class == "faint" { none } else { Side.from_name(class) else around?.colour },
    x: left + rounded(scale * ((shift.get(0) else 0.0) + (@numbers("x", ms).first() else 0.0))),
    y: top + rounded(scale * ((shift.get(1) else 0.0) + (@numbers("y", ms).first() else 0.0))),
    scale: scale * parse_numbers(zoom.cut(')').0)[0],
    opacity: rounded(F64(around?.opacity else 100) * @opacity(ms)),
    points: @numbers(if @tag.name == "svg" { "viewbox" } else { "points" }, ms).map(rounded),
  }
}

fn Element.opacity(self, ms: Int?) -> F64 {
  @animated("opacity", ms)?.first() else @style.opacity()
}

// An attribute's numbers. Of a transform, only the shift is read.
fn Element.numbers(self, attribute: Str, ms: Int?) -> List<F64> {
  if @animated(attribute, ms) is some(numbers) { return numbers }
  value = @tag.get(attribute) else return []
  if attribute != "transform" { return parse_numbers(value) }
  shift = value.strip_prefix("translate(") else return []
  parse_numbers(shift.cut(')').0)
}

fn Element.animated(self, attribute: Str, ms: Int?) -> List<F64>? {
  animation = try @animations.first_where(it => it.attribute == attribute)
  animation.at(try ms)
}

fn Animation.new(tag: html.Tag) -> Animation {
  duration = parse_numbers((tag.get("dur") else "").trim_suffix("ms"))[0]
  name = if tag.get("type") == "rotate" { "rotate" } else { tag.get("attributename") else "" }
  Animation {
    attribute: name.lower_ascii(),
    times: parse_numbers((tag.get("keytimes") else "").replace(";", " "))
      .map(share => rounded(share * duration)),
    values: (tag.get("values") else "").split(';').map(value => parse_numbers(value)),
  }
}

fn Animation.at(self, ms: Int) -> List<F64> {
  key = @times.find_last_where(time => time <= ms) else panic("an animation starts at 0")
  share = F64(ms - @times[key]) / F64(@times[key + 1] - @times[key])
  (from, to) = (@values[key], @values[key + 1])
  List.filled_by(from.size, at => from[at] + (to[at] - from[at]) * share)
}

fn parse_numbers(text: Str) -> List<F64> {
  text.replace(",", " ").words().map(word => word.to_float() else panic("it's a number"))
}

fn rounded(number: F64) -> Int { number.round().to_int() else panic("it's finite") }

test "a mark takes its place, colour and opacity from the groups around it" {
  picture = Picture("""
    <svg><g id="note" class="red" transform="translate(10 20)" opacity="0.5">
    <animate attributeName="opacity" dur="1000ms" keyTimes="0;0.2;0.4;1" values="0;0;0.5;0.5"/>
    <text x="1" y="2">Day <tspan class="blue">one</tspan></text></g></svg>
    """)
  expect picture.at(200).size == 1
  expect picture.at(300)[1..].map(mark => mark.opacity) == [25, 25, 25]
  [_, _, text, span] = picture.at(none) else panic("there are four elements")
  expect (text.text, text.section, text.x, text.y, text.opacity) == ("Day one", "note", 11, 22, 50)
  expect text.colour == :red and span.colour == :blue
}

test "faint marks darken each other, unless it's one group around them that's faint" {
  (svg, percent) = each(
    (`<g><path opacity="0.5"/><rect/><g opacity="0.5"><path/></g></g>`, 75),
    (`<g opacity="0.5"><path/><rect/><g><path/></g></g>`, 50),
  )

  expect Picture(svg).piled_up(none, mark => mark.tag.name == "path") == percent
}
