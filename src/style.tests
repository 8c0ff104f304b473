// Works out how an element is painted, as a browser would, for as much CSS as art.svg uses.
import colors { Color }
import html

data Rule { selector: Text, declarations: Text }
pub type Stylesheet { rules: List<Rule> }

pub fn Stylesheet.new(css: Str) -> Stylesheet {
  rules = css.split('}').filter(rule => not rule.is_blank()).map(rule => {
    (selector, some(declarations)) = rule.trim().cut('{') else panic("a rule has a body")
    is_simple = selector.trim().trim_prefix(".").bytes.all(byte => byte.is_letter() or byte == '-')
    if not is_simple { panic("a selector is one tag or one class") }
    Rule { selector: selector.trim(), declarations }
  })

  // A class outranks a tag, and otherwise the later rule wins.
  Stylesheet { rules: rules.sorted_by(rule => rule.selector.starts_with(".")) }
}

// Each property that decides whether an element can be seen, in what colour, and where its text
// goes.
table Property   | css: Str           | initial: Str | is_inherited: Bool {
  color          | "color"            | "black"      | true
  fill           | "fill"             | "black"      | true
  fill_opacity   | "fill-opacity"     | "1"          | true
  stroke         | "stroke"           | "none"       | true
  stroke_opacity | "stroke-opacity"   | "1"          | true
  stroke_width   | "stroke-width"     | "1"          | true
  line_cap       | "stroke-linecap"   | "butt"       | true
  dashes         | "stroke-dasharray" | "none"       | true
  visibility     | "visibility"       | "visible"    | true
  display        | "display"          | "inline"     | false
  font_size      | "font-size"        | "16"         | true
  text_anchor    | "text-anchor"      | "start"      | true
  opacity        | "opacity"          | "1"          | false
}

pub type Style { values: List<Text> }
pub Style is Equal

pub fn Stylesheet.style_of(self, tag: html.Tag, around: Style?) -> Style {
  var style = Style {
    values: Property.all.map(property => {
      if tag.get(property.css) is some(own) { return Text(own) }
      if property.is_inherited and around is some(outer) { return Text(outer.get(property)) }
      Text(property.initial)
    }),
  }

  selectors = [tag.name] + (tag.get("class") else "").words().map(class => ".{class}")
  for rule in @rules {
    if selectors.has(rule.selector) { style.apply(rule.declarations) }
  }

  style.apply(tag.get("style") else "")
  style
}

fn Style.apply(edit self, declarations: Str) {
  for declaration in declarations.split(';') {
    (name, some(value)) = declaration.cut(':') else continue
    property = Property.all.first_where(it => it.css == name.trim()) else continue
    @values[Int(property)] = value.trim()
  }
}

fn Style.get(self, property: Property) -> Str { @values[Int(property)] }

fn Style.number(self, property: Property) -> F64 { length(@get(property)) }

fn length(text: Str) -> F64 {
  text.trim_suffix("px").to_float() else panic("it's a number")
}

pub fn Style.font_size(self) -> F64 { @number(:font_size) }

// How much of a text comes before its x, from 0 to 1.
pub fn Style.anchor(self) -> F64 {
  match @get(:text_anchor) {
    "start" => 0.0
    "middle" => 0.5
    "end" => 1.0
    else => panic("it's an anchor")
  }
}

// The element's own, apart from any animation and from that of the groups around it.
pub fn Style.opacity(self) -> F64 {
  if @get(:display) == "none" or @get(:visibility) != "visible" { 0.0 } else { @number(:opacity) }
}

// The colour of the element's line, if that's plain to see. A dash of no length is only its caps.
pub fn Style.line(self) -> Color? {
  dashes = @get(:dashes).replace(",", " ").words().filter(word => word != "none").map(length)
  is_broken =
    dashes.any(dash => dash > 20.0) or (dashes.first() == 0.0 and @get(:line_cap) == "butt")
  if is_broken or @number(:stroke_width) < 0.5 { none } else { @ink(:stroke, :stroke_opacity) }
}

// The colour of a shape's inside, or of text, if that's plain to see.
pub fn Style.fill(self) -> Color? { @ink(:fill, :fill_opacity) }

// The paper is pale, so a colour has to be darker than it, and not see-through.
fn Style.ink(self, paint: Property, opacity: Property) -> Color? {
  colour = try colors.parse(@get(if @get(paint) == "currentColor" { :color } else { paint }))
  is_solid = colour.alpha() == 255 and @number(opacity) == 1.0
  if is_solid and colour.to_oklab().0 < 0.8 { colour } else { none }
}

// The style of the last of these elements, each of which is inside the one before.
fn innermost(css: Str, tags: Str) -> Style {
  var style: Style? = none
  for token in html.tokens(tags) {
    if token is :start(tag) { style = Stylesheet(css).style_of(tag, style) }
  }

  style else panic("there's an element")
}

test "a class outranks a tag, which outranks an attribute, which outranks what's inherited" {
  css = ".a \{ fill: red } text \{ fill: currentColor } .b \{ color: navy }"
  expect innermost(css, `<g fill="green"><path>`).fill() == colors.parse("green")
  expect innermost(css, `<g fill="green"><path fill="blue">`).fill() == colors.parse("blue")
  expect innermost(css, `<g class="b"><text fill="blue">`).fill() == colors.parse("navy")
  expect innermost(css, `<text class="b a">`).fill() == colors.parse("red")
}

test "a line can't be seen if it's unpainted, pale, see-through, too thin or has no dots" {
  dotted = "stroke: red; stroke-linecap: round; stroke-dasharray: 0 5"
  expect innermost("", "<path style=\"{dotted}\">").line() == colors.parse("red")
  change = each(
    "stroke: none",
    "stroke: ivory",
    "stroke: transparent",
    "stroke-opacity: 0",
    "stroke-width: 0",
    "stroke-linecap: butt",
    "stroke-dasharray: 0 500",
  )

  expect innermost("", "<path style=\"{dotted}; {change}\">").line() is none
}
