// When things happen in the replay, in milliseconds, and how to tell SVG about it.
import markup
import ./season { day_count, hours_per_day }

// A day begins with the paper sliding along. Then the town walks, settles and goes to supper.
const slide_ms = 700
pub const hour_ms = 320
pub const settle_ms = 400
pub const stroll_ms = 900
const day_ms = 6000

// The last night lingers, and then the replay starts again.
pub const loop_ms = day_count * day_ms + 10_000

pub fn dawn(day: Int) -> Int { day * day_ms }
pub fn hour_start(day: Int, hour: Int) -> Int { dawn(day) + slide_ms + hour * hour_ms }
pub fn dusk(day: Int) -> Int { hour_start(day, hours_per_day) }
pub fn lamps_lit(day: Int) -> Int { dusk(day) + settle_ms }
pub fn suppertime(day: Int) -> Int { lamps_lit(day) + stroll_ms }

data Key { at: Int, value: List<Int> }

// How one attribute changes over the replay. The keys are in order of time, and the first is at 0.
pub type Track { keys: List<Key> }

pub fn Track.new(value: [Int]) -> Track { Track { keys: [Key { at: 0, value: copy value }] } }

fn Track.last(self) -> read Key { @keys[@keys.size - 1] }

// Holds still until `from`, and then moves evenly, to reach `value` at `until`.
pub fn Track.glide(edit self, from: Int, until: Int, value: [Int]) {
  require @last().at <= from <= until <= loop_ms

  if @last().value == value { return }
  if @last().at < from { @keys.push(Key { ..@last(), at: from }) }
  @keys.push(Key { at: until, value: copy value })
}

// An element's own attribute gets this value, so a viewer that can't animate shows the last night.
pub fn Track.final(self) -> Text { spaced(@last().value) }

pub fn Track.animate(self, attribute: Literal) -> Html {
  @element("animate attributeName=\"{attribute}\"", value => spaced(value))
}

pub fn Track.animate_transform(self, kind: Literal) -> Html {
  @element("animateTransform attributeName=\"transform\" type=\"{kind}\"", value => spaced(value))
}

pub fn Track.animate_percent(self, attribute: Literal) -> Html {
  @element("animate attributeName=\"{attribute}\"", value => as_fraction(value))
}

// Shows `content` with the opacity that this track gives, in percent.
pub fn Track.fade(self, content: Html) -> Html {
  animation = @animate_percent("opacity")
  "<g opacity=\"{as_fraction(@last().value)}\">{animation}{content}</g>\n"
}

// Html refuses to fill in an animation's `values`, since they could be links. These are all
// numbers.
fn Track.element(self, opening: Str, format: fn([Int]) -> Text) -> Html {
  keys = @keys + [Key { ..@last(), at: loop_ms }]
  times = keys.map(key => (F64(key.at) / F64(loop_ms)).to_fixed(5).without_trailing_zeros())
  values = keys.map(key => format(key.value))
  timing = "dur=\"{loop_ms}ms\" repeatCount=\"indefinite\" keyTimes=\"{times.join(";")}\""
  markup.any_html("<{opening} {timing} values=\"{values.join(";")}\"/>")
}

fn spaced(value: [Int]) -> Text { value.map(number => "{number}").join(" ") }

fn as_fraction(percent: [Int]) -> Text { "{F64(percent[0]) / 100.0}" }

// Fades `content` in at `from`, and out at `until` if that's given.
pub fn shown(from: Int, until: Int?, content: Html, fade_ms: Int = 0) -> Html {
  var opacity = Track([0])
  opacity.glide(from, from + fade_ms, [100])
  if until is some(end) { opacity.glide(end, end + fade_ms, [0]) }
  opacity.fade(content)
}
