// The running score: above each sheet, in the calendar between them, and in the verdict at the
// foot.
import markup
import ./contest { Match, Side }
import ./lettering { Line }
import ./notebook { Fondness, Notebook, days_per_stage }
import ./season { day_count }
import ./sheet
import ./timeline { Track, dawn, hour_start, lamps_lit, shown, suppertime }

// A heading has room to draw this many bales.
const bales_in_a_row = 6

// What the naturalist writes after her favourite's name at each stage, and where it begins.
table Endearment | stage: Fondness | x: Int | words: Str {
  promising      | :leaning        | 344    | "(promising)"
  dear           | :fond           | 436    | "(rather dear)"
  mine           | :shameless      | 538    | "(mine)"
}

// A habit's name has to end a little before the first endearment.
const name_room = Endearment.promising.x - 8

// Goes along the top edge of the side's sheet.
pub fn heading(game: Match, side: Side, book: Notebook) -> Html {
  name = Line { words: game.habit(side).title(), y: -12, size: 22, room: name_room }
  doodles: Html = if side == book.favourite { endearments(game) } else { "" }
  """
    <g class="{side}">
    {name.draw()}
    {doodles}{hay(game, side)}{suppers(game, side)}
    </g>
    """
}

// Each is struck out when a warmer one comes.
fn endearments(game: Match) -> Html {
  var doodles = List<Html>()
  for at, endearment in Endearment.all {
    day = Int(endearment.stage) * days_per_stage
    if day >= game.length() { break }
    x = endearment.x
    var doodle: List<Html> = [
      "<text x=\"{x}\" y=\"-13\" font-size=\"14\">{endearment.words}</text>",
    ]
    if at > 0 {
      last = Endearment.all[at - 1].x
      doodle.push("<path class=\"pencil\" d=\"M{last - 2} -16q40-3 {x - last - 10}-2\"/>")
    }

    if endearment == :mine {
      doodle.push("<use href=\"#heart\" x=\"{x + 56}\" y=\"-18\"/>")
    }

    doodles.push(shown(suppertime(day), none, "{doodle}", 400))
  }

  "{doodles}"
}

fn hay(game: Match, side: Side) -> Html {
  bales = if game.hay_store <= bales_in_a_row {
    bale_row(game, side)
  } else {
    bale_count(game, side)
  }

  "<text class=\"faint\" x=\"662\" y=\"-13\" font-size=\"14\" text-anchor=\"end\">hay</text>{bales}"
}

fn draw_bale(place: Int) -> Html { "<use href=\"#bale\" x=\"{670 + place * 21}\" y=\"-23\"/>" }

// Each bale fades as it's eaten.
fn bale_row(game: Match, side: Side) -> Html {
  days = game.journey(side).days
  var bales = List<Html>()
  for bale in 0..game.hay_store {
    var opacity = Track([100])
    if days.find_where(day => day.hay <= bale) is some(eaten) {
      opacity.glide(timeline.dusk(eaten), suppertime(eaten), [15])
    }

    bales.push(opacity.fade(draw_bale(bale)))
  }

  "{bales}"
}

// One bale, and the number that are left.
fn bale_count(game: Match, side: Side) -> Html {
  days = game.journey(side).days
  counts = night_by_night(days.size, lamps_lit, nights => {
    left = if nights == 0 { game.hay_store } else { max(days[nights - 1].hay, 0) }
    "<text x=\"694\" y=\"-12\" font-size=\"17\">{left}</text>"
  })

  "{draw_bale(0)}{counts}"
}

fn suppers(game: Match, side: Side) -> Html {
  journey = game.journey(side)
  night_by_night(journey.days.size, suppertime, nights => {
    total = journey.score_after(nights).with_noun("supper", "suppers")
    """
      <text data-total="{nights}" x="{sheet.width}" y="-12" font-size="22" text-anchor="end">{total}</text>
      """
  })
}

// Shows the text for as many nights as have passed. `changes_at` gives the moment of a day when its
// night begins to count.
fn night_by_night(
  night_count: Size,
  changes_at: fn(Int) -> Int,
  text_after: fn(Size) -> Html,
) -> Html {
  var texts = List<Html>()
  for nights in 0..=night_count {
    from = if nights == 0 { 0 } else { changes_at(nights - 1) }
    until: Int? = if nights < night_count { changes_at(nights) } else { none }
    texts.push(shown(from, until, text_after(nights)))
  }

  "{texts}"
}

// A box for each day, with the weather that both towns have, and then each one's suppers.
pub fn calendar(game: Match) -> Html {
  step = sheet.width / day_count
  var boxes = List<Html>(), ring = Track([0, 0])
  for day in 0..game.length() {
    x = day * step + step / 2 + 4
    weather = game.season.forecasts[day].weather
    boxes.push(
      "<text class=\"faint\" x=\"{x}\" y=\"0\" font-size=\"13\">{day + 1}, {weather}</text>"
    )
    boxes.push(shown(suppertime(day), none, nights_score(game, day, x), 300))
    ring.glide(dawn(day), hour_start(day, 0), [day * step, 0])
  }

  """
    <g text-anchor="middle">{boxes}
    <use href="#ring" x="{step / 2 + 4}" transform="translate({ring.final()})">{ring.animate_transform("translate")}</use>
    </g>
    """
}

fn nights_score(game: Match, day: Int, x: Int) -> Html {
  counts: List<Html> = Side.all.map(side => {
    count = if game.journey(side).days.get(day) is some(night) {
      "{night.suppers.size}"
    } else {
      "out"
    }

    "<tspan class=\"{side}\">{count}</tspan>"
  })

  "<text x=\"{x}\" y=\"20\" font-size=\"17\">{counts[0]} : {counts[1]}</text>"
}

pub fn verdict(game: Match, book: Notebook) -> Html {
  (result, remark) = (game.verdict(), book.last_word(game))
  line = Line { words: "{result} {remark}", y: 0, size: 17, room: sheet.width }
  text = line.draw_as("{result} <tspan class=\"{book.favourite}\">{remark}</tspan>", id: "verdict")
  shown(suppertime(game.length() - 1) + 1200, none, text, 600)
}
