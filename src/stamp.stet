// The words that are stamped on a town's sheet when it runs out of grazing. Lengths are in paces.
import markup
import ./camera { View }
import ./contest { Match, Side }
import ./journey { RunOut }
import ./timeline { lamps_lit }
import ./town { StreetPlan }

// The font's size in the usual view.
const usual_size = 19

// The letters of these words average less than this, as a percentage of the font's size.
const letter_percent = 60

// The stamp may be centred on any line that divides the sheet into this many columns.
const columns = 10

// The foot of the sheet is this far down it.
const foot_percent = 95

// The valley's north side, which is above every house's label.
const north_side = 0

// A house and its label go no further than this to the east, west or south of where it stands.
const house_reach = 35

table words_for(reason: RunOut) -> Str {
  :no_hay or :stood_still => "out of grazing"
  :short_of_pasture       => "short of the pasture"
}

// Draws nothing unless the town runs out.
pub fn draw(game: Match, side: Side) -> Html {
  days = game.journey(side).days
  night = days.size - 1
  reason = days[night].run_out else return ""
  text = place(words_for(reason), days[night].dusk(), camera.days_view(game, side, night))
  timeline.shown(lamps_lit(night), none, text, 400)
}

// Goes along the foot of the sheet, wherever that's furthest from the houses. If they leave no room
// there, it goes along the valley's north side.
fn place(words: Str, plan: StreetPlan, view: View) -> Html {
  // It's the same size on the page, however much of the valley is in view.
  size = usual_size * view.across / camera.usual_across
  half_width = (words.size * size * letter_percent).ceil_div(2 * 100)
  on_sheet = middles_that_fit(view, half_width)

  foot = view.top + view.down * foot_percent / 100
  in_the_way = plan.spots.filter(spot => spot.y + house_reach >= foot - size)
  gaps = on_sheet.filter(x => in_the_way.all(spot => (spot.x - x).abs() > half_width + house_reach))
  (choices, y) = if gaps.is_empty() { (on_sheet, north_side) } else { (gaps, foot) }
  x = choices.max_by(choice => clearance(plan, choice, y)) else panic("it fits in the middle")
  "<text class=\"stamp\" x=\"{x}\" y=\"{y}\" font-size=\"{size}\">{words}</text>"
}

// Where the stamp can be centred and still be all on the sheet.
fn middles_that_fit(view: View, half_width: Int) -> List<Int> {
  lines = List.filled_by(columns - 1, line => view.left + view.across * (line + 1) / columns)
  lines.filter(x => view.left < x - half_width and x + half_width < view.right())
}

// The square of the distance to the nearest house.
fn clearance(plan: StreetPlan, x: Int, y: Int) -> Int {
  plan.spots.map(spot => (spot.x - x).pow(2) + (spot.y - y).pow(2)).min()
    else panic("a town has houses")
}
