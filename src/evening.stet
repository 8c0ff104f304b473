// The lantern trails, one for each supper, and the faint street plans that they leave on the paper.
import markup
import ./journey { Day, Journey }
import ./supper
import ./timeline { Track, dawn, hour_start, lamps_lit, suppertime }
import ./town { Friendship, Resident, Spot }

// A trail is an arc of this many straight pieces.
const pieces = 6

// Goes over the houses. The last night's lanterns stay lit.
pub fn lanterns(journey: Journey) -> Html {
  var nights = List<Html>()
  for number, day in journey.days {
    trails = day.suppers.map(pair => lantern_trail(pair, day, number))
    night: Html = "<g data-night=\"{number + 1}\">{trails}</g>"
    nights.push(timeline.shown(lamps_lit(number), morning_after(journey, number), night, 250))
  }

  "{nights}"
}

// Goes under the houses: the earlier nights' plans, and a glow around each house that has company.
pub fn street_plans(journey: Journey) -> Html {
  var nights: List<Html> = [old_plans(journey)]
  for number, day in journey.days {
    hosts = Resident.all.filter(who => day.suppers.any(pair => pair.includes(who)))
    glows = hosts.map(who => mark("glow", day.dusk().at(who)))
    nights.push(timeline.shown(lamps_lit(number), morning_after(journey, number), "{glows}", 600))
  }

  "{nights}"
}

// When the evening's lamps are dimmed, unless it's the journey's last.
fn morning_after(journey: Journey, day: Int) -> Int? {
  if day + 1 < journey.days.size { dawn(day + 1) } else { none }
}

// Each night's plan appears the next morning. They're faded as one layer, so they're no darker
// where they overlap. A lane isn't drawn twice, since its dots' soft edges would still add up.
fn old_plans(journey: Journey) -> Html {
  var plans = List<Html>(), drawn = Set<List<Int>>()
  for number, day in journey.days {
    morning = morning_after(journey, number) else break
    arcs = day.suppers.map(pair => arc(pair, day)).filter(points => not drawn.has(points))
    drawn.extend(arcs)
    lanes: List<Html> = arcs.map(points => "<polyline points=\"{Track(points).final()}\"/>")
    plots = day.dusk().spots.map(spot => mark("plot", spot))
    fade_ms = hour_start(number + 1, 0) - morning
    plans.push(timeline.shown(morning, none, "{lanes}{plots}", fade_ms))
  }

  "<g class=\"lane\" opacity=\".4\">{plans}</g>"
}

fn mark(shape: Literal, spot: Spot) -> Html {
  "<use href=\"#{shape}\" x=\"{spot.x}\" y=\"{spot.y}\"/>"
}

// The trail grows from the walker's door to the friend's, with a lantern at its tip.
fn lantern_trail(pair: Friendship, day: Day, number: Int) -> Html {
  whole = arc(pair, day)
  var trail = Track(List.filled_by(whole.size, at => whole[at % 2]))
  trail.glide(lamps_lit(number), suppertime(number), whole)
  """
    <polyline class="trail" points="{trail.final()}">{trail.animate("points")}</polyline>
    """
}

// The x and y of each point on the way to supper. It bows a little, to miss the houses in between.
fn arc(pair: Friendship, day: Day) -> List<Int> {
  guest = supper.walker(pair)
  from = day.dusk().at(guest)
  to = day.dusk().at(pair.friend_of(guest))
  (east, south) = (to.x - from.x, to.y - from.y)
  var points = List<Int>()
  for piece in 0..=pieces {
    bow = piece * (pieces - piece)
    points.push(from.x + east * piece / pieces - south * bow / 55)
    points.push(from.y + south * piece / pieces + east * bow / 55)
  }

  points
}
