// The lantern trails, one for each supper, and the faint street plans that they leave on the paper.
import markup
import ./journey { Day, Journey }
import ./supper
import ./timeline { Track, dawn, hour_start, lamps_lit, suppertime }
import ./town { Friendship, Resident, Spot }

// A trail is an arc of this many straight pieces.
const pieces = 6

// Goes over the houses. The last night's lanterns stay lit.
pub fn lanterns(journey: Journey) -> Html {
  var nights = List<Html>()
  for number, day in journey.days {
    trails = day.suppers.map(pair => lantern_trail(pair, day, number))
    night: Html = "<g data-night=\"{number + 1}\">{trails}</g>"
    nights.push(timeline.shown(lamps_lit(number), morning_after(journey, number), night, 250))
  }

  "{nights}"
}

// Goes under the houses: a glow around each one that has company, and then that night's plan.
pub fn street_plans(journey: Journey) -> Html {
  var nights = List<Html>()
  for number, day in journey.days {
    hosts = Resident.all.filter(who => day.suppers.any(pair => pair.includes(who)))
    glows = hosts.map(who => mark("glow", day.dusk().at(who)))
    morning = morning_after(journey, number)
    nights.push(timeline.shown(lamps_lit(number), morning, "{glows}", 600))
    if morning is not none { nights.push(old_plan(day, number)) }
  }

  "{nights}"
}

// When the evening's lamps are dimmed, unless it's the journey's last.
fn morning_after(journey: Journey, day: Int) -> Int? {
  if day + 1 < journey.days.size { dawn(day + 1) } else { none }
}

fn old_plan(day: Day, number: Int) -> Html {
  plots = day.dusk().spots.map(spot => mark("plot", spot))
  lanes: List<Html> =
    day.suppers.map(pair => "<polyline points=\"{Track(arc(pair, day)).final()}\"/>")
  var opacity = Track([0])
  opacity.glide(dawn(number + 1), hour_start(number + 1, 0), [65])
  opacity.glide(timeline.dusk(number + 1), lamps_lit(number + 1), [40])
  opacity.fade("<g class=\"lane\">{lanes}{plots}</g>")
}

fn mark(shape: Literal, spot: Spot) -> Html {
  "<use href=\"#{shape}\" x=\"{spot.x}\" y=\"{spot.y}\"/>"
}

// The trail grows from the walker's door to the friend's, with a lantern at its tip.
fn lantern_trail(pair: Friendship, day: Day, number: Int) -> Html {
  whole = arc(pair, day)
  var trail = Track(List.filled_by(whole.size, at => whole[at % 2]))
  trail.glide(lamps_lit(number), suppertime(number), whole)
  """
    <polyline class="trail" points="{trail.final()}">{trail.animate("points")}</polyline>
    """
}

// The x and y of each point on the way to supper. It bows a little, to miss the houses in between.
fn arc(pair: Friendship, day: Day) -> List<Int> {
  guest = supper.walker(pair)
  from = day.dusk().at(guest)
  to = day.dusk().at(pair.friend_of(guest))
  (east, south) = (to.x - from.x, to.y - from.y)
  var points = List<Int>()
  for piece in 0..=pieces {
    bow = piece * (pieces - piece)
    points.push(from.x + east * piece / pieces - south * bow / 55)
    points.push(from.y + south * piece / pieces + east * bow / 55)
  }

  points
}
