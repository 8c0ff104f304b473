// One town's sheet of graph paper, and the order in which things are drawn on it.
import markup
import ./camera
import ./contest { Match, Side }
import ./evening
import ./ground
import ./house
import ./journey { Journey, frost_line }
import ./stamp
import ./timeline { Track, dawn, dusk, hour_start, lamps_lit }
import ./town { Resident }

pub const width = 943
pub const height = 368

pub fn draw(game: Match, side: Side) -> Html {
  view = camera.follow(game, side)
  """
    <g class="{side.name}">
    <svg id="{side.name}-sheet" width="{width}" height="{height}" viewBox="{view.final()}" preserveAspectRatio="xMidYMid slice">
    {view.animate("viewBox")}
    <use href="#ground"/>
    {frost(game.journey(side))}
    {nightfall(game.journey(side))}
    {evening.street_plans(game.journey(side))}
    {Resident.all.map(who => house.draw(game, side, who))}
    {evening.lanterns(game.journey(side))}
    {stamp.draw(game, side)}
    </svg>
    {skies(game.journey(side), game.length())}
    <rect class="pencil" width="{width}" height="{height}" opacity=".6"/>
    </g>
    """
}

fn frost(trip: Journey) -> Html {
  var edge = Track([frost_line(-1), 0])
  for day in 0..trip.days.size {
    edge.glide(hour_start(day, 0), dusk(day), [frost_line(day), 0])
  }

  reach = 2 * ground.overhang
  """
    <g data-frost="" transform="translate({edge.final()})">{edge.animate_transform("translate")}
    <rect x="{-reach}" y="{-ground.overhang}" width="{reach}" height="{reach}" fill="url(#frost)"/>
    <path d="M0 {-ground.overhang}v{reach}" stroke="#6f98bb" stroke-dasharray="14 2 5 3"/>
    <text x="-8" y="-30" font-size="14" text-anchor="end" color="#557fa3">frost</text>
    </g>
    """
}

// How dark it is through the replay, from 0 by day to 100 at night.
pub fn darkness(days: Int) -> Track {
  var dark = Track([0])
  for day in 0..days {
    dark.glide(dawn(day), hour_start(day, 0), [0])
    dark.glide(dusk(day) - timeline.hour_ms, lamps_lit(day), [100])
  }

  dark
}

fn nightfall(trip: Journey) -> Html {
  corner = -ground.overhang
  shade: Html = """
    <rect x="{corner}" y="{corner}" width="{ground.extent}" height="{ground.extent}" fill="#4a55c8" opacity=".11"/>
    """
  darkness(trip.days.size).fade(shade)
}

fn skies(trip: Journey, match_length: Int) -> Html {
  var layers = List<Html>()
  for number, day in trip.days {
    if day.weather == :fine { continue }
    paint = "url(#{day.weather})"
    layer: Html = "<rect width=\"{width}\" height=\"{height}\" fill=\"{paint}\"/>"

    // Sunshine ends at dusk, but other weather lasts until the next dawn, if there is one.
    morning: Int? = if number + 1 < match_length { dawn(number + 1) } else { none }
    until: Int? = if day.weather == :warm { dusk(number) } else { morning }
    layers.push(timeline.shown(dawn(number), until, layer, 500))
  }

  "{layers}"
}
