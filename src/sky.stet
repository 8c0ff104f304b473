// The dark and the weather over a town's sheet.
import markup
import ./ground
import ./journey { Journey }
import ./timeline { Track, dawn, dusk, hour_start, lamps_lit }

// How dark it is through the replay, from 0 by day to 100 at night.
pub fn darkness(days: Int) -> Track {
  var dark = Track([0])
  for day in 0..days {
    dark.glide(dawn(day), hour_start(day, 0), [0])
    dark.glide(dusk(day) - timeline.hour_ms, lamps_lit(day), [100])
  }

  dark
}

// Goes under the houses and their lanterns, and is measured in paces.
pub fn nightfall(trip: Journey) -> Html {
  corner = -ground.overhang
  shade: Html = """
    <rect x="{corner}" y="{corner}" width="{ground.extent}" height="{ground.extent}" fill="#4a55c8" opacity=".11"/>
    """
  darkness(trip.days.size).fade(shade)
}

// Goes over a whole sheet of this size, and doesn't move with the camera.
pub fn weather(trip: Journey, match_length: Int, width: Int, height: Int) -> Html {
  var layers = List<Html>()
  for number, day in trip.days {
    if day.weather == :fine { continue }
    paint = "url(#{day.weather})"
    layer: Html = "<rect width=\"{width}\" height=\"{height}\" fill=\"{paint}\"/>"

    // Sunshine ends at dusk, but other weather lasts until the next dawn, if there is one.
    morning: Int? = if number + 1 < match_length { dawn(number + 1) } else { none }
    until: Int? = if day.weather == :warm { dusk(number) } else { morning }
    layers.push(timeline.shown(dawn(number), until, layer, 500))
  }

  "{layers}"
}
