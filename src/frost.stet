// The frost, which comes on across a sheet while its town walks.
import markup
import ./ground
import ./journey { Journey, frost_line }
import ./timeline { Track, dusk, hour_start }

pub fn draw(trip: Journey) -> Html {
  var edge = Track([frost_line(-1), 0])
  for day in 0..trip.days.size {
    edge.glide(hour_start(day, 0), dusk(day), [frost_line(day), 0])
  }

  reach = 2 * ground.overhang
  """
    <g data-frost="" transform="translate({edge.final()})">{edge.animate_transform("translate")}
    <rect x="{-reach}" y="{-ground.overhang}" width="{reach}" height="{reach}" fill="url(#frost)"/>
    <path d="M0 {-ground.overhang}v{reach}" stroke="#6f98bb" stroke-dasharray="14 2 5 3"/>
    <text x="-8" y="-30" font-size="14" text-anchor="end" color="#557fa3">frost</text>
    </g>
    """
}
