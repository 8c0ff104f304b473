// One town's sheet of graph paper, as it looks on the last night.
import markup
import ./contest { Match, Side }
import ./journey { Journey }
import ./town { Resident, Spot }

pub const width = 943
pub const height = 368

// The part of the valley that a sheet shows, in paces, unless the town is too scattered to fit.
const view_width = 820
const view_height = 320
const view_middle = 110

// How much is shown beyond the outermost houses.
const border = 60

pub fn draw(game: Match, side: Side) -> Html {
  journey = game.journey(side)
  dusk = journey.days[journey.days.size - 1].dusk()
  view = frame(dusk.spots).map(number => "{number}").join(" ")
  """
    <g class="{side.name}">
    <text y="-12" font-size="22">{journey.habit.title}</text>
    <svg id="{side.name}-sheet" width="{width}" height="{height}" viewBox="{view}" preserveAspectRatio="xMidYMid slice">
    <use href="#ground"/>
    {Resident.all.map(who => house(journey, side, who))}
    </svg>
    <rect class="pencil" width="{width}" height="{height}" opacity=".6"/>
    </g>
    """
}

// The viewBox that shows all of these spots.
fn frame(spots: [Spot]) -> List<Int> {
  eastings = spots.map(spot => spot.x)
  west = eastings.min() else panic("a town has houses")
  east = eastings.max() else panic("a town has houses")
  across = max(east - west + 2 * border, view_width)
  down = across * view_height / view_width
  [(west + east - across) / 2, view_middle - down / 2, across, down]
}

fn house(journey: Journey, side: Side, who: Resident) -> Html {
  spot = journey.days[journey.days.size - 1].dusk().at(who)
  roof = "url(#{side})"
  """
    <g class="pencil" data-house="{who}" transform="translate({spot.x} {spot.y})">
    <g transform="translate(0 20)">
    <use href="#far-legs"/><use href="#near-legs"/><use href="#head"/>
    <use href="#shell"/><use href="#{who}" fill="{roof}"/>
    <text class="label" y="11">{who.called.trim_prefix("the ")}</text>
    </g>
    </g>
    """
}
