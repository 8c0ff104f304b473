// One town's sheet of graph paper, and the order in which things are drawn on it.
import markup
import ./camera
import ./contest { Match, Side }
import ./evening
import ./frost
import ./house
import ./sky
import ./stamp
import ./town { Resident }

pub const width = 943
pub const height = 368

pub fn draw(game: Match, side: Side) -> Html {
  view = camera.follow(game, side)
  """
    <g class="{side.name}">
    <svg id="{side.name}-sheet" width="{width}" height="{height}" viewBox="{view.final()}" preserveAspectRatio="xMidYMid slice">
    {view.animate("viewBox")}
    <use href="#ground"/>
    {frost.draw(game.journey(side))}
    {sky.nightfall(game.journey(side))}
    {evening.street_plans(game.journey(side))}
    {Resident.all.map(who => house.draw(game, side, who))}
    {evening.lanterns(game.journey(side))}
    {stamp.draw(game, side)}
    </svg>
    {sky.weather(game.journey(side), game.length(), width, height)}
    <rect class="pencil" width="{width}" height="{height}" opacity=".6"/>
    </g>
    """
}
