// Draws the valley, in paces. Both sheets use this one drawing.
import markup
import math { tau }
import random
import ./journey { pasture }
import ./season { Patch, Season }
import ./town

// The paper goes on well past the valley, for when a scattered town has to be seen from far off.
pub const overhang = 1500
pub const extent = town.valley_length + 2 * overhang

// The wall at the valley's end just clears a waiting tortoise's bubble, which reaches 37 paces
// east.
const wall = town.valley_length + 38
const wall_width = 22

// A view that goes this far east shows the wall and all of its label, in the widest font.
pub const past_wall = wall + wall_width + 115

pub fn draw(season: Season) -> Html {
  """
    <g id="ground" class="pencil faint">
    <rect x="{-overhang}" y="{-overhang}" width="{extent}" height="{extent}" fill="url(#graph)" stroke="none"/>
    <rect x="{pasture}" y="{-overhang}" width="{extent}" height="{extent}" fill="url(#grass)" stroke="none"/>
    <path d="M{pasture} {-overhang}v{extent}" stroke="#668a40" stroke-dasharray="9 4 2 4"/>
    <text x="{pasture + 10}" y="-30" font-size="14" color="#5b7c38">winter pasture</text>
    <g id="valley-end" transform="translate({wall} 0)">
    <rect y="{-overhang}" width="{wall_width}" height="{extent}" fill="url(#stones)" stroke="none"/>
    <text x="{wall_width + 8}" y="-30" font-size="14" color="#47423a">valley's end</text>
    </g>
    {season.patches.map(patch => draw_patch(patch))}
    </g>
    """
}

// The outline goes round twice, and never quite the same way, as a hand would draw it.
fn draw_patch(patch: Patch) -> Html {
  var hand = random.new(patch.middle.x)
  first = outline(patch, edit hand)
  second = outline(patch, edit hand)
  paint = "url(#{patch.ground})"
  """
    <polygon points="{first}" fill="{paint}" stroke-width=".7" opacity=".75"/>
    <polygon points="{second}" stroke-width=".5" opacity=".4"/>
    <text class="label" x="{patch.middle.x}" y="{patch.middle.y + 3}">{patch.ground.name}</text>
    """
}

fn outline(patch: Patch, edit hand: random.Rng) -> Text {
  corners = 40
  three_lobes = hand.float() * tau
  five_lobes = hand.float() * tau
  points = List.filled_by(corners, corner => {
    angle = tau * F64(corner) / F64(corners)
    wobble = 2.0 * (3.0 * angle + three_lobes).sin() + 1.5 * (5.0 * angle + five_lobes).sin()
    x = F64(patch.middle.x) + (F64(patch.radius) + wobble) * angle.cos()
    y = F64(patch.middle.y) + (F64(patch.radius) + wobble) * angle.sin()
    "{x.to_fixed(1)},{y.to_fixed(1)}"
  })

  points.join(" ")
}
