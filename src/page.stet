// The notebook's page, with a sheet for each town.
import markup
import ./contest { Match }
import ./ground
import ./sheet

const width = 1440
const height = 1000
const left = 36
const art: Html = embed "art.svg"

pub fn draw(game: Match) -> Text {
  page: Html = """
    <svg xmlns="http://www.w3.org/2000/svg" viewBox="0 0 {width} {height}" color="#47423a">
    <title>Supper Among the Tortoises</title>
    <defs>
    {art}
    <linearGradient id="lamp"><stop stop-color="#ffc53d" stop-opacity="1">{lamps(game)}</stop></linearGradient>
    {ground.draw(game.season)}
    </defs>
    <rect width="{width}" height="{height}" fill="#faf5e6"/>
    <text x="{left}" y="54" font-size="34">Supper Among the Tortoises</text>
    <g transform="translate({left} 112)">{sheet.draw(game, :blue)}</g>
    <g transform="translate({left} 584)">{sheet.draw(game, :red)}</g>
    </svg>
    """
  page.xml() + "\n"
}

// The windows light up as it gets dark.
fn lamps(game: Match) -> Html {
  sheet.darkness(game.length()).animate_percent("stop-opacity")
}
