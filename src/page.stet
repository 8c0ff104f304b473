// The notebook's page, with a sheet for each town, the score and the margin.
import markup
import ./contest { Match }
import ./ground
import ./league { Standing }
import ./margin
import ./notebook { Notebook }
import ./scoreboard
import ./sheet
import ./sky

const width = 1440
const height = 1000
const left = 36
const art: Html = embed "art.svg"

pub fn draw(
  game: Match,
  book: Notebook,
  standings: [Standing],
  seed: u64,
  is_chosen: Bool = false,
) -> Text {
  caption = if is_chosen { "A chosen match" } else { "The closest match" }
  page: Html = """
    <svg xmlns="http://www.w3.org/2000/svg" viewBox="0 0 {width} {height}" color="#47423a">
    <title>Supper Among the Tortoises</title>
    <defs>
    {art}
    <linearGradient id="lamp"><stop stop-color="#ffc53d" stop-opacity="1">{lamps(game)}</stop></linearGradient>
    {ground.draw(game.season)}
    </defs>
    <rect width="{width}" height="{height}" fill="#faf5e6"/>
    <text x="{left}" y="54" font-size="34">Supper Among the Tortoises</text>
    <text class="faint" x="{left + sheet.width}" y="36" font-size="13" text-anchor="end">{caption} of season {seed}.</text>
    <text class="faint" x="{left + sheet.width}" y="54" font-size="13" text-anchor="end">One town, copied twice. Each lantern trail is a supper shared.</text>
    <g transform="translate({left} 108)">{scoreboard.heading(game, :blue, book)}{sheet.draw(game, :blue)}</g>
    <g transform="translate({left} 504)">{scoreboard.calendar(game)}</g>
    <g transform="translate({left} 578)">{scoreboard.heading(game, :red, book)}{sheet.draw(game, :red)}</g>
    <g transform="translate({left} 978)">{scoreboard.verdict(game, book)}</g>
    <path d="M1000 0v{height}M1003 0v{height}" stroke="#d99a90" stroke-width=".8"/>
    <g transform="translate(1028 0)">
    {margin.standings(standings, game)}{margin.notes(book, standings.size)}{margin.friendships(game.season.friendships)}
    </g>
    </svg>
    """
  page.xml() + "\n"
}

// The windows light up as it gets dark.
fn lamps(game: Match) -> Html { sky.darkness(game.length()).animate_percent("stop-opacity") }
