// The camera that follows a town across its sheet.
import ./contest { Match, Side }
import ./ground
import ./timeline { Track, dawn, hour_start }
import ./town { Spot }

// The part of the valley that a sheet shows, in paces.
pub data View { left: Int, top: Int, across: Int, down: Int }

pub fn View.right(self) -> Int { @left + @across }
pub fn View.bottom(self) -> Int { @top + @down }

fn View.view_box(self) -> List<Int> { [@left, @top, @across, @down] }

// A view is this size, unless the town is too scattered to fit.
pub const usual_across = 820
const usual_down = 320

// Every view is centred this far south of the valley's north side.
const middle_y = 110

// How much is shown beyond the outermost houses.
const border = 60

// A house that has got this far east has reached the valley's end.
const near_end = town.valley_length - 10

// The sheet's viewBox. The paper lies still while the town walks across it, and slides along each
// dawn.
pub fn follow(game: Match, side: Side) -> Track {
  var track = Track(days_view(game, side, 0).view_box())
  for day in 1..game.journey(side).days.size {
    track.glide(dawn(day), hour_start(day, 0), days_view(game, side, day).view_box())
  }

  track
}

// While both towns fit in the usual view, both sheets use it, so that they're easy to compare.
pub fn days_view(game: Match, side: Side, day: Int) -> View {
  mine = spots_visited(game, side, day)
  both = frame(mine + spots_visited(game, side.rival(), day))
  if both.across == usual_across { both } else { frame(mine) }
}

fn spots_visited(game: Match, side: Side, day: Int) -> List<Spot> {
  days = game.journey(side).days
  if day >= days.size { return [] }
  morning = if day == 0 { game.season.start } else { days[day - 1].dusk() }
  var spots = List<Spot>()
  spots.extend(morning.spots)
  for hour in days[day].hours { spots.extend(hour.plan.spots) }
  spots
}

// The view that shows all of these spots, and the wall if any is up against it.
pub fn frame(spots: [Spot]) -> View {
  eastings = spots.map(spot => spot.x)
  hindmost = eastings.min() else panic("a town has houses")
  foremost = eastings.max() else panic("a town has houses")
  west = hindmost - border
  east = if foremost >= near_end { ground.past_wall } else { foremost + border }
  across = max(east - west, usual_across)
  down = across * usual_down / usual_across
  View { left: (west + east - across) / 2, top: middle_y - down / 2, across, down }
}
