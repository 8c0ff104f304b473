// One house on its tortoise, all through the replay: plodding, waiting and settling for the night.
import markup
import ./contest { Match, Side }
import ./timeline { Track, dawn, dusk, hour_ms, hour_start, lamps_lit }
import ./town { Resident, Spot }

// Each of these tracks moves one part of the drawing.
type Puppet { place: Track, sway: Track, legs: Track, body: Track, head: Track, patience: Track }

pub fn draw(game: Match, side: Side, who: Resident) -> Html {
  var spot = game.season.start.at(who)
  var puppet = Puppet(spot)
  for number, day in game.journey(side).days {
    puppet.rise(number)
    for at, hour in day.hours {
      next = hour.plan.at(who)
      if next != spot { puppet.plod(hour_start(number, at), next, who) }
      puppet.show_waiting(hour_start(number, at), hour.aims[Int(who)] is :wait_for(_))
      spot = next
    }

    puppet.settle(number)
  }

  puppet.draw(side, who)
}

fn Puppet.new(start: Spot) -> Puppet {
  Puppet {
    place: Track([start.x, start.y]),
    sway: Track([0]),
    legs: Track([0, 0]),
    body: Track([0, 5]),
    head: Track([-7, 0]),
    patience: Track([0]),
  }
}

fn Puppet.rise(edit self, day: Int) {
  @body.glide(dawn(day), hour_start(day, 0), [0, 0])
  @head.glide(dawn(day), hour_start(day, 0), [0, 0])
}

// One hour's walk is one stride. Neighbours lead with different feet, so they don't look drilled.
fn Puppet.plod(edit self, start: Int, to: Spot, who: Resident) {
  end = start + hour_ms
  middle = start + hour_ms * (3 + Int(who) % 4) / 9
  foot = if (start / hour_ms + Int(who)) % 2 == 0 { 1 } else { -1 }
  @place.glide(start, end, [to.x, to.y])
  @sway.glide(start, middle, [3 * foot])
  @sway.glide(middle, end, [0])
  @legs.glide(start, middle, [4 * foot, 0])
  @legs.glide(middle, end, [0, 0])
}

fn Puppet.show_waiting(edit self, start: Int, is_waiting: Bool) {
  @patience.glide(start, start + 100, [if is_waiting { 100 } else { 0 }])
}

fn Puppet.settle(edit self, day: Int) {
  @show_waiting(dusk(day), false)
  @body.glide(dusk(day), lamps_lit(day), [0, 5])
  @head.glide(dusk(day), lamps_lit(day), [-7, 0])
}

fn Puppet.draw(self, side: Side, who: Resident) -> Html {
  roof = "url(#{side})"
  """
    <g class="pencil" data-house="{who}" transform="translate({@place.final()})">{@place.animate_transform("translate")}
    <g transform="translate(0 18) scale(.9)">
    <use href="#shadow"/><use href="#far-legs"/>
    <use href="#near-legs">{@legs.animate_transform("translate")}</use>
    <g transform="translate({@body.final()})">{@body.animate_transform("translate")}
    <use href="#head" transform="translate({@head.final()})">{@head.animate_transform("translate")}</use>
    <g>{@sway.animate_transform("rotate")}
    <use href="#shell"/><use href="#{who}" class="first-try"/><use href="#{who}" fill="{roof}"/>
    </g>
    </g>
    {@patience.fade(waiting_mark)}
    </g>
    <text class="label" y="30">{who.label()}</text>
    </g>
    """
}

const waiting_mark: Html = "<use href=\"#waiting\"/>"
