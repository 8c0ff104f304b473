import ./contest
import ./fonts { room_for }
import ./samples { sample_season }
import ./timeline
import ./town { Resident }
import ./viewer { Mark, Picture, page_of }

test "each patch is drawn where it lies, at its size, and painted and labelled as what it is" (
  seed: u32,
) {
  season = sample_season(seed)
  picture = Picture(draw(season).text())
  marks = picture.at(none)
  labels = marks.filter(mark => mark.get("class") == "label")
  painted = marks.filter(mark => mark.tag.name == "polygon" and mark.get("fill") != "")
  expect labels.size == season.patches.size and painted.size == season.patches.size
  for at, patch in season.patches {
    expect labels[at].text == patch.ground.name
    expect labels[at].x == patch.middle.x and (labels[at].y - patch.middle.y).abs() <= 5
    expect painted[at].get("fill") == "url(#{patch.ground.name})"
    expect painted[at].points.size >= 24
    for corner in painted[at].points.chunks(2) {
      paces = ((corner[0] - patch.middle.x).pow(2) + (corner[1] - patch.middle.y).pow(2)).isqrt()
      expect (paces - patch.radius).abs() <= 5  // The hand wobbles by up to 3.5, before rounding.
    }
  }
}

test "the grass begins where the winter pasture does" {
  picture = Picture(draw(sample_season(1)).text())
  expect picture.at(none).filter(mark => mark.get("fill") == "url(#grass)").map(mark => mark.x)
    == [1300]
}

// What stops a tortoise at the end of the valley.
pub fn barrier(marks: [Mark]) -> read Mark {
  marks.first_where(mark => mark.section == "valley-end" and mark.tag.name == "rect")
    else panic("the valley's end is drawn")
}

test "a tortoise at the valley's end has its nose to the barrier, and nothing on it or past it" {
  game = contest.play(sample_season(1), :slowest, :middle)
  picture = page_of(game)

  // How far east of where a house stands each of its parts ever reaches.
  var reach = Map<Text, F64>()
  for ms in 0..timeline.dawn(3) by timeline.hour_ms / 2 {
    marks = picture.at(ms)
    for at, house in marks {
      if house.get("data-house") == "" { continue }
      for part in marks[at..] {
        is_name = part.get("class") == "label"
        if not is_name and part.tag.name != "use" { continue }
        east = if is_name { F64(part.x) + room_for(part) / 2.0 } else { picture.east_of(part) }

        edit furthest = reach.get_or_insert(part.get("href"), 0.0)
        furthest = max(furthest, east - F64(house.x))
        if is_name { break }
      }
    }
  }

  room = F64(barrier(picture.at(none)).x - town.valley_length)
  expect reach.has("#waiting") and Resident.all.all(who => reach.has("#{who}"))
  expect reach.all((_, paces) => paces < room)
  expect room - (reach.get("#head") else panic("it has a head")) < 10.0
}
