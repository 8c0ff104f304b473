import ./samples { sample_season }
import ./viewer { Picture }

test "each patch is drawn where it lies, at its size, and painted and labelled as what it is" (
  seed: u32,
) {
  season = sample_season(seed)
  picture = Picture(draw(season).text())
  marks = picture.at(none)
  labels = marks.filter(mark => mark.get("class") == "label")
  painted = marks.filter(mark => mark.tag.name == "polygon" and mark.get("fill") != "")
  expect labels.size == season.patches.size and painted.size == season.patches.size
  for at, patch in season.patches {
    expect labels[at].text == patch.ground.name
    expect labels[at].x == patch.middle.x and (labels[at].y - patch.middle.y).abs() <= 5
    expect painted[at].get("fill") == "url(#{patch.ground.name})"
    expect painted[at].points.size >= 24
    for corner in painted[at].points.chunks(2) {
      paces = ((corner[0] - patch.middle.x).pow(2) + (corner[1] - patch.middle.y).pow(2)).isqrt()
      expect (paces - patch.radius).abs() <= 5  // The hand wobbles by up to 3.5, before rounding.
    }
  }
}

test "the grass begins where the winter pasture does" {
  picture = Picture(draw(sample_season(1)).text())
  expect picture.at(none).filter(mark => mark.get("fill") == "url(#grass)").map(mark => mark.x)
    == [1300]
}
