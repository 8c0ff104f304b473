test "a track holds, glides, and holds again until the loop ends" {
  var track = Track([1, 2])
  track.glide(8200, 41_000, [30, -4])
  track.glide(50_000, 60_000, [30, -4])
  expect track.final() == "30 -4"
  expect track.animate("points").text()
    == `<animate attributeName="points" dur="82000ms" repeatCount="indefinite" `
      + `keyTimes="0;0.1;0.5;1" values="1 2;1 2;30 -4;30 -4"/>`
}

test "without animation, only what stays to the end is shown" {
  expect shown(5, none, "").text().starts_with(`<g opacity="1">`)
  expect shown(5, 9, "").text().starts_with(`<g opacity="0">`)
}

expect suppertime(0) < dawn(1)
