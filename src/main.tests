// These tests run the real main on a simulated machine.
import server/scenarios { CommandResult, read_file, run_command, write_file }
import ./fonts { Font }
import ./viewer { Picture, after_supper, sheet_of, view_of }

fn with_tool(scene: fn()) { scenarios.run(main, autostart: false, scene) }

const sociable = "Sociable, within reason\nif frost within 100: march\nfollow missed\n"

const tea = """
  # Uses most of the form.

    Tea & <toast>{"  "}
  if widower and not cold: march
  if rain and not frost within 150: rest
     # The post office is always rushing off.
  if post office and neighbour behind 60: wait for neighbour
  if not morning and not frost within 120 and hindmost behind 170: wait for hindmost
  if fog: gather
  if warm: follow post office
  if fine and morning: follow friend
  follow missed
  gather
  """

// It has a byte order mark, CR LF, odd spaces and no newline at its end.
const summer = "\u{feff}# Saved on another machine.\r\nÉté à deux\r\n\r\n"
  + "if  not frost   within 2000 :rest\r\n"
  + "\tif widower and twins behind 0: wait for twins\r\n"
  + "if lighthouse and not frost within 200: wait  for post  office \r\n"
  + "follow friend"

fn write_habits() {
  write_file("sociable.txt", sociable)
  write_file("bread.txt", "Bread\nfollow bakery\n")
  write_file("mine/tea.txt", tea)
  write_file("plain.txt", "Just keep on walking, my dear\n")
  write_file("on.txt", "Onward\n")
  write_file("summer.txt", summer)
  write_file("fog.txt", "Sit out the fog\nif fog: rest\nfollow missed\n")
  write_file("sit.txt", "Sit tight\nrest\n")
  write_file("barely.txt", "Barely\nif twins and morning and not frost within 100: march\nrest\n")
  write_file(
    "typo.txt",
    "Nearly right\n\n# The next line has a slip.\nif fog: follow baker\ngather\n",
  )
  write_file("again.txt", "# A second try.\nSOCIABLE, within reason\ngather\n")
  write_file("keep.txt", "Follow missed\nif frost within 60: march\nfollow missed\n")
  write_file("herder.txt", "#1 herder\nfollow missed\n")
  write_file("long.txt", "# One character too many.\nJust keep on walking, my dears\nmarch\n")
  write_file("no name.txt", "# To do.\n")
  write_file("latin.txt", [u8(0xe9)])
}

// ---- What a season prints ----

// All that some seasons print.
const printed = embed "printed/"

fn expect_printed(args: Str, file: Str) {
  (_, bytes) = printed.first_where(((name, _)) => name == file) else panic("it's in printed/")
  with_tool(() => {
    write_habits()
    expect run_command(args) == CommandResult { exit_code: 0, stdout: bytes.utf8_lossy() }
  })
}

test "it prints every match, the standings and the closest" with scenarios {
  with_tool(() => {
    run = run_command("")
    expect run.exit_code == 0 and run.stderr == ""
    expect run.stdout.count("  v  ") == 21 and run.stdout.count("  Day ") == 12
    expect run.stdout.contains("Day nine. Bakery waited for the widower again.")
    expect run.stdout.contains("Points") and run.stdout.contains("The closest match")
  })
}

test "these seasons print just what they always have" with scenarios {
  (args, file) = each(
    ("", "seed-104.txt"),
    ("--seed 5", "seed-5.txt"),
    ("--seed 39", "seed-39.txt"),
    ("--seed 26 --out end.svg", "seed-26.txt"),
  )

  expect_printed(args, file)
}

test "a seed always gives the same season, and another gives another" with scenarios {
  with_tool(() => {
    expect run_command("--seed 104") == run_command("")
    expect run_command("--seed 2").stdout != run_command("").stdout
  })
}

// In seed 20, red is in the pasture a night before the blue house that's noted.
test "the pasture note is about one town, whichever got there first" with scenarios {
  (args, file) = each(
    ("--seed 20", "seed-20.txt"),
    ("--seed 49 --out level.svg", "seed-49.txt"),
    ("-s 7", "seed-7.txt"),
  )

  expect_printed(args, file)
}

test "watching two habits replays their match, and changes no result" with scenarios {
  expect_printed("--watch neighbour --watch Slowest", "watch-two.txt")
}

test "entrants play after the regulars, and the last is watched unless others are" with scenarios {
  three = "--habit bread.txt --habit mine/tea.txt --habit plain.txt"
  (args, file) = each(
    ("--habit sociable.txt", "sociable.txt"),
    ("--seed 7 --habit sit.txt", "sit-tight.txt"),
    ("--habit keep.txt --out keep.svg", "keep.txt"),
    ("-s 20 {three} --watch 'TEA &' --watch bread -o ten.svg", "ten-habits.txt"),
  )

  expect_printed(args, file)
}

test "an entrant that's level with a regular on points and suppers is placed below it"
    with scenarios {
  expect_printed("--seed 965 --habit on.txt", "onward.txt")
}

test "a habit from another machine can be entered, and watched by its accented name"
    with scenarios {
  expect_printed(
    "--seed 18446744073709551615 --habit summer.txt --watch ÉTÉ --watch lunch",
    "summer.txt",
  )
}

test "the help gives the range of --hay, and its default" with scenarios {
  with_tool(() => {
    expect run_command("--help").stdout.lines().any(line => {
      line.contains("--hay N") and line.ends_with("starts with (0 to 99) (6 by default)")
    })
  })
}

// ---- Hay, and running out of grazing ----

test "--hay starts every town with that many bales, entrants included" with scenarios {
  (args, file) = each(
    ("--hay 20", "hay-20.txt"),
    ("--hay 0", "hay-0.txt"),
    ("--seed 5 --hay 14 --habit fog.txt", "fog-hay-14.txt"),
  )

  expect_printed(args, file)
}

test "the last --hay counts" with scenarios {
  expect_printed("--hay 30 --seed 3 --hay 6", "seed-3.txt")
}

test "--hay 6 prints and draws the same as no --hay" with scenarios {
  with_tool(() => {
    usual = (run_command(""), read_file("supper.svg"))
    expect (run_command("--hay 6"), read_file("supper.svg")) == usual
  })
}

test "a town may eat its last bale and win, but runs out with one fewer" with scenarios {
  (hay, file) = each((10, "last-bale.txt"), (9, "one-bale-too-few.txt"))
  expect_printed("--seed 1 --watch miss --watch middle --hay {hay}", file)
}

test "a town that dawdles loses, though it has more suppers and hay to spare" with scenarios {
  expect_printed("--seed 0 --hay 99 --habit barely.txt --watch Barely --watch bread", "barely.txt")
}

test "when both towns stand still, both run out on the twelfth night" with scenarios {
  expect_printed(
    "--seed 2 --hay 99 --habit sit.txt --watch sit --watch nice",
    "both-stand-still.txt",
  )
}

test "one house in the pasture is enough, and with none the note says so if the hay lasted"
    with scenarios {
  (args, file) = each(
    ("--seed 21 --hay 15 --watch slowest --watch middle", "one-in-pasture.txt"),
    ("--seed 3 --hay 99 --watch nice", "stay-hay-99.txt"),
    ("--seed 56 --hay 15 --watch slowest --watch miss", "short-on-last-bale.txt"),
    ("--seed 56 --hay 14 --watch slowest --watch miss", "no-hay-or-pasture.txt"),
  )

  expect_printed(args, file)
}

// ---- Refusals ----

fn expect_refused(args: Str, exit_code: u8, reason: Str) {
  write_habits()
  write_file("supper.svg", "the old picture")
  run = run_command(args)
  expect run.exit_code == exit_code and run.stdout == "" and run.stderr.contains(reason)
  expect read_file("supper.svg") == "the old picture"
}

test "a seed that isn't a whole number from 0 up is refused" with scenarios {
  with_tool(() => {
    run = run_command("--seed {each("-1", "x", "18446744073709551616")}")
    expect run.exit_code == 2 and run.stdout == ""
  })
}

test "hay that isn't a whole number from 0 to 99 is refused" with scenarios {
  args = each("--hay 100", "--hay plenty", "--hay -1", "--hay 6.5", "--hay ''", "--hay")
  with_tool(() => expect_refused(args, 2, "--hay"))
}

test "an option that's given too often is named once" with scenarios {
  (args, reason) = each(
    ("--habit sit.txt ".repeat(4), "supper: --habit: can only be given three times"),
    ("--watch nice ".repeat(3), "supper: --watch: can only be given twice"),
  )

  with_tool(() => expect_refused(args.trim(), 2, reason))
}

test "a habit that can't be entered is refused, with where and why" with scenarios {
  (args, exit_code, reason) = each(
    ("typo.txt", u8(2), "supper: typo.txt:4: expected hindmost, neighbour, missed, friend or a"),
    ("sociable.txt --habit again.txt", 2, "again.txt:2: there's already a habit called “Sociable"),
    ("sit.txt --habit sit.txt", 2, "sit.txt:1: there's already"),
    ("'no name.txt'", 2, "no name.txt: the habit has no name"),
    (
      "herder.txt",
      2,
      "herder.txt:2: this is a rule, but the name must come first, and can't begin",
    ),
    ("long.txt", 2, "long.txt:2: a name has at most 29 characters"),
    ("lost.txt", 1, "lost.txt"),
    ("mine", 1, "mine"),
    ("latin.txt", 1, "latin.txt"),
    ("sit.txt --habit bread.txt --habit plain.txt --habit sociable.txt", 2, "--habit"),
  )

  with_tool(() => expect_refused("--habit {args}", exit_code, reason))
}

test "a third --watch is refused, and so is one that doesn't pick a new habit" with scenarios {
  args = each("follow", "toast", "make --watch middle", "nice --watch lunch --watch bread")
  with_tool(() => expect_refused("--watch {args}", 2, "--watch"))
}

test "the picture can't be sent to standard output" with scenarios {
  with_tool(() => {
    run = run_command("--out -")
    expect run.exit_code == 2 and run.stdout == "" and run.stderr.contains("--out")
  })
}

test "a picture that can't be saved is reported, and nothing is printed" with scenarios {
  with_tool(() => {
    expect run_command("-o nowhere/a.svg") == CommandResult {
      exit_code: 1,
      stderr: "supper: \"nowhere/a.svg\": no such file or folder\n",
    }
  })
}

test "the picture isn't saved over a habit's file" with scenarios {
  (args, file) = each(
    ("--habit keep.txt --out keep.txt", "keep.txt"),
    ("--habit keep.txt --out ./keep.txt", "keep.txt"),
    ("--habit supper.svg", "supper.svg"),
  )

  with_tool(() => {
    write_file(file, sociable)
    run = run_command(args)
    expect read_file(file) == sociable
    expect run.exit_code == 2 and run.stdout == "" and run.stderr.contains("--out")
  })
}

test "any other mistake is reported before a picture that would replace a habit" with scenarios {
  (args, exit_code, reason) = each(
    ("--habit typo.txt", u8(2), "typo.txt:4:"),
    ("--habit lost.txt", 1, "lost.txt"),
    ("--watch toast", 2, "supper: --watch:"),
    ("--watch make --watch middle", 2, "supper: --watch:"),
    ("--hay 100", 2, "--hay"),
    ("", 2, "supper: --out: the picture would replace the habit in sit.txt\n"),
  )

  with_tool(() => expect_refused("--habit sit.txt --out sit.txt {args}".trim(), exit_code, reason))
}

// ---- The saved picture ----

fn saved_picture(args: Str) -> Picture {
  expect run_command(args).exit_code == 0
  Picture(read_file("supper.svg") else panic("it was saved"))
}

test "the picture is saved in supper.svg, or where it's asked for" with scenarios {
  with_tool(() => {
    expect run_command("-o other.svg").stdout.ends_with("The replay is in other.svg.\n")
    expect read_file("supper.svg") is none
    expect run_command("").exit_code == 0
    expect read_file("supper.svg") is some(picture) and picture.starts_with("<svg ")
    expect read_file("supper.svg") == read_file("other.svg")
  })
}

test "the caption says whether the match is the closest, or was chosen" with scenarios {
  (args, caption) = each(("", "The closest match"), ("--watch nice", "A chosen match"))
  with_tool(() => {
    texts = saved_picture(args).at(none).filter(mark => mark.text.contains("match of"))
    expect texts.map(mark => mark.text) == ["{caption} of season 104."]
  })
}

test "with no options, 92 trails can be seen on blue's sheet, and 93 on red's" with scenarios {
  with_tool(() => {
    picture = saved_picture("")
    var sheets = List<Text>()
    for day in 0..12 {
      trails = picture.at(after_supper(day)).filter(mark => mark.is_visible_trail())
      sheets.extend(trails.map(trail => trail.section))
    }

    expect ["blue-sheet", "red-sheet"].map(sheet => sheets.count(it => it == sheet)) == [92, 93]
  })
}

test "on seed 3's last night, only one trail stands out in the town that stayed" with scenarios {
  with_tool(() => {
    picture = saved_picture("--seed 3 --hay 99 --watch nice")
    lines = picture.at(none).filter(mark => mark.colour == :red and mark.tag.name == "polyline")
    dark = Set.of(lines.map(line => line.points)).keys().filter(points => {
      picture.piled_up(none, mark => mark.colour == :red and mark.points == points) > 40
    })

    expect dark.size == 1
  })
}

test "seed 39 begins with a blue note that points up, then a red one, down" with scenarios {
  with_tool(() => {
    picture = saved_picture("--seed 39")
    marks = picture.at(after_supper(1))
    expect sheet_of(marks, :blue).y < sheet_of(marks, :red).y
    expect picture.read_note(0) == (:blue, :up)
    expect picture.read_note(1) == (:red, :down)
  })
}

test "when seed 26's red bakery halts on day ten, the valley's end is in view" with scenarios {
  with_tool(() => {
    picture = saved_picture("--seed 26")
    marks = picture.at(each<Int?>(after_supper(9), none))
    bakery = marks.first_where(mark => mark.colour == :red and mark.get("data-house") == "bakery")
    expect bakery is some(house) and house.x >= 1990
    view = view_of(marks, :red)
    expect marks.any(mark => mark.text == "valley's end" and 2000 < mark.x < view.right())
  })
}

test "in DejaVu Serif, the usual page's standings, endearments and notes have room" with scenarios {
  with_tool(() => {
    picture = saved_picture("")
    texts = picture.at(none).filter(mark => mark.tag.name == "text")
    word = each("Follow last night's neighbour", "out", "(rather dear)", "Day three.", "Day seven.")
    at = texts.find_where(mark => mark.text.starts_with(word)) else panic("it's on the page")
    extent = Font.dejavu.extent(texts[at])
    expect extent.right < 1440.0 and not extent.touches(Font.dejavu.extent(texts[at + 1]))
  })
}
