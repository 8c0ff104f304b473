# Supper Among the Tortoises

This command is a toy for comparing simple walking rules. Eight houses ride eight tortoises toward
winter pasture, with the frost behind them. Seven herding habits take turns at leading copies of the
town, two at a time, for twelve days, and score for every supper that friends manage to share. You can
enter habits of your own too.

The command plays all 21 pairings, prints the results, and saves an animated SVG of the closest match,
as a page from the notebook of a naturalist who is less impartial than she thinks.

## Running it
Build the command and run it, from the top of the project:

    stet build
    tmp/main

It prints each match's score, the standings, and the naturalist's notes on the closest match. Here are
a few of those lines:

    Keep the slowest in sight       92  v  93   Seek whoever you miss most
    ...
    Habit                          Won  Drew  Lost  Ran out  Suppers  Points
    Make for the middle              5     0     1        0      428      10
    ...
      blue  Day nine. Bakery waited for the widower again. How nice.
    ...
    “Seek whoever you miss most” wins, by 93 suppers to 92. The method is clearly at fault.

    The replay is in supper.svg.

Open supper.svg in a browser. It plays for 82 seconds, and then starts again. A viewer that can't
animate shows the last night. The same seed always gives the same page. For another, try these:

    tmp/main --seed 49 --out other.svg   # other friendships, ground and weather
    tmp/main --watch nice                # replays a match of "Stay where it's nice"
    tmp/main --hay 20                    # gives every town 20 bales, in place of six

Each pairing has its own ground and weather, so one season's table owes much to luck. Even the order of
the `--habit` options can change the champion. Compare habits over many seeds.

## The habits
| Habit | Each hour, a house… |
|-|-|
| Keep the slowest in sight | marches, but stops if the hindmost house that it can see is far behind |
| Follow last night's neighbour | steers by whoever stopped nearest last night |
| Seek whoever you miss most | steers by the friend who has gone longest without a supper together |
| Make for the middle | steers by the middle of the town |
| Follow the smell of bread | steers by the bakery, which just marches |
| March till lunch, then call | marches all morning, and then steers by its nearest friend |
| Stay where it's nice | doesn't move, and is here as a warning |

## Hay, and running out of grazing
Each tortoise that ends a day behind the frost eats one of its town's bales of hay. A town runs out of
grazing, and so stops and loses, in any of three ways:
- **Its hay is gone.** It runs out on the first night that it needs more bales than it has left.
- **It's short of the pasture.** Its hay has lasted, even to the last bale, but it has no house in the
  winter pasture on the twelfth night. One house there is enough.
- **It has stood still.** None of its houses has moved by the twelfth night, except on a tortoise's
  whim. It runs out then, even if whims have carried a house into the pasture.

The sheet of a town that's short of the pasture says so, and its note is "No house is in the pasture,
so the grazing has run out." In the other cases, the sheet says "out of grazing". The pasture ends at
a dry-stone wall, which stops the fastest houses.

`--hay N` starts every town in every match with N bales, entrants included. N is a whole number from 0
to 99, and is 6 by default. If it's given twice, the last counts. Any other N is refused: the command
prints only the reason, exits with 2, and leaves any old picture alone. A sheet draws up to six bales,
which fade as they're eaten. With more, it draws one, and writes the number left beside it.

## Entering a habit of your own
Write it in a text file, and give that to `--habit`. You can enter up to three.

    cat > sociable.txt <<'END'
    Sociable, within reason
    # Keep ahead of the frost, and otherwise go visiting.
    if frost within 100: march
    follow missed
    END
    tmp/main --habit sociable.txt

This one tops the standings of the default season:

    Habit                          Won  Drew  Lost  Ran out  Suppers  Points
    Sociable, within reason          5     1     1        0      636      11

The first line is the name: at most 29 printable characters, and no other habit's, ignoring case.
It can't begin with `#`, and it can't be a valid rule, since that's what a file with no name looks
like. So `follow missed` is refused, but `Follow missed` and `follow the leader` are good names.
A name can't have a no-break space or a zero-width non-joiner. Neither can be seen, so look for them
if a name that seems fine is refused as not printable.

Each later line is a rule, either `ACTION` or `if CONDITIONS: ACTION`. Conditions are joined by `and`,
and each may begin with `not`, as in `if rain and not frost within 150: rest`. Blank lines, lines that
begin with `#`, and spaces at a line's ends are ignored.

Each morning a tortoise may please itself for a few hours. In every hour after that, its house obeys
the first rule whose conditions hold and whose action is possible. Failing that, it marches.
Tortoises keep their distance, so houses that rest can block one that marches, even for days.

| Action | The house… |
|-|-|
| `march` | heads for the pasture |
| `rest` | stands still, without waiting for anyone, though its tortoise still has its whims |
| `gather` | makes for the middle of the town, which is impossible with nobody in sight |
| `follow WHO` | steers by that house, which is impossible for nobody |
| `wait for WHO` | stands still for that house, which is impossible for nobody |

| Condition | Holds when… |
|-|-|
| `morning` | it's one of the first four of the day's eight hours |
| `fine`, `warm`, `rain`, `fog`, `cold` | that's the day's weather |
| a house's label | this is that house |
| `WHO behind N` | that house is more than N paces further west, so never for nobody |
| `frost within N` | this house is at most N paces east of tonight's frost line, or is west of it |

N is a whole number from 0 to 2000. WHO is another house that's in sight, or else it's nobody:

| WHO | Of those in sight, it's… |
|-|-|
| `hindmost` | the one that's furthest west |
| `neighbour` | the one that stopped nearest last night |
| `missed` | the friend who has gone longest without a supper together |
| `friend` | the nearest friend |
| a house's label | `bakery`, `widower`, `library`, `post office`, `twins`, `lighthouse`, `astronomer` or `beekeeper` |

So "Keep the slowest in sight" is `if hindmost behind 140: wait for hindmost`. For scale, a tortoise
walks about 24 paces an hour, the frost comes on 112 a day, and supper has to be within 95 to 140.

After the usual 21 matches, each entrant in turn plays red against every habit before it. A mistake in
a file is reported with its line, as in `typo.txt:4:`, and exits with 2. A file that can't be read
exits with 1. Either way nothing else is printed, and any old picture is left alone.

## Choosing whom to watch
`--watch TEXT` picks the habit of that name, or else the only one whose name contains TEXT, ignoring
case. The replay is then that habit's closest match, preferring those in which fewest towns ran out.
Give it twice to see two habits meet. Without it, the last entrant is watched, if there is one.

## The picture's limits
The page is written in Georgia, Liberation Serif, Times New Roman or DejaVu Serif, whichever the
browser finds first, and its layout allows for each of them. In any other font, writing may collide.

The picture can't go down a pipe. It's only for a file, and the results always go to standard
output. `--out` refuses `-` and named pipes, and `/dev/stdout` would mix the two.

The picture never replaces one of the run's habit files. If `--out`, or the default supper.svg, leads
to one by any path or link, even a hard link, the command prints only the reason, writes nothing, and
exits with 2.

## What's proved, and what's tested
`stet prove` checks the proofs, and `stet test --scripts` runs the tests. NOTES.md has the rules that
must always hold, and the finer ones that this page leaves out.

These things are proved for every run that finishes, whatever habits are entered.
- **The league.** Every two habits meet once, and none meets itself. All matches have the same
  friendships and hay, and both towns in a match travel through the same ground and weather. An
  entrant plays red against each habit before it, in order, and entering it changes no earlier match.
- **Rules.** A habit's rules choose the action of the first one that applies, or else `march`. They
  never have a house follow or wait for itself, or for a house that's out of sight. For each of the
  six walking habits, there are rules that always choose as it does. That a house then does what its
  rules chose is only tested, and so is what each word in a rule means.
- **The walk.** In each hour, no tortoise goes further than its pace allows in that weather and on
  that ground, and none moves while it waits. Each hour ends with them all more than 66 paces apart.
  These are only limits: which way a tortoise goes, and that it goes at all, are only tested.
- **Suppers.** Two friends share a supper if they end the day within walking distance, and only then.
  No weather sends anyone further than their slippers go. A town's score is the number of its suppers,
  and none counts twice.
- **Running out.** A town starts with the league's bales, and loses one for each tortoise that ends a
  day behind the frost. It runs out in the three ways given above, and in no other. With fewer than
  eight bales, a town whose hay lasts is never short of the pasture.
- **More hay** never makes a town run out sooner, and changes no step or supper of the days that it
  would have walked with less. That's with all else the same. It's only tested that `--hay` leaves a
  seed's friendships, ground, weather, starting places and whims as they were.
- **Winning.** A town that runs out of grazing loses. Between two that don't, more suppers wins.
  Whatever the hay, "Stay where it's nice" always loses, and a town that wins or draws has a house in
  the pasture on the twelfth night.
- **The standings.** Each habit has one row, which adds up its own wins, draws, losses, times run
  out and suppers. The rows are in order of points, and then of suppers.
- **The closest match.** Of the matches in which every watched habit played, the one that's picked has
  the fewest towns run out, then the smallest margin, and of those, was closest night by night.
- **The naturalist** falls for the town that's behind after three days, or for blue if they're level.
  She notes no lead once either town has run out.
- **Your files.** The command saves a file only after the system has said that it's none of the files
  that were read, and writes to files in no other way. That doesn't cover another program moving them
  in between. The refusal's wording and exit code are only tested.

The notes are checked on every run. Each is picked from statements that pass a check against the
record of that town's day. It's proved that there's always such a statement, that no note skips the
check, and that whatever passes is true of the record. src/truth.stet says what "true" means for each
kind of note. The wording is only tested, and the remarks that the naturalist adds are her own opinions.

The proofs are about the record of each match, and not about how it's printed or drawn. They take
the tables of paces, slippers, weather and ground as given. They also trust the record about why a
house moved or stopped, such as on a whim or to wait for another.

Everything else is only tested. That includes reading the options and the habits' files, which habit a
`--watch` names, how the built-in habits steer, the whims, how a seed makes the ground and weather,
which ground is under a spot, the order of habits that are level, which true thing the naturalist
picks, and everything that's printed or drawn. The tests read the picture back as a viewer would, and
test/replay.py referees the replayed match again from the saved SVG alone, though that can't show whom
a house steered by or waited for.

No test looks at how the page renders in a browser, or at most of the shapes and colours in
src/art.svg. Nor does any look at whether one thing hides another, but for the writing outside the
sheets, and the words on a sheet whose town has run out. Text is measured by the widths of Liberation
Serif, which Times New Roman shares, and of DejaVu Serif. Georgia's widths are only estimated, and
characters that weren't measured are taken to keep to the width that the page asks for.
