# Supper Among the Tortoises

Eight houses ride eight tortoises toward winter pasture, with the frost behind them. Seven herding
habits take turns at leading copies of the town, two at a time, and score for every supper
that friends manage to share. The command plays all 21 pairings, prints the results, and saves an
animated SVG of the closest match, as a page from the notebook of a naturalist who is less impartial
than she thinks.

    stet build                           # writes tmp/main
    tmp/main                             # saves supper.svg
    tmp/main --seed 49 --out other.svg   # other friendships, ground and weather

Open the picture in a browser. It plays for 82 seconds, and then starts again. A viewer that can't
animate shows the last night. The same seed always gives the same page.

## The habits
| Habit | Each hour, a house… |
|-|-|
| Keep the slowest in sight | marches, but stops if the hindmost house that it can see is far behind |
| Follow last night's neighbour | steers by whoever stopped nearest last night |
| Seek whoever you miss most | steers by the friend who has gone longest without a supper together |
| Make for the middle | steers by the middle of the town |
| Follow the smell of bread | steers by the bakery, which just marches |
| March till lunch, then call | marches all morning, and then steers by its nearest friend |
| Stay where it's nice | doesn't move, and is here as a warning |

A match lasts twelve days. Each tortoise that ends a day behind the frost eats one of the town's six
bales of hay, and a town that needs a seventh has run out of grazing, and loses. NOTES.md has the
finer rules.

## What's proved, and what's tested
Proved, for every run that finishes:
- Both towns in a match travel through the same ground, weather and friendships.
- Each night's suppers are exactly those of the friends who ended that day within walking distance,
  and no weather sends anyone further than their slippers go.
- A town that runs out of grazing loses. Between two that don't, more suppers wins.
- A town that doesn't run out has walked all twelve days, and has got at least one house into the
  pasture. "Stay where it's nice" always runs out, and never wins or draws.
- Of the matches that both towns finished, the one that's picked has the smallest margin.

Checked on every run: each day gets one note, which is picked only from statements that pass a check
against the record of that town's day. It's proved that no note skips that check. The check itself,
and the wording, are only tested. The remarks that the naturalist adds are her own opinions.

Only tested: the habits, the tortoises' walk, the count of hay, that every pair of habits meets once,
the sums in the standings, and everything that's printed or drawn. test/replay.py referees the match
again from the saved SVG alone, and compares the trails, the scores and most kinds of note.
