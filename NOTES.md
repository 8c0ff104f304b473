# Notes

## Open questions about the spec
None.

## Rules that must always hold
1. Both sides of a match get the same ground, weather and friendships.
2. A supper counts when two friends end the day within walking distance, and only then.
3. A town that runs out of grazing never wins, and a town that stands still always runs out,
   however much hay it has. A town that wins has a house in the pasture on the twelfth night, whatever
   its hay and its habit.
4. Every margin note describes something that happened, in that town, on that day, and nothing on
   the page contradicts it.
5. Every pair of habits plays once, and the match that's replayed is the closest of those in which
   every watched habit played.
6. The picture shows the match that was played: houses stop where they stopped, and there's one
   lantern trail for each supper. The trails that stand out on a sheet are that night's suppers, one
   for each.
7. When a house has reached the valley's end, the picture shows what stopped it.
8. Entering one more habit never changes an earlier match, and watching changes none.
9. Each of the six walking habits can be written as a file, which then leads a town exactly as the
   original does.
10. Rules 2, 3 and 4 hold whatever a habit's file says.
11. A habit's name appears exactly as it was written, and overlaps nothing.
12. A tortoise that's told to `rest` still has its whims.
13. More hay never makes a town run out sooner, and changes no step or supper of the days that it
    would have walked with less.
14. The hay that a sheet shows, or a note gives, is what that town has left that night.
15. No run changes a habit's file that it was given.
16. In the fonts that README.md names, nothing written outside the sheets touches other writing or
    leaves the page.

## Other rules
- A resident may share several suppers in a night. Each pair of friends within walking distance
  counts once, and the sturdier of their slippers set that distance.
- Each pairing has its own ground and weather.
- A win is worth two points and a draw one. Habits with equal points are ranked by suppers, which
  include those of a town that later ran out. If those are equal too, the seven come first, in their
  own order, and then the entrants in theirs.
- After the seven's 21 matches, each entrant in turn plays red against every habit before it.
- A town stands still if, in all twelve days, no house moves except on its tortoise's whim. If its hay
  lasts, it runs out on the twelfth night, even if whims have carried a house into the pasture.
- A town that runs out with hay left goes on showing those bales.
- With six bales or fewer, a sheet draws each, and an eaten one fades. With more, it draws one, which
  never fades, and the number left. That changes as the lamps are lit, stops at 0, and overlaps nothing.
- A note gives the hay left in words up to twelve, and then in figures.
- If both towns run out of grazing, both lose. A town's suppers on the night that it runs out count.
- Of matches that end equally close, the one whose scores were closest night by night is replayed.
  Before either of those, fewer towns run out is closer.
- When a habit is watched, the output says "The chosen match:", and the caption "A chosen match".
- A seed gives the town thirteen friendships for the whole league. Everyone has at least two, and
  the bakery and the widower are always friends. The default seed is 104.
- Rain and fog shorten the walk to supper, and slow a tortoise a little. Cold, scree, clover and
  marsh slow it more, and warmth speeds it up. A house with nobody in sight to steer by, as happens
  in fog, just marches.
- A house that can't see the neighbour or friend that it would steer by takes the next best that it
  can see. The middle of the town is that of all eight houses, seen or not.
- "Keep the slowest in sight" waits for a house that's more than 140 paces behind. Nobody sees that
  far in fog, so then nobody waits.
- Each morning a tortoise may please itself for up to five hours before the habit takes over, and
  does so in both towns alike. Under "Stay where it's nice" it doesn't even do that.
- Tortoises stay in the valley, and end each hour more than 66 paces from each other.
- The valley ends 700 paces into the pasture. A dry-stone wall, labelled "valley's end", crosses both
  sheets just beyond the nose of a tortoise that stands there. On a day when a house comes within ten
  paces of the end, its sheet shows the wall and the whole label, all that day and night.
- The naturalist falls for the town that's behind after three days, or for blue if they're level.
  That sways which true thing she notes and what she says of it, but never a score.
- A note about the walk holds hour by hour. "A good four hours in the marsh" counts only whole hours
  there, "north all morning" means further north after each of the first four, and a house "steered
  by" another only in hours when it moved.
- A house "slept in the winter pasture before the rest of the town" if it's there alone on the first
  night that any of its own town is, whichever town got there first.
- "Nobody in the town ate alone" is about one town. Once either town has run out, no note says "Into
  the lead". A house that's told to `wait for` another has waited for it, even if the other is ahead.
- From the night that a town runs out, its sheet says "out of grazing", or "short of the pasture" if
  its hay has lasted and no house is there. The words are at the foot of the sheet, or near its head
  if the houses leave no room, and never cover a house's label.
- The margin's standings show every habit, with the times that it ran out under "out". A name that's
  too wide for its place on the page is written smaller, and a pile of more than two accents on one
  letter is cut off at the edge of its line.
- The notes are all one size, which is smaller when they wouldn't otherwise fit below the standings.
- Earlier nights' trails stay on the paper, all equally faint, by day and night, even where they overlap.
- The last night lingers just as it was, with its lanterns and any rain, fog or snow.
- The picture is only for a file, and the results always go to standard output.
- The picture replaces any file of its name, except a habit's, for which a hard link counts as the
  same file. If it can't be saved, the command prints only the reason, and exits with 1. A bad option
  exits with 2.
- A name's 29 characters are Unicode code points: letters, marks, numbers, punctuation, symbols and
  the plain space. Names that differ only in case, or in how an accent was typed, are the same name.
- A rule's words are in lower case, with any spaces between them. A `#` only begins a comment at the
  start of a line. A file with a name and no rules just marches.
- A habit's file is UTF-8, and any other can't be read. Only the first fault is reported: too many
  options, then each file in turn, then each `--watch`, and then a picture that would replace a habit.
