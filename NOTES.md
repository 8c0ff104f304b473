# Notes

## Rules that must always hold
These hold for every habit, whatever its file says, and for every amount of hay.
1. Both sides of a match get the same ground, weather and friendships.
2. A supper counts when two friends end the day within walking distance, and only then.
3. A town that runs out of grazing never wins, and a town that stands still always runs out. A town
   that wins has a house in the pasture on the twelfth night.
4. Every margin note describes something that happened, in that town, on that day, and nothing on
   the page contradicts it.
5. Every pair of habits plays once, and the match that's replayed is the closest of those in which
   every watched habit played.
6. The picture shows the match that was played. Houses stop where they stopped, the trails that stand
   out on a sheet are that night's suppers, one for each, and the hay that a sheet shows, or a note
   gives, is what that town has left that night, even if it has run out of grazing.
7. When a house has reached the valley's end, the picture shows what stopped it.
8. A habit's name appears exactly as it was written. In the fonts that README.md names, nothing
   written outside the sheets, names included, touches other writing or leaves the page.
9. Entering one more habit never changes an earlier match, and watching changes none.
10. Each of the six walking habits can be written as a file, which then leads a town exactly as the
    original does.
11. More hay never makes a town run out sooner, and changes no step or supper of the days that it
    would have walked with less.
12. No run changes a habit's file that it was given.

## Other rules

### The league
- A seed gives the town thirteen friendships for the whole league. Everyone has at least two, and
  the bakery and the widower are always friends.
- A resident may share several suppers in a night. The sturdier of two friends' slippers set their
  walking distance.
- A win is worth two points and a draw one. If both towns run out of grazing, both lose.
- A town's suppers count in the standings even if it runs out, up to and including that night's.
- Habits that are level on points and suppers are ranked with the seven first, in their own order,
  and then the entrants in theirs.

### The walk
- Rain and fog shorten the walk to supper, and slow a tortoise a little. Cold, scree, clover and
  marsh slow it more, and warmth speeds it up.
- A tortoise's whim lasts up to five hours, and is the same in both towns. Under "Stay where it's
  nice" it has none.
- A house that can't see the neighbour or friend that it would steer by takes the next best that it
  can see. With nobody in sight to steer by, it just marches. The middle of the town is that of all
  eight houses, seen or not.
- Nobody sees 140 paces in fog, so then nobody waits under "Keep the slowest in sight".
- Tortoises stay in the valley, which ends 700 paces into the pasture.

### The naturalist's notes
- Her fondness for one town sways which true thing she notes and what she says of it, but never a score.
- A note about the walk holds hour by hour. "A good four hours in the marsh" counts only whole hours
  there, "north all morning" means further north after each of the first four, and a house "steered
  by" another only in hours when it moved.
- A house that's told to `wait for` another has waited for it, even if the other is ahead.
- A house "slept in the winter pasture before the rest of the town" if it's there alone on the first
  night that any of its own town is, whichever town got there first.
- A note gives the hay left in words up to twelve, and then in figures.

### The page
- When a habit is watched, the output says "The chosen match:", and the caption "A chosen match".
- The number beside a sheet's single bale changes as the lamps are lit, and stops at 0. That bale
  never fades.
- The words on the sheet of a town that has run out appear that night, and stay. They're at the foot
  of the sheet, or near its head if the houses leave no room, and never cover a house's label.
- The wall, labelled "valley's end", crosses both sheets just beyond the nose of a tortoise that
  stands there. On a day when a house comes within ten paces of the end, its sheet shows the wall and
  the whole label, all that day and night.
- Earlier nights' trails stay on the paper, all equally faint, by day and night, even where they overlap.
- The last night lingers just as it was, with its lanterns and any rain, fog or snow.
- The margin's standings show every habit, with the times that it ran out under "out".
- A name that's too wide for its place is written smaller, and a pile of more than two accents on one
  letter is cut off at the edge of its line.
- The notes are all one size, which is smaller when they wouldn't otherwise fit below the standings.

### Files and mistakes
- The default seed is 104.
- The picture replaces any file of its name that isn't a habit's. If it can't be saved, the command
  prints only the reason, and exits with 1. A bad option exits with 2.
- A name's 29 characters are Unicode code points: letters, marks, numbers, punctuation, symbols and
  the plain space. Names that differ only in how an accent was typed are the same name.
- A rule's words are in lower case, with any spaces between them. A `#` only begins a comment at the
  start of a line.
- A habit's file is UTF-8, and any other can't be read.
- Only the first fault is reported: too many options, then each file in turn, then each `--watch`,
  and then a picture that would replace a habit.
