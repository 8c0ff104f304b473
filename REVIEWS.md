# Reviews

## 2027-01-07, of 971232c
No bug found, beyond the known gaps below.

### For the owner to decide
1. **With plenty of hay, a town that all but stands still can win.** SPEC.md says "Towns that dawdle
   run out of grazing". Save this as barely.txt:

       Barely
       if twins and morning and not frost within 100: march
       rest

   `--seed 0 --hay 99 --habit barely.txt --watch Barely --watch bread` says "“Barely” wins, by 83
   suppers to 55". Seven of its houses moved only on whims, and its foremost ends 544 paces short of
   the pasture. The loser has seven houses in it. Over seeds 0 to 59, this file wins 26 of its 360
   matches against the six walking habits. A built-in habit can win short of the pasture too, as in
   `--seed 192 --hay 20 --watch miss`. This is the second open question in NOTES.md.
2. **A town can be "out of grazing" with hay on show.** With `--hay 99 --watch nice --watch bread`,
   the last note is "The grazing has run out", and that town's sheet shows 18 bales. Neither the page
   nor the print says that it lost for standing still, so it reads like a mistake (rule 4). This
   follows from the first open question in NOTES.md.
3. **Without the page's fonts, text overlaps and is cut off.** The page asks for Georgia, Liberation
   Serif or Times New Roman. In Chromium with only the DejaVu fonts, the picture from `--hay 20` has
   "Follow last night's neighbour" running into its number of wins, against rule 11, and the notes
   for days three and seven running off the page. README.md says that widths go by Liberation Serif.
4. **`--out` can replace a habit's file.** `--habit mine.txt --out mine.txt` exits with 0, and the
   rules are lost. NOTES.md does say that the picture replaces any file of its name.

### What was tried
- All 23 cases in examples.jsonl and ticket.jsonl match.
- The referee in test/replay.py passed 4,280 more seasons, with 0 to 99 bales and habits watched at
  random. Two thirds of them had three entrants with random rules.
- Options: the edges of `--hay` and `--seed`, odd ways to write a number, repeats, and `--watch` texts
  that are empty, name one habit twice or aren't UTF-8.
- Habit files: a byte order mark, CR LF, odd spaces, half-written rules, numbers out of range, the
  same file twice, and names that look like rules or markup. A file of 100,000 rules, each with four
  conditions, took 26 s.
- Paths: links, pipes, folders, a saved picture given as a habit, and six runs saving to one file at
  once, which left one whole picture.
- The last night in Chromium: ten habits, a town spread over most of the valley, the wall, both towns
  run out, right-to-left names, piles of accents, and the picture with no animation. No other browser
  was tried, nor the Georgia font, and the animation wasn't watched as it played.

## 2027-01-07, of 1a845d9
No bug found. The code is as it was at the review above, whose four gaps still stand.

### For the owner to decide
1. **The order of the `--habit` options can change the champion.** Save these as a.txt and b.txt:

       Sociable                        Huddle
       if frost within 100: march      if frost within 100: march
       follow missed                   gather

   With `--seed 3 --habit a.txt --habit b.txt`, "Sociable" is second, and "Huddle" has 12 points. With
   the two swapped, "Sociable" is first, and "Huddle" has 6. Swapping them changes the champion in 90 of
   seeds 0 to 199. Each match is fair, and NOTES.md says that each pairing has its own ground and
   weather. But nothing warns someone who is comparing habits that one table owes so much to luck.
2. **A name that begins with `#` costs a habit its first rule, without warning.** A file of the two
   lines `#1 herder` and `follow missed` exits with 0. It enters a habit called "follow missed", which
   only marches, and gets 4 points. With the name `No. 1 herder`, it gets 9. This is as README.md
   says, and the odd name in the results is the only sign.
3. **A house that's told to march can be stuck for days behind houses that rest.** Enter "Scout", with
   the rules `if twins: march` and `rest`, and give `--seed 13 --hay 99 --watch Scout --watch bread`.
   The twins end the twelfth day 169 paces east of where they ended the first, and end days six and ten
   just where they began them. README.md says that it's only tested that a tortoise goes at all. In 150
   seasons where every house marched, none lost a day like this on its way to the pasture.
4. **Some ordinary names are refused, for a reason that seems untrue.** `Allez !` with a no-break space,
   or a Persian word with a zero-width non-joiner, gets "a name has at most 29 characters, all of them
   printable". NOTES.md does rule those characters out, but they can't be seen, and aren't named.

### What was tried
- The animation in Chromium, played in real time into its second loop, with frames looked at along the
  way. In 300 more pages, with ten habits and awkward names, the layout was measured at 25 moments each.
  No text outside the sheets overlapped or left the page, no house left its sheet, and "out of grazing"
  covered no house's label. No other browser was tried, nor the Georgia font.
- The ticket's "as before": 2,000 runs, half with an entrant, print and draw the same bytes as the
  program did before `--hay` (68552b2), both without that option and with `--hay 6`.
- What each word in a rule means, which is only tested. A separate reading of README.md's tables agreed
  with the picture about when each house waited or rested, for 1,000 random habits. It also agreed about
  whom a note says that a house waited for or steered by (1,525 notes), which the referee can't see.
- Rule 13 through the built program: those habits took the same steps with 0, some and 99 bales.
- 20,000 seeds from the whole range, with various amounts of hay, all exited with 0.
- A save that fails partway leaves the old picture. Also tried: joined and repeated options, file names
  that are very long, aren't UTF-8 or look like options, a habit from a pipe, and more malformed rules.
