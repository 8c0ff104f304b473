# Reviews

## 2027-01-07, of 971232c
No bug found, beyond the known gaps below.

### For the owner to decide
1. **With plenty of hay, a town that all but stands still can win.** SPEC.md says "Towns that dawdle
   run out of grazing". Save this as barely.txt:

       Barely
       if twins and morning and not frost within 100: march
       rest

   `--seed 0 --hay 99 --habit barely.txt --watch Barely --watch bread` says "“Barely” wins, by 83
   suppers to 55". Seven of its houses moved only on whims, and its foremost ends 544 paces short of
   the pasture. The loser has seven houses in it. Over seeds 0 to 59, this file wins 26 of its 360
   matches against the six walking habits. A built-in habit can win short of the pasture too, as in
   `--seed 192 --hay 20 --watch miss`. This is the second open question in NOTES.md.
2. **A town can be "out of grazing" with hay on show.** With `--hay 99 --watch nice --watch bread`,
   the last note is "The grazing has run out", and that town's sheet shows 18 bales. Neither the page
   nor the print says that it lost for standing still, so it reads like a mistake (rule 4). This
   follows from the first open question in NOTES.md.
3. **Without the page's fonts, text overlaps and is cut off.** The page asks for Georgia, Liberation
   Serif or Times New Roman. In Chromium with only the DejaVu fonts, the picture from `--hay 20` has
   "Follow last night's neighbour" running into its number of wins, against rule 11, and the notes
   for days three and seven running off the page. README.md says that widths go by Liberation Serif.
4. **`--out` can replace a habit's file.** `--habit mine.txt --out mine.txt` exits with 0, and the
   rules are lost. NOTES.md does say that the picture replaces any file of its name.

### What was tried
- All 23 cases in examples.jsonl and ticket.jsonl match.
- The referee in test/replay.py passed 4,280 more seasons, with 0 to 99 bales and habits watched at
  random. Two thirds of them had three entrants with random rules.
- Options: the edges of `--hay` and `--seed`, odd ways to write a number, repeats, and `--watch` texts
  that are empty, name one habit twice or aren't UTF-8.
- Habit files: a byte order mark, CR LF, odd spaces, half-written rules, numbers out of range, the
  same file twice, and names that look like rules or markup. A file of 100,000 rules, each with four
  conditions, took 26 s.
- Paths: links, pipes, folders, a saved picture given as a habit, and six runs saving to one file at
  once, which left one whole picture.
- The last night in Chromium: ten habits, a town spread over most of the valley, the wall, both towns
  run out, right-to-left names, piles of accents, and the picture with no animation. No other browser
  was tried, nor the Georgia font, and the animation wasn't watched as it played.
