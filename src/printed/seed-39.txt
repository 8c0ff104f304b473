Keep the slowest in sight       90  v  75   Follow last night's neighbour
Keep the slowest in sight       79  v  82*  Seek whoever you miss most
Keep the slowest in sight       75  v  75   Make for the middle
Keep the slowest in sight       92  v  61   Follow the smell of bread
Keep the slowest in sight       72  v  66   March till lunch, then call
Keep the slowest in sight       65  v  12*  Stay where it's nice
Follow last night's neighbour   42  v  96   Seek whoever you miss most
Follow last night's neighbour   52  v  91   Make for the middle
Follow last night's neighbour   65  v  62   Follow the smell of bread
Follow last night's neighbour   73  v  70   March till lunch, then call
Follow last night's neighbour   57  v  14*  Stay where it's nice
Seek whoever you miss most     113  v  84   Make for the middle
Seek whoever you miss most      67  v  67   Follow the smell of bread
Seek whoever you miss most      87  v  56   March till lunch, then call
Seek whoever you miss most     75*  v  11*  Stay where it's nice
Make for the middle             80  v  51   Follow the smell of bread
Make for the middle             70  v  68   March till lunch, then call
Make for the middle             67  v  16*  Stay where it's nice
Follow the smell of bread       65  v  71   March till lunch, then call
Follow the smell of bread       62  v  17*  Stay where it's nice
March till lunch, then call     68  v  16*  Stay where it's nice
* ran out of grazing, and so lost

Habit                          Won  Drew  Lost  Ran out  Suppers  Points
Keep the slowest in sight        5     1     0        0      473      11
Make for the middle              4     1     1        0      467       9
Seek whoever you miss most       3     1     2        2      520       7
Follow last night's neighbour    3     0     3        0      364       6
March till lunch, then call      2     0     4        0      399       4
Follow the smell of bread        1     1     4        0      368       3
Stay where it's nice             0     0     6        6       86       0

The closest match: “Seek whoever you miss most” (blue) v “Follow the smell of bread” (red)
  blue  Day one. Library spent a good five hours in the scree.
  red   Day two. Only the rain kept the post office from the twins.
  red   Day three. Bakery and the widower have dined three nights running.
  blue  Day four. No company for the astronomer, four nights running. It could happen to anyone.
  blue  Day five. Library and the twins dined after three nights apart. Quite pleasing.
  red   Day six. Post office and the twins missed supper by one pace. Instructive.
  red   Day seven. Bakery and the widower missed supper by one pace. I say nothing.
  blue  Day eight. Bakery steered by the beekeeper most of the day. One does warm to them.
  blue  Day nine. Lighthouse spent a good five hours in the scree. They do try.
  red   Day ten. Post office and the lighthouse had their first supper together. Luck.
  blue  Day eleven. Perigee had ideas, and took the astronomer north all morning. I cannot bear it.
  blue  Day twelve. Only the rain kept the bakery from the widower. I love them regardless.
A dead heat, at 67 suppers each. Morally, a win for the blue.

The replay is in supper.svg.
