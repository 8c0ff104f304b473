Keep the slowest in sight       72  v  62   Follow last night's neighbour
Keep the slowest in sight       71  v  87   Seek whoever you miss most
Keep the slowest in sight       70  v  68   Make for the middle
Keep the slowest in sight       68  v  63   Follow the smell of bread
Keep the slowest in sight       64  v  85   March till lunch, then call
Keep the slowest in sight       67  v  18*  Stay where it's nice
Follow last night's neighbour   94  v  93   Seek whoever you miss most
Follow last night's neighbour   63  v  81   Make for the middle
Follow last night's neighbour   41  v  57   Follow the smell of bread
Follow last night's neighbour   60  v  66   March till lunch, then call
Follow last night's neighbour   37  v  14*  Stay where it's nice
Seek whoever you miss most      69  v  68   Make for the middle
Seek whoever you miss most     94*  v  48   Follow the smell of bread
Seek whoever you miss most      97  v  68   March till lunch, then call
Seek whoever you miss most      84  v  19*  Stay where it's nice
Make for the middle             81  v  78   Follow the smell of bread
Make for the middle             96  v  66   March till lunch, then call
Make for the middle             58  v  23*  Stay where it's nice
Follow the smell of bread       46  v  63   March till lunch, then call
Follow the smell of bread       46  v  16*  Stay where it's nice
March till lunch, then call     65  v  20*  Stay where it's nice
* ran out of grazing, and so lost

Habit                          Won  Drew  Lost  Ran out  Suppers  Points
Seek whoever you miss most       4     0     2        1      524       8
Make for the middle              4     0     2        0      452       8
March till lunch, then call      4     0     2        0      413       8
Keep the slowest in sight        4     0     2        0      412       8
Follow the smell of bread        3     0     3        0      338       6
Follow last night's neighbour    2     0     4        0      357       4
Stay where it's nice             0     0     6        6      110       0

The chosen match: “Keep the slowest in sight” (blue) v “Make for the middle” (red)
  blue  Day one. The twins waited for the widower.
  blue  Day two. The twins waited for the widower again.
  red   Day three. Bakery spent a good five hours in the clover.
  blue  Day four. Post office and the lighthouse missed supper by two paces. Noted.
  red   Day five. Library and the astronomer had their first supper together. Quite pleasing.
  red   Day six. Bakery and the widower have dined five nights running. I have no favourites.
  blue  Day seven. No company for the lighthouse, five nights running. I say nothing.
  red   Day eight. The twins and the beekeeper dined after five nights apart. One does warm to them.
  blue  Day nine. Frost caught one house. Hay left: 14 bales. Well, well.
  red   Day ten. Only the rain kept the bakery from the widower. Courage, my dears.
  red   Day eleven. Nobody in the town ate alone. Oh, my darlings.
  blue  Day twelve. Lighthouse slept in the winter pasture before the rest of the town. I record this under protest.
“Keep the slowest in sight” wins, by 70 suppers to 68. The method is clearly at fault.

The replay is in supper.svg.
