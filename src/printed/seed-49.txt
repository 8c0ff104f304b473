Keep the slowest in sight       63  v  69   Follow last night's neighbour
Keep the slowest in sight       55  v  88   Seek whoever you miss most
Keep the slowest in sight       79  v  70   Make for the middle
Keep the slowest in sight       98  v  84   Follow the smell of bread
Keep the slowest in sight       61  v  56   March till lunch, then call
Keep the slowest in sight       65  v  6*   Stay where it's nice
Follow last night's neighbour   51  v  75   Seek whoever you miss most
Follow last night's neighbour   64  v  92   Make for the middle
Follow last night's neighbour   37  v  35   Follow the smell of bread
Follow last night's neighbour   38  v  64   March till lunch, then call
Follow last night's neighbour   48  v  13*  Stay where it's nice
Seek whoever you miss most     118  v  87   Make for the middle
Seek whoever you miss most     102  v  66   Follow the smell of bread
Seek whoever you miss most     113  v  77   March till lunch, then call
Seek whoever you miss most     102  v  9*   Stay where it's nice
Make for the middle             85  v  67   Follow the smell of bread
Make for the middle             83  v  91   March till lunch, then call
Make for the middle             69  v  16*  Stay where it's nice
Follow the smell of bread       48  v  70   March till lunch, then call
Follow the smell of bread       55  v  13*  Stay where it's nice
March till lunch, then call     62  v  21*  Stay where it's nice
* ran out of grazing, and so lost

Habit                          Won  Drew  Lost  Ran out  Suppers  Points
Seek whoever you miss most       6     0     0        0      598      12
Keep the slowest in sight        4     0     2        0      421       8
March till lunch, then call      4     0     2        0      420       8
Make for the middle              3     0     3        0      486       6
Follow last night's neighbour    3     0     3        0      307       6
Follow the smell of bread        1     0     5        0      355       2
Stay where it's nice             0     0     6        6       78       0

The closest match: “Follow last night's neighbour” (blue) v “Follow the smell of bread” (red)
  red   Day one. Post office spent a good four hours in the clover.
  blue  Day two. No company for the bakery, two nights running.
  red   Day three. The widower and the library missed supper by two paces.
  red   Day four. The twins and the astronomer had their first supper together. I merely note it.
  blue  Day five. The twins and the beekeeper have dined five nights running. Adequate, I suppose.
  red   Day six. Lighthouse steered by the bakery most of the day. I have no favourites.
  red   Day seven. Rocket had ideas, and took the twins south all morning. I blame the terrain.
  blue  Day eight. Post office slept in the winter pasture before the rest of the town. If one likes that sort of thing.
  blue  Day nine. Frost caught one house. Hay left: five bales. Well, well.
  red   Day ten. Frost caught one house. Hay left: four bales. Courage, my dears.
  red   Day eleven. Library and the lighthouse have dined four nights running. Oh, my darlings.
  blue  Day twelve. No company for the bakery, twelve nights running. I shall try not to gloat.
“Follow last night's neighbour” wins, by 37 suppers to 35. The method is clearly at fault.

The replay is in level.svg.
