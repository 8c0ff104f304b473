Keep the slowest in sight       92  v  74   Follow last night's neighbour
Keep the slowest in sight       83  v  80   Seek whoever you miss most
Keep the slowest in sight      105  v  76   Make for the middle
Keep the slowest in sight       60  v  49   Follow the smell of bread
Keep the slowest in sight       72  v  54   March till lunch, then call
Keep the slowest in sight       73  v  54*  Stay where it's nice
Follow last night's neighbour   60  v  105  Seek whoever you miss most
Follow last night's neighbour   58  v  73   Make for the middle
Follow last night's neighbour   52  v  51   Follow the smell of bread
Follow last night's neighbour   45  v  62   March till lunch, then call
Follow last night's neighbour   41  v  40*  Stay where it's nice
Seek whoever you miss most      84  v  73   Make for the middle
Seek whoever you miss most      86  v  67   Follow the smell of bread
Seek whoever you miss most      88  v  52   March till lunch, then call
Seek whoever you miss most      78  v  22*  Stay where it's nice
Make for the middle             77  v  67   Follow the smell of bread
Make for the middle             72  v  65   March till lunch, then call
Make for the middle             60  v  48*  Stay where it's nice
Follow the smell of bread      72*  v  72   March till lunch, then call
Follow the smell of bread       48  v  66*  Stay where it's nice
March till lunch, then call     65  v  43*  Stay where it's nice
Keep the slowest in sight       63  v  42*  Sit tight
Follow last night's neighbour   62  v  47*  Sit tight
Seek whoever you miss most     115  v  66*  Sit tight
Make for the middle             77  v  28*  Sit tight
Follow the smell of bread       67  v  52*  Sit tight
March till lunch, then call     61  v  31*  Sit tight
Stay where it's nice           54*  v  43*  Sit tight
* ran out of grazing, and so lost

Habit                          Won  Drew  Lost  Ran out  Suppers  Points
Keep the slowest in sight        7     0     0        0      548      14
Seek whoever you miss most       6     0     1        0      636      12
Make for the middle              5     0     2        0      508      10
March till lunch, then call      4     0     3        0      431       8
Follow last night's neighbour    3     0     4        0      392       6
Follow the smell of bread        2     0     5        1      421       4
Stay where it's nice             0     0     7        7      327       0
Sit tight                        0     0     7        7      309       0

The chosen match: “Stay where it's nice” (blue) v “Sit tight” (red)
  red   Day one. Bakery spent a good five hours in the marsh.
  blue  Day two. Frost caught two houses. Hay left: 97 bales.
  blue  Day three. The widower and the astronomer had their first supper together.
  red   Day four. No company for the lighthouse, four nights running. It could happen to anyone.
  red   Day five. Library and the post office have dined three nights running. Quite pleasing.
  blue  Day six. Frost caught eight houses. Hay left: 68 bales. Instructive.
  red   Day seven. Bakery spent a good eight hours in the marsh. I blame the terrain.
  red   Day eight. Admiral had ideas, and took the lighthouse north all morning. Poor things.
  blue  Day nine. Frost caught eight houses. Hay left: 44 bales. Well, well.
  red   Day ten. The twins and the beekeeper have dined three nights running. My clever ones!
  red   Day eleven. Post office and the beekeeper dined after six nights apart. Oh, my darlings.
  blue  Day twelve. No house is in the pasture, so the grazing has run out. I shall try not to gloat.
Both towns run out of grazing, and nobody wins. I think I shall take up ferns.

The replay is in supper.svg.
