Keep the slowest in sight       88  v  63   Follow last night's neighbour
Keep the slowest in sight      71*  v  87*  Seek whoever you miss most
Keep the slowest in sight      65*  v  77   Make for the middle
Keep the slowest in sight       64  v  44   Follow the smell of bread
Keep the slowest in sight       74  v  65   March till lunch, then call
Keep the slowest in sight       68  v  10*  Stay where it's nice
Follow last night's neighbour   37  v  62   Seek whoever you miss most
Follow last night's neighbour   64  v  82   Make for the middle
Follow last night's neighbour   50  v  83   Follow the smell of bread
Follow last night's neighbour   56  v  65   March till lunch, then call
Follow last night's neighbour   47  v  16*  Stay where it's nice
Seek whoever you miss most      78  v  93   Make for the middle
Seek whoever you miss most      87  v  30   Follow the smell of bread
Seek whoever you miss most      91  v  71   March till lunch, then call
Seek whoever you miss most      98  v  32*  Stay where it's nice
Make for the middle             87  v  45   Follow the smell of bread
Make for the middle            101  v  74   March till lunch, then call
Make for the middle             77  v  18*  Stay where it's nice
Follow the smell of bread       30  v  49   March till lunch, then call
Follow the smell of bread       38  v  18*  Stay where it's nice
March till lunch, then call     69  v  22*  Stay where it's nice
* ran out of grazing, and so lost

Habit                          Won  Drew  Lost  Ran out  Suppers  Points
Make for the middle              6     0     0        0      517      12
Seek whoever you miss most       4     0     2        1      503       8
Keep the slowest in sight        4     0     2        2      430       8
March till lunch, then call      3     0     3        0      393       6
Follow the smell of bread        2     0     4        0      270       4
Follow last night's neighbour    1     0     5        0      317       2
Stay where it's nice             0     0     6        6      116       0

The chosen match: “Keep the slowest in sight” (blue) v “Seek whoever you miss most” (red)
  blue  Day one. Post office waited for the bakery.
  blue  Day two. Post office waited for the bakery again.
  red   Day three. The twins spent a good five hours in the clover.
  red   Day four. Into the lead, 25 suppers to 24. I merely note it.
  blue  Day five. Lighthouse and the beekeeper had their first supper together. Adequate, I suppose.
  blue  Day six. The widower and the post office missed supper by one pace. Instructive.
  red   Day seven. Frost caught one house. Hay left: 13 bales. I blame the terrain.
  red   Day eight. Library and the astronomer have dined eight nights running. One does warm to them.
  blue  Day nine. Bakery waited for the widower again. Hm.
  red   Day ten. Nobody in the town ate alone. My clever ones!
  red   Day eleven. Post office steered by the twins most of the day. Oh, my darlings.
  blue  Day twelve. The grazing has run out. I shall try not to gloat.
Both towns run out of grazing, and nobody wins. I think I shall take up ferns.

The replay is in supper.svg.
