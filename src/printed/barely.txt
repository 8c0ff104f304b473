Keep the slowest in sight       76  v  58   Follow last night's neighbour
Keep the slowest in sight       91  v  97   Seek whoever you miss most
Keep the slowest in sight       85  v  86   Make for the middle
Keep the slowest in sight       73  v  76   Follow the smell of bread
Keep the slowest in sight       88  v  54   March till lunch, then call
Keep the slowest in sight       80  v  66*  Stay where it's nice
Follow last night's neighbour   66  v  81   Seek whoever you miss most
Follow last night's neighbour   43  v  52   Make for the middle
Follow last night's neighbour   59  v  74   Follow the smell of bread
Follow last night's neighbour   55  v  61   March till lunch, then call
Follow last night's neighbour   40  v  41*  Stay where it's nice
Seek whoever you miss most      71  v  65   Make for the middle
Seek whoever you miss most      84  v  47   Follow the smell of bread
Seek whoever you miss most      78  v  56   March till lunch, then call
Seek whoever you miss most      88  v  63*  Stay where it's nice
Make for the middle             83  v  59   Follow the smell of bread
Make for the middle             79  v  69   March till lunch, then call
Make for the middle             92  v  46*  Stay where it's nice
Follow the smell of bread       61  v  54   March till lunch, then call
Follow the smell of bread       83  v  80*  Stay where it's nice
March till lunch, then call     74  v  96*  Stay where it's nice
Keep the slowest in sight       86  v  46*  Barely
Follow last night's neighbour   63  v  23*  Barely
Seek whoever you miss most      94  v  44*  Barely
Make for the middle             77  v  47*  Barely
Follow the smell of bread       55  v  83*  Barely
March till lunch, then call     74  v  37*  Barely
Stay where it's nice           47*  v  60*  Barely
* ran out of grazing, and so lost

Habit                          Won  Drew  Lost  Ran out  Suppers  Points
Seek whoever you miss most       7     0     0        0      593      14
Make for the middle              6     0     1        0      534      12
Follow the smell of bread        5     0     2        0      455      10
Keep the slowest in sight        4     0     3        0      579       8
March till lunch, then call      3     0     4        0      442       6
Follow last night's neighbour    2     0     5        0      384       4
Stay where it's nice             0     0     7        7      439       0
Barely                           0     0     7        7      340       0

The chosen match: “Follow the smell of bread” (blue) v “Barely” (red)
  blue  Day one. The twins and the beekeeper missed supper by one pace.
  red   Day two. Frost caught two houses. Hay left: 97 bales.
  blue  Day three. Only the rain kept the bakery from the lighthouse.
  blue  Day four. Bakery and the widower have dined three nights running. I merely note it.
  red   Day five. The astronomer spent a good seven hours in the marsh. I draw no conclusions.
  blue  Day six. Express had ideas, and took the post office north all morning. Hardly their fault.
  blue  Day seven. No company for the beekeeper, two nights running. I blame the terrain.
  red   Day eight. Frost caught eight houses. Hay left: 56 bales. Careless.
  red   Day nine. Bakery and the widower had their first supper together. Hm.
  blue  Day ten. Library and the post office dined after four nights apart. My clever ones!
  blue  Day eleven. The astronomer steered by the bakery most of the day. Oh, my darlings.
  red   Day twelve. No house is in the pasture, so the grazing has run out. I shall try not to gloat.
“Follow the smell of bread” wins, as the other town runs out of grazing. As any impartial observer would have hoped.

The replay is in supper.svg.
