Keep the slowest in sight       95  v  57   Follow last night's neighbour
Keep the slowest in sight       57  v  79*  Seek whoever you miss most
Keep the slowest in sight       75  v  68   Make for the middle
Keep the slowest in sight       72  v  66   Follow the smell of bread
Keep the slowest in sight       78  v  60   March till lunch, then call
Keep the slowest in sight       78  v  12*  Stay where it's nice
Follow last night's neighbour   44  v  72   Seek whoever you miss most
Follow last night's neighbour   56  v  80   Make for the middle
Follow last night's neighbour  57*  v  76*  Follow the smell of bread
Follow last night's neighbour   55  v  64   March till lunch, then call
Follow last night's neighbour   64  v  3*   Stay where it's nice
Seek whoever you miss most     106  v  105  Make for the middle
Seek whoever you miss most      98  v  38   Follow the smell of bread
Seek whoever you miss most     103  v  75   March till lunch, then call
Seek whoever you miss most      90  v  11*  Stay where it's nice
Make for the middle             68  v  36*  Follow the smell of bread
Make for the middle             75  v  61   March till lunch, then call
Make for the middle             70  v  19*  Stay where it's nice
Follow the smell of bread       51  v  68   March till lunch, then call
Follow the smell of bread       36  v  13*  Stay where it's nice
March till lunch, then call     61  v  9*   Stay where it's nice
* ran out of grazing, and so lost

Habit                          Won  Drew  Lost  Ran out  Suppers  Points
Keep the slowest in sight        6     0     0        0      455      12
Seek whoever you miss most       5     0     1        1      548      10
Make for the middle              4     0     2        0      466       8
March till lunch, then call      3     0     3        0      389       6
Follow last night's neighbour    1     0     5        1      333       2
Follow the smell of bread        1     0     5        2      303       2
Stay where it's nice             0     0     6        6       67       0

The closest match: “Seek whoever you miss most” (blue) v “Make for the middle” (red)
  blue  Day one. Only the rain kept the library from the lighthouse.
  blue  Day two. Bakery steered by the widower most of the day.
  red   Day three. Bakery and the widower have dined three nights running.
  blue  Day four. Into the lead, 38 suppers to 36. I merely note it.
  blue  Day five. The twins spent a good three hours in the scree. Unlucky.
  red   Day six. Nobody in the town ate alone. Duly recorded.
  blue  Day seven. Bakery and the astronomer missed supper by three paces. I blame the terrain.
  blue  Day eight. The widower and the beekeeper dined after three nights apart. One does warm to them.
  red   Day nine. Library spent a good three hours in the scree. Well, well.
  blue  Day ten. Only the rain kept the bakery from the widower. Courage, my dears.
  blue  Day eleven. Folio had ideas, and took the library south all morning. I cannot bear it.
  red   Day twelve. Perigee had ideas, and took the astronomer south all morning. I shall try not to gloat.
“Seek whoever you miss most” wins, by 106 suppers to 105. As any impartial observer would have hoped.

The replay is in supper.svg.
