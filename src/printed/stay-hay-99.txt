Keep the slowest in sight       95  v  57   Follow last night's neighbour
Keep the slowest in sight       57  v  90   Seek whoever you miss most
Keep the slowest in sight       75  v  68   Make for the middle
Keep the slowest in sight       72  v  66   Follow the smell of bread
Keep the slowest in sight       78  v  60   March till lunch, then call
Keep the slowest in sight       78  v  45*  Stay where it's nice
Follow last night's neighbour   44  v  72   Seek whoever you miss most
Follow last night's neighbour   56  v  80   Make for the middle
Follow last night's neighbour   57  v  90   Follow the smell of bread
Follow last night's neighbour   55  v  64   March till lunch, then call
Follow last night's neighbour   64  v  27*  Stay where it's nice
Seek whoever you miss most     106  v  105  Make for the middle
Seek whoever you miss most      98  v  38   Follow the smell of bread
Seek whoever you miss most     103  v  75   March till lunch, then call
Seek whoever you miss most      90  v  47*  Stay where it's nice
Make for the middle             68  v  39   Follow the smell of bread
Make for the middle             75  v  61   March till lunch, then call
Make for the middle             70  v  78*  Stay where it's nice
Follow the smell of bread       51  v  68   March till lunch, then call
Follow the smell of bread       36  v  54*  Stay where it's nice
March till lunch, then call     61  v  60*  Stay where it's nice
* ran out of grazing, and so lost

Habit                          Won  Drew  Lost  Ran out  Suppers  Points
Seek whoever you miss most       6     0     0        0      559      12
Keep the slowest in sight        5     0     1        0      455      10
Make for the middle              4     0     2        0      466       8
March till lunch, then call      3     0     3        0      389       6
Follow the smell of bread        2     0     4        0      320       4
Follow last night's neighbour    1     0     5        0      333       2
Stay where it's nice             0     0     6        6      311       0

The chosen match: “March till lunch, then call” (blue) v “Stay where it's nice” (red)
  red   Day one. Library and the lighthouse missed supper by three paces.
  red   Day two. Frost caught three houses. Hay left: 96 bales.
  blue  Day three. Bakery spent a good six hours in the clover.
  blue  Day four. No company for the bakery, four nights running. Noted.
  red   Day five. Post office and the beekeeper have dined three nights running. Quite pleasing.
  red   Day six. Frost caught eight houses. Hay left: 66 bales. Hardly their fault.
  blue  Day seven. Perigee had ideas, and took the astronomer north all morning. I say nothing.
  blue  Day eight. Only the rain kept the bakery from the widower. Careless.
  blue  Day nine. Bakery and the widower had their first supper together. Hm.
  red   Day ten. The twins and the lighthouse missed supper by four paces. Courage, my dears.
  red   Day eleven. Post office and the beekeeper have dined three nights running. Oh, my darlings.
  red   Day twelve. No house is in the pasture, so the grazing has run out. I love them regardless.
“March till lunch, then call” wins, as the other town runs out of grazing. The method is clearly at fault.

The replay is in supper.svg.
