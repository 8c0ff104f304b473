Keep the slowest in sight       81  v  54   Follow last night's neighbour
Keep the slowest in sight       52  v  72   Seek whoever you miss most
Keep the slowest in sight      48*  v  72   Make for the middle
Keep the slowest in sight       69  v  45   Follow the smell of bread
Keep the slowest in sight       46  v  52   March till lunch, then call
Keep the slowest in sight       62  v  12*  Stay where it's nice
Follow last night's neighbour   62  v  84   Seek whoever you miss most
Follow last night's neighbour   63  v  58   Make for the middle
Follow last night's neighbour   80  v  36   Follow the smell of bread
Follow last night's neighbour   59  v  75   March till lunch, then call
Follow last night's neighbour   45  v  13*  Stay where it's nice
Seek whoever you miss most     67*  v  60   Make for the middle
Seek whoever you miss most     69*  v  78   Follow the smell of bread
Seek whoever you miss most      84  v  62   March till lunch, then call
Seek whoever you miss most     72*  v  15*  Stay where it's nice
Make for the middle             64  v  45   Follow the smell of bread
Make for the middle             85  v  86   March till lunch, then call
Make for the middle             79  v  12*  Stay where it's nice
Follow the smell of bread       45  v  65   March till lunch, then call
Follow the smell of bread       67  v  12*  Stay where it's nice
March till lunch, then call     70  v  8*   Stay where it's nice
* ran out of grazing, and so lost

Habit                          Won  Drew  Lost  Ran out  Suppers  Points
March till lunch, then call      5     0     1        0      410      10
Make for the middle              4     0     2        0      418       8
Seek whoever you miss most       3     0     3        3      448       6
Follow last night's neighbour    3     0     3        0      363       6
Keep the slowest in sight        3     0     3        1      358       6
Follow the smell of bread        2     0     4        0      316       4
Stay where it's nice             0     0     6        6       72       0

The chosen match: “Seek whoever you miss most” (blue) v “Make for the middle” (red)
  blue  Day one. Bakery and the widower missed supper by four paces.
  red   Day two. No company for the twins, two nights running.
  red   Day three. Bakery and the widower have dined three nights running.
  blue  Day four. Into the lead, 24 suppers to 23. I merely note it.
  blue  Day five. Only the rain kept the bakery from the widower. Unlucky.
  red   Day six. Library spent a good six hours in the clover. Instructive.
  blue  Day seven. Bakery and the widower dined after three nights apart. Well done, them.
  blue  Day eight. Frost caught one house. Hay left: eight bales. Poor things.
  blue  Day nine. Nobody in the town ate alone. How nice.
  blue  Day ten. Post office steered by the lighthouse most of the day. My clever ones!
  red   Day eleven. Treacle had ideas, and took the beekeeper south all morning. Serves them right.
  blue  Day twelve. The grazing has run out. I love them regardless.
“Make for the middle” wins, as the other town runs out of grazing. The method is clearly at fault.

The replay is in supper.svg.
