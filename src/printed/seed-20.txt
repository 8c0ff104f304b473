Keep the slowest in sight       62  v  37   Follow last night's neighbour
Keep the slowest in sight       71  v  84   Seek whoever you miss most
Keep the slowest in sight       67  v  85   Make for the middle
Keep the slowest in sight       64  v  62   Follow the smell of bread
Keep the slowest in sight       62  v  56   March till lunch, then call
Keep the slowest in sight       97  v  17*  Stay where it's nice
Follow last night's neighbour   46  v  101  Seek whoever you miss most
Follow last night's neighbour   38  v  65   Make for the middle
Follow last night's neighbour   42  v  50   Follow the smell of bread
Follow last night's neighbour   55  v  57   March till lunch, then call
Follow last night's neighbour   56  v  12*  Stay where it's nice
Seek whoever you miss most      75  v  55   Make for the middle
Seek whoever you miss most     75*  v  61*  Follow the smell of bread
Seek whoever you miss most      91  v  60   March till lunch, then call
Seek whoever you miss most     90*  v  9*   Stay where it's nice
Make for the middle             73  v  41*  Follow the smell of bread
Make for the middle             74  v  58   March till lunch, then call
Make for the middle             72  v  16*  Stay where it's nice
Follow the smell of bread       45  v  66   March till lunch, then call
Follow the smell of bread       48  v  9*   Stay where it's nice
March till lunch, then call     65  v  21*  Stay where it's nice
* ran out of grazing, and so lost

Habit                          Won  Drew  Lost  Ran out  Suppers  Points
Make for the middle              5     0     1        0      424      10
Seek whoever you miss most       4     0     2        2      516       8
Keep the slowest in sight        4     0     2        0      423       8
March till lunch, then call      3     0     3        0      362       6
Follow the smell of bread        2     0     4        2      307       4
Follow last night's neighbour    1     0     5        0      274       2
Stay where it's nice             0     0     6        6       84       0

The closest match: “Follow last night's neighbour” (blue) v “March till lunch, then call” (red)
  blue  Day one. Post office spent a good three hours in the marsh.
  red   Day two. No company for the widower, two nights running.
  blue  Day three. Bakery and the astronomer have dined three nights running.
  blue  Day four. Library steered by the beekeeper most of the day. I merely note it.
  red   Day five. Treacle had ideas, and took the beekeeper north all morning. I draw no conclusions.
  red   Day six. Library and the twins had their first supper together. Duly recorded.
  blue  Day seven. Lighthouse and the astronomer had their first supper together. Well done, them.
  blue  Day eight. Only the rain kept the widower from the lighthouse. Poor things.
  blue  Day nine. Post office slept in the winter pasture before the rest of the town. How nice.
  red   Day ten. Nobody in the town ate alone. Luck.
  blue  Day eleven. Bakery and the astronomer have dined eleven nights running. Oh, my darlings.
  blue  Day twelve. Frost caught one house. Hay left: five bales. I love them regardless.
“March till lunch, then call” wins, by 57 suppers to 55. The method is clearly at fault.

The replay is in supper.svg.
