Keep the slowest in sight       95  v  55   Follow last night's neighbour
Keep the slowest in sight       92  v  93   Seek whoever you miss most
Keep the slowest in sight       69  v  83   Make for the middle
Keep the slowest in sight       86  v  76   Follow the smell of bread
Keep the slowest in sight       84  v  62   March till lunch, then call
Keep the slowest in sight      74*  v  21*  Stay where it's nice
Follow last night's neighbour   68  v  94*  Seek whoever you miss most
Follow last night's neighbour   65  v  63   Make for the middle
Follow last night's neighbour   56  v  80   Follow the smell of bread
Follow last night's neighbour   61  v  77   March till lunch, then call
Follow last night's neighbour   60  v  10*  Stay where it's nice
Seek whoever you miss most      88  v  61   Make for the middle
Seek whoever you miss most      85  v  59   Follow the smell of bread
Seek whoever you miss most      76  v  45   March till lunch, then call
Seek whoever you miss most     79*  v  22*  Stay where it's nice
Make for the middle             78  v  49   Follow the smell of bread
Make for the middle             68  v  50   March till lunch, then call
Make for the middle             75  v  23*  Stay where it's nice
Follow the smell of bread       74  v  64   March till lunch, then call
Follow the smell of bread       72  v  21*  Stay where it's nice
March till lunch, then call     81  v  26*  Stay where it's nice
* ran out of grazing, and so lost

Habit                          Won  Drew  Lost  Ran out  Suppers  Points
Seek whoever you miss most       4     0     2        2      515       8
Make for the middle              4     0     2        0      428       8
Keep the slowest in sight        3     0     3        1      500       6
Follow the smell of bread        3     0     3        0      410       6
Follow last night's neighbour    3     0     3        0      365       6
March till lunch, then call      2     0     4        0      379       4
Stay where it's nice             0     0     6        6      123       0

The closest match: “Keep the slowest in sight” (blue) v “Seek whoever you miss most” (red)
  blue  Day one. Library waited for the lighthouse.
  red   Day two. Only the rain kept the library from the twins.
  blue  Day three. Bakery and the widower missed supper by three paces.
  blue  Day four. Post office waited for the lighthouse again. I merely note it.
  red   Day five. Bakery and the widower have dined five nights running. Adequate, I suppose.
  blue  Day six. Library spent a good three hours in the scree. Hardly their fault.
  blue  Day seven. Into the lead, 54 suppers to 53. Well done, them.
  red   Day eight. Post office and the astronomer dined after four nights apart. If one likes that sort of thing.
  blue  Day nine. Bakery waited for the widower again. How nice.
  blue  Day ten. Frost caught one house. Hay left: 19 bales. Courage, my dears.
  blue  Day eleven. Nobody in the town ate alone. Oh, my darlings.
  red   Day twelve. Into the lead, 93 suppers to 92. I record this under protest.
“Seek whoever you miss most” wins, by 93 suppers to 92. The method is clearly at fault.

The replay is in supper.svg.
