Keep the slowest in sight      87*  v  55   Follow last night's neighbour
Keep the slowest in sight       92  v  93   Seek whoever you miss most
Keep the slowest in sight       69  v  83   Make for the middle
Keep the slowest in sight       86  v  76   Follow the smell of bread
Keep the slowest in sight       84  v  62   March till lunch, then call
Keep the slowest in sight      60*  v  15*  Stay where it's nice
Follow last night's neighbour  68*  v  60*  Seek whoever you miss most
Follow last night's neighbour   65  v  63   Make for the middle
Follow last night's neighbour   56  v  80   Follow the smell of bread
Follow last night's neighbour   61  v  77   March till lunch, then call
Follow last night's neighbour   60  v  6*   Stay where it's nice
Seek whoever you miss most     79*  v  61   Make for the middle
Seek whoever you miss most     73*  v  59   Follow the smell of bread
Seek whoever you miss most      76  v  45   March till lunch, then call
Seek whoever you miss most     56*  v  13*  Stay where it's nice
Make for the middle             78  v  49   Follow the smell of bread
Make for the middle             68  v  50   March till lunch, then call
Make for the middle             75  v  14*  Stay where it's nice
Follow the smell of bread       74  v  64   March till lunch, then call
Follow the smell of bread       72  v  12*  Stay where it's nice
March till lunch, then call     81  v  18*  Stay where it's nice
* ran out of grazing, and so lost

Habit                          Won  Drew  Lost  Ran out  Suppers  Points
Make for the middle              5     0     1        0      428      10
Follow the smell of bread        4     0     2        0      410       8
Follow last night's neighbour    3     0     3        1      365       6
Keep the slowest in sight        2     0     4        2      478       4
Seek whoever you miss most       2     0     4        4      437       4
March till lunch, then call      2     0     4        0      379       4
Stay where it's nice             0     0     6        6       78       0

The chosen match: “Keep the slowest in sight” (blue) v “Follow last night's neighbour” (red)
  blue  Day one. Library waited for the post office.
  blue  Day two. Library waited for the astronomer again.
  red   Day three. Bakery and the widower have dined three nights running.
  red   Day four. Bakery steered by the widower most of the day. I merely note it.
  blue  Day five. Only the rain kept the library from the post office. I draw no conclusions.
  blue  Day six. Library and the post office missed supper by one pace. Instructive.
  red   Day seven. The twins spent a good four hours in the marsh. I blame the terrain.
  red   Day eight. Post office and the astronomer dined after three nights apart. One does warm to them.
  blue  Day nine. Frost caught one house. Hay left: five bales. Well, well.
  red   Day ten. No company for the widower, two nights running. Courage, my dears.
  blue  Day eleven. The grazing has run out. Serves them right.
  red   Day twelve. Frost caught one house. Hay left: three bales. I love them regardless.
“Follow last night's neighbour” wins, as the other town runs out of grazing. As any impartial observer would have hoped.

The replay is in supper.svg.
