Keep the slowest in sight      87*  v  55   Follow last night's neighbour
Keep the slowest in sight       92  v  93   Seek whoever you miss most
Keep the slowest in sight       69  v  83   Make for the middle
Keep the slowest in sight       86  v  76   Follow the smell of bread
Keep the slowest in sight       84  v  62   March till lunch, then call
Keep the slowest in sight      60*  v  15*  Stay where it's nice
Follow last night's neighbour  68*  v  60*  Seek whoever you miss most
Follow last night's neighbour   65  v  63   Make for the middle
Follow last night's neighbour   56  v  80   Follow the smell of bread
Follow last night's neighbour   61  v  77   March till lunch, then call
Follow last night's neighbour   60  v  6*   Stay where it's nice
Seek whoever you miss most     79*  v  61   Make for the middle
Seek whoever you miss most     73*  v  59   Follow the smell of bread
Seek whoever you miss most      76  v  45   March till lunch, then call
Seek whoever you miss most     56*  v  13*  Stay where it's nice
Make for the middle             78  v  49   Follow the smell of bread
Make for the middle             68  v  50   March till lunch, then call
Make for the middle             75  v  14*  Stay where it's nice
Follow the smell of bread       74  v  64   March till lunch, then call
Follow the smell of bread       72  v  12*  Stay where it's nice
March till lunch, then call     81  v  18*  Stay where it's nice
Keep the slowest in sight       96  v  93   Follow missed
Follow last night's neighbour   36  v  101  Follow missed
Seek whoever you miss most     102  v  108  Follow missed
Make for the middle             85  v  99   Follow missed
Follow the smell of bread       85  v  98*  Follow missed
March till lunch, then call     62  v  84   Follow missed
Stay where it's nice           15*  v  83   Follow missed
* ran out of grazing, and so lost

Habit                          Won  Drew  Lost  Ran out  Suppers  Points
Follow missed                    5     0     2        1      666      10
Make for the middle              5     0     2        0      513      10
Follow the smell of bread        5     0     2        0      495      10
Keep the slowest in sight        3     0     4        2      574       6
Follow last night's neighbour    3     0     4        1      401       6
Seek whoever you miss most       2     0     5        4      539       4
March till lunch, then call      2     0     5        0      441       4
Stay where it's nice             0     0     7        7       93       0

The chosen match: “Keep the slowest in sight” (blue) v “Follow missed” (red)
  blue  Day one. Bakery waited for the widower.
  red   Day two. Bakery steered by the widower most of the day.
  red   Day three. Into the lead, 26 suppers to 25.
  blue  Day four. Bakery waited for the widower again. I merely note it.
  blue  Day five. Bakery waited for the widower again. Quite pleasing.
  red   Day six. Bakery and the widower missed supper by one pace. Instructive.
  blue  Day seven. Library and the twins have dined six nights running. Well done, them.
  blue  Day eight. Lighthouse and the astronomer dined after five nights apart. One does warm to them.
  red   Day nine. Only the rain kept the post office from the beekeeper. Well, well.
  red   Day ten. Frost caught one house. Hay left: five bales. What a pity.
  blue  Day eleven. Bakery waited for the widower. Oh, my darlings.
  blue  Day twelve. Into the lead, 96 suppers to 93. Science be hanged: hurrah.
“Keep the slowest in sight” wins, by 96 suppers to 93. As any impartial observer would have hoped.

The replay is in keep.svg.
