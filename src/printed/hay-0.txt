Keep the slowest in sight      73*  v  47*  Follow last night's neighbour
Keep the slowest in sight      78*  v  93   Seek whoever you miss most
Keep the slowest in sight      55*  v  83   Make for the middle
Keep the slowest in sight       86  v  76   Follow the smell of bread
Keep the slowest in sight       84  v  62   March till lunch, then call
Keep the slowest in sight      46*  v  10*  Stay where it's nice
Follow last night's neighbour  36*  v  48*  Seek whoever you miss most
Follow last night's neighbour   65  v  63   Make for the middle
Follow last night's neighbour   56  v  80   Follow the smell of bread
Follow last night's neighbour  57*  v  77   March till lunch, then call
Follow last night's neighbour   60  v  4*   Stay where it's nice
Seek whoever you miss most     67*  v  61   Make for the middle
Seek whoever you miss most     60*  v  59   Follow the smell of bread
Seek whoever you miss most     70*  v  45   March till lunch, then call
Seek whoever you miss most     34*  v  8*   Stay where it's nice
Make for the middle            78*  v  49   Follow the smell of bread
Make for the middle             68  v  50   March till lunch, then call
Make for the middle             75  v  10*  Stay where it's nice
Follow the smell of bread       74  v  64   March till lunch, then call
Follow the smell of bread      26*  v  7*   Stay where it's nice
March till lunch, then call     81  v  12*  Stay where it's nice
* ran out of grazing, and so lost

Habit                          Won  Drew  Lost  Ran out  Suppers  Points
Make for the middle              4     0     2        1      428       8
Follow the smell of bread        4     0     2        1      364       8
March till lunch, then call      3     0     3        0      379       6
Keep the slowest in sight        2     0     4        4      422       4
Follow last night's neighbour    2     0     4        3      321       4
Seek whoever you miss most       1     0     5        5      372       2
Stay where it's nice             0     0     6        6       51       0

The closest match: “Follow last night's neighbour” (blue) v “Make for the middle” (red)
  blue  Day one. The beekeeper spent a good three hours in the scree.
  red   Day two. No company for the beekeeper, two nights running.
  blue  Day three. Library and the twins missed supper by three paces.
  red   Day four. Lighthouse and the astronomer have dined four nights running. I merely note it.
  blue  Day five. Bakery steered by the post office most of the day. Adequate, I suppose.
  blue  Day six. Library and the twins dined after three nights apart. Duly recorded.
  red   Day seven. The widower and the beekeeper had their first supper together. Well done, them.
  blue  Day eight. Admiral had ideas, and took the lighthouse north all morning. Careless.
  red   Day nine. Bakery and the widower had their first supper together. How nice.
  red   Day ten. Nobody in the town ate alone. My clever ones!
  blue  Day eleven. No company for the beekeeper, eight nights running. Serves them right.
  red   Day twelve. Lighthouse and the astronomer have dined twelve nights running. Science be hanged: hurrah.
“Follow last night's neighbour” wins, by 65 suppers to 63. The method is clearly at fault.

The replay is in supper.svg.
