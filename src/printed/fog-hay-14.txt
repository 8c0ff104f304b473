Keep the slowest in sight       42  v  39    Follow last night's neighbour
Keep the slowest in sight      70*  v  104   Seek whoever you miss most
Keep the slowest in sight       78  v  82    Make for the middle
Keep the slowest in sight       99  v  91    Follow the smell of bread
Keep the slowest in sight       79  v  85    March till lunch, then call
Keep the slowest in sight       89  v  24*   Stay where it's nice
Follow last night's neighbour   56  v  85    Seek whoever you miss most
Follow last night's neighbour   58  v  79    Make for the middle
Follow last night's neighbour   47  v  78    Follow the smell of bread
Follow last night's neighbour   42  v  57    March till lunch, then call
Follow last night's neighbour   68  v  15*   Stay where it's nice
Seek whoever you miss most      63  v  56    Make for the middle
Seek whoever you miss most      96  v  75    Follow the smell of bread
Seek whoever you miss most      99  v  86    March till lunch, then call
Seek whoever you miss most     122  v  24*   Stay where it's nice
Make for the middle            105  v  86    Follow the smell of bread
Make for the middle             61  v  61    March till lunch, then call
Make for the middle             79  v  14*   Stay where it's nice
Follow the smell of bread       71  v  58    March till lunch, then call
Follow the smell of bread       64  v  24*   Stay where it's nice
March till lunch, then call     55  v  21*   Stay where it's nice
Keep the slowest in sight       94  v  83*   Sit out the fog
Follow last night's neighbour   48  v  113*  Sit out the fog
Seek whoever you miss most      98  v  108*  Sit out the fog
Make for the middle             92  v  107   Sit out the fog
Follow the smell of bread      61*  v  72*   Sit out the fog
March till lunch, then call     74  v  92*   Sit out the fog
Stay where it's nice           20*  v  82    Sit out the fog
* ran out of grazing, and so lost

Habit                          Won  Drew  Lost  Ran out  Suppers  Points
Seek whoever you miss most       7     0     0        0      667      14
Make for the middle              4     1     2        0      554       9
March till lunch, then call      4     1     2        0      476       9
Keep the slowest in sight        4     0     3        1      551       8
Follow the smell of bread        3     0     4        1      526       6
Sit out the fog                  2     0     5        5      657       4
Follow last night's neighbour    2     0     5        0      358       4
Stay where it's nice             0     0     7        7      142       0

The chosen match: “Make for the middle” (blue) v “Sit out the fog” (red)
  red   Day one. The twins and the beekeeper missed supper by four paces.
  blue  Day two. Only the rain kept the bakery from the post office.
  blue  Day three. Bakery and the widower have dined three nights running.
  red   Day four. Lighthouse spent a good three hours in the scree. It could happen to anyone.
  red   Day five. Nobody in the town ate alone. Quite pleasing.
  blue  Day six. The widower and the library dined after four nights apart. Duly recorded.
  red   Day seven. The astronomer steered by the beekeeper most of the day. Well done, them.
  red   Day eight. Bakery and the widower have dined six nights running. One does warm to them.
  blue  Day nine. Bakery slept in the winter pasture before the rest of the town. Hm.
  blue  Day ten. Admiral had ideas, and took the lighthouse north all morning. What a pity.
  red   Day eleven. Frost caught one house. Hay left: 13 bales. I cannot bear it.
  blue  Day twelve. Bakery and the twins missed supper by four paces. I shall try not to gloat.
“Sit out the fog” wins, by 107 suppers to 92. As any impartial observer would have hoped.

The replay is in supper.svg.
