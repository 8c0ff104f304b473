Keep the slowest in sight      82*  v  49   Follow last night's neighbour
Keep the slowest in sight       71  v  86   Seek whoever you miss most
Keep the slowest in sight       49  v  68   Make for the middle
Keep the slowest in sight       74  v  38   Follow the smell of bread
Keep the slowest in sight       58  v  50   March till lunch, then call
Keep the slowest in sight       78  v  18*  Stay where it's nice
Follow last night's neighbour   55  v  79   Seek whoever you miss most
Follow last night's neighbour   52  v  66   Make for the middle
Follow last night's neighbour   79  v  72   Follow the smell of bread
Follow last night's neighbour   51  v  63   March till lunch, then call
Follow last night's neighbour   60  v  14*  Stay where it's nice
Seek whoever you miss most      81  v  84   Make for the middle
Seek whoever you miss most      81  v  56   Follow the smell of bread
Seek whoever you miss most      91  v  69   March till lunch, then call
Seek whoever you miss most      93  v  16*  Stay where it's nice
Make for the middle             82  v  50   Follow the smell of bread
Make for the middle             94  v  70   March till lunch, then call
Make for the middle             74  v  21*  Stay where it's nice
Follow the smell of bread       51  v  75   March till lunch, then call
Follow the smell of bread       79  v  16*  Stay where it's nice
March till lunch, then call     52  v  9*   Stay where it's nice
Keep the slowest in sight       67  v  12*  Sit tight
Follow last night's neighbour   48  v  7*   Sit tight
Seek whoever you miss most     106  v  20*  Sit tight
Make for the middle            103  v  22*  Sit tight
Follow the smell of bread       35  v  15*  Sit tight
March till lunch, then call     69  v  23*  Sit tight
Stay where it's nice            8*  v  13*  Sit tight
* ran out of grazing, and so lost

Habit                          Won  Drew  Lost  Ran out  Suppers  Points
Make for the middle              7     0     0        0      571      14
Seek whoever you miss most       6     0     1        0      617      12
Keep the slowest in sight        4     0     3        1      479       8
March till lunch, then call      4     0     3        0      448       8
Follow last night's neighbour    4     0     3        0      394       8
Follow the smell of bread        2     0     5        0      381       4
Sit tight                        0     0     7        7      112       0
Stay where it's nice             0     0     7        7      102       0

The chosen match: “Follow the smell of bread” (blue) v “Sit tight” (red)
  blue  Day one. The widower and the astronomer missed supper by four paces.
  red   Day two. Frost caught one house. Hay left: five bales.
  blue  Day three. Bakery spent a good five hours in the marsh.
  red   Day four. The grazing has run out. Noted.
  blue  Day five. Library and the beekeeper had their first supper together. Quite pleasing.
  blue  Day six. No company for the widower, three nights running. Hardly their fault.
  blue  Day seven. Bakery slept in the winter pasture before the rest of the town. Well done, them.
  blue  Day eight. Library and the beekeeper have dined four nights running. One does warm to them.
  blue  Day nine. Express had ideas, and took the post office north all morning. They do try.
  blue  Day ten. The twins steered by the bakery most of the day. My clever ones!
  blue  Day eleven. I counted one supper. Oh, my darlings.
  blue  Day twelve. Bakery and the beekeeper dined after four nights apart. Science be hanged: hurrah.
“Follow the smell of bread” wins, as the other town runs out of grazing. As any impartial observer would have hoped.

The replay is in supper.svg.
