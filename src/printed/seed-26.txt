Keep the slowest in sight       87  v  43   Follow last night's neighbour
Keep the slowest in sight       73  v  71   Seek whoever you miss most
Keep the slowest in sight       52  v  53   Make for the middle
Keep the slowest in sight       57  v  83   Follow the smell of bread
Keep the slowest in sight       73  v  54   March till lunch, then call
Keep the slowest in sight       70  v  11*  Stay where it's nice
Follow last night's neighbour   53  v  90   Seek whoever you miss most
Follow last night's neighbour   60  v  76   Make for the middle
Follow last night's neighbour   56  v  55   Follow the smell of bread
Follow last night's neighbour   49  v  57   March till lunch, then call
Follow last night's neighbour   56  v  9*   Stay where it's nice
Seek whoever you miss most      95  v  77   Make for the middle
Seek whoever you miss most     100  v  79   Follow the smell of bread
Seek whoever you miss most     101  v  69   March till lunch, then call
Seek whoever you miss most     41*  v  12*  Stay where it's nice
Make for the middle             65  v  56*  Follow the smell of bread
Make for the middle            44*  v  56   March till lunch, then call
Make for the middle             84  v  18*  Stay where it's nice
Follow the smell of bread       37  v  64   March till lunch, then call
Follow the smell of bread       43  v  13*  Stay where it's nice
March till lunch, then call     78  v  10*  Stay where it's nice
* ran out of grazing, and so lost

Habit                          Won  Drew  Lost  Ran out  Suppers  Points
Seek whoever you miss most       4     0     2        1      498       8
Keep the slowest in sight        4     0     2        0      412       8
Make for the middle              4     0     2        1      399       8
March till lunch, then call      4     0     2        0      378       8
Follow the smell of bread        2     0     4        1      353       4
Follow last night's neighbour    2     0     4        0      317       4
Stay where it's nice             0     0     6        6       73       0

The closest match: “Follow last night's neighbour” (blue) v “Follow the smell of bread” (red)
  blue  Day one. The widower and the astronomer missed supper by one pace.
  red   Day two. No company for the bakery, two nights running.
  blue  Day three. Library spent a good six hours in the clover.
  red   Day four. Post office and the twins have dined four nights running. I merely note it.
  blue  Day five. Admiral had ideas, and took the lighthouse south all morning. I draw no conclusions.
  blue  Day six. Only the rain kept the widower from the beekeeper. Instructive.
  blue  Day seven. Into the lead, 37 suppers to 36. Rather showy.
  red   Day eight. Bakery and the post office had their first supper together. One does warm to them.
  red   Day nine. The astronomer steered by the bakery most of the day. How nice.
  blue  Day ten. No company for the lighthouse, ten nights running. What a pity.
  red   Day eleven. The astronomer and the beekeeper dined after five nights apart. Oh, my darlings.
  blue  Day twelve. The widower and the twins missed supper by four paces. I shall try not to gloat.
“Follow last night's neighbour” wins, by 56 suppers to 55. The method is clearly at fault.

The replay is in end.svg.
