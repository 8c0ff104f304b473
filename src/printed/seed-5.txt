Keep the slowest in sight       42  v  39   Follow last night's neighbour
Keep the slowest in sight      65*  v  104  Seek whoever you miss most
Keep the slowest in sight       78  v  82   Make for the middle
Keep the slowest in sight       99  v  91   Follow the smell of bread
Keep the slowest in sight       79  v  85   March till lunch, then call
Keep the slowest in sight       89  v  18*  Stay where it's nice
Follow last night's neighbour   56  v  85   Seek whoever you miss most
Follow last night's neighbour   58  v  79   Make for the middle
Follow last night's neighbour   47  v  78   Follow the smell of bread
Follow last night's neighbour   42  v  57   March till lunch, then call
Follow last night's neighbour   68  v  11*  Stay where it's nice
Seek whoever you miss most      63  v  56   Make for the middle
Seek whoever you miss most      96  v  75   Follow the smell of bread
Seek whoever you miss most      99  v  86   March till lunch, then call
Seek whoever you miss most     122  v  18*  Stay where it's nice
Make for the middle            105  v  86   Follow the smell of bread
Make for the middle             61  v  61   March till lunch, then call
Make for the middle             79  v  11*  Stay where it's nice
Follow the smell of bread       71  v  58   March till lunch, then call
Follow the smell of bread       64  v  18*  Stay where it's nice
March till lunch, then call     55  v  15*  Stay where it's nice
* ran out of grazing, and so lost

Habit                          Won  Drew  Lost  Ran out  Suppers  Points
Seek whoever you miss most       6     0     0        0      569      12
Make for the middle              4     1     1        0      462       9
March till lunch, then call      3     1     2        0      402       7
Follow the smell of bread        3     0     3        0      465       6
Keep the slowest in sight        3     0     3        1      452       6
Follow last night's neighbour    1     0     5        0      310       2
Stay where it's nice             0     0     6        6       91       0

The closest match: “Make for the middle” (blue) v “March till lunch, then call” (red)
  red   Day one. The twins and the lighthouse missed supper by three paces.
  blue  Day two. Library spent a good three hours in the scree.
  blue  Day three. Only the rain kept the bakery from the widower.
  red   Day four. The astronomer and the beekeeper have dined four nights running. I merely note it.
  blue  Day five. The twins and the beekeeper had their first supper together. Adequate, I suppose.
  blue  Day six. No company for the astronomer, two nights running. Instructive.
  blue  Day seven. Crumpet had ideas, and took the bakery south all morning. I say nothing.
  red   Day eight. Post office and the lighthouse have dined eight nights running. One does warm to them.
  blue  Day nine. The twins and the beekeeper missed supper by four paces. Well, well.
  blue  Day ten. The widower spent a good seven hours in the marsh. What a pity.
  red   Day eleven. The twins and the astronomer had their first supper together. Oh, my darlings.
  blue  Day twelve. Only the rain kept the post office from the lighthouse. I shall try not to gloat.
A dead heat, at 61 suppers each. Morally, a win for the red.

The replay is in supper.svg.
