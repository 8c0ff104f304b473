Keep the slowest in sight       81  v  56   Follow last night's neighbour
Keep the slowest in sight       75  v  100  Seek whoever you miss most
Keep the slowest in sight       72  v  77   Make for the middle
Keep the slowest in sight       92  v  88   Follow the smell of bread
Keep the slowest in sight       87  v  74   March till lunch, then call
Keep the slowest in sight       67  v  11*  Stay where it's nice
Follow last night's neighbour   58  v  78*  Seek whoever you miss most
Follow last night's neighbour   55  v  66   Make for the middle
Follow last night's neighbour   66  v  60   Follow the smell of bread
Follow last night's neighbour   60  v  52   March till lunch, then call
Follow last night's neighbour   54  v  8*   Stay where it's nice
Seek whoever you miss most      99  v  72   Make for the middle
Seek whoever you miss most     76*  v  57   Follow the smell of bread
Seek whoever you miss most     103  v  58   March till lunch, then call
Seek whoever you miss most     101  v  10*  Stay where it's nice
Make for the middle             71  v  40   Follow the smell of bread
Make for the middle             62  v  54   March till lunch, then call
Make for the middle             97  v  18*  Stay where it's nice
Follow the smell of bread       60  v  73   March till lunch, then call
Follow the smell of bread       73  v  7*   Stay where it's nice
March till lunch, then call     72  v  11*  Stay where it's nice
Keep the slowest in sight       75  v  75   Été à deux
Follow last night's neighbour   78  v  75*  Été à deux
Seek whoever you miss most     90*  v  61   Été à deux
Make for the middle             72  v  81   Été à deux
Follow the smell of bread       63  v  66   Été à deux
March till lunch, then call     61  v  66   Été à deux
Stay where it's nice            6*  v  67   Été à deux
* ran out of grazing, and so lost

Habit                          Won  Drew  Lost  Ran out  Suppers  Points
Été à deux                       5     1     1        1      491      11
Make for the middle              5     0     2        0      517      10
Follow last night's neighbour    5     0     2        0      427      10
Keep the slowest in sight        4     1     2        0      549       9
Seek whoever you miss most       4     0     3        3      647       8
March till lunch, then call      2     0     5        0      444       4
Follow the smell of bread        2     0     5        0      441       4
Stay where it's nice             0     0     7        7       71       0

The chosen match: “March till lunch, then call” (blue) v “Été à deux” (red)
  red   Day one. The widower waited for the twins.
  red   Day two. The widower waited for the twins again.
  blue  Day three. Only the rain kept the library from the post office.
  blue  Day four. Library and the post office missed supper by two paces. It could happen to anyone.
  red   Day five. Bakery and the widower have dined five nights running. Adequate, I suppose.
  blue  Day six. The twins spent a good three hours in the scree. Hardly their fault.
  blue  Day seven. The twins and the lighthouse had their first supper together. Well done, them.
  blue  Day eight. Library and the post office dined after five nights apart. One does warm to them.
  red   Day nine. Bakery steered by the widower most of the day. Hm.
  red   Day ten. Perigee had ideas, and took the astronomer south all morning. What a pity.
  blue  Day eleven. No company for the library, three nights running. I cannot bear it.
  blue  Day twelve. Bakery and the widower have dined twelve nights running. Science be hanged: hurrah.
“Été à deux” wins, by 66 suppers to 61. The method is clearly at fault.

The replay is in supper.svg.
