Keep the slowest in sight       75  v  54   Follow last night's neighbour
Keep the slowest in sight       76  v  76*  Seek whoever you miss most
Keep the slowest in sight       69  v  76   Make for the middle
Keep the slowest in sight       83  v  51   Follow the smell of bread
Keep the slowest in sight      57*  v  45*  March till lunch, then call
Keep the slowest in sight       70  v  15*  Stay where it's nice
Follow last night's neighbour   61  v  120  Seek whoever you miss most
Follow last night's neighbour   47  v  59   Make for the middle
Follow last night's neighbour   48  v  56   Follow the smell of bread
Follow last night's neighbour   20  v  58   March till lunch, then call
Follow last night's neighbour   42  v  10*  Stay where it's nice
Seek whoever you miss most      91  v  75   Make for the middle
Seek whoever you miss most     74*  v  46*  Follow the smell of bread
Seek whoever you miss most     115  v  65   March till lunch, then call
Seek whoever you miss most      86  v  15*  Stay where it's nice
Make for the middle             83  v  65*  Follow the smell of bread
Make for the middle             80  v  55   March till lunch, then call
Make for the middle             85  v  18*  Stay where it's nice
Follow the smell of bread       61  v  62   March till lunch, then call
Follow the smell of bread       75  v  9*   Stay where it's nice
March till lunch, then call     59  v  15*  Stay where it's nice
Keep the slowest in sight       94  v  60   Onward
Follow last night's neighbour   42  v  34   Onward
Seek whoever you miss most     73*  v  60   Onward
Make for the middle            104  v  53   Onward
Follow the smell of bread       73  v  35   Onward
March till lunch, then call     72  v  44   Onward
Stay where it's nice           15*  v  28   Onward
* ran out of grazing, and so lost

Habit                          Won  Drew  Lost  Ran out  Suppers  Points
Make for the middle              6     0     1        0      562      12
Keep the slowest in sight        5     0     2        1      524      10
Seek whoever you miss most       4     0     3        3      635       8
March till lunch, then call      4     0     3        1      416       8
Follow the smell of bread        3     0     4        2      427       6
Follow last night's neighbour    2     0     5        0      314       4
Onward                           2     0     5        0      314       4
Stay where it's nice             0     0     7        7       97       0

The chosen match: “Follow last night's neighbour” (blue) v “Onward” (red)
  blue  Day one. Lighthouse spent a good four hours in the clover.
  red   Day two. No company for the bakery, two nights running.
  blue  Day three. The widower and the post office had their first supper together.
  red   Day four. Library and the astronomer have dined four nights running. I merely note it.
  red   Day five. The widower and the post office missed supper by three paces. Unlucky.
  blue  Day six. The twins steered by the beekeeper most of the day. Duly recorded.
  blue  Day seven. Only the rain kept the twins from the beekeeper. I say nothing.
  red   Day eight. No company for the bakery, eight nights running. Poor things.
  red   Day nine. Post office and the beekeeper dined after three nights apart. How nice.
  blue  Day ten. Rocket had ideas, and took the twins south all morning. What a pity.
  red   Day eleven. The twins and the beekeeper dined after five nights apart. Oh, my darlings.
  blue  Day twelve. Frost caught one house. Hay left: five bales. I shall try not to gloat.
“Follow last night's neighbour” wins, by 42 suppers to 34. The method is clearly at fault.

The replay is in supper.svg.
