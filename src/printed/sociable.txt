Keep the slowest in sight      87*  v  55   Follow last night's neighbour
Keep the slowest in sight       92  v  93   Seek whoever you miss most
Keep the slowest in sight       69  v  83   Make for the middle
Keep the slowest in sight       86  v  76   Follow the smell of bread
Keep the slowest in sight       84  v  62   March till lunch, then call
Keep the slowest in sight      60*  v  15*  Stay where it's nice
Follow last night's neighbour  68*  v  60*  Seek whoever you miss most
Follow last night's neighbour   65  v  63   Make for the middle
Follow last night's neighbour   56  v  80   Follow the smell of bread
Follow last night's neighbour   61  v  77   March till lunch, then call
Follow last night's neighbour   60  v  6*   Stay where it's nice
Seek whoever you miss most     79*  v  61   Make for the middle
Seek whoever you miss most     73*  v  59   Follow the smell of bread
Seek whoever you miss most      76  v  45   March till lunch, then call
Seek whoever you miss most     56*  v  13*  Stay where it's nice
Make for the middle             78  v  49   Follow the smell of bread
Make for the middle             68  v  50   March till lunch, then call
Make for the middle             75  v  14*  Stay where it's nice
Follow the smell of bread       74  v  64   March till lunch, then call
Follow the smell of bread       72  v  12*  Stay where it's nice
March till lunch, then call     81  v  18*  Stay where it's nice
Keep the slowest in sight       96  v  80   Sociable, within reason
Follow last night's neighbour   36  v  107  Sociable, within reason
Seek whoever you miss most     102  v  102  Sociable, within reason
Make for the middle             85  v  100  Sociable, within reason
Follow the smell of bread       85  v  88   Sociable, within reason
March till lunch, then call     62  v  75   Sociable, within reason
Stay where it's nice           15*  v  84   Sociable, within reason
* ran out of grazing, and so lost

Habit                          Won  Drew  Lost  Ran out  Suppers  Points
Sociable, within reason          5     1     1        0      636      11
Make for the middle              5     0     2        0      513      10
Follow the smell of bread        4     0     3        0      495       8
Keep the slowest in sight        3     0     4        2      574       6
Follow last night's neighbour    3     0     4        1      401       6
Seek whoever you miss most       2     1     4        4      539       5
March till lunch, then call      2     0     5        0      441       4
Stay where it's nice             0     0     7        7       93       0

The chosen match: “Seek whoever you miss most” (blue) v “Sociable, within reason” (red)
  blue  Day one. Nobody in the town ate alone.
  red   Day two. Lighthouse and the astronomer missed supper by four paces.
  red   Day three. Into the lead, 25 suppers to 24.
  blue  Day four. Bakery and the widower have dined four nights running. I merely note it.
  blue  Day five. The beekeeper spent a good six hours in the clover. Unlucky.
  red   Day six. Only the rain kept the library from the post office. Instructive.
  blue  Day seven. Lighthouse steered by the twins most of the day. Well done, them.
  red   Day eight. Bakery and the widower dined after four nights apart. If one likes that sort of thing.
  blue  Day nine. Express had ideas, and took the post office south all morning. They do try.
  blue  Day ten. No company for the library, two nights running. Courage, my dears.
  red   Day eleven. Bakery and the widower missed supper by three paces. Serves them right.
  blue  Day twelve. Frost caught two houses. Hay left: four bales. I love them regardless.
A dead heat, at 102 suppers each. Morally, a win for the blue.

The replay is in supper.svg.
