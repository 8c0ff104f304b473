Keep the slowest in sight       62  v  37   Follow last night's neighbour
Keep the slowest in sight       71  v  84   Seek whoever you miss most
Keep the slowest in sight       67  v  85   Make for the middle
Keep the slowest in sight       64  v  62   Follow the smell of bread
Keep the slowest in sight       62  v  56   March till lunch, then call
Keep the slowest in sight       97  v  17*  Stay where it's nice
Follow last night's neighbour   46  v  101  Seek whoever you miss most
Follow last night's neighbour   38  v  65   Make for the middle
Follow last night's neighbour   42  v  50   Follow the smell of bread
Follow last night's neighbour   55  v  57   March till lunch, then call
Follow last night's neighbour   56  v  12*  Stay where it's nice
Seek whoever you miss most      75  v  55   Make for the middle
Seek whoever you miss most     75*  v  61*  Follow the smell of bread
Seek whoever you miss most      91  v  60   March till lunch, then call
Seek whoever you miss most     90*  v  9*   Stay where it's nice
Make for the middle             73  v  41*  Follow the smell of bread
Make for the middle             74  v  58   March till lunch, then call
Make for the middle             72  v  16*  Stay where it's nice
Follow the smell of bread       45  v  66   March till lunch, then call
Follow the smell of bread       48  v  9*   Stay where it's nice
March till lunch, then call     65  v  21*  Stay where it's nice
Keep the slowest in sight       91  v  58   Bread
Follow last night's neighbour   36  v  47   Bread
Seek whoever you miss most     85*  v  70   Bread
Make for the middle             63  v  41   Bread
Follow the smell of bread       49  v  49   Bread
March till lunch, then call     70  v  49   Bread
Stay where it's nice           10*  v  48   Bread
Keep the slowest in sight       82  v  55*  Tea & <toast>
Follow last night's neighbour   55  v  56*  Tea & <toast>
Seek whoever you miss most      86  v  48*  Tea & <toast>
Make for the middle             74  v  43*  Tea & <toast>
Follow the smell of bread       53  v  88   Tea & <toast>
March till lunch, then call     47  v  69*  Tea & <toast>
Stay where it's nice           14*  v  26*  Tea & <toast>
Bread                          87*  v  67*  Tea & <toast>
Keep the slowest in sight       71  v  27   Just keep on walking, my dear
Follow last night's neighbour   78  v  54   Just keep on walking, my dear
Seek whoever you miss most      87  v  38   Just keep on walking, my dear
Make for the middle             71  v  44   Just keep on walking, my dear
Follow the smell of bread       47  v  39   Just keep on walking, my dear
March till lunch, then call     65  v  38   Just keep on walking, my dear
Stay where it's nice           21*  v  34   Just keep on walking, my dear
Bread                           42  v  41   Just keep on walking, my dear
Tea & <toast>                  74*  v  58   Just keep on walking, my dear
* ran out of grazing, and so lost

Habit                          Won  Drew  Lost  Ran out  Suppers  Points
Make for the middle              8     0     1        0      632      16
Keep the slowest in sight        7     0     2        0      667      14
Seek whoever you miss most       6     0     3        3      774      12
March till lunch, then call      6     0     3        0      544      12
Bread                            4     1     4        1      491       9
Follow the smell of bread        3     1     5        2      456       7
Follow last night's neighbour    3     0     6        0      443       6
Just keep on walking, my dear    2     0     7        0      373       4
Tea & <toast>                    1     0     8        8      526       2
Stay where it's nice             0     0     9        9      129       0

The chosen match: “Bread” (blue) v “Tea & <toast>” (red)
  red   Day one. Post office waited for the twins.
  red   Day two. Post office waited for the twins again.
  blue  Day three. Bakery and the widower have dined three nights running.
  blue  Day four. Only the rain kept the library from the astronomer. It could happen to anyone.
  red   Day five. Frost caught one house. Hay left: five bales. I draw no conclusions.
  blue  Day six. Lighthouse and the beekeeper missed supper by two paces. Hardly their fault.
  red   Day seven. The grazing has run out. I say nothing.
  blue  Day eight. Nobody in the town ate alone. One does warm to them.
  blue  Day nine. Bakery and the astronomer had their first supper together. How nice.
  blue  Day ten. Library spent a good four hours in the clover. Courage, my dears.
  blue  Day eleven. The widower steered by the bakery most of the day. Oh, my darlings.
  blue  Day twelve. The grazing has run out. I love them regardless.
Both towns run out of grazing, and nobody wins. I think I shall take up ferns.

The replay is in ten.svg.
