Keep the slowest in sight      82*  v  49   Follow last night's neighbour
Keep the slowest in sight       71  v  86   Seek whoever you miss most
Keep the slowest in sight       49  v  68   Make for the middle
Keep the slowest in sight       74  v  38   Follow the smell of bread
Keep the slowest in sight       58  v  50   March till lunch, then call
Keep the slowest in sight       78  v  18*  Stay where it's nice
Follow last night's neighbour   55  v  79   Seek whoever you miss most
Follow last night's neighbour   52  v  66   Make for the middle
Follow last night's neighbour   79  v  72   Follow the smell of bread
Follow last night's neighbour   51  v  63   March till lunch, then call
Follow last night's neighbour   60  v  14*  Stay where it's nice
Seek whoever you miss most      81  v  84   Make for the middle
Seek whoever you miss most      81  v  56   Follow the smell of bread
Seek whoever you miss most      91  v  69   March till lunch, then call
Seek whoever you miss most      93  v  16*  Stay where it's nice
Make for the middle             82  v  50   Follow the smell of bread
Make for the middle             94  v  70   March till lunch, then call
Make for the middle             74  v  21*  Stay where it's nice
Follow the smell of bread       51  v  75   March till lunch, then call
Follow the smell of bread       79  v  16*  Stay where it's nice
March till lunch, then call     52  v  9*   Stay where it's nice
* ran out of grazing, and so lost

Habit                          Won  Drew  Lost  Ran out  Suppers  Points
Make for the middle              6     0     0        0      468      12
Seek whoever you miss most       5     0     1        0      511      10
Keep the slowest in sight        3     0     3        1      412       6
March till lunch, then call      3     0     3        0      379       6
Follow last night's neighbour    3     0     3        0      346       6
Follow the smell of bread        1     0     5        0      346       2
Stay where it's nice             0     0     6        6       94       0

The closest match: “Seek whoever you miss most” (blue) v “Make for the middle” (red)
  red   Day one. Only the rain kept the post office from the astronomer.
  blue  Day two. Rocket had ideas, and took the twins north all morning.
  red   Day three. Bakery and the widower have dined three nights running.
  blue  Day four. Library spent a good three hours in the marsh. Noted.
  blue  Day five. Post office and the beekeeper missed supper by three paces. I draw no conclusions.
  red   Day six. Into the lead, 41 suppers to 40. I have no favourites.
  blue  Day seven. No company for the bakery, three nights running. I say nothing.
  blue  Day eight. The widower steered by the astronomer most of the day. If one likes that sort of thing.
  red   Day nine. The astronomer slept in the winter pasture before the rest of the town. How nice.
  blue  Day ten. Bakery and the widower dined after seven nights apart. Luck.
  blue  Day eleven. Nobody in the town ate alone. Vulgar.
  red   Day twelve. Bakery and the widower have dined twelve nights running. Science be hanged: hurrah.
“Make for the middle” wins, by 84 suppers to 81. As any impartial observer would have hoped.

The replay is in supper.svg.
