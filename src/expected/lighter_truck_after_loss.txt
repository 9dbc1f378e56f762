three piles

The given load is ALLOWABLE.
Highest allowable load: permanent + 1.077 x traffic.
At permanent + 1.078 x traffic, pile B fails by bending.

Under the given load
The cap moves 22.8 mm toward the canal and 1.7 mm down, and tilts 1.36 mrad.
Its largest movement at a pile head is 23.0 mm.
Pile  Axial kN  Shear kN  Head kNm  Peak kNm  Peak at m  Usage  Nearest failure
A         64.4       3.7      0.00      4.11      -2.50    43%  bending
B         36.4       6.5     -6.41      6.41      -1.00    94%  bending
C          2.9       4.2      0.00      3.91      -2.50    27%  bending
D         57.3       3.7      0.00      4.09      -2.50    41%  bending

Order of failure as the load rises
   Pile  Fails by  At
1  B     bending   permanent + 1.078 x traffic
2  A     sinking   permanent + 1.334 x traffic
3  D     sinking   the same load
The wall has no balance at permanent + 1.334 x traffic.

Loss of decayed piles under the given load
The wall can't be relied on to lose even 1 of its 1 decayed pile.
It can't lose D.
At permanent + 0.757 x traffic, pile B fails by bending.
