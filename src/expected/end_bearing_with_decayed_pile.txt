end-bearing piles

The given load is ALLOWABLE.
Highest allowable load: permanent + 2.179 x traffic.
At permanent + 2.180 x traffic, pile C fails by bending.

Under the given load
The cap moves 8.6 mm toward the canal and 2.6 mm down, and tilts -1.33 mrad.
Its largest movement at a pile head is 9.5 mm.
Pile  Axial kN  Shear kN  Head kNm  Peak kNm  Peak at m  Usage  Nearest failure
A         18.3       1.5      0.00      1.82      -2.35    20%  bending
B         34.7       1.4      0.00      1.83      -2.35    25%  bending
C         50.4       5.7     -6.41      6.41      -1.00    66%  bending
D         26.6       1.4      0.00      1.83      -2.35    22%  bending

Order of failure as the load rises
   Pile  Fails by  At
1  C     bending   permanent + 2.180 x traffic
The wall has no balance at permanent + 2.180 x traffic.

Loss of decayed piles under the given load
The wall can lose any 1 of its 1 decayed pile.
