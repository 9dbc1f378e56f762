end-bearing piles

The given load is ALLOWABLE.
Highest allowable load: permanent + 1.981 x traffic.
At permanent + 1.982 x traffic, pile C fails by bending.

Under the given load
The cap moves 10.8 mm toward the canal and 3.5 mm down, and tilts -0.76 mrad.
Its largest movement at a pile head is 11.7 mm.
Pile  Axial kN  Shear kN  Head kNm  Peak kNm  Peak at m  Usage  Nearest failure
A         34.4       1.8      0.00      2.30      -2.35    28%  bending
B         43.4       1.7      0.00      2.31      -2.35    31%  bending
C         52.2       6.6     -7.23      7.23      -1.00    73%  bending

Order of failure as the load rises
   Pile  Fails by  At
1  C     bending   permanent + 1.982 x traffic
The wall has no balance at permanent + 1.982 x traffic.

Loss of decayed piles under the given load
No pile is decayed.
