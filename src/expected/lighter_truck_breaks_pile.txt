three piles

The given load is NOT ALLOWABLE.
Highest allowable load: permanent + 0.756 x traffic.
At permanent + 0.757 x traffic, pile B fails by bending.

No balance was found under the given load.

Under the highest allowable load
The cap moves 24.6 mm toward the canal and 2.6 mm down, and tilts 2.40 mrad.
Its largest movement at a pile head is 25.1 mm.
Pile  Axial kN  Shear kN  Head kNm  Peak kNm  Peak at m  Usage  Nearest failure
A         75.6       3.8      0.00      4.46      -2.50    48%  bending
B         49.1       6.5     -6.47      6.47      -1.00   100%  bending
C          4.4       4.5      0.00      4.22      -2.50    30%  bending

Order of failure as the load rises
   Pile  Fails by  At
1  B     bending   permanent + 0.757 x traffic
2  A     sinking   the same load
The wall has no balance at permanent + 0.757 x traffic.

Loss of decayed piles under the given load
The wall has no reserve, since the load isn't allowable.
