two rows gone

The given load is ALLOWABLE.
Highest allowable load: permanent + 8.119 x traffic.
At permanent + 8.120 x traffic, pile D1 fails by sinking.
These results rest on unchecked joints in tension: D1, D2.

Under the given load
The cap moves 18.2 mm toward the canal and 4.9 mm down, and tilts 13.96 mrad.
Its largest movement under a weight is 36.8 mm.
Pile  Axial kN  Shear kN  Head kNm  Peak kNm  Peak at m  Usage  Nearest failure
C1       135.9       1.3      0.00      2.67      -2.08    83%  crushing
C2       156.6       1.8      0.00      3.31      -2.14    81%  crushing
D1       -23.8       7.5      0.00      4.30      -2.09    37%  bending
D2       -23.8       7.5      0.00      4.30      -2.09    37%  bending
Joints in tension that weren't checked: D1, D2.

Order of failure as the load rises
   Pile  Fails by  At
1  D1    sinking   permanent + 8.120 x traffic
2  D2    sinking   the same load
The wall has no balance at permanent + 8.120 x traffic.

Loss of decayed piles under the given load
No pile is decayed.
