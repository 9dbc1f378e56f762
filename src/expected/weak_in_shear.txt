weak in shear

The given load is ALLOWABLE.
Highest allowable load: permanent + 3.858 x traffic.
At permanent + 3.859 x traffic, pile D1 fails by shearing.
These results rest on unchecked joints in tension: D1, D2.

Under the given load
The cap moves 13.6 mm toward the canal and 1.6 mm down, and tilts -0.33 mrad.
Its largest movement at a pile head is 13.7 mm.
Pile  Axial kN  Shear kN  Head kNm  Peak kNm  Peak at m  Usage  Nearest failure
A1        31.4       0.1      0.00      0.51      -2.68    30%  crushing
A2        41.7       0.3      0.00      0.84      -2.73    30%  crushing
B1        18.7       0.5      0.00      0.83      -2.40    23%  bending
B2        24.3       0.8      0.00      1.27      -2.56    23%  bending
C1        27.4       1.9      0.00      1.83      -2.08    32%  bending
C2        31.6       2.4      0.00      2.29      -2.14    31%  bending
D1        35.3       5.4      0.00      3.40      -2.09    48%  shearing
D2        35.3       5.4      0.00      3.40      -2.09    48%  shearing

Order of failure as the load rises
   Pile  Fails by  At
1  D1    shearing  permanent + 3.859 x traffic
2  D2    shearing  the same load
3  C1    bending   the same load
4  C2    bending   the same load
5  B1    bending   the same load
6  B2    bending   the same load
The wall has no balance at permanent + 3.859 x traffic.

Loss of decayed piles under the given load
The wall can lose any 3 of its 6 decayed piles.
It can't lose A1 + A2 + B1 + B2.
At permanent + 0.427 x traffic, the cap moves more than 50 mm.
