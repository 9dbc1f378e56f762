An invented canal wall, a slice of 2.2 m

The given load is ALLOWABLE.
Highest allowable load: permanent + 4.909 x traffic.
At permanent + 4.910 x traffic, the cap moves more than 50 mm.
These results rest on unchecked joints in tension: D1, D2.

Under the given load
The cap moves 13.0 mm toward the canal and 1.7 mm down, and tilts -0.30 mrad.
Its largest movement at a pile head is 13.1 mm.
Pile  Axial kN  Shear kN  Head kNm  Peak kNm  Peak at m  Usage  Nearest failure
A1        31.1       0.2      0.00      0.59      -2.55    32%  crushing
A2        41.3       0.4      0.00      0.97      -2.73    31%  crushing
B1        19.1       0.7      0.00      1.02      -2.40    27%  bending
B2        24.8       1.1      0.00      1.57      -2.40    26%  bending
C1        27.5       1.8      0.00      1.76      -2.08    31%  bending
C2        31.8       2.3      0.00      2.20      -2.14    31%  bending
D1        35.1       5.2      0.00      3.26      -2.09    30%  bending
D2        35.1       5.2      0.00      3.26      -2.09    30%  bending

Order of failure as the load rises
   Pile  Fails by  At
1  D1    bending   permanent + 5.180 x traffic
2  D2    bending   the same load
3  C1    bending   the same load
4  C2    bending   the same load
5  B1    bending   the same load
6  B2    bending   the same load
The wall has no balance at permanent + 5.180 x traffic.

Loss of decayed piles under the given load
The wall can lose any 3 of its 6 decayed piles.
It can't lose A1 + A2 + B1 + B2.
At permanent + 0.427 x traffic, the cap moves more than 50 mm.
