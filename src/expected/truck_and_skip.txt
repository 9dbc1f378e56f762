An invented canal wall, a slice of 2.2 m

The given load is ALLOWABLE.
Highest allowable load: permanent + 4.199 x traffic.
At permanent + 4.200 x traffic, the cap moves more than 50 mm.
Governing traffic: truck.
These results rest on unchecked joints in tension: D1, D2.

Under the given load
The cap moves 14.2 mm toward the canal and 1.6 mm down, and tilts -0.72 mrad.
Its largest movement at a pile head is 14.4 mm.
Pile  Axial kN  Shear kN  Head kNm  Peak kNm  Peak at m  Usage  Nearest failure
A1        27.0       0.2      0.00      0.64      -2.68    31%  crushing
A2        35.9       0.4      0.00      1.06      -2.73    30%  crushing
B1        15.6       0.8      0.00      1.10      -2.40    26%  bending
B2        20.4       1.3      0.00      1.71      -2.40    26%  bending
C1        28.9       2.0      0.00      1.91      -2.08    34%  bending
C2        33.4       2.4      0.00      2.39      -2.14    33%  bending
D1        42.2       5.6      0.00      3.55      -2.09    34%  bending
D2        42.2       5.6      0.00      3.55      -2.09    34%  bending

Order of failure as the load rises
   Pile  Fails by  At
1  D1    bending   permanent + 4.210 x traffic
2  D2    bending   the same load
3  C1    bending   the same load
4  C2    bending   the same load
5  B1    bending   the same load
6  B2    bending   the same load
The wall has no balance at permanent + 4.210 x traffic.

Loss of decayed piles under the given load
The wall can lose any 2 of its 6 decayed piles.
It can't lose A1 + A2 + B2 under skip + truck.
At permanent + 0.785 x traffic, pile B1 fails by crushing.
