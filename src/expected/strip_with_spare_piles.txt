An invented canal wall, a slice of 2.2 m

The given load is ALLOWABLE.
Highest allowable load: permanent + 3.957 x traffic.
At permanent + 3.958 x traffic, pile D1 fails by bending.
Governing traffic: truck at -2.600 m.
These results rest on unchecked joints in tension: D1, D2.

Under the given load
The cap moves 14.6 mm toward the canal and 1.6 mm down, and tilts -0.86 mrad.
Its largest movement at a pile head is 14.8 mm.
Pile  Axial kN  Shear kN  Head kNm  Peak kNm  Peak at m  Usage  Nearest failure
A1        25.6       0.2      0.00      0.66      -2.68    30%  bending
A2        34.0       0.5      0.00      1.09      -2.73    30%  bending
B1        14.5       0.8      0.00      1.13      -2.40    26%  bending
B2        18.9       1.3      0.00      1.75      -2.40    26%  bending
C1        29.4       2.0      0.00      1.97      -2.08    34%  bending
C2        34.0       2.5      0.00      2.45      -2.14    34%  bending
D1        44.6       5.7      0.00      3.65      -2.09    35%  bending
D2        44.6       5.7      0.00      3.65      -2.09    35%  bending

Order of failure as the load rises
   Pile  Fails by  At
1  D1    bending   permanent + 3.958 x traffic
2  D2    bending   the same load
3  C1    bending   the same load
4  C2    bending   the same load
5  B1    bending   the same load
6  B2    bending   the same load
The wall has no balance at permanent + 3.958 x traffic.

Loss of decayed piles under the given load
The wall can lose any 2 of its 6 decayed piles.
It can't lose A1 + A2 + B2 under truck at 0.000 m.
At permanent + 0.756 x traffic, pile B1 fails by crushing.

Parking of truck
Spot m  Allowable  Highest allowable load       Can lose
-2.600  yes        permanent + 3.957 x traffic  3
-1.850  yes        permanent + 4.843 x traffic  3
-1.100  yes        permanent + 5.417 x traffic  3
-0.350  yes        permanent + 5.302 x traffic  2
 0.000  yes        permanent + 5.236 x traffic  2
It may park from -2.600 to -1.100 m with 3 piles to spare.
