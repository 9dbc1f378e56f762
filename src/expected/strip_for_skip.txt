An invented canal wall, a slice of 2.2 m

The given load is ALLOWABLE.
Highest allowable load: permanent + 1.310 x traffic.
At permanent + 1.311 x traffic, the cap moves more than 25 mm.
Governing traffic: bus.

Under the given load
The cap moves 19.8 mm toward the canal and 1.8 mm down, and tilts -1.33 mrad.
Its largest movement at a pile head is 20.1 mm.
Pile  Axial kN  Shear kN  Head kNm  Peak kNm  Peak at m  Usage  Nearest failure
A1        28.5       0.3      0.00      0.89      -2.68    38%  bending
A2        37.9       0.6      0.00      1.48      -2.73    37%  bending
B1        13.9       1.1      0.00      1.52      -2.40    33%  bending
B2        18.2       1.7      0.00      2.34      -2.40    32%  bending
C1        34.9       2.6      0.00      2.62      -2.23    44%  bending
C2        40.4       3.2      0.00      3.26      -2.14    43%  bending
D1        56.0       7.1      0.00      4.82      -2.09    46%  bending
D2        56.0       7.1      0.00      4.82      -2.09    46%  bending

Order of failure as the load rises
   Pile  Fails by  At
1  D1    bending   permanent + 2.526 x traffic
2  D2    bending   the same load
3  C1    bending   the same load
4  C2    bending   the same load
5  B1    bending   the same load
6  B2    bending   the same load
The wall has no balance at permanent + 2.526 x traffic.

Loss of decayed piles under the given load
The wall can lose any 1 of its 6 decayed piles.
It can't lose A1 + A2 under bus + skip at -0.300 m.
At permanent + 0.567 x traffic, the cap moves more than 25 mm.

Parking of skip
Spot m  Allowable  Highest allowable load       Can lose
-0.300  yes        permanent + 1.310 x traffic  1
It may park nowhere in this strip with 3 piles to spare.
