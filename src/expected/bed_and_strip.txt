An invented canal wall, a slice of 2.2 m
The canal bed is 0.250 m lower than in the file.

The given load is ALLOWABLE.
Highest allowable load: permanent + 2.970 x traffic.
At permanent + 2.971 x traffic, the cap moves more than 50 mm.
Governing traffic: parked truck at -2.600 m.
These results rest on unchecked joints in tension: D1, D2.

Under the given load
The cap moves 20.5 mm toward the canal and 1.4 mm down, and tilts -1.11 mrad.
Its largest movement at a pile head is 20.7 mm.
Pile  Axial kN  Shear kN  Head kNm  Peak kNm  Peak at m  Usage  Nearest failure
A1        28.6       0.2      0.00      0.80      -2.81    36%  bending
A2        38.1       0.4      0.00      1.36      -2.88    35%  bending
B1        10.6       0.9      0.00      1.37      -2.53    28%  bending
B2        13.9       1.4      0.00      2.14      -2.56    28%  bending
C1        28.3       1.9      0.00      2.42      -2.38    39%  bending
C2        32.7       2.4      0.00      3.04      -2.30    39%  bending
D1        46.8       5.3      0.00      4.68      -2.23    43%  bending
D2        46.8       5.3      0.00      4.68      -2.23    43%  bending

Order of failure as the load rises
   Pile  Fails by  At
1  D1    bending   permanent + 3.205 x traffic
2  D2    bending   the same load
3  C1    bending   the same load
4  C2    bending   the same load
5  B1    bending   the same load
6  B2    bending   the same load
The wall has no balance at permanent + 3.205 x traffic.

Loss of decayed piles under the given load
The wall can lose any 2 of its 6 decayed piles.
It can't lose A1 + A2 + B1 under parked truck at 0.000 m.
At permanent + 0.830 x traffic, pile B2 fails by crushing.

Parking of parked truck
Spot m  Allowable  Highest allowable load       Can lose
-2.600  yes        permanent + 2.970 x traffic  3
-1.850  yes        permanent + 3.583 x traffic  2
-1.100  yes        permanent + 4.432 x traffic  2
-0.350  yes        permanent + 4.608 x traffic  2
 0.000  yes        permanent + 4.603 x traffic  2
It may park from -2.600 to -2.600 m with 3 piles to spare.
