An invented canal wall, a slice of 2.2 m

The given load is ALLOWABLE.
Highest allowable load: permanent + 1.187 x traffic.
At permanent + 1.188 x traffic, pile D1 fails by bending.
Governing traffic: parked truck at -2.600 m.
These results rest on unchecked joints in tension: D1, D2.

Under the given load
The cap moves 39.4 mm toward the canal and 2.4 mm down, and tilts -3.75 mrad.
Its largest movement at a pile head is 40.1 mm.
Pile  Axial kN  Shear kN  Head kNm  Peak kNm  Peak at m  Usage  Nearest failure
A1        28.7       0.6      0.00      1.76      -2.68    58%  bending
A2        38.4       1.1      0.00      2.91      -2.73    58%  bending
B1         3.3       2.3      0.00      2.86      -2.40    50%  bending
B2         4.9       3.5      0.00      4.37      -2.56    49%  bending
C1        53.2       4.2      0.00      5.00      -2.23    79%  bending
C2        61.8       5.2      0.00      6.20      -2.30    77%  bending
D1        97.8      10.9      0.00      8.96      -2.23    84%  bending
D2        97.8      10.9      0.00      8.96      -2.23    84%  bending

Order of failure as the load rises
   Pile  Fails by  At
1  D1    bending   permanent + 1.188 x traffic
2  D2    bending   the same load
3  C1    bending   the same load
4  C2    bending   the same load
5  B1    bending   the same load
6  B2    bending   the same load
The wall has no balance at permanent + 1.188 x traffic.

Loss of decayed piles under the given load
The wall can't be relied on to lose even 1 of its 6 decayed piles.
It can't lose A2 under parked truck at 0.000 m.
At permanent + 0.867 x traffic, pile A1 fails by crushing.

Parking of parked truck
Spot m  Allowable  Highest allowable load       Can lose
-2.600  yes        permanent + 1.187 x traffic  1
-1.300  yes        permanent + 1.632 x traffic  1
 0.000  yes        permanent + 1.571 x traffic  0
It may park from -2.600 to 0.000 m.
