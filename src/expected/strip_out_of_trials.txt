An invented canal wall, a slice of 2.2 m

The given load is NOT ALLOWABLE.
Highest allowable load: permanent + 0.778 x traffic.
At permanent + 0.779 x traffic, pile D1 fails by detaching.
Governing traffic: crane at 0.600 m.

Under the given load
The cap moves -1.6 mm toward the canal and 2.5 mm down, and tilts 3.11 mrad.
Its largest movement at a pile head is 6.7 mm.
Pile  Axial kN  Shear kN  Head kNm  Peak kNm  Peak at m  Usage  Nearest failure
A1        58.1       0.0      0.00      0.12      -2.55    37%  crushing
A2        77.0       0.0      0.00      0.20      -2.59    36%  crushing
B1        47.6      -0.1      0.00      0.14      -2.26    25%  crushing
B2        61.7      -0.1      0.00      0.21      -2.40    24%  crushing
C1        19.5      -0.3      0.00      0.23      -2.08    10%  crushing
C2        22.5      -0.3      0.00      0.29      -2.14    10%  crushing
D1         0.0       0.0      0.00      0.00                    has failed
D2         0.0       0.0      0.00      0.00                    has failed

Order of failure as the load rises
   Pile  Fails by   At
1  D1    detaching  permanent + 0.779 x traffic
2  D2    detaching  permanent + 0.787 x traffic
3  C1    detaching  permanent + 1.526 x traffic
4  C2    detaching  the same load
5  A1    bending    the same load
6  A2    bending    the same load
The wall has no balance at permanent + 1.526 x traffic.

Loss of decayed piles under the given load
The wall has no reserve, since the load isn't allowable.

Parking of crane
Spot m  Allowable  Highest allowable load       Can lose
-1.000  yes        permanent + 7.325 x traffic  1 or more
-0.600  yes        permanent + 5.542 x traffic  1 or more
-0.200  yes        permanent + 1.892 x traffic  0
 0.200  yes        permanent + 1.104 x traffic  0
 0.600  no         permanent + 0.778 x traffic  -
It may park from -1.000 to -0.600 m with 1 pile to spare.
