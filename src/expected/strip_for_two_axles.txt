An invented canal wall, a slice of 2.2 m

The given load is NOT ALLOWABLE.
Highest allowable load: permanent + 0.893 x traffic.
At permanent + 0.894 x traffic, the cap moves more than 50 mm.
Governing traffic: truck at -1.200 m.

No balance was found under the given load.

Under the highest allowable load
The cap moves 49.4 mm toward the canal and 3.3 mm down, and tilts -2.99 mrad.
Its largest movement at a pile head is 49.9 mm.
Pile  Axial kN  Shear kN  Head kNm  Peak kNm  Peak at m  Usage  Nearest failure
A1        54.4       0.0      0.00      2.27      -2.55    85%  bending
A2        72.7       0.6      0.00      3.73      -2.73    84%  bending
B1        16.1       2.5      0.00      3.57      -2.40    69%  bending
B2        21.7       3.8      0.00      5.44      -2.56    67%  bending
C1        57.1       4.9      0.00      6.10      -2.23    94%  bending
C2        66.5       6.1      0.00      7.57      -2.30    92%  bending
D1        94.0      12.6      0.00     10.75      -2.23    96%  bending
D2        94.0      12.6      0.00     10.75      -2.23    96%  bending

Order of failure as the load rises
   Pile  Fails by  At
1  D1    bending   permanent + 0.932 x traffic
2  D2    bending   the same load
3  C1    bending   the same load
4  C2    bending   the same load
5  B1    bending   the same load
6  B2    bending   the same load
The wall has no balance at permanent + 0.932 x traffic.

Loss of decayed piles under the given load
The wall has no reserve, since the load isn't allowable.

Parking of truck
Spot m  Allowable  Highest allowable load       Can lose
-1.200  no         permanent + 0.893 x traffic  -
-0.950  no         permanent + 0.957 x traffic  -
-0.700  yes        permanent + 1.020 x traffic  0
-0.450  yes        permanent + 1.014 x traffic  0
-0.200  yes        permanent + 1.008 x traffic  0
 0.050  yes        permanent + 1.001 x traffic  0
 0.300  no         permanent + 0.993 x traffic  -
It may park from -0.700 to 0.050 m.
