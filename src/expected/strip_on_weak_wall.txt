An invented canal wall, a slice of 2.2 m

The given load is NOT ALLOWABLE.
Highest allowable load: 0.729 x permanent, no traffic.
At 0.730 x permanent, no traffic, the cap moves more than 5 mm.
Governing traffic: skip + truck at -1.000 m.

Under the given load
The cap moves 9.9 mm toward the canal and 2.1 mm down, and tilts 0.69 mrad.
Its largest movement at a pile head is 10.3 mm.
Pile  Axial kN  Shear kN  Head kNm  Peak kNm  Peak at m  Usage  Nearest failure
A1        42.8       0.1      0.00      0.44      -2.55    36%  crushing
A2        56.8       0.2      0.00      0.73      -2.59    35%  crushing
B1        30.6       0.5      0.00      0.79      -2.40    28%  crushing
B2        39.7       0.8      0.00      1.22      -2.40    28%  crushing
C1        28.8       1.4      0.00      1.36      -2.08    27%  bending
C2        33.2       1.8      0.00      1.70      -2.14    26%  bending
D1        22.0       4.2      0.00      2.52      -2.09    22%  bending
D2        22.0       4.2      0.00      2.52      -2.09    22%  bending

Order of failure as the load rises
   Pile  Fails by     At
1  A1    crushing     permanent + 5.035 x traffic
2  A2    crushing     the same load
3  B1    crushing     the same load
4  B2    crushing     the same load
5  D1    pulling out  the same load
6  D2    pulling out  the same load
The wall has no balance at permanent + 5.035 x traffic.

Loss of decayed piles under the given load
The wall has no reserve, since the load isn't allowable.

Parking of truck
Spot m  Allowable  Highest allowable load         Can lose
-2.000  no         0.729 x permanent, no traffic  -
-1.500  no         0.729 x permanent, no traffic  -
-1.000  no         0.729 x permanent, no traffic  -
It may park nowhere in this strip.
