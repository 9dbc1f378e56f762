An invented canal wall, a slice of 2.2 m

The given load is NOT ALLOWABLE.
Highest allowable load: permanent + 0.848 x traffic.
At permanent + 0.849 x traffic, pile D1 fails by detaching.

Under the given load
The cap moves -1.6 mm toward the canal and 2.5 mm down, and tilts 3.11 mrad.
Its largest movement at a pile head is 6.7 mm.
Pile  Axial kN  Shear kN  Head kNm  Peak kNm  Peak at m  Usage  Nearest failure
A1        58.1       0.0      0.00      0.12      -2.55    37%  crushing
A2        77.0       0.0      0.00      0.20      -2.59    36%  crushing
B1        47.6      -0.1      0.00      0.14      -2.26    25%  crushing
B2        61.7      -0.1      0.00      0.21      -2.40    24%  crushing
C1        19.5      -0.3      0.00      0.23      -2.08    10%  crushing
C2        22.5      -0.3      0.00      0.29      -2.14    10%  crushing
D1         0.0       0.0      0.00      0.00                    has failed
D2         0.0       0.0      0.00      0.00                    has failed

Order of failure as the load rises
   Pile  Fails by   At
1  D1    detaching  permanent + 0.849 x traffic
2  D2    detaching  the same load
3  A1    crushing   permanent + 1.940 x traffic
4  A2    crushing   the same load
5  B1    crushing   the same load
6  B2    crushing   the same load
The wall has no balance at permanent + 1.940 x traffic.

Loss of decayed piles under the given load
The wall has no reserve, since the load isn't allowable.
