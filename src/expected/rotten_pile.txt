An invented canal wall, a slice of 2.2 m

The given load is NOT ALLOWABLE.
Highest allowable load: 0.533 x permanent, no traffic.
At 0.534 x permanent, no traffic, pile A1 fails by buckling.

Under the given load
The cap moves 15.2 mm toward the canal and 2.1 mm down, and tilts 0.23 mrad.
Its largest movement at a pile head is 15.4 mm.
Pile  Axial kN  Shear kN  Head kNm  Peak kNm  Peak at m  Usage  Nearest failure
A1         0.0       0.0      0.00      0.00                    has failed
A2        57.7       0.3      0.00      1.15      -2.73    41%  crushing
B1        27.0       0.8      0.00      1.20      -2.40    33%  bending
B2        35.0       1.2      0.00      1.85      -2.40    33%  bending
C1        30.2       2.1      0.00      2.05      -2.08    36%  bending
C2        34.9       2.6      0.00      2.55      -2.14    35%  bending
D1        30.4       6.0      0.00      3.76      -2.09    32%  bending
D2        30.4       6.0      0.00      3.76      -2.09    32%  bending

Order of failure as the load rises
   Pile  Fails by  At
1  A1    buckling  0.534 x permanent, no traffic
2  A2    bending   permanent + 4.416 x traffic
3  B1    bending   the same load
4  B2    bending   the same load
5  C1    bending   the same load
6  C2    crushing  the same load
The wall has no balance at permanent + 4.416 x traffic.

Loss of decayed piles under the given load
The wall has no reserve, since the load isn't allowable.
