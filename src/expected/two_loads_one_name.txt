An invented canal wall, a slice of 2.2 m

The given load is ALLOWABLE.
Highest allowable load: permanent + 1.029 x traffic.
At permanent + 1.030 x traffic, the cap moves more than 20 mm.

Under the given load
The cap moves 19.2 mm toward the canal and 2.6 mm down, and tilts -0.74 mrad.
Its largest movement at a pile head is 19.5 mm.
Pile  Axial kN  Shear kN  Head kNm  Peak kNm  Peak at m  Usage  Nearest failure
A1        41.9       0.2      0.00      0.88      -2.55    45%  crushing
A2        55.7       0.4      0.00      1.45      -2.73    44%  crushing
B1        27.3       1.0      0.00      1.50      -2.40    39%  bending
B2        35.5       1.5      0.00      2.31      -2.40    38%  bending
C1        43.0       2.4      0.00      2.57      -2.23    47%  bending
C2        49.6       3.0      0.00      3.20      -2.14    46%  bending
D1        56.5       7.0      0.00      4.70      -2.09    45%  bending
D2        56.5       7.0      0.00      4.70      -2.09    45%  bending

Order of failure as the load rises
   Pile  Fails by  At
1  C1    bending   permanent + 2.375 x traffic
2  C2    bending   the same load
3  D1    bending   the same load
4  D2    bending   the same load
5  B1    bending   the same load
6  B2    bending   the same load
The wall has no balance at permanent + 2.375 x traffic.

Loss of decayed piles under the given load
The wall can't be relied on to lose even 1 of its 6 decayed piles.
It can't lose A1.
At permanent + 0.820 x traffic, the cap moves more than 20 mm.
