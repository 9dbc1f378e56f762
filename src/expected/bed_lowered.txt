An invented canal wall, a slice of 2.2 m
The canal bed is 0.500 m lower than in the file.

The given load is ALLOWABLE.
Highest allowable load: permanent + 2.669 x traffic.
At permanent + 2.670 x traffic, the cap moves more than 50 mm.

Under the given load
The cap moves 24.8 mm toward the canal and 1.4 mm down, and tilts -0.80 mrad.
Its largest movement at a pile head is 24.9 mm.
Pile  Axial kN  Shear kN  Head kNm  Peak kNm  Peak at m  Usage  Nearest failure
A1        37.0       0.0      0.00      0.85      -3.06    42%  crushing
A2        49.2       0.2      0.00      1.45      -3.02    41%  crushing
B1        11.5       0.7      0.00      1.43      -2.81    30%  bending
B2        15.1       1.2      0.00      2.28      -2.87    30%  bending
C1        25.1       1.6      0.00      2.56      -2.54    40%  bending
C2        29.1       2.1      0.00      3.24      -2.62    39%  bending
D1        39.5       4.5      0.00      5.08      -2.36    44%  bending
D2        39.5       4.5      0.00      5.08      -2.36    44%  bending

Order of failure as the load rises
   Pile  Fails by  At
1  D1    bending   permanent + 3.404 x traffic
2  D2    bending   the same load
3  C1    bending   the same load
4  C2    bending   the same load
5  B1    bending   the same load
6  B2    bending   the same load
The wall has no balance at permanent + 3.404 x traffic.

Loss of decayed piles under the given load
The wall can lose any 1 of its 6 decayed piles.
It can't lose A1 + A2.
At permanent + 0.759 x traffic, the cap moves more than 50 mm.
