An invented canal wall, a slice of 2.2 m
The canal bed is 0.300 m higher than in the file.

The given load is ALLOWABLE.
Highest allowable load: permanent + 6.229 x traffic.
At permanent + 6.230 x traffic, pile C1 fails by bending.
These results rest on unchecked joints in tension: D1, D2.

Under the given load
The cap moves 9.0 mm toward the canal and 1.8 mm down, and tilts -0.13 mrad.
Its largest movement at a pile head is 9.2 mm.
Pile  Axial kN  Shear kN  Head kNm  Peak kNm  Peak at m  Usage  Nearest failure
A1        29.1       0.2      0.00      0.49      -2.42    28%  crushing
A2        38.7       0.4      0.00      0.79      -2.45    28%  crushing
B1        21.6       0.8      0.00      0.85      -2.12    25%  bending
B2        28.0       1.2      0.00      1.28      -2.25    24%  bending
C1        28.4       2.1      0.00      1.40      -1.92    27%  bending
C2        32.8       2.6      0.00      1.72      -1.97    27%  bending
D1        33.6       5.1      0.00      2.37      -2.09    24%  bending
D2        33.6       5.1      0.00      2.37      -2.09    24%  bending

Order of failure as the load rises
   Pile  Fails by  At
1  C1    bending   permanent + 6.230 x traffic
2  C2    bending   the same load
3  D1    bending   the same load
4  D2    bending   the same load
5  B1    bending   the same load
6  B2    bending   the same load
The wall has no balance at permanent + 6.230 x traffic.

Loss of decayed piles under the given load
The wall can lose any 3 of its 6 decayed piles.
It can't lose A1 + A2 + B1 + B2.
At permanent + 0.655 x traffic, the cap moves more than 50 mm.
