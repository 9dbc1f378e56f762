An invented canal wall, a slice of 2.2 m
The canal bed is 1.500 m lower than in the file.

The given load is NOT ALLOWABLE.
Highest allowable load: permanent + 0.692 x traffic.
At permanent + 0.693 x traffic, the cap moves more than 50 mm.

Under the given load
The cap moves 59.6 mm toward the canal and 0.8 mm down, and tilts -2.25 mrad.
Its largest movement at a pile head is 59.7 mm.
Pile  Axial kN  Shear kN  Head kNm  Peak kNm  Peak at m  Usage  Nearest failure
A1        53.7      -0.6      0.00      1.27      -3.45    61%  crushing
A2        71.7      -0.6      0.00      2.19      -3.89    62%  bending
B1       -10.3       1.0      0.00      2.03      -3.65    41%  bending
B2       -12.7       1.5      0.00      3.33      -3.81    43%  bending
C1        18.5       1.2      0.00      3.68      -3.31    51%  bending
C2        21.7       1.7      0.00      4.78      -3.43    51%  bending
D1        51.7       2.7      0.00      7.42      -3.05    67%  bending
D2        51.7       2.7      0.00      7.42      -3.05    67%  bending
Joints in tension that weren't checked: B1, B2.

Order of failure as the load rises
   Pile  Fails by  At
1  D1    bending   permanent + 1.888 x traffic
2  D2    bending   the same load
3  C2    bending   the same load
4  C1    bending   the same load
5  B2    bending   the same load
6  B1    bending   the same load
The wall has no balance at permanent + 1.888 x traffic.

Loss of decayed piles under the given load
The wall has no reserve, since the load isn't allowable.
