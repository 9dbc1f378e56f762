An invented canal wall, a slice of 2.2 m

The given load is NOT ALLOWABLE.
Highest allowable load: permanent + 0.829 x traffic.
At permanent + 0.830 x traffic, the cap moves more than 20 mm.
Governing traffic: truck.

Under the given load
The cap moves 22.8 mm toward the canal and 1.9 mm down, and tilts -1.66 mrad.
Its largest movement at a pile head is 23.2 mm.
Pile  Axial kN  Shear kN  Head kNm  Peak kNm  Peak at m  Usage  Nearest failure
A1        29.3       0.3      0.00      1.03      -2.68    41%  bending
A2        39.1       0.7      0.00      1.71      -2.73    41%  bending
B1        12.9       1.3      0.00      1.74      -2.40    36%  bending
B2        17.0       2.0      0.00      2.68      -2.40    35%  bending
C1        38.0       2.9      0.00      3.01      -2.23    50%  bending
C2        43.9       3.6      0.00      3.74      -2.30    49%  bending
D1        62.8       7.9      0.00      5.49      -2.09    52%  bending
D2        62.8       7.9      0.00      5.49      -2.09    52%  bending

Order of failure as the load rises
   Pile  Fails by  At
1  D1    bending   permanent + 2.105 x traffic
2  D2    bending   the same load
3  C1    bending   the same load
4  C2    bending   the same load
5  B1    bending   the same load
6  B2    bending   the same load
The wall has no balance at permanent + 2.105 x traffic.

Loss of decayed piles under the given load
The wall has no reserve, since the load isn't allowable.
