An invented canal wall, a slice of 2.2 m

The given load is ALLOWABLE.
Highest allowable load: permanent + 1000000.000 x traffic.
No higher load was tried.

Under the given load
The cap moves 7.0 mm toward the canal and 1.3 mm down, and tilts 0.09 mrad.
Its largest movement at a pile head is 7.1 mm.
Pile  Axial kN  Shear kN  Head kNm  Peak kNm  Peak at m  Usage  Nearest failure
A1        24.9       0.1      0.00      0.31      -2.55    22%  crushing
A2        33.2       0.2      0.00      0.52      -2.73    21%  crushing
B1        17.6       0.4      0.00      0.55      -2.40    18%  bending
B2        22.8       0.6      0.00      0.86      -2.40    18%  bending
C1        20.4       1.1      0.00      0.97      -2.08    19%  bending
C2        23.5       1.3      0.00      1.21      -2.14    19%  bending
D1        21.6       3.1      0.00      1.82      -2.09    17%  bending
D2        21.6       3.1      0.00      1.82      -2.09    17%  bending

Order of failure as the load rises
No pile fails while the wall has a balance.
The wall still stands at the highest load tried.

Loss of decayed piles under the given load
The wall can lose any 1 of its 6 decayed piles.
It may be able to lose more. To find out, raise --trials.
