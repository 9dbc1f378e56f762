An invented canal wall, a slice of 2.2 m

The given load is ALLOWABLE.
Highest allowable load: permanent + 3.148 x traffic.
At permanent + 3.149 x traffic, pile A1 fails by crushing.
These results rest on unchecked joints in tension: D1, D2.

Under the given load
The cap moves 0.1 mm toward the canal and 2.8 mm down, and tilts 2.40 mrad.
Its largest movement at a pile head is 5.9 mm.
Pile  Axial kN  Shear kN  Head kNm  Peak kNm  Peak at m  Usage  Nearest failure
A1        55.3       0.0      0.00      0.04      -2.55    34%  crushing
A2        73.3       0.0      0.00      0.06      -2.59    32%  crushing
B1        47.3       0.0      0.00      0.01      -2.26    23%  crushing
B2        61.3       0.0      0.00      0.01      -2.40    22%  crushing
C1        28.6       0.0      0.00      0.01      -2.08    11%  crushing
C2        33.0       0.0      0.00      0.01      -2.14    11%  crushing
D1        -6.3       0.0      0.00      0.02      -1.95     3%  tearing
D2        -6.3       0.0      0.00      0.02      -1.95     3%  tearing
Joints in tension that weren't checked: D1, D2.

Order of failure as the load rises
   Pile  Fails by     At
1  A1    crushing     permanent + 3.149 x traffic
2  A2    crushing     the same load
3  B1    crushing     the same load
4  D1    pulling out  the same load
5  D2    pulling out  the same load
6  B2    crushing     the same load
The wall has no balance at permanent + 3.149 x traffic.

Loss of decayed piles under the given load
The wall can lose any 2 of its 6 decayed piles.
It can't lose A1 + A2 + B1.
At permanent + 0.912 x traffic, pile B2 fails by crushing.
