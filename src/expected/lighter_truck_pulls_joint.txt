four piles

The given load is NOT ALLOWABLE.
Highest allowable load: permanent + 0.781 x traffic.
At permanent + 0.782 x traffic, pile B fails by detaching.

Under the given load
The cap moves -44.7 mm toward the canal and 15.3 mm down, and tilts -10.08 mrad.
Its largest movement at a pile head is 54.0 mm.
Pile  Axial kN  Shear kN  Head kNm  Peak kNm  Peak at m  Usage  Nearest failure
A         -8.9      -3.1      0.00      3.68      -2.67    44%  bending
B          0.0       0.0      0.00      0.00                    has failed
C         67.7      -3.7      0.00      7.29      -2.80    58%  bending
D        112.9     -16.4     21.09     21.09      -1.00    79%  sinking
Joints in tension that weren't checked: A.

Order of failure as the load rises
   Pile  Fails by   At
1  B     detaching  permanent + 0.782 x traffic
2  D     sinking    permanent + 1.050 x traffic
3  C     bending    the same load
The wall has no balance at permanent + 1.050 x traffic.

Loss of decayed piles under the given load
The wall has no reserve, since the load isn't allowable.
