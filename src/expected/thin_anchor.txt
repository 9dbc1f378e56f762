a thin anchor pile

The given load is ALLOWABLE.
Highest allowable load: permanent + 1.377 x traffic.
At permanent + 1.378 x traffic, pile B fails by tearing.
These results rest on unchecked joints in tension: B.

Under the given load
The cap moves 0.0 mm toward the canal and -2.1 mm down, and tilts 9.51 mrad.
Its largest movement at a pile head is 6.9 mm.
Pile  Axial kN  Shear kN  Head kNm  Peak kNm  Peak at m  Usage  Nearest failure
A        105.0       0.0      0.00      0.00               14%  crushing
B        -15.0       0.0      0.00      0.00               66%  tearing
Joints in tension that weren't checked: B.

Order of failure as the load rises
   Pile  Fails by  At
1  B     tearing   permanent + 1.378 x traffic
The wall has no balance at permanent + 1.378 x traffic.

Loss of decayed piles under the given load
No pile is decayed.
