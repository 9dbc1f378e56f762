piles in deep water

The given load is ALLOWABLE.
Highest allowable load: permanent + 1.683 x traffic.
At permanent + 1.684 x traffic, the solution doesn't converge to a stable balance.

Under the given load
The cap moves 0.0 mm toward the canal and 2.0 mm down, and tilts 0.00 mrad.
Its largest movement at a pile head is 2.0 mm.
Pile  Axial kN  Shear kN  Head kNm  Peak kNm  Peak at m  Usage  Nearest failure
A         40.0       0.0      0.00      0.00               12%  crushing
B         40.0       0.0      0.00      0.00               12%  crushing

Order of failure as the load rises
No pile fails while the wall has a balance.
The wall has no balance at permanent + 1.684 x traffic.

Loss of decayed piles under the given load
No pile is decayed.
