An invented canal wall, a slice of 2.2 m

The given load is NOT ALLOWABLE.
Highest allowable load: none.
At 0.001 x permanent, no traffic, the solution doesn't converge to a stable balance.

No balance was found under the given load.

Order of failure as the load rises
No pile fails while the wall has a balance.
The wall has no balance at 0.001 x permanent, no traffic.

Loss of decayed piles under the given load
The wall has no reserve, since the load isn't allowable.
