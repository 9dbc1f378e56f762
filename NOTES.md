# Notes

## Open questions about the spec

- May a wall rock through a sliver of load at which it has no stable balance? That happens when a cap on pinned piles without friction tips over one row, and was seen only under traffic that lifts it. Rules 1 and 15 clash there. For now a run that meets the sliver refuses the load, though another weight of truck may step over it.

## Rules that must always hold

1. A load whose solution doesn't converge is never reported as allowable.
2. Nor is a load whose balance is unstable, that breaks a pile, or that moves the cap further than the engineer permits.
3. The piles' reported forces balance the loads on the cap, as it stands tilted.
4. A failed pile appears once in the failure order, and carries nothing afterward.
5. A wall is refused unless the soil layers cover each pile's buried length, with the bed where the run puts it, without gaps or overlaps.
6. The wall is never said to be able to lose more piles than it can, whichever decayed piles they are.
7. No pile is listed as failing at or below a load that's allowable for the wall.
8. A pile is listed at a load only if it fails under that load or some fraction of it.
9. No load is allowable if it pulls a joint harder than that joint's `joint_tension_kn`.
10. Taking one of several vehicles out of the file never turns an allowable wall into one that isn't, and never lowers its highest allowable load or the number of piles that it can lose.
11. A wall with a parking strip never gets a better verdict, highest allowable load or count of losses than with the vehicle fixed at any one spot.
12. Entering the advised stretch as the strip, with the same step, trials and bed, gives an allowable wall that can lose `spare_piles`.
13. Every result of a run is for the moved bed, including the losses and each parking spot.
14. Without `--bed`, or with 0, the report and the speed are those of the file as it's written.
15. A wall with ordinary piles and soil, with or without shaft friction, isn't refused a balance that another weight of the same truck shows it has.
16. No load on the way up to an allowable one takes a pile, a joint or the movement more than 1% over its limit.
17. Every unchecked joint that's pulled in an accepted case is named.

## Other rules

- The permanent loads go on first, and then only the traffic rises.
- Loads, strengths and soil values are design values, and get no safety factors.
- One failed pile makes a load not allowable, even if the rest hold.
- A pile is decayed unless it's marked as sound, and "can lose 2" means any 2 decayed piles.
- The wall is a plane slice. Nothing moves along the canal, and no load spreads to the next slice.
- Swaying has no margin: a wall is allowable right up to the load at which it sways or topples.
- A tip gets its layer's whole resistance, at any depth in that layer.
- An overload of at most 1% that comes and goes may be missed. One that's found between two thousandths of load is listed at the higher.
- The limit on movement holds at every pile head in the file, failed and lost ones too, and under each permanent load with a `down_kn` above 0 that stands beyond them all. The report says "under a weight" only if that point moves at least a nanometer more than every head.
- A joint's usage is the axial pull at the head over its `joint_tension_kn`, whether it's pinned or fixed. Above 100% the pile fails by detaching, and like any failed pile it carries nothing afterward, not even a push.
- A joint whose `joint_tension_kn` is left out or null holds any pull. It's named below the table of forces if its Axial is printed as negative, so a pull that rounds to 0.0 isn't named. The verdict's line goes by the same rounding.
- A choice of lost piles is an accepted case only if the wall, or that spot, is said to be able to lose that many. So raising `--trials` can name more joints.
- A wall needs at least one pile, and a traffic load that isn't zero. Piles' names must differ.
- A vehicle's place in the file is that of its first traffic load. A permanent load is no part of a vehicle, whatever its name.
- A vehicle whose loads are zero is still a vehicle. But a file that has no other traffic is refused, and gets no verdict.
- If the wall fails under its permanent loads, every choice of vehicles is as bad, so all of them together govern, at the spot nearest the canal.
- A `parking` that's null counts as left out.
- A vehicle's load nearest the canal marks its spot, even if that load is zero.
- The piles that a wall with a strip can't lose are the first choice, in the order of the trials, that it can't lose at some spot.
- A spot whose trials ran out is good only if the count that it had reached is at least `spare_piles`.
- A stretch may be a single spot, as in "from -0.300 to -0.300 m".
- A field that's unknown or out of its range is refused. The ranges catch wrong units, so a diameter is from 10 to 5,000 mm. A pile that's gone is left out of the file.
- Layers may come in any order, and may have gaps or overlaps where no pile passes through them.
- A pile whose head is below the ground is buried from its head.
- Raising the bed adds no soil to the layers. If that buries a pile where there's no layer, or where two overlap, the run is refused.
- A gap or an overlap that lies wholly above a lowered bed isn't refused. But each `ground_m` has to be in its range and above its pile's tip in the file too, whatever `--bed` is.
- `--bed` goes by the number's value, so 0.5000 and 5e-1 are 0.5, and -0 is 0.
- A bed that would take a `ground_m` both below its range and below a tip is refused for the tip.
- A tip that's exactly on a boundary bears on the layer with the lower tip limit. Soil never pulls on a tip.
- A cap on one hinge has no balance, even if its load hangs below the hinge.
- The soil acts on a pile's remaining diameter, and not on its decayed shell.
- If several piles fail within the same thousandth of load, the one with the highest usage goes first, and of equals the first in the file.
- The piles that one failure brings down are listed in the order in which they fail as that same load, permanent and traffic together, is put on again from zero. The traffic isn't taken away after a failure.
- The order of failure ends when the wall has no balance, so the last piles may not be in it.
- The traffic is raised to at most a million times what's given.
- If there's no balance under the given load, the report shows the forces under the highest allowable one.
- Losses are counted only for a wall that's allowable with all of its piles. A spot that's allowable gets its own count, even if other spots aren't.
