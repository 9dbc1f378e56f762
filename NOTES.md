# Notes

## Open questions about the spec

There are none.

## Rules that must always hold

1. A load whose solution doesn't converge to a stable balance is never reported as allowable.
2. Nor is a load that breaks a pile, pulls a joint harder than its `joint_tension_kn`, or moves the cap further than the engineer permits. No load on the way up to an allowable one is more than 1% over any of those limits.
3. A wall with ordinary piles and soil, with or without shaft friction, isn't refused a balance that another weight of the same truck shows it has. The exception is a sliver of load with no stable balance: a run that meets one refuses that load, even if another weight of truck steps over it.
4. The piles' reported forces balance the loads on the cap, as it stands tilted.
5. A failed pile appears once in the failure order, and carries nothing afterward.
6. A pile is listed at a load only if it fails under that load or some fraction of it, and never at or below a load that's allowable for the wall.
7. The wall is never said to be able to lose more piles than it can, whichever decayed piles they are.
8. Every unchecked joint that's pulled in an accepted case is named.
9. A wall never gets a better verdict, highest allowable load or count of losses than it would with one of its several vehicles taken out of the file, or with the vehicle of its parking strip fixed at any one spot.
10. Entering the advised stretch as the strip, with the same step, trials and bed, gives an allowable wall that can lose `spare_piles`.
11. Every result of a run is for the bed where `--bed` puts it, including the losses and each parking spot. A wall is refused unless the soil layers cover each pile's buried length there, without gaps or overlaps.

## Other rules

### The file

- A wall needs at least one pile, and a traffic load that isn't zero. Piles' names must differ.
- A field that's unknown or out of its range is refused. The ranges catch wrong units, so a diameter is from 10 to 5,000 mm.
- A `parking` or a `joint_tension_kn` that's null counts as left out.
- Layers may come in any order, and may have gaps or overlaps where no pile passes through them, such as above a lowered bed.
- A pile whose head is below the ground is buried from its head.
- Each `ground_m` has to be in its range and above its pile's tip in the file too, whatever `--bed` is.
- `--bed` goes by the number's value, so 0.5000 and 5e-1 are 0.5, and -0 is 0.
- A moved bed that reaches a tip, or leaves the range of -1,000 to 1,000 m, is refused for the first such pile in the file. If it does both there, the message names the tip.

### The model

- A tip that's exactly on a boundary bears on the layer with the lower tip limit. Soil never pulls on a tip.
- The soil acts on a pile's remaining diameter, and not on its decayed shell.
- A joint's usage is the axial pull at the head over its `joint_tension_kn`. A pile that has detached carries nothing afterward, not even a push.
- A cap on one hinge has no balance, even if its load hangs below the hinge.
- The traffic is raised to at most a million times what's given.

### Vehicles and spots

- A vehicle's place in the file is that of its first traffic load. A permanent load is no part of a vehicle, whatever its name.
- A vehicle whose loads are zero is still a vehicle, and its load nearest the canal marks its spot even if that load is zero.
- Of equally bad choices, the one with most vehicles governs, then the one whose vehicles come first in the file, and then the spot nearest the canal. If the wall fails under its permanent loads, every choice is as bad.
- The report names the governing traffic if the file has several vehicles or a strip. The JSON always does, as `vehicles`, with a `spot_m` that's null unless the moving vehicle is among them.
- Each spot gets all of the trials, and a trial is one choice of piles under every choice of vehicles.
- A spot whose trials ran out is good only if the count that it had reached is at least `spare_piles`.
- Of equally long stretches, the furthest from the canal is advised. A stretch may be a single spot, as in "from -0.300 to -0.300 m".

### The results

- Unless `--bed` is 0, the report says so below the wall's name. The JSON always has it, as `bed_m`.
- If there's no balance under the given load, the report shows the forces under the highest allowable one.
- The heads of failed and lost piles still count for the limit on movement. The largest movement, `largest_mm` in the JSON, is said to be "under a weight" only if that point moves at least a nanometer more than every head.
- An unchecked joint counts as pulled if its Axial would print as negative, so a pull that rounds to 0.0 isn't named. They're named in the file's order, and the JSON always lists the verdict's as `unchecked_joints`. Raising `--trials` can name more.
- An overload that's found between two thousandths of load is listed at the higher.
- If several piles fail within the same thousandth of load, the one with the highest usage goes first, and of equals the first in the file.
- The piles that one failure brings down are listed in the order in which they fail as that same load, permanent and traffic together, is put on again from zero. The traffic isn't taken away after a failure.
- The order of failure ends when the wall has no balance, so the last piles may not be in it.
- Losses are counted only for a wall that's allowable with all of its piles. A spot that's allowable gets its own count, even if other spots aren't.
- Piles that the wall can't lose are named with the vehicles and the spot that govern without them, as `losses.fatal` in the JSON.
- With a strip, they're the first choice, in the order of the trials, that it can't lose at some spot.
- The JSON has a strip's rows and advice as `parking`, with `vehicle`, `spots` and `may_park`.
