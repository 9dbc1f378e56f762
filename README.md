# quay

Works out how the piles under an old quay wall share its load, whether the wall can carry its traffic, in which order the piles would fail, how many decayed piles it can lose, and where a vehicle may park.

    stet release -o out/quay               # builds it
    out/quay examples/canal.json           # prints examples/canal.txt
    out/quay --json examples/canal.json    # the same results, and the forces before each failure
    out/quay --trials 10 - < examples/canal.json
    out/quay --bed -0.5 examples/canal.json    # with the canal bed half a meter lower

It exits with 0 if the given load is allowable, 1 if it isn't, 2 for bad input and 3 if its output was lost (141 if that's because a pipe was closed).

**It adds no safety factors, so enter design values.** The example's numbers are invented, and the model hasn't been calibrated against load tests on real walls.

## The input

A JSON file describes one slice of a wall: its piles, and the loads on just that slice. Start from [examples/canal.json](examples/canal.json). `x_m` rises toward the canal. Levels rise upward from a datum such as NAP, and have at most three decimals. Fields in brackets are optional.

| Where | Field | Meaning |
|-|-|-|
| wall | `name`, `timber`, `layers`, `piles`, `loads` | |
| | `max_movement_mm` | how far the cap may move, under all the loads together, at any pile head and under any permanent weight beyond the heads |
| | [`parking`] | a strip in which one vehicle may stand anywhere |
| timber | `modulus_mpa` | stiffness |
| | `bending_mpa`, `compression_mpa`, `tension_mpa`, `shear_mpa` | strengths |
| layer | `name`, `top_m`, `bottom_m` | Layers must cover each pile's buried length, without gaps or overlaps. |
| | `lateral`, `shaft`, `tip` | the springs on a pile's width, circumference and end |
| spring | `stiffness_kn_m3`, `limit_kpa` | At a movement y, the stress is y / (1 / stiffness + \|y\| / limit). A shaft's or a tip's limit may be 0. |
| pile | `name`, `x_m`, `head_m`, `tip_m` | where its head is, and the level of its tip |
| | `ground_m` | the level of the ground or the canal bed at this pile |
| | `diameter_mm`, [`tip_diameter_mm`] | the sound wood that remains, at the head and, if it tapers, at the tip |
| | [`slant_degrees`] | from upright, and positive if the tip is nearer the canal than the head |
| | [`joint`] | `"pinned"`, the default, or `"fixed"` to the cap |
| | [`joint_tension_kn`] | how hard the cap may pull on the head, pinned or fixed, from 0.01 to 10,000. Enter 0.01 for a floor that only rests on the pile. Without it, the joint holds any pull. |
| | [`lateral_factor`] | from 0.01 to 1, to weaken the soil on a slope or in another pile's shadow |
| | [`sound`] | `true` if it isn't decayed, and so can't be lost |
| load | `name`, `kind` | `"permanent"` or `"traffic"`. Traffic loads with exactly the same name are one vehicle, and a file may have up to six vehicles. |
| | `x_m`, `level_m` | where it acts |
| | [`down_kn`], [`toward_canal_kn`], [`moment_knm`] | A positive moment tips the wall toward the canal. |
| parking | `vehicle` | the name of the vehicle that moves |
| | `from_m`, `to_m`, [`step_m`] | Its spots are `from_m`, each whole step beyond it that's below `to_m`, and `to_m`: at most 50, with at most three decimals. The step is 0.25 by default. |
| | [`spare_piles`] | how many piles the wall has to be able to lose at a good spot, from 0, the default, to the number of decayed piles |

Three things are up to you:
- **Leave a pile that's gone out of the file.**
- **Enter a wall's being out of plumb as a sideways load.** The piles are taken as perfectly straight, and swaying has no margin. The table doesn't show that it's near either: a wall with 6 mm of movement and no usage above 33% can be 2% short of having no balance. For a wall that leans 1 in 200, give each weight a `toward_canal_kn` of 0.5% of its `down_kn`.
- **Enter a tip's resistance as a value averaged around the tip, or add a weaker transition layer.** A tip gets its layer's whole resistance at any depth, even a millimeter into it. With its tips at -12, the example carries 3.774 times its truck, and at -12.001 it carries 4.823 times.

### A parking strip

    "parking": { "vehicle": "parked truck", "from_m": -2.6, "to_m": 0, "step_m": 0.75, "spare_piles": 3 }

A spot is the `x_m` of the vehicle's load nearest the canal. Its other loads keep their spacing behind that one, and nothing else moves. Its position in the file isn't assessed unless it's a spot.

- **Nothing between the spots is checked,** even within the stretch where it may park. Use a smaller step where the results change quickly.
- **The vehicle must stay over the floor.** Its whole load always goes on the cap, wherever it stands, so keep all of its loads on the floor at both ends of the strip. That isn't checked, and the advised stretch may run out over the canal if the strip does.

### Moving the canal bed

`--bed M` adds M meters to every pile's `ground_m` for one run, so a negative M lowers the bed and a positive one raises it. M is from -20 to 20, has at most three decimals, and is 0 by default. The piles, the layers and the loads stay as they are, and a pile whose head is then below the ground is buried from its head. Every result is for the moved bed, including the losses and each parking spot. Unless M is 0, the report says so below the wall's name, and the JSON always has M as `bed_m`.

- **It doesn't change the earth pressure,** which is still yours to enter as a load. If a lower bed means more pressure on the wall, edit that load too.
- **A raised bed is made of the file's layers,** and not of fresh silt. So 10 cm of silt counts as 10 cm of the top layer, which can be enough to make a wall allowable, and the report doesn't say so. The layers have to cover the length that it buries, without gaps or overlaps, or the run is refused.
- It's also refused if a `ground_m` would leave its range of -1,000 to 1,000, or if the ground would come down to a pile's tip or below it. The message names the first such pile in the file.

## The results

The permanent loads go on first, and then the traffic rises, to the nearest thousandth. A load is **allowable** if, at each step up to it, the solution converges to a stable balance, no pile fails, and the cap stays within `max_movement_mm`. The loads between the steps are searched too, since rising traffic can strain a pile and then relieve it. An overload of at most 1% that comes and goes may be missed.

- **Vehicles** come and go, so every choice of one or more is assessed as if the file held no other traffic. The choice with the lowest highest allowable load governs. Of equals, that's the one with most vehicles, and then the one whose vehicles come first in the file. The verdict, exit code, highest allowable load, forces and order of failure are that choice's, so another choice may load some pile harder than the table shows. The report names it if the file has several vehicles, and the JSON always does, as `vehicles`.
- **Spots.** With a strip, every choice of vehicles is assessed at every spot, and the lowest highest allowable load governs. Of equals, the order of choices decides, and then the spot nearest the canal. The report names the traffic even for one vehicle, as in "truck at -2.600 m". In the JSON, `spot_m` stands beside each `vehicles`, and is null unless the moving vehicle is among them.
- **Movement** is given at the middle of the pile heads. A positive tilt is toward the canal.
- **The limit on movement** holds at every pile head in the file, and under each permanent load that has a `down_kn` above 0 and stands beyond the outermost heads. That point is at the load's `x_m` and the heads' mean level. If it moves more than every head, the report gives its "largest movement under a weight", and that's the JSON's `largest_mm`. The file doesn't give the floor's edges, so **the floor beyond those points isn't checked.**
- **Forces.** Axial, Shear and Head are what the cap exerts on a pile's head, positive in compression and toward the canal. Peak is the largest bending moment along the pile.
- **A pile fails** when its usage passes 100%. That's when axial force and bending together (crushing, tearing, bending) or shear reach the timber's strength, at 90% of its buckling load, when its tip has moved a tenth of its diameter (sinking, pulling out), or when its head is pulled harder than its `joint_tension_kn` (detaching). Usage grows faster than the load, so judge the reserve by the highest allowable load.
- **Joints in tension that weren't checked** are named below the table of forces, if they have no `joint_tension_kn` and show a negative Axial. That line covers only that table.
- **Unchecked joints that the results rest on** are named at the end of the verdict, in the file's order, and the JSON always lists them as `unchecked_joints`. They're the piles without a `joint_tension_kn` whose Axial would print as negative in some accepted case. Those cases come from the wall if it's allowable, or with a strip from each allowable spot. They're under the permanent loads alone and under the given load with each choice of vehicles, with all piles and without each choice of up to as many as that wall or spot is said to be able to lose. **Other loads aren't covered.** Part of the traffic, or more than is given, may pull on other joints, so the highest allowable load and the order of failure can rest on joints that aren't named.
- **The order of failure** ignores the limit on movement. A pile that fails is taken out, which may bring others down at the same load.
  - It's the order under the governing vehicles, at the governing spot. Under other vehicles or at another spot, a pile may fail sooner than the first that's listed, and may not be listed at all. Fix the vehicle at a spot to see the order there.
  - It goes on however far the cap has tilted, though the model only holds for small tilts. Late failures have been listed after tilts of up to 42 degrees. The report doesn't show that, so look at each failure's `before.cap.tilt_mrad` in the JSON.
- **Losses.** "Can lose any 3" means that the given load stayed allowable without each choice of up to three decayed piles, under every choice of vehicles at every spot. Piles that it can't lose are named with the vehicles and the spot that govern without them (`losses.fatal` in the JSON). The search stops after `--trials` choices of piles, 1,024 by default, and then says that the true count may be higher.
- **Where it may park.** With a strip, the report ends with a row for each spot, which has what the file would give with the vehicle fixed there and the same `--trials`. A spot is good if it's allowable and its count of losses is at least `spare_piles`. The last line gives the stretch with most good spots in a row, and of equals the furthest from the canal. `spare_piles` affects only that advice. The verdict and the exit code are for the whole strip, so a wall that isn't allowable may still have a stretch. The JSON has all this as `parking`, with `vehicle`, `spots` and `may_park`.

The example takes under half a second. With the default trials, 16 piles take about 15 seconds, and 96 take over a minute. Each further vehicle doubles the work, which is shared among the cores: the example's wall under six vehicles takes 4 seconds on four. Each spot is as much work again, so with 50 spots the example takes 3 seconds on four cores, and two or three minutes under six vehicles.

The model is a plane slice with a rigid cap that tilts only a little. The loads ride on the cap, so a weight that stands high tips a tilting wall further: give each load its true `level_m`. Each pile is an elastic beam that compression weakens sideways. It leaves out creep, downdrag, crookedness of the piles, a slip of the whole bank, the strength of the floor, a joint's strength in anything but tension, and the shock of a pile's breaking.

## What's proved, and what's tested

The proofs show that the checks below are made, and that the results are put together correctly. They don't show that the mechanics are right, or that the wall which is solved is the one in the file. Those are only tested, as the last list says. The proofs hold for every run that finishes without a panic.

**A load that's called allowable is proved to pass the checks itself. That the lighter loads on the way do is only tested.** The load rises in steps: a quarter of the permanent load, then a quarter of the traffic, and longer steps beyond the given load. Each end of a step is forecast from the other, and the step is halved wherever a forecast is over a limit or far from the truth. That's an estimate, and not a bound. It's weakest for buckling in soil that has all but yielded sideways, where the usage jumps about as the load rises.

A solution is *safe* if it passes these checks, which are made on every solution:
- It has converged: the unbalanced forces on the cap and along the piles add up to at most a millionth of the load.
- It's stable: the piles push the cap back whichever way it's nudged, harder than the loads tip it on, and no pile would spring out of its shape.
- No pile's usage is above 100%, and the cap's movement is within the limit, at every head and under every permanent weight beyond them.

Proved for one wall. With a strip, that's the wall with the vehicle fixed at one spot.
- A wall is assessed only if its piles' names differ, and each pile's buried length lies in exactly one layer at every level. Those two checks refuse no other wall.
- In a safe solution, each pile's head is exactly where the cap puts it, and its forces and usage come from the same deflected shape. Its tip and each point that's checked along it are within their limits. Its joint is pulled no harder than its `joint_tension_kn`, to a millionth of a newton.
- The given load is allowable only if it has a safe solution with every pile standing, under every choice of vehicles.
- The highest allowable load has a safe solution under the governing vehicles, and no choice of vehicles has a lower highest allowable load. It reaches the given load just when that's allowable.
- Taking some of the vehicles away never turns an allowable wall into one that isn't, and never lowers its highest allowable load. Nor does it lower the count of losses, unless the trials run out.
- No failure or loss of balance is listed at or below an allowable load. If one of those limits the load, the order of failure begins with it, a thousandth higher.
- No pile appears twice in the order of failure, and the load in that order never goes down.
- The forces that are shown come from a solution under the governing vehicles that's safe, except that the cap may have moved too far. A pile that has failed carries nothing in it, and each other pile stands exactly once. The forces before a failure are under the load a thousandth below the one that's listed, or under a fraction of the listed load.
- If the wall can lose any N, the given load has a safe solution without each choice of 1 to N decayed piles, under each choice of vehicles.
- A choice of piles that it can't lose has N + 1 decayed piles. Without them, raising the load stopped short of the given load under the vehicles that are named, and no sooner under any others.
- If the wall is allowable, the permanent loads alone have a safe solution too, with all piles and without each choice of up to as many as it can lose. Neither those solutions nor the ones under the given load pull on an unchecked joint that isn't noted.
- Apart from `--help`, the exit code is 0 only if the given load is allowable.

Proved for a strip:
- The spots that are assessed are exactly those of the strip. Moving the vehicle to one changes nothing but the `x_m` of its own loads. That they land in the right place is only tested.
- Each spot's verdict, highest allowable load, count of losses and unchecked joints are those of the wall with the vehicle fixed there.
- The wall is allowable just when every spot is. Its highest allowable load, forces and order of failure are those at the governing spot, and its losses are those at one spot too.
- It never gets a better verdict, highest allowable load or count of losses than with the vehicle fixed at any one spot, even if the trials run out.
- A stretch is advised just when some spot is good, and all of its spots are good. Assessing it as the strip, with the same step, trials and bed, gives an allowable wall that can lose `spare_piles`.

Proved for `--bed`:
- The piles that are assessed, at each spot too, are the file's with M added to every `ground_m`, and the layers cover them at that level. Moving the bed changes nothing else, and with 0 it changes nothing. That the soil's springs then start at the moved bed is only tested.
- A wall isn't assessed if some pile's ground would be at or below its tip, or above 1,000 m. That check refuses no other wall.

Proved for the results that are handed to the report and the JSON:
- They keep the verdict, the governing vehicles, the order of failure and the count of losses. The wall's count isn't called exact if the trials ran out.
- Each pile's own head forces stand under its name, and a failed pile has none.
- They name every unchecked joint that was noted, for the wall or at any allowable spot.
- With a strip, they keep the governing spot, each spot's verdict and count, and the advice.

Only tested:
- That the wall which is solved is the one in the file: reading it, turning its piles and layers into beams and springs, and picking out, adding up and scaling the loads of a choice of vehicles.
- The mechanics: the formulas for forces, stiffness, usage and movement, the sums in the checks, the test for stability, and that buckling counts toward a pile's usage. They're compared with textbook formulas, with statics, and with a separately written frame model. On the walls in the tests, that model agrees:
  - under the given load, also after piles have failed, to 1% in movement, axial force, shear and head moment, and to 2% in peak moment and usage
  - to 2% of the whole load on the highest allowable load, and on the load and the mode of each failure in turn, in all eight modes
  - that piles which one failure brings down, and the wall at its end, can't carry the load that's listed
  - on how many piles a wall can lose, and on the choice that it can't, also with several vehicles
- That no load on the way up to an allowable one takes a pile, a joint or the movement more than 1% over its limit. The tests draw walls, find peaks in the timber's usage, a joint's pull or the movement, and set the limit 1% lower.
- That no more unchecked joints are named than are pulled, their order, and that a pull counts just if it would print as negative.
- That a pile in the order of failure does fail at the load and in the mode that are listed.
- That the iteration finds a balance where there is one. If it misses one, the load isn't allowable. So no proof says that a good wall is accepted, or that the count of losses is as high as it could be. The tests draw walls with little or no shaft friction, and check that no weight of truck is refused a balance that another weight finds.
  - It may miss some for extreme input, such as a pile that tapers to 25 mm or less in soil as stiff as rock, and such input can take seconds.
  - A cap that rocks over on one row of pinned piles without friction, as when the traffic lifts it, can have no stable balance over a sliver of load. A run that meets the sliver stops there, and one with another weight of truck may step over it.
- For vehicles: which of equally bad choices governs, that more than six are refused, and that taking one out of the file doesn't lower the count of losses where the trials run out.
- For a strip: which strips are refused, which of equally bad spots governs, that the advised stretch is the longest, and that taking a vehicle out of the file makes the whole strip no worse. Also which piles it's said not to be able to lose, and at which spot.
- For `--bed`: reading M and refusing a bad one, which pile a refusal names, the report's line and `bed_m`. Whole results are compared with those of a file that was edited by hand.
- The other numbers and names in the results, and writing them all out as the report or as JSON, with both lines on unchecked joints, and whether the largest movement is under a weight.
