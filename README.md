# quay

This command helps an engineer decide whether an old quay wall on timber piles can still carry parked trucks. You describe the soil, the piles and the loads. It works out how the piles share the load, how much traffic the wall can carry, in which order the piles would fail, how many decayed piles it can lose, and where a vehicle may park.

**It adds no safety factors, so enter design values.** The example's numbers are invented, and the model hasn't been calibrated against load tests on real walls.

## An example

Build the program, which takes about 20 seconds, and run it on [a wall of eight piles](examples/canal.json) with a truck on top:

    stet build -o tmp/quay
    tmp/quay examples/canal.json

```text
An invented canal wall, a slice of 2.2 m

The given load is ALLOWABLE.
Highest allowable load: permanent + 4.909 x traffic.
At permanent + 4.910 x traffic, the cap moves more than 50 mm.
These results rest on unchecked joints in tension: D1, D2.

Under the given load
The cap moves 13.0 mm toward the canal and 1.7 mm down, and tilts -0.30 mrad.
Its largest movement at a pile head is 13.1 mm.
Pile  Axial kN  Shear kN  Head kNm  Peak kNm  Peak at m  Usage  Nearest failure
A1        31.1       0.2      0.00      0.59      -2.55    32%  crushing
A2        41.3       0.4      0.00      0.97      -2.73    31%  crushing
B1        19.1       0.7      0.00      1.02      -2.40    27%  bending
B2        24.8       1.1      0.00      1.57      -2.40    26%  bending
C1        27.5       1.8      0.00      1.76      -2.08    31%  bending
C2        31.8       2.3      0.00      2.20      -2.14    31%  bending
D1        35.1       5.2      0.00      3.26      -2.09    30%  bending
D2        35.1       5.2      0.00      3.26      -2.09    30%  bending

Order of failure as the load rises
   Pile  Fails by  At
1  D1    bending   permanent + 5.180 x traffic
2  D2    bending   the same load
3  C1    bending   the same load
4  C2    bending   the same load
5  B1    bending   the same load
6  B2    bending   the same load
The wall has no balance at permanent + 5.180 x traffic.

Loss of decayed piles under the given load
The wall can lose any 3 of its 6 decayed piles.
It can't lose A1 + A2 + B1 + B2.
At permanent + 0.427 x traffic, the cap moves more than 50 mm.
```

Read the report from the top:
- **The verdict** is that the wall carries its truck. It would carry 4.909 times that truck, and then the cap, which is the floor that joins the piles, would move too far. Judge the reserve by that number, since usage grows faster than the load. The file doesn't say how hard the floor may pull on D1 and D2, and some of these results need it to, so check those two joints.
- **The table** has what the cap exerts on each pile's head, positive in compression and toward the canal, and the largest bending moment along the pile. A pile fails when its usage passes 100%. The cap's movement is given at the middle of the heads, and a positive tilt is toward the canal.
- **The order of failure** ignores the limit on movement. D1 would break first, and bring five others down with it.
- **The losses** say that the wall still carries the truck without any three of its decayed piles, and name four that it can't do without.

To build a version to hand to others, run `stet release -o out/quay`. That also proves the claims and runs all of the tests in full, so it can take a quarter of an hour.

## Running it

    quay [--json] [--trials N] [--bed M] FILE

A FILE of `-` is standard input. The command exits with 0 if the given load is allowable, 1 if it isn't, 2 for bad input and 3 if its output was lost, or 141 if that's because a pipe was closed.

- `--json` prints the same results as JSON, and adds the forces before each failure.
- `--trials N` tries at most N choices of piles to lose, 1,024 by default. If they run out, the report says that the true count may be higher.
- `--bed M` adds M meters to every pile's `ground_m`, so `--bed -0.5` lowers the canal bed by half a meter. M is from -20 to 20, with at most three decimals. Nothing else moves, and every result is for the moved bed.

The example takes about half a second. With the default trials, 16 piles take about 15 seconds, and 96 take over a minute. Each further vehicle doubles the work, and each parking spot is as much work again, though all the cores share that.

## The input

A JSON file describes one slice of a wall: its piles, and the loads on just that slice. `x_m` rises toward the canal. Levels rise upward from a datum such as NAP, and have at most three decimals. Fields in brackets are optional.

| Where | Field | Meaning |
|-|-|-|
| wall | `name`, `timber`, `layers`, `piles`, `loads` | |
| | `max_movement_mm` | how far the cap may move, under all the loads together |
| | [`parking`] | a strip in which one vehicle may stand anywhere |
| timber | `modulus_mpa` | stiffness |
| | `bending_mpa`, `compression_mpa`, `tension_mpa`, `shear_mpa` | strengths |
| layer | `name`, `top_m`, `bottom_m` | Layers must cover each pile's buried length, without gaps or overlaps. |
| | `lateral`, `shaft`, `tip` | the springs on a pile's width, circumference and end |
| spring | `stiffness_kn_m3`, `limit_kpa` | At a movement y, the stress is y / (1 / stiffness + \|y\| / limit). A shaft's or a tip's limit may be 0. |
| pile | `name`, `x_m`, `head_m`, `tip_m` | where its head is, and the level of its tip. Leave out a pile that's gone. |
| | `ground_m` | the level of the ground or the canal bed at this pile |
| | `diameter_mm`, [`tip_diameter_mm`] | the sound wood that remains, at the head and, if it tapers, at the tip |
| | [`slant_degrees`] | from upright, and positive if the tip is nearer the canal than the head |
| | [`joint`] | `"pinned"`, the default, or `"fixed"` to the cap |
| | [`joint_tension_kn`] | how hard the cap may pull on the head, pinned or fixed, from 0.01 to 10,000. Enter 0.01 for a floor that only rests on the pile. Without it, the joint is unchecked and holds any pull. |
| | [`lateral_factor`] | from 0.01 to 1, to weaken the soil on a slope or in another pile's shadow |
| | [`sound`] | `true` if it isn't decayed, and so can't be lost |
| load | `name`, `kind` | `"permanent"` or `"traffic"`. Traffic loads with exactly the same name are one vehicle, and a file may have up to six vehicles. |
| | `x_m`, `level_m` | where it acts. A weight that stands high tips a tilting wall further, so give its true level. |
| | [`down_kn`], [`toward_canal_kn`], [`moment_knm`] | A positive moment tips the wall toward the canal. |
| parking | `vehicle` | the name of the vehicle that moves |
| | `from_m`, `to_m`, [`step_m`] | Its spots are `from_m`, each whole step beyond it that's below `to_m`, and `to_m`: at most 50, with at most three decimals. The step is 0.25 by default. |
| | [`spare_piles`] | how many piles the wall has to be able to lose at a good spot, from 0, the default, to the number of decayed piles |

## How a wall is assessed

The permanent loads go on first, and then the traffic rises, to the nearest thousandth. A load is **allowable** if, all the way up to it, the solution converges to a stable balance, no pile fails, and the cap stays within `max_movement_mm`.

A pile **fails** when axial force and bending together (crushing, tearing, bending) or shear reach the timber's strength, at 90% of its buckling load, when its tip has moved a tenth of its diameter (sinking, pulling out), or when its head is pulled harder than its `joint_tension_kn` (detaching). It carries nothing afterward.

**Vehicles** come and go, so every choice of one or more is assessed. The choice with the lowest highest allowable load governs, and the verdict, the forces and the order of failure are that choice's. The count of losses holds under every choice.

With a **parking strip**, every choice is assessed at every spot, and the worst governs:

    "parking": { "vehicle": "parked truck", "from_m": -2.6, "to_m": 0, "step_m": 0.75, "spare_piles": 3 }

A spot is the `x_m` of the vehicle's load nearest the canal, and its other loads keep their spacing. The report ends with a row for each spot, and advises the longest stretch of spots that are allowable and can lose `spare_piles`. The verdict and the exit code are for the whole strip, so a wall that isn't allowable may still have a stretch.

## Limits to know before you sign

**The model** is a plane slice with a rigid cap that tilts only a little, on elastic piles that compression weakens sideways. Nothing moves along the canal or spreads to the next slice. It leaves out creep, downdrag, crookedness of the piles, a slip of the whole bank, the strength of the floor, a joint's strength in anything but tension, and the shock of a pile's breaking.

- **Swaying has no margin,** and the table doesn't show that it's near. A wall with 6 mm of movement and no usage above 33% can be 2% short of having no balance. So enter a wall's being out of plumb as a sideways load: for 1 in 200, give each weight a `toward_canal_kn` of 0.5% of its `down_kn`.
- **A tip gets its layer's whole resistance,** even a millimeter into it. With its tips at -12 the example carries 3.774 times its truck, and at -12.001 it carries 4.823 times. So enter a value averaged around the tip, or add a weaker transition layer.
- **The floor's edges aren't checked.** The limit on movement holds at every pile head in the file, and under each permanent load with a `down_kn` above 0 that stands beyond them all, at the heads' mean level.
- **An overload of at most 1% may be missed,** if it comes and goes as the load rises. The search for those rests on an estimate, which is weakest for buckling in soil that has all but yielded sideways.
- **Unchecked joints are named only for some loads.** The line below the table covers just that table. The verdict's line covers the *accepted cases*: the permanent loads alone and the given load under each choice of vehicles, for a wall or a spot that's allowable, with all piles and without each choice that it's said to be able to lose. So the highest allowable load, the order of failure and part of the traffic can rest on joints that aren't named.
- **The forces and the order of failure are for the governing traffic alone.** Under other vehicles or at another spot, a pile may be loaded harder, or fail sooner than the first that's listed. Fix the vehicle at a spot to see the order there.
- **The order of failure goes on however far the cap has tilted.** Late failures have been listed after tilts of up to 42 degrees, so look at each one's `before.cap.tilt_mrad` in the JSON.
- **Only the spots of a strip are checked,** even within the advised stretch, and the vehicle's position in the file isn't unless it's a spot. Use a smaller step where the results change quickly.
- **A parked vehicle's whole load goes on the cap,** wherever it stands. Keep it over the floor at both ends of the strip, or the advised stretch may run out over the canal.
- **`--bed` doesn't change the earth pressure,** so edit that load too if a lower bed means more. A raised bed is made of the file's layers, which have to cover it. So 10 cm of silt counts as 10 cm of the top layer, which can be enough to make a wall allowable, and the report doesn't say so.
- **A good wall may be refused** if the solver misses its balance. That can happen for extreme input, such as a pile that tapers to 25 mm or less in soil as stiff as rock, which can also take seconds.
- **A cap that rocks over on one row of pinned piles without friction** can have no stable balance over a sliver of load, as when the traffic lifts it. A run that meets the sliver refuses that load, even if another weight of truck steps over it.

## What's proved, and what's only tested

The proofs show that the checks are made, and that the results are put together correctly, in every run that finishes without a panic. They don't show that the mechanics are right.

A solution is *safe* if it passes three checks, which are made on every solution. Its unbalanced forces add up to at most a millionth of the load, it's stable, and no pile, joint or movement is over its limit.

These are proved:
- A wall is assessed only if its piles' names differ, and each pile's buried length lies in exactly one layer at every level. Those two checks refuse no other wall.
- The piles that are assessed are the file's, with `--bed` added to every `ground_m` and nothing else changed. A wall isn't assessed if some ground would then be at or below its tip, or above 1,000 m, and that check refuses no other wall.
- In a safe solution, each pile's head is exactly where the cap puts it, and its forces and usage come from the same deflected shape.
- The given load is allowable only if it has a safe solution with every pile standing, under every choice of vehicles. Apart from `--help`, only then is the exit code 0.
- The highest allowable load has a safe solution under the governing vehicles, and no choice of vehicles has a lower one. It reaches the given load just when that's allowable.
- No failure or loss of balance is listed at or below an allowable load. No pile is listed twice, and the load in the order of failure never goes down.
- The forces that are shown come from a solution that's safe, except that the cap may have moved too far. A pile that has failed carries nothing in it.
- If the wall can lose any N, the given load has a safe solution without each choice of up to N decayed piles, under each choice of vehicles. Without the N + 1 that it can't lose, raising the load stopped short of the given one.
- Each accepted case has a safe solution, and every unchecked joint that's pulled in it is named.
- Without a strip, taking vehicles away never makes the verdict or the highest allowable load worse. Nor does it lower the count of losses, unless the trials run out.
- Exactly the spots of a strip are assessed, each as the wall with the vehicle fixed there. The wall is allowable just when every spot is, and its highest allowable load and count of losses are no better than any spot's.
- A stretch is advised just when some spot is good. Assessing it as the strip, with the same step, trials and bed, gives an allowable wall that can lose `spare_piles`.
- The results that are handed to the report and the JSON keep the verdict, the governing traffic, each pile's head forces, the order of failure, the counts of losses and the advice.

These are only tested:
- The wall that's solved is the one in the file. That covers reading the file and `--bed`, refusing other bad input, making the beams and springs, moving a vehicle to its spot, and adding up the loads.
- The mechanics are right, including the formulas in the checks. They're compared with textbook formulas, with statics, and with a separately written frame model. On the walls in the tests, that model agrees to 1% in movement and head forces, and to 2% in peak moment, usage, the highest allowable load and the load of each failure. It also agrees on all eight modes of failure, and on how many piles a wall can lose.
- No load on the way up to an allowable one is more than 1% over a limit. The proofs cover only the allowable load itself.
- A pile in the order of failure does fail at the load and in the mode that are listed.
- The solver finds a balance where there is one. So no proof says that a good wall is accepted, or that the count of losses is as high as it could be.
- No more unchecked joints are named than are pulled, and the line below the table matches that table.
- Taking a vehicle out of the file makes a wall no worse if it has a strip, or if the trials run out.
- Ties go as [NOTES.md](NOTES.md) says, the advised stretch is the longest, and a strip names the right piles and spot for the loss that it can't bear.
- The other numbers and names in the results are right, and so is writing them out as the report or as JSON.

To check all of this, run `stet prove --thorough` and then `stet test --thorough --scripts`.
