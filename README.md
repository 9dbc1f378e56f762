# quay

Works out how the piles under an old quay wall share its load, whether the wall can carry its traffic, in which order the piles would fail, and how many decayed piles it can lose.

    stet release -o out/quay               # builds it
    out/quay examples/canal.json           # prints examples/canal.txt
    out/quay --json examples/canal.json    # the same results, and the forces before each failure
    out/quay --trials 10 - < examples/canal.json

It exits with 0 if the given load is allowable, 1 if it isn't, 2 for bad input and 3 if its output was lost.

**It adds no safety factors, so enter design values.** The example's numbers are invented, and the model hasn't been calibrated against load tests on real walls.

## The input

A JSON file describes one slice of a wall: its piles, and the loads on just that slice. Start from [examples/canal.json](examples/canal.json). `x_m` rises toward the canal. Levels rise upward from a datum such as NAP, and have at most three decimals. Fields in brackets are optional.

| Where | Field | Meaning |
|-|-|-|
| wall | `name`, `timber`, `layers`, `piles`, `loads` | |
| | `max_movement_mm` | how far the cap may move at any pile head, under all the loads together |
| timber | `modulus_mpa` | stiffness |
| | `bending_mpa`, `compression_mpa`, `tension_mpa`, `shear_mpa` | strengths |
| layer | `name`, `top_m`, `bottom_m` | Layers must cover each pile's buried length, without gaps or overlaps. |
| | `lateral`, `shaft`, `tip` | the springs on a pile's width, circumference and end |
| spring | `stiffness_kn_m3`, `limit_kpa` | At a movement y, the stress is y / (1 / stiffness + \|y\| / limit). A shaft's or a tip's limit may be 0. |
| pile | `name`, `x_m`, `head_m`, `tip_m` | where its head is, and the level of its tip |
| | `ground_m` | the level of the ground or the canal bed at this pile |
| | `diameter_mm`, [`tip_diameter_mm`] | the sound wood that remains, at the head and, if it tapers, at the tip |
| | [`slant_degrees`] | from upright, and positive if the tip is nearer the canal than the head |
| | [`joint`] | `"pinned"`, the default, or `"fixed"` to the cap |
| | [`lateral_factor`] | from 0.01 to 1, to weaken the soil on a slope or in another pile's shadow |
| | [`sound`] | `true` if it isn't decayed, and so can't be lost |
| load | `name`, `kind` | `"permanent"` or `"traffic"` |
| | `x_m`, `level_m` | where it acts |
| | [`down_kn`], [`toward_canal_kn`], [`moment_knm`] | A positive moment tips the wall toward the canal. |

## The results

The permanent loads go on first, and then the traffic rises, to the nearest thousandth. A load is **allowable** if, at each step up to it, the solution converges to a stable balance, no pile fails, and the cap stays within `max_movement_mm`.

- **Movement** is given at the middle of the pile heads. A positive tilt is toward the canal.
- **Forces.** Axial, Shear and Head are what the cap exerts on a pile's head, positive in compression and toward the canal. Peak is the largest bending moment along the pile.
- **A pile fails** when its usage passes 100%. That's when axial force and bending together (crushing, tearing, bending) or shear reach the timber's strength, at 90% of its buckling load, or when its tip has moved a tenth of its diameter (sinking, pulling out). Usage grows faster than the load, so judge the reserve by the highest allowable load.
- **The order of failure** ignores the limit on movement. A pile that fails is taken out, which may bring others down at the same load.
- **Losses.** "Can lose any 3" means that the given load stayed allowable without each choice of up to three decayed piles. The search stops after `--trials` choices, 1,024 by default, and then says that the true count may be higher.

The example takes a third of a second. With the default trials, 16 piles take about 10 seconds, and 96 take over a minute.

The model is a plane slice with a rigid cap that tilts only a little. Each pile is an elastic beam that compression weakens sideways. It leaves out creep, downdrag, a slip of the whole bank, the strength of the floor and of the joints (which can pull as well as push), and the shock of a pile's breaking.

## What's proved, and what's tested

Proved, for every input:
- A wall is read only if each pile's buried length lies in exactly one layer at every level, and the layer check refuses no other wall.
- No pile appears twice in the order of failure, and the load in that order never goes down. A failed pile has no force when a later pile fails. If the given load isn't allowable, a pile that has failed by then has no force under it.
- The given load is allowable only if its own solution passed the checks below with every pile standing. The highest allowable load passed them too, and is below the given load if that isn't allowable.
- If the wall can lose any N, the given load passed the checks without each choice of 1 to N decayed piles. A choice that's named as one it can't lose has N + 1 decayed piles, and didn't pass.

Checked on every solution, and proved never to be skipped for a load that's called allowable:
- It has converged: the unbalanced forces on the cap and along the piles add up to at most a millionth of the load.
- No pile's usage is above 100%, and the cap's movement is within the limit.

Only tested:
- The mechanics, including the sums in those checks and the test for stability. They're compared with textbook formulas, with statics, and with a separately written frame model, which agrees to 1% in movement and axial force and to 2% in moment.
- That the iteration finds a balance where there is one. If it misses one, the load isn't allowable.
- That the first failure is found. Loads are tried in steps of a quarter of the permanent load or of the traffic, which lengthen beyond the given load, so trouble that came and went within one such step would be missed.
- Turning the results into the report, the JSON and the exit code.
