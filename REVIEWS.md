# Reviews

## 2027-01-09, of commit 6e0e66a

One bug was found.

### Bug: a wall is ALLOWABLE for a truck, though a lighter one brings it down

Three upright piles in clay:

```json
{
  "name": "three piles", "max_movement_mm": 50,
  "timber": { "modulus_mpa": 7000, "bending_mpa": 14, "compression_mpa": 10, "tension_mpa": 8, "shear_mpa": 2 },
  "layers": [{
    "name": "clay", "top_m": 0, "bottom_m": -15,
    "lateral": { "stiffness_kn_m3": 2000, "limit_kpa": 200 },
    "shaft": { "stiffness_kn_m3": 20000, "limit_kpa": 15 },
    "tip": { "stiffness_kn_m3": 15000, "limit_kpa": 300 }
  }],
  "piles": [
    { "name": "A", "x_m": 0, "head_m": -1, "ground_m": -1.5, "tip_m": -10, "diameter_mm": 220 },
    { "name": "B", "x_m": -1, "head_m": -1, "ground_m": -1.5, "tip_m": -10, "diameter_mm": 180, "joint": "fixed" },
    { "name": "C", "x_m": -2, "head_m": -1, "ground_m": -1.5, "tip_m": -10, "diameter_mm": 220 }
  ],
  "loads": [
    { "name": "wall", "kind": "permanent", "x_m": -1, "level_m": 0, "down_kn": 30, "toward_canal_kn": 5 },
    { "name": "truck", "kind": "traffic", "x_m": -0.5, "level_m": 0, "down_kn": 130, "toward_canal_kn": 13 }
  ]
}
```

**What it did.** It exits with 0: "The given load is ALLOWABLE", up to 1.010 x traffic, and A is the first pile to fail, at 1.011. Make the truck lighter, 120 kN down and 12 toward the canal, and it exits with 1: B fails by bending at 0.826 x traffic, which is 99 kN, A follows, and the wall has no balance. A truck of 110 and 11 kN gives the same 99 kN.

**The right answer** is NOT ALLOWABLE, with a highest allowable load of about 0.762 x traffic (99 of 130 kN), and B first in the order of failure. SPEC.md asks for the order in which piles fail under rising load, and the traffic can't rise to 130 kN without passing 99. B is over its strength from 99 to about 129 kN, and reaches 108% at 120 kN. (That's from runs with stronger timber, scaled back.) So the highest allowable load is a third too high, with no warning, and loads below it break a pile, against rule 2 of NOTES.md.

NOTES.md permits missing "a slight overload" between two steps, and README.md put that at up to 0.4%. This is twenty times that, and the wall collapses.

Two more inputs show the same thing:
- **The count of losses (rule 6).** Mark A, B and C as `"sound": true`, and add a pile D like A, but decayed and at `x_m` -0.5. With the 130 kN truck the wall "can lose any 1". With 120 kN it can't lose D, which is right for both.
- **A joint (rule 9).** Use the same clay, `bending_mpa` 16, `compression_mpa` 11, and four piles with `head_m` -1, `ground_m` -2 and `tip_m` -10: A (x 0, 180 mm), B (x -1, 180 mm, slant 15, `joint_tension_kn` 17), C (x -2, 220 mm, slant 20) and D (x -3, 280 mm, slant 8, fixed). At level 0, put a permanent 30 kN down and 2 toward the canal at x -1.5, and a truck of 140 and 14 kN at x -3. That's ALLOWABLE up to 1.022. But a truck of 126 and 12.6 kN pulls B's joint with 20.9 kN, 123% of its limit, and is NOT ALLOWABLE from 109 kN.

How often: 16,000 random walls of three or four friction piles were loaded to near the limit of their soil or movement. In 82, the highest timber usage at 0.9 x traffic was over 1% above that at both 0.75 and 1, and by 12% at most. The verdict is wrong only if the strength lies in between. It wasn't seen on the example's wall.

### Named gaps that could hurt a user, for the owner to decide

These do what README.md or NOTES.md says, so they aren't counted as bugs. Each starts from examples/canal.json.

1. **A verdict can rest on unchecked joints without the warning.** Give the truck 200 kN down and 30 toward the canal, and a strip from -2.6 to 0 in steps of 1.3. It's ALLOWABLE, it may park on the whole strip, and no joint is named, since none is pulled at the governing spot. But at 0 m the floor pulls on D1 and D2, and if it only rests on the piles (0.01 kN), that spot fails at 0.726. Likewise, the plain example's "can lose any 3" is 2 for such a floor. Should the line cover every case that the verdict and the count rest on?
2. **Swaying has no margin, and the table doesn't show that it's near.** Remove A1, A2 and all sideways loads, put the masonry at x -1.2, make the truck 300 kN, and run `--bed -2`. It's ALLOWABLE with 6 mm of movement and no usage above 33%, but has no balance at 1.019. With README.md's lean of 1 in 200, it's allowable only to 0.592.
3. **A millimeter decides a tip.** With every tip at -12 the wall carries 3.774 and can lose 1. At -12.001 it carries 4.823 and can lose 3.
4. **Silt counts as the file's top layer.** With a truck of 300 and 45 kN the wall is NOT ALLOWABLE (0.981), and `--bed 0.1` makes it ALLOWABLE (1.105). The report doesn't say that those 10 cm were taken as peat, or that a lower bed leaves the earth pressure as it was.
5. **A strip may run off the floor.** From -6 to 2 in steps of 2, it "may park from -6.000 to 2.000 m", which ends 2 m out over the canal.

### What else was tried, and held

- 5,000 random walls, with piles down to 10 mm, short embedment, weak shear, uplift and concrete sizes. None panicked or took over 10 s. On 4,400 of them a finer mesh was forced, and moved no highest load by more than 2.5%. In five, scaling the traffic added one pile to the end of the order of failure.
- 500 random walls with a strip, up to three vehicles, `--bed` and few trials. Each equals the file edited by hand, and each row equals the vehicle fixed there. All 135 advised stretches stayed good at a step of 0.1 m.
- 29 spellings and limits of `--bed`, a bed 1 mm above the tips, a datum near 1,000 m, reversed lists, no permanent load, traffic that cancels, and extreme strips.
- A file that's cut short, doubled, empty, in UTF-16, with a byte order mark, a repeated field or a wrong type. Names with control characters, the JSON output as input, and a full disk.
- 16, 48 and 96 piles take 10, 39 and 83 s, in line with README.md.

## 2027-01-09, a second review, of commit ab89e90

One new bug was found. The bug above is still open.

### Bug: a sound wall on end-bearing piles "has no balance" under 0.3 kN of truck

Three upright piles in the example's clay and sand, with no shaft friction, which README.md allows:

```json
{
  "name": "end-bearing piles", "max_movement_mm": 50,
  "timber": { "modulus_mpa": 7000, "bending_mpa": 16, "compression_mpa": 11, "tension_mpa": 8, "shear_mpa": 2 },
  "layers": [
    {
      "name": "clay", "top_m": -1, "bottom_m": -12,
      "lateral": { "stiffness_kn_m3": 10000, "limit_kpa": 270 },
      "shaft": { "stiffness_kn_m3": 8000, "limit_kpa": 0 },
      "tip": { "stiffness_kn_m3": 15000, "limit_kpa": 270 }
    },
    {
      "name": "sand", "top_m": -12, "bottom_m": -15,
      "lateral": { "stiffness_kn_m3": 40000, "limit_kpa": 1200 },
      "shaft": { "stiffness_kn_m3": 30000, "limit_kpa": 0 },
      "tip": { "stiffness_kn_m3": 1500000, "limit_kpa": 8000 }
    }
  ],
  "piles": [
    { "name": "A", "x_m": 0, "head_m": -1, "ground_m": -2, "tip_m": -13, "diameter_mm": 200 },
    { "name": "B", "x_m": -1, "head_m": -1, "ground_m": -2, "tip_m": -13, "diameter_mm": 200 },
    { "name": "C", "x_m": -2, "head_m": -1, "ground_m": -2, "tip_m": -13, "diameter_mm": 200, "joint": "fixed" }
  ],
  "loads": [
    { "name": "wall", "kind": "permanent", "x_m": -0.5, "level_m": 0, "down_kn": 30, "toward_canal_kn": 10 },
    { "name": "truck", "kind": "traffic", "x_m": -1.5, "level_m": 0, "down_kn": 100 }
  ]
}
```

**What it did.** It exits with 1: NOT ALLOWABLE, with a highest allowable load of 0.002 x traffic. It says that "No pile fails while the wall has a balance", and that "The wall has no balance at permanent + 0.003 x traffic".

**The right answer** is ALLOWABLE up to 1.981 x traffic (198 kN), and then C fails by bending. The program itself finds those 198 kN if only the truck's weight is changed, to 90 kN or to a heavier 130. It also does for 100 kN, with 12 mm of movement and no usage above 73%, if the sand's shaft limit is a negligible 0.01 kPa. The verdict flips with the truck's weight:

| Truck, kN | Verdict | Highest allowable truck |
|-|-|-|
| 20, 40, 70, 80, 90, 130, 140, 150, 170, 180 | ALLOWABLE | 198 kN |
| 30, 50, 60, 100, 110, 120, 160, 190 | NOT ALLOWABLE | 0.2 or 0.3 kN |

The other results go wrong with it:
- **Parking.** With a strip from -1.8 to -0.6 in steps of 0.1, eight of the 13 spots get 0.005 or less, scattered among spots with 2.2 to 4.4. It "may park from -1.400 to -1.300 m".
- **Losses.** Mark A, B and C as `"sound": true`, and add a pile D like A, but decayed and at `x_m` -0.5. The wall "can't lose D" under 100 kN, though without D it's the wall above. Under 90 kN it can.

The error is on the safe side, and rule 1 holds. But it condemns a good wall, and README.md names such misses only "for extreme input, such as a pile that tapers to 25 mm or less in soil as stiff as rock". Here the piles and the soil are ordinary.

How often: of 25,000 random walls like this one, with three or four piles and much earth pressure for their weight, 597 were refused for want of a balance, though another weight of truck showed that they carry the given one. Some have only pinned joints. With a shaft limit of 0.1 kPa in the sand, 8 of those were still refused in that way, with 1 kPa one was, and with 5 kPa none. It wasn't seen in 12,000 variants of the example's wall.

### More named gaps that could hurt a user, for the owner to decide

These do what README.md or NOTES.md says. The first two start from examples/canal.json.

1. **Leaving out a pile that's gone also drops the limit on movement there.** Set `max_movement_mm` to 25, and put the truck at -2.6 with no sideways load. The wall "can't lose A1 + A2 + B1 + B2", since it then moves too far at 0.650 x permanent. Now leave those four out of the file, as NOTES.md says to do once they're gone. The same wall is ALLOWABLE up to 5.413, with a largest movement of 21 mm, while its front at x 0 moves 39 mm, and 44 mm without the truck. This can happen whenever an outer row is gone. Should the limit also hold where the loads stand, or at the floor's edges?
2. **The first failure that's listed needn't be the wall's first.** Set `max_movement_mm` to 20, make the truck 250 kN with no sideways load, and give it a strip from -2.6 to 0 in steps of 1.3. Movement at -2.6 governs, so the order begins with C1 at 1.981. But at 0 m, where it may also park, A1 fails at 1.636, and A1 isn't in the order at all. An engineer who repairs piles by that order would start with the wrong row.
3. **The order of failure goes on where the model no longer applies.** The cap is meant to tilt "only a little", but in about 1 of 150 random walls a failure is listed after a tilt of over 0.3 rad, and once after 0.74 rad (42 degrees). Only the JSON shows that tilt, so the report's loads for those failures look as good as the others.

### What else was tried, and held

- 40,000 random walls of two to six piles: end-bearing, friction and anchor piles, uneven heads, tapers, weak joints and stiff soil. None panicked or took over 5 s, and the table of forces was never missing where the order of failure has a balance. Each wall was run again without its failed piles, in finer steps of load. The rest carried more than the listed end only on walls without shaft friction, which is the bug above.
- 4,800 walls with shaft friction were mirrored and moved 500 m, had their layers cut up and shuffled, and had every pile and load doubled. No highest load moved by more than 0.002 and 0.3% of the whole. Mirroring and cutting changed no order of failure or count of losses.
- On the same walls, every choice of piles that a wall "can lose" was left out of the file, and gave an allowable wall. The report's forces and verdict match the JSON's. By separate statics, the JSON's forces balance the loads to 0.2% at tilts of up to 0.03 rad.
- A link, a loop of links, a folder, a slow pipe, closed input and output, CRLF, 200,000 open brackets, one core against four, repeated options, `--trials` at its limits and at the very trial that's fatal, and axles whose names differ by a space or a capital.
