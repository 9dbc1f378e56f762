# Notes

## Open questions about the spec

- **Which load rises?** The spec says "rising load". Here the permanent loads go on first, and then only the traffic rises, since the question is about parked trucks.
- **Which safety factors apply?** The spec names no code of practice, so the program adds none. Loads, strengths and soil values are taken as design values.
- **Is a wall allowable if one pile fails and the rest hold?** Here it isn't, which is the safer reading.
- **Which piles may be lost?** Here "can lose 2" means any 2, and every pile counts as decayed unless it's marked as sound.
- **Is a cross-section enough?** Here the wall is a plane slice. Nothing moves along the canal, and no load spreads to the next slice.

## Rules that must always hold

1. A load whose solution doesn't converge is never reported as allowable.
2. Nor is a load that breaks a pile, or that moves the cap further than the engineer permits.
3. The piles' reported forces balance the loads on the cap.
4. A failed pile appears once in the failure order, and carries nothing afterward.
5. A wall is refused unless the soil layers cover each pile's buried length without gaps or overlaps.
6. The wall is never said to be able to lose more piles than it can, whichever decayed piles they are.
