# Notes

## Open questions
There are none.

## Rules that must always hold
1. A portion of a curve or an outline is exactly what I'd get by making the whole and slicing, and it succeeds whenever the whole does.
2. My corners, and the ends of an open chain, stay exactly where I put them, even off a grid. Nothing reaches across a corner, not even to change which samples an outline has.
3. My rule is refused if a row of its weights doesn't sum to exactly one, and a well-formed table whose rows all do is accepted.
4. I'm told that my rule converges, is smooth, or joins its ends and corners only when the test has proved it. Otherwise it's undecided.
5. The refined values are the ones that I'd get by applying my table by hand, pass after pass, apart from rounding.
6. Moving a point doesn't change a refined value that doesn't list it. A listed point whose weight is exactly zero never changes a number, a vector or a color, even if it's infinite or NaN.
7. An outline that I'm given is nowhere further than my tolerance from the finished curve, at the same position, and that includes any rounding to a grid. If that can't be promised, it's refused.
8. If my measured part fails the check on an edge, I get no samples that the edge helps to shape.
9. A grid never moves a coordinate by more than half a step, apart from its float's own precision. A level stretch stays level on it, apart from its ends and corners.

## Other rules
- A weight is a whole number or a fraction such as `-1/16`, whose parts fit in an Int and whose denominator is positive. Decimals are refused. Rows end at `;` or at the end of a line, and blank ones are skipped.
- A table is centered on the chain by its weights, so padding it with zeros or starting it at another row changes nothing. If just one row copies a point, that row falls on the point. Otherwise the point is at the center of mass of its weights in the new points, to the nearest half step, and a tie falls on a new point. But it's kept half an old edge inside the stretch that it affects, or at the middle of a shorter one.
- Past an end or a corner, a rule sees the chain's own side turned half a turn about that point. That keeps straight lines straight, and evenly spaced too under a symmetric smooth rule.
- If a rule's new points fall between the old ones, as Chaikin's do, each corner and end is an extra refined point, half a step from its neighbors. Otherwise it replaces the point that falls on it.
- Corners may be listed in any order and more than once. An empty chain gives an empty curve, and no passes give the chain back.
- A loop's refined points start at its first original point, and the first isn't repeated at the end. A portion doesn't wrap around.
- A weight that's zero by hand is exactly zero, whatever floats would make of it. A point that a small loop meets again is listed once, with the sum of its weights. A point with no weight is listed only if it lies between two that have some, even across a loop's seam, or if it's met again and its weights cancel. But if only one original is left with any weight, the value is an exact copy of it, before any grid, and lists it alone with a weight of exactly one, whatever its type.
- Coordinates are added as F64s, and F32s are rounded once, at the end. A sum that's too large for its type becomes infinite, and isn't refused.
- Colors are weighted by their opacity as they mix, and a channel that overshoots is clamped.
- Rotations are blended as normalized quaternions. An exact half turn goes the way that its two quaternions' signs say. If they cancel exactly, the first is used.
- An outline's positions rise strictly. A loop's run from 0 up to but not including its number of points, and an open chain's last point is in the portion that ends at that number.
- An open chain of one point is outlined as that point. That's exact, so no tolerance is too fine for it, and no grid too coarse. Every other refusal wins over it, including the one for a rule that isn't proved to join.
- An empty chain has an empty outline. It has no ends, so its rule needn't join, but it has to converge, and the tolerance and any grid have to be valid. An empty portion is never refused for its points.
- A portion of an outline is shaped by every point within its rule's reach, up to the nearest corners, even one that happens to have no weight there. Beside a corner, a lopsided rule's longer reach counts on both sides. An edge helps to shape it if both of its points do.
- In the check of a measured part, a loop of one point has an edge from that point to itself, and a blend whose part is NaN fails.
- A tolerance is too fine for a portion if it's under four times the floats' epsilon times the largest coordinate within reach, so about 0.48 for F32s near a million. It's also too fine if a measured value would overflow, or if rounding would move one by an eighth of the tolerance. Any tolerance is too fine for a rule whose gaps shrink by less than a billionth, in as many passes as can be searched.
- If a portion could be refused for several reasons, it's given the first that's met, going along the chain. Rounding in the samples themselves is checked after those.
- A tie between two steps is judged on the float's exact value. The F64 that's written 0.35 is a little less than that, so it goes to three tenths.
- On a grid, an end or a corner has no negative zero either. It gets a plain zero, which is the same place.
- A grid is too coarse for a portion if rounding, to floats and then to the grid, would move one of its samples, or the next one after it, by fifteen sixteenths of the tolerance. One that can't move any point by more than an eighth doesn't change which samples are chosen.
