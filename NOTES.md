# Notes

## Open questions
- What should a rotation do where a small loop meets a point twice, and the two weights cancel? If it has made a full turn in between, they don't cancel for it. For now a rotation, a pose's turn and a user's own type are blended with both weights, unless only one original is left, which is copied. So a NaN at such a point can get into a user's own type, unless it has a `blend_laps`.

## Rules that must always hold
1. A portion that I refine has exactly the values that I'd get by refining everything and slicing.
2. A corner that I mark stays exactly where I put it, and so do the ends of an open chain.
3. My rule is refused if a row of its weights doesn't sum to exactly one, and a well-formed table whose rows all do is accepted.
4. My rule is called smooth, or convergent, only when the test has proved it. Otherwise it's undecided.
5. If a point isn't listed as influencing a refined value, moving it doesn't change that value. No influence crosses a corner.
6. The refined values are the ones that I'd get by applying my table by hand, pass after pass, apart from rounding.
7. I'm told that my curve joins its ends and corners only when the test has proved it.
8. An outline that I'm given is nowhere further than my tolerance from the finished curve, at the same position, and that includes any rounding to a grid. If that can't be promised, it's refused.
9. A portion of an outline is exactly what I'd get by outlining everything and slicing, and it succeeds whenever the whole does.
10. In an outline too, my corners and ends stay exactly where I put them, even off a grid. Nothing reaches across a corner, not even to change which samples are chosen.
11. A coordinate that's rounded to my grid is never more than half a step from the one that it was rounded from, apart from its float's own precision.
12. If I give no grid, my outline is exactly what it was before there were grids, apart from what rules 13 and 15 need.
13. If my measured part fails the check on an edge, I get no samples that the edge helps to shape.
14. A level stretch stays level on a grid, apart from its ends and corners.
15. A point whose weight is exactly zero never changes a number, a vector or a color.

## Other rules
- Smooth means at least one continuous derivative. A rule that's only proved to converge, as a fractal's may be, has its smoothness undecided.
- Past an end or a corner, a rule sees the chain's own side turned half a turn about that point. That keeps straight lines straight, and evenly spaced too under a symmetric smooth rule.
- Every symmetric table that's proved to converge joins, at the same limit. A higher limit never loses that verdict.
- A weight is a whole number or a fraction such as `-1/16`, whose parts fit in an Int and whose denominator is positive. Decimals are refused. Rows end at `;` or at the end of a line, and blank ones are skipped.
- A table is centered on the chain by its weights, so padding it with zeros or starting it at another row changes nothing. If just one row copies a point, that row falls on the point. Otherwise the point is at the center of mass of its weights in the new points, to the nearest half step, and a tie falls on a new point. But it's kept half an old edge inside the stretch that it affects, or at the middle of a shorter one.
- If a rule's new points fall between the old ones, as Chaikin's do, each corner and end is an extra refined point, half a step from its neighbors. Otherwise it replaces the point that falls on it.
- Corners may be listed in any order and more than once. An empty chain gives an empty curve, and no passes give the chain back.
- A loop's refined points start at its first original point, and the first isn't repeated at the end. A portion doesn't wrap around.
- Influences are in order along the chain, and each point is listed once. A point with no weight is listed, with a weight of zero, if it lies between two that have some, even across a loop's seam. Otherwise it's left out, unless a small loop meets it twice and the two weights cancel.
- A weight that's exactly zero by hand is zero, whatever floats would make of it. On a small loop, a point's weight is the sum over the times that it's met.
- A point with no weight is given to a user's own type to blend. It doesn't change a number, a vector or a color, even if it's infinite or NaN.
- A refined value that comes from just one original is an exact copy of it, before any grid, and lists only that one, with a weight of exactly one, even if its rule goes around a loop to meet it again.
- Coordinates are added as F64s, and F32s are rounded once, at the end. A sum that's too large for its type becomes infinite, and isn't refused.
- Colors mix in linear light, weighted by their opacity, and a channel that overshoots is clamped.
- Rotations turn the short way from each original point to the next, whether or not it has any weight, and are blended as normalized quaternions. An exact half turn goes the way that its two quaternions' signs say. If they cancel exactly, the first is used.
- An outline's positions rise strictly. A loop's run from 0 up to but not including its number of points, and an open chain's last point is in the portion that ends at that number.
- An open chain of one point is outlined as that point. That's exact, so no tolerance is too fine for it, and no grid too coarse. Every other refusal wins over it, including the one for a rule that isn't proved to join.
- An empty chain has an empty outline. It has no ends, so its rule needn't join, but it has to converge, and the tolerance and any grid have to be valid. An empty portion is never refused for its points.
- A portion of an outline depends on every point within its rule's reach, up to the nearest corners, even one that happens to have no weight there. Beside a corner, a lopsided rule's longer reach counts on both sides.
- An edge helps to shape a portion if both of its points are within that reach. A loop of one point has an edge from that point to itself. A blend whose measured part is NaN fails the check.
- A tolerance is too fine for a portion if it's under four times the floats' epsilon times the largest coordinate within reach, so about 0.48 for F32s near a million. It's also too fine if a measured value would overflow, or if rounding would move one by an eighth of the tolerance.
- A rule whose gaps shrink by less than a billionth, in as many passes as can be searched, is too fine at any tolerance.
- If a portion could be refused for several reasons, it's given the first that's met, going along the chain. Rounding in the samples themselves is checked after those, and the measured part last.
- A tie between two steps is judged on the float's exact value. The F64 that's written 0.35 is a little less than that, so it goes to three tenths.
- On a grid, an end or a corner has no negative zero either. It gets a plain zero, which is the same place.
- A grid is too coarse for a portion if rounding, to floats and then to the grid, would move one of its samples, or the next one after it, by fifteen sixteenths of the tolerance. One that can't move any point by more than an eighth doesn't change which samples are chosen.
