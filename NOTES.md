# Notes

## Open questions
- SPEC.md doesn't say how smooth "smooth" is. Here it means at least one continuous derivative. A rule that's only proved to converge, as a fractal's may be, has its smoothness undecided.
- SPEC.md doesn't say what a rule does where it reaches past an end or a corner. Here it sees the chain's own side turned half a turn about that point, which keeps straight lines straight and evenly spaced.

## Rules that must always hold
1. A portion that I refine has exactly the values that I'd get by refining everything and slicing.
2. A corner that I mark stays exactly where I put it, and so do the ends of an open chain.
3. My rule is refused if a row of its weights doesn't sum to exactly one, and a well-formed table whose rows all do is accepted.
4. My rule is called smooth, or convergent, only when the test has proved it. Otherwise it's undecided.
5. If a point isn't listed as influencing a refined value, moving it doesn't change that value. No influence crosses a corner.
6. The refined values are the ones that I'd get by applying my table by hand, pass after pass, apart from rounding.
