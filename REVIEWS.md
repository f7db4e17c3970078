# Reviews

## 2027-01-09, after grids
**No bug found.**

### What I tried
All of it went through a caller that isn't committed.
- About 76,000 random outlines, half of them on a grid: F32s and F64s, one to four coordinates, open and closed, with corners, under known and lopsided rules of two to seven rows. About 60,000 were made, and the rest were refused with a reason. Those with an edge were read at 250 positions against a curve of up to 2^50 points, and the worst error was 0.94 of the tolerance. Two portions always made up the whole.
- About 3,900 samples on grids of 1 to 2^63 - 1 steps. Each was a refined point, rounded as exact fractions say. No grid that took at most nine tenths of the tolerance was called too coarse.
- 4,000 requests with no grid, against the commit before grids. The output was the same to the last digit.
- 1,500 curves with passes, against a model in exact fractions that I wrote for this.
- Odd input: one point, NaN and infinity, tolerances and values at the ends of the floats' range, extreme Ints, odd tables and line ends, transparent colors, and poses that turn almost halfway round.
- Large input: tables of 20,000 rows, B-splines of degree 60, fractals and a million samples. The slowest call took 7 s, to refuse a fractal on a grid.

### For the owner to decide
Each of these follows README.md or NOTES.md, but could hurt a user. The first two are the open questions in NOTES.md.
1. **Ends and corners aren't rounded to the grid.** The open chain (0.013, 0.013), (1.013, 1.013), (2.013, 0.013) under `1 0; 1/2 1/2`, at a tolerance of 0.25 and 40 steps, gives (0.013, 0.013), (1.025, 1.025), (2.013, 0.013), with no error. The ticket asks for every sample to be rounded, and rules 2 and 10 for ends to stay. So a plotter's user still has to round those by hand.
2. **A tolerance of half a step can be refused.** The ticket's square under Chaikin's rule, at 40 steps, is outlined at a tolerance of 0.015. At 0.0125 and at 0.01 it fails with `:grid_too_coarse`.
3. **A level line that's halfway between two steps comes out notched.** Take the open chain with x = 0, 1, 5, 6, 12, 13 and y = 0.35 throughout, under the cubic rule, at a tolerance of 0.1 and 10 steps. Between the ends, y is 0.3, except that it's 0.4 at position 4.125. The four-point rule gives three such notches. The refined points differ in their last bits, and each is rounded correctly, but a cutter would show it. Also, 0.15 goes to 0.1 and 0.35 to 0.3, while 0.25 goes to 0.3 and 0.45 to 0.5, since ties are judged on the float.
4. **An outline that's measured by a part can miss its tolerance with no error,** if the values don't blend as that part does. Black to red under Chaikin's rule, measured by `F64(color.red())` at a tolerance of 1, gives two samples. They read 127.5 halfway, where the curve has 187. Just widening a part does it too. The open chain of F32s 1000000, 1000008, 1000008, 1000000 under the cubic rule, measured by `F64(x)` at 0.001, has samples that are 0.03 off. Measured as F32s, a tolerance that fine is refused.
5. **In an outline, the influences don't say what to redraw.** Seven zeros under the four-point rule, at a tolerance of 0.1, have samples at positions 1 and 2 that list only those points, and none between. Set point 3 to 5, and three new samples appear between them. README.md's sentence on unlisted points is proved only for curves with passes.
6. **A rule that isn't proved to join still gives a torn curve with passes.** Under `-3/4 7/8 3/4 1/8; -3/8 -1/8 9/8 3/8`, the open chain 0, 1, 2, 3 still jumps from 0 to -0.09 after 20 passes. Only `joining()` warns of it.

NOTES.md also says that every refusal wins for an open chain of one point, but `:too_fine` doesn't. The one F32 1000000, at a tolerance of 0.01, is returned as it is. That answer is exact, so I'd change the note.
