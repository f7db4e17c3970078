# Reviews

## 2027-01-09, after grids
**No bug found.**

### What I tried
All of it went through a caller that isn't committed.
- About 76,000 random outlines, half of them on a grid: F32s and F64s, one to four coordinates, open and closed, with corners, under known and lopsided rules of two to seven rows. About 60,000 were made, and the rest were refused with a reason. Those with an edge were read at 250 positions against a curve of up to 2^50 points, and the worst error was 0.94 of the tolerance. Two portions always made up the whole.
- About 3,900 samples on grids of 1 to 2^63 - 1 steps. Each was a refined point, rounded as exact fractions say. No grid that took at most nine tenths of the tolerance was called too coarse.
- 4,000 requests with no grid, against the commit before grids. The output was the same to the last digit.
- 1,500 curves with passes, against a model in exact fractions that I wrote for this.
- Odd input: one point, NaN and infinity, tolerances and values at the ends of the floats' range, extreme Ints, odd tables and line ends, transparent colors, and poses that turn almost halfway round.
- Large input: tables of 20,000 rows, B-splines of degree 60, fractals and a million samples. The slowest call took 7 s, to refuse a fractal on a grid.

### For the owner to decide
Each of these follows README.md or NOTES.md, but could hurt a user. The first two are the open questions in NOTES.md.
1. **Ends and corners aren't rounded to the grid.** The open chain (0.013, 0.013), (1.013, 1.013), (2.013, 0.013) under `1 0; 1/2 1/2`, at a tolerance of 0.25 and 40 steps, gives (0.013, 0.013), (1.025, 1.025), (2.013, 0.013), with no error. The ticket asks for every sample to be rounded, and rules 2 and 10 for ends to stay. So a plotter's user still has to round those by hand.
2. **A tolerance of half a step can be refused.** The ticket's square under Chaikin's rule, at 40 steps, is outlined at a tolerance of 0.015. At 0.0125 and at 0.01 it fails with `:grid_too_coarse`.
3. **A level line that's halfway between two steps comes out notched.** Take the open chain with x = 0, 1, 5, 6, 12, 13 and y = 0.35 throughout, under the cubic rule, at a tolerance of 0.1 and 10 steps. Between the ends, y is 0.3, except that it's 0.4 at position 4.125. The four-point rule gives three such notches. The refined points differ in their last bits, and each is rounded correctly, but a cutter would show it. Also, 0.15 goes to 0.1 and 0.35 to 0.3, while 0.25 goes to 0.3 and 0.45 to 0.5, since ties are judged on the float.
4. **An outline that's measured by a part can miss its tolerance with no error,** if the values don't blend as that part does. Black to red under Chaikin's rule, measured by `F64(color.red())` at a tolerance of 1, gives two samples. They read 127.5 halfway, where the curve has 187. Just widening a part does it too. The open chain of F32s 1000000, 1000008, 1000008, 1000000 under the cubic rule, measured by `F64(x)` at 0.001, has samples that are 0.03 off. Measured as F32s, a tolerance that fine is refused.
5. **In an outline, the influences don't say what to redraw.** Seven zeros under the four-point rule, at a tolerance of 0.1, have samples at positions 1 and 2 that list only those points, and none between. Set point 3 to 5, and three new samples appear between them. README.md's sentence on unlisted points is proved only for curves with passes.
6. **A rule that isn't proved to join still gives a torn curve with passes.** Under `-3/4 7/8 3/4 1/8; -3/8 -1/8 9/8 3/8`, the open chain 0, 1, 2, 3 still jumps from 0 to -0.09 after 20 passes. Only `joining()` warns of it.

NOTES.md also says that every refusal wins for an open chain of one point, but `:too_fine` doesn't. The one F32 1000000, at a tolerance of 0.01, is returned as it is. That answer is exact, so I'd change the note.

## 2027-01-09, a second look after grids
**Two bugs found.** Both are rare, and the second is small. No outline missed its tolerance.

### Bugs
1. **Chaikin's rule on a grid can be refused as too fine, on small, ordinary numbers.**
   - Input: `GridOutline<F64>.open([2.8, 0.0, 1.1, 2.7], Rule.chaikin(), 0.56, 1).all()`.
   - Right answer: an outline. Rounding takes at most 0.5, which is 0.893 of the tolerance. README.md says that a grid isn't too coarse up to nine tenths, and that the well-known rules aren't refused there. Such an outline exists: the eight samples that are given at a tolerance of 0.565 are within 0.47 of the curve.
   - What it did: it failed with `:too_fine`, "the tolerance is too fine for the precision of the values or positions". README.md does say that a grid can bring that error sooner, but nothing here is near the floats' precision. With no grid, the same chain is outlined at 1e-9.
   - It also fails for 3, 0, 1.1, 2.7, 4, whose ends are on the grid, and for 0.07, 0, 0.0275, 0.0675 at a tolerance of 0.014 and 40 steps. I saw it once in a plane too.
   - At 0.56 and one step, on random tenths from 0 to 6, it refused 119 of 9.9 million edges. One such edge loses the whole outline. I saw it only under Chaikin's rule, and only where rounding can take 0.89 of the tolerance or more.
2. **A point whose weights cancel exactly can still be listed, and change the value.** NOTES.md rules out both of these. It took a table that floats can't hold exactly, and I saw it in 24 of 138,000 samples under generated rules.
   - Input: `Curve<F64>.open([0.0, 1.0], Rule.parse("1/3 1 -1/3; -1/3 1 1/3"), 2).at(2)`. By hand, its weights are exactly 0 and 1, so it should be an exact copy of point 1, and list only that. It gave 0.9999999999999999, and listed point 0 too, with a weight of 1.7e-16.
   - Input: the open chain 0, 1, NaN, 3 under the smooth rule `11/27 17/27 -1/27; 4/27 22/27 1/27; 0 7/9 2/9`, with two passes, at index 6. By hand, its weights are 7/27, 20/27, 0 and 0, so it should be 20/27, and leave point 2 out. It gave NaN, and listed point 2 with a weight of 3.5e-18.

### For the owner to decide
- **A high `max_rows` makes an outline slow, even when its rule doesn't need it.** The open chain 2.8, 0, 1.1, 2.7 under the four-point rule, at a tolerance of 0.1, takes 3 ms by default. It takes 5 s at 2^22 rows, and 17 s and 5.6 GB at 2^24, for as many samples. README.md suggests a higher limit for a rule that's refused, so a program might set one for every rule.

### What I tried
All of it went through a separate project that added this package with `stet add`, and isn't committed.
- Whether refusals are deserved, which the last review didn't tally for `:too_fine`: over 100 million edges on grids that take 0.7 to 0.9 of the tolerance, with many ties, repeated points and straight runs. Most were under Chaikin's rule, and the rest under nine others. Also 8,000 chains whose edges range from 1e-6 to 1e4, some near five million, of which none was refused.
- A search that moves points to make an outline's error as large as it can, with 7 million tries under generated rules of two to five rows. I checked the 20 worst against my own model, at 300 passes, and the largest error was 0.94 of the tolerance. A curve of about 2^44 points an edge wrongly put five of them over, since their rules are so slow to settle.
- Which points are listed, and their weights, against exact fractions, for 6,000 generated rules on open chains.
- All 7,822 tables of two rows by three in quarters, or three rows by two in sixths, with weights from -3/4 to 3/2 or from -1/2 to 3/2. Mirroring one, or starting it at another row, kept its verdicts and its curve. Of those that join, 24 were too fine at a tolerance of 0.5, and none of them is called smooth.
- Interpolating and Lanczos tables of up to 64 columns or 1,000 rows, each in under a second.
- Portions at the far end of three million points, with a user's own type too. Loops of poses that make a full turn, with and without corners. README.md's three programs, whose output is as shown, and the demo.
