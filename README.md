# subdivide

A Stet package that refines a chain of points, colors or poses under a small table of weights. Cutting the corners off a polygon again and again gives a smooth curve, and other weights give fractals. It refines only the part that you ask for, for some number of passes or to a tolerance. It keeps marked corners sharp, says which original points influence each new one, and tests whether a rule is smooth and whether its curves meet their corners.

Add it with `stet add PATH/TO/THIS/FOLDER local/subdivide`. It uses no ports.

```stet
import local/subdivide { Curve, Rule }
import vectors { vec2 }

fn main() {
  rule = Rule.parse("3/4 1/4; 1/4 3/4")
  found = rule.examine()
  Console.print("{found.smoothness()}, {found.joining()}")

  square = [vec2(0.0, 0.0), vec2(8.0, 0.0), vec2(8.0, 8.0), vec2(0.0, 8.0)].list()
  curve = Curve.closed(square, rule, passes: 2, corners: [0])

  // This refines just the first edge. `curve.all()` would refine everything.
  for sample in curve.portion(curve.index_of(0), curve.index_of(1)) {
    Console.print("{sample.value.x}, {sample.value.y} from {sample.influences.map(it => it.point)}")
  }
}
```
```text
smooth(1), joins
0, 0 from [0]
1, 0 from [0, 1]
3, 0 from [0, 1]
5, 0 from [0, 1]
6.5, 0.5 from [0, 1, 2]
```

For a picture, build the demo with `stet build demo/main.stet -o tmp/demo`, and run `tmp/demo > tmp/hearts.svg`.

## Rules
A table's columns stand for neighboring points, and each row blends them into one new point. A pass slides the table along the chain, so two rows double the points and three triple them. The rows go in order along the chain, are all as long as each other, and each sum to exactly one.

| Rule | Table | Verdict |
|-|-|-|
| `Rule.chaikin()` | `3/4 1/4; 1/4 3/4` | `smooth(1)` |
| `Rule.cubic()` | `1/8 3/4 1/8; 0 1/2 1/2` | `smooth(2)` |
| `Rule.four_point()`, which goes through its points | `0 1 0 0; -1/16 9/16 9/16 -1/16` | `smooth(1)` |
| A fractal | `0 1 0 0; -1/4 3/4 3/4 -1/4` | It converges, and its smoothness is `undecided` |

`Rule.parse(text)` reads a table, and `Rule.new(rows)` takes lists of `Fraction`. Both fail with a `RuleError`.

`rule.examine()` applies the difference test of Dyn, Gregory and Levin, in exact arithmetic. Its `convergence()` is `:converges` or `:undecided`. Its `smoothness()` is `:smooth(n)`, for at least n continuous derivatives, or `:undecided`. Its `evidence` says how fast each order of differences shrinks. `examine(max_rows: 65_536)` searches further than the default of 4,096.

Those two verdicts are about the curve away from its ends and corners. **Before you use an open chain or a corner, read the third, `joining()`.** It's `:joins` if, for any chain, the curve converges and comes to meet each end and each corner, from both sides, as the passes grow. That says nothing of the slope there. Otherwise it's `:undecided`, as it always is when convergence is. `max_rows` limits this search too, so a higher one may settle it. Its cost grows with the cube of a table's width, and reaches seconds at a few hundred columns.

Every symmetric table that's proved to converge joins, as those above do, and so do most lopsided ones. But `-3/4 7/8 3/4 1/8; -3/8 -1/8 9/8 3/8` is smooth, and still tears its curve from its ends. Such a curve is returned as it is, and this verdict is the only warning.

All three verdicts are about the rule's effect on numbers and coordinates. As with any spline, a smooth rule can still draw a cusp where your points double back.

## Curves
| Call | What it does |
|-|-|
| `Curve.open(points, rule, passes, corners)` | Makes a chain whose ends stay fixed. `corners` is optional, and lists the indexes of other points that do. Nothing is refined yet. |
| `Curve.closed(points, rule, passes, corners)` | Makes a loop. |
| `size()` | Counts the refined points. |
| `at(index)`, `portion(from, to)`, `all()` | Refines one point, those from `from` up to but not including `to`, or all of them. |
| `index_of(point)` | Finds the first refined point that's at or after an original one. |

Each refined point is a `Sample`, with its `value`, its `position` along the chain (2.5 is halfway from point 2 to point 3) and its `influences`, which are original points and their weights. Those are an unbroken run along the chain, so a point with no weight is listed, with a weight of zero, if it lies between two that have some. A weight that's exactly zero by hand is zero here too, and a value with one original is an exact copy of it.

These calls fail with a `CurveError` for an index that's out of range, for more than 2^56 points, or if a diverging rule's weights have outgrown floats. They have once a point's weights, in any pass, total over a million without their signs.

A point's cost grows with the number of passes and not with the chain's length. Ten passes of the four-point rule take about half a second for a million points.

## Outlines
If you know how far off you can afford to be, ask for an outline, and give no passes. Its samples go where the curve needs them, and you join them with straight lines.

```stet
import local/subdivide { Outline, Rule }
import vectors { vec2 }

fn main() {
  square = [vec2(0.0, 0.0), vec2(8.0, 0.0), vec2(8.0, 8.0), vec2(0.0, 8.0)].list()
  outline = Outline.closed(square, Rule.cubic(), tolerance: 0.1, corners: [0])
  Console.print("{outline.all().size} samples in all")

  // These are the samples of the first edge.
  for sample in outline.portion(0, 1) {
    Console.print("{sample.value.x.to_fixed(2)}, {sample.value.y.to_fixed(2)} at {sample.position}")
  }
}
```
```text
26 samples in all
0.00, 0.00 at 0
1.98, 0.02 at 0.25
3.84, 0.16 at 0.5
5.44, 0.56 at 0.75
6.11, 0.89 at 0.875
```

The *finished curve* is what the passes converge to. Go straight, at a steady pace, between the samples on either side of any position, across a loop's seam too. You're then within the tolerance of the finished curve at that same position, so an animation keeps its timing.

| Call | What it does |
|-|-|
| `Outline.open(points, rule, tolerance, corners, max_rows)`, `Outline.closed(…)` | Examines the rule, and measures a chain of numbers or vectors, which are the `Measurable` types. `corners` is optional, and so is `max_rows`, which is as for `examine`. No samples are chosen yet. |
| `Outline.open_by(points, part, rule, …)`, `Outline.closed_by(…)` | Does the same for any values, given the number or vector to measure in each original, as in `pose => pose.at`. The samples hold whole values, at the positions that those parts alone would give. Choose a part that your values blend as they would a plain number. That's checked, as described below. |
| `all(max_samples)` | Returns every sample. `max_samples` is a million unless you set it. |
| `portion(from, to, max_samples)` | Returns those whose positions are from `from` up to but not including `to`. Unlike a curve's, these count original points, from 0 to the number of them. |

Each sample is a refined point of the same chain, after as many passes as it needed. Every end and corner is there, and every edge has at least one sample.

An outline is never worse than you asked for. It fails with an `OutlineError` instead:

| When | Error | Why |
|-|-|-|
| It's made | `:bad_tolerance` | The tolerance isn't a finite number above zero. |
| | `:no_such_point(corner)` | A corner isn't one of the points. |
| | `:not_proved_to_converge` | A higher `max_rows` may settle this, or the next. |
| | `:not_proved_to_join` | This only matters if there's an end or a corner. |
| Samples are asked for | `:no_such_portion(from, to)` | They're out of order or out of range. |
| | `:not_finite(point)` | That point shapes the part that you asked for, and has a measured coordinate that's infinite or NaN. |
| | `:too_fine` | The tolerance is within a few steps of the values' floats, or of what rounding may add over the passes. Or the positions are too coarse, as for a rule so slow to settle that no curve has passes enough. |
| | `:too_many_samples(limit)` | There would be more than `max_samples`. |
| | `:nonlinear_part(edge)` | The edge from that point to the next shapes the portion, and your measured part fails the check on it. Any other reason wins over this one. |

**A measured part is checked on every edge.** The edge's two whole values are blended a third of the way along, and two thirds, and each blend is measured. If either is more than an eighth of the tolerance from the same blend of the two measured parts, every portion that the edge helps to shape is refused, and no other. That catches black to red measured by its red channel, since colors mix in linear light, and F32s measured as F64s at a tolerance finer than they can hold. **A part can pass this check and still stray,** since only two blends of each edge are tried. The tolerance is only promised for a blend of the parts.

A portion's cost doesn't grow with the chain's length, so make the outline once and keep it. A million samples take a second or two, and so does refusing more. Making an outline takes a few milliseconds for a small table. Once its rule is proved to converge, and to join if there's an end or a corner, a higher `max_rows` costs no more time or memory. With ends or corners, that grows with the fourth power of the table's width, and reaches a second at a hundred columns.

### On a grid
A plotter or a cutter moves in whole steps. Ask for a `GridOutline`, and say how many steps there are to a unit. The grid passes through zero, and is the same on every axis.

```stet
import local/subdivide { GridOutline, Rule }
import vectors { vec2 }

fn main() {
  square = [vec2(0.0, 0.0), vec2(8.0, 0.0), vec2(8.0, 8.0), vec2(0.0, 8.0)].list()
  outline =
    GridOutline.closed(square, Rule.cubic(), tolerance: 0.1, steps_per_unit: 40, corners: [0])
  for sample in outline.portion(0, 1) {
    Console.print("{sample.value.x}, {sample.value.y} at {sample.position}")
  }
}
```
```text
0, 0 at 0
1.975, 0.025 at 0.25
3.825, 0.175 at 0.5
5.45, 0.55 at 0.75
6.1, 0.9 at 0.875
```

`GridOutline.open(points, rule, tolerance, steps_per_unit, corners, max_rows)` and `GridOutline.closed(…)` take numbers or vectors, which are the `Roundable` types. `all`, `portion` and the errors are as above. Outlines that are measured by a part have no grid, and nor do curves.

Each coordinate goes to the nearest whole number of steps, as nearly as its type can hold that. An exact tie goes away from zero, and no zero is negative. If all the originals that have weight in a sample share a coordinate, it's that one that's rounded, so a level stretch stays level, apart from its ends and corners. A sample keeps the position and the influences of the refined point that it was rounded from, and samples that round to the same place are all kept. Two of an outline's promises come before the grid:

- **Ends and corners stay where you put them,** even off the grid. If every sample has to be on it, put them on it.
- **The tolerance includes the rounding,** so a grid may call for more samples. Rounding can move a sample by half the diagonal of a grid cell, which is 0.71 of a step in a plane. If that's at most nine tenths of your tolerance, the well-known rules give an outline, unless the floats' own precision or `max_samples` is in the way. Otherwise it depends on where the samples fall.

| When | Error | Why |
|-|-|-|
| It's made | `:bad_grid` | There's less than one step to a unit. |
| Samples are asked for | `:grid_too_coarse` | Rounding a sample would use up nearly all of the tolerance, or more. |

A grid leaves less of the tolerance for everything else, so `:too_fine` and `:too_many_samples` can come sooner. A million samples take about twice as long as with no grid. Refusing more takes up to five times as long, for a fractal.

## Values
F32, F64, `vectors.Vec2`, `Vec3` and `Vec4`, `colors.Color`, and extra/space's `Quat` and `Pose` are all `Blendable`. So is your own type, once it has a weighted average:

```stet
import local/subdivide { Blendable }
import vectors { Vec2 }

data Stroke { at: Vec2<F64>, width: F64 }

Stroke is Blendable {
  fn blend(values: [Stroke], weights: [F64]) -> Stroke {
    Stroke {
      at: Vec2<F64>.blend(values.map(stroke => stroke.at), weights),
      width: F64.blend(values.map(stroke => stroke.width), weights),
    }
  }
}
```

`blend` is given those points with no weight too, since a rotation turns the short way from each point to the next. The built-in types leave them out of their sums. If you add up numbers yourself, do the same, or an infinite one will give NaN.

A rule can reach around a small loop and meet a point twice, with weights that cancel. `blend` is then given both of them, since a rotation may have made a full turn in between. Numbers, vectors, colors and a pose's place leave such a point out. For your own type to do so too, give it a `blend_laps(values, weights, net)`, and blend its numbers by `net`, which has zeros there.

Each value is blended once, straight from the originals, so a color isn't rounded again with every pass.

## What's proved
These hold for calls that return, so they don't rule out a panic. The ones about curves and outlines are proved for chains of `Vec2<F64>`, and the code is the same for other values. On a loop with just one corner, it's only tested that no influence crosses it.

For rules:

- Every rule's rows sum to exactly one. `Rule.new` accepts every such table that has two or more rows of one length, and no other. Reading a table from text is only tested.
- A rule is called convergent or smooth only if its differences pass the test exactly, for the curve and for each derivative that the verdict counts. That passing the test implies smoothness is a theorem from the literature, and isn't proved here.
- Those two verdicts are as strong as the test can make them within `max_rows`, which is 4,096 unless you set it. The search always tries a single pass, and tries more only within that limit.
- A rule is said to join just when it's proved to converge and passes a second exact test, within the same limit: on each side of a corner, the gaps between the nearest points have to narrow. That passing this test implies joining is argued in core/joining.stet, and isn't proved. That the test's gaps match those of real curves is only tested.
- A higher limit never loses the verdict that a rule joins.

For curves made with passes, **the refined values themselves aren't proved,** except at ends and corners. Nor are the other points' positions and weights, or that they won't be refused. These are proved:

- A portion has exactly the samples that you'd get by refining everything and slicing. It can be refined whenever the whole can.
- Each marked corner, and each end of an open chain, comes back unchanged at `index_of(point)`, under any rule and any number of passes. That says nothing about the points beside it.
- Moving points that a sample doesn't list as influences leaves that sample the same, to the last bit. This doesn't carry over to outlines, where moving such a point can change which samples are chosen.
- No influence crosses a corner. On an open chain, a sample lists only points on its own side of each corner. On a loop, any two corners make two arcs, and a sample lists only points of its own arc.

For outlines, **the tolerance itself isn't proved,** with or without a grid, and nor is it proved that samples won't be refused. The rules about samples assume that the whole outline can be made. So they leave out a portion of one that's refused as a whole, as for having too many samples. With no grid, these are proved:

- A portion has exactly the samples of the whole outline whose positions are in it, to the last bit. It succeeds whenever the whole does, under the same limit.
- Each marked corner, and each end of an open chain, is in the outline unchanged, at its own position, and lists only itself.
- No sample lists a point from across a corner. That such points can't change its value, or which samples are chosen, is only tested.
- The outline has a sample on every edge, and no more samples than your limit.
- `Outline.open` and `Outline.closed` succeed just when the tolerance is finite and above zero, the corners are points, and `examine(max_rows)` says that the rule converges, and that it joins if there's an end or a corner. Which error they give is only tested.

On a grid, **it isn't proved that samples land on the grid, or that a coordinate moves by at most half a step.** Of that rounding, only one division of whole numbers is proved, and the rest is tested. These are proved:

- A portion has exactly the samples of the whole outline whose positions are in it, and succeeds whenever the whole does, under the same limit.
- Each marked corner, and each end of an open chain, is in the outline with the same coordinates, if they're finite, and at its own position.
- Rounding keeps every sample that was chosen, with its position and influences, and there are no more than your limit. They may not be the samples that would be chosen with no grid.
- `GridOutline.open` and `GridOutline.closed` succeed just when there's at least one step to a unit and `Outline`'s would. They fail with `:bad_grid` just when there's less than one step.

## What's only tested, or checked as it runs
- The refined values and positions are compared with a model that applies the table pass by pass, on generated rules and chains. For F64s, that goes up to 24 points, and ten passes or 1,024 points to an edge. Beyond that, points on a cubic are tested to stay on it for up to 52 passes.
- F32s, vectors, colors, rotations and poses are compared with the same model, part by part, on up to six points and three passes. The colors' sRGB curve comes from Stet's `colors`, in both the code and the model.
- A vector of F32s is exactly the vector of F64s, rounded. Rotations of any size turn the short way from each point to the next, alone, in a pose or in a user's type. They don't jump under nine smooth rules, even across exact half turns, and have length one however nearly they cancel.
- A tiny change to one of those nine tables makes a tiny change to its curve. On evenly spaced points, away from the ends, a smooth rule's values are within a quarter of an edge of their positions, unless negative weights put its balance near an end of its table or beyond. A convergent rule whose weights are all positive closes in on its corners.
- The listed points are an unbroken run, each is listed once, and their weights make the value. On generated tables in thirds, fifths and sixths, a point has weight just when it does by hand, for up to three passes, and has none if it has none by hand, for up to 24. A point with no weight doesn't change a number, a vector or a color. A value that has one original is an exact copy of it, with a weight of one.
- A loop gives the values of the open chain that you'd get by cutting it at a corner, even if that's its only one.
- Generated tables are read from text just as they're written, and are refused if a row's sum is off.
- The test of smoothness finds the known answers for nine well-known rules and for B-splines up to degree twelve, and real curves shrink as fast as its evidence says.
- Generated rules that are said to join do close in on their ends and corners, from both sides. Generated symmetric tables join at every limit that proves them to converge. Mirroring or padding a table keeps its verdict. Of 300 lopsided rules, three close in and are still undecided.
- On every call, a sample's weights are checked for their size, and to sum to one within a millionth. Those checks don't prove a bound on the rounding in a value. On generated tables, at up to 2^44 points an edge, each F64 that's returned is tested against exact arithmetic, and is right to a millionth of the largest original. Ten convergent rules are tested not to be refused, at up to 2^52 points an edge.

For outlines:

- That an outline is within its tolerance is argued in core/margins.stet and core/planner.stet. The bounds there are worked out in floats, with an estimate of their rounding. Outlines are tested against the deepest curve that can be made, on generated chains, under nine well-known rules and generated lopsided ones. That's also tested for two fractals, for tables of up to 101 rows, for F32s near a million, and for F64s near a trillion or scaled to near the ends of their range.
- On every call, positions are checked to rise strictly and to stay on their edges, and each sample's measured part is checked against the value that was planned for it.
- Samples are compared, to the last bit, with the points of curves that are made with passes.
- Moving points beyond a corner, even to NaN, changes no sample and no choice of samples.
- Under generated rules that are proved by default, an outline is made promptly at the highest `max_rows`, with the same samples, with or without a grid.
- A portion fits a limit just when it has no more samples than that. Under the three built-in rules, it's refused for a point that isn't finite just when that point shapes it.
- The nine well-known rules aren't refused, at tolerances down to a ten-thousandth on chains a few units wide, and a straight, even chain gets one sample for each point. Of 200 generated lopsided rules, 165 are outlined in at most 3,000 samples, and the rest are refused.
- On generated rules and chains, a portion is refused for its measured part just when an edge that shapes it fails the check, and otherwise has the positions that the parts alone would give. Colors, poses and F32s are tested on a few examples.

On a grid:

- Rounded F64s and F32s are compared with exact arithmetic, on ties and beside them, for grids of up to 2^63 - 1 steps. Each is the nearest float to the nearest step, moves by at most half a step apart from its precision, and is never negative zero.
- Samples are tested to be rounded from the points of curves that are made with passes, and the rounded outline to be within its tolerance, under nine well-known rules and generated lopsided ones. Those nine aren't refused when rounding can take nine tenths of the tolerance. That's also tested on over a million edges under Chaikin's rule, and 60,000 under each of five others.
- A coordinate that a sample's originals share is rounded as it stands, on generated rules and chains that are level at a tie.
- A fine grid just rounds the samples that there would be without it. Moving points beyond a corner changes no sample.
- With no grid, sixty generated outlines have the same digest, taken over every bit, as they had before there were grids, apart from the last bits of four values in which a corner's weights cancel.
