# subdivide

This Stet package turns a few points into a smooth curve, by cutting the corners off their polygon again and again. You give it a chain of points, numbers, colors or poses, and a *rule*, which is a small table of weights. It can draw a shape, drive a plotter or move a camera, and some rules make fractals. It keeps the corners that you mark sharp, and works out only the part of the curve that you ask for.

Add it with `stet add PATH/TO/THIS/FOLDER local/subdivide`. It uses no ports.

## Outline a shape
Most users want an *outline*. You say how far from the curve you can afford to be, and get samples to join with straight lines. This program rounds off a square to within 0.1, and keeps its first corner sharp.

```stet
import local/subdivide { Outline, Rule }
import vectors { vec2 }

fn main() {
  square = [vec2(0.0, 0.0), vec2(8.0, 0.0), vec2(8.0, 8.0), vec2(0.0, 8.0)].list()
  outline = Outline.closed(square, Rule.cubic(), tolerance: 0.1, corners: [0])
  Console.print("{outline.all().size} samples in all")

  // These are the samples of the first edge.
  for sample in outline.portion(0, 1) {
    Console.print("{sample.value.x.to_fixed(2)}, {sample.value.y.to_fixed(2)} at {sample.position}")
  }
}
```
```text
26 samples in all
0.00, 0.00 at 0
1.98, 0.02 at 0.25
3.84, 0.16 at 0.5
5.44, 0.56 at 0.75
6.11, 0.89 at 0.875
```

`Outline.closed` makes a loop, and `Outline.open` makes a chain whose two ends stay fixed. `Rule.cubic()` gives a round curve, `Rule.chaikin()` stays nearer to your points, and `Rule.four_point()` goes through them.

Each `Sample` has a `value`, and a `position` along the chain, where 2.5 is halfway from point 2 to point 3. Its `influences` are the original points that it was blended from, with their weights. If the package can't keep to your tolerance, it fails with an `OutlineError` and doesn't give you something worse.

You can also [round an outline to a grid](#outlines-on-a-grid), [outline poses and other values](#outlines-of-other-values), or [refine a set number of times](#curves). For a picture, run `stet build demo/main.stet -o tmp/demo` and then `tmp/demo > tmp/hearts.svg`.

## What's proved and what's only tested
These are proved, with [the conditions at the end of this page](#what-the-proofs-leave-out):

- A portion of a curve or an outline has exactly the samples that you'd get by making the whole and slicing it. It succeeds whenever the whole does, under the same limit.
- Your corners, and the ends of an open chain, come back where you put them, even on a grid.
- No sample lists an influence from across a corner.
- An outline has a sample on every edge, and no more samples than your limit. Rounding to a grid keeps every sample that was chosen, with its position and influences.
- An outline can be created just when its tolerance, corners and grid are valid, and its rule is found to converge, and to join any ends and corners.
- In a curve with a set number of passes, moving points that a sample doesn't list leaves that sample the same, to the last bit.
- `Rule.new` accepts a table just when it has two or more rows of one length, and each sums to exactly one.
- A rule is said to converge, to be smooth or to join its corners only if it passes an exact test. Each verdict is as strong as its test can make it within your limit, and a higher limit never loses the verdict that a rule joins.

These are only tested, mostly on generated rules and chains:

- **An outline is within its tolerance.** Outlines are compared with the deepest curve that can be made, including at the limits of floats. The argument for it is in core/margins.stet and core/planner.stet.
- **The refined values, positions and weights are right,** away from ends and corners. They're compared with a model that applies the table pass by pass, for every built-in type, and with one in exact arithmetic.
- **Samples land on a grid,** and no coordinate moves by more than half a step. The rounding is compared with exact arithmetic.
- Reasonable requests aren't refused. The [nine well-known rules](#rules) are outlined at tolerances down to a ten-thousandth, on chains a few units wide. About one generated lopsided rule in six is too rough to outline in 3,000 samples.
- Points beyond a corner don't change an outline's values, or which samples it has.
- A point with no weight doesn't change a number, a vector or a color.
- A table is read from text as it's written, a measured part is checked as described below, and each refusal gives the right reason.

Every call also checks that a sample's weights sum to one within a millionth, that an outline's positions rise, and that its samples are where they were planned to be.

The rest of this page is the fine print. [NOTES.md](NOTES.md) has the rules for rarer cases, such as empty chains and ties.

## Outlines
The *finished curve* is what a rule's passes converge to. If you go straight, at a steady pace, between the samples on either side of any position, you're within the tolerance of the finished curve at that same position. So an animation keeps its timing, across a loop's seam too. Each sample is a refined point of the chain, after as many passes as it needed.

| Call | What it does |
|-|-|
| `Outline.open(points, rule, tolerance, corners, max_rows)`, `Outline.closed(…)` | Examines the rule and measures a chain of numbers or vectors, which are the `Measurable` types. `corners` lists the indexes of points that stay fixed, and `max_rows` is [as for `examine`](#examining-a-rule). Both are optional. |
| `all(max_samples)` | Returns every sample. `max_samples` is a million unless you set it. |
| `portion(from, to, max_samples)` | Returns the samples whose positions are from `from` up to but not including `to`. These are whole numbers, from 0 to the number of original points. |

Creating an outline fails with the first of these that applies:

| Error | Why |
|-|-|
| `:bad_grid` | A grid has less than one step to a unit. |
| `:bad_tolerance` | The tolerance isn't a finite number above zero. |
| `:no_such_point(corner)` | A corner isn't one of the points. |
| `:not_proved_to_converge` | The rule isn't proved to converge. A higher `max_rows` may settle this, or the next. |
| `:not_proved_to_join` | There's an end or a corner, and the rule isn't proved to meet it. |

Asking for samples can fail with these:

| Error | Why |
|-|-|
| `:no_such_portion(from, to)` | They're out of order or out of range. |
| `:not_finite(point)` | That point shapes the portion, and has a measured coordinate that's infinite or NaN. |
| `:too_fine` | The tolerance is within a few steps of the values' floats, or of what rounding may add over the passes. Or the positions are too coarse, as for a rule so slow to settle that no curve has passes enough. |
| `:too_many_samples(limit)` | There would be more than `max_samples`. |
| `:grid_too_coarse` | Rounding a sample to the grid would use up nearly all of the tolerance, or more. |
| `:nonlinear_part(edge)` | The edge from that point to the next shapes the portion, and a measured part fails its check there. Any other reason wins over this one. |

A portion's cost doesn't grow with the chain's length, so create the outline once and keep it. A million samples take a second or two, and so does refusing more.

Creating an outline takes a few milliseconds for a small table. If there are ends or corners, that time grows with the fourth power of the table's width, and reaches a second at a hundred columns. Once the rule has the verdicts that the outline needs, a higher `max_rows` costs no more time or memory.

### Outlines on a grid
A plotter or a cutter moves in whole steps. `GridOutline.open(points, rule, tolerance, steps_per_unit, corners, max_rows)` and `GridOutline.closed(…)` take numbers or vectors, which are the `Roundable` types, and have the same `all` and `portion`. The grid passes through zero, and is the same on every axis.

```stet
import local/subdivide { GridOutline, Rule }
import vectors { vec2 }

fn main() {
  square = [vec2(0.0, 0.0), vec2(8.0, 0.0), vec2(8.0, 8.0), vec2(0.0, 8.0)].list()
  outline =
    GridOutline.closed(square, Rule.cubic(), tolerance: 0.1, steps_per_unit: 40, corners: [0])
  for sample in outline.portion(0, 1) {
    Console.print("{sample.value.x}, {sample.value.y} at {sample.position}")
  }
}
```
```text
0, 0 at 0
1.975, 0.025 at 0.25
3.825, 0.175 at 0.5
5.45, 0.55 at 0.75
6.1, 0.9 at 0.875
```

Each coordinate goes to the nearest whole number of steps, as nearly as its type can hold that. An exact tie goes away from zero, and no zero is negative. If all the originals that have weight in a sample share a coordinate, it's that one that's rounded, so a level stretch stays level. Samples that round to the same place are all kept. Two promises come before the grid:

- **Ends and corners stay where you put them,** even off the grid. If every sample has to be on it, put them on it.
- **The tolerance includes the rounding,** so a grid may call for more samples, or for other ones. Rounding can move a sample by half the diagonal of a grid cell, which is 0.71 of a step in a plane. If that's at most nine tenths of your tolerance, the [nine well-known rules](#rules) give an outline, unless the floats' own precision or `max_samples` is in the way. That's tested, and not proved. Otherwise it depends on where the samples fall.

A grid leaves less of the tolerance for everything else, so `:too_fine` and `:too_many_samples` can come sooner. A million samples take about twice as long as with no grid, and refusing more takes up to five times as long. Curves have no grid, and nor do the outlines of the next section.

### Outlines of other values
`Outline.open_by(points, part, rule, …)` and `Outline.closed_by(…)` outline any [values](#values), given a number or a vector to measure in each, as in `pose => pose.at`. The samples hold whole values, at the positions that those parts alone would give.

Choose a part that your values blend as they would a plain number. To check that, each edge's two values are blended a third and two thirds of the way along, and measured. If either is more than an eighth of the tolerance from the same blend of the two parts, every portion that the edge helps to shape is refused, and no other. That catches black to red measured by its red channel, and F32s measured as F64s more finely than they can hold. **A part can pass this check and still stray,** since only two blends of each edge are tried. The tolerance is only promised for a blend of the parts.

## Rules
A table's columns stand for neighboring points, and each row blends them into one new point. A *pass* slides the table along the chain, so two rows double the points and three triple them. The rows go in order along the chain, are all as long as each other, and each sum to exactly one. `Rule.parse(text)` reads a table, and `Rule.new(rows)` takes lists of `Fraction`. Both fail with a `RuleError`.

These are the nine well-known rules. Three are built in, and you can parse the others.

| Rule | Table | Smoothness |
|-|-|-|
| Chaikin's, `Rule.chaikin()` | `3/4 1/4; 1/4 3/4` | 1 |
| Cubic B-spline, `Rule.cubic()` | `1/8 3/4 1/8; 0 1/2 1/2` | 2 |
| Four-point, `Rule.four_point()` | `0 1 0 0; -1/16 9/16 9/16 -1/16` | 1 |
| Quintic B-spline | `3/16 10/16 3/16 0; 1/32 15/32 15/32 1/32` | 4 |
| Six-point | `0 0 1 0 0 0; 3/256 -25/256 150/256 150/256 -25/256 3/256` | 2 |
| Dual four-point | `-7/128 105/128 35/128 -5/128; -5/128 35/128 105/128 -7/128` | 2 |
| Ternary corner cutting | `5/6 1/6; 1/2 1/2; 1/6 5/6` | 1 |
| Ternary four-point | `0 1 0 0; -5/81 60/81 30/81 -4/81; -4/81 30/81 60/81 -5/81` | 1 |
| Two passes of Chaikin's | `3/16 12/16 1/16; 1/16 12/16 3/16; 0 10/16 6/16; 0 6/16 10/16` | 1 |

### Examining a rule
`rule.examine()` applies the difference test of Dyn, Gregory and Levin, in exact arithmetic. It gives three verdicts, each of which is `:undecided` if the test finds no proof.

- `convergence()` is `:converges` if the passes settle on a continuous curve.
- `smoothness()` is `:smooth(n)` if that curve has at least n continuous derivatives, where n is one or more. The fractal `0 1 0 0; -1/4 3/4 3/4 -1/4` converges, but its smoothness is undecided.
- `joining()` is `:joins` if the curve converges and, for any chain, comes to meet each end and corner from both sides. That says nothing of the slope there, and the other two verdicts say nothing of ends and corners.

Its `evidence` says how fast each order of differences shrinks. The search always tries one pass, and tries more while their combined table has at most `max_rows` rows. That's 4,096 by default, and `examine(max_rows: 65_536)` may settle more. The cost of the search for joining grows with the cube of a table's width, and reaches seconds at a few hundred columns.

Every symmetric table that's proved to converge joins, at the same limit, and so do most lopsided ones. The verdicts are about the rule's effect on numbers and coordinates. As with any spline, a smooth rule can still draw a cusp where your points double back.

## Curves
A `Curve` makes a set number of passes, under any rule, and has no tolerance.

```stet
import local/subdivide { Curve, Rule }
import vectors { vec2 }

fn main() {
  rule = Rule.parse("3/4 1/4; 1/4 3/4")
  found = rule.examine()
  Console.print("{found.smoothness()}, {found.joining()}")

  square = [vec2(0.0, 0.0), vec2(8.0, 0.0), vec2(8.0, 8.0), vec2(0.0, 8.0)].list()
  curve = Curve.closed(square, rule, passes: 2, corners: [0])

  // This refines just the first edge. `curve.all()` would refine everything.
  for sample in curve.portion(curve.index_of(0), curve.index_of(1)) {
    Console.print("{sample.value.x}, {sample.value.y} from {sample.influences.map(it => it.point)}")
  }
}
```
```text
smooth(1), joins
0, 0 from [0]
1, 0 from [0, 1]
3, 0 from [0, 1]
5, 0 from [0, 1]
6.5, 0.5 from [0, 1, 2]
```

| Call | What it does |
|-|-|
| `Curve.open(points, rule, passes, corners)`, `Curve.closed(…)` | Makes a chain with fixed ends, or a loop. `corners` is optional. Nothing is refined yet. |
| `size()` | Counts the refined points. |
| `at(index)`, `portion(from, to)`, `all()` | Refines one point, those from `from` up to but not including `to`, or all of them. Unlike an outline's, these indexes count refined points. |
| `index_of(point)` | Finds the first refined point that's at or after an original one. |

**Before you make a curve with an end or a corner, read its rule's `joining()`.** The rule `-3/4 7/8 3/4 1/8; -3/8 -1/8 9/8 3/8` is smooth, and still tears its curve from its ends. Such a curve is returned as it is, and that verdict is the only warning.

These calls fail with a `CurveError` for an index that's out of range, for more than 2^56 points, or if a diverging rule's weights have outgrown floats. That happens once a point's weights, in any pass, total over a million without their signs. Short of that, each F64 is tested to be right to a millionth of the largest original.

A point's cost grows with the number of passes, and not with the chain's length. Ten passes of the four-point rule take about half a second for a million points.

## Values
F32, F64, `vectors.Vec2`, `Vec3` and `Vec4`, `colors.Color`, and extra/space's `Quat` and `Pose` are all `Blendable`. Colors mix in linear light, and rotations turn the short way from each point to the next. Each value is blended once, straight from the originals, so a color isn't rounded again with every pass. Your own type is `Blendable` too, once it has a weighted average:

```stet
import local/subdivide { Blendable }
import vectors { Vec2 }

data Stroke { at: Vec2<F64>, width: F64 }

Stroke is Blendable {
  fn blend(values: [Stroke], weights: [F64]) -> Stroke {
    Stroke {
      at: Vec2<F64>.blend(values.map(stroke => stroke.at), weights),
      width: F64.blend(values.map(stroke => stroke.width), weights),
    }
  }
}
```

A sample's influences are an unbroken run along the chain, so some may have a weight of zero. `blend` is given those points too, since a rotation needs them to find its way. The built-in types leave them out of their sums. If you add up numbers yourself, do the same, or an infinite one will give NaN.

A rule can reach around a small loop and meet a point twice, with weights that cancel. Numbers, vectors, colors and a pose's place leave such a point out. A rotation or a pose's turn is blended with both weights, since it may have made a full turn in between. So is your own type, and a NaN at that point can get into it, unless only one original is left to copy. To leave the point out, give your type a `blend_laps(values, weights, net)`, and blend its numbers by `net`, which has zeros there.

## What the proofs leave out
- They hold for calls that return, so they don't rule out a panic.
- Those about curves and outlines are for chains of `Vec2<F64>`. The code is the same for other values, but creating an outline by `open_by` or `closed_by` is only tested.
- Those about an outline's samples assume that the whole outline can be made. So they leave out a portion of one that's refused as a whole, as for having too many samples.
- On a grid, an end or a corner is proved to keep its coordinates if they're finite.
- On a grid, and on a loop with just one corner, it's only tested that no influence crosses a corner.
- In an outline, moving a point that no nearby sample lists can change which samples are chosen. So the influences don't tell you what to redraw.
- That passing the difference test implies smoothness is a theorem from the literature. That passing the test at corners implies joining is argued in core/joining.stet, and tested on real curves. Neither is proved here, and nor is it proved that symmetric tables join.
