// Times the largest curves and examinations. It refines a million points under the four-point rule,
// a million under a rule whose weights cancel, and some from deep inside a long chain with many
// corners. Then it searches 65,536 rows for smoothness, and a table of 501 columns for joining.

import subdivide { Curve, Rule }
import vectors { vec2 }

fn main() {
  line = List.filled_by(1_000_001, at => vec2(F64(at), 1.0))

  var start = Clock.monotonic()
  samples = Curve.open(copy line[..=1000], Rule.four_point(), 10).all()
  Console.print("{samples.size} points in 10 passes: {Clock.monotonic() - start}")
  if samples.size != 1_024_001 { panic("points are missing") }
  if samples.any(sample => (sample.value - vec2(sample.position, 1.0)).length() > 1e-9) {
    panic("a straight line was bent")
  }

  // Floats can't hold these weights, and some of them cancel.
  start = Clock.monotonic()
  thirds = Curve.open(copy line[..=4000], Rule.parse("0 0 1; -1/3 1/3 1"), 8).all()
  Console.print("{thirds.size} points in thirds: {Clock.monotonic() - start}")
  if thirds.any(sample => sample.influences.any(share => 0.0 < share.weight.abs() < 1e-9)) {
    panic("a point has a weight that's only rounding")
  }

  start = Clock.monotonic()
  deep = Curve.open(line, Rule.chaikin(), 36, corners: List.filled_by(100_001, at => 10 * at))
  corner = deep.index_of(500_000)
  near = deep.portion(corner - 5000, corner + 5000)
  Console.print("{near.size} of {deep.size()} points: {Clock.monotonic() - start}")
  if near[5000].value != line[500_000] { panic("a corner moved") }

  start = Clock.monotonic()
  verdict = Rule.parse("0 1 0 0; -1/5 7/10 7/10 -1/5").examine(max_rows: 65_536).smoothness()
  Console.print("{verdict} after 16 passes: {Clock.monotonic() - start}")
  if verdict != :undecided { panic("a rough rule was called smooth") }

  // The gaps beside a corner have a table of their own, which grows with the square of the width.
  start = Clock.monotonic()
  middle = "1/500 ".repeat(499)
  joining = Rule.parse("3/2000 {middle} 1/2000; 1/2000 {middle} 3/2000").examine(2).joining()
  Console.print("{joining} with 501 columns: {Clock.monotonic() - start}")
  if joining != :joins { panic("a wide symmetric rule wasn't said to join") }
}
