// Makes the largest outlines on a grid that the default limit allows, and times a refusal.

import subdivide { GridOutline, Rule }
import vectors { vec2 }

fn main() {
  var start = Clock.monotonic()
  line = List.filled_by(1_000_000, at => vec2(F64(at), 1.01))
  straight = GridOutline.open(line, Rule.cubic(), 0.025, 40).all()
  Console.print("{straight.size} samples of a line: {Clock.monotonic() - start}")
  if straight.size != 1_000_000 { panic("a straight edge has more than one sample") }
  if straight[1..999_999].any(sample => sample.value.y != 1.0) { panic("one is off the grid") }

  start = Clock.monotonic()
  points = List.filled_by(1_000_001, at => vec2(F64(at), F64(at % 2)))
  zigzag = GridOutline.open(points, Rule.cubic(), 0.02, 40)
  bent = zigzag.portion(0, 160_000)
  Console.print("{bent.size} samples of a zigzag: {Clock.monotonic() - start}")

  start = Clock.monotonic()
  for from in 500_000..501_000 { _ = zigzag.portion(from, from + 10) }
  Console.print("a thousand portions: {Clock.monotonic() - start}")
  if Clock.monotonic() - start > 10s { panic("a portion's cost grows with the chain") }

  // This would take about a billion samples.
  start = Clock.monotonic()
  rule = Rule.parse("0 1 0 0; -1/4 3/4 3/4 -1/4")
  fractal = GridOutline<F64>.open([0.0, 1.0, 0.0, 0.0], rule, 1e-9, 1_000_000_000)
  _ = fractal.all() catch :too_many_samples(limit) {
    Console.print("a fractal is refused at {limit}: {Clock.monotonic() - start}")
    return
  }

  panic("the default limit was ignored")
}
