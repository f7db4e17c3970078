// Makes the largest outlines that the default limit allows, and times refusals and portions.

import subdivide { Outline, Rule }
import vectors { vec2 }

fn main() {
  var start = Clock.monotonic()
  line = List.filled_by(1_000_000, at => vec2(F64(at), 1.0))
  straight = Outline.open(line, Rule.cubic(), 0.01).all()
  Console.print("{straight.size} samples of a line: {Clock.monotonic() - start}")
  if straight.size != 1_000_000 { panic("a straight edge has more than one sample") }

  // Every edge is checked for its measured part, and only the last one fails.
  start = Clock.monotonic()
  var kinked = copy line
  kinked[999_999].y = 2.0
  by_part = Outline.open_by(kinked, point => point.x + point.y * point.y, Rule.cubic(), 0.01)
  if by_part.portion(0, 999_997).size != 999_997 { panic("a straight edge has several samples") }
  if not (by_part.portion(999_997, 999_998) catch :nonlinear_part(_) { [] }).is_empty() {
    panic("a part that fails the check was outlined")
  }

  Console.print("a line that's measured by a part: {Clock.monotonic() - start}")

  start = Clock.monotonic()
  zigzag =
    Outline.open(List.filled_by(1_000_001, at => vec2(F64(at), F64(at % 2))), Rule.cubic(), 0.01)
  bent = zigzag.portion(0, 160_000)
  Console.print("{bent.size} samples of a zigzag: {Clock.monotonic() - start}")

  start = Clock.monotonic()
  for from in 500_000..501_000 { _ = zigzag.portion(from, from + 10) }
  Console.print("a thousand portions: {Clock.monotonic() - start}")
  if Clock.monotonic() - start > 10s { panic("a portion's cost grows with the chain") }

  // This would take about a billion samples.
  start = Clock.monotonic()
  fractal = Outline<F64>.open([0.0, 1.0, 0.0, 0.0], Rule.parse("0 1 0 0; -1/4 3/4 3/4 -1/4"), 1e-9)
  _ = fractal.all() catch :too_many_samples(limit) {
    Console.print("a fractal is refused at {limit}: {Clock.monotonic() - start}")
    return
  }

  panic("the default limit was ignored")
}
