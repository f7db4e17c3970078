// Checks that the part of each value that an outline is measured by blends as a plain number does.

import ./blend { Blendable }
import ./layout { Shape }
import ./measure { Measurable }

// How far the part of a blend may be from the same blend of the parts, in tolerances.
const most_nonlinearity = 0.125

// Returns the edges on which the parts can't stand for the whole values, each by its first point.
// `parts` has the `part` of each point.
pub fn nonlinear_edges<T: Blendable, Part: Measurable>(
  shape: Shape,
  points: [T],
  parts: [Part],
  part: fn(T) -> Part,
  tolerance: F64,
) -> Set<Int> {
  var edges = Set<Int>()
  for edge in 0..if shape == :open { points.size - 1 } else { points.size } {
    next = (edge + 1) % points.size
    for weights in [[2.0 / 3.0, 1.0 / 3.0], [1.0 / 3.0, 2.0 / 3.0]] {
      found = part(T.blend([points[edge], points[next]], weights)).coordinates()
      expected = Part.blend([parts[edge], parts[next]], weights).coordinates()
      is_near = ((found - expected) / tolerance).length() <= most_nonlinearity  // NaN isn't.
      if not is_near { edges.add(edge) }
    }
  }

  edges
}
