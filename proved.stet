// Laws about several calls. This file is only here for its proofs, and users can't import it.

import ./subdivide { Curve }
import vectors { Vec2 }

type Point = Vec2<F64>

// If the whole curve can be refined then so can any portion, and it's the same to the last bit.
pub fn portion_is_a_slice(curve: Curve<Point>, from: Int, to: Int) -> ProofOnly<Bool> {
  require 0 <= from <= to <= curve.size()

  claim result

  whole = curve.all() catch _ { return proof_only(true) }
  portion = curve.portion(from, to) catch _ { return proof_only(false) }
  proof_only(identical(portion, whole[from..to]))
}
