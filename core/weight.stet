// The two kinds of number that a stencil works out its weights in.
//
// Floats give the weights themselves, but can't tell one that's tiny from one that's zero by hand
// and was rounded. Whole numbers can, but they're slow. So each float carries a *residue*, which is
// its exact numerator modulo a prime. Only if that's zero is there any need for the whole numbers.

import big { Integer }
import ./fraction { Fraction }

pub trait Weight: Owned + Copy {
  // What a weight can be multiplied by.
  type Factor: Owned + Copy

  whole(number: u8) -> Self uses nothing
  factor(number: Int) -> Self.Factor uses nothing
  is_nothing(self) -> Bool uses nothing

  // Returns the size of what was added, if it may have been rounded.
  add_product(edit self, weight: Self, factor: Self.Factor) -> F64 uses nothing
}

pub fn product<W: Weight>(weight: W, factor: W.Factor) -> W {
  var sum = W.whole(0)
  _ = sum.add_product(weight, factor)
  sum
}

Integer is Weight {
  Factor = Integer

  fn whole(number: u8) -> Integer { Integer.from_int(number) }
  fn factor(number: Int) -> Integer { Integer.from_int(number) }
  fn is_nothing(self) -> Bool { @is_zero() }

  fn add_product(edit self, weight: Integer, factor: Integer) -> F64 {
    self = @add(weight.mul(factor))
    0.0
  }
}

// This is small enough for many products to be added before their sum has to be reduced. A table
// that has it in a weight is only slower.
const prime = 268_435_399

type Residue = Int where 0 <= it < prime
type Unreduced = u64 where it < 1 << 63

pub type Rough { pub readonly float: F64, residue: Unreduced }
pub type RoughFactor { float: F64, residue: Residue }

pub Rough is Weight {
  Factor = RoughFactor

  fn whole(number: u8) -> Rough { Rough { float: F64(number), residue: number } }

  fn factor(number: Int) -> RoughFactor {
    RoughFactor { float: F64(number), residue: number.floor_mod(prime) }
  }

  fn is_nothing(self) -> Bool { @float == 0.0 and @residue % prime == 0 }

  fn add_product(edit self, weight: Rough, factor: RoughFactor) -> F64 {
    sum = @residue + weight.residue % prime * u64(factor.residue)
    @residue = if sum < 1 << 63 { sum } else { sum % prime }
    @float += weight.float * factor.float
    (weight.float * factor.float).abs()
  }
}

// The float may be nothing but rounding.
pub fn Rough.is_suspect(self) -> Bool { @float != 0.0 and @residue % prime == 0 }

// Returns the fractions, and then the number one. Their residues are for numerators over the
// product of all the denominators.
pub fn roughly(fractions: [Fraction]) -> (List<RoughFactor>, RoughFactor) {
  var factors = List<RoughFactor>(), before: Residue = 1, after: Residue = 1
  for fraction in fractions {
    factors.push(RoughFactor {
      float: fraction.to_float(),
      residue: times(before, fraction.numerator),
    })

    before = times(before, fraction.denominator)
  }

  for at, fraction in reverse fractions {
    factors[at].residue = times(after, factors[at].residue)
    after = times(after, fraction.denominator)
  }

  (factors, RoughFactor { float: 1.0, residue: after })
}

fn times(residue: Residue, number: Int) -> Residue { residue * number.floor_mod(prime) % prime }
