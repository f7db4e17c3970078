// The exact fractions that a rule is written in.

import big { Integer }

pub type Denominator = Int where it > 0

// A fraction is kept as it was written, so 2/4 and 1/2 aren't `==`.
pub data Fraction { numerator: Int, denominator: Denominator = 1 }

pub Fraction is Shown {
  fn text(self) -> Text {
    if @denominator == 1 { "{@numerator}" } else { "{@numerator}/{@denominator}" }
  }
}

// Reads a fraction such as "-1/16", or a whole number.
pub fn Fraction.parse(text: Str) -> Fraction? {
  (above, below) = text.cut('/')
  numerator = try above.to_int()
  denominator = try (below else "1").to_int()
  Fraction { numerator, denominator: try Denominator.of(denominator) }
}

pub fn Fraction.to_float(self) -> F64 { F64(@numerator) / F64(@denominator) }

// Adds the fractions with no rounding and no overflow.
pub fn sums_to_one(fractions: [Fraction]) -> Bool {
  claim result == total_is_one(fractions)

  var numerator = Integer.from_int(0), denominator = Integer.from_int(1)
  for at, fraction in fractions {
    invariant numerator.value() == total(fractions[..at]).numerator
    invariant denominator.value() == total(fractions[..at]).denominator

    numerator = numerator.mul_int(fraction.denominator).add(denominator.mul_int(fraction.numerator))
    denominator = denominator.mul_int(fraction.denominator)
  }

  numerator.compare(denominator) == 0
}

pub spec fn total_is_one(fractions: [Fraction]) -> Bool {
  total(fractions).numerator == total(fractions).denominator
}

spec data Total { numerator: Int, denominator: Int }

// Adds fractions as at school: a/b + c/d = (ad + cb)/bd.
spec fn total(fractions: [Fraction]) -> Total {
  last = fractions.last() else return Total { numerator: 0, denominator: 1 }
  rest = total(fractions[..fractions.size - 1])
  Total {
    numerator: rest.numerator * last.denominator + last.numerator * rest.denominator,
    denominator: rest.denominator * last.denominator,
  }
}
