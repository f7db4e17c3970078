// Exact arithmetic on masks (see `Rule.mask`), for the test of smoothness. A mask here is just the
// numerators of its weights, which share a denominator. `arity` is the rule's number of rows.

import big { Integer }
import ./criterion { after_pass, exact, gathered, is_common, is_derived, over, row_gain, term }
import ./fraction { Fraction }

// Returns the least number that every denominator divides.
pub fn common_denominator(fractions: [Fraction]) -> Integer {
  claim result.value() > 0

  var common = Integer.from_int(1)
  for fraction in fractions {
    own = Integer.from_int(fraction.denominator)
    shared = common.magnitude.gcd(own.magnitude).to_integer()
    common = common.mul(divide_exactly(own, shared))
  }

  common
}

// Returns the numerators that the fractions have when they're written over `denominator`.
pub fn numerators(fractions: [Fraction], denominator: Integer) -> List<Integer> {
  claim is_common(fractions, denominator.value())
  claim exact(result) == over(fractions, denominator.value())

  fractions.map(fraction => {
    divide_exactly(denominator.mul_int(fraction.numerator), Integer.from_int(fraction.denominator))
  })
}

fn divide_exactly(number: Integer, divisor: Integer) -> Integer {
  claim divisor.value() != 0
  claim number.value() % divisor.value() == 0 and result.value() == number.value() / divisor.value()

  division = number.div_rem_floor(divisor) else panic("the divisor isn't zero")
  if not division.remainder.is_zero() { panic("the divisor is a factor of the number") }
  division.quotient
}

// Returns `scale` times the mask that refines the differences between neighbors, as `mask` refines
// the values themselves. There's none unless the mask's rows all have the same sum.
pub fn of_differences(mask: [Integer], arity: Int, scale: Int) -> List<Integer>? {
  require arity >= 2

  claim if result is some(derived) {
    derived.size > 0 and is_derived(exact(derived), exact(mask), arity, scale)
  }

  // It finds the one such mask whenever there is one.
  claim every other: [Integer] {
    if other.size > 0 and is_derived(exact(other), exact(mask), arity, scale) {
      result is some(derived) and exact(derived) == exact(other)
    }
  }

  size = mask.size - arity + 1
  if size < 1 { return none }

  var weights = List<Integer>()
  for at in 0..mask.size + 1 {
    invariant weights.size == min(at, size)
    invariant every done in 0..at {
      (term(exact(mask), done) - term(exact(mask), done - 1)) * scale
        == term(exact(weights), done) - term(exact(weights), done - arity)
    }

    invariant every other: [Integer] {
      if is_derived(exact(other), exact(mask), arity, scale) {
        every done in 0..weights.size { weights[done].value() == other[done].value() }
      }
    }

    step = item(mask, at).sub(item(mask, at - 1)).mul_int(scale)
    weight = step.add(item(weights, at - arity))
    if at < size { weights.push(weight) } else if not weight.is_zero() { return none }
  }

  weights
}

// A mask is zero beyond its ends.
pub fn item(mask: [Integer], at: Int) -> Integer { mask.get(at) else Integer.from_int(0) }

// Makes one pass over some values that have zeros all around them.
pub fn refine(values: [Integer], mask: [Integer], arity: Int) -> List<Integer> {
  require values.size > 0, arity >= 2

  claim exact(result) == after_pass(exact(values), exact(mask), arity)

  var refined = List.filled(arity * (values.size - 1) + mask.size, Integer.from_int(0))
  for point, value in values {
    invariant every new, sum in refined {
      sum.value() == gathered(exact(values), exact(mask), arity, new, point)
    }

    add_multiple(edit refined, arity * point, mask, value)
  }

  refined
}

pub fn add_multiple(edit sums: List<Integer>, start: Int, mask: [Integer], factor: Integer) {
  claim sums.size == (old sums).size
  claim every at, sum in sums {
    sum.value() == (old sums)[at].value() + factor.value() * term(exact(mask), at - start)
  }

  for offset, weight in mask {
    sums[start + offset] = sums[start + offset].add(factor.mul(weight))
  }
}

// Returns the most that a mask with so many rows can multiply the largest value by. That's the
// greatest sum of a row, with its signs ignored.
pub fn greatest_gain(mask: [Integer], rows: Int) -> Integer {
  require rows > 0

  claim every row in 0..rows {
    row_gain(exact(mask), rows, row, mask.size) <= result.value()
  }

  claim any row in 0..rows {
    row_gain(exact(mask), rows, row, mask.size) == result.value()
  }

  var gains = List.filled(rows, Integer.from_int(0))
  for at, weight in mask {
    invariant every row, gain in gains { gain.value() == row_gain(exact(mask), rows, row, at) }
    invariant every gain in gains { gain.value() >= 0 }

    gains[at % rows] = gains[at % rows].add(weight.abs())
  }

  var greatest = Integer.from_int(0)
  spec var best = 0
  for row, gain in gains {
    invariant 0 <= best < rows and greatest.value() >= 0
    invariant if row == 0 {
      best == 0 and greatest.value() == 0
    } else {
      gains[best].value() == greatest.value()
    }

    spec best = if gain.value() > greatest.value() { row } else { best }
    if gain.compare(greatest) > 0 { greatest = gain }
  }

  greatest
}
