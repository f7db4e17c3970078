// Examines a rule's repeated differences for a proof that its curves converge or are smooth.
//
// The test is that of Dyn, Gregory and Levin. If some number of passes is sure to shrink the
// largest difference between neighbors, then the points converge to a continuous curve. If the same
// goes for the slopes between neighbors, the curve has a continuous derivative, and so on.

import big { Integer }
import ./criterion {
  after_passes, exact, is_allowed, is_common, is_derived, narrows_within, over, shrinks,
}
import ./differences
import ./fraction { Fraction }
import ./joining { Side }
import ./rule { Rule }

// The test can't show that a rule fails, since more passes might have found a proof.
pub type Convergence = converges | undecided

// A smooth rule's curves have at least this many continuous derivatives, which is 1 or more.
pub type Smoothness = smooth(Int) | undecided

// A rule that joins converges, and its curves come to meet each end and each corner, from both
// sides. That says nothing of their slope there.
pub type Joining = joins | undecided

// Shows that one derivative is continuous. Its differences are refined by the mask of `numerators`
// over `denominator`, and `passes` passes leave the largest at most `shrink` times what it was.
// That's under 1, and is only rounded to a float after it has been compared.
pub data Evidence { numerators: List<Integer>, denominator: Integer, passes: Int, shrink: F64 }

// The first evidence is for the curve itself, the next for its first derivative, and so on.
pub type Examination { pub readonly evidence: List<Evidence>, joins: Bool }

pub Examination is Equal

pub fn Examination.convergence(self) -> Convergence {
  if @evidence.is_empty() { :undecided } else { :converges }
}

pub fn Examination.smoothness(self) -> Smoothness {
  if @evidence.size >= 2 { :smooth(@evidence.size - 1) } else { :undecided }
}

pub fn Examination.joining(self) -> Joining {
  if @joins { :joins } else { :undecided }
}

pub fn examine(rule: Rule, max_rows: Size) -> Examination {
  claim is_proof(result.evidence, rule.mask(), rule.rows.size)
  claim is_full_search(result.evidence, rule.mask(), rule.rows.size, max_rows)
  claim identical(result.evidence.first(), find_convergence(rule, max_rows))
  claim (result.joining() == :joins)
    == (result.evidence.size > 0
      and narrows_within(Side(rule, :before), max_rows)
      and narrows_within(Side(rule, :after), max_rows))

  arity = rule.rows.size
  fractions = rule.mask()
  denominator = differences.common_denominator(fractions)
  var mask = differences.numerators(fractions, denominator), evidence = List<Evidence>()
  loop {
    invariant every found in evidence { found.denominator == denominator }
    invariant exact(mask)
      == if evidence.last() is some(last) {
        exact(last.numerators)
      } else {
        over(fractions, denominator.value())
      }

    invariant if evidence.is_empty() {
      identical(mask, differences.numerators(fractions, denominator))
    } else {
      identical(evidence.first(), find_convergence(rule, max_rows))
    }

    decreases mask.size

    // Each pass brings the points `arity` times closer, which makes their slopes that much steeper.
    scale = if evidence.is_empty() { 1 } else { arity }
    mask = differences.of_differences(mask, arity, scale) else break
    evidence.push(find_shrinking(mask, denominator, arity, max_rows) else break)
  }

  Examination { evidence, joins: not evidence.is_empty() and joining.closes_in(rule, max_rows) }
}

// Returns just the first evidence that `examine` would. Its search for the rest takes all of
// `max_rows` whenever a derivative can't be proved.
pub fn find_convergence(rule: Rule, max_rows: Size) -> Evidence? {
  (arity, fractions) = (rule.rows.size, rule.mask())
  denominator = differences.common_denominator(fractions)
  mask = try differences.of_differences(differences.numerators(fractions, denominator), arity, 1)
  find_shrinking(mask, denominator, arity, max_rows)
}

// Looks for the fewest passes of the mask that shrink whatever they're given.
fn find_shrinking(mask: [Integer], denominator: Integer, arity: Int, max_rows: Size) -> Evidence? {
  require arity >= 2

  claim if result is some(found) {
    found.numerators == mask
      and found.denominator == denominator
      and shrinks(exact(mask), denominator.value(), arity, found.passes)
  }

  // It tries every number of passes that `max_rows` allows, and no others.
  claim if result is some(found) { is_allowed(found.passes, arity, max_rows) }
  claim every tried: Int {
    if result is none and is_allowed(tried, arity, max_rows) {
      not shrinks(exact(mask), denominator.value(), arity, tried)
    }
  }

  var passes = 1, rows = arity, repeated = copy mask, whole = copy denominator
  loop {
    invariant passes >= 1 and rows == arity.power(passes) and rows >= 1
    invariant whole.value() == denominator.value().power(passes)
    invariant exact(repeated) == after_passes(exact(mask), arity, passes)
    invariant every tried in 1..passes {
      not shrinks(exact(mask), denominator.value(), arity, tried)
    }

    decreases max(max_rows - rows, 0)

    gain = differences.greatest_gain(repeated, rows)
    if gain.compare(whole) < 0 {
      shrink = gain.divide_to_float(whole) else panic("a fraction under 1 fits in a float")
      return Evidence { numerators: copy mask, denominator, passes, shrink }
    }

    prove not shrinks(exact(mask), denominator.value(), arity, passes)
    prove every tried: Int {
      if tried > passes { arity.power(tried) >= rows * arity }
    }

    if rows > max_rows / arity { return none }
    passes += 1
    rows *= arity
    repeated = differences.refine(repeated, mask, arity)
    whole = whole.mul(denominator)
  }
}

// No order took more passes than `max_rows` allows, and the next order, if there is one, doesn't
// shrink within that many.
pub spec fn is_full_search(
  evidence: [Evidence],
  mask: [Fraction],
  arity: Int,
  max_rows: Int,
) -> Bool {
  denominator = differences.common_denominator(mask).value()
  last = if evidence.last() is some(found) {
    exact(found.numerators)
  } else {
    over(mask, denominator)
  }

  scale = if evidence.is_empty() { 1 } else { arity }
  (every found in evidence {
    found.denominator.value() == denominator and is_allowed(found.passes, arity, max_rows)
  })
    and every next: [Integer] {
      every passes: Int {
        if next.size > 0
            and is_derived(exact(next), last, arity, scale)
            and is_allowed(passes, arity, max_rows) {
          not shrinks(exact(next), denominator, arity, passes)
        }
      }
    }
}

// Each piece of evidence is about the differences of the one before, starting from the rule's own
// mask, and shows that they shrink.
pub spec fn is_proof(evidence: [Evidence], mask: [Fraction], arity: Int) -> Bool {
  every order, found in evidence {
    shrinks(exact(found.numerators), found.denominator.value(), arity, found.passes)
      and if order == 0 {
        is_common(mask, found.denominator.value())
          and is_derived(exact(found.numerators), over(mask, found.denominator.value()), arity, 1)
      } else {
        found.denominator == evidence[order - 1].denominator
          and is_derived(
            exact(found.numerators),
            exact(evidence[order - 1].numerators),
            arity,
            arity,
          )
      }
  }
}
