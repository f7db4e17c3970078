// Turns a stencil's shares into the weights that a refined point is blended by.
//
// A weight that's zero by hand is exactly zero here, whatever floats made of it. A rule can also
// reach all the way around a small loop and meet a point again, so a point may have several shares,
// and those may cancel. This is the only module that has to know of that.

import ./blend { Blendable }
import ./stencil { Share, Span, Stencil }
import ./weight { Rough, Weight }

// Rounding may leave the sum of a sample's weights this far from one. The stencil has refused the
// largest weights already, but in a wide table many small errors can add up.
const weight_tolerance = 1e-6

// One original point's share in a refined one.
pub data Influence { point: Int, weight: F64 }

pub type Recipe {
  // These list each point once, in order along the chain, with the total of its weights.
  pub readonly influences: List<Influence>,
  // There's one of these for each time that a point is met. They go around the influences in laps.
  // A lone original needs none.
  weights: List<F64>,
  // This is for `Blendable.blend_laps`, and is none if a plain `blend` will do.
  net: List<F64>?,
}

// The weights of some neighbors on an endless chain, from the point `first` on.
data Run { first: Int, weights: List<F64> }

// Follows the point at `place` back to a chain of `count` originals. Returns none if their weights
// get too large for floats, or rounding has spoiled them.
pub fn Recipe.trace(
  stencil: Stencil,
  place: Int,
  passes: Size,
  span: Span?,
  count: Size,
) -> Recipe? {
  claim if result is some(recipe)
      and span is some(ends)
      and ends.from <= ends.to
      and (passes > 0 or 2 * ends.from <= place <= 2 * ends.to) {
    every listed in recipe.influences {
      any point in ends.from..=ends.to { listed.point == point.floor_mod(count) }
    }
  }

  var shares = try stencil.rough_shares(place, passes, span)
  is_suspect = shares.any(share => share.weight.is_suspect())
    or lap_totals(shares, count).any(total => total.is_suspect())
  shares.retain(share => share.weight.float != 0.0)

  // Only whole numbers can tell whether a suspect share, or a suspect total, is zero.
  var cancelling = Set<Int>()
  if is_suspect {
    exact = stencil.exact_shares(place, passes, span)
    weighty = Set.of(exact.map(share => share.point))
    shares.retain(share => weighty.has(share.point))
    for point, total in lap_totals(exact, count) {
      if total.is_zero() { cancelling.add(point) }
    }
  }

  Recipe.of_run(unbroken(shares), count, cancelling)
}

// Makes the refined value. A lone original is copied, since blending it might round it.
pub fn Recipe.blend<T: Blendable>(self, points: [T]) -> T {
  if @influences is [only] { return points[only.point] }

  values = in_laps(@influences.map(share => points[share.point]), @weights.size)
  if @net is some(net) { T.blend_laps(values, @weights, net) } else { T.blend(values, @weights) }
}

// Goes around the values again, until there are so many.
fn in_laps<T: Blendable>(take values: List<T>, size: Size) -> List<T> {
  for at in 0..size - values.size { values.push(values[at]) }
  values
}

// `cancelling` has the points whose weights total zero by hand.
fn Recipe.of_run(take run: Run, count: Size, cancelling: Set<Int>) -> Recipe? {
  claim if result is some(recipe) {
    every listed in recipe.influences {
      any at in 0..(old run).weights.size {
        listed.point == ((old run).first + at).floor_mod(count)
      }
    }
  }

  var influences = run.merge(count, cancelling)

  // The weights make the value and the influences are what's listed. Each sum rounds differently.
  if not (is_whole(run.weights.sum()) and is_whole(influences.sum(it => it.weight))) { return none }

  // If a rule goes around a loop to meet a lone original again, the points on the way don't count.
  if lone_point(influences) is some(point) {
    influences.clear()
    influences.push(Influence { point, weight: 1.0 })
    return Recipe { influences, weights: [], net: none }
  }

  net = net_weights(run.weights, influences)
  Recipe { influences, weights: run.weights, net }
}

// Adds up the shares of each of a loop's points, or returns none of them if none is met twice.
fn lap_totals<W: Weight>(shares: [Share<W>], count: Size) -> List<W> {
  if shares.is_empty() or shares[shares.size - 1].point - shares[0].point < count { return [] }

  var totals = List.filled(count, W.whole(0))
  for share in shares {
    _ = totals[share.point.floor_mod(count)].add_product(share.weight, W.factor(1))
  }

  totals
}

// Puts in each point that the shares skip, with no weight. A rotation needs it to find its way.
fn unbroken(shares: [Share<Rough>]) -> Run {
  claim if result.weights.size > 0 {
    shares.size > 0
      and result.first == shares[0].point
      and result.first + result.weights.size - 1 == shares[shares.size - 1].point
  }

  if shares.is_empty() { return Run { first: 0, weights: [] } }
  (first, last) = (shares[0].point, shares[shares.size - 1].point)
  var weights = List.filled(last - first + 1, 0.0)
  for share in shares { weights[share.point - first] = share.weight.float }
  Run { first, weights }
}

// Numbers the run's points around a loop of `count`, and adds up the weights of each. If they
// cancel by hand, the last one is changed to take back just what the others came to. They can't
// each be zero, since a rotation may come around the loop with its other sign.
fn Run.merge(edit self, count: Size, cancelling: Set<Int>) -> List<Influence> {
  claim @first == old @first and @weights.size == (old @weights).size
  claim result.size == min(@weights.size, count)
  claim every at, listed in result { listed.point == (@first + at).floor_mod(count) }

  // Each weight's point is listed, and none is listed twice.
  claim every at in 0..@weights.size {
    count == 0 or result[at % count].point == (@first + at).floor_mod(count)
  }

  claim every later in 0..result.size {
    every earlier in 0..later { result[earlier].point != result[later].point }
  }

  var influences = List<Influence>()
  influences.reserve(min(@weights.size, count))
  for start in 0..min(@weights.size, count) {
    point = (@first + start).floor_mod(count)
    var total = 0.0
    for at in start..@weights.size by count {
      is_last = at + count >= @weights.size
      if is_last and cancelling.has(point) { @weights[at] = 0.0 - total }
      total += @weights[at]
    }

    influences.push(Influence { point, weight: total })
  }

  influences
}

// Leaves out every weight of a point that's listed with none, so that the value agrees with the
// list. There's no need unless some point is met again.
fn net_weights(weights: [F64], influences: [Influence]) -> List<F64>? {
  if weights.size == influences.size or influences.all(it => it.weight != 0.0) { return none }
  List.filled_by(weights.size, at => {
    if influences[at % influences.size].weight == 0.0 { 0.0 } else { weights[at] }
  })
}

// This is false for NaN too.
fn is_whole(total: F64) -> Bool { (total - 1.0).abs() <= weight_tolerance }

// Returns the only point that has any weight, if there's just one.
fn lone_point(influences: [Influence]) -> Int? {
  first = try influences.find_where(share => share.weight != 0.0)
  if influences[first + 1..].all(share => share.weight == 0.0) {
    influences[first].point
  } else {
    none
  }
}
