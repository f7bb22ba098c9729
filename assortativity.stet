// How strongly nodes prefer partners of their own category.

part of wholinks

// Returns Newman's assortativity coefficient. It's 1 if every edge stays within a category, 0 if as
// many do as chance would give, and negative if fewer do. Edges with an unlabeled end are left out.
// It's none, for undefined, if the sources of the other edges all have one category, or their
// targets do, or there are none. Each end of an undirected edge is both a source and a target.
// An edge counts in proportion to its weight.
pub fn Categorized.assortativity(self) -> F64? {
  claim (result is none) == @graph.lacks_variation(@kinds)
  tested claim if result is some(score) { -1.0 <= score <= 1.0 }

  ends = @graph.labeled_ends(@kinds)
  match @graph.labeled_weights(@kinds) {
    some(weights) => weighted_category_score(ends, weights, @categories.size)
    none => category_score(ends, @categories.size)
  }
}

// Compares the share of edges that cross between kinds with the share that would if each source
// were paired with each target. The counts are exact, so nothing is rounded until the end.
fn category_score(ends: [(Int, Int)], kind_count: Size) -> F64? {
  require every pair in ends { 0 <= pair.0 < kind_count and 0 <= pair.1 < kind_count }
  claim (result is none) == not varies_at_both_ends(ends)

  // If one end has just one kind, the formula gives 0 or 0/0 whatever is at the other.
  if not varies_at_both_ends(ends) { return none }

  var targets = List.filled(kind_count, 0)
  for at, (_, target) in ends {
    invariant every kind in 0..kind_count {
      targets[kind] == ends[..at].count(pair => pair.1 == kind)
    }

    targets[target] += 1
  }

  var crossing_by_chance: i128 = 0
  for (source, _) in ends { crossing_by_chance += ends.size - targets[source] }

  // No claim needs this step, but it shows that the score is never 0/0.
  prove crossing_by_chance > 0
  crossing = i128(ends.count(pair => pair.0 != pair.1)) * ends.size
  F64(crossing_by_chance - crossing) / F64(crossing_by_chance)
}

// Does the same with weights in place of counts. Every sum is of positive terms, so light edges
// keep their part in it however heavy the others are.
fn weighted_category_score(ends: [(Int, Int)], weights: [F64], kind_count: Size) -> F64? {
  proved require weights.size == ends.size
  require every pair in ends { 0 <= pair.0 < kind_count and 0 <= pair.1 < kind_count }
  claim (result is none) == not varies_at_both_ends(ends)

  if not varies_at_both_ends(ends) { return none }

  var targets = List.filled(kind_count, List<F64>())
  for at, (_, target) in ends { targets[target].push(weights[at]) }
  elsewhere = sums_of_the_others(targets.map(list => math.exact_sum(list)))

  var crossing = math.ExactSum.new(), crossing_by_chance = math.ExactSum.new()
  for at, (source, target) in ends {
    if source != target { crossing.add(weights[at]) }
    crossing_by_chance.add(weights[at] * elsewhere[source])
  }

  score = 1.0 - crossing.value() * math.exact_sum(weights) / crossing_by_chance.value()

  // Rounding can take the lowest score just past -1.
  score.clamp(-1.0, 1.0)
}

// Taking a number away from the rounded total would leave nothing, if it dwarfs the others.
fn sums_of_the_others(numbers: [F64]) -> List<F64> {
  var total = math.ExactSum.new()
  total.add_all(numbers)
  numbers.map(number => {
    var others = copy total
    others.add(-number)
    others.value()
  })
}
