// A graph with a number on each node that has one, such as a body mass or a budget.

part of wholinks

pub type Measured { pub readonly graph: Graph, pub readonly values: List<F64?> }
  claim @values.size == @graph.node_count
  claim every value in @values {
    if value is some(x) { x.is_finite() }
  }

// Takes one number for each node, with none for an unlabeled one. NaN and the infinities are
// refused, since one of them would spoil the whole score.
pub fn Measured.new(take graph: Graph, values: [F64?]) -> Measured fails Problem {
  claim succeeds
    == (values.size == graph.node_count and every value in values {
      if value is some(x) { x.is_finite() }
    })

  claim if succeeds {
    identical(result.graph, old graph) and identical(result.values, values)
  }

  if values.size != graph.node_count { fail :wrong_label_count(graph.node_count, values.size) }
  if values.find_where(value => value is some(x) and not x.is_finite()) is some(node) {
    fail :not_finite(node)
  }

  Measured { graph, values }
}

// Sorts the nodes into the categories that `category_of` gives their numbers, as for a table of
// links or for brokerage. Unlabeled nodes stay unlabeled.
pub fn Measured.grouped(self, category_of: fn(F64) -> Text) -> Categorized {
  claim identical(result.graph, @graph)
  claim every node, value in @values { result.label(node) == value.map(x => category_of(x)) }

  Categorized.new(@graph, @values.map(value => value.map(x => category_of(x)))) catch _ {
    panic("there's a value for each node")
  }
}

// Returns Pearson's correlation between the numbers at the two ends of an edge, from -1 to 1. Edges
// with an unlabeled end are left out. It's none, for undefined, if the sources of the other edges
// all have one number, or their targets do, or there are none. Each end of an undirected edge is
// both a source and a target. An edge counts in proportion to its weight.
pub fn Measured.assortativity(self) -> F64? {
  claim (result is none) == @graph.lacks_variation(@values)
  tested claim if result is some(score) { -1.0 <= score <= 1.0 }

  correlation(@graph.labeled_ends(@values), @graph.labeled_weights(@values))
}

fn correlation(ends: [(F64, F64)], weights: List<F64>?) -> F64? {
  if not varies_at_both_ends(ends) { return none }

  xs = deviations(ends.map(pair => pair.0), weights)
  ys = deviations(ends.map(pair => pair.1), weights)
  score = weighted_dot(xs, ys, weights)
    / (weighted_dot(xs, xs, weights) * weighted_dot(ys, ys, weights)).sqrt()

  // Rounding can take a perfect correlation just past 1.
  score.clamp(-1.0, 1.0)
}

fn weighted_dot(xs: [F64], ys: [F64], weights: List<F64>?) -> F64 {
  some(factors) = weights else return math.exact_dot(xs, ys)
  math.exact_dot(List.filled_by(xs.size, at => factors[at] * xs[at]), ys)
}

// Returns each number's distance from the mean, in a unit that's a power of two near the largest of
// them. A correlation is the same in any unit, and in this one no sum overflows or vanishes.
fn deviations(take xs: List<F64>, weights: List<F64>?) -> List<F64> {
  require not xs.is_empty()

  var largest = 0.0
  for x in xs { largest = max(largest, x.abs()) }
  (_, exponent) = largest.frexp()

  // Subtracting one of the numbers first keeps their differences, even those in the last digit,
  // which the mean's own rounding would swamp. It has to be the heaviest, since the mean may be so
  // near that one that any error in their distance would outweigh all the lighter edges.
  heaviest = weights?.find_max_by(weight => weight) else 0
  origin = xs[heaviest].ldexp(-exponent)
  for edit x in xs { x = x.ldexp(-exponent) - origin }

  mean = match weights {
    some(factors) => math.exact_dot(factors, xs) / math.exact_sum(factors)
    none => math.exact_sum(xs) / F64(xs.size)
  }

  for edit x in xs { x -= mean }
  xs
}
