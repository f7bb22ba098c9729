// The amounts on a graph's edges.

part of wholinks

// Within these limits, no total of weights or product of two totals overflows or vanishes.
fn is_weight(number: F64) -> Bool { 1e-100 <= number <= 1e100 }

// Makes a graph from `(source, target, weight)` triples. A weight is from 1e-100 to 1e100.
pub fn Graph.weighted(direction: Direction, node_count: Size, edges: [(Int, Int, F64)]) -> Graph
    fails Problem {
  claim succeeds == every edge in edges {
    0 <= edge.0 < node_count and 0 <= edge.1 < node_count and 1e-100 <= edge.2 <= 1e100
  }

  claim if succeeds {
    result.direction == direction and result.node_count == node_count
  }

  claim if succeeds {
    result.edges.size == edges.size and every at, edge in edges {
      result.edges[at] == (edge.0, edge.1) and result.weight(at) == edge.2
    }
  }

  Graph.new(direction, node_count, edges.map(edge => (edge.0, edge.1)))
    .with_weights(edges.map(edge => edge.2))
}

// Does the same for edges that refer to nodes by name, as in `Graph.from_names`.
pub fn Graph.weighted_from_names(
  direction: Direction,
  names: [Text],
  edges: [(Text, Text, F64)],
) -> Graph fails Problem {
  claim succeeds
    == (names.all_distinct(name => name) and every edge in edges {
      names.has(edge.0) and names.has(edge.1) and 1e-100 <= edge.2 <= 1e100
    })

  claim if succeeds {
    result.direction == direction and result.node_count == names.size
  }

  claim if succeeds {
    result.edges.size == edges.size and every at, edge in result.edges {
      names[edge.0] == edges[at].0
        and names[edge.1] == edges[at].1
        and result.weight(at) == edges[at].2
    }
  }

  Graph.from_names(direction, names, edges.map(edge => (edge.0, edge.1)))
    .with_weights(edges.map(edge => edge.2))
}

fn Graph.with_weights(take self, take weights: List<F64>) -> Graph fails Problem {
  require weights.size == @edges.size

  if weights.find_where(weight => not is_weight(weight)) is some(edge) { fail :bad_weight(edge) }
  @inward.weigh(:inward, @direction, @edges, weights)
  @outward.weigh(:outward, @direction, @edges, weights)
  @weights = weights
  self
}

// Returns the weight of `edges[edge]`, which is 1 in a graph that was made without weights.
pub fn Graph.weight(self, edge: Int) -> F64 {
  require 0 <= edge < @edges.size

  if @weights is some(weights) { weights[edge] } else { 1.0 }
}

// The claims about weights are written in terms of these definitions.

// The total is the exact sum of the chosen edges' weights, with each of them once and nothing else.
spec fn Graph.is_weight_of(self, total: F64, is_chosen: fn((Int, Int)) -> Bool) -> Bool {
  opaque
  count = @edges.count(is_chosen)
  (@weights is some(weights) and is_exact_sum(total, weights_of(@edges, weights, is_chosen)))
    or ((@weights is none or count == 0) and is_float_of(total, count))
}

spec fn weights_of(
  edges: [(Int, Int)],
  weights: [F64],
  is_chosen: fn((Int, Int)) -> Bool,
) -> [F64] {
  claim if edges.size <= weights.size { result.size == edges.count(is_chosen) }

  last = edges.last() else return []
  earlier = weights_of(edges[..edges.size - 1], weights, is_chosen)
  if is_chosen(last) and weights.get(edges.size - 1) is some(weight) {
    earlier + [weight]
  } else {
    earlier
  }
}

spec fn is_exact_sum(total: F64, terms: [F64]) -> Bool {
  terms.size <= 1 << 48 and identical(total, math.exact_sum(terms))
}

spec fn is_float_of(total: F64, count: Int) -> Bool {
  any whole: Int { whole == count and identical(total, F64(whole)) }
}
