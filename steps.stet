// The weight of a step from one node to another, which is the total of the edges that lead there.
// These are worked out with the graph, so that listing a node's paths never searches the edges.

part of wholinks

// The steps that lead to a node, or those that lead on from it. An undirected edge is on both sides
// of each of its ends.
type Side = inward | outward

// Returns the end that has a directed edge on this side of it, and then the other end.
fn Side.near_and_far(self, edge: (Int, Int)) -> (Int, Int) {
  if self is :outward { edge } else { (edge.1, edge.0) }
}

// For each node, a weight for each of its neighbors, in their order. A graph without weights leaves
// out the nodes that repeat no edge, since their steps all weigh 1.
type StepWeights = Map<Int, List<F64>>

fn step_weight(steps: read List<F64>?, position: Int) -> F64 {
  if steps is some(weights) { weights[position] } else { 1.0 }
}

// Counts how often each of `others` is in a sorted list.
fn repeat_counts(others: [Int], reached: [Int]) -> List<F64> {
  proved require reached.is_sorted()
  claim result.size == others.size
  claim every at, other in others { is_float_of(result[at], reached.count_of(other)) }

  prove every other in others {
    other == Int.max_value()
      or position_in(reached, other + 1) - position_in(reached, other) == reached.count_of(other)
  } by {
    if other < Int.max_value() { run_is_between_positions(reached, other) }
  }

  others.map(other => F64(position_in(reached, other + 1) - position_in(reached, other)))
}

// Adds up the weights of the steps that `neighbors` listed on one side.
fn step_totals(
  sets: [List<Int>],
  direction: Direction,
  edges: [(Int, Int)],
  weights: List<F64>,
  side: Side,
) -> StepWeights {
  proved require weights.size == edges.size
  proved require every edge in edges { 0 <= edge.0 < sets.size and 0 <= edge.1 < sets.size }
  proved require every node, others in sets {
    is_rising(others) and every other: Int {
      others.has(other) == is_step(direction, edges, side.step(node, other))
    }
  }

  claim are_step_weights(result, sets, direction, edges, some(weights), side)

  var lists = List.filled(sets.size, List<(Int, F64)>())
  for at, ends in edges {
    invariant lists.size == sets.size
    invariant every node, reached in lists {
      every step in reached { sets[node].has(step.0) }
    }

    invariant every node, reached in lists {
      every other: Int {
        identical(
          weights_to(reached, other),
          weights_of(
            edges[..at],
            weights,
            edge => is_part_of(direction, edge, side.step(node, other)),
          ),
        )
      }
    }

    (near, far) = side.near_and_far(ends)
    if near == far { continue }
    lists[near].push((far, weights[at]))
    if direction is :undirected { lists[far].push((near, weights[at])) }
  }

  var steps = StepWeights()
  for node, others in sets {
    invariant are_step_weights(steps, sets[..node], direction, edges, some(weights), side)

    steps[node] = totals_by_neighbor(others, lists[node])
  }

  steps
}

fn totals_by_neighbor(others: [Int], reached: [(Int, F64)]) -> List<F64> {
  proved require is_rising(others) and every step in reached { others.has(step.0) }
  claim result.size == others.size
  claim every at, other in others { is_exact_sum(result[at], weights_to(reached, other)) }

  var lists = List.filled(others.size, List<F64>())
  for done, (other, weight) in reached {
    invariant every at, list in lists { identical(list, weights_to(reached[..done], others[at])) }

    lists[position_in(others, other)].push(weight)
  }

  lists.map(list => math.exact_sum(list))
}

// The claims above are written in terms of these definitions.

spec fn are_step_weights(
  steps: StepWeights,
  sets: [List<Int>],
  direction: Direction,
  edges: [(Int, Int)],
  weights: List<F64>?,
  side: Side,
) -> Bool {
  opaque
  every node, others in sets {
    every at, other in others {
      stored_weight(steps, node, at) is some(total)
        and is_step_total(total, direction, edges, weights, side.step(node, other))
    }
  }
}

spec fn stored_weight(steps: StepWeights, node: Int, at: Int) -> F64? {
  if steps.get(node) is some(weights) { weights.get(at) } else { some(1.0) }
}

// The total is the exact sum of the edges that make a step, or their number if there are no
// weights.
spec fn is_step_total(
  total: F64,
  direction: Direction,
  edges: [(Int, Int)],
  weights: List<F64>?,
  step: (Int, Int),
) -> Bool {
  opaque
  match weights {
    some(given) =>
      is_exact_sum(total, weights_of(edges, given, edge => is_part_of(direction, edge, step)))
    none => is_float_of(total, edges.count(edge => is_part_of(direction, edge, step)))
  }
}

// The step between a node and its neighbor on this side, as `(from, to)`.
spec fn Side.step(self, node: Int, other: Int) -> (Int, Int) {
  if self is :outward { (node, other) } else { (other, node) }
}

spec fn is_step(direction: Direction, edges: [(Int, Int)], step: (Int, Int)) -> Bool {
  step.0 != step.1 and has_edge(direction, edges, step.0, step.1)
}

spec fn is_part_of(direction: Direction, edge: (Int, Int), step: (Int, Int)) -> Bool {
  step.0 != step.1 and (edge == step or (direction is :undirected and edge == (step.1, step.0)))
}

spec fn weights_to(reached: [(Int, F64)], other: Int) -> [F64] {
  reached.filter(step => step.0 == other).map(step => step.1)
}
