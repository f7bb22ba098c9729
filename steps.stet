// The weight of a step from one node to another, which is the total of the edges that lead there.
// These are worked out with the graph, so that listing a node's paths never searches the edges.

part of wholinks

// For each node, a weight for each of its neighbors, in their order. A graph without weights leaves
// out the nodes that repeat no edge, since their steps all weigh 1.
type StepWeights = Map<Int, List<F64>>

fn step_weight(steps: read List<F64>?, position: Int) -> F64 {
  if steps is some(weights) { weights[position] } else { 1.0 }
}

// Counts how often each of `others` is in a sorted list.
fn repeat_counts(others: [Int], reached: [Int]) -> List<F64> {
  others.map(other => F64(position_in(reached, other + 1) - position_in(reached, other)))
}

// Adds up the weights of the steps that `neighbors` listed, along the edges or against them.
fn step_totals(
  sets: [List<Int>],
  edges: [(Int, Int)],
  weights: [F64],
  along: Bool,
  against: Bool,
) -> StepWeights {
  var lists = List.filled(sets.size, List<(Int, F64)>())
  for at, (source, target) in edges {
    if source == target { continue }
    if along { lists[source].push((target, weights[at])) }
    if against { lists[target].push((source, weights[at])) }
  }

  var steps = StepWeights()
  for node, others in sets { steps[node] = totals_by_neighbor(others, lists[node]) }
  steps
}

fn totals_by_neighbor(others: [Int], reached: [(Int, F64)]) -> List<F64> {
  var lists = List.filled(others.size, List<F64>())
  for (other, weight) in reached { lists[position_in(others, other)].push(weight) }
  lists.map(list => math.exact_sum(list))
}
