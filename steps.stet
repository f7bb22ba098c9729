// Each node's steps. A step leads from one node to a different one, and weighs the total of the
// edges that lead there. They're worked out with the graph, so that listing a node's paths never
// searches the edges.

part of wholinks

// The steps that lead to a node, or those that lead on from it. An undirected edge is on both sides
// of each of its ends.
type Side = inward | outward

// Returns an edge's source and then its target for `:outward`, and the reverse for `:inward`.
fn Side.near_and_far(self, edge: (Int, Int)) -> (Int, Int) {
  if self is :outward { edge } else { (edge.1, edge.0) }
}

// Stores every node's steps on one side. Counting paths jumps from one node's neighbors to
// another's, and is about 8% slower on a large graph if the weights are stored among them.
type StepTable {
  // For each node, the far end of each of its steps, sorted and without repeats.
  neighbors: List<List<Int>> = [],
  // Those steps' weights. A graph without weights leaves out the nodes that repeat no edge.
  weights: Map<Int, List<F64>> = Map(),
}

// One node's steps on one side: all that are stored, or a copy without the weak ones. Stored
// weights are only looked up when they're asked for, since counting paths doesn't need them.
type Steps =
  | stored(nodes: [Int], table: read StepTable, node: Int)
  | sifted(nodes: List<Int>, weights: List<F64>)

fn Graph.steps(self, node: Int, side: Side) -> Steps {
  table = if side is :inward { @inward } else { @outward }
  :stored(table.neighbors[node], table, node)
}

fn Steps.nodes(self) -> [Int] {
  match self {
    :stored(nodes, _, _) => nodes
    :sifted(nodes, _) => nodes
  }
}

// Returns none if the steps all weigh 1.
fn Steps.weights(self) -> [F64]? {
  match self {
    :stored(_, table, node) => table.weights.get(node)
    :sifted(_, weights) => weights
  }
}

fn step_weight(weights: [F64]?, at: Int) -> F64 {
  if weights is some(each_step) { each_step[at] } else { 1.0 }
}

// Gives each step the number of its edges as a weight.
fn StepTable.new(
  side: Side,
  direction: Direction,
  node_count: Size,
  edges: [(Int, Int)],
) -> StepTable {
  require every edge in edges { 0 <= edge.0 < node_count and 0 <= edge.1 < node_count }
  claim result.has_true_neighbors(side, direction, node_count, edges)
  claim result.has_true_weights(side, direction, edges, none)

  lists = edge_ends(side, direction, node_count, edges)
  var table = StepTable {}
  table.neighbors.reserve(node_count)
  for node, list in lists {
    invariant table.neighbors.size == node
    invariant every done, _ in table.weights { done < node }
    invariant every done, others in table.neighbors {
      is_rising(others) and every other: Int { others.has(other) == lists[done].has(other) }
    }

    // A node that repeats no edge is right without any stored weights.
    invariant table.has_true_weights(side, direction, edges, none)

    reached = list.sorted()
    others = without_repeats(reached)
    if others.size < reached.size { table.weights[node] = repeat_counts(others, reached) }
    proof no_repeats_were_dropped(others, reached)

    table.neighbors.push(others)
  }

  table
}

// Lists the far ends of each node's edges on one side, with repeats but without loops.
fn edge_ends(
  side: Side,
  direction: Direction,
  node_count: Size,
  edges: [(Int, Int)],
) -> List<List<Int>> {
  proved require every edge in edges { 0 <= edge.0 < node_count and 0 <= edge.1 < node_count }
  claim result.size == node_count
  claim every node in 0..node_count {
    every other: Int {
      result[node].has(other) == is_step(direction, edges, side.step(node, other))
        and result[node].count_of(other)
          == edges.count(edge => is_part_of(direction, edge, side.step(node, other)))
    }
  }

  var lists = List.filled(node_count, List<Int>())
  for at, ends in edges {
    invariant every node in 0..node_count {
      every other: Int {
        lists[node].count_of(other)
          == edges[..at].count(edge => is_part_of(direction, edge, side.step(node, other)))
      }
    }

    (near, far) = side.near_and_far(ends)
    if near == far { continue }
    lists[near].push(far)
    if direction is :undirected { lists[far].push(near) }
  }

  lists
}

// Gives each step the total of its edges' weights.
fn StepTable.weigh(
  edit self,
  side: Side,
  direction: Direction,
  edges: [(Int, Int)],
  weights: List<F64>,
) {
  proved require weights.size == edges.size
  proved require every edge in edges {
    0 <= edge.0 < @neighbors.size and 0 <= edge.1 < @neighbors.size
  }

  proved require @has_true_neighbors(side, direction, @neighbors.size, edges)
  claim identical(@neighbors, old @neighbors)
  claim @has_true_weights(side, direction, edges, some(weights))

  var lists = List.filled(@neighbors.size, List<(Int, F64)>())
  for at, ends in edges {
    invariant lists.size == @neighbors.size
    invariant every node, reached in lists {
      every step in reached { @neighbors[node].has(step.0) }
    }

    invariant every node, reached in lists {
      every other: Int {
        identical(
          weights_to(reached, other),
          weights_of(
            edges[..at],
            weights,
            edge => is_part_of(direction, edge, side.step(node, other)),
          ),
        )
      }
    }

    (near, far) = side.near_and_far(ends)
    if near == far { continue }
    lists[near].push((far, weights[at]))
    if direction is :undirected { lists[far].push((near, weights[at])) }
  }

  @weights.clear()
  for node, others in @neighbors {
    invariant every done in 0..node {
      every at, other in @neighbors[done] {
        stored_weight(@weights.get(done), at) is some(total)
          and is_step_total(total, direction, edges, some(weights), side.step(done, other))
      }
    }

    totals = totals_by_neighbor(others, lists[node])
    prove every at, other in others {
      is_step_total(totals[at], direction, edges, some(weights), side.step(node, other))
    }

    @weights[node] = totals
  }
}

fn totals_by_neighbor(others: [Int], reached: [(Int, F64)]) -> List<F64> {
  proved require is_rising(others) and every step in reached { others.has(step.0) }
  claim result.size == others.size
  claim every at, other in others { is_exact_sum(result[at], weights_to(reached, other)) }

  var lists = List.filled(others.size, List<F64>())
  for done, (other, weight) in reached {
    invariant every at, list in lists { identical(list, weights_to(reached[..done], others[at])) }

    lists[position_in(others, other)].push(weight)
  }

  lists.map(list => math.exact_sum(list))
}

// The claims above are written in terms of these definitions.

// Each node's list has just the other nodes that the edges give it on that side, in order.
spec fn StepTable.has_true_neighbors(
  self,
  side: Side,
  direction: Direction,
  node_count: Int,
  edges: [(Int, Int)],
) -> Bool {
  @neighbors.size == node_count and every node, others in @neighbors {
    is_rising(others) and every other: Int {
      others.has(other) == is_step(direction, edges, side.step(node, other))
    }
  }
}

spec fn StepTable.has_true_weights(
  self,
  side: Side,
  direction: Direction,
  edges: [(Int, Int)],
  weights: List<F64>?,
) -> Bool {
  opaque
  every node, others in @neighbors {
    every at, other in others {
      stored_weight(@weights.get(node), at) is some(total)
        and is_step_total(total, direction, edges, weights, side.step(node, other))
    }
  }
}

spec fn stored_weight(weights: [F64]?, at: Int) -> F64? {
  if weights is some(stored) { stored.get(at) } else { some(1.0) }
}

// The total is the exact sum of the edges that make a step, or their number if there are no
// weights.
spec fn is_step_total(
  total: F64,
  direction: Direction,
  edges: [(Int, Int)],
  weights: List<F64>?,
  step: (Int, Int),
) -> Bool {
  opaque
  match weights {
    some(given) =>
      is_exact_sum(total, weights_of(edges, given, edge => is_part_of(direction, edge, step)))
    none => is_float_of(total, edges.count(edge => is_part_of(direction, edge, step)))
  }
}

// The step between a node and its neighbor on this side, as `(from, to)`.
spec fn Side.step(self, node: Int, other: Int) -> (Int, Int) {
  if self is :outward { (node, other) } else { (other, node) }
}

spec fn is_step(direction: Direction, edges: [(Int, Int)], step: (Int, Int)) -> Bool {
  step.0 != step.1 and has_edge(direction, edges, step.0, step.1)
}

spec fn is_part_of(direction: Direction, edge: (Int, Int), step: (Int, Int)) -> Bool {
  step.0 != step.1 and (edge == step or (direction is :undirected and edge == (step.1, step.0)))
}

spec fn weights_to(reached: [(Int, F64)], other: Int) -> [F64] {
  reached.filter(step => step.0 == other).map(step => step.1)
}
