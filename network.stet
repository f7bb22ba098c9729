// The graph, before any labels are put on it.

part of wholinks

pub type Direction = directed | undirected

// Nodes are numbered from 0. Edges are kept as they were given, including loops and repeats.
pub type Graph {
  pub readonly direction: Direction,
  pub readonly node_count: Size,
  pub readonly edges: List<(Int, Int)>,
  // Each edge's weight, or none in a graph that was made without weights.
  weights: List<F64>? = none,
  // The steps that lead to each node, and those that lead on from it.
  inward: StepTable,
  outward: StepTable,
}
  claim every edge in @edges { 0 <= edge.0 < @node_count and 0 <= edge.1 < @node_count }
  claim if @weights is some(weights) {
    weights.size == @edges.size and every weight in weights { is_weight(weight) }
  }
  claim @inward.has_true_neighbors(:inward, @direction, @node_count, @edges)
  claim @outward.has_true_neighbors(:outward, @direction, @node_count, @edges)
  claim @inward.has_true_weights(:inward, @direction, @edges, @weights)
  claim @outward.has_true_weights(:outward, @direction, @edges, @weights)

// Makes a graph from `(source, target)` pairs. Give an undirected edge once, in either order.
pub fn Graph.new(direction: Direction, node_count: Size, edges: [(Int, Int)]) -> Graph
    fails Problem {
  claim succeeds == every edge in edges { 0 <= edge.0 < node_count and 0 <= edge.1 < node_count }
  claim if succeeds {
    result.direction == direction and result.node_count == node_count and result.edges == edges
  }

  claim if succeeds {
    every edge in 0..edges.size { result.weight(edge) == 1.0 }
  }

  for at, (source, target) in edges {
    if not (0 <= source < node_count) { fail Problem.node_out_of_range(at, source) }
    if not (0 <= target < node_count) { fail Problem.node_out_of_range(at, target) }
  }

  inward = StepTable.new(:inward, direction, node_count, edges)
  outward = StepTable.new(:outward, direction, node_count, edges)
  Graph { direction, node_count, edges, inward, outward }
}

// Makes a graph whose edges refer to nodes by name. A node's number is its position in `names`.
pub fn Graph.from_names(direction: Direction, names: [Text], edges: [(Text, Text)]) -> Graph
    fails Problem {
  claim succeeds
    == (names.all_distinct(name => name)
      and every edge in edges { names.has(edge.0) and names.has(edge.1) })
  claim if succeeds {
    result.direction == direction and result.node_count == names.size
  }

  // Naming the graph's edges gives back those that were passed, with every loop and repeat.
  claim if succeeds {
    result.edges.size == edges.size and every at, edge in result.edges {
      names[edge.0] == edges[at].0 and names[edge.1] == edges[at].1
    }
  }

  claim if succeeds {
    every edge in 0..edges.size { result.weight(edge) == 1.0 }
  }

  var nodes = Map<Text, Int>()
  for node, name in names {
    invariant every known, at in nodes { 0 <= at < node and names[at] == known }

    if nodes.has(name) { fail Problem.repeated_name(name) }
    nodes[name] = node
  }

  var numbered = List<(Int, Int)>()
  for at, (source, target) in edges {
    from = nodes.get(source) else fail Problem.unknown_name(at, source)
    to = nodes.get(target) else fail Problem.unknown_name(at, target)
    numbered.push((from, to))
  }

  Graph.new(direction, names.size, numbered)
}

// Whether the edges, as they were given, lead directly from one node to another.
spec fn has_edge(direction: Direction, edges: [(Int, Int)], from: Int, to: Int) -> Bool {
  edges.has((from, to)) or (direction is :undirected and edges.has((to, from)))
}
