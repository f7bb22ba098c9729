// The graph, before any labels are put on it.

part of wholinks

pub type Direction = directed | undirected

// Nodes are numbered from 0. Edges are kept as they were given, including loops and repeats.
pub type Graph {
  pub readonly direction: Direction,
  pub readonly node_count: Size,
  pub readonly edges: List<(Int, Int)>,
  // Each edge's weight, or none in a graph that was made without weights.
  weights: List<F64>? = none,
  // The steps that lead to each node, and those that lead on from it.
  inward: StepTable,
  outward: StepTable,
}
  claim every edge in @edges { 0 <= edge.0 < @node_count and 0 <= edge.1 < @node_count }
  claim if @weights is some(weights) {
    weights.size == @edges.size and every weight in weights { is_weight(weight) }
  }
  claim @inward.has_true_neighbors(:inward, @direction, @node_count, @edges)
  claim @outward.has_true_neighbors(:outward, @direction, @node_count, @edges)
  claim @inward.has_true_weights(:inward, @direction, @edges, @weights)
  claim @outward.has_true_weights(:outward, @direction, @edges, @weights)

// Makes a graph from `(source, target)` pairs. Give an undirected edge once, in either order.
pub fn Graph.new(direction: Direction, node_count: Size, edges: [(Int, Int)]) -> Graph
    fails Problem {
  claim succeeds == every edge in edges { 0 <= edge.0 < node_count and 0 <= edge.1 < node_count }
  claim if succeeds {
    result.direction == direction and result.node_count == node_count and result.edges == edges
  }

  claim if succeeds {
    every edge in 0..edges.size { result.weight(edge) == 1.0 }
  }

  for at, (source, target) in edges {
    if not (0 <= source < node_count) { fail Problem.node_out_of_range(at, source) }
    if not (0 <= target < node_count) { fail Problem.node_out_of_range(at, target) }
  }

  inward = StepTable.new(:inward, direction, node_count, edges)
  outward = StepTable.new(:outward, direction, node_count, edges)
  Graph { direction, node_count, edges, inward, outward }
}

fn without_repeats(take nodes: List<Int>) -> List<Int> {
  proved require nodes.is_sorted()
  claim is_rising(result) and result == (old nodes).deduped()
  claim every node: Int { result.has(node) == (old nodes).has(node) }

  nodes.dedup()
  nodes
}

// Says whether a sorted list has a node, by binary search.
fn is_listed(nodes: [Int], node: Int) -> Bool {
  proved require is_rising(nodes)
  claim result == nodes.has(node)

  nodes.get(position_in(nodes, node)) == node
}

// Finds where a node is in a sorted list, or where it would go.
fn position_in(nodes: [Int], node: Int) -> Int { nodes.partition_point(other => other < node) }

// Makes a graph whose edges refer to nodes by name. A node's number is its position in `names`.
pub fn Graph.from_names(direction: Direction, names: [Text], edges: [(Text, Text)]) -> Graph
    fails Problem {
  claim succeeds
    == (names.all_distinct(name => name)
      and every edge in edges { names.has(edge.0) and names.has(edge.1) })
  claim if succeeds {
    result.direction == direction and result.node_count == names.size
  }

  // Naming the graph's edges gives back those that were passed, with every loop and repeat.
  claim if succeeds {
    result.edges.size == edges.size and every at, edge in result.edges {
      names[edge.0] == edges[at].0 and names[edge.1] == edges[at].1
    }
  }

  claim if succeeds {
    every edge in 0..edges.size { result.weight(edge) == 1.0 }
  }

  var nodes = Map<Text, Int>()
  for node, name in names {
    invariant every known, at in nodes { 0 <= at < node and names[at] == known }

    if nodes.has(name) { fail Problem.repeated_name(name) }
    nodes[name] = node
  }

  var numbered = List<(Int, Int)>()
  for at, (source, target) in edges {
    from = nodes.get(source) else fail Problem.unknown_name(at, source)
    to = nodes.get(target) else fail Problem.unknown_name(at, target)
    numbered.push((from, to))
  }

  Graph.new(direction, names.size, numbered)
}

// Returns the labels at the source and target of each edge that has both. An undirected edge gives
// a pair each way round, so that a score doesn't depend on which end was given first.
fn Graph.labeled_ends<T: Plain>(self, labels: [T?]) -> List<(T, T)> {
  require labels.size == @node_count
  claim every edge in @edges {
    if labels[edge.0] is some(from) and labels[edge.1] is some(to) {
      (any pair in result { identical(pair, (from, to)) })
        and (@direction is :directed or any pair in result { identical(pair, (to, from)) })
    }
  }

  claim every pair in result {
    any edge in @edges {
      labels[edge.0] is some(from)
        and labels[edge.1] is some(to)
        and (identical(pair, (from, to))
          or (@direction is :undirected and identical(pair, (to, from))))
    }
  }

  // Each edge gives the same number of pairs, even a loop or a repeat.
  claim every from: T, to: T {
    result.count(pair => identical(pair, (from, to)))
      == pair_count(@direction, @edges, labels, from, to)
  }

  // The pairs line up with `labeled_weights`.
  claim are_ends_of(result, scored_arcs(@direction, @edges, labels), labels)

  var ends = List<(T, T)>()
  for at, (source, target) in @edges {
    invariant are_ends_of(ends, scored_arcs(@direction, @edges[..at], labels), labels)
    invariant every a: T, b: T {
      ends.count(pair => identical(pair, (a, b)))
        == pair_count(@direction, @edges[..at], labels, a, b)
    }

    from = labels[source] else continue
    to = labels[target] else continue
    ends.push((from, to))
    if @direction is :undirected { ends.push((to, from)) }
  }

  ends
}

// The labels themselves are compared, since a computed variance can miss 0 by a rounding error.
fn varies_at_both_ends<T: Plain + Equal>(ends: [(T, T)]) -> Bool {
  first = ends.first() else return false
  ends.any(pair => pair.0 != first.0) and ends.any(pair => pair.1 != first.1)
}

// What "no variation" means for any score, in terms of the edges as they were given.
spec fn Graph.lacks_variation<T: Exact + Equal>(self, labels: [T?]) -> Bool {
  edges = @edges.filter(edge => labels[edge.0] is not none and labels[edge.1] is not none)
  match @direction {
    :directed => (every a in edges {
      every b in edges { labels[a.0] == labels[b.0] }
    })
      or (every a in edges {
        every b in edges { labels[a.1] == labels[b.1] }
      })
    :undirected => every a in edges {
      every b in edges { labels[a.0] == labels[b.1] }
    }
  }
}

// How often the edges lead from one label to another. An undirected edge leads both ways.
spec fn pair_count<T: Exact>(
  direction: Direction,
  edges: [(Int, Int)],
  labels: [T?],
  from: T,
  to: T,
) -> Int {
  along = edges.count(edge => has_label(labels, edge.0, from) and has_label(labels, edge.1, to))
  against = edges.count(edge => has_label(labels, edge.1, from) and has_label(labels, edge.0, to))
  if direction is :directed { along } else { along + against }
}

// One way along an edge, which is given by its number.
spec data Arc { edge: Int, source: Int, target: Int }

// Each edge that's labeled at both ends, and then its reverse if the graph is undirected.
spec fn scored_arcs<T: Exact>(direction: Direction, edges: [(Int, Int)], labels: [T?]) -> [Arc] {
  (source, target) = edges.last() else return []
  edge = edges.size - 1
  earlier = scored_arcs(direction, edges[..edge], labels)
  if not (labels.get(source) is some(some(_)) and labels.get(target) is some(some(_))) {
    return earlier
  }

  forward = earlier + [Arc { edge, source, target }]
  if direction is :directed {
    forward
  } else {
    forward + [Arc { edge, source: target, target: source }]
  }
}

spec fn are_ends_of<T: Exact>(ends: [(T, T)], arcs: [Arc], labels: [T?]) -> Bool {
  ends.size == arcs.size and every at, arc in arcs {
    has_label(labels, arc.source, ends[at].0) and has_label(labels, arc.target, ends[at].1)
  }
}

spec fn has_label<T: Exact>(labels: [T?], node: Int, label: T) -> Bool {
  labels.get(node) is some(some(own)) and identical(own, label)
}

// Whether the edges, as they were given, lead directly from one node to another.
spec fn has_edge(direction: Direction, edges: [(Int, Int)], from: Int, to: Int) -> Bool {
  edges.has((from, to)) or (direction is :undirected and edges.has((to, from)))
}

spec fn is_rising(nodes: [Int]) -> Bool {
  every i in 0..nodes.size {
    every j in 0..i { nodes[j] < nodes[i] }
  }
}
