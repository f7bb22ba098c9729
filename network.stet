// The graph, before any labels are put on it.

part of wholinks

pub type Direction = directed | undirected

// Nodes are numbered from 0. Edges are kept as they were given, including loops and repeats.
pub type Graph {
  pub readonly direction: Direction,
  pub readonly node_count: Size,
  pub readonly edges: List<(Int, Int)>,
}
  claim every edge in @edges { 0 <= edge.0 < @node_count and 0 <= edge.1 < @node_count }

// Makes a graph from `(source, target)` pairs. Give an undirected edge once, in either order.
pub fn Graph.new(direction: Direction, node_count: Size, edges: [(Int, Int)]) -> Graph
    fails Problem {
  claim succeeds == every edge in edges { 0 <= edge.0 < node_count and 0 <= edge.1 < node_count }
  claim if succeeds {
    result.direction == direction and result.node_count == node_count and result.edges == edges
  }

  for at, (source, target) in edges {
    if not (0 <= source < node_count) { fail Problem.node_out_of_range(at, source) }
    if not (0 <= target < node_count) { fail Problem.node_out_of_range(at, target) }
  }

  Graph { direction, node_count, edges }
}

// Makes a graph whose edges refer to nodes by name. A node's number is its position in `names`.
pub fn Graph.from_names(direction: Direction, names: [Text], edges: [(Text, Text)]) -> Graph
    fails Problem {
  var nodes = Map<Text, Int>()
  for node, name in names {
    if nodes.has(name) { fail Problem.repeated_name(name) }
    nodes[name] = node
  }

  var numbered = List<(Int, Int)>()
  for at, (source, target) in edges {
    from = nodes.get(source) else fail Problem.unknown_name(at, source)
    to = nodes.get(target) else fail Problem.unknown_name(at, target)
    numbered.push((from, to))
  }

  Graph.new(direction, names.size, numbered)
}

// Returns the labels at the source and target of each edge that has both. An undirected edge gives
// a pair each way round, so that a score doesn't depend on which end was given first.
fn Graph.labeled_ends<T: Plain>(self, labels: [T?]) -> List<(T, T)> {
  require labels.size == @node_count
  claim every edge in @edges {
    if labels[edge.0] is some(from) and labels[edge.1] is some(to) {
      (any pair in result { identical(pair, (from, to)) })
        and (@direction is :directed or any pair in result { identical(pair, (to, from)) })
    }
  }

  claim every pair in result {
    any edge in @edges {
      labels[edge.0] is some(from)
        and labels[edge.1] is some(to)
        and (identical(pair, (from, to))
          or (@direction is :undirected and identical(pair, (to, from))))
    }
  }

  var ends = List<(T, T)>()
  for (source, target) in @edges {
    from = labels[source] else continue
    to = labels[target] else continue
    ends.push((from, to))
    if @direction is :undirected { ends.push((to, from)) }
  }

  ends
}
