// The table of links between kinds, and how each edge is counted in it once. The other mixing_
// files weigh its cells, look them up and print them.

part of wholinks

// The kinds at an edge's two ends, with none for an unlabeled end.
type Cell = (Int?, Int?)

// Counts the edges between each pair of categories, and adds up their weights. Every total is the
// exact sum, rounded once. Only the cells that have edges take up room.
pub type Mixing {
  pub readonly direction: Direction,
  pub readonly categories: List<Text>,
  // The number of edges that have a category at both ends.
  pub readonly labeled_edges: Int,
  // The number of edges that have an unlabeled node at one end or both.
  pub readonly unlabeled_edges: Int,
  // The total weights of those two sets of edges.
  pub readonly labeled_weight: F64,
  pub readonly unlabeled_weight: F64,
  counts: Map<Cell, Int>,
  // Each cell's total weight, or none if the graph has no weights and its count will do.
  weights: Map<Cell, F64>?,
  // Each category's position in `categories`.
  kinds_by_name: Map<Text, Int>,
}
  claim every kind, name in @categories { @kinds_by_name.get(name) == kind }
  claim every name, kind in @kinds_by_name {
    0 <= kind < @categories.size and @categories[kind] == name
  }
  claim every cell, edges in @counts { edges > 0 and cell == cell_of(@direction, cell.0, cell.1) }
  claim every cell, _ in @counts {
    every end in [cell.0, cell.1] {
      if end is some(kind) { 0 <= kind < @categories.size }
    }
  }
  claim if @weights is some(weights) {
    every cell, _ in @counts { weights.has(cell) }
  }

// One cell of the table. An unlabeled end is none.
pub data Link { source: Text?, target: Text?, edges: Int, weight: F64 }

// An undirected edge gets the same cell whichever way round it was given.
fn cell_of(direction: Direction, source: Int?, target: Int?) -> Cell {
  if direction is :undirected and comes_before(target, source) {
    (target, source)
  } else {
    (source, target)
  }
}

// The table's order, in which unlabeled comes last.
fn comes_before(a: Int?, b: Int?) -> Bool {
  a is some(first) and (b is not some(second) or first < second)
}

// Counts every edge once, including each loop and each repeat.
pub fn Categorized.mixing(self) -> Mixing {
  // Every edge is counted once, in its own cell.
  claim result.counts.values().sum() == @graph.edges.size
  claim every from: Int?, to: Int? {
    result.count_kinds(from, to) == @graph.edges.count(edge => @joins(edge, from, to))
  }

  claim result.labeled_edges == @graph.edges.count(edge => @is_labeled(edge))
  claim result.labeled_edges + result.unlabeled_edges == @graph.edges.size

  // Every edge's weight is added once, in the cell that counts the edge.
  claim every from: Int?, to: Int? {
    @graph.is_weight_of(result.weigh_kinds(from, to), edge => @joins(edge, from, to))
  }

  claim @graph.is_weight_of(result.labeled_weight, edge => @is_labeled(edge))
  claim @graph.is_weight_of(result.unlabeled_weight, edge => not @is_labeled(edge))
  claim result.categories == @categories and result.direction == @graph.direction

  var counts = Map<Cell, Int>(), labeled_edges = 0, unlabeled_edges = 0
  for at, (source, target) in @graph.edges {
    invariant every from: Int?, to: Int? {
      (counts.get(cell_of(@graph.direction, from, to)) else 0)
        == @graph.edges[..at].count(edge => @joins(edge, from, to))
    }

    counts.get_or_insert(cell_of(@graph.direction, @kinds[source], @kinds[target]), 0) += 1
    if @kinds[source] is not none and @kinds[target] is not none {
      labeled_edges += 1
    } else {
      unlabeled_edges += 1
    }
  }

  var kinds_by_name = Map<Text, Int>()
  for kind, name in @categories { kinds_by_name[name] = kind }

  Mixing {
    direction: @graph.direction,
    categories: @categories,
    labeled_edges,
    unlabeled_edges,
    labeled_weight: @weight_by_labeling(true) else F64(labeled_edges),
    unlabeled_weight: @weight_by_labeling(false) else F64(unlabeled_edges),
    counts,
    weights: @weights_by_cell(),
    kinds_by_name,
  }
}

// The claims above are written in terms of these definitions.

spec fn Categorized.joins(self, edge: (Int, Int), from: Int?, to: Int?) -> Bool {
  (@kinds.get(edge.0) == some(from) and @kinds.get(edge.1) == some(to))
    or (@graph.direction is :undirected
      and @kinds.get(edge.0) == some(to)
      and @kinds.get(edge.1) == some(from))
}

spec fn Categorized.is_labeled(self, edge: (Int, Int)) -> Bool {
  @kinds.get(edge.0) is some(some(_)) and @kinds.get(edge.1) is some(some(_))
}
