// The table of links between kinds.

part of wholinks

// The kinds at an edge's two ends, with none for an unlabeled end.
type Cell = (Int?, Int?)

// Counts the edges between each pair of categories, and adds up their weights. Every total is the
// exact sum, rounded once. Only the cells that have edges take up room.
pub type Mixing {
  pub readonly direction: Direction,
  pub readonly categories: List<Text>,
  // The number of edges that have a category at both ends.
  pub readonly labeled_edges: Int,
  // The number of edges that have an unlabeled node at one end or both.
  pub readonly unlabeled_edges: Int,
  // The total weights of those two sets of edges.
  pub readonly labeled_weight: F64,
  pub readonly unlabeled_weight: F64,
  counts: Map<Cell, Int>,
  // Each cell's total weight, or none if the graph has no weights and its count will do.
  weights: Map<Cell, F64>?,
  // Each category's position in `categories`.
  kinds_by_name: Map<Text, Int>,
}
  claim every kind, name in @categories { @kinds_by_name.get(name) == kind }
  claim every name, kind in @kinds_by_name {
    0 <= kind < @categories.size and @categories[kind] == name
  }
  claim every cell, edges in @counts { edges > 0 and cell == cell_of(@direction, cell.0, cell.1) }
  claim every cell, _ in @counts {
    every end in [cell.0, cell.1] {
      if end is some(kind) { 0 <= kind < @categories.size }
    }
  }
  claim if @weights is some(weights) {
    every cell, _ in @counts { weights.has(cell) }
  }

// One cell of the table. An unlabeled end is none.
pub data Link { source: Text?, target: Text?, edges: Int, weight: F64 }

// An undirected edge gets the same cell whichever way round it was given.
fn cell_of(direction: Direction, source: Int?, target: Int?) -> Cell {
  if direction is :undirected and comes_before(target, source) {
    (target, source)
  } else {
    (source, target)
  }
}

// The table's order, in which unlabeled comes last.
fn comes_before(a: Int?, b: Int?) -> Bool {
  a is some(first) and (b is not some(second) or first < second)
}

// Counts every edge once, including each loop and each repeat.
pub fn Categorized.mixing(self) -> Mixing {
  // Every edge is counted once, in its own cell.
  claim result.counts.values().sum() == @graph.edges.size
  claim every from: Int?, to: Int? {
    result.count_kinds(from, to) == @graph.edges.count(edge => @joins(edge, from, to))
  }

  claim result.labeled_edges == @graph.edges.count(edge => @is_labeled(edge))
  claim result.labeled_edges + result.unlabeled_edges == @graph.edges.size

  // Every edge's weight is added once, in the cell that counts the edge.
  claim every from: Int?, to: Int? {
    @graph.is_weight_of(result.weigh_kinds(from, to), edge => @joins(edge, from, to))
  }

  claim @graph.is_weight_of(result.labeled_weight, edge => @is_labeled(edge))
  claim @graph.is_weight_of(result.unlabeled_weight, edge => not @is_labeled(edge))
  claim result.categories == @categories and result.direction == @graph.direction

  var counts = Map<Cell, Int>(), labeled_edges = 0, unlabeled_edges = 0
  for at, (source, target) in @graph.edges {
    invariant every from: Int?, to: Int? {
      (counts.get(cell_of(@graph.direction, from, to)) else 0)
        == @graph.edges[..at].count(edge => @joins(edge, from, to))
    }

    counts.get_or_insert(cell_of(@graph.direction, @kinds[source], @kinds[target]), 0) += 1
    if @kinds[source] is not none and @kinds[target] is not none {
      labeled_edges += 1
    } else {
      unlabeled_edges += 1
    }
  }

  var kinds_by_name = Map<Text, Int>()
  for kind, name in @categories { kinds_by_name[name] = kind }

  Mixing {
    direction: @graph.direction,
    categories: @categories,
    labeled_edges,
    unlabeled_edges,
    labeled_weight: @weight_by_labeling(true) else F64(labeled_edges),
    unlabeled_weight: @weight_by_labeling(false) else F64(unlabeled_edges),
    counts,
    weights: @weights_by_cell(),
    kinds_by_name,
  }
}

// Adds up the edges that are labeled at both ends, or else the others, if the graph has weights.
// Adding up their cells would round twice.
fn Categorized.weight_by_labeling(self, is_labeled: Bool) -> F64? {
  claim match @graph.weights {
    some(weights) => result is some(total)
      and is_exact_sum(
        total,
        weights_of(@graph.edges, weights, edge => @is_labeled(edge) == is_labeled),
      )
    none => result is none
  }

  weights = try @graph.weights
  var chosen = List<F64>()
  for at, (source, target) in @graph.edges {
    invariant identical(
      chosen,
      weights_of(@graph.edges[..at], weights, edge => @is_labeled(edge) == is_labeled),
    )

    if (@kinds[source] is not none and @kinds[target] is not none) == is_labeled {
      chosen.push(weights[at])
    }
  }

  math.exact_sum(chosen)
}

// Each cell's weights are listed first, since a running exact sum takes 552 bytes, and there may be
// as many cells as edges.
fn Categorized.weights_by_cell(self) -> Map<Cell, F64>? {
  claim (result is none) == (@graph.weights is none)
  claim if result is some(totals) and @graph.weights is some(weights) {
    every from: Int?, to: Int? {
      if @graph.edges.count(edge => @joins(edge, from, to)) > 0 {
        totals.get(cell_of(@graph.direction, from, to)) is some(total)
          and is_exact_sum(total, weights_of(@graph.edges, weights, edge => @joins(edge, from, to)))
      }
    }
  }

  weights = try @graph.weights
  var lists = Map<Cell, List<F64>>()
  for at, (source, target) in @graph.edges {
    invariant every from: Int?, to: Int? {
      match lists.get(cell_of(@graph.direction, from, to)) {
        some(list) =>
          identical(list, weights_of(@graph.edges[..at], weights, edge => @joins(edge, from, to)))
        none => @graph.edges[..at].count(edge => @joins(edge, from, to)) == 0
      }
    }

    cell = cell_of(@graph.direction, @kinds[source], @kinds[target])
    lists.get_or_insert(cell, []).push(weights[at])
  }

  sums_of(lists)
}

fn sums_of(lists: Map<Cell, List<F64>>) -> Map<Cell, F64> {
  claim every cell, list in lists {
    result.get(cell) is some(total) and is_exact_sum(total, list)
  }

  var totals = Map<Cell, F64>()
  for cell, list in lists { totals[cell] = math.exact_sum(list) }

  totals
}

// Returns the number of edges from one category to another, where none stands for unlabeled nodes.
// In an undirected graph, either order gives the edges between the two. A name that no node has is
// refused, since a misspelled one would otherwise look like a category with no links.
pub fn Mixing.count(self, source: Text?, target: Text?) -> Int fails Problem {
  claim fails == any label in [source, target] { label is some(name) and not @categories.has(name) }

  @count_kinds(@kind_of(source), @kind_of(target))
}

// Returns the total weight of the edges that `count` counts, which is 0 if there are none.
pub fn Mixing.weight(self, source: Text?, target: Text?) -> F64 fails Problem {
  claim fails == any label in [source, target] { label is some(name) and not @categories.has(name) }

  @weigh_kinds(@kind_of(source), @kind_of(target))
}

// Looking up the labels of any two nodes gives the weight of the edges between those labels.
pub proof fn weights_by_name_are_right(network: Categorized, a: Int, b: Int, from: Int?, to: Int?) {
  require 0 <= a < network.graph.node_count, 0 <= b < network.graph.node_count

  require from == network.kinds[a], to == network.kinds[b]
  claim if network.mixing() returns table {
    network.graph.is_weight_of(
      table.weight(network.label(a), network.label(b)),
      edge => network.joins(edge, from, to),
    )
  }
}

fn Mixing.kind_of(self, label: Text?) -> Int? fails Problem {
  name = try label
  @kinds_by_name.get(name) else fail :unknown_category(name)
}

fn Mixing.count_kinds(self, source: Int?, target: Int?) -> Int {
  @counts.get(cell_of(@direction, source, target)) else 0
}

fn Mixing.weigh_kinds(self, source: Int?, target: Int?) -> F64 {
  @weigh_cell(cell_of(@direction, source, target), @count_kinds(source, target))
}

fn Mixing.weigh_cell(self, cell: Cell, edges: Int) -> F64 {
  if edges > 0 and @weights is some(weights) { weights[cell] } else { F64(edges) }
}

// Lists the cells that have edges, row by row. Every edge is in exactly one of them.
pub fn Mixing.links(self) -> List<Link> {
  claim result.sum(link => link.edges) == @counts.values().sum()
  claim every link in result {
    link.edges > 0 and link.edges == @count(link.source, link.target)
  }

  claim every link in result { identical(link.weight, @weight(link.source, link.target)) }
  claim result.all_distinct(link => (link.source, link.target))

  last = @categories.size
  @counts.entry_list()
    .sorted_by(entry => (entry.key.0 else last, entry.key.1 else last))
    .map(entry => Link {
      source: entry.key.0.map(kind => @categories[kind]),
      target: entry.key.1.map(kind => @categories[kind]),
      edges: entry.value,
      weight: @weigh_cell(entry.key, entry.value),
    })
}

// Prints each cell's number of edges.
pub Mixing is Shown {
  fn text(self) -> Text {
    @laid_out((source, target) => "{@count_kinds(source, target)}")
  }
}

// Returns the printed table with each cell's weight in place of its count. A cell with no edges
// shows "-", so that a light one doesn't look empty.
pub fn Mixing.weights_text(self, decimals: Size) -> Text {
  @laid_out((source, target) => {
    if @count_kinds(source, target) == 0 { return "-" }
    with_decimals(@weigh_kinds(source, target), decimals)
  })
}

// Puts sources in rows and targets in columns. An undirected table is left blank below its
// diagonal, so that each edge is shown once.
fn Mixing.laid_out(self, cell_text: fn(Int?, Int?) -> Text) -> Text {
  var kinds = List.filled_by(@categories.size, kind => some(kind)), names = @categories.map(heading)
  if @unlabeled_edges > 0 {
    kinds.push(none)
    names.push(unlabeled_heading)
  }

  var rows: List<List<Text>> = [[""] + names]
  for row, source in kinds {
    rows.push(
      [names[row]] + kinds.map(target => {
        is_mirrored = @direction is :undirected and comes_before(target, source)
        if is_mirrored { "" } else { cell_text(source, target) }
      })
    )
  }

  unicode.format_table(rows, [unicode.Align.left] + List.filled(kinds.size, unicode.Align.right))
}

const unlabeled_heading = "(unlabeled)"

// Quotes a name that would look like another, or like the unlabeled nodes. One that begins with a
// quote is quoted too, or it could look like a quoted one.
fn heading(name: Text) -> Text {
  is_unclear = name.is_empty()
    or name == unlabeled_heading
    or unicode.trim(name) != name
    or name.starts_with("\"")

  if is_unclear { "\"{name}\"" } else { name }
}

// `to_fixed` stops at 100 decimals, which is where the digits of the lightest weights begin.
fn with_decimals(weight: F64, decimals: Size) -> Text {
  if decimals <= 100 { return weight.to_fixed(decimals) }

  // A weight is a whole number of 2^-400, and this rounds a tie up, as `to_fixed` does.
  units = Integer.from_float(weight.ldexp(400)) else panic("a total of weights is finite")
  halves = units.mul(Integer.from_int(10).pow(decimals)).shr(399)
  digits = halves.add_int(1).shr(1).decimal().pad_start(decimals + 1, '0')
  point = digits.size - decimals
  "{digits[..point]}.{digits[point..]}"
}

// The claims above are written in terms of these definitions.

spec fn Categorized.joins(self, edge: (Int, Int), from: Int?, to: Int?) -> Bool {
  (@kinds.get(edge.0) == some(from) and @kinds.get(edge.1) == some(to))
    or (@graph.direction is :undirected
      and @kinds.get(edge.0) == some(to)
      and @kinds.get(edge.1) == some(from))
}

spec fn Categorized.is_labeled(self, edge: (Int, Int)) -> Bool {
  @kinds.get(edge.0) is some(some(_)) and @kinds.get(edge.1) is some(some(_))
}
