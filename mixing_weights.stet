// Adds up the weights for the table of links.

part of wholinks

// Adds up the edges that are labeled at both ends, or else the others, if the graph has weights.
// Adding up their cells would round twice.
fn Categorized.weight_by_labeling(self, is_labeled: Bool) -> F64? {
  claim match @graph.weights {
    some(weights) => result is some(total)
      and is_exact_sum(
        total,
        weights_of(@graph.edges, weights, edge => @is_labeled(edge) == is_labeled),
      )
    none => result is none
  }

  weights = try @graph.weights
  var chosen = List<F64>()
  for at, (source, target) in @graph.edges {
    invariant identical(
      chosen,
      weights_of(@graph.edges[..at], weights, edge => @is_labeled(edge) == is_labeled),
    )

    if (@kinds[source] is not none and @kinds[target] is not none) == is_labeled {
      chosen.push(weights[at])
    }
  }

  math.exact_sum(chosen)
}

// Each cell's weights are listed first, since a running exact sum takes 552 bytes, and there may be
// as many cells as edges.
fn Categorized.weights_by_cell(self) -> Map<Cell, F64>? {
  claim (result is none) == (@graph.weights is none)
  claim if result is some(totals) and @graph.weights is some(weights) {
    every from: Int?, to: Int? {
      if @graph.edges.count(edge => @joins(edge, from, to)) > 0 {
        totals.get(cell_of(@graph.direction, from, to)) is some(total)
          and is_exact_sum(total, weights_of(@graph.edges, weights, edge => @joins(edge, from, to)))
      }
    }
  }

  weights = try @graph.weights
  var lists = Map<Cell, List<F64>>()
  for at, (source, target) in @graph.edges {
    invariant every from: Int?, to: Int? {
      match lists.get(cell_of(@graph.direction, from, to)) {
        some(list) =>
          identical(list, weights_of(@graph.edges[..at], weights, edge => @joins(edge, from, to)))
        none => @graph.edges[..at].count(edge => @joins(edge, from, to)) == 0
      }
    }

    cell = cell_of(@graph.direction, @kinds[source], @kinds[target])
    lists.get_or_insert(cell, []).push(weights[at])
  }

  sums_of(lists)
}

fn sums_of(lists: Map<Cell, List<F64>>) -> Map<Cell, F64> {
  claim every cell, list in lists {
    result.get(cell) is some(total) and is_exact_sum(total, list)
  }

  var totals = Map<Cell, F64>()
  for cell, list in lists { totals[cell] = math.exact_sum(list) }

  totals
}

// Looking up the labels of any two nodes gives the weight of the edges between those labels.
// Its twin for counts, `counts_by_name_are_right`, is in proved.stet, which sees only public names.
// This one can't be, since it takes the private `is_weight_of` to say what a total of weights is.
pub proof fn weights_by_name_are_right(network: Categorized, a: Int, b: Int, from: Int?, to: Int?) {
  require 0 <= a < network.graph.node_count, 0 <= b < network.graph.node_count

  require from == network.kinds[a], to == network.kinds[b]
  claim if network.mixing() returns table {
    network.graph.is_weight_of(
      table.weight(network.label(a), network.label(b)),
      edge => network.joins(edge, from, to),
    )
  }
}
