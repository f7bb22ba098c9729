// Why each path's strength is the weight of its lighter step.

part of wholinks

proof fn run_is_between_positions(nodes: [Int], node: Int) {
  require nodes.is_sorted(), node < Int.max_value(), nodes.size <= 1 << 48
  claim position_in(nodes, node + 1) - position_in(nodes, node) == nodes.count_of(node)

  low = position_in(nodes, node)
  high = position_in(nodes, node + 1)
  prove every at, other in nodes { (at < low) == (other < node) }
  prove every at, other in nodes { (at < high) == (other <= node) }
}

// Names the number that `is_float_of` says there is.
proof fn a_count_has_a_float(total: F64, count: Int) {
  require 0 <= count <= Int.max_value(), identical(total, F64(count))
  claim is_float_of(total, count)
}

proof fn no_repeats_were_dropped(others: [Int], reached: [Int]) {
  require others == reached.deduped(), is_rising(others)
  claim if others.size >= reached.size {
    every other in others { is_float_of(1.0, reached.count_of(other)) }
  }

  prove if others.size >= reached.size { others == reached }

  a_count_has_a_float(1.0, 1)
}

// A step against the edges is the same step, seen from its other end.
proof fn either_end_gives_the_same_weights(
  edges: [(Int, Int)],
  weights: [F64],
  both_ways: Bool,
  from: Int,
  to: Int,
) {
  claim identical(
    weights_of(edges, weights, edge => leads(edge, both_ways, true, to, from)),
    weights_of(edges, weights, edge => leads(edge, true, both_ways, from, to)),
  )
}

proof fn either_end_gives_the_same_total(
  total: F64,
  edges: [(Int, Int)],
  weights: List<F64>?,
  both_ways: Bool,
  from: Int,
  to: Int,
) {
  require is_step_total(total, edges, weights, both_ways, true, to, from)
  claim is_step_total(total, edges, weights, true, both_ways, from, to)

  if weights is some(given) {
    either_end_gives_the_same_weights(edges, given, both_ways, from, to)
  }
}

proof fn lighter_step_is_the_strength(
  graph: Graph,
  broker: Int,
  first: Int,
  second: Int,
  path: OpenPath,
) {
  require 0 <= broker < graph.node_count
  require graph.predecessors[broker].get(first) == path.source
  require graph.successors[broker].get(second) == path.target
  require stored_weight(graph.steps_in, broker, first) is some(into)
    and stored_weight(graph.steps_out, broker, second) is some(onward)
    and identical(path.strength, min(into, onward))
  claim graph.has_strength(broker, path)

  if stored_weight(graph.steps_in, broker, first) is some(into) {
    either_end_gives_the_same_total(
      into,
      graph.edges,
      graph.weights,
      graph.direction is :undirected,
      path.source,
      broker,
    )
  }
}
