// Why each path's strength is the weight of its lighter step.

part of wholinks

proof fn run_is_between_positions(nodes: [Int], node: Int) {
  require nodes.is_sorted(), node < Int.max_value(), nodes.size <= 1 << 48
  claim position_in(nodes, node + 1) - position_in(nodes, node) == nodes.count_of(node)

  low = position_in(nodes, node)
  high = position_in(nodes, node + 1)
  prove every at, other in nodes { (at < low) == (other < node) }
  prove every at, other in nodes { (at < high) == (other <= node) }
}

// Names the number that `is_float_of` says there is.
proof fn a_count_has_a_float(total: F64, count: Int) {
  require 0 <= count <= Int.max_value(), identical(total, F64(count))
  claim is_float_of(total, count)
}

proof fn no_repeats_were_dropped(others: [Int], reached: [Int]) {
  require others == reached.deduped(), is_rising(others)
  claim if others.size >= reached.size {
    every other in others { is_float_of(1.0, reached.count_of(other)) }
  }

  prove if others.size >= reached.size { others == reached }

  a_count_has_a_float(1.0, 1)
}

spec fn Graph.neighbors_on(self, broker: Int, side: Side) -> [Int] {
  if not (0 <= broker < @node_count) { return [] }
  if side is :inward { @inward.neighbors[broker] } else { @outward.neighbors[broker] }
}

spec fn Graph.is_weight_beside(self, total: F64, broker: Int, side: Side, other: Int) -> Bool {
  if side is :inward {
    @is_step_weight(total, other, broker)
  } else {
    @is_step_weight(total, broker, other)
  }
}

// `step_weight` gives the true weight of the step between a broker and each of these nodes.
spec fn Graph.are_weighed(self, nodes: [Int], weights: [F64]?, broker: Int, side: Side) -> Bool {
  every at, other in nodes {
    stored_weight(weights, at) is some(total) and @is_weight_beside(total, broker, side, other)
  }
}

proof fn stored_steps_are_weighed(graph: Graph, broker: Int) {
  require 0 <= broker < graph.node_count
  claim graph.are_weighed(
    graph.inward.neighbors[broker],
    graph.inward.weights.get(broker),
    broker,
    :inward,
  )
  claim graph.are_weighed(
    graph.outward.neighbors[broker],
    graph.outward.weights.get(broker),
    broker,
    :outward,
  )
}

// Names the two weights that `has_strength` says there are.
proof fn lighter_step_is_the_strength(
  graph: Graph,
  broker: Int,
  first: F64,
  second: F64,
  path: OpenPath,
) {
  require graph.is_step_weight(first, path.source, broker)
  require graph.is_step_weight(second, broker, path.target)
  require identical(path.strength, min(first, second))
  claim graph.has_strength(broker, path)
}
