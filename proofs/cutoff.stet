// Why the paths between a broker's kept neighbors are just those that have no weak step.

part of wholinks

spec fn Graph.is_weak_beside(self, broker: Int, side: Side, other: Int, cutoff: Cutoff) -> Bool {
  if side is :inward {
    @is_weak_step(other, broker, cutoff)
  } else {
    @is_weak_step(broker, other, cutoff)
  }
}

// These are all of a broker's neighbors on one side whose steps aren't weak, in order.
spec fn Graph.are_kept(self, nodes: [Int], broker: Int, side: Side, cutoff: Cutoff) -> Bool {
  is_rising(nodes) and every other: Int {
    nodes.has(other)
      == (@neighbors_on(broker, side).has(other)
        and not @is_weak_beside(broker, side, other, cutoff))
  }
}

proof fn its_weight_decides(
  graph: Graph,
  total: F64,
  broker: Int,
  side: Side,
  other: Int,
  cutoff: Cutoff,
) {
  require graph.is_weight_beside(total, broker, side, other), cutoff.weight > 0.0
  claim graph.is_weak_beside(broker, side, other, cutoff) == falls_short(total, cutoff)
}

proof fn only_kept_targets_end_paths(
  network: Categorized,
  source: Int,
  broker: Int,
  targets: [Int],
  role: Role,
  cutoff: Cutoff,
) {
  require 0 <= broker < network.graph.node_count
  require network.graph.are_kept(targets, broker, :outward, cutoff)
  require not network.graph.is_weak_step(source, broker, cutoff)
  claim network.open_from(source, broker, role, cutoff)
    == network.open_targets(source, broker, targets, role)

  range_has_each_node_once(network.graph.node_count)

  count_over_shared(
    targets,
    range_list(0, network.graph.node_count),
    target => network.earns(source, broker, target, role, cutoff),
  )
}

proof fn kept_pairs_earn_the_credit(
  network: Categorized,
  sources: [Int],
  broker: Int,
  targets: [Int],
  cutoff: Cutoff,
) {
  require 0 <= broker < network.graph.node_count
  require network.graph.are_kept(sources, broker, :inward, cutoff)
  require network.graph.are_kept(targets, broker, :outward, cutoff)
  claim network.graph.are_neighbors(sources, broker, targets)
  claim every role: Role {
    network.open_pairs(sources, broker, targets, role) == network.credit(broker, role, cutoff)
  } by {
    range_has_each_node_once(network.graph.node_count)

    prove every source in sources {
      network.open_from(source, broker, role, cutoff)
        == network.open_targets(source, broker, targets, role)
    } by {
      only_kept_targets_end_paths(network, source, broker, targets, role, cutoff)
    }

    prove every source in 0..network.graph.node_count {
      sources.has(source) or network.open_from(source, broker, role, cutoff) == 0
    }

    sum_over_shared(
      sources,
      range_list(0, network.graph.node_count),
      source => network.open_from(source, broker, role, cutoff),
    )
  }
}
