// Why the subtraction in sparse.stet leaves the number of open paths in each role.

part of wholinks

spec fn pairs_in_role(
  kinds: [Int?],
  role: Role,
  sources: [Int],
  broker: Int,
  targets: [Int],
) -> Int {
  sources.sum(source => targets_in_role(kinds, role, source, broker, targets))
}

proof fn an_unlabeled_broker_has_one_role(
  kinds: [Int?],
  sources: [Int],
  broker: Int,
  targets: [Int],
) {
  require kind_at(kinds, broker) is none
  claim every role: Role {
    pairs_in_role(kinds, role, sources, broker, targets)
      == if role is :unlabeled { sources.size * targets.size } else { 0 }
  }

  if sources.last() is some(source) {
    an_unlabeled_broker_has_one_role(kinds, sources[..sources.size - 1], broker, targets)
  }
}

// The paths from one source that have a role, and whose target is in both lists.
spec fn shared_in_role(
  kinds: [Int?],
  role: Role,
  source: Int,
  broker: Int,
  scanned: [Int],
  other: [Int],
) -> Int {
  scanned.count(target => other.has(target) and has_role(kinds, role, source, broker, target))
}

spec fn Categorized.targets_of(self, node: Int) -> [Int] {
  if 0 <= node < @graph.outward.neighbors.size { @graph.outward.neighbors[node] } else { [] }
}

spec fn Categorized.round_trips(self, source: Int, broker: Int, targets: [Int], role: Role) -> Int {
  Int(targets.has(source) and has_role(@kinds, role, source, broker, source))
}

// The paths from one source that a direct edge closes.
spec fn Categorized.shortcuts(self, source: Int, broker: Int, targets: [Int], role: Role) -> Int {
  shared_in_role(@kinds, role, source, broker, targets, @targets_of(source))
}

proof fn either_list_can_be_scanned(kinds: [Int?], source: Int, broker: Int, xs: [Int], ys: [Int]) {
  require is_rising(xs), is_rising(ys)
  claim every role: Role {
    shared_in_role(kinds, role, source, broker, xs, ys)
      == shared_in_role(kinds, role, source, broker, ys, xs)
  } by {
    count_over_shared(
      xs,
      ys,
      node => xs.has(node) and ys.has(node) and has_role(kinds, role, source, broker, node),
    )
  }
}

// Each path from a predecessor is a round trip, or closed by a direct edge, or open.
proof fn what_is_left_is_open(network: Categorized, source: Int, broker: Int, targets: [Int]) {
  require 0 <= broker < network.graph.node_count, 0 <= source < network.graph.node_count
  require network.graph.inward.neighbors[broker].has(source)
  require is_rising(targets), every target in targets { network.targets_of(broker).has(target) }
  claim every role: Role {
    targets_in_role(network.kinds, role, source, broker, targets)
      == network.round_trips(source, broker, targets, role)
        + network.shortcuts(source, broker, targets, role)
        + network.open_targets(source, broker, targets, role)
  }

  if targets.last() is some(last) {
    what_is_left_is_open(network, source, broker, targets[..targets.size - 1])

    // This ties the lists of neighbors to the edges as they were given.
    prove network.graph.is_open(source, broker, last)
      == (last != source and not network.targets_of(source).has(last))
  }
}
