// Why the arithmetic in brokerage.stet gives the number of open paths in each role.

part of wholinks

spec fn labeled_among(kinds: [Int?], nodes: [Int]) -> Int {
  nodes.count(node => kind_at(kinds, node) is not none)
}

spec fn kind_among(kinds: [Int?], kind: Int, nodes: [Int]) -> Int {
  nodes.count(node => kind_at(kinds, node) == kind)
}

// The paths from one source that have a role, whether or not they're open.
spec fn targets_in_role(
  kinds: [Int?],
  role: Role,
  source: Int,
  broker: Int,
  targets: [Int],
) -> Int {
  targets.count(target => has_role(kinds, role, source, broker, target))
}

spec fn pairs_in_role(
  kinds: [Int?],
  role: Role,
  sources: [Int],
  broker: Int,
  targets: [Int],
) -> Int {
  sources.sum(source => targets_in_role(kinds, role, source, broker, targets))
}

proof fn roles_follow_from_tallies(kinds: [Int?], source: Int, broker: Int, targets: [Int]) {
  claim every role: Role {
    role is :unlabeled
      or targets_in_role(kinds, role, source, broker, targets)
        == from_tallies(kinds, role, source, broker, targets)
  }

  if targets.size > 0 {
    roles_follow_from_tallies(kinds, source, broker, targets[..targets.size - 1])
  }
}

spec fn from_tallies(kinds: [Int?], role: Role, source: Int, broker: Int, targets: [Int]) -> Int {
  kind = kind_at(kinds, source) else return 0
  own = kind_at(kinds, broker) else return 0
  inside = kind_among(kinds, own, targets)
  outside = labeled_among(kinds, targets) - inside
  match (role, kind == own) {
    (:coordinator, true) | (:gatekeeper, false) => inside
    (:representative, true) => outside
    (:consultant, false) => kind_among(kinds, kind, targets)
    (:liaison, false) => outside - kind_among(kinds, kind, targets)
    else => 0
  }
}

proof fn each_pair_has_one_role(kinds: [Int?], sources: [Int], broker: Int, targets: [Int]) {
  claim sources.size * targets.size
    == pairs_in_role(kinds, :coordinator, sources, broker, targets)
      + pairs_in_role(kinds, :gatekeeper, sources, broker, targets)
      + pairs_in_role(kinds, :representative, sources, broker, targets)
      + pairs_in_role(kinds, :consultant, sources, broker, targets)
      + pairs_in_role(kinds, :liaison, sources, broker, targets)
      + pairs_in_role(kinds, :unlabeled, sources, broker, targets)

  if sources.last() is some(source) {
    each_pair_has_one_role(kinds, sources[..sources.size - 1], broker, targets)
    each_target_has_one_role(kinds, source, broker, targets)
  }
}

proof fn each_target_has_one_role(kinds: [Int?], source: Int, broker: Int, targets: [Int]) {
  claim targets.size
    == targets_in_role(kinds, :coordinator, source, broker, targets)
      + targets_in_role(kinds, :gatekeeper, source, broker, targets)
      + targets_in_role(kinds, :representative, source, broker, targets)
      + targets_in_role(kinds, :consultant, source, broker, targets)
      + targets_in_role(kinds, :liaison, source, broker, targets)
      + targets_in_role(kinds, :unlabeled, source, broker, targets)

  if targets.size > 0 {
    each_target_has_one_role(kinds, source, broker, targets[..targets.size - 1])
  }
}

// The paths from one source that have a role, and whose target is in both lists.
spec fn shared_in_role(
  kinds: [Int?],
  role: Role,
  source: Int,
  broker: Int,
  scanned: [Int],
  other: [Int],
) -> Int {
  scanned.count(target => other.has(target) and has_role(kinds, role, source, broker, target))
}

spec fn Categorized.targets_of(self, node: Int) -> [Int] {
  if 0 <= node < @graph.successors.size { @graph.successors[node] } else { [] }
}

spec fn Categorized.round_trips(self, source: Int, broker: Int, targets: [Int], role: Role) -> Int {
  Int(targets.has(source) and has_role(@kinds, role, source, broker, source))
}

// The paths from one source that a direct edge closes.
spec fn Categorized.shortcuts(self, source: Int, broker: Int, targets: [Int], role: Role) -> Int {
  shared_in_role(@kinds, role, source, broker, targets, @targets_of(source))
}

// The open paths from one source that have a role, however weak their steps.
spec fn Categorized.open_targets(
  self,
  source: Int,
  broker: Int,
  targets: [Int],
  role: Role,
) -> Int {
  targets.count(
    target => @graph.is_open(source, broker, target)
      and has_role(@kinds, role, source, broker, target)
  )
}

spec fn Categorized.open_pairs(
  self,
  sources: [Int],
  broker: Int,
  targets: [Int],
  role: Role,
) -> Int {
  sources.sum(source => @open_targets(source, broker, targets, role))
}

// The lists have some or all of a broker's predecessors and successors.
spec fn Graph.are_neighbors(self, sources: [Int], broker: Int, targets: [Int]) -> Bool {
  0 <= broker < @node_count
    and is_rising(targets)
    and (every source in sources { @predecessors[broker].has(source) })
    and every target in targets { @successors[broker].has(target) }
}

// Two lists without repeats have the same sum, if the nodes that only one has add nothing.
proof fn sum_over_shared(xs: [Int], ys: [Int], term: fn(Int) -> Int) {
  require is_rising(xs), is_rising(ys)
  require every x in xs { term(x) == 0 or ys.has(x) }
  require every y in ys { term(y) == 0 or xs.has(y) }
  decreases xs.size + ys.size
  claim xs.sum(term) == ys.sum(term)

  if xs.last() is some(x) and ys.last() is some(y) {
    if x == y {
      sum_over_shared(xs[..xs.size - 1], ys[..ys.size - 1], term)
    } else if x > y {
      sum_over_shared(xs[..xs.size - 1], ys, term)
    } else {
      sum_over_shared(xs, ys[..ys.size - 1], term)
    }
  }
}

proof fn count_over_shared(xs: [Int], ys: [Int], passes: fn(Int) -> Bool) {
  require is_rising(xs), is_rising(ys)
  require every x in xs { not passes(x) or ys.has(x) }
  require every y in ys { not passes(y) or xs.has(y) }
  claim xs.count(passes) == ys.count(passes)

  sum_over_shared(xs, ys, node => Int(passes(node)))
}

proof fn either_list_can_be_scanned(kinds: [Int?], source: Int, broker: Int, xs: [Int], ys: [Int]) {
  require is_rising(xs), is_rising(ys)
  claim every role: Role {
    shared_in_role(kinds, role, source, broker, xs, ys)
      == shared_in_role(kinds, role, source, broker, ys, xs)
  } by {
    count_over_shared(
      xs,
      ys,
      node => xs.has(node) and ys.has(node) and has_role(kinds, role, source, broker, node),
    )
  }
}

proof fn range_has_each_node_once(node_count: Int) {
  claim is_rising(range_list(0, node_count))
  claim every node in 0..node_count { range_list(0, node_count).has(node) }
}

// Each path from a predecessor is a round trip, or closed by a direct edge, or open.
proof fn what_is_left_is_open(network: Categorized, source: Int, broker: Int, targets: [Int]) {
  require 0 <= broker < network.graph.node_count, 0 <= source < network.graph.node_count
  require network.graph.predecessors[broker].has(source)
  require is_rising(targets), every target in targets { network.targets_of(broker).has(target) }
  claim every role: Role {
    targets_in_role(network.kinds, role, source, broker, targets)
      == network.round_trips(source, broker, targets, role)
        + network.shortcuts(source, broker, targets, role)
        + network.open_targets(source, broker, targets, role)
  }

  if targets.last() is some(last) {
    what_is_left_is_open(network, source, broker, targets[..targets.size - 1])

    // This ties the lists of neighbors to the edges as they were given.
    prove network.graph.is_open(source, broker, last)
      == (last != source and not network.targets_of(source).has(last))
  }
}
