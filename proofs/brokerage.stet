// What the proofs of both ways to count paths share.

part of wholinks

spec fn labeled_among(kinds: [Int?], nodes: [Int]) -> Int {
  nodes.count(node => kind_at(kinds, node) is not none)
}

spec fn kind_among(kinds: [Int?], kind: Int, nodes: [Int]) -> Int {
  nodes.count(node => kind_at(kinds, node) == kind)
}

// The paths from one source that have a role, whether or not they're open.
spec fn targets_in_role(
  kinds: [Int?],
  role: Role,
  source: Int,
  broker: Int,
  targets: [Int],
) -> Int {
  targets.count(target => has_role(kinds, role, source, broker, target))
}

proof fn roles_follow_from_tallies(kinds: [Int?], source: Int, broker: Int, targets: [Int]) {
  claim every role: Role {
    targets_in_role(kinds, role, source, broker, targets)
      == from_tallies(kinds, role, source, broker, targets)
  }

  if targets.size > 0 {
    roles_follow_from_tallies(kinds, source, broker, targets[..targets.size - 1])
  }
}

spec fn from_tallies(kinds: [Int?], role: Role, source: Int, broker: Int, targets: [Int]) -> Int {
  (some(kind), some(own)) = (kind_at(kinds, source), kind_at(kinds, broker)) else {
    return if role is :unlabeled { targets.size } else { 0 }
  }

  inside = kind_among(kinds, own, targets)
  outside = labeled_among(kinds, targets) - inside
  match (role, kind == own) {
    (:unlabeled, _) => targets.size - labeled_among(kinds, targets)
    (:coordinator, true) | (:gatekeeper, false) => inside
    (:representative, true) => outside
    (:consultant, false) => kind_among(kinds, kind, targets)
    (:liaison, false) => outside - kind_among(kinds, kind, targets)
    else => 0
  }
}

// The open paths from one source that have a role, however weak their steps.
spec fn Categorized.open_targets(
  self,
  source: Int,
  broker: Int,
  targets: [Int],
  role: Role,
) -> Int {
  targets.count(
    target => @graph.is_open(source, broker, target)
      and has_role(@kinds, role, source, broker, target)
  )
}

spec fn Categorized.open_pairs(
  self,
  sources: [Int],
  broker: Int,
  targets: [Int],
  role: Role,
) -> Int {
  sources.sum(source => @open_targets(source, broker, targets, role))
}

// The lists have some or all of a broker's predecessors and successors.
spec fn Graph.are_neighbors(self, sources: [Int], broker: Int, targets: [Int]) -> Bool {
  0 <= broker < @node_count
    and is_rising(targets)
    and (every source in sources { @inward.neighbors[broker].has(source) })
    and every target in targets { @outward.neighbors[broker].has(target) }
}

// Two lists without repeats have the same sum, if the nodes that only one has add nothing.
proof fn sum_over_shared(xs: [Int], ys: [Int], term: fn(Int) -> Int) {
  require is_rising(xs), is_rising(ys)
  require every x in xs { term(x) == 0 or ys.has(x) }
  require every y in ys { term(y) == 0 or xs.has(y) }
  decreases xs.size + ys.size
  claim xs.sum(term) == ys.sum(term)

  if xs.last() is some(x) and ys.last() is some(y) {
    if x == y {
      sum_over_shared(xs[..xs.size - 1], ys[..ys.size - 1], term)
    } else if x > y {
      sum_over_shared(xs[..xs.size - 1], ys, term)
    } else {
      sum_over_shared(xs, ys[..ys.size - 1], term)
    }
  }
}

proof fn count_over_shared(xs: [Int], ys: [Int], passes: fn(Int) -> Bool) {
  require is_rising(xs), is_rising(ys)
  require every x in xs { not passes(x) or ys.has(x) }
  require every y in ys { not passes(y) or xs.has(y) }
  claim xs.count(passes) == ys.count(passes)

  sum_over_shared(xs, ys, node => Int(passes(node)))
}

proof fn range_has_each_node_once(node_count: Int) {
  claim is_rising(range_list(0, node_count))
  claim every node in 0..node_count { range_list(0, node_count).has(node) }
}
