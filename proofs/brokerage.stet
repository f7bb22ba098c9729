// Why the arithmetic in brokerage.stet gives the number of open paths in each role.

part of wholinks

spec fn kind_at(kinds: [Int?], node: Int) -> Int? {
  if 0 <= node < kinds.size { kinds[node] } else { none }
}

spec fn has_role(kinds: [Int?], role: Role, source: Int, broker: Int, target: Int) -> Bool {
  fits_role(role, kind_at(kinds, source), kind_at(kinds, broker), kind_at(kinds, target))
}

spec fn labeled_among(kinds: [Int?], nodes: [Int]) -> Int {
  nodes.count(node => kind_at(kinds, node) is not none)
}

spec fn kind_among(kinds: [Int?], kind: Int, nodes: [Int]) -> Int {
  nodes.count(node => kind_at(kinds, node) == kind)
}

// The paths from one source that have a role, whether or not they're open.
spec fn targets_in_role(
  kinds: [Int?],
  role: Role,
  source: Int,
  broker: Int,
  targets: [Int],
) -> Int {
  targets.count(target => has_role(kinds, role, source, broker, target))
}

spec fn pairs_in_role(
  kinds: [Int?],
  role: Role,
  sources: [Int],
  broker: Int,
  targets: [Int],
) -> Int {
  sources.sum(source => targets_in_role(kinds, role, source, broker, targets))
}

proof fn roles_follow_from_tallies(kinds: [Int?], source: Int, broker: Int, targets: [Int]) {
  claim every role: Role {
    role is :unlabeled
      or targets_in_role(kinds, role, source, broker, targets)
        == from_tallies(kinds, role, source, broker, targets)
  }

  if targets.size > 0 {
    roles_follow_from_tallies(kinds, source, broker, targets[..targets.size - 1])
  }
}

spec fn from_tallies(kinds: [Int?], role: Role, source: Int, broker: Int, targets: [Int]) -> Int {
  kind = kind_at(kinds, source) else return 0
  own = kind_at(kinds, broker) else return 0
  inside = kind_among(kinds, own, targets)
  outside = labeled_among(kinds, targets) - inside
  match (role, kind == own) {
    (:coordinator, true) | (:gatekeeper, false) => inside
    (:representative, true) => outside
    (:consultant, false) => kind_among(kinds, kind, targets)
    (:liaison, false) => outside - kind_among(kinds, kind, targets)
    else => 0
  }
}

proof fn each_pair_has_one_role(kinds: [Int?], sources: [Int], broker: Int, targets: [Int]) {
  claim sources.size * targets.size
    == pairs_in_role(kinds, :coordinator, sources, broker, targets)
      + pairs_in_role(kinds, :gatekeeper, sources, broker, targets)
      + pairs_in_role(kinds, :representative, sources, broker, targets)
      + pairs_in_role(kinds, :consultant, sources, broker, targets)
      + pairs_in_role(kinds, :liaison, sources, broker, targets)
      + pairs_in_role(kinds, :unlabeled, sources, broker, targets)

  if sources.last() is some(source) {
    each_pair_has_one_role(kinds, sources[..sources.size - 1], broker, targets)
    each_target_has_one_role(kinds, source, broker, targets)
  }
}

proof fn each_target_has_one_role(kinds: [Int?], source: Int, broker: Int, targets: [Int]) {
  claim targets.size
    == targets_in_role(kinds, :coordinator, source, broker, targets)
      + targets_in_role(kinds, :gatekeeper, source, broker, targets)
      + targets_in_role(kinds, :representative, source, broker, targets)
      + targets_in_role(kinds, :consultant, source, broker, targets)
      + targets_in_role(kinds, :liaison, source, broker, targets)
      + targets_in_role(kinds, :unlabeled, source, broker, targets)

  if targets.size > 0 {
    each_target_has_one_role(kinds, source, broker, targets[..targets.size - 1])
  }
}
