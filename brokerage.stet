// Counts open paths by role, without visiting them.
//
// A hub with 100,000 neighbors has ten billion paths. So all the two-step paths through a node are
// counted from the kinds of its neighbors, and those that aren't open are then taken away one by
// one. That takes about as long as searching the graph for triangles, even if it has none. A
// cutoff only shortens the broker's two lists of neighbors before that starts. dense.stet has a
// quicker way for dense graphs. proofs/brokerage.stet says why it's right.

part of wholinks

// The number of open paths in each role.
pub type RoleCounts { counts: [Int; 6] = [0; 6] }

pub fn RoleCounts.of_role(self, role: Role) -> Int { @counts[Int(role)] }

// Includes the paths that have an unlabeled node.
pub fn RoleCounts.total(self) -> Int {
  claim result
    == @of_role(:coordinator)
      + @of_role(:gatekeeper)
      + @of_role(:representative)
      + @of_role(:consultant)
      + @of_role(:liaison)
      + @of_role(:unlabeled)

  @counts.sum()
}

fn RoleCounts.add(edit self, role: Role, paths: Int) {
  claim every other: Role {
    @of_role(other) == (old self).of_role(other) + if other == role { paths } else { 0 }
  }

  @counts[Int(role)] += paths
}

// Returns the counts for each node, of the paths that `open_paths` lists for it with that cutoff.
pub fn Categorized.brokerage(self, cutoff: Cutoff = no_cutoff) -> List<RoleCounts> {
  claim result.size == @graph.node_count
  claim every broker, counts in result {
    every role: Role { counts.of_role(role) == @credit(broker, role, cutoff) }
  }

  var counter = PathCounter.new(self)
  List.filled_by(@graph.node_count, broker => counter.open_paths(self, broker, cutoff))
}

// Returns the counts for the whole graph.
pub fn Categorized.total_brokerage(self, cutoff: Cutoff = no_cutoff) -> RoleCounts {
  claim every role: Role { result.of_role(role) == @total_credit(role, cutoff) }

  var counter = PathCounter.new(self), total = RoleCounts {}
  for broker in 0..@graph.node_count {
    counts = counter.open_paths(self, broker, cutoff)
    for role in Role.all { total.add(role, counts.of_role(role)) }
  }

  total
}

// Working space that's shared by all the brokers. Each call leaves it cleared.
type PathCounter { targets_by_kind: List<Int>, is_target: List<Bool>, dense: DenseCounter? }

spec fn PathCounter.is_clear_for(self, network: Categorized) -> Bool {
  @targets_by_kind.size == network.categories.size
    and @is_target.size == network.graph.node_count
    and (every targets in @targets_by_kind { targets == 0 })
    and (every is_marked in @is_target { not is_marked })
    and if @dense is some(dense) {
      dense.is_for(network) and dense.has_marked(network.kinds, [])
    }
}

fn PathCounter.new(network: Categorized) -> PathCounter {
  PathCounter {
    targets_by_kind: List.filled(network.categories.size, 0),
    is_target: List.filled(network.graph.node_count, false),
    dense: if network.graph.is_dense() { DenseCounter.new(network) } else { none },
  }
}

// Roughly how many nodes can be scanned in the time of one binary search.
const scans_per_search = 8

fn PathCounter.open_paths(
  edit self,
  network: Categorized,
  broker: Int,
  cutoff: Cutoff,
) -> RoleCounts {
  proved require 0 <= broker < network.graph.node_count and @is_clear_for(network)
  claim @is_clear_for(network)
  claim every role: Role { result.of_role(role) == network.credit(broker, role, cutoff) }

  graph = network.graph
  if cutoff.keeps_all() {
    sources = graph.predecessors[broker]
    targets = graph.successors[broker]
    proof kept_pairs_earn_the_credit(network, sources, broker, targets, cutoff)
    return @open_between(network, sources, broker, targets)
  }

  into = graph.kept_steps(broker, :inward, cutoff)
  onward = graph.kept_steps(broker, :outward, cutoff)
  proof kept_pairs_earn_the_credit(network, into.nodes, broker, onward.nodes, cutoff)
  @open_between(network, into.nodes, broker, onward.nodes)
}

// Counts the open paths from some of a broker's predecessors to some of its successors.
fn PathCounter.open_between(
  edit self,
  network: Categorized,
  sources: [Int],
  broker: Int,
  targets: [Int],
) -> RoleCounts {
  proved require network.graph.are_neighbors(sources, broker, targets) and @is_clear_for(network)
  claim @is_clear_for(network)
  claim every role: Role {
    result.of_role(role) == network.open_pairs(sources, broker, targets, role)
  }

  if edit @dense is some(dense) and network.graph.is_many(targets) {
    return dense.open_between(network, sources, broker, targets)
  }

  var counts = @all_paths(network, sources, broker, targets)

  set_each(edit @is_target, targets, true)
  for at, source in sources {
    invariant every role: Role {
      counts.of_role(role)
        == network.open_pairs(sources[..at], broker, targets, role)
          + pairs_in_role(network.kinds, role, sources[at..], broker, targets)
    }

    @remove_closed(edit counts, network, source, broker, targets)
    proof what_is_left_is_open(network, source, broker, targets)
  }

  set_each(edit @is_target, targets, false)
  counts
}

fn set_each(edit flags: [Bool], nodes: [Int], value: Bool) {
  claim every node, flag in flags {
    flag == if nodes.has(node) { value } else { (old flags)[node] }
  }

  for node in nodes { flags[node] = value }
}

// Takes away the paths from one source that aren't open.
fn PathCounter.remove_closed(
  self,
  edit counts: RoleCounts,
  network: Categorized,
  source: Int,
  broker: Int,
  targets: [Int],
) {
  proved require 0 <= source < network.graph.node_count and 0 <= broker < network.graph.node_count
  proved require is_rising(targets)
  proved require every node, is_marked in @is_target { is_marked == targets.has(node) }

  claim every role: Role {
    counts.of_role(role)
      == (old counts).of_role(role)
        - network.round_trips(source, broker, targets, role)
        - network.shortcuts(source, broker, targets, role)
  }

  kinds = network.kinds

  // A round trip isn't a path.
  if @is_target[source] {
    counts.add(role_of(kinds[source], kinds[broker], kinds[source]), -1)
  }

  spec before = counts

  // A direct edge closes a path even if it's below the cutoff.
  direct = network.graph.successors[source]

  // Scanning a hub's successors for each of its small neighbors would take quadratic time.
  if direct.size <= targets.size * scans_per_search {
    for at, target in direct {
      invariant every role: Role {
        counts.of_role(role)
          == before.of_role(role)
            - shared_in_role(kinds, role, source, broker, direct[..at], targets)
      }

      if @is_target[target] {
        counts.add(role_of(kinds[source], kinds[broker], kinds[target]), -1)
      }
    }

    proof either_list_can_be_scanned(kinds, source, broker, direct, targets)
  } else {
    for at, target in targets {
      invariant every role: Role {
        counts.of_role(role)
          == before.of_role(role)
            - shared_in_role(kinds, role, source, broker, targets[..at], direct)
      }

      if is_listed(direct, target) {
        counts.add(role_of(kinds[source], kinds[broker], kinds[target]), -1)
      }
    }
  }
}

// Counts every pair of a source and a target, whether or not it makes an open path.
fn PathCounter.all_paths(
  edit self,
  network: Categorized,
  sources: [Int],
  broker: Int,
  targets: [Int],
) -> RoleCounts {
  proved require 0 <= broker < network.graph.node_count and @is_clear_for(network)
  claim @is_clear_for(network)
  claim every role: Role {
    result.of_role(role) == pairs_in_role(network.kinds, role, sources, broker, targets)
  }

  var counts = RoleCounts {}

  if network.kinds[broker] is some(own) {
    var labeled = 0
    for at, target in targets {
      invariant labeled == labeled_among(network.kinds, targets[..at])
      invariant every k, tally in @targets_by_kind {
        tally == kind_among(network.kinds, k, targets[..at])
      }

      kind = network.kinds[target] else continue
      @targets_by_kind[kind] += 1
      labeled += 1
    }

    inside = @targets_by_kind[own]
    outside = labeled - inside
    for at, source in sources {
      invariant every role: Role {
        role is :unlabeled
          or counts.of_role(role)
            == pairs_in_role(network.kinds, role, sources[..at], broker, targets)
      }

      proof roles_follow_from_tallies(network.kinds, source, broker, targets)
      kind = network.kinds[source] else continue
      if kind == own {
        counts.add(:coordinator, inside)
        counts.add(:representative, outside)
      } else {
        counts.add(:gatekeeper, inside)
        counts.add(:consultant, @targets_by_kind[kind])
        counts.add(:liaison, outside - @targets_by_kind[kind])
      }
    }

    for at, target in targets {
      invariant every k, tally in @targets_by_kind {
        tally == 0 or kind_among(network.kinds, k, targets[at..]) > 0
      }

      if network.kinds[target] is some(kind) { @targets_by_kind[kind] = 0 }
    }
  }

  prove every role: Role {
    role is :unlabeled
      or counts.of_role(role) == pairs_in_role(network.kinds, role, sources, broker, targets)
  }

  proof each_pair_has_one_role(network.kinds, sources, broker, targets)
  counts.add(:unlabeled, sources.size * targets.size - counts.total())
  counts
}

// The public claims above are written in terms of these definitions.

// The credit that a broker is due: one for each pair of nodes that it joins by an open path in that
// role, with no weak step. This tries every pair against the edges as they were given.
spec fn Categorized.credit(self, broker: Int, role: Role, cutoff: Cutoff) -> Int {
  range_list(0, @graph.node_count).sum(source => @open_from(source, broker, role, cutoff))
}

spec fn Categorized.open_from(self, source: Int, broker: Int, role: Role, cutoff: Cutoff) -> Int {
  range_list(0, @graph.node_count).count(target => @earns(source, broker, target, role, cutoff))
}

spec fn Categorized.earns(
  self,
  source: Int,
  broker: Int,
  target: Int,
  role: Role,
  cutoff: Cutoff,
) -> Bool {
  @graph.is_open_and_kept(source, broker, target, cutoff)
    and has_role(@kinds, role, source, broker, target)
}

spec fn Categorized.total_credit(self, role: Role, cutoff: Cutoff) -> Int {
  range_list(0, @graph.node_count).sum(broker => @credit(broker, role, cutoff))
}

spec fn has_role(kinds: [Int?], role: Role, source: Int, broker: Int, target: Int) -> Bool {
  fits_role(role, kind_at(kinds, source), kind_at(kinds, broker), kind_at(kinds, target))
}

spec fn kind_at(kinds: [Int?], node: Int) -> Int? {
  if 0 <= node < kinds.size { kinds[node] } else { none }
}
