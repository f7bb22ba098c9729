// Counts open paths by role in a sparse graph, by subtracting those that aren't open.
//
// A hub with 100,000 neighbors has ten billion paths. So all the two-step paths through a node are
// counted from the kinds of its neighbors, and those that aren't open are then taken away one by
// one. That takes about as long as searching the graph for triangles, even if it has none.
// proofs/sparse.stet says why it's right.

part of wholinks

// Working space for one broker's targets, which each call leaves cleared.
type SparseCounter { targets_by_kind: List<Int>, is_target: List<Bool> }

spec fn SparseCounter.is_clear_for(self, network: Categorized) -> Bool {
  @targets_by_kind.size == network.categories.size
    and @is_target.size == network.graph.node_count
    and (every targets in @targets_by_kind { targets == 0 })
    and every is_marked in @is_target { not is_marked }
}

fn SparseCounter.new(network: Categorized) -> SparseCounter {
  SparseCounter {
    targets_by_kind: List.filled(network.categories.size, 0),
    is_target: List.filled(network.graph.node_count, false),
  }
}

// Counts the open paths from some of a broker's predecessors to some of its successors.
fn SparseCounter.count_by_subtracting(
  edit self,
  network: Categorized,
  sources: [Int],
  broker: Int,
  targets: [Int],
) -> RoleCounts {
  proved require network.graph.are_neighbors(sources, broker, targets) and @is_clear_for(network)
  claim @is_clear_for(network)
  claim every role: Role {
    result.of_role(role) == network.open_pairs(sources, broker, targets, role)
  }

  var counts = @count_all_pairs(network, sources, broker, targets)

  set_each(edit @is_target, targets, true)
  for at, source in sources {
    invariant every role: Role {
      counts.of_role(role)
        == network.open_pairs(sources[..at], broker, targets, role)
          + pairs_in_role(network.kinds, role, sources[at..], broker, targets)
    }

    @remove_closed(edit counts, network, source, broker, targets)
    proof what_is_left_is_open(network, source, broker, targets)
  }

  set_each(edit @is_target, targets, false)
  counts
}

fn set_each(edit flags: [Bool], nodes: [Int], value: Bool) {
  claim every node, flag in flags {
    flag == if nodes.has(node) { value } else { (old flags)[node] }
  }

  for node in nodes { flags[node] = value }
}

// Roughly how many nodes can be scanned in the time of one binary search.
const scans_per_search = 8

// Takes away the paths from one source that aren't open.
fn SparseCounter.remove_closed(
  self,
  edit counts: RoleCounts,
  network: Categorized,
  source: Int,
  broker: Int,
  targets: [Int],
) {
  proved require 0 <= source < network.graph.node_count and 0 <= broker < network.graph.node_count
  proved require is_rising(targets)
  proved require every node, is_marked in @is_target { is_marked == targets.has(node) }

  claim every role: Role {
    counts.of_role(role)
      == (old counts).of_role(role)
        - network.round_trips(source, broker, targets, role)
        - network.shortcuts(source, broker, targets, role)
  }

  kinds = network.kinds

  // A round trip isn't a path.
  if @is_target[source] {
    counts.add(role_of(kinds[source], kinds[broker], kinds[source]), -1)
  }

  spec before = counts

  // A direct edge closes a path even if it's below the cutoff.
  direct = network.graph.outward.neighbors[source]

  // Scanning a hub's successors for each of its small neighbors would take quadratic time.
  if direct.size <= targets.size * scans_per_search {
    for at, target in direct {
      invariant every role: Role {
        counts.of_role(role)
          == before.of_role(role)
            - shared_in_role(kinds, role, source, broker, direct[..at], targets)
      }

      if @is_target[target] {
        counts.add(role_of(kinds[source], kinds[broker], kinds[target]), -1)
      }
    }

    proof either_list_can_be_scanned(kinds, source, broker, direct, targets)
  } else {
    for at, target in targets {
      invariant every role: Role {
        counts.of_role(role)
          == before.of_role(role)
            - shared_in_role(kinds, role, source, broker, targets[..at], direct)
      }

      if is_listed(direct, target) {
        counts.add(role_of(kinds[source], kinds[broker], kinds[target]), -1)
      }
    }
  }
}

// Counts every pair of a source and a target, whether or not it makes an open path.
fn SparseCounter.count_all_pairs(
  edit self,
  network: Categorized,
  sources: [Int],
  broker: Int,
  targets: [Int],
) -> RoleCounts {
  proved require 0 <= broker < network.graph.node_count and @is_clear_for(network)
  claim @is_clear_for(network)
  claim every role: Role {
    result.of_role(role) == pairs_in_role(network.kinds, role, sources, broker, targets)
  }

  var counts = RoleCounts {}
  some(own) = network.kinds[broker] else {
    proof an_unlabeled_broker_has_one_role(network.kinds, sources, broker, targets)
    counts.add(:unlabeled, sources.size * targets.size)
    return counts
  }

  var labeled = 0
  for at, target in targets {
    invariant labeled == labeled_among(network.kinds, targets[..at])
    invariant every k, tally in @targets_by_kind {
      tally == kind_among(network.kinds, k, targets[..at])
    }

    kind = network.kinds[target] else continue
    @targets_by_kind[kind] += 1
    labeled += 1
  }

  like_broker = @targets_by_kind[own]
  for at, source in sources {
    invariant every role: Role {
      counts.of_role(role) == pairs_in_role(network.kinds, role, sources[..at], broker, targets)
    }

    proof roles_follow_from_tallies(network.kinds, source, broker, targets)
    if network.kinds[source] is some(kind) {
      like_source = @targets_by_kind[kind]
      counts.add_tallies(
        Tallies { all: targets.size, labeled, like_broker, like_source },
        kind == own,
      )
    } else {
      counts.add(:unlabeled, targets.size)
    }
  }

  for at, target in targets {
    invariant every k, tally in @targets_by_kind {
      tally == 0 or kind_among(network.kinds, k, targets[at..]) > 0
    }

    if network.kinds[target] is some(kind) { @targets_by_kind[kind] = 0 }
  }

  counts
}
