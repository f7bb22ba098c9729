// Counts open paths by role in a dense graph, 64 targets at a time.
//
// The open paths from a source through a broker end at the nodes that are in two sets: the broker's
// targets, and the nodes that the source has no direct edge to.
// proofs/dense.stet says why it's right.

part of wholinks

// `open_ends` depends on the edges alone, so it serves any labels and cutoff. The other sets are
// working space for one broker's targets, which each call leaves cleared.
type DenseCounter {
  // For each source, the other nodes that it has no direct edge to, not even a weak one.
  open_ends: List<NodeSet>,
  targets: NodeSet,
  labeled_targets: NodeSet,
  targets_by_kind: List<NodeSet>,
}

// Says whether a broker has enough targets for the sets to beat the sparse way. Comparing two sets
// takes about as long as scanning a node for each word, and 16 more.
fn Graph.is_quicker_by_sets(self, targets: [Int]) -> Bool {
  targets.size >= word_count(@node_count) + 16
}

// The sets are made if they'd be used twice for each of their words, as in a large graph that links
// one pair of nodes in 32. They then take a small part of the room that the graph does, and a
// sparse graph or a few hubs never get them.
fn Graph.is_dense(self) -> Bool {
  words = i128(@node_count) * word_count(@node_count)

  // An edge makes at most two steps, so a sparse graph needn't be searched.
  if @edges.size < words { return false }

  var uses = 0
  for broker, targets in @outward.neighbors {
    if @is_quicker_by_sets(targets) { uses += @inward.neighbors[broker].size }
  }

  uses >= 2 * words
}

fn DenseCounter.new(network: Categorized) -> DenseCounter {
  claim result.is_for(network) and result.has_marked(network.kinds, [])

  empty = NodeSet.empty(network.graph.node_count)
  DenseCounter {
    open_ends: network.graph.open_ends(),
    targets: empty,
    labeled_targets: empty,
    targets_by_kind: List.filled(network.categories.size, empty),
  }
}

fn Graph.open_ends(self) -> List<NodeSet> {
  claim @are_open_ends(result)

  var everyone = NodeSet.empty(@node_count)
  for node in 0..@node_count {
    invariant every other: Int { everyone.has(other) == (0 <= other < node) }

    everyone.set(node, true)
  }

  var sets = List<NodeSet>()
  for source, direct in @outward.neighbors {
    invariant sets.size == source

    var ends = copy everyone
    ends.set(source, false)
    for at, target in direct {
      invariant every node in 0..@node_count {
        ends.has(node) == (node != source and not direct[..at].has(node))
      }

      ends.set(target, false)
    }

    sets.push(ends)
  }

  sets
}

// Counts the open paths from some of a broker's predecessors to some of its successors.
fn DenseCounter.count_by_sets(
  edit self,
  network: Categorized,
  sources: [Int],
  broker: Int,
  targets: [Int],
) -> RoleCounts {
  proved require network.graph.are_neighbors(sources, broker, targets)
  proved require @is_for(network) and @has_marked(network.kinds, [])
  claim @is_for(network) and @has_marked(network.kinds, [])
  claim every role: Role {
    result.of_role(role) == network.open_pairs(sources, broker, targets, role)
  }

  @mark(network, targets, true)
  var counts = RoleCounts {}
  for source in sources {
    @add_open(edit counts, network, source, broker, proof_only(targets))
  }

  @mark(network, targets, false)
  counts
}

// Puts the targets in the empty sets, or takes them out again.
fn DenseCounter.mark(edit self, network: Categorized, targets: [Int], value: Bool) {
  proved require is_rising(targets)
    and every target in targets { 0 <= target < network.graph.node_count }
  proved require @is_for(network) and @has_marked(network.kinds, if value { [] } else { targets })
  claim @is_for(network) and @has_marked(network.kinds, if value { targets } else { [] })

  for at, target in targets {
    invariant @has_marked(network.kinds, if value { targets[..at] } else { targets[at..] })

    @targets.set(target, value)
    kind = network.kinds[target] else continue
    @labeled_targets.set(target, value)
    @targets_by_kind[kind].set(target, value)
  }
}

// Adds the open paths from one source to the marked targets.
fn DenseCounter.add_open(
  self,
  edit counts: RoleCounts,
  network: Categorized,
  source: Int,
  broker: Int,
  targets: ProofOnly<List<Int>>,
) {
  proved require network.graph.are_neighbors([source], broker, targets)
  proved require @is_for(network) and @has_marked(network.kinds, targets)
  claim every role: Role {
    counts.of_role(role)
      == (old counts).of_role(role) + network.open_targets(source, broker, targets, role)
  }

  proof sets_give_the_tallies(self, network, source, broker, targets)
  proof roles_follow_from_tallies(
    network.kinds,
    source,
    broker,
    network.graph.open_among(source, broker, targets),
  )

  ends = @open_ends[source]
  all = ends.count_shared(@targets)
  (some(kind), some(own)) = (network.kinds[source], network.kinds[broker]) else {
    counts.add(:unlabeled, all)
    return
  }

  labeled = ends.count_shared(@labeled_targets)
  like_broker = ends.count_shared(@targets_by_kind[own])
  like_source = if kind == own { like_broker } else { ends.count_shared(@targets_by_kind[kind]) }
  counts.add_tallies(Tallies { all, labeled, like_broker, like_source }, kind == own)
}
