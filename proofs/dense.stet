// Why the sets in dense.stet give the number of open paths in each role.

part of wholinks

spec fn DenseCounter.is_for(self, network: Categorized) -> Bool {
  node_count = network.graph.node_count
  network.graph.are_open_ends(@open_ends)
    and @targets.is_for(node_count)
    and @labeled_targets.is_for(node_count)
    and @targets_by_kind.size == network.categories.size
    and every set in @targets_by_kind { set.is_for(node_count) }
}

spec fn Graph.are_open_ends(self, sets: [NodeSet]) -> Bool {
  opaque
  sets.size == @node_count and every source, ends in sets { @are_ends_for(ends, source) }
}

spec fn Graph.are_ends_for(self, ends: NodeSet, source: Int) -> Bool {
  0 <= source < @node_count and ends.is_for(@node_count) and every node in 0..@node_count {
    ends.has(node) == (node != source and not @outward.neighbors[source].has(node))
  }
}

// The working sets have these targets, and no others.
spec fn DenseCounter.has_marked(self, kinds: [Int?], targets: [Int]) -> Bool {
  (every node: Int { @targets.has(node) == targets.has(node) })
    and (every node: Int {
      @labeled_targets.has(node) == (targets.has(node) and kind_at(kinds, node) is not none)
    })
    and every kind, set in @targets_by_kind {
      every node: Int {
        set.has(node) == (targets.has(node) and kind_at(kinds, node) == kind)
      }
    }
}

// The targets that are among a source's open ends are those of its open paths.
proof fn shared_nodes_end_open_paths(
  graph: Graph,
  ends: NodeSet,
  marked: NodeSet,
  source: Int,
  broker: Int,
  targets: [Int],
  passes: fn(Int) -> Bool,
) {
  require graph.are_neighbors([source], broker, targets), graph.are_ends_for(ends, source)
  require every node: Int { marked.has(node) == (targets.has(node) and passes(node)) }
  claim shared_nodes(ends, marked) == graph.open_among(source, broker, targets).count(passes)

  // This ties the set of open ends to the edges as they were given.
  prove every target in targets { graph.is_open(source, broker, target) == ends.has(target) }

  range_has_each_node_once(64 * ends.words.size)
  count_over_shared(
    targets,
    range_list(0, 64 * ends.words.size),
    node => ends.has(node) and marked.has(node),
  )
  count_same(
    targets,
    node => ends.has(node) and marked.has(node),
    node => graph.is_open(source, broker, node) and passes(node),
  )
}

// The targets that a source has an open path to.
spec fn Graph.open_among(self, source: Int, broker: Int, targets: [Int]) -> [Int] {
  targets.filter(target => @is_open(source, broker, target))
}

proof fn sets_give_the_tallies(
  counter: DenseCounter,
  network: Categorized,
  source: Int,
  broker: Int,
  targets: [Int],
) {
  spec graph = network.graph
  spec kinds = network.kinds
  spec open = network.graph.open_among(source, broker, targets)

  require network.graph.are_neighbors([source], broker, targets)
  require counter.is_for(network), counter.has_marked(network.kinds, targets)

  claim 0 <= source < counter.open_ends.size and counter.open_ends[source].is_for(graph.node_count)
  claim shared_nodes(counter.open_ends[source], counter.targets) == open.size
  claim shared_nodes(counter.open_ends[source], counter.labeled_targets)
    == labeled_among(kinds, open)
  claim every kind, set in counter.targets_by_kind {
    shared_nodes(counter.open_ends[source], set) == kind_among(kinds, kind, open)
  } by {
    shared_nodes_end_open_paths(
      graph,
      counter.open_ends[source],
      set,
      source,
      broker,
      targets,
      node => kind_at(kinds, node) == kind,
    )
  }

  ends = counter.open_ends[source]
  shared_nodes_end_open_paths(graph, ends, counter.targets, source, broker, targets, _ => true)
  shared_nodes_end_open_paths(
    graph,
    ends,
    counter.labeled_targets,
    source,
    broker,
    targets,
    node => kind_at(kinds, node) is not none,
  )
}
