// Counts open paths by role, without visiting them.
//
// There are two ways to count, which give the same answers. sparse.stet has one that suits any
// graph, and dense.stet one that's quicker where many pairs are linked. `PathCounter` chooses
// between them. A cutoff only shortens the broker's two lists of neighbors before either starts.

part of wholinks

// The number of open paths in each role.
pub type RoleCounts { counts: [Int; 6] = [0; 6] }

pub fn RoleCounts.of_role(self, role: Role) -> Int { @counts[Int(role)] }

// Includes the paths that have an unlabeled node.
pub fn RoleCounts.total(self) -> Int {
  claim result
    == @of_role(:coordinator)
      + @of_role(:gatekeeper)
      + @of_role(:representative)
      + @of_role(:consultant)
      + @of_role(:liaison)
      + @of_role(:unlabeled)

  @counts.sum()
}

fn RoleCounts.add(edit self, role: Role, paths: Int) {
  claim every other: Role {
    @of_role(other) == (old self).of_role(other) + if other == role { paths } else { 0 }
  }

  @counts[Int(role)] += paths
}

// How many of one source's paths through a broker end at each sort of target: any at all, one with
// a category, one with the broker's category, and one with the source's.
data Tallies { all: Int, labeled: Int, like_broker: Int, like_source: Int }

// Adds the paths from a labeled source through a labeled broker, each in its role.
inline fn RoleCounts.add_tallies(edit self, tallies: Tallies, is_source_like_broker: Bool) {
  outside = tallies.labeled - tallies.like_broker
  if is_source_like_broker {
    @add(:coordinator, tallies.like_broker)
    @add(:representative, outside)
  } else {
    @add(:gatekeeper, tallies.like_broker)
    @add(:consultant, tallies.like_source)
    @add(:liaison, outside - tallies.like_source)
  }

  @add(:unlabeled, tallies.all - tallies.labeled)
}

// Returns the counts for each node, of the paths that `open_paths` lists for it with that cutoff.
pub fn Categorized.brokerage(self, cutoff: Cutoff = no_cutoff) -> List<RoleCounts> {
  claim result.size == @graph.node_count
  claim every broker, counts in result {
    every role: Role { counts.of_role(role) == @credit(broker, role, cutoff) }
  }

  var counter = PathCounter.new(self)
  List.filled_by(@graph.node_count, broker => counter.count_through(self, broker, cutoff))
}

// Returns the counts for the whole graph.
pub fn Categorized.total_brokerage(self, cutoff: Cutoff = no_cutoff) -> RoleCounts {
  claim every role: Role { result.of_role(role) == @total_credit(role, cutoff) }

  var counter = PathCounter.new(self), total = RoleCounts {}
  for broker in 0..@graph.node_count {
    counts = counter.count_through(self, broker, cutoff)
    for role in Role.all { total.add(role, counts.of_role(role)) }
  }

  total
}

// Working space that's shared by all the brokers. Each call leaves it cleared.
type PathCounter { sparse: SparseCounter, dense: DenseCounter? }

spec fn PathCounter.is_clear_for(self, network: Categorized) -> Bool {
  @sparse.is_clear_for(network)
    and if @dense is some(dense) {
      dense.is_for(network) and dense.has_marked(network.kinds, [])
    }
}

fn PathCounter.new(network: Categorized) -> PathCounter {
  PathCounter {
    sparse: SparseCounter.new(network),
    dense: if network.graph.is_dense() { DenseCounter.new(network) } else { none },
  }
}

// Counts the paths that `open_paths` lists.
fn PathCounter.count_through(
  edit self,
  network: Categorized,
  broker: Int,
  cutoff: Cutoff,
) -> RoleCounts {
  proved require 0 <= broker < network.graph.node_count and @is_clear_for(network)
  claim @is_clear_for(network)
  claim every role: Role { result.of_role(role) == network.credit(broker, role, cutoff) }

  into = network.graph.kept_steps(broker, :inward, cutoff)
  onward = network.graph.kept_steps(broker, :outward, cutoff)
  proof kept_pairs_earn_the_credit(network, into.nodes(), broker, onward.nodes(), cutoff)
  @count_between(network, into.nodes(), broker, onward.nodes())
}

// Counts the open paths from some of a broker's predecessors to some of its successors, in
// whichever way is quicker.
fn PathCounter.count_between(
  edit self,
  network: Categorized,
  sources: [Int],
  broker: Int,
  targets: [Int],
) -> RoleCounts {
  proved require network.graph.are_neighbors(sources, broker, targets) and @is_clear_for(network)
  claim @is_clear_for(network)
  claim every role: Role {
    result.of_role(role) == network.open_pairs(sources, broker, targets, role)
  }

  if edit @dense is some(dense) and network.graph.is_quicker_by_sets(targets) {
    dense.count_by_sets(network, sources, broker, targets)
  } else {
    @sparse.count_by_subtracting(network, sources, broker, targets)
  }
}

// The public claims above are written in terms of these definitions.

// The credit that a broker is due: one for each pair of nodes that it joins by an open path in that
// role, with no weak step. This tries every pair against the edges as they were given.
spec fn Categorized.credit(self, broker: Int, role: Role, cutoff: Cutoff) -> Int {
  range_list(0, @graph.node_count).sum(source => @open_from(source, broker, role, cutoff))
}

spec fn Categorized.open_from(self, source: Int, broker: Int, role: Role, cutoff: Cutoff) -> Int {
  range_list(0, @graph.node_count).count(target => @earns(source, broker, target, role, cutoff))
}

spec fn Categorized.earns(
  self,
  source: Int,
  broker: Int,
  target: Int,
  role: Role,
  cutoff: Cutoff,
) -> Bool {
  @graph.is_open_and_kept(source, broker, target, cutoff)
    and has_role(@kinds, role, source, broker, target)
}

spec fn Categorized.total_credit(self, role: Role, cutoff: Cutoff) -> Int {
  range_list(0, @graph.node_count).sum(broker => @credit(broker, role, cutoff))
}

spec fn has_role(kinds: [Int?], role: Role, source: Int, broker: Int, target: Int) -> Bool {
  fits_role(role, kind_at(kinds, source), kind_at(kinds, broker), kind_at(kinds, target))
}

spec fn kind_at(kinds: [Int?], node: Int) -> Int? {
  if 0 <= node < kinds.size { kinds[node] } else { none }
}
