// Checks of brokerage that several files share. `open_paths` is the plain version, which visits
// every path.
import wholinks { Categorized, Cutoff, Role, RoleCounts, ShuffleTest }

// These two give one number for each role, in the order of `Role.all`.
pub fn by_role(counts: RoleCounts) -> List<Int> { Role.all.map(role => counts.of_role(role)) }

pub fn listed_counts(network: Categorized, broker: Int, cutoff: Cutoff) -> List<Int> {
  paths = network.open_paths(broker, cutoff)
  Role.all.map(role => paths.count(path => path.role == role))
}

pub fn expect_counts_of_listed_paths(network: Categorized, cutoff: Cutoff) {
  by_node = network.brokerage(cutoff)
  expect by_node.size == network.graph.node_count
  for broker, counts in by_node {
    listed = listed_counts(network, broker, cutoff)
    expect by_role(counts) == listed and counts.total() == listed.sum()
  }

  expect by_role(network.total_brokerage(cutoff))
    == Role.all.map(role => by_node.sum(counts => counts.of_role(role)))
}

// The real labels' count comes first, and then each round's.
pub fn expect_recorded(outcome: ShuffleTest, counts: [Int]) {
  expect outcome.observed == F64(counts[0]) and outcome.scores == counts[1..].map(n => F64(n))
}
