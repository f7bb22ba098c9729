// Checks that testing brokerage on a small, dense graph is quick, and gives the known counts.
// test/dense.sh runs it.
import wholinks { Categorized, Cutoff, Direction, Graph, Role }
import /test/helpers { Lehmer, confirm, labels, timed_within }

const journal_count = 500

fn half_of_the_pairs(edit numbers: Lehmer) -> List<(Int, Int)> {
  var edges = List<(Int, Int)>()
  for source in 0..journal_count {
    for target in 0..journal_count {
      if numbers.below(2) == 0 { edges.push((source, target)) }
    }
  }

  edges
}

// A role's count for the real labels and for the first two rounds, and its high p-value. They
// were worked out with `Lehmer`'s numbers.
table known(role: Role) -> (F64, F64, F64, F64) {
  :coordinator    => (146_392.0, 145_664.0, 148_176.0, 0.729)
  :gatekeeper     => (1_373_347.0, 1_368_637.0, 1_388_849.0, 0.702)
  :representative => (1_373_982.0, 1_368_597.0, 1_388_920.0, 0.673)
  :consultant     => (1_383_265.0, 1_387_422.0, 1_361_569.0, 0.3)
  :liaison        => (11_251_403.0, 11_258_069.0, 11_240_875.0, 0.321)
  :unlabeled      => (0.0, 0.0, 0.0, 1.0)
}

// Every step weighs 1, so a cutoff of up to 1 changes no count.
fn known_counts(cutoff: F64) {
  var numbers = Lehmer {}
  edges = half_of_the_pairs(edit numbers)
  confirm("edges", edges.size == 124_996)
  kinds = Categorized.new(Graph.new(:directed, journal_count, edges), labels(journal_count, 10))
  tests = timed_within(
    30s,
    "999 rounds with a cutoff of {cutoff}",
    () => kinds.test_brokerage(999, n => numbers.below(n), Cutoff(cutoff)),
  )

  for role, outcome in tests {
    (observed, first, second, p) = known(role)
    confirm("count of the real labels", outcome.observed == observed)
    confirm("counts of the shuffles", outcome.scores[..2] == [first, second])
    confirm("p-value", outcome.p_value(:high) == p)
  }
}

// Each way to count has to keep the same pace, of 30 ms a round, however the journals are grouped.
// One journal in seven has no label, and the cutoff leaves out a third of the steps.
fn any_grouping(direction: Direction, kind_count: Int, cutoff: Cutoff) {
  Console.print("{direction}, with {kind_count} kinds and a cutoff of {cutoff.weight}")
  var numbers = Lehmer {}
  edges = half_of_the_pairs(edit numbers)
    .filter(edge => direction is :directed or edge.0 < edge.1)
    .map(edge => (edge.0, edge.1, F64(1 + numbers.below(3))))

  var names = labels(journal_count, kind_count)
  for node in 0..journal_count by 7 { names[node] = none }
  kinds = Categorized.new(Graph.weighted(direction, journal_count, edges), names)
  everyone = List.filled_by(journal_count, node => node)

  var same_numbers = copy numbers
  (whole, by_broker) = timed_within(
    3s,
    "  50 rounds of each test",
    () => (
      kinds.test_brokerage(50, n => numbers.below(n), cutoff),
      kinds.test_brokers(everyone, 50, n => same_numbers.below(n), cutoff),
    ),
  )

  for role, outcome in whole {
    for round, score in outcome.scores {
      confirm("total", score == by_broker.map(tests => tests[role].scores[round]).sum())
    }

    listed = kinds.open_paths(1, cutoff).count(path => path.role == role)
    confirm("count of listed paths", by_broker[1][role].observed == F64(listed))
  }
}

fn main() {
  for direction in Direction.all {
    for kind_count in [1, 2, 10, journal_count] {
      for cutoff in [0.0, 2.0] { any_grouping(direction, kind_count, Cutoff(cutoff)) }
    }
  }

  known_counts(0.0)
  known_counts(1.0)
}
