// Graphs with enough links to be counted 64 nodes at a time, against the lists of their paths.
import random
import wholinks { Categorized, Cutoff, Direction }
import ./checks { by_role, expect_counts_of_listed_paths, expect_recorded, listed_counts }
import ./samples { weighted }

// Each node has its own chance of linking, so that some brokers have few targets and some have
// many.
fn dense(
  direction: Direction,
  node_count: Size,
  letters: Str,
  edit rng: random.Rng,
) -> Categorized {
  var labels = "", edges = List<(Int, Int, F64)>()
  for source in 0..node_count {
    labels.push_char(letters.char_list()[rng.below(letters.size)])
    share = rng.float()
    for target in 0..node_count {
      if rng.chance(share) { edges.push((source, target, F64(1 + rng.below(3)))) }
    }
  }

  weighted(direction, labels, edges)
}

test "a dense graph's counts are those of its listed paths" (
  direction: Direction,
  has_cutoff: Bool,
  seed: u32,
) {
  var rng = random.new(seed)
  network = dense(direction, 30, ["a", "ab", "abc.", "abcdefgh."][rng.below(4)], edit rng)
  expect_counts_of_listed_paths(network, Cutoff(if has_cutoff { 2.0 } else { 0.0 }))
}

test "dense counts are right on each side of 64 nodes, and after a shuffle" {
  var rng = random.new(1)
  var network = dense(each(Direction.all), each(63, 64, 65, 129), "abc.", edit rng)
  cutoff = Cutoff(each(0.0, 2.0))
  brokers = List.filled_by(8, at => network.graph.node_count - 1 - 7 * at)

  var same_rng = copy rng
  by_broker = network.test_brokers(brokers, 1, n => rng.below(n), cutoff)
  real = brokers.map(broker => listed_counts(network, broker, cutoff))
  network.shuffle(n => same_rng.below(n))
  for at, broker in brokers {
    shuffled = listed_counts(network, broker, cutoff)
    for role, outcome in by_broker[at] {
      expect_recorded(outcome, [real[at][Int(role)], shuffled[Int(role)]])
    }
  }
}

test "a dense graph has the same known counts when lone nodes make it sparse" {
  var edges = List<(Int, Int, F64)>()
  for a in 0..40 {
    for b in 0..40 {
      if (a + b * b) % 5 != 0 { edges.push((a, b, F64(1 + (a + b) % 3))) }
    }
  }

  expect edges.size == 1280
  network = weighted(:directed, "abc.".repeat(10) + ".".repeat(each(0, 1000)), edges)
  (cutoff, expected) =
    each((0.0, [252, 672, 672, 504, 672, 3948]), (2.0, [93, 286, 279, 216, 298, 1700]))
  expect by_role(network.total_brokerage(Cutoff(cutoff))) == expected
}
