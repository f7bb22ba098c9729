import random
import wholinks { Categorized, Cutoff, Direction, Role, ShuffleTest }
import ./samples {
  CutSample, Lehmer, Weight, citations, exactly, journals, lettered, node_count, weighted,
}

fn expect_counts_of_listed_paths(network: Categorized, cutoff: Cutoff) {
  by_node = network.brokerage(cutoff)
  expect by_node.size == network.graph.node_count
  for broker, counts in by_node {
    paths = network.open_paths(broker, cutoff)
    for role in Role.all {
      expect counts.of_role(role) == paths.count(path => path.role == role)
    }
  }

  total = network.total_brokerage(cutoff)
  for role in Role.all {
    expect total.of_role(role) == by_node.sum(counts => counts.of_role(role))
  }
}

// Gives each path's source, broker, target, role and strength, and checks that the counts agree.
fn listed(network: Categorized, cutoff: F64) -> List<(Int, Int, Int, Role, F64)> {
  expect_counts_of_listed_paths(network, Cutoff(cutoff))

  var paths = List<(Int, Int, Int, Role, F64)>()
  for broker in 0..network.graph.node_count {
    for path in network.open_paths(broker, Cutoff(cutoff)) {
      paths.push((path.source, broker, path.target, path.role, path.strength))
    }
  }

  paths
}

test "a cutoff of 5 leaves the journals three paths, and their table and score" {
  fields = journals(citations)
  expect listed(fields, 5.0)
    == [(3, 0, 1, :gatekeeper, 5.0), (4, 0, 1, :unlabeled, 7.5), (2, 3, 0, :representative, 5.0)]

  expect Role.all.map(role => fields.total_brokerage(Cutoff(5.0)).of_role(role))
    == [0, 1, 1, 0, 0, 1]
  expect fields.mixing().links().sum(link => link.edges) == 7
  expect fields.assortativity()?.to_fixed(9) == "0.856630824"
}

test "one graph takes several cutoffs, in any order" {
  fields = journals(citations)
  expect listed(fields, 8.0) == []
  expect listed(fields, 5.5) == [(4, 0, 1, :unlabeled, 7.5)]
  for cutoff in [2.0, 0.0] {
    expect listed(fields, cutoff).size == 8
    for broker in 0..5 {
      expect fields.open_paths(broker, Cutoff(cutoff)) == fields.open_paths(broker)
    }
  }

  for total in [
    fields.total_brokerage(Cutoff(2.0)),
    fields.total_brokerage(Cutoff(0.0)),
    fields.total_brokerage(),
  ] {
    expect Role.all.map(role => total.of_role(role)) == [0, 2, 3, 1, 0, 2]
  }
}

test "two light edges can make a step that's kept" {
  fields = journals(citations + [(0, 2, 4.0)])
  expect listed(fields, 6.0) == [
    (1, 0, 2, :representative, 6.0),
    (4, 0, 1, :unlabeled, 7.5),
    (4, 0, 2, :unlabeled, 6.0),
    (0, 2, 3, :gatekeeper, 6.0),
  ]
}

test "an undirected step has the edges of both directions, and a loop adds nothing" {
  edges = [(0, 1, 0.5), (1, 0, 0.5), (1, 2, 2.0), (1, 3, 0.25), (1, 1, 9.0)]
  network = weighted(:undirected, "aabc", edges)
  expect network.open_paths(1, Cutoff(0.25)).size == 6
  expect listed(network, 1.0) == [(0, 1, 2, :representative, 1.0), (2, 1, 0, :gatekeeper, 1.0)]
  expect listed(network, 1.5) == []
}

test "without weights, a step weighs its number of edges" {
  network = lettered(:directed, "abc", [(0, 1), (0, 1), (1, 2), (1, 2), (1, 2)])
  expect listed(network, 2.0) == [(0, 1, 2, :liaison, 2.0)]
  expect listed(network, 3.0) == []

  once = lettered(:directed, "abc", [(0, 1), (1, 2)])
  expect listed(once, 1.0) == [(0, 1, 2, :liaison, 1.0)]
  expect listed(once, 1.5) == []
}

test "a weak direct edge still closes a path" {
  network = weighted(:directed, "abc", [(0, 1, 9.0), (1, 2, 9.0), (0, 2, 1.0)])
  expect listed(network, 5.0) == []
}

test "a step whose decimals add up to the cutoff is kept, and its strength is left alone" {
  (first, second, cutoff, strength) = each(
    (0.01, 0.09, 0.1, 0.09999999999999999),
    (0.1, 0.7, 0.8, 0.7999999999999999),
    (0.1, 0.7, 0.7999999999999999, 0.7999999999999999),
  )

  network = weighted(:directed, "abc", [(0, 1, first), (0, 1, second), (1, 2, 1.0)])
  expect listed(network, cutoff) == [(0, 1, 2, :liaison, strength)]
  expect network.mixing().weight("a", "b") == strength

  var numbers = Lehmer {}
  whole = network.test_brokerage(9, n => numbers.below(n), Cutoff(cutoff))
  expect_recorded(whole[:liaison], [1; 10])
  by_broker = network.test_brokers([1], 9, n => numbers.below(n), Cutoff(cutoff))
  expect_recorded(by_broker[0][:liaison], [1; 10])
}

test "a step that really falls short is weak, in any unit" {
  (weight, cutoff) = each((0.0999999999999, 0.1), (999_999_999_999.0, 1e12), (1e-100, 2e-100))
  expect listed(weighted(:directed, "abc", [(0, 1, weight), (1, 2, weight)]), cutoff) == []
}

// Each of these, in any unit, is within the limits of a weight.
type Digits = Int where 1 <= it <= 999_999_999_999
type Parts = List<Digits> where 1 <= it.size <= 100
type Unit = Int where -99 <= it <= 87

test "decimals reach the cutoff that they add up to, and not the next" (parts: Parts, unit: Unit) {
  var edges = parts.map(digits => (0, 1, F64.from_decimal(digits, unit)))
  edges.grow_by(100, (1, 2, 1e100))
  network = weighted(each(Direction.all), "abc", edges)
  total = parts.sum(digits => Int(digits))
  expect not listed(network, F64.from_decimal(total, unit)).is_empty()
  expect listed(network, F64.from_decimal(total + 1, unit)).is_empty()
}

test "any two hundredths reach the cutoff that they add up to" {
  for first in 1..=50 {
    for second in first..=100 - first {
      edges = [(0, 1, 1.0), (1, 2, F64(first) / 100.0), (1, 2, F64(second) / 100.0)]
      expect listed(weighted(:directed, "abc", edges), F64(first + second) / 100.0).size == 1
    }
  }
}

// The rule for a weak step, in whole numbers, so that nothing is rounded.
fn reaches(weight: F64, cutoff: F64) -> Bool {
  parts = 1_000_000_000_000_000
  exactly(weight).mul_int(parts).compare(exactly(cutoff).mul_int(parts - 1)) >= 0
}

test "a step may fall short by just one part in 1e15 of the cutoff" (weight: Weight) {
  network = weighted(:directed, "abc", [(0, 1, weight.value()), (1, 2, weight.value())])
  for floats_above in 0..=12 {
    cutoff = F64.from_bits(weight.value().bits() + u64(floats_above))
    expect listed(network, cutoff).size == Int(reaches(weight.value(), cutoff))
  }
}

test "a step that falls short by exactly that much is kept" {
  (weight, paths) = each((1e15 - 1.0, 1), (1e15 - 1.125, 0))
  expect listed(weighted(:directed, "abc", [(0, 1, weight), (1, 2, 1e15)]), 1e15).size == paths
}

test "a cutoff that's negative or isn't finite is refused" {
  expect Cutoff(each(-1.0, -5e-324, 0.0 / 0.0, F64.infinity(), -F64.infinity())) fails :bad_cutoff
}

test "a cutoff isn't held to the limits of a weight" {
  expect listed(journals(citations), each(1e300, F64.max_value())) == []
  expect listed(journals(citations), each(-0.0, 5e-324)).size == 8
}

test "a cutoff lists what sifting the paths by hand leaves" (sample: CutSample) {
  (network, cutoff) = (sample.categorized(), sample.cutoff())
  for broker in 0..node_count {
    expect network.open_paths(broker, cutoff)
      == network.open_paths(broker).filter(path => reaches(path.strength, cutoff.weight))
  }
}

test "the counts are those of the paths that a cutoff leaves" (sample: CutSample) {
  expect_counts_of_listed_paths(sample.categorized(), sample.cutoff())
}

test "a cutoff is right for every directed graph of three nodes with weak and strong edges" {
  letters = each("aaa", "aab", "abc", "ab.")
  pairs = [(0, 1), (0, 2), (1, 0), (1, 2), (2, 0), (2, 1)]
  for chosen in 0..3.pow(pairs.size) {
    var edges = List<(Int, Int, F64)>()
    for digit, (source, target) in pairs {
      weight = chosen / 3.pow(digit) % 3
      if weight > 0 { edges.push((source, target, F64(weight))) }
    }

    network = weighted(:directed, letters, edges)
    expect listed(network, 2.0) == listed(network, 0.0).filter(path => path.4 == 2.0)
  }
}

// Only a graph like this reaches the binary search.
test "the counts that a cutoff leaves are right around a hub" (direction: Direction, seed: u32) {
  var rng = random.new(seed), letters = "", edges = List<(Int, Int, F64)>()
  for node in 0..40 {
    letters.push_char(['a', 'b', 'c', '.'][rng.below(4)])
    if rng.chance(0.8) { edges.push((0, node, F64(1 + rng.below(3)))) }
    for _ in 0..2 { edges.push((node, rng.below(40), F64(1 + rng.below(3)))) }
  }

  expect_counts_of_listed_paths(weighted(direction, letters, edges), Cutoff(2.0))
}

test "a hub's ten billion paths are counted without visiting them" {
  edges = List.filled_by(200_000, leaf => (0, leaf + 1, if leaf % 2 == 0 { 1.0 } else { 10.0 }))
  counts = weighted(:undirected, "a".repeat(200_001), edges).brokerage(Cutoff(10.0))[0]
  expect counts.of_role(:coordinator) == 9_999_900_000 and counts.total() == 9_999_900_000
}

test "a cutoff applies to the journals' real labels and to every shuffle" {
  fields = journals(citations)
  roles = fields.test_brokers([0], 3, _ => 0, Cutoff(5.0))[0]
  expect roles[:gatekeeper].observed == 1.0 and roles[:gatekeeper].scores == [0.0, 1.0, 0.0]
  expect roles[:representative].observed == 0.0 and roles[:representative].scores == [1.0, 0.0, 1.0]

  whole = fields.test_brokerage(3, _ => 0, Cutoff(5.0))
  expect whole[:gatekeeper].observed == 1.0 and whole[:gatekeeper].scores == [1.0, 1.0, 1.0]
  expect whole[:consultant].observed == 0.0 and whole[:consultant].scores == [0.0, 0.0, 0.0]
}

test "with a cutoff, each test records what shuffling by hand gives" (
  sample: CutSample,
  seed: u32,
) {
  var network = sample.categorized(), rngs = [random.new(seed); 3]
  (cutoff, brokers) = (sample.cutoff(), [4, 0, 4])
  whole = network.test_brokerage(3, n => rngs[0].below(n), cutoff)
  by_broker = network.test_brokers(brokers, 3, n => rngs[1].below(n), cutoff)

  // The real labels come first, and then the three shuffles.
  var arrangements: List<Categorized> = [network]
  for _ in 0..3 {
    network.shuffle(n => rngs[2].below(n))
    arrangements.push(network)
  }

  for role in Role.all {
    expect_recorded(whole[role], arrangements.map(it => it.total_brokerage(cutoff).of_role(role)))
    for at, broker in brokers {
      expect_recorded(
        by_broker[at][role],
        arrangements.map(it => it.brokerage(cutoff)[broker].of_role(role)),
      )
    }
  }
}

// README.md gives this as the way to save memory.
test "brokers that are tested in batches from one seed get the results of one call" (
  sample: CutSample,
  seed: u32,
) {
  (network, cutoff) = (sample.categorized(), sample.cutoff())
  brokers = List.filled_by(node_count, node => node)
  var first_rng = random.new(seed)
  together = network.test_brokers(brokers, 3, n => first_rng.below(n), cutoff)
  for batch in brokers.chunks(each(1, 4)) {
    var rng = random.new(seed)
    for at, roles in network.test_brokers(batch, 3, n => rng.below(n), cutoff) {
      for role, outcome in roles {
        expected = together[batch[at]][role]
        expect outcome.observed == expected.observed and outcome.scores == expected.scores
      }
    }
  }
}

fn expect_recorded(outcome: ShuffleTest, counts: [Int]) {
  expect outcome.observed == F64(counts[0]) and outcome.scores == counts[1..].map(n => F64(n))
}
