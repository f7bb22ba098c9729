import wholinks { Categorized, Cutoff, Direction, Role }
import /test/helpers { Lehmer }
import ./checks { by_role, expect_counts_of_listed_paths, expect_recorded }
import ./samples {
  CutSample, Sample, Weight, citations, exactly, journals, lettered, node_count, weighted,
}

// Gives each path's source, broker, target, role and strength, and checks that the counts agree.
fn listed(network: Categorized, cutoff: F64) -> List<(Int, Int, Int, Role, F64)> {
  expect_counts_of_listed_paths(network, Cutoff(cutoff))

  var paths = List<(Int, Int, Int, Role, F64)>()
  for broker in 0..network.graph.node_count {
    for path in network.open_paths(broker, Cutoff(cutoff)) {
      paths.push((path.source, broker, path.target, path.role, path.strength))
    }
  }

  paths
}

test "a cutoff of 5 leaves the journals three paths, and their table and score" {
  fields = journals(citations)
  expect listed(fields, 5.0)
    == [(3, 0, 1, :gatekeeper, 5.0), (4, 0, 1, :unlabeled, 7.5), (2, 3, 0, :representative, 5.0)]

  expect by_role(fields.total_brokerage(Cutoff(5.0))) == [0, 1, 1, 0, 0, 1]
  expect fields.mixing().links().sum(link => link.edges) == 7
  expect fields.assortativity()?.to_fixed(9) == "0.856630824"
}

test "one graph takes several cutoffs, in any order" {
  fields = journals(citations)
  expect listed(fields, 8.0) == []
  expect listed(fields, 5.5) == [(4, 0, 1, :unlabeled, 7.5)]
  for cutoff in [2.0, 0.0] {
    expect listed(fields, cutoff).size == 8
    for broker in 0..5 {
      expect fields.open_paths(broker, Cutoff(cutoff)) == fields.open_paths(broker)
    }
  }

  for total in [
    fields.total_brokerage(Cutoff(2.0)),
    fields.total_brokerage(Cutoff(0.0)),
    fields.total_brokerage(),
  ] {
    expect by_role(total) == [0, 2, 3, 1, 0, 2]
  }
}

test "giving no cutoff is giving one of 0" (sample: Sample) {
  (network, zero) = (sample.categorized(), Cutoff(0.0))
  expect by_role(network.total_brokerage()) == by_role(network.total_brokerage(zero))
  expect network.brokerage().map(by_role) == network.brokerage(zero).map(by_role)
  for broker in 0..node_count {
    expect network.open_paths(broker) == network.open_paths(broker, zero)
  }

  without = [network.test_brokerage(3, _ => 0)] + network.test_brokers([4, 0], 3, _ => 0)
  with_zero =
    [network.test_brokerage(3, _ => 0, zero)] + network.test_brokers([4, 0], 3, _ => 0, zero)
  for at, roles in with_zero {
    for role, outcome in roles {
      expect without[at][role].observed == outcome.observed
      expect without[at][role].scores == outcome.scores
    }
  }
}

test "two light edges can make a step that's kept" {
  fields = journals(citations + [(0, 2, 4.0)])
  expect listed(fields, 6.0) == [
    (1, 0, 2, :representative, 6.0),
    (4, 0, 1, :unlabeled, 7.5),
    (4, 0, 2, :unlabeled, 6.0),
    (0, 2, 3, :gatekeeper, 6.0),
  ]
}

test "an undirected step has the edges of both directions, and a loop adds nothing" {
  edges = [(0, 1, 0.5), (1, 0, 0.5), (1, 2, 2.0), (1, 3, 0.25), (1, 1, 9.0)]
  network = weighted(:undirected, "aabc", edges)
  expect network.open_paths(1, Cutoff(0.25)).size == 6
  expect listed(network, 1.0) == [(0, 1, 2, :representative, 1.0), (2, 1, 0, :gatekeeper, 1.0)]
  expect listed(network, 1.5) == []
}

test "without weights, a step weighs its number of edges" {
  network = lettered(:directed, "abc", [(0, 1), (0, 1), (1, 2), (1, 2), (1, 2)])
  expect listed(network, 2.0) == [(0, 1, 2, :liaison, 2.0)]
  expect listed(network, 3.0) == []

  once = lettered(:directed, "abc", [(0, 1), (1, 2)])
  expect listed(once, 1.0) == [(0, 1, 2, :liaison, 1.0)]
  expect listed(once, 1.5) == []
}

test "a weak direct edge still closes a path" {
  network = weighted(:directed, "abc", [(0, 1, 9.0), (1, 2, 9.0), (0, 2, 1.0)])
  expect listed(network, 5.0) == []
}

test "a step whose decimals add up to the cutoff is kept, and its strength is left alone" {
  (first, second, cutoff, strength) = each(
    (0.01, 0.09, 0.1, 0.09999999999999999),
    (0.1, 0.7, 0.8, 0.7999999999999999),
    (0.1, 0.7, 0.7999999999999999, 0.7999999999999999),
  )

  network = weighted(:directed, "abc", [(0, 1, first), (0, 1, second), (1, 2, 1.0)])
  expect listed(network, cutoff) == [(0, 1, 2, :liaison, strength)]
  expect network.mixing().weight("a", "b") == strength

  var numbers = Lehmer {}
  whole = network.test_brokerage(9, n => numbers.below(n), Cutoff(cutoff))
  expect_recorded(whole[:liaison], [1; 10])
  by_broker = network.test_brokers([1], 9, n => numbers.below(n), Cutoff(cutoff))
  expect_recorded(by_broker[0][:liaison], [1; 10])
}

test "a step that really falls short is weak, in any unit" {
  (weight, cutoff) = each((0.0999999999999, 0.1), (999_999_999_999.0, 1e12), (1e-100, 2e-100))
  expect listed(weighted(:directed, "abc", [(0, 1, weight), (1, 2, weight)]), cutoff) == []
}

// Each of these, in any unit, is within the limits of a weight.
type Digits = Int where 1 <= it <= 999_999_999_999
type Parts = List<Digits> where 1 <= it.size <= 100
type Unit = Int where -99 <= it <= 87

test "decimals reach the cutoff that they add up to, and not the next" (parts: Parts, unit: Unit) {
  var edges = parts.map(digits => (0, 1, F64.from_decimal(digits, unit)))
  edges.grow_by(100, (1, 2, 1e100))
  network = weighted(each(Direction.all), "abc", edges)
  total = parts.sum(digits => Int(digits))
  expect not listed(network, F64.from_decimal(total, unit)).is_empty()
  expect listed(network, F64.from_decimal(total + 1, unit)).is_empty()
}

test "any two hundredths reach the cutoff that they add up to" {
  for first in 1..=50 {
    for second in first..=100 - first {
      edges = [(0, 1, 1.0), (1, 2, F64(first) / 100.0), (1, 2, F64(second) / 100.0)]
      expect listed(weighted(:directed, "abc", edges), F64(first + second) / 100.0).size == 1
    }
  }
}

// The rule for a weak step, in whole numbers, so that nothing is rounded.
fn reaches(weight: F64, cutoff: F64) -> Bool {
  parts = 1_000_000_000_000_000
  exactly(weight).mul_int(parts).compare(exactly(cutoff).mul_int(parts - 1)) >= 0
}

test "a step may fall short by just one part in 1e15 of the cutoff" (weight: Weight) {
  network = weighted(:directed, "abc", [(0, 1, weight.value()), (1, 2, weight.value())])
  for floats_above in 0..=12 {
    cutoff = F64.from_bits(weight.value().bits() + u64(floats_above))
    expect listed(network, cutoff).size == Int(reaches(weight.value(), cutoff))
  }
}

test "a step that falls short by exactly that much is kept" {
  (weight, paths) = each((1e15 - 1.0, 1), (1e15 - 1.125, 0))
  expect listed(weighted(:directed, "abc", [(0, 1, weight), (1, 2, 1e15)]), 1e15).size == paths
}

test "a cutoff that's negative or isn't finite is refused" {
  expect Cutoff(each(-1.0, -5e-324, 0.0 / 0.0, F64.infinity(), -F64.infinity())) fails :bad_cutoff
}

test "a cutoff isn't held to the limits of a weight" {
  expect listed(journals(citations), each(1e300, F64.max_value())) == []
  expect listed(journals(citations), each(-0.0, 5e-324)).size == 8
}

test "a cutoff lists what sifting the paths by hand leaves" (sample: CutSample) {
  (network, cutoff) = (sample.categorized(), sample.cutoff())
  for broker in 0..node_count {
    expect network.open_paths(broker, cutoff)
      == network.open_paths(broker).filter(path => reaches(path.strength, cutoff.weight))
  }
}

test "the counts are those of the paths that a cutoff leaves" (sample: CutSample) {
  expect_counts_of_listed_paths(sample.categorized(), sample.cutoff())
}

test "a cutoff is right for every directed graph of three nodes with weak and strong edges" {
  letters = each("aaa", "aab", "abc", "ab.")
  pairs = [(0, 1), (0, 2), (1, 0), (1, 2), (2, 0), (2, 1)]
  for chosen in 0..3.pow(pairs.size) {
    var edges = List<(Int, Int, F64)>()
    for digit, (source, target) in pairs {
      weight = chosen / 3.pow(digit) % 3
      if weight > 0 { edges.push((source, target, F64(weight))) }
    }

    network = weighted(:directed, letters, edges)
    expect listed(network, 2.0) == listed(network, 0.0).filter(path => path.4 == 2.0)
  }
}

test "a hub's ten billion paths are counted without visiting them" {
  edges = List.filled_by(200_000, leaf => (0, leaf + 1, if leaf % 2 == 0 { 1.0 } else { 10.0 }))
  counts = weighted(:undirected, "a".repeat(200_001), edges).brokerage(Cutoff(10.0))[0]
  expect counts.of_role(:coordinator) == 9_999_900_000 and counts.total() == 9_999_900_000
}

test "a cutoff applies to the journals' real labels and to every shuffle" {
  fields = journals(citations)
  roles = fields.test_brokers([0], 3, _ => 0, Cutoff(5.0))[0]
  expect roles[:gatekeeper].observed == 1.0 and roles[:gatekeeper].scores == [0.0, 1.0, 0.0]
  expect roles[:representative].observed == 0.0 and roles[:representative].scores == [1.0, 0.0, 1.0]

  whole = fields.test_brokerage(3, _ => 0, Cutoff(5.0))
  expect whole[:gatekeeper].observed == 1.0 and whole[:gatekeeper].scores == [1.0, 1.0, 1.0]
  expect whole[:consultant].observed == 0.0 and whole[:consultant].scores == [0.0, 0.0, 0.0]
}
