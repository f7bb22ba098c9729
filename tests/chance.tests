import random
import wholinks {
  Categorized, Cutoff, Direction, Graph, Measured, Problem, Role, ShuffleTest, Tail,
}
import ./checks { expect_recorded }
import ./samples {
  CutSample, OutOfNumbers, Sample, WeightedSample, citations, journals, karate_edges, karate_sides,
  lettered, node_count,
}

fn tested(network: Categorized, rounds: Size) -> ShuffleTest {
  var rng = random.new(1)
  network.test_assortativity(rounds, n => rng.below(n))
}

test "the statistics of three shuffles, worked by hand" {
  // These turn aabb into abba, then aabb, then abab.
  var draws: Deque<Int> = Deque()
  for draw in [1, 2, 1, 1, 2, 1, 3, 1, 1] { draws.push_back(draw) }
  outcome = lettered(:undirected, "aabb", [(0, 1), (2, 3)])
    .test_assortativity(3, _ => draws.pop_front() else panic("three draws for each round"))

  expect outcome.observed == 1.0 and outcome.scores == [-1.0, 1.0, -1.0]
  expect outcome.mean() == -1.0 / 3.0
  expect outcome.standard_deviation() is some(deviation)
    and deviation.is_near((4.0 / 3.0).sqrt(), 1e-15)
  expect outcome.z_score() is some(z) and z.is_near((4.0 / 3.0).sqrt(), 1e-15)
  expect outcome.p_value(:high) == 0.5 and outcome.p_value(:low) == 1.0
  expect outcome.p_value(:either) == 1.0
}

test "no shuffle of the karate club comes near its real split" {
  outcome = tested(lettered(:undirected, karate_sides, karate_edges), 199)
  expect outcome.p_value(:high) == 0.005 and outcome.p_value(:either) == 0.01
  expect outcome.p_value(:low) == 1.0
}

test "a p-value approaches the exact one" {
  // Two of the six ways to place these labels keep both edges inside a category.
  outcome = tested(lettered(:undirected, "aabb", [(0, 1), (2, 3)]), 5000)
  expect outcome.p_value(:high) is some(p) and p.is_near(1.0 / 3.0, 0.02)
}

test "shuffles with an undefined score are counted apart" {
  outcome = tested(lettered(:undirected, "aba", [(0, 1)]), 60)
  expect outcome.undefined_rounds > 0 and outcome.scores.size + outcome.undefined_rounds == 60
  expect outcome.mean() == -1.0 and outcome.p_value(:low) == 1.0
}

test "an undefined score has no p-value, even if its shuffles have scores" {
  outcome = tested(lettered(:undirected, "aab", [(0, 1)]), 60)
  expect outcome.observed is none and outcome.mean() == -1.0
  expect outcome.p_value(each(Tail.all)) is none and outcome.z_score() is none
}

test "too few shuffles say nothing" {
  network = lettered(:undirected, "aabb", [(0, 1), (2, 3)])
  expect tested(network, 0).mean() is none and tested(network, 0).p_value(:high) is none
  expect tested(network, 1).standard_deviation() is none and tested(network, 1).z_score() is none
}

test "a test of no brokers still shuffles, and a test of no rounds doesn't" {
  network = lettered(:directed, "abc.", [(0, 1), (1, 2), (2, 3)])
  var asked = 0
  expect network.test_brokers([], 3, _ => counted_zero(edit asked)).is_empty()
  expect asked == 6

  liaisons = network.test_brokerage(0, _ => counted_zero(edit asked))[:liaison]
  expect asked == 6
  expect liaisons.observed == 1.0 and liaisons.mean() is none
  expect liaisons.standard_deviation() is none and liaisons.z_score() is none
  expect liaisons.p_value(each(Tail.all)) is none
}

test "a graph with no nodes has nothing to count, and needs no random numbers" {
  network = lettered(each(Direction.all), "", [])
  expect network.mixing().links().is_empty() and network.brokerage().is_empty()
  expect network.total_brokerage().total() == 0

  var asked = 0
  scores = network.test_assortativity(3, _ => counted_zero(edit asked))
  expect scores.observed is none and scores.undefined_rounds == 3

  liaisons = network.test_brokerage(3, _ => counted_zero(edit asked))[:liaison]
  expect liaisons.observed == 0.0 and liaisons.scores == [0.0, 0.0, 0.0]
  expect liaisons.p_value(:high) == 1.0 and liaisons.p_value(:low) == 1.0
  expect liaisons.z_score() is none and asked == 0
}

fn counted_zero(edit asked: Int) -> Int {
  asked += 1
  0
}

test "rounding isn't mistaken for variation among the shuffles" {
  // In a complete graph, every arrangement scores the same.
  graph = Graph.new(:undirected, 4, [(0, 1), (0, 2), (0, 3), (1, 2), (1, 3), (2, 3)])
  var rng = random.new(1)
  outcome = Measured.new(graph, [0.1, 0.7, 3.3, 19.9]).test_assortativity(50, n => rng.below(n))
  expect outcome.standard_deviation() == 0.0 and outcome.z_score() is none
  expect outcome.p_value(each(Tail.all)) == 1.0
}

test "a change of unit changes no p-value" (sample: Sample, seed: u32) {
  steps = sample.colors.map(color => color.map(it => F64(Int(it))))
  tenths = steps.map(step => step.map(x => 20.1 + x / 10.0))
  var rng = random.new(seed), same_rng = random.new(seed)
  whole = Measured.new(sample.graph(), steps).test_assortativity(20, n => rng.below(n))
  scaled = Measured.new(sample.graph(), tenths).test_assortativity(20, n => same_rng.below(n))
  for tail in Tail.all { expect whole.p_value(tail) == scaled.p_value(tail) }
}

test "the same numbers give the same result, with a p-value above 0" (sample: Sample) {
  outcome = tested(sample.categorized(), 10)
  expect outcome.scores == tested(sample.categorized(), 10).scores
  for tail in Tail.all {
    if outcome.p_value(tail) is some(p) { expect 0.0 < p <= 1.0 }
  }
}

test "a lone path is a gatekeeper's in a third of the shuffles" {
  var rng = random.new(1)
  roles = lettered(:directed, "baa", [(0, 1), (1, 2)]).test_brokerage(3000, n => rng.below(n))
  expect roles[:gatekeeper].observed == 1.0
  expect roles[:gatekeeper].p_value(:high) is some(p) and p.is_near(1.0 / 3.0, 0.03)

  // Two categories can't make a liaison.
  expect roles[:liaison].mean() == 0.0 and roles[:liaison].z_score() is none
}

// Returns the real labels, and then each of the shuffles that a test from this seed should get.
fn shuffled_by_hand(network: Categorized, rounds: Size, seed: u32) -> List<Categorized> {
  var rng = random.new(seed), moved = copy network
  var arrangements: List<Categorized> = [network]
  for _ in 0..rounds {
    moved.shuffle(n => rng.below(n))
    arrangements.push(moved)
  }

  arrangements
}

test "the test of categories records what shuffling by hand gives" (sample: Sample, seed: u32) {
  var rng = random.new(seed)
  outcome = sample.categorized().test_assortativity(5, n => rng.below(n))
  expect outcome.scores
    == shuffled_by_hand(sample.categorized(), 5, seed)[1..].filter_map(it => it.assortativity())
}

test "both tests of brokerage record what shuffling by hand gives, with or without a cutoff" (
  plain: Sample,
  cut: CutSample,
  seed: u32,
) {
  (network, cutoff) = each((plain.categorized(), Cutoff(0.0)), (cut.categorized(), cut.cutoff()))
  brokers = [4, 0, 4]
  var rngs = [random.new(seed); 2]
  whole = network.test_brokerage(5, n => rngs[0].below(n), cutoff)
  by_broker = network.test_brokers(brokers, 5, n => rngs[1].below(n), cutoff)
  expect by_broker.size == brokers.size

  arrangements = shuffled_by_hand(network, 5, seed)
  for role in Role.all {
    expect_recorded(whole[role], arrangements.map(it => it.total_brokerage(cutoff).of_role(role)))
    for at, broker in brokers {
      expect_recorded(
        by_broker[at][role],
        arrangements.map(it => it.brokerage(cutoff)[broker].of_role(role)),
      )
    }
  }
}

// README.md gives this as the way to save memory.
test "brokers that are tested in batches from one seed get the results of one call" (
  sample: CutSample,
  seed: u32,
) {
  (network, cutoff) = (sample.categorized(), sample.cutoff())
  brokers = List.filled_by(node_count, node => node)
  var first_rng = random.new(seed)
  together = network.test_brokers(brokers, 3, n => first_rng.below(n), cutoff)
  for batch in brokers.chunks(each(1, 4)) {
    var rng = random.new(seed)
    for at, roles in network.test_brokers(batch, 3, n => rng.below(n), cutoff) {
      for role, outcome in roles {
        expected = together[batch[at]][role]
        expect outcome.observed == expected.observed and outcome.scores == expected.scores
      }
    }
  }
}

test "three shuffles of numbers, worked by hand" {
  // These turn 1 1 5 into 5 1 1, then 1 1 5, then 1 5 1.
  var draws: List<Int> = [0, 1, 0, 1, 1, 1]
  sizes = Measured.new(Graph.new(:undirected, 3, [(1, 2)]), [1.0, 1.0, 5.0])
  outcome = sizes.test_assortativity(3, _ => draws.remove(0))
  expect outcome.observed == -1.0 and outcome.scores == [-1.0, -1.0]
  expect outcome.undefined_rounds == 1 and draws.is_empty()
}

test "the test of numbers records what shuffling by hand gives" (sample: Sample, seed: u32) {
  var sizes = Measured.new(sample.graph(), sample.numbers())
  var rng = random.new(seed)
  var same_rng = random.new(seed)
  outcome = sizes.test_assortativity(5, n => rng.below(n))
  expect outcome.observed == sizes.assortativity()

  var expected = List<F64>()
  for _ in 0..5 {
    sizes.shuffle(n => same_rng.below(n))
    if sizes.assortativity() is some(score) { expected.push(score) }
  }

  expect outcome.scores == expected and outcome.undefined_rounds == 5 - expected.size
}

test "nodes that avoid their own kind are far below chance" {
  ring = Graph.new(:undirected, 40, List.filled_by(40, node => (node, (node + 1) % 40)))
  sizes = Measured.new(ring, List.filled_by(40, node => some(F64(node % 2))))
  var rng = random.new(1)
  for outcome in [
    sizes.test_assortativity(199, n => rng.below(n)),
    tested(sizes.grouped(x => "{x}"), 199),
  ] {
    expect outcome.p_value(:low) == 0.005 and outcome.p_value(:either) == 0.01
    expect outcome.z_score() is some(z) and z < -4.0
  }
}

test "the journals' real labels and each shuffle get the weighted score" {
  outcome = journals(citations).test_assortativity(3, _ => 0)
  expect outcome.observed?.to_fixed(9) == "0.856630824"
  expect outcome.scores.map(score => score.to_fixed(9))
    == ["-0.945331205", "0.856630824", "-0.945331205"]
  expect outcome.p_value(:high) == 0.5
}

fn expect_same_scores(actual: ShuffleTest, expected: ShuffleTest) {
  expect actual.undefined_rounds == expected.undefined_rounds
  expect actual.scores.size == expected.scores.size
  for round, score in actual.scores { expect score.is_near(expected.scores[round], 1e-14) }
  for tail in Tail.all { expect actual.p_value(tail) == expected.p_value(tail) }
}

test "whole weights are shuffled and scored as repeated edges are" (
  sample: WeightedSample,
  seed: u32,
) {
  (whole, repeated) = sample.whole_and_repeated()
  values = sample.unweighted().numbers()
  var rngs = [random.new(seed); 2]
  expect_same_scores(
    whole.test_assortativity(5, n => rngs[0].below(n)),
    repeated.test_assortativity(5, n => rngs[1].below(n)),
  )

  expect_same_scores(
    Measured.new(whole.graph, values).test_assortativity(5, n => rngs[0].below(n)),
    Measured.new(repeated.graph, values).test_assortativity(5, n => rngs[1].below(n)),
  )
}

type Job = categories | numbers | whole_graph | one_broker

fn run_two_rounds<E>(job: Job, below: fn(Int) -> Int fails E) fails Problem | E {
  kinds = lettered(:directed, "ab", [(0, 1)])
  match job {
    :categories => _ = kinds.test_assortativity(2, below)
    :numbers => _ = Measured.new(kinds.graph, [1.0, 2.0]).test_assortativity(2, below)
    :whole_graph => _ = kinds.test_brokerage(2, below)
    :one_broker => _ = kinds.test_brokers([0], 2, below)
  }
}

test "a test fails if the numbers for its last round are bad or missing" {
  job = each(Job.all)
  var bad: List<Int> = [0, 2], too_few: List<Int> = [0]
  expect run_two_rounds(job, _ => bad.remove(0)) fails Problem.bad_random_number(2, 2)
  expect run_two_rounds(job, _ => too_few.pop() else fail OutOfNumbers {}) fails OutOfNumbers {}
}
