// What the scripts for large graphs share. The tests in tests/ use `Lehmer` too.
import random
import wholinks { Categorized, Measured }

// Random numbers that are easy to repeat in any language, for results that were worked out there.
pub data Lehmer { state: Int = 1 }

pub fn Lehmer.below(edit self, limit: Int) -> Int {
  @state = 48_271 * @state % 2_147_483_647
  @state % limit
}

pub fn timed<T, E>(job: Str, work: fn() -> T fails E) -> T fails E {
  start = Clock.monotonic()
  answer = work()
  Console.print("{job}: {Clock.monotonic() - start}")
  answer
}

pub fn timed_within<T, E>(limit: Duration, job: Str, work: fn() -> T fails E) -> T fails E {
  start = Clock.monotonic()
  answer = timed(job, work)
  if Clock.monotonic() - start >= limit { panic("{job} should take under {limit}") }
  answer
}

pub fn confirm(what: Str, holds: Bool) {
  if not holds { panic("wrong {what}") }
}

pub fn labels(node_count: Size, kind_count: Int) -> List<Text?> {
  List.filled_by(node_count, node => some("kind {node % kind_count}"))
}

// Each node has five heavy links to random nodes of its own kind, of ten kinds, and five light ones
// to nodes of any kind.
pub fn half_within_kinds(node_count: Size, edit rng: random.Rng) -> List<(Int, Int, F64)> {
  var edges = List<(Int, Int, F64)>()
  for node in 0..node_count {
    for _ in 0..5 {
      edges.push((node, rng.below(node_count / 10) * 10 + node % 10, 0.3))
      edges.push((node, rng.below(node_count), 0.1))
    }
  }

  edges
}

// Tests the ten kinds as categories and as numbers. Both should get the expected score, and about 0
// when they're shuffled.
pub fn confirm_scores(kinds: Categorized, expected: F64, rounds: Size, edit rng: random.Rng) {
  graph = kinds.graph
  sizes = Measured.new(graph, List.filled_by(graph.node_count, node => some(F64(node % 10))))
  job = "  a test with {rounds.with_noun("shuffle", "shuffles")}"
  by_kind = timed("{job} of categories", () => kinds.test_assortativity(rounds, n => rng.below(n)))
  by_size = timed("{job} of numbers", () => sizes.test_assortativity(rounds, n => rng.below(n)))
  for outcome in [by_kind, by_size] {
    confirm("score", outcome.observed is some(score) and score.is_near(expected, 0.01))
    confirm("mean", outcome.mean() is some(mean) and mean.is_near(0.0, 0.01))
  }
}
