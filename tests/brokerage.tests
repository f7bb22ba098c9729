import random
import wholinks { Cutoff, Direction }
import ./checks { expect_counts_of_listed_paths }
import ./samples { Sample, karate_edges, karate_sides, lettered, weighted }

test "the counts are those of the listed paths" (sample: Sample) {
  expect_counts_of_listed_paths(sample.categorized(), Cutoff(0.0))
}

test "the counts are right for every directed graph of four nodes" {
  letters = each("aabc", "abb.")
  var pairs = List<(Int, Int)>()
  for source in 0..4 {
    for target in 0..4 {
      if source != target { pairs.push((source, target)) }
    }
  }

  for chosen in 0..(1 << pairs.size) {
    var edges = List<(Int, Int)>()
    for bit, pair in pairs {
      if ((chosen >> bit) & 1) == 1 { edges.push(pair) }
    }

    expect_counts_of_listed_paths(lettered(:directed, letters, edges), Cutoff(0.0))
  }
}

// Only a graph like this reaches the binary search.
test "the counts are right around a hub, with or without a cutoff" (
  direction: Direction,
  seed: u32,
) {
  edges_each = each(1, 2)
  var rng = random.new(seed), letters = "", edges = List<(Int, Int, F64)>()
  for node in 0..40 {
    letters.push_char(['a', 'b', 'c', '.'][rng.below(4)])
    if rng.chance(0.8) { edges.push((0, node, F64(1 + rng.below(3)))) }
    for _ in 0..edges_each { edges.push((node, rng.below(40), F64(1 + rng.below(3)))) }
  }

  pairs = edges.map(edge => (edge.0, edge.1))
  expect_counts_of_listed_paths(lettered(direction, letters, pairs), Cutoff(0.0))
  expect_counts_of_listed_paths(weighted(direction, letters, edges), Cutoff(2.0))
}

test "nobody brokers when everyone links to everyone" {
  edges = List.filled_by(25, at => (at / 5, at % 5))
  expect lettered(each(Direction.all), "abca.", edges).total_brokerage().total() == 0
}

test "the karate club's 528 two-step paths, less three for each of 45 triangles, count both ways" {
  expect lettered(:undirected, karate_sides, karate_edges).total_brokerage().total() == 2 * 393
}
