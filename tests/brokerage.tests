import random
import wholinks { Categorized, Direction, Role }
import ./samples { Sample, karate_edges, karate_sides, lettered }

// `open_paths` is the plain version, which visits every path.
fn expect_counts_of_listed_paths(network: Categorized) {
  by_node = network.brokerage()
  expect by_node.size == network.graph.node_count
  for broker, counts in by_node {
    paths = network.open_paths(broker)
    expect counts.total() == paths.size
    for role in Role.all {
      expect counts.of_role(role) == paths.count(path => path.role == role)
    }
  }

  total = network.total_brokerage()
  for role in Role.all {
    expect total.of_role(role) == by_node.sum(counts => counts.of_role(role))
  }
}

test "the counts are those of the listed paths" (sample: Sample) {
  expect_counts_of_listed_paths(sample.categorized())
}

test "the counts are right for every directed graph of four nodes" {
  letters = each("aabc", "abb.")
  var pairs = List<(Int, Int)>()
  for source in 0..4 {
    for target in 0..4 {
      if source != target { pairs.push((source, target)) }
    }
  }

  for chosen in 0..(1 << pairs.size) {
    var edges = List<(Int, Int)>()
    for bit, pair in pairs {
      if ((chosen >> bit) & 1) == 1 { edges.push(pair) }
    }

    expect_counts_of_listed_paths(lettered(:directed, letters, edges))
  }
}

// Only a graph like this reaches the binary search.
test "the counts are right around a hub" (direction: Direction, seed: u32) {
  var rng = random.new(seed), letters = "", edges = List<(Int, Int)>()
  for node in 0..40 {
    letters.push_char(['a', 'b', 'c', '.'][rng.below(4)])
    if rng.chance(0.8) { edges.push((0, node)) }
    edges.push((node, rng.below(40)))
  }

  expect_counts_of_listed_paths(lettered(direction, letters, edges))
}

test "nobody brokers when everyone links to everyone" {
  edges = List.filled_by(25, at => (at / 5, at % 5))
  expect lettered(each(Direction.all), "abca.", edges).total_brokerage().total() == 0
}

test "the karate club's 528 two-step paths, less three for each of 45 triangles, count both ways" {
  expect lettered(:undirected, karate_sides, karate_edges).total_brokerage().total() == 2 * 393
}
