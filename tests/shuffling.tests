import random
import wholinks { Categorized, Graph, Measured }
import ./samples { OutOfNumbers, Sample, WeightedSample, lettered }

fn letters_of(network: Categorized) -> Text {
  List.filled_by(network.graph.node_count, node => network.label(node) else ".").join("")
}

test "each order comes from exactly one choice of random numbers" {
  var seen = Set<Text>()
  for choice in 0..24 {
    var network = lettered(:directed, "ab.cd", []), left = choice
    network.shuffle(n => {
      pick = left % n
      left /= n
      pick
    })

    seen.add(letters_of(network))
  }

  expect seen.size == 24 and seen.all(letters => letters[2] == '.')
}

test "recorded numbers always give the same order" {
  var network = lettered(:directed, "ab.cd", []), limits = List<Int>()
  network.shuffle(n => {
    limits.push(n)
    [1, 0, 1][limits.size - 1]
  })

  expect limits == [4, 3, 2] and letters_of(network) == "cd.ab"
}

test "a shuffle doesn't reorder the table's rows and columns" {
  var network = lettered(:directed, "abc", [(0, 1), (0, 1), (1, 2)])
  network.shuffle(_ => 0)
  expect letters_of(network) == "bca"
  expect "{network.mixing()}" == """
       a  b  c
    a  0  0  0
    b  0  0  2
    c  1  0  0

    """
}

test "a shuffle asks for one number fewer than there are labeled nodes" (sample: Sample) {
  var network = sample.categorized(), limits = List<Int>()
  network.shuffle(n => {
    limits.push(n)
    0
  })

  labeled = sample.colors.count(color => color is not none)
  expect limits == List.filled_by(max(labeled - 1, 0), at => labeled - at)
}

test "a number out of range is refused, and changes nothing" {
  var network = lettered(:directed, "abc", [])
  bad = each(-1, 2)
  expect network.shuffle(n => if n == 3 {
    0
  } else {
    bad
  }) fails wholinks.Problem.bad_random_number(_, 2)

  expect letters_of(network) == "abc"
}

test "the caller's own failure is passed on" {
  var network = lettered(:directed, "abc", []), numbers: List<Int> = [0]
  expect network.shuffle(_ => numbers.pop() else fail OutOfNumbers {}) fails OutOfNumbers {}
  expect letters_of(network) == "abc"
}

test "the caller's numbers may come from a port, though the package uses none" {
  var network = lettered(:directed, "ab", [])
  network.shuffle(n => Random.below(n))
  expect letters_of(network) is "ab" | "ba"
}

test "numbers move just as categories do" (sample: Sample, seed: u32) {
  var network = sample.categorized(), rng = random.new(seed), same_rng = random.new(seed)
  var sizes =
    Measured.new(sample.graph(), sample.labels().map(label => label.map(name => F64(name.size))))
  network.shuffle(n => rng.below(n))
  sizes.shuffle(n => same_rng.below(n))
  for node, size in sizes.values {
    expect size == network.label(node).map(name => F64(name.size))
  }

  expect network.mixing().unlabeled_edges == sample.categorized().mixing().unlabeled_edges
}

test "weights stay on their edges, and don't change where the labels go" (
  sample: WeightedSample,
  seed: u32,
) {
  var network = sample.categorized(), plain = sample.unweighted().categorized()
  var rng = random.new(seed), same_rng = random.new(seed)
  network.shuffle(n => rng.below(n))
  plain.shuffle(n => same_rng.below(n))
  expect letters_of(network) == letters_of(plain)
  for edge, (source, target, weight) in sample.triples() {
    expect network.graph.edges[edge] == (source, target) and network.graph.weight(edge) == weight
  }
}
