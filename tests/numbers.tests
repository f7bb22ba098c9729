import big { Integer }
import wholinks { Direction, Graph, Measured }
import ./samples { Finite, Sample, WeightedSample, citations, exactly, karate_edges, node_count }

fn measured(direction: Direction, values: [F64?], edges: [(Int, Int)]) -> Measured {
  Measured.new(Graph.new(direction, values.size, edges), values)
}

test "numbers have to be finite, with one for each node" {
  graph = Graph.new(:directed, 2, [])
  expect Measured.new(graph, [1.0]) fails :wrong_label_count(2, 1)
  bad = each(F64.nan(), F64.infinity(), -F64.infinity())
  expect Measured.new(graph, [none, bad]) fails :not_finite(1)
}

test "the karate club has its known score by degree" {
  degrees = List.filled_by(
    34,
    node => some(F64(karate_edges.count(edge => edge.0 == node or edge.1 == node))),
  )
  expect measured(:undirected, degrees, karate_edges).assortativity() is some(score)
    and score.is_near(-0.4756, 0.00005)
}

test "a score with no variation behind it is undefined" {
  expect measured(:directed, [1.0, 2.0], []).assortativity() is none
  expect measured(:undirected, [0.0, -0.0], [(0, 1)]).assortativity() is none

  // The rounded mean of three of these isn't 0.1.
  expect measured(:directed, [0.1, 0.1, 0.1], [(0, 1), (1, 2), (2, 0)]).assortativity() is none
  expect measured(:directed, [1.0, 2.0, 3.0], [(0, 1), (0, 2)]).assortativity() is none
  expect measured(:directed, [1.0, 2.0, 3.0], [(1, 0), (2, 0)]).assortativity() is none
  expect measured(:undirected, [1.0, 1.0, none, 5.0], [(0, 1), (2, 3)]).assortativity() is none
}

test "any difference is variation, however small or large" {
  (low, high) =
    each((1.0, 1.0 + F64.epsilon()), (0.0, F64.from_bits(1)), (F64.min_value(), F64.max_value()))
  expect measured(:undirected, [low, high], [(0, 1)]).assortativity() == -1.0
  expect measured(:directed, [low, high], [(0, 0), (0, 0), (1, 1)]).assortativity() == 1.0
}

test "numbers can be grouped for a table" {
  sizes = measured(:directed, [40.0, 2.0, 0.5, none], [(0, 1), (0, 2), (1, 3)])
  mixing = sizes.grouped(kg => if kg < 10.0 { "small" } else { "large" }).mixing()
  expect mixing.count("large", "small") == 2 and mixing.count("small", none) == 1
}

// Returns sum(w) * sum(w * x * y) - sum(w * x) * sum(w * y).
fn covariation(xs: [Integer], ys: [Integer], weights: [Integer]) -> Integer {
  zero = Integer.from_int(0)
  var total = zero, x_sum = zero, y_sum = zero, products = zero
  for at, weight in weights {
    total = total.add(weight)
    x_sum = x_sum.add(weight.mul(xs[at]))
    y_sum = y_sum.add(weight.mul(ys[at]))
    products = products.add(weight.mul(xs[at]).mul(ys[at]))
  }

  products.mul(total).sub(x_sum.mul(y_sum))
}

// Pearson's formula, with no rounding until the end.
fn exact_score(graph: Graph, values: [F64?]) -> F64? {
  var xs = List<Integer>(), ys = List<Integer>(), weights = List<Integer>()
  for edge, (source, target) in graph.edges {
    if values[source] is some(x) and values[target] is some(y) {
      for (from, to) in [(x, y), (y, x)].first_items(
        if graph.direction is :directed { 1 } else { 2 }
      ) {
        xs.push(exactly(from))
        ys.push(exactly(to))

        // This drops only zeros, and keeps the test quick.
        weights.push(exactly(graph.weight(edge)).shr(680))
      }
    }
  }

  shared = covariation(xs, ys, weights)
  spreads = covariation(xs, xs, weights).mul(covariation(ys, ys, weights))
  F64(shared.sign()) * (try shared.mul(shared).divide_to_float(spreads)).sqrt()
}

fn expect_exact_score(graph: Graph, values: [F64?]) {
  actual = Measured.new(graph, values).assortativity()
  match exact_score(graph, values) {
    some(expected) =>
      expect actual is some(score) and score.is_near(expected, 1e-14) and score.abs() <= 1.0
    none => expect actual is none
  }
}

test "the score is Pearson's, for numbers of any size" (
  sample: Sample,
  values: [Finite?; node_count],
) {
  expect_exact_score(sample.graph(), values.map(value => value.map(x => F64(x))))
}

test "the score is Pearson's, for numbers that are close together" (
  sample: Sample,
  steps: [u8; node_count],
) {
  base = each(0.0, 0.1, -2027.0, 1e300)
  expect_exact_score(
    sample.graph(),
    steps.map(step => some(F64.from_bits(base.bits() + u64(step)))),
  )
}

test "the weighted score is Pearson's, for numbers of any size" (
  sample: WeightedSample,
  values: [Finite?; node_count],
) {
  expect_exact_score(sample.graph(), values.map(value => value.map(x => F64(x))))
}

test "the weighted score is Pearson's, for numbers that are close together" (
  sample: WeightedSample,
  steps: [u8; node_count],
) {
  base = each(0.0, 0.1, 1e300)
  expect_exact_score(
    sample.graph(),
    steps.map(step => some(F64.from_bits(base.bits() + u64(step)))),
  )
}

test "the journals' score by number doesn't depend on the unit, or on an unlabeled end's weight" {
  edges = each(
    citations,
    citations.map(edge => (edge.0, edge.1, edge.2 * 0.001)),
    citations[..6] + [(4, 0, 1e100)],
  )
  sizes = Measured.new(Graph.weighted(:directed, 5, edges), [1.0, 2.0, 4.0, 8.0, none])
  expect sizes.assortativity()?.to_fixed(9) == "0.546495354"
}

test "the lightest edges still count beside the heaviest, wherever that comes" {
  (low, high) = each(
    (1.0, 2.0),
    (0.1, 0.7),
    (1.0, 1.0 + F64.epsilon()),
    (0.0, F64.from_bits(1)),
    (F64.min_value(), F64.max_value()),
  )
  var edges: List<(Int, Int, F64)> = [(1, 1, 3e-100), (0, 1, 1e-100), (1, 0, 1e-100)]
  edges.insert(each(0..=3), (0, 0, 1e100))
  sizes = Measured.new(Graph.weighted(:directed, 2, edges), [low, high])
  expect sizes.assortativity()?.to_fixed(9) == "0.750000000"
}

test "no weight makes up for an end that doesn't vary" {
  graph = Graph.weighted(:directed, 2, [(0, 0, 1e100), (0, 1, 1e-100)])
  expect Measured.new(graph, [1.0, 2.0]).assortativity() is none
}

test "whole weights score as repeated edges do" (sample: WeightedSample) {
  (whole, repeated) = sample.whole_and_repeated()
  values = sample.unweighted().numbers()
  actual = Measured.new(whole.graph, values).assortativity()
  match Measured.new(repeated.graph, values).assortativity() {
    some(expected) => expect actual is some(score) and score.is_near(expected, 1e-14)
    none => expect actual is none
  }
}

test "weights stay on their edges when numbers are grouped" {
  sizes = Measured.new(Graph.weighted(:directed, 5, citations), [1.0, 2.0, 4.0, 8.0, none])
  groups = sizes.grouped(x => if x < 3.0 { "small" } else { "large" })
  expect groups.mixing().weight("small", "small") == 150.0
  expect groups.assortativity()?.to_fixed(9) == "0.856630824"
}
