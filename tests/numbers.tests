import big { Integer }
import wholinks { Direction, Graph, Measured }
import ./samples { Sample, exactly, karate_edges, node_count }

fn measured(direction: Direction, values: [F64?], edges: [(Int, Int)]) -> Measured {
  Measured.new(Graph.new(direction, values.size, edges), values)
}

test "numbers have to be finite, with one for each node" {
  graph = Graph.new(:directed, 2, [])
  expect Measured.new(graph, [1.0]) fails :wrong_label_count(2, 1)
  bad = each(F64.nan(), F64.infinity(), -F64.infinity())
  expect Measured.new(graph, [none, bad]) fails :not_finite(1)
}

test "the karate club has its known score by degree" {
  degrees = List.filled_by(
    34,
    node => some(F64(karate_edges.count(edge => edge.0 == node or edge.1 == node))),
  )
  expect measured(:undirected, degrees, karate_edges).assortativity() is some(score)
    and score.is_near(-0.4756, 0.00005)
}

test "a score with no variation behind it is undefined" {
  expect measured(:directed, [1.0, 2.0], []).assortativity() is none
  expect measured(:undirected, [0.0, -0.0], [(0, 1)]).assortativity() is none

  // The rounded mean of three of these isn't 0.1.
  expect measured(:directed, [0.1, 0.1, 0.1], [(0, 1), (1, 2), (2, 0)]).assortativity() is none
  expect measured(:directed, [1.0, 2.0, 3.0], [(0, 1), (0, 2)]).assortativity() is none
  expect measured(:directed, [1.0, 2.0, 3.0], [(1, 0), (2, 0)]).assortativity() is none
  expect measured(:undirected, [1.0, 1.0, none, 5.0], [(0, 1), (2, 3)]).assortativity() is none
}

test "any difference is variation, however small or large" {
  (low, high) =
    each((1.0, 1.0 + F64.epsilon()), (0.0, F64.from_bits(1)), (F64.min_value(), F64.max_value()))
  expect measured(:undirected, [low, high], [(0, 1)]).assortativity() == -1.0
  expect measured(:directed, [low, high], [(0, 0), (0, 0), (1, 1)]).assortativity() == 1.0
}

test "numbers can be grouped for a table" {
  sizes = measured(:directed, [40.0, 2.0, 0.5, none], [(0, 1), (0, 2), (1, 3)])
  mixing = sizes.grouped(kg => if kg < 10.0 { "small" } else { "large" }).mixing()
  expect mixing.count("large", "small") == 2 and mixing.count("small", none) == 1
}

// Returns n * sum(x * y) - sum(x) * sum(y).
fn covariation(xs: [Integer], ys: [Integer]) -> Integer {
  var x_sum = Integer.from_int(0), y_sum = Integer.from_int(0), products = Integer.from_int(0)
  for at, x in xs {
    x_sum = x_sum.add(x)
    y_sum = y_sum.add(ys[at])
    products = products.add(x.mul(ys[at]))
  }

  products.mul_int(xs.size).sub(x_sum.mul(y_sum))
}

// Pearson's formula, with no rounding until the end.
fn exact_score(sample: Sample, values: [F64?]) -> F64? {
  var arcs = copy sample.edges
  if sample.direction is :undirected { arcs.append(sample.edges.map(edge => (edge.1, edge.0))) }

  var xs = List<Integer>(), ys = List<Integer>()
  for (source, target) in arcs {
    if values[source] is some(x) and values[target] is some(y) {
      xs.push(exactly(x))
      ys.push(exactly(y))
    }
  }

  shared = covariation(xs, ys)
  square = try shared.mul(shared).divide_to_float(covariation(xs, xs).mul(covariation(ys, ys)))
  F64(shared.sign()) * square.sqrt()
}

fn expect_exact_score(sample: Sample, values: [F64?]) {
  actual = Measured.new(sample.graph(), values).assortativity()
  match exact_score(sample, values) {
    some(expected) =>
      expect actual is some(score) and score.is_near(expected, 1e-14) and score.abs() <= 1.0
    none => expect actual is none
  }
}

type Finite = F64 where it.is_finite()

test "the score is Pearson's, for numbers of any size" (
  sample: Sample,
  values: [Finite?; node_count],
) {
  expect_exact_score(sample, values.map(value => value.map(x => F64(x))))
}

test "the score is Pearson's, for numbers that are close together" (
  sample: Sample,
  steps: [u8; node_count],
) {
  base = each(0.0, 0.1, -2027.0, 1e300)
  expect_exact_score(sample, steps.map(step => some(F64.from_bits(base.bits() + u64(step)))))
}
