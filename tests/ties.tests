// Which scores tie in a shuffle test, on graphs that squeeze or blur the differences between them.
import wholinks { Categorized, Graph, Measured, ShuffleTest, Tail }
import /test/helpers { Lehmer }
import ./samples { Color, Finite, Weight }

fn shuffled(edges: [(Int, Int, F64)], values: [F64], rounds: Size) -> ShuffleTest {
  var numbers = Lehmer {}
  Measured.new(Graph.weighted(:undirected, values.size, edges), values.map(x => some(x)))
    .test_assortativity(rounds, n => numbers.below(n))
}

fn ring(first: Int, size: Size) -> List<(Int, Int, F64)> {
  List.filled_by(size, at => (first + at, first + (at + 1) % size, 1.0))
}

fn loops(node_count: Size, weight: F64) -> List<(Int, Int, F64)> {
  List.filled_by(node_count, node => (node, node, weight))
}

fn every_pair(node_count: Size, weight: F64) -> List<(Int, Int, F64)> {
  var edges = List<(Int, Int, F64)>()
  for source in 0..node_count {
    for target in source + 1..node_count { edges.push((source, target, weight)) }
  }

  edges
}

fn expect_all_tie(outcome: ShuffleTest) {
  for tail in Tail.all { expect outcome.p_value(tail) == 1.0 }
  expect outcome.standard_deviation() == 0.0 and outcome.z_score() is none
}

test "heavy loops and one large number don't hide a pattern" {
  values = List.filled_by(100, v => if v == 50 { 1e6 } else { F64(1 + min(v, 100 - v)) })
  outcome = shuffled(ring(0, 100) + loops(100, 100_000.0), values, 999)
  expect outcome.p_value(:high) == 0.001 and outcome.p_value(:low) == 1.0
  expect outcome.z_score()?.to_fixed(2) == "2.52"
}

test "two very heavy loops don't hide a pattern" {
  edges = ring(0, 20) + ring(20, 20) + [(0, 0, 1e12), (20, 20, 1e12)]
  expect shuffled(edges, List.filled_by(40, v => F64(v)), 999).p_value(:high) == 0.001
}

test "arrangements of decimals that score the same on paper tie" {
  line = List.filled_by(4, at => (at, at + 1, 1.0))
  outcome = shuffled(line, [2020.1, 2020.2, 2020.5, 2020.3, 2020.4], 99)
  expect outcome.p_value(:high) == 0.37 and outcome.p_value(:low) == 0.7
}

test "one large number makes no variation in a complete graph" {
  expect_all_tie(shuffled(every_pair(6, 0.1), [0.1, 0.2, 0.3, 0.7, 1.1, 1e6], 99))
}

type Level = Int where 0 <= it <= 3
type Power = Int where 0 <= it <= 12

// The same loop on every node of a ring moves each score toward 1 in proportion, so it changes no
// rank. Scores that differ here stay over 5e-14 apart, and those that don't are common.
test "squeezing the scores together changes no p-value" (levels: [Level; 8], power: Power) {
  values = levels.map(level => F64(level))
  plain = shuffled(ring(0, 8), values, 20)
  squeezed = shuffled(ring(0, 8) + loops(8, F64.from_decimal(1, power)), values, 20)
  for tail in Tail.all { expect squeezed.p_value(tail) == plain.p_value(tail) }
  expect (squeezed.z_score() is none) == (plain.z_score() is none)
}

type Numbers = List<Finite> where 2 <= it.size <= 12

// Every arrangement of a complete graph has the same score, so any difference is rounding.
test "rounding is no variation, whatever the numbers and weights" (
  values: Numbers,
  link: Weight,
  own: Weight?,
) {
  if values.all(x => x == values[0]) { return }

  var edges = every_pair(values.size, link.value())
  if own is some(weight) { edges.append(loops(values.size, weight.value())) }
  expect_all_tie(shuffled(edges, values.map(x => F64(x)), 20))
}

test "rounding is no variation among categories either" (
  colors: [Color; 5],
  link: Weight,
  own: Weight,
) {
  graph = Graph.weighted(:undirected, 6, every_pair(6, link.value()) + loops(6, own.value()))
  labels: List<Text?> = colors.map(color => some("{color}")) + [some("other")]
  var numbers = Lehmer {}
  expect_all_tie(Categorized.new(graph, labels).test_assortativity(20, n => numbers.below(n)))
}
