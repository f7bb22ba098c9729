import big { Integer }
import ./samples {
  Sample, WeightedSample, citations, exactly, journals, karate_edges, karate_sides, lettered,
  loops_and_repeats, weighted,
}

test "links within categories score 1, and links between two score -1" {
  expect lettered(:undirected, "aabb", [(0, 1), (2, 3)]).assortativity() == 1.0
  expect lettered(:undirected, "aabb", [(0, 2), (3, 1)]).assortativity() == -1.0
  expect lettered(:directed, "ab", [(0, 0), (0, 1), (1, 0), (1, 1)]).assortativity() == 0.0
}

test "the karate club has its known score" {
  expect lettered(:undirected, karate_sides, karate_edges).assortativity() is some(score)
    and score.is_near(0.7175, 0.00005)
}

test "a score with no variation behind it is undefined" {
  expect lettered(:directed, "", []).assortativity() is none
  expect lettered(:directed, "ab", []).assortativity() is none
  expect lettered(:undirected, "aaa", [(0, 1), (1, 2)]).assortativity() is none
  expect lettered(:directed, "a.b", [(0, 1), (1, 2)]).assortativity() is none

  // There's a second category, but none of the edges that count has it.
  expect lettered(:undirected, "aab.", [(0, 1), (2, 3)]).assortativity() is none
}

test "edges that all lead from one category to one other have no score" {
  expect lettered(:directed, "aabb", [(0, 2), (0, 3), (1, 3)]).assortativity() is none
}

test "variation at just one end isn't enough for a score" {
  expect lettered(:directed, "aab", each([(0, 1), (0, 2)], [(1, 0), (2, 0)])).assortativity()
    is none
}

test "the score is Newman's formula on the table's shares" (sample: Sample) {
  var shares = [[0.0; 3]; 3], total = 0.0
  for (source, target) in sample.edges {
    from = sample.colors[source] else continue
    to = sample.colors[target] else continue
    forward = if sample.direction is :directed { 1.0 } else { 0.5 }
    shares[Int(from)][Int(to)] += forward
    shares[Int(to)][Int(from)] += 1.0 - forward
    total += 1.0
  }

  var within = 0.0, by_chance = 0.0, used_rows = 0, used_columns = 0
  for i in 0..3 {
    row = shares[i][0] + shares[i][1] + shares[i][2]
    column = shares[0][i] + shares[1][i] + shares[2][i]
    within += shares[i][i] / total
    by_chance += (row / total) * (column / total)
    if row > 0.0 { used_rows += 1 }
    if column > 0.0 { used_columns += 1 }
  }

  actual = sample.categorized().assortativity()
  if used_rows < 2 or used_columns < 2 {
    expect actual is none
    return
  }

  expected = (within - by_chance) / (1.0 - by_chance)
  expect actual is some(score) and score.is_near(expected, 1e-12) and -1.0 <= score <= 1.0
}

test "the journals' weights show a pattern that their edges hide" {
  expect journals(citations).assortativity()?.to_fixed(9) == "0.856630824"
  expect lettered(:directed, "bbpp.", citations.map(edge => (edge.0, edge.1))).assortativity()
    == 0.0
}

test "neither the unit of the weights nor an edge with an unlabeled end changes the score" {
  edges =
    each(citations.map(edge => (edge.0, edge.1, edge.2 * 0.001)), citations[..6] + [(4, 0, 1e100)])
  expect journals(edges).assortativity()?.to_fixed(9) == "0.856630824"
}

test "an undirected graph's loops and repeats count by their weights" {
  expect loops_and_repeats().assortativity()?.to_fixed(9) == "0.665634675"
}

test "the lightest edges still count beside the heaviest" {
  edges = [(0, 0, 1e100), (0, 1, 1e-100), (1, 1, 3e-100), (1, 0, 1e-100)]
  expect weighted(:directed, "ab", edges).assortativity()?.to_fixed(9) == "0.750000000"
  expect weighted(:directed, "ab", edges[..2]).assortativity() is none
}

test "rounding never takes a weighted score past -1" (steps: List<u8>) {
  edges = (steps + [0]).map(step => (0, 1, 0.1 + F64(step) / 7.0))
  expect weighted(:undirected, "ab", edges).assortativity() is some(score)
    and -1.0 <= score <= -1.0 + 1e-14
}

// Newman's formula, with no rounding until the end.
fn exact_score(sample: WeightedSample) -> F64? {
  zero = Integer.from_int(0)
  var rows = List.filled(3, zero), columns = List.filled(3, zero), within = zero, total = zero
  for (source, target, weight) in sample.arcs() {
    from = Int(sample.colors[source] else continue)
    to = Int(sample.colors[target] else continue)
    rows[from] = rows[from].add(exactly(weight))
    columns[to] = columns[to].add(exactly(weight))
    total = total.add(exactly(weight))
    if from == to { within = within.add(exactly(weight)) }
  }

  var by_chance = zero
  for kind in 0..3 { by_chance = by_chance.add(rows[kind].mul(columns[kind])) }
  within.mul(total).sub(by_chance).divide_to_float(total.mul(total).sub(by_chance))
}

test "the weighted score is Newman's, and is undefined just when the plain one is" (
  sample: WeightedSample,
) {
  actual = sample.categorized().assortativity()
  if sample.unweighted().categorized().assortativity() is none {
    expect actual is none
    return
  }

  expect actual is some(score)
    and exact_score(sample) is some(expected)
    and score.is_near(expected, 1e-14)
    and -1.0 <= score <= 1.0
}

test "whole weights score as repeated edges do" (sample: WeightedSample) {
  (whole, repeated) = sample.whole_and_repeated()
  match repeated.assortativity() {
    some(expected) => expect whole.assortativity() is some(score) and score.is_near(expected, 1e-14)
    none => expect whole.assortativity() is none
  }
}
