import ./samples { Sample, karate_edges, karate_sides, lettered }

test "links within categories score 1, and links between two score -1" {
  expect lettered(:undirected, "aabb", [(0, 1), (2, 3)]).assortativity() == 1.0
  expect lettered(:undirected, "aabb", [(0, 2), (3, 1)]).assortativity() == -1.0
  expect lettered(:directed, "ab", [(0, 0), (0, 1), (1, 0), (1, 1)]).assortativity() == 0.0
}

test "the karate club has its known score" {
  expect lettered(:undirected, karate_sides, karate_edges).assortativity() is some(score)
    and score.is_near(0.7175, 0.00005)
}

test "a score with no variation behind it is undefined" {
  expect lettered(:directed, "", []).assortativity() is none
  expect lettered(:directed, "ab", []).assortativity() is none
  expect lettered(:undirected, "aaa", [(0, 1), (1, 2)]).assortativity() is none
  expect lettered(:directed, "a.b", [(0, 1), (1, 2)]).assortativity() is none

  // There's a second category, but none of the edges that count has it.
  expect lettered(:undirected, "aab.", [(0, 1), (2, 3)]).assortativity() is none
}

test "edges that all lead from one category to one other have no score" {
  expect lettered(:directed, "aabb", [(0, 2), (0, 3), (1, 3)]).assortativity() is none
}

test "variation at just one end isn't enough for a score" {
  expect lettered(:directed, "aab", each([(0, 1), (0, 2)], [(1, 0), (2, 0)])).assortativity()
    is none
}

test "the score is Newman's formula on the table's shares" (sample: Sample) {
  var shares = [[0.0; 3]; 3], total = 0.0
  for (source, target) in sample.edges {
    from = sample.colors[source] else continue
    to = sample.colors[target] else continue
    forward = if sample.direction is :directed { 1.0 } else { 0.5 }
    shares[Int(from)][Int(to)] += forward
    shares[Int(to)][Int(from)] += 1.0 - forward
    total += 1.0
  }

  var within = 0.0, by_chance = 0.0, used_rows = 0, used_columns = 0
  for i in 0..3 {
    row = shares[i][0] + shares[i][1] + shares[i][2]
    column = shares[0][i] + shares[1][i] + shares[2][i]
    within += shares[i][i] / total
    by_chance += (row / total) * (column / total)
    if row > 0.0 { used_rows += 1 }
    if column > 0.0 { used_columns += 1 }
  }

  actual = sample.categorized().assortativity()
  if used_rows < 2 or used_columns < 2 {
    expect actual is none
    return
  }

  expected = (within - by_chance) / (1.0 - by_chance)
  expect actual is some(score) and score.is_near(expected, 1e-12) and -1.0 <= score <= 1.0
}
