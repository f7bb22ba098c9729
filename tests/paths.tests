import wholinks { Categorized, OpenPath, Role }
import ./samples {
  Sample, WeightedSample, citations, journals, lettered, loops_and_repeats, node_count,
  total_weight, weighted,
}

fn role_along(letters: Str) -> Role {
  [path] =
    lettered(:directed, letters, [(0, 1), (1, 2)]).open_paths(1) else panic("there's one path")
  path.role
}

test role_along {
  "aaa" => :coordinator
  "baa" => :gatekeeper
  "aab" => :representative
  "bab" => :consultant
  "bac" => :liaison
  ".aa" => :unlabeled
  "a.a" => :unlabeled
  "aa." => :unlabeled
  "..." => :unlabeled
}

test "only an edge in the path's own direction closes it" {
  expect lettered(:directed, "aaa", [(0, 1), (1, 2), (0, 2)]).open_paths(1) == []
  expect lettered(:directed, "aaa", [(0, 1), (1, 2), (2, 0)]).open_paths(1).size == 1
  expect lettered(:undirected, "aaa", [(0, 1), (1, 2), (2, 0)]).open_paths(1) == []
}

test "loops, round trips and repeated edges add no paths" {
  edges = [(0, 1), (0, 1), (1, 0), (1, 1), (1, 2), (1, 2)]
  expect lettered(:directed, "baa", edges).open_paths(1)
    == [OpenPath { source: 0, target: 2, role: :gatekeeper, strength: 2.0 }]
}

test "an undirected path is listed from each end" {
  expect lettered(:undirected, "baa", [(0, 1), (2, 1)]).open_paths(1) == [
    OpenPath { source: 0, target: 2, role: :gatekeeper, strength: 1.0 },
    OpenPath { source: 2, target: 0, role: :representative, strength: 1.0 },
  ]
}

fn Sample.links(self, from: Int, to: Int) -> Bool {
  @edges.any(
    ((a, b)) => (a == from and b == to) or (@direction is :undirected and a == to and b == from)
  )
}

test "the paths are those found by trying every three nodes" (sample: Sample) {
  graph = sample.categorized()
  for broker in 0..node_count {
    var expected = List<(Int, Int)>()
    for source in 0..node_count {
      for target in 0..node_count {
        if Set.of([source, broker, target]).size == 3
            and sample.links(source, broker)
            and sample.links(broker, target)
            and not sample.links(source, target) {
          expected.push((source, target))
        }
      }
    }

    expect graph.open_paths(broker).map(path => (path.source, path.target)) == expected
  }
}

test "a path is as strong as its lighter step" {
  expect journals(citations).open_paths(0) == [
    OpenPath { source: 1, target: 2, role: :representative, strength: 2.0 },
    OpenPath { source: 3, target: 1, role: :gatekeeper, strength: 5.0 },
    OpenPath { source: 3, target: 2, role: :consultant, strength: 2.0 },
    OpenPath { source: 4, target: 1, role: :unlabeled, strength: 7.5 },
    OpenPath { source: 4, target: 2, role: :unlabeled, strength: 2.0 },
  ]
}

test "a second edge adds to its step's weight, and changes nothing else" {
  (before, after) = (journals(citations), journals(citations + [(0, 2, 4.0)]))
  expect after.open_paths(0).map(path => path.strength) == [6.0, 5.0, 5.0, 7.5, 6.0]
  expect_same_paths_and_roles(before, after)
}

test "an undirected step has the edges that were given either way round" {
  expect loops_and_repeats().open_paths(1) == [
    OpenPath { source: 0, target: 2, role: :representative, strength: 0.25 },
    OpenPath { source: 2, target: 0, role: :gatekeeper, strength: 0.25 },
  ]
}

test "a step's weight is an exact sum" {
  edges = [(0, 1, 1e16), (1, 0, 1.0), (0, 1, 1.0), (1, 2, 1e100)]
  expect weighted(:undirected, "aaa", edges).open_paths(1).map(path => path.strength)
    == [10000000000000002.0, 10000000000000002.0]
}

fn expect_same_paths_and_roles(a: Categorized, b: Categorized) {
  for broker in 0..a.graph.node_count {
    expect a.open_paths(broker).map(path => (path.source, path.target, path.role))
      == b.open_paths(broker).map(path => (path.source, path.target, path.role))
    for role in Role.all {
      expect a.brokerage()[broker].of_role(role) == b.brokerage()[broker].of_role(role)
    }
  }
}

test "weights change no path and no count of roles" (sample: WeightedSample) {
  expect_same_paths_and_roles(sample.categorized(), sample.unweighted().categorized())
}

fn WeightedSample.step_weight(self, from: Int, to: Int) -> F64 {
  total_weight(@arcs().filter(arc => arc.0 == from and arc.1 == to))
}

test "strengths are those found by adding up each step's edges" (sample: WeightedSample) {
  network = sample.categorized()
  for broker in 0..node_count {
    for path in network.open_paths(broker) {
      expect path.strength
        == min(sample.step_weight(path.source, broker), sample.step_weight(broker, path.target))
    }
  }
}

test "whole weights give the strengths that repeated edges do" (sample: WeightedSample) {
  (whole, repeated) = sample.whole_and_repeated()
  for broker in 0..node_count {
    expect whole.open_paths(broker) == repeated.open_paths(broker)
  }
}
