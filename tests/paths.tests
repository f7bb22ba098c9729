import wholinks { OpenPath, Role }
import ./samples { Sample, lettered, node_count }

fn role_along(letters: Str) -> Role {
  [path] =
    lettered(:directed, letters, [(0, 1), (1, 2)]).open_paths(1) else panic("there's one path")
  path.role
}

test role_along {
  "aaa" => :coordinator
  "baa" => :gatekeeper
  "aab" => :representative
  "bab" => :consultant
  "bac" => :liaison
  ".aa" => :unlabeled
  "a.a" => :unlabeled
  "aa." => :unlabeled
  "..." => :unlabeled
}

test "only an edge in the path's own direction closes it" {
  expect lettered(:directed, "aaa", [(0, 1), (1, 2), (0, 2)]).open_paths(1) == []
  expect lettered(:directed, "aaa", [(0, 1), (1, 2), (2, 0)]).open_paths(1).size == 1
  expect lettered(:undirected, "aaa", [(0, 1), (1, 2), (2, 0)]).open_paths(1) == []
}

test "loops, round trips and repeated edges add no paths" {
  edges = [(0, 1), (0, 1), (1, 0), (1, 1), (1, 2), (1, 2)]
  expect lettered(:directed, "baa", edges).open_paths(1)
    == [OpenPath { source: 0, target: 2, role: :gatekeeper }]
}

test "an undirected path is listed from each end" {
  expect lettered(:undirected, "baa", [(0, 1), (2, 1)]).open_paths(1) == [
    OpenPath { source: 0, target: 2, role: :gatekeeper },
    OpenPath { source: 2, target: 0, role: :representative },
  ]
}

fn Sample.links(self, from: Int, to: Int) -> Bool {
  @edges.any(
    ((a, b)) => (a == from and b == to) or (@direction is :undirected and a == to and b == from)
  )
}

test "the paths are those found by trying every three nodes" (sample: Sample) {
  graph = sample.categorized()
  for broker in 0..node_count {
    var expected = List<(Int, Int)>()
    for source in 0..node_count {
      for target in 0..node_count {
        if Set.of([source, broker, target]).size == 3
            and sample.links(source, broker)
            and sample.links(broker, target)
            and not sample.links(source, target) {
          expected.push((source, target))
        }
      }
    }

    expect graph.open_paths(broker).map(path => (path.source, path.target)) == expected
  }
}
