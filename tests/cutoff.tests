import wholinks { Categorized, Cutoff, OpenPath, Role }
import ./samples { CutSample, citations, journals, lettered, node_count, weighted }

// Each path as its source, broker, target, role and strength.
fn listed(network: Categorized, cutoff: F64) -> List<(Int, Int, Int, Role, F64)> {
  var paths = List<(Int, Int, Int, Role, F64)>()
  for broker in 0..network.graph.node_count {
    for path in network.open_paths(broker, Cutoff(cutoff)) {
      paths.push((path.source, broker, path.target, path.role, path.strength))
    }
  }

  paths
}

test "a cutoff of 5 leaves the journals three paths, and their table and score" {
  fields = journals(citations)
  expect listed(fields, 5.0)
    == [(3, 0, 1, :gatekeeper, 5.0), (4, 0, 1, :unlabeled, 7.5), (2, 3, 0, :representative, 5.0)]

  expect fields.mixing().links().sum(link => link.edges) == 7
  expect fields.assortativity()?.to_fixed(9) == "0.856630824"
}

test "one graph takes several cutoffs, in any order" {
  fields = journals(citations)
  expect listed(fields, 8.0) == []
  expect listed(fields, 5.5) == [(4, 0, 1, :unlabeled, 7.5)]
  for cutoff in [2.0, 0.0] {
    expect listed(fields, cutoff).size == 8
    for broker in 0..5 {
      expect fields.open_paths(broker, Cutoff(cutoff)) == fields.open_paths(broker)
    }
  }
}

test "two light edges can make a step that's kept" {
  fields = journals(citations + [(0, 2, 4.0)])
  expect listed(fields, 6.0) == [
    (1, 0, 2, :representative, 6.0),
    (4, 0, 1, :unlabeled, 7.5),
    (4, 0, 2, :unlabeled, 6.0),
    (0, 2, 3, :gatekeeper, 6.0),
  ]
}

test "an undirected step has the edges of both directions, and a loop adds nothing" {
  edges = [(0, 1, 0.5), (1, 0, 0.5), (1, 2, 2.0), (1, 3, 0.25), (1, 1, 9.0)]
  network = weighted(:undirected, "aabc", edges)
  expect network.open_paths(1, Cutoff(0.25)).size == 6
  expect listed(network, 1.0) == [(0, 1, 2, :representative, 1.0), (2, 1, 0, :gatekeeper, 1.0)]
  expect listed(network, 1.5) == []
}

test "without weights, a step weighs its number of edges" {
  network = lettered(:directed, "abc", [(0, 1), (0, 1), (1, 2), (1, 2), (1, 2)])
  expect listed(network, 2.0) == [(0, 1, 2, :liaison, 2.0)]
  expect listed(network, 3.0) == []

  once = lettered(:directed, "abc", [(0, 1), (1, 2)])
  expect listed(once, 1.0) == [(0, 1, 2, :liaison, 1.0)]
  expect listed(once, 1.5) == []
}

test "a weak direct edge still closes a path" {
  network = weighted(:directed, "abc", [(0, 1, 9.0), (1, 2, 9.0), (0, 2, 1.0)])
  expect listed(network, 5.0) == []
}

test "a step is compared as its strength shows it, with no tolerance" {
  network = weighted(:directed, "abc", [(0, 1, 0.1), (0, 1, 0.7), (1, 2, 1.0)])
  expect listed(network, 0.7999999999999999) == [(0, 1, 2, :liaison, 0.7999999999999999)]
  expect listed(network, 0.8) == []
}

test "a cutoff that's negative or isn't finite is refused" {
  expect Cutoff(each(-1.0, -5e-324, 0.0 / 0.0, F64.infinity(), -F64.infinity())) fails :bad_cutoff
}

test "a cutoff isn't held to the limits of a weight" {
  expect listed(journals(citations), each(1e300, F64.max_value())) == []
  expect listed(journals(citations), each(-0.0, 5e-324)).size == 8
}

test "a cutoff lists what sifting the paths by hand leaves" (sample: CutSample) {
  (network, cutoff) = (sample.categorized(), sample.cutoff())
  for broker in 0..node_count {
    expect network.open_paths(broker, cutoff)
      == network.open_paths(broker).filter(path => path.strength >= cutoff.weight)
  }
}
