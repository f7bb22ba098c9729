import wholinks { Graph }

test "loops and repeated edges are kept" {
  graph = Graph.new(:directed, 3, [(0, 1), (0, 1), (2, 2)])
  expect graph.edges == [(0, 1), (0, 1), (2, 2)]
}

test "an edge to a node that isn't there is refused" {
  expect Graph.new(:directed, 2, [(0, 1), (1, 2)]) fails :node_out_of_range(1, 2)
  expect Graph.new(:undirected, 2, [(-1, 0)]) fails :node_out_of_range(0, -1)
  expect Graph.new(:undirected, 0, [(0, 0)]) fails :node_out_of_range(0, 0)
}

test "named nodes are numbered by their positions" {
  graph = Graph.from_names(:directed, ["fox", "hare", "moss"], [("hare", "moss"), ("fox", "hare")])
  expect graph.node_count == 3 and graph.edges == [(1, 2), (0, 1)]
}

test "a name that's unknown or ambiguous is refused" {
  expect Graph.from_names(:directed, ["fox"], [("fox", "Fox")]) fails :unknown_name(0, "Fox")
  expect Graph.from_names(:directed, ["fox"], [("owl", "fox")]) fails :unknown_name(0, "owl")
  expect Graph.from_names(:directed, ["fox", "owl", "fox"], []) fails :repeated_name("fox")
}
