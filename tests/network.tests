import wholinks { Direction, Graph, Problem }

test "loops and repeated edges are kept" {
  graph = Graph.new(:directed, 3, [(0, 1), (0, 1), (2, 2)])
  expect graph.edges == [(0, 1), (0, 1), (2, 2)]
}

test "an edge to a node that isn't there is refused" {
  expect Graph.new(:directed, 2, [(0, 1), (1, 2)]) fails :node_out_of_range(1, 2)
  expect Graph.new(:undirected, 2, [(-1, 0)]) fails :node_out_of_range(0, -1)
  expect Graph.new(:undirected, 0, [(0, 0)]) fails :node_out_of_range(0, 0)
}

test "named nodes are numbered by their positions" {
  graph = Graph.from_names(:directed, ["fox", "hare", "moss"], [("hare", "moss"), ("fox", "hare")])
  expect graph.node_count == 3 and graph.edges == [(1, 2), (0, 1)]
}

test "a graph made from names keeps its direction, loops and repeats" {
  direction = each(Direction.all)
  edges: List<(Text, Text)> = [("owl", "fox"), ("owl", "fox"), ("fox", "owl"), ("fox", "fox")]
  graph = Graph.from_names(direction, ["owl", "fox", "moss"], edges)
  expect graph.direction == direction and graph.node_count == 3
  expect graph.edges == [(0, 1), (0, 1), (1, 0), (1, 1)]
}

test "an unknown name is reported with its own edge" {
  edges: List<(Text, Text)> = [("fox", "fox"), each(("fox", "owl"), ("owl", "fox"))]
  expect Graph.from_names(:directed, ["fox"], edges) fails :unknown_name(1, "owl")
}

test "a name that's unknown or ambiguous is refused" {
  expect Graph.from_names(:directed, ["fox"], [("fox", "Fox")]) fails :unknown_name(0, "Fox")
  expect Graph.from_names(:directed, ["fox"], [("owl", "fox")]) fails :unknown_name(0, "owl")
  expect Graph.from_names(:directed, ["fox", "owl", "fox"], []) fails :repeated_name("fox")
}

test "each weight is read back as it was given" {
  direction = each(Direction.all)
  graph = each(
    Graph.weighted(direction, 3, [(1, 0, 0.1), (1, 0, 90.0), (2, 2, 7.5)]),
    Graph.weighted_from_names(
      direction,
      ["owl", "fox", "moss"],
      [("fox", "owl", 0.1), ("fox", "owl", 90.0), ("moss", "moss", 7.5)],
    ),
  )

  expect graph.direction == direction and graph.node_count == 3
  expect graph.edges == [(1, 0), (1, 0), (2, 2)]
  expect List.filled_by(3, edge => graph.weight(edge)) == [0.1, 90.0, 7.5]
}

test "without weights, every edge weighs 1" {
  expect Graph.new(:directed, 2, [(0, 1), (0, 1)]).weight(each(0, 1)) == 1.0
  expect Graph.from_names(:undirected, ["fox"], [("fox", "fox")]).weight(0) == 1.0
}

test "a weight outside the limits is refused, with its own edge" {
  bad = each(
    0.0,
    -1.0,
    F64.nan(),
    F64.infinity(),
    1e-101,
    1e101,
    F64.nextafter(1e-100, 0.0),
    F64.nextafter(1e100, 1e101),
  )

  expect Graph.weighted(:directed, 2, [(0, 1, 1.0), (1, 0, bad)]) fails :bad_weight(1)
  expect Graph.weighted_from_names(
    :directed,
    ["a", "b"],
    [("a", "b", 1.0), ("b", "a", bad)],
  ) fails :bad_weight(1)
}

test "a weight at either limit is accepted" {
  limit = each(1e-100, 1e100)
  expect Graph.weighted(:directed, 2, [(0, 1, 1.0), (1, 0, limit)]).weight(1) == limit
}

test "a weighted edge needs its nodes too" {
  expect Graph.weighted(:directed, 2, [(0, 1, 1.0), (1, 2, 1.0)]) fails :node_out_of_range(1, 2)
  expect Graph.weighted_from_names(:directed, ["fox"], [("fox", "owl", 1.0)]) fails :unknown_name(
    0,
    "owl",
  )
}

test "the first bad weight is reported, unless some edge has a bad node" {
  edges: List<(Int, Int, F64)> = [(0, 1, 1.0), (1, 0, 2.0), (0, 0, 3.0), (1, 1, 0.0), (0, 1, -1.0)]
  expect Graph.weighted(:directed, 2, edges) fails :bad_weight(3)
  expect Graph.weighted(:directed, 2, edges + [(0, 7, 1.0)]) fails :node_out_of_range(5, 7)
}

fn message(problem: Problem) -> Text { "{problem}" }

test message {
  :node_out_of_range(1, 7) => "edge 1 uses node 7, which isn't in the graph"
  :unknown_name(0, "owl")  => `edge 0 uses the name "owl", which no node has`
  :repeated_name("fox")    => `two nodes are named "fox"`
  :bad_weight(3)           => "edge 3 has a weight that isn't from 1e-100 to 1e100"
  :bad_cutoff              => "a cutoff has to be a finite number from 0 up"
  :wrong_label_count(3, 2) => "the graph has 3 nodes, but got 2 labels"
  :not_finite(4)           => "node 4 has a number that isn't finite"
  :unknown_category("B")   => `no node has the category "B"`
  :bad_random_number(5, 5) => "a random number had to be from 0 to 4, but was 5"
}
