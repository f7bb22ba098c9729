import wholinks { Direction, Graph, Problem }

test "loops and repeated edges are kept" {
  graph = Graph.new(:directed, 3, [(0, 1), (0, 1), (2, 2)])
  expect graph.edges == [(0, 1), (0, 1), (2, 2)]
}

test "an edge to a node that isn't there is refused" {
  expect Graph.new(:directed, 2, [(0, 1), (1, 2)]) fails :node_out_of_range(1, 2)
  expect Graph.new(:undirected, 2, [(-1, 0)]) fails :node_out_of_range(0, -1)
  expect Graph.new(:undirected, 0, [(0, 0)]) fails :node_out_of_range(0, 0)
}

test "named nodes are numbered by their positions" {
  graph = Graph.from_names(:directed, ["fox", "hare", "moss"], [("hare", "moss"), ("fox", "hare")])
  expect graph.node_count == 3 and graph.edges == [(1, 2), (0, 1)]
}

test "a graph made from names keeps its direction, loops and repeats" {
  direction = each(Direction.all)
  edges: List<(Text, Text)> = [("owl", "fox"), ("owl", "fox"), ("fox", "owl"), ("fox", "fox")]
  graph = Graph.from_names(direction, ["owl", "fox", "moss"], edges)
  expect graph.direction == direction and graph.node_count == 3
  expect graph.edges == [(0, 1), (0, 1), (1, 0), (1, 1)]
}

test "an unknown name is reported with its own edge" {
  edges: List<(Text, Text)> = [("fox", "fox"), each(("fox", "owl"), ("owl", "fox"))]
  expect Graph.from_names(:directed, ["fox"], edges) fails :unknown_name(1, "owl")
}

test "a name that's unknown or ambiguous is refused" {
  expect Graph.from_names(:directed, ["fox"], [("fox", "Fox")]) fails :unknown_name(0, "Fox")
  expect Graph.from_names(:directed, ["fox"], [("owl", "fox")]) fails :unknown_name(0, "owl")
  expect Graph.from_names(:directed, ["fox", "owl", "fox"], []) fails :repeated_name("fox")
}

fn message(problem: Problem) -> Text { "{problem}" }

test message {
  :node_out_of_range(1, 7) => "edge 1 uses node 7, which isn't in the graph"
  :unknown_name(0, "owl")  => `edge 0 uses the name "owl", which no node has`
  :repeated_name("fox")    => `two nodes are named "fox"`
  :wrong_label_count(3, 2) => "the graph has 3 nodes, but got 2 labels"
  :not_finite(4)           => "node 4 has a number that isn't finite"
  :unknown_category("B")   => `no node has the category "B"`
  :bad_random_number(5, 5) => "a random number had to be from 0 to 4, but was 5"
}
