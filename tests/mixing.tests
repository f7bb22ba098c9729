import wholinks { Categorized, Direction, Graph, Link }
import ./samples { Sample, lettered }

const edges: List<(Int, Int)> = [(0, 1), (0, 1), (1, 2), (2, 0), (2, 2), (3, 0), (0, 3), (3, 3)]

test "there has to be one label for each node" {
  graph = Graph.new(:directed, 2, [])
  expect Categorized.new(graph, ["a"]) fails :wrong_label_count(2, 1)
  expect Categorized.new(graph, ["a", none, "b"]) fails :wrong_label_count(2, 3)
}

test "categories are in order of first appearance, even those with no edges" {
  network = Categorized.new(Graph.new(:directed, 6, [(5, 3)]), ["b", none, "", "a", "b", "B"])
  expect network.categories == ["b", "", "a", "B"]
}

test "a directed table has a row for each source" {
  expect "{lettered(:directed, "aab.", edges).mixing()}" == """
                 a  b  (unlabeled)
    a            2  1            1
    b            1  1            0
    (unlabeled)  1  0            1

    """
}

test "an undirected table shows each edge once" {
  expect "{lettered(:undirected, "aab.", edges).mixing()}" == """
                 a  b  (unlabeled)
    a            2  2            2
    b               1            0
    (unlabeled)                  1

    """
}

test "one edge with an unlabeled end is enough for a row and a column" {
  expect "{lettered(:directed, "a.", [(0, 1)]).mixing()}" == """
                 a  (unlabeled)
    a            0            1
    (unlabeled)  0            0

    """
}

test "an unlabeled node with no edges adds no row or column" {
  expect "{lettered(each(Direction.all), each("a", "a."), [(0, 0)]).mixing()}" == "   a\na  1\n"
}

test "the printed table shows every edge once, under its own names" (sample: Sample) {
  mixing = sample.categorized().mixing()
  var labels = mixing.categories.map(name => some(name))
  if sample.edges.any(edge => sample.colors[edge.0] is none or sample.colors[edge.1] is none) {
    labels.push(none)
  }

  var expected: List<Text> = labels.map(label => label else "(unlabeled)"), total = 0
  for row, source in labels {
    expected.push(source else "(unlabeled)")
    first_column = if sample.direction is :directed { 0 } else { row }
    for target in labels[first_column..] {
      expected.push("{mixing.count(source, target)}")
      total += mixing.count(source, target)
    }
  }

  expect "{mixing}".words().list().join(" ") == expected.join(" ")
  expect total == sample.edges.size
}

test "links come row by row, with unlabeled ends last" {
  mixing = lettered(:undirected, ".ba", [(0, 2), (2, 1), (1, 1), (1, 2)]).mixing()
  expect mixing.links() == [
    Link { source: "b", target: "b", edges: 1, weight: 1.0 },
    Link { source: "b", target: "a", edges: 2, weight: 2.0 },
    Link { source: "a", target: none, edges: 1, weight: 1.0 },
  ]
}

test "links are sorted by source and then target, however the edges were ordered" {
  every_pair = List.filled_by(9, at => (at % 3, at / 3))
  links = lettered(:directed, ".ba", each(every_pair, every_pair.reversed())).mixing().links()
  expect links.map(link => "{link.source else "."}{link.target else "."}").join(" ")
    == "bb ba b. ab aa a. .b .a .."
}

test "a misspelled category isn't mistaken for one with no links" {
  mixing = lettered(:directed, "ab", []).mixing()
  expect mixing.count("a", "b") == 0
  expect mixing.count("a", "B") fails :unknown_category("B")
  expect mixing.weight("a", "b") == 0.0
  expect mixing.weight("a", "B") fails :unknown_category("B")
}

test "every edge is in its own cell and no other" (sample: Sample) {
  mixing = sample.categorized().mixing()
  labels = sample.labels()
  ends = sample.edges.map(((source, target)) => (labels[source], labels[target]))
  for source in labels {
    for target in labels {
      expect mixing.count(source, target) == ends.count(pair => {
        pair == (source, target) or (sample.direction is :undirected and pair == (target, source))
      })
    }
  }

  expect mixing.unlabeled_edges == ends.count(pair => pair.0 is none or pair.1 is none)
  expect mixing.labeled_edges + mixing.unlabeled_edges == ends.size
  expect mixing.links().sum(link => link.edges) == ends.size
  for link in mixing.links() { expect link.edges == mixing.count(link.source, link.target) }
}

// A search through the names for each lookup would run out of time.
test "each of very many categories can be looked up" {
  labels = List.filled_by(100_000, node => some("species {node}"))
  graph = Graph.new(:directed, labels.size, List.filled_by(labels.size, node => (node, node)))
  mixing = Categorized.new(graph, labels).mixing()
  expect labels.all(label => mixing.count(label, label) == 1)
}
