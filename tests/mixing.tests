import wholinks { Categorized, Graph, Link }
import ./samples { Sample, lettered }

const edges: List<(Int, Int)> = [(0, 1), (0, 1), (1, 2), (2, 0), (2, 2), (3, 0), (0, 3), (3, 3)]

test "there has to be one label for each node" {
  graph = Graph.new(:directed, 2, [])
  expect Categorized.new(graph, ["a"]) fails :wrong_label_count(2, 1)
  expect Categorized.new(graph, ["a", none, "b"]) fails :wrong_label_count(2, 3)
}

test "categories are in order of first appearance, even those with no edges" {
  network = Categorized.new(Graph.new(:directed, 6, [(5, 3)]), ["b", none, "", "a", "b", "B"])
  expect network.categories == ["b", "", "a", "B"]
}

test "a directed table has a row for each source" {
  expect "{lettered(:directed, "aab.", edges).mixing()}" == """
                 a  b  (unlabeled)
    a            2  1            1
    b            1  1            0
    (unlabeled)  1  0            1

    """
}

test "an undirected table shows each edge once" {
  expect "{lettered(:undirected, "aab.", edges).mixing()}" == """
                 a  b  (unlabeled)
    a            2  2            2
    b               1            0
    (unlabeled)                  1

    """
}

test "links come row by row, with unlabeled ends last" {
  mixing = lettered(:undirected, ".ba", [(0, 2), (2, 1), (1, 1), (1, 2)]).mixing()
  expect mixing.links() == [
    Link { source: "b", target: "b", edges: 1 },
    Link { source: "b", target: "a", edges: 2 },
    Link { source: "a", target: none, edges: 1 },
  ]
}

test "a misspelled category isn't mistaken for one with no links" {
  mixing = lettered(:directed, "ab", []).mixing()
  expect mixing.count("a", "b") == 0
  expect mixing.count("a", "B") fails :unknown_category("B")
}

test "every edge is in its own cell and no other" (sample: Sample) {
  mixing = sample.categorized().mixing()
  labels = sample.labels()
  ends = sample.edges.map(((source, target)) => (labels[source], labels[target]))
  for source in labels {
    for target in labels {
      expect mixing.count(source, target) == ends.count(pair => {
        pair == (source, target) or (sample.direction is :undirected and pair == (target, source))
      })
    }
  }

  expect mixing.unlabeled_edges == ends.count(pair => pair.0 is none or pair.1 is none)
  expect mixing.labeled_edges + mixing.unlabeled_edges == ends.size
  expect mixing.links().sum(link => link.edges) == ends.size
  for link in mixing.links() { expect link.edges == mixing.count(link.source, link.target) }
}
