// A graph with a category on each node that has one.

part of wholinks

// `categories` is in order of first appearance. A node's kind is the position of its category
// there, or none if the node is unlabeled.
pub type Categorized {
  pub readonly graph: Graph,
  pub readonly categories: List<Text>,
  kinds: List<Int?>,
}
  claim @kinds.size == @graph.node_count
  claim every kind in @kinds {
    if kind is some(k) { 0 <= k < @categories.size }
  }
  claim every i in 0..@categories.size {
    every j in 0..i { @categories[i] != @categories[j] }
  }

// Takes one label for each node, with none for an unlabeled one. Labels are compared exactly.
pub fn Categorized.new(take graph: Graph, labels: [Text?]) -> Categorized fails Problem {
  claim succeeds == (labels.size == graph.node_count)
  claim if succeeds { identical(result.graph, old graph) }
  claim if succeeds {
    every node in 0..labels.size { result.label(node) == labels[node] }
  }

  // The categories are the labels that occur, in order of first appearance.
  claim if succeeds {
    every kind, name in result.categories {
      labels.has(name) and every earlier in result.categories[..kind] {
        first_node(labels, earlier) < first_node(labels, name)
      }
    }
  }

  if labels.size != graph.node_count { fail :wrong_label_count(graph.node_count, labels.size) }

  var categories = List<Text>(), kind_of = Map<Text, Int>(), kinds = List<Int?>()
  for node, label in labels {
    invariant kinds.size == node
    invariant every name, kind in kind_of {
      0 <= kind < categories.size and categories[kind] == name
    }

    invariant every kind, name in categories { kind_of.get(name) == kind }
    invariant every done in 0..node {
      match kinds[done] {
        some(kind) => 0 <= kind < categories.size and labels[done] == categories[kind]
        none => labels[done] is none
      }
    }

    invariant every kind, name in categories {
      first_node(labels, name) < node and every earlier in categories[..kind] {
        first_node(labels, earlier) < first_node(labels, name)
      }
    }

    if label is some(name) {
      if not kind_of.has(name) {
        kind_of[name] = categories.size
        categories.push(name)
      }

      kinds.push(kind_of[name])
    } else {
      kinds.push(none)
    }
  }

  Categorized { graph, categories, kinds }
}

// Returns a node's category, or none if it's unlabeled.
pub fn Categorized.label(self, node: Int) -> Text? {
  require 0 <= node < @graph.node_count

  @categories[try @kinds[node]]
}

// The first node that has a label, or the number of nodes if there's none.
spec fn first_node(labels: [Text?], name: Text) -> Int {
  labels.find_where(label => label == name) else labels.size
}
