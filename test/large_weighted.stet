// Checks and times each job on large weighted graphs whose answers are known.
import random
import wholinks { Categorized, Graph, Measured }
import ./helpers { confirm, confirm_scores, half_within_kinds, labels, timed }

fn sparse(node_count: Size) {
  var rng = random.new(1)
  edges = half_within_kinds(node_count, edit rng)
  Console.print("A weighted graph of {node_count} nodes and {edges.size} edges")
  graph = timed("  graph", () => Graph.weighted(:directed, node_count, edges))
  kinds = Categorized.new(graph, labels(node_count, 10))
  confirm("table", timed("  table", () => kinds.mixing()).labeled_weight == F64(2 * node_count))
  confirm_scores(kinds, 0.75, 1, edit rng)

  // A quarter of the paths have two heavy steps.
  strong = timed("  every open path", () => {
    var count = 0
    for node in 0..node_count {
      count += kinds.open_paths(node).count(path => path.strength == 0.3)
    }

    count
  })

  confirm("strengths", (F64(strong) / F64(node_count)).is_near(25.0, 0.5))
}

// A running total would round away every light edge here.
fn swamped(light_edges: Size) {
  Console.print("Three heavy edges and {light_edges} light ones")
  var edges: List<(Int, Int, F64)> = [(0, 0, 1.0), (1, 1, 1.0), (0, 1, 1.0)]
  edges.grow_by(light_edges, (0, 1, 1e-16))
  graph = Graph.weighted(:undirected, 2, edges)
  crossing = 1.0 + F64(light_edges) * 1e-16
  expected = (2.0 - crossing) / (2.0 + crossing)
  by_kind = timed("  categories", () => Categorized.new(graph, labels(2, 2)).assortativity())
  by_size = timed("  numbers", () => Measured.new(graph, [0.1, 0.7]).assortativity())
  for actual in [by_kind, by_size] {
    confirm("score", actual is some(score) and score.is_near(expected, 1e-14))
  }
}

fn main() {
  sparse(1_000_000)
  swamped(10_000_000)
}
