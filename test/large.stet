// Checks and times each job on large graphs whose answers are known.
import random
import wholinks { Categorized, Graph }
import ./helpers { confirm, confirm_scores, half_within_kinds, labels, timed }

fn sparse(node_count: Size) {
  var rng = random.new(1)
  edges = half_within_kinds(node_count, edit rng).map(edge => (edge.0, edge.1))
  Console.print("A random graph of {node_count} nodes and {edges.size} edges")
  graph = timed("  graph", () => Graph.new(:directed, node_count, edges))
  kinds = Categorized.new(graph, labels(node_count, 10))
  confirm("table", timed("  table", () => kinds.mixing()).labeled_edges == edges.size)
  confirm_scores(kinds, 0.5, 3, edit rng)

  paths = timed("  brokerage", () => kinds.total_brokerage()).total()
  confirm("paths", (F64(paths) / F64(node_count)).is_near(100.0, 1.0))
}

// Every node has a category of its own, and the hub is a liaison between each two others.
fn star(leaves: Size) {
  Console.print("A star of {leaves} leaves")
  graph = Graph.new(:undirected, leaves + 1, List.filled_by(leaves, leaf => (0, leaf + 1)))
  kinds = Categorized.new(graph, labels(leaves + 1, leaves + 1))
  confirm("links", timed("  table", () => kinds.mixing().links()).size == leaves)
  counts = timed("  brokerage", () => kinds.brokerage())
  confirm("liaisons", counts[0].of_role(:liaison) == leaves * (leaves - 1))
}

// Every path is closed, which is the most work for this many edges.
fn complete(node_count: Size) {
  Console.print("A complete graph of {node_count} nodes")
  edges = List.filled_by(node_count * node_count, at => (at / node_count, at % node_count))
  kinds = Categorized.new(Graph.new(:directed, node_count, edges), labels(node_count, 10))
  confirm("paths", timed("  brokerage", () => kinds.total_brokerage()).total() == 0)
}

// Every path is open, but finding that out is as much work as if they were closed.
fn two_sided(side: Size) {
  Console.print("Two fully linked sides of {side} nodes")
  edges = List.filled_by(side * side, at => (at / side, side + at % side))
  kinds = Categorized.new(Graph.new(:undirected, 2 * side, edges), labels(2 * side, 10))
  paths = timed("  brokerage", () => kinds.total_brokerage()).total()
  confirm("paths", paths == 2 * side * side * (side - 1))
}

fn main() {
  sparse(1_000_000)
  star(1_000_000)
  complete(1000)
  two_sided(1000)
}
