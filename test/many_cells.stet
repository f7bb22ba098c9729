// Checks and times a weighted graph with as many categories as nodes.
import random
import wholinks { Categorized, Graph }
import ./helpers { confirm, labels, timed }

// Nearly every edge has a cell of its own, which is the most room that a table can take.
fn scattered(node_count: Size) {
  var rng = random.new(1)
  edges = List.filled_by(10 * node_count, at => (at / 10, rng.below(node_count), 0.1))
  Console.print("A weighted graph of {node_count} categories and {edges.size} edges")
  kinds =
    Categorized.new(Graph.weighted(:directed, node_count, edges), labels(node_count, node_count))
  confirm("table", timed("  table", () => kinds.mixing()).labeled_weight == F64(node_count))
  confirm(
    "score",
    timed("  score", () => kinds.assortativity()) is some(score) and score.is_near(0.0, 0.01),
  )
}

fn main() { scattered(1_000_000) }
