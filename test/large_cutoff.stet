// Checks and times brokerage with a cutoff and without, on large graphs whose answers are known.
import random
import wholinks { Categorized, Cutoff, Graph }
import ./helpers { confirm, labels, timed }

fn paths(network: Categorized, cutoff: F64) -> Int {
  timed("  cutoff {cutoff}", () => network.total_brokerage(Cutoff(cutoff))).total()
}

// Each node has five heavy links and five light ones, so a quarter of the paths have no light step.
fn sparse(node_count: Size) {
  var rng = random.new(1)
  edges =
    List.filled_by(10 * node_count, at => (at / 10, rng.below(node_count), [0.1, 0.3][at % 2]))
  Console.print("A weighted graph of {node_count} nodes and {edges.size} edges")
  kinds = Categorized.new(Graph.weighted(:directed, node_count, edges), labels(node_count, 10))
  confirm("paths at the lightest weight", paths(kinds, 0.0) == paths(kinds, 0.1))
  confirm("heavy paths", (F64(paths(kinds, 0.3)) / F64(node_count)).is_near(25.0, 0.5))
}

// One leaf in a thousand weighs 10, and the rest weigh 1 and 2 in turn.
fn star(leaves: Size) {
  Console.print("A weighted star of {leaves} leaves")
  edges = List.filled_by(
    leaves,
    leaf => (0, leaf + 1, if leaf % 1000 == 1 { 10.0 } else { F64(1 + leaf % 2) }),
  )
  kinds = Categorized.new(Graph.weighted(:undirected, leaves + 1, edges), labels(leaves + 1, 10))
  for (cutoff, kept) in [(0.0, leaves), (2.0, leaves / 2), (10.0, leaves / 1000)] {
    confirm("paths", paths(kinds, cutoff) == kept * (kept - 1))
  }

  listed = timed("  the hub's list at 10", () => kinds.open_paths(0, Cutoff(10.0)))
  confirm("list", listed.size == kinds.brokerage(Cutoff(10.0))[0].total())
}

// Each node links heavily to the next `heavy` nodes round a ring, and lightly to all the others.
// The light edges close many paths of two heavy ones, and a cutoff mustn't open those.
fn complete(node_count: Size, heavy: Int) {
  Console.print("A complete graph of {node_count} nodes, each with {heavy} heavy edges")
  edges = List.filled_by(node_count * node_count, at => {
    (source, gap) = (at / node_count, at % node_count)
    (source, (source + gap) % node_count, if gap <= heavy { 2.0 } else { 1.0 })
  })

  kinds = Categorized.new(Graph.weighted(:directed, node_count, edges), labels(node_count, 10))
  for cutoff in [0.0, 1.0, 2.0] { confirm("paths", paths(kinds, cutoff) == 0) }
}

fn main() {
  sparse(1_000_000)
  star(1_000_000)
  complete(500, 60)
}
