// The README's example of weights and cutoffs.
import wholinks { Categorized, Cutoff, Graph }

fn main() {
  citations = [
    (0, 1, 90.0),
    (1, 0, 60.0),
    (2, 3, 40.0),
    (0, 2, 2.0),
    (1, 3, 3.0),
    (3, 0, 5.0),
    (4, 0, 7.5),
  ]
  graph = Graph.weighted(:directed, 5, citations)
  fields = Categorized.new(graph, ["biology", "biology", "physics", "physics", none])
  Console.print(fields.mixing().weights_text(1))
  Console.print("assortativity {fields.assortativity()?.to_fixed(3) else "undefined"}")
  for path in fields.open_paths(3) {
    Console.print("{path.source} to {path.target} through 3: {path.role}, strength {path.strength}")
  }

  for weight in [0.0, 5.0, 8.0] {
    Console.print("cutoff {weight}: {fields.total_brokerage(Cutoff.new(weight)).total()} paths")
  }
}
