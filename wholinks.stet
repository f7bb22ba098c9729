// Measures whether nodes link to their own kind, which nodes broker between groups, and how unusual
// the pattern is when labels are shuffled.

pub module

import big { Integer }
import math
import unicode

part network
part weights
part sorted
part steps
part categories
part mixing, mixing_weights, mixing_lookups, mixing_text
part scored_edges
part assortativity
part numbers
part cutoff
part paths
part brokerage
part sparse
part bits
part dense
part shuffling
part chance
part proofs/bits, proofs/brokerage, proofs/chance, proofs/cutoff, proofs/dense
part proofs/sparse, proofs/steps

// Why some input was refused. Edges and nodes are numbered from 0, in the order they were given.
pub type Problem =
  | node_out_of_range(edge: Int, node: Int)
  | unknown_name(edge: Int, name: Text)
  | repeated_name(Text)
  | bad_weight(edge: Int)
  | bad_cutoff
  | wrong_label_count(nodes: Int, labels: Int)
  | not_finite(node: Int)
  | unknown_category(Text)
  | bad_random_number(number: Int, limit: Int)

Problem is Shown {
  fn text(self) -> Text {
    match self {
      :node_out_of_range(edge, node) => "edge {edge} uses node {node}, which isn't in the graph"
      :unknown_name(edge, name) => "edge {edge} uses the name \"{name}\", which no node has"
      :repeated_name(name) => "two nodes are named \"{name}\""
      :bad_weight(edge) => "edge {edge} has a weight that isn't from 1e-100 to 1e100"
      :bad_cutoff => "a cutoff has to be a finite number from 0 up"
      :wrong_label_count(nodes, labels) => "the graph has {nodes} nodes, but got {labels} labels"
      :not_finite(node) => "node {node} has a number that isn't finite"
      :unknown_category(name) => "no node has the category \"{name}\""
      :bad_random_number(number, limit) =>
        "a random number had to be from 0 to {limit - 1}, but was {number}"
    }
  }
}
