// Measures whether nodes link to their own kind, which nodes broker between groups, and how unusual
// the pattern is when labels are shuffled.

pub module

part network

// Why some input was refused. Edges and nodes are numbered from 0, in the order they were given.
pub type Problem = node_out_of_range(Int, Int) | unknown_name(Int, Text) | repeated_name(Text)

Problem is Shown {
  fn text(self) -> Text {
    match self {
      :node_out_of_range(edge, node) => "edge {edge} uses node {node}, which isn't in the graph"
      :unknown_name(edge, name) => "edge {edge} uses the name \"{name}\", which no node has"
      :repeated_name(name) => "two nodes are named \"{name}\""
    }
  }
}
