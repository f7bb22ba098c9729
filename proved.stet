// Rules that span several calls. They're proved through the public calls, as a user would make
// them.
import ./wholinks { Categorized }

// Looking up the labels of any two nodes gives the number of edges between those labels.
pub proof fn counts_by_name_are_right(network: Categorized, a: Int, b: Int) {
  require 0 <= a < network.graph.node_count, 0 <= b < network.graph.node_count
  claim network.mixing().count(network.label(a), network.label(b))
    == network.graph.edges.count(edge => {
      ends = (network.label(edge.0), network.label(edge.1))
      ends == (network.label(a), network.label(b))
        or (network.graph.direction is :undirected and ends == (network.label(b), network.label(a)))
    })
}
