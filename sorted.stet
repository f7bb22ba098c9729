// Helpers for sorted lists of nodes.

part of wholinks

fn without_repeats(take nodes: List<Int>) -> List<Int> {
  proved require nodes.is_sorted()
  claim is_rising(result) and result == (old nodes).deduped()
  claim every node: Int { result.has(node) == (old nodes).has(node) }

  nodes.dedup()
  nodes
}

// Says whether a sorted list has a node, by binary search.
fn is_listed(nodes: [Int], node: Int) -> Bool {
  proved require is_rising(nodes)
  claim result == nodes.has(node)

  nodes.get(position_in(nodes, node)) == node
}

// Finds where a node is in a sorted list, or where it would go.
fn position_in(nodes: [Int], node: Int) -> Int { nodes.partition_point(other => other < node) }

// Counts how often each of `others` is in a sorted list.
fn repeat_counts(others: [Int], reached: [Int]) -> List<F64> {
  proved require reached.is_sorted()
  claim result.size == others.size
  claim every at, other in others { is_float_of(result[at], reached.count_of(other)) }

  prove every other in others {
    other == Int.max_value()
      or position_in(reached, other + 1) - position_in(reached, other) == reached.count_of(other)
  } by {
    if other < Int.max_value() { run_is_between_positions(reached, other) }
  }

  others.map(other => F64(position_in(reached, other + 1) - position_in(reached, other)))
}

// Sorted, and without repeats.
spec fn is_rising(nodes: [Int]) -> Bool {
  every i in 0..nodes.size {
    every j in 0..i { nodes[j] < nodes[i] }
  }
}
