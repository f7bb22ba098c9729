// A set of nodes with one bit for each, so that two sets are compared 64 nodes at a time. Stet's
// own `bitset` makes no claim about its counts, and the proofs of brokerage need one.

part of wholinks

type NodeSet { words: List<u64> }

fn word_count(node_count: Size) -> Size { node_count.ceil_div(64) }

fn NodeSet.empty(node_count: Size) -> NodeSet {
  claim result.is_for(node_count) and every node: Int { not result.has(node) }

  NodeSet { words: List.filled(word_count(node_count), u64(0)) }
}

fn NodeSet.set(edit self, node: Int, value: Bool) {
  proved require 0 <= node < 64 * @words.size
  claim @words.size == old @words.size
  claim every other: Int {
    @has(other) == if other == node { value } else { (old self).has(other) }
  }

  @words[node / 64] = with_bit(@words[node / 64], node % 64, value)
}

fn with_bit(word: u64, bit: Int, value: Bool) -> u64 {
  proved require 0 <= bit < 64
  claim every other in 0..64 {
    has_bit(result, other) == if other == bit { value } else { has_bit(word, other) }
  }

  if value { word | (u64(1) << bit) } else { word & ~(u64(1) << bit) }
}

fn NodeSet.count_shared(self, other: NodeSet) -> Int {
  proved require @words.size == other.words.size
  claim result == shared_nodes(self, other)

  var shared = 0
  for at, word in @words {
    proof a_word_counts_its_shared_nodes(self, other, at)
    shared += (word & other.words[at]).count_ones()
  }

  shared
}

// The claims above are written in terms of these definitions.

spec fn NodeSet.is_for(self, node_count: Int) -> Bool { @words.size == node_count.ceil_div(64) }

spec fn NodeSet.has(self, node: Int) -> Bool {
  opaque
  0 <= node < 64 * @words.size and has_bit(@words[node / 64], node % 64)
}

spec fn shared_nodes(a: NodeSet, b: NodeSet) -> Int { shared_below(a, b, 64 * a.words.size) }

spec fn shared_below(a: NodeSet, b: NodeSet, limit: Int) -> Int {
  range_list(0, limit).count(node => a.has(node) and b.has(node))
}

spec fn has_bit(word: u64, bit: Int) -> Bool { 0 <= bit < 64 and ((word >> bit) & 1) == 1 }
