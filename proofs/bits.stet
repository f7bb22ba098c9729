// Why counting bits in bits.stet counts nodes.

part of wholinks

// Counting a word's low bits counts the nodes that they stand for.
proof fn bits_count_their_nodes(word: u64, first: Int, bits: Int, passes: fn(Int) -> Bool) {
  require first >= 0, 0 <= bits <= 64
  require every bit in 0..64 { passes(first + bit) == has_bit(word, bit) }
  decreases bits
  claim range_list(0, first + bits).count(passes)
    == range_list(0, first).count(passes) + count_ones(word, bits)

  if bits > 0 { bits_count_their_nodes(word, first, bits - 1, passes) }
}

proof fn a_word_counts_its_shared_nodes(a: NodeSet, b: NodeSet, at: Int) {
  require 0 <= at < a.words.size, a.words.size == b.words.size
  claim shared_below(a, b, 64 * at + 64)
    == shared_below(a, b, 64 * at) + (a.words[at] & b.words[at]).count_ones()

  word = a.words[at] & b.words[at]
  bits_count_their_nodes(word, 64 * at, 64, node => a.has(node) and b.has(node))
}
