// Moves labels among the labeled nodes, using the caller's random numbers.

part of wholinks

// Shuffles the categories among the nodes that have one. `below(n)` has to return a number from 0
// to n - 1, each equally likely, as in `n => rng.below(n)`. With k labeled nodes, it's called for
// k, k - 1 and so on down to 2. If it fails or returns something else, nothing changes.
pub fn Categorized.shuffle<E>(edit self, below: fn(Int) -> Int fails E) fails Problem | E
    uses nothing {
  claim identical(@graph, old @graph) and @categories == old @categories
  claim is_shuffle_of(@kinds, old @kinds)
  claim if fails { identical(self, old self) }

  @kinds = shuffled(@kinds, below)
}

// Shuffles the numbers among the nodes that have one, in the same way as `Categorized.shuffle`.
pub fn Measured.shuffle<E>(edit self, below: fn(Int) -> Int fails E) fails Problem | E
    uses nothing {
  claim identical(@graph, old @graph)
  claim is_shuffle_of(@values, old @values)
  claim if fails { identical(self, old self) }

  @values = shuffled(@values, below)
}

// A Fisher-Yates shuffle of the labeled positions. Changing how it draws would change the results
// that people have recorded for their seeds.
fn shuffled<T: Plain, E>(labels: [T?], below: fn(Int) -> Int fails E) -> List<T?>
    fails Problem | E {
  claim if succeeds { is_shuffle_of(result, labels) }

  var labeled = List<Int>()
  for node, label in labels {
    invariant every at in labeled { 0 <= at < labels.size and labels[at] is not none }

    if label is not none { labeled.push(node) }
  }

  var moved = copy labels
  for last in reverse 1..labeled.size {
    pick = below(last + 1)
    if not (0 <= pick <= last) { fail Problem.bad_random_number(pick, last + 1) }
    moved.swap(labeled[pick], labeled[last])
  }

  moved
}

// The same labels are there, as often as before, and the same nodes are unlabeled.
spec fn is_shuffle_of<T: Exact>(after: [T?], before: [T?]) -> Bool {
  is_permutation(after, before)
    and after.size == before.size
    and every node in 0..before.size { (after[node] is none) == (before[node] is none) }
}
