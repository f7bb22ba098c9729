# Notes

## Open questions about the spec
- **What is "no variation" for categories?** Here it's the same as for numbers: the sources all
  share a category, or the targets do. Newman's formula then gives 0 or 0/0, whatever they link to.
  The alternative is to report that 0, as NetworkX does, and call only 0/0 undefined.
- **How does brokerage work without directions?** An undirected edge runs both ways, so an open path
  is counted once from each end. A node is then a gatekeeper as often as it's a representative, and
  one path within a category earns 2 as a coordinator. The alternative is to count each path once,
  and merge those two roles.
- **Do unlabeled nodes take part in a shuffle?** No. Labels move among the labeled nodes, so every
  shuffle is scored on the same edges as the real labels. The alternative is to move the gaps too.
- **How close are two scores that tie?** Within 1e-9, so that rounding never makes a pattern look
  rare. A huge outlier can squeeze real differences below that: on a ring of 100 nodes with numbers
  up to 50, p is 0.001 if one node has 1e9, and 1 if it has 1e12. A tighter limit would see those,
  but miss more ties among rounded inputs.

## Rules that must always hold
1. Every edge that I supply is counted exactly once, in the cell for the kinds at its ends.
2. An edge with an unlabeled end is tallied separately, and never affects a score.
3. A node gets credit as a broker only when the two ends have no direct edge in that direction. Each
   such path is credited once, in one role.
4. A score with no variation behind it is reported as undefined, and never as 0, NaN or noise.
5. A shuffle only moves my labels around. It loses none, invents none and leaves the edges alone.
6. Chance comes from my random numbers alone, so the same numbers give the same result.

## Other rules
- Categories are listed in the order that they first appear among the nodes, even if they have no
  edges.
- The printed table has a row and a column for unlabeled nodes only if some edge has such an end.
  They come last, which is all that tells them from a category that's named "(unlabeled)".
- A shuffle of k labeled nodes asks for numbers below k, k - 1 and so on down to 2. Each round of a
  test shuffles what the last one left. Changing either would change the results for a known seed.
- In the test of a single broker, its own category is shuffled too.
- The shuffles' standard deviation divides by one less than their number, and is 0 if they all tie.
