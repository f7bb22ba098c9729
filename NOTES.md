# Notes

## Open questions about the spec
- **What is "no variation" for categories?** Here it means that every end of every labeled edge has
  the same category, which is where Newman's formula is 0/0. If just the sources of a directed graph
  share a category, or just the targets, the score is 0, as it is in NetworkX. That 0 says little,
  since no other wiring was possible. For numbers, no variation at either end makes it undefined.
- **How does brokerage work without directions?** An undirected edge runs both ways, so an open path
  is counted once from each end. A node is then a gatekeeper as often as it's a representative.
- **Do unlabeled nodes take part in a shuffle?** No. Labels move among the labeled nodes, so every
  shuffle is scored on the same edges as the real labels.

## Rules that must always hold
1. Every edge that I supply is counted exactly once, in the cell for the kinds at its ends.
2. An edge with an unlabeled end is tallied separately, and never affects a score.
3. A node gets credit as a broker only when the two ends have no direct edge in that direction. Each
   such path is credited once, in one role.
4. A score with no variation behind it is reported as undefined, and never as 0, NaN or noise.
5. A shuffle only moves my labels around. It loses none, invents none and leaves the edges alone.
6. Chance comes from my random numbers alone, so the same numbers give the same result.
