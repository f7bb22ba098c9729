# Notes

## Open questions about the spec
1. Should a test of very few rounds have a wider limit for ties? Two arrangements that tie on paper
   can score more than 1e-14 apart: by 7e-13 with numbers such as 2020.1, which floats can't hold
   exactly, and by 2e-14 with an outlier and three million edges. That only matters if the real
   labels and every shuffle happen to tie on paper, since any real difference raises the limit. Such
   a test gives a z-score made of noise, against rule 11. Of 200,000 tiny graphs with such numbers,
   279 had a z-score or a p-value affected in 5 rounds, and none in 20 or 99. The limit and the
   scores are both as the owner set them, so for now README.md warns of it.

## Rules that must always hold
1. Every edge that I supply is counted exactly once, in the cell for the kinds at its ends. Its
   weight is counted exactly once too, in the same cell.
2. An edge with an unlabeled end is tallied separately, and never affects a score, however heavy.
3. A node gets credit as a broker only when the two ends have no direct edge in that direction. Each
   such path is credited once, in one role, unless a cutoff leaves it out. A direct edge closes a
   path however little it weighs, even if it's below the cutoff.
4. A score with no variation behind it is reported as undefined, and never as 0, NaN or noise. Any
   other is a real number, whatever the weights.
5. A shuffle only moves my labels around. It loses none, invents none and leaves the edges and their
   weights alone.
6. Chance comes from my random numbers alone, so the same numbers give the same result.
7. Whole-number weights give the same scores, cell weights and strengths as repeating each edge that
   many times, with scores equal to within 1e-9.
8. A path with a weak step is never listed or counted, in any role or any round of a test. A step is
   weak if it falls short of my cutoff by more than one part in 1e15 of the cutoff. Each node's
   counts are those of its listed paths.
9. A cutoff changes neither the table, nor an assortativity score, nor the shuffles that I get.
10. A step whose weights, written as decimals, add up to my cutoff or more is never weak.
11. Shuffles that differ only by the rounding of their scores tie, so they never give a z-score made
    of noise.

## Other rules
- A score is undefined if either end doesn't vary: the sources all share a label, or the targets do.
- An undirected path counts from each end, so one path within a category earns 2 as a coordinator.
- Unlabeled nodes stay out of shuffles, so every shuffle is scored on the same edges.
- If the real labels' score is undefined, the limit for ties comes from the shuffles' scores alone.
- Without weights, a cell or a step weighs its number of edges, so repeats add to a path's strength.
- A cutoff of -0.0 is accepted, and leaves nothing out.
- Categories are listed in the order that they first appear among the nodes, even if they have no
  edges.
- The printed table has a row and a column for unlabeled nodes only if some edge has such an end.
  They come last.
- Printed weights are rounded to the nearest, with a tie going up, and may have any number of
  decimals. An undirected table stays blank below its diagonal, with no "-" there.
- A shuffle of k labeled nodes asks for numbers below k, k - 1 and so on down to 2. Each round of a
  test shuffles what the last one left. Changing either would change the results for a known seed.
- In the test of a single broker, its own category is shuffled too.
- The shuffles' standard deviation divides by one less than their number, and is 0 if they all tie.
