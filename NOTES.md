# Notes

## Rules that must always hold
1. Every edge that I supply is counted exactly once, in the cell for the kinds at its ends, and so
   is its weight. An edge with an unlabeled end is tallied separately, and never affects a score,
   however heavy.
2. A node gets credit as a broker only for an open path, whose ends have no direct edge in that
   direction, not even one below my cutoff. Each open path is listed and credited once, in one role,
   unless it has a weak step. Then it's never listed or counted, in any round of a test, and that's
   all that a cutoff does. A step is weak if it falls short of the cutoff by more than one part in
   1e15 of the cutoff, so never if its weights, written as decimals, add up to the cutoff or more.
3. A score with no variation behind it is reported as undefined, and never as 0, NaN or noise. Any
   other is a real number, whatever the weights.
4. Whole-number weights give the same scores, cell weights and strengths as repeating each edge that
   many times, with scores equal to within 1e-9.
5. A shuffle only moves my labels around. It loses none, invents none and leaves the edges and their
   weights alone. Chance comes from my random numbers alone, so the same numbers give the same
   result.
6. Shuffles that differ only by the rounding of their scores tie, so they never give a z-score made
   of noise. The one exception is a test of very few rounds, in which the real labels and every
   shuffle happen to tie on paper. Rounding can then leave their scores more than 1e-14 apart, and
   README.md warns of it.

## Other rules
- The printed table has a row and a column for unlabeled nodes only if some edge has such an end.
  They come last.
- Printed weights are rounded to the nearest, with a tie going up, and may have any number of
  decimals. An undirected table stays blank below its diagonal, with no "-" there.
- A cutoff of -0.0 is accepted, and leaves nothing out.
- A shuffle of k labeled nodes asks for numbers below k, k - 1 and so on down to 2. Each round of a
  test shuffles what the last one left. Changing either would change the results for a known seed.
- In the test of a single broker, its own category is shuffled too.
- The shuffles' standard deviation divides by one less than their number.
- If the real labels' score is undefined, the limit for ties comes from the shuffles' scores alone.
