# Reviews

## 2027-01-08, at 68b3a45

I found no wrong answer and no panic, and one bug of speed.

### What I tried
All of it was from a separate project that added the package with `stet add`.
- 20,000 random graphs of up to 30 nodes, against a model in exact fractions: tables, printed
  weights, both scores, paths, counts, and every round and statistic of the four shuffle tests. They
  had loops, repeats, hubs, unlabeled nodes, no nodes, many ties, weights at both limits, numbers
  from 5e-324 to the largest float, -0.0, and cutoffs equal to an edge's weight. All agreed.
- Odd category names, bad nodes, names, weights, cutoffs and random numbers, and forging a `Cutoff`
  or editing a graph from outside. The README's two examples print what it shows.
- Times with and without cutoffs for stars, power-law, dense and layered graphs, three million
  repeated edges and a million categories.

### Bug: a shuffle test of brokerage takes five minutes on a table of 500 journals
- **Input.** With `rng = random.new(1)`, for each `a` and then each `b` in `0..500`, add the directed
  edge `(a, b)` if `rng.below(2) == 0`. That's 124,922 edges. Give node `v` the category
  `"k{v % 10}"`, and call `test_brokerage(999, n => rng.below(n))`.
- **Right answer.** The same counts, in seconds. This is a small citation table, with the README's
  usual number of rounds. A ten-line C program on one core, given the same edges and random numbers,
  got the same counts for the five labeled roles in all 999 rounds in 1.3 s.
- **What it did.** It took 304 s in a `stet build`, and 275 s on another such graph. The README does
  warn that dense graphs are slow.

### For the owner to decide
1. **The 1e-9 limit for ties can hide a real pattern, with no warning in the result.** Take two
   undirected rings, of nodes 0–19 and 20–39, with weights of 1 and each node's number as its value.
   Add loops of weight W on nodes 0 and 20. With W = 1e6, 999 rounds give p = 0.001 for `:high`. With
   1e10 they give 0.064, and with 1e12 they give 0.86, though every shuffle still scores below the
   real labels. README.md and NOTES.md name this gap. Should a result say that it rests on near ties?
2. **Decimal weights that add up to the cutoff on paper can fall below it.** With edges 0→1 of 0.01
   and 0.09, and 1→2 of 1, a cutoff of 0.1 silently drops the path. So does 0.1 + 0.7 at 0.8, while
   0.4 + 0.4 is kept. Shares of a diet could meet this. NOTES.md names it, but the README says only
   that a step of exactly the cutoff is kept. Should it allow for rounding, or warn of it?
3. **On a hub, a cutoff takes about twice as long, and not "about as long".** On the star of the
   ticket's case 7, 99 rounds of `test_brokerage` take 2.1 s with a cutoff of 0, 4.3 s with 1 and
   3.5 s with 10. Counting a star of a million leaves goes from 0.08 s to 0.2 s with a cutoff that
   keeps every step. Is that near enough?
4. **Different categories can print alike.** `"bio"` and `"bio "` do, and so do a category named
   "(unlabeled)" and the unlabeled nodes, which NOTES.md names. The counts are right, and `count` and
   `links()` tell them apart.
