# Reviews

## 2027-01-08, at 68b3a45

I found no wrong answer and no panic, and one bug of speed.

### What I tried
All of it was from a separate project that added the package with `stet add`.
- 20,000 random graphs of up to 30 nodes, against a model in exact fractions: tables, printed
  weights, both scores, paths, counts, and every round and statistic of the four shuffle tests. They
  had loops, repeats, hubs, unlabeled nodes, no nodes, many ties, weights at both limits, numbers
  from 5e-324 to the largest float, -0.0, and cutoffs equal to an edge's weight. All agreed.
- Odd category names, bad nodes, names, weights, cutoffs and random numbers, and forging a `Cutoff`
  or editing a graph from outside. The README's two examples print what it shows.
- Times with and without cutoffs for stars, power-law, dense and layered graphs, three million
  repeated edges and a million categories.

### Bug: a shuffle test of brokerage takes five minutes on a table of 500 journals
- **Input.** With `rng = random.new(1)`, for each `a` and then each `b` in `0..500`, add the directed
  edge `(a, b)` if `rng.below(2) == 0`. That's 124,922 edges. Give node `v` the category
  `"k{v % 10}"`, and call `test_brokerage(999, n => rng.below(n))`.
- **Right answer.** The same counts, in seconds. This is a small citation table, with the README's
  usual number of rounds. A ten-line C program on one core, given the same edges and random numbers,
  got the same counts for the five labeled roles in all 999 rounds in 1.3 s.
- **What it did.** It took 304 s in a `stet build`, and 275 s on another such graph. The README does
  warn that dense graphs are slow.

### For the owner to decide
1. **The 1e-9 limit for ties can hide a real pattern, with no warning in the result.** Take two
   undirected rings, of nodes 0–19 and 20–39, with weights of 1 and each node's number as its value.
   Add loops of weight W on nodes 0 and 20. With W = 1e6, 999 rounds give p = 0.001 for `:high`. With
   1e10 they give 0.064, and with 1e12 they give 0.86, though every shuffle still scores below the
   real labels. README.md and NOTES.md name this gap. Should a result say that it rests on near ties?
2. **Decimal weights that add up to the cutoff on paper can fall below it.** With edges 0→1 of 0.01
   and 0.09, and 1→2 of 1, a cutoff of 0.1 silently drops the path. So does 0.1 + 0.7 at 0.8, while
   0.4 + 0.4 is kept. Shares of a diet could meet this. NOTES.md names it, but the README says only
   that a step of exactly the cutoff is kept. Should it allow for rounding, or warn of it?
3. **On a hub, a cutoff takes about twice as long, and not "about as long".** On the star of the
   ticket's case 7, 99 rounds of `test_brokerage` take 2.1 s with a cutoff of 0, 4.3 s with 1 and
   3.5 s with 10. Counting a star of a million leaves goes from 0.08 s to 0.2 s with a cutoff that
   keeps every step. Is that near enough?
4. **Different categories can print alike.** `"bio"` and `"bio "` do, and so do a category named
   "(unlabeled)" and the unlabeled nodes, which NOTES.md names. The counts are right, and `count` and
   `links()` tell them apart.

## 2027-01-08, a second review, at 49257e5

I found no new bug. The code hasn't changed since the review above, so its bug and its four
questions are still open.

### What I tried
I looked where that review didn't, mostly from a separate project that added the package.
- **Whether p-values are fair.** On 24,000 random weighted graphs with labels placed at random, all
  four shuffle tests gave p ≤ 0.05 about 5% of the time or less, in each tail. The most was 5.4% of
  4,000, which is within chance.
- **Large known answers.** A star of four million leaves has the right count in every role (up to
  six trillion) and the right score. So does the score of a numbered line of four million edges,
  even with 1.7e15 added to each number. On a complete graph of 1,000 nodes, every shuffle ties,
  with p = 1 and no z-score.
- **Other callers.** 32 tasks that test one graph with different cutoffs get what a loop gets. A
  `below` that reads the same graph or uses `Random` works, as do 0 rounds, 1 round and a broker
  that's listed twice. The compiler refuses to forge or edit a `Measured`, to forge a `ShuffleTest`
  or to read a `Measured` from JSON.
- **Other builds.** `stet release` passes, and so do the package's tests as JavaScript and as Wasm.
- **Time and memory** for undirected graphs, ten million named edges, a million lookups of weights
  and paths, a printed table of 1,000 categories, and a test of every node as a broker.

### For the owner to decide
1. **Ties can hide a pattern long before the "billions of times" that the README warns of.** This
   adds to question 1 above: the effects of a heavy weight and a large number multiply. Take an
   undirected ring of nodes 0–99 with weights of 1, and give every node a loop of weight 100,000,
   as for self-citations. Node `v` has the number `min(v, 100 - v) + 1`, except that node 50 has
   1,000,000. With `random.new(1)` and 999 rounds, every shuffle scores below the real labels, so
   without the limit for ties p would be 0.001 for `:high`. The package gives p = 1 and no z-score.
   With loops of 1, or with 51 on node 50, it gives 0.001. In exact fractions, none of 9,999 other
   shuffles reached the real score. This follows the stated limit of 1e-9, but a user who checks
   her data against the warning would think it safe. Should the limit be tighter, or the warning
   wider?
2. **Testing every node as a broker can take far more memory than the README mentions.** On a
   random directed graph with five edges for each node, `test_brokers` of all 20,000 nodes with
   9,999 rounds took 15.9 GB, and of 100,000 nodes with 999 rounds 5.2 GB. The README's largest
   figure is 2.7 GB, for 100 times the first graph's edges. Many laptops have less than 15.9 GB.
   Should it warn of this, or offer p-values without keeping every round's score?
3. **The README's figures for ten million edges are for a directed graph without hubs, and it
   doesn't say so.** On the same random edges, undirected against directed, brokerage took 8 s
   against 3.6 s. With weights, my whole run took 5.4 GB against 3.5 GB. With both ends of each
   edge drawn as `1,000,000 * rng.float()³`, which makes hubs, undirected brokerage took 27 s, where
   the README says 2 s. The project's own large graph takes 3.5 s here. Should it give a range?
4. **A cutoff that leaves many steps out can be slower, where the README says faster.** Take three
   layers of 2,000 nodes, each linked to all of the next by directed edges. The first layer's edges
   weigh 10, as does a random tenth of the second's, and the rest weigh 1. A cutoff of 5 leaves out
   45% of the steps and 90% of the paths, and `total_brokerage` takes 16 s, against 10 to 12 s with
   a cutoff of 0. As in question 3 above, is that near enough?
