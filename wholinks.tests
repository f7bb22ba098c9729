// The statistics of scores that are chosen here, since only this module can make a ShuffleTest from
// them, and the private sets of nodes. The tests in tests/ go through the public calls.

test "a score far below chance is as unusual as one far above" {
  scores = List.filled_by(99, at => F64(at % 3) / 4.0 - 0.25)
  below = ShuffleTest { observed: -0.9, scores }
  above = ShuffleTest { observed: 0.9, scores }
  expect below.p_value(:low) == 0.01 and below.p_value(:high) == 1.0
  expect above.p_value(:high) == 0.01 and above.p_value(:low) == 1.0
  expect below.p_value(:either) == 0.02 and above.p_value(:either) == 0.02
}

test "a z-score is negative below the mean, and positive above it" {
  (observed, z) = each((2.0, -1.5), (5.0, 0.0), (9.0, 2.0))
  expect ShuffleTest { observed, scores: [7.0, 3.0, 5.0] }.z_score() == z
}

// Each pair is the distance from the lowest score to the highest, and the limit for ties then.
const limits = [
  (100.0, 1e-9),
  (1.0, 1e-9),
  (0.5, 5e-10),
  (1e-3, 1e-12),
  (1e-6, 1e-14),
  (1e-13, 1e-14),
]

test "a shuffle ties with the real labels up to the limit, and no further" {
  (spread, limit) = each(limits)
  (sign, tail) = each((1.0, Tail.low), (-1.0, Tail.high))
  (share, p) = each((0.0, 3.0 / 4.0), (1.0, 3.0 / 4.0), (1.001, 2.0 / 4.0))
  outcome = ShuffleTest { observed: 0.0, scores: [0.0, sign * share * limit, sign * spread] }
  expect outcome.p_value(tail) == p
}

test "the shuffles tie with each other up to a limit that counts the real labels' score" {
  (spread, limit) = each(limits)
  tied = ShuffleTest { observed: spread, scores: [0.0, limit] }
  expect tied.standard_deviation() == 0.0 and tied.z_score() is none

  apart = ShuffleTest { observed: spread, scores: [0.0, 1.001 * limit] }
  expect apart.standard_deviation() is some(deviation) and deviation > 0.0
  expect apart.z_score() is not none
}

test "scores that are all close together tie up to a gap of 1e-14" {
  gap = each(1e-14, -1e-14, 1e-16, 0.0)
  outcome = ShuffleTest { observed: 0.0, scores: [0.0, gap] }
  expect outcome.p_value(each(Tail.all)) == 1.0
  expect outcome.standard_deviation() == 0.0 and outcome.z_score() is none
  expect ShuffleTest { observed: none, scores: [0.0, gap] }.standard_deviation() == 0.0
}

test "scores any further apart don't tie" {
  (gap, tail) = each((1.001e-14, Tail.low), (-1.001e-14, Tail.high))
  outcome = ShuffleTest { observed: 0.0, scores: [0.0, gap] }
  expect outcome.p_value(tail) == 2.0 / 3.0
  expect outcome.standard_deviation() is some(deviation) and deviation > 0.0
  expect outcome.z_score() is some(z) and z.abs().is_near(0.5.sqrt(), 1e-12)
  expect ShuffleTest { observed: none, scores: [0.0, gap] }.standard_deviation() != 0.0
}

// Adding the limit to the observed score would round it, and let the next float tie.
test "the p-values and the deviation agree on what ties" {
  // Near 0.1, a gap of 1e-14 is 720.6 floats.
  (floats_above, is_tie) = each((720, true), (721, false))
  other = F64.from_bits(0.1.bits() + u64(floats_above))
  outcome = ShuffleTest { observed: 0.1, scores: [0.1, other] }
  expect (outcome.p_value(:low) == 1.0) == is_tie
  expect (outcome.standard_deviation() == 0.0) == is_tie
}

// Scores in thousandths, from a range that's small enough for ties to be common.
type Thousandths = Int where -4 <= it <= 4

fn in_thousandths(
  observed: Thousandths,
  scores: [Thousandths],
  undefined_rounds: u8,
) -> ShuffleTest {
  ShuffleTest {
    observed: F64(observed) / 1000.0,
    scores: scores.map(score => F64(score) / 1000.0),
    undefined_rounds,
  }
}

test "p-values follow the observed score's rank among all the arrangements" (
  observed: Thousandths,
  scores: List<Thousandths>,
  undefined_rounds: u8,
) {
  outcome = in_thousandths(observed, scores, undefined_rounds)
  if scores.is_empty() {
    expect Tail.all.all(tail => outcome.p_value(tail) is none)
    return
  }

  ranked = (scores + [observed]).sorted()
  low = F64(ranked.partition_point(score => score <= observed)) / F64(ranked.size)
  high = F64(ranked.size - ranked.partition_point(score => score < observed)) / F64(ranked.size)
  expect outcome.p_value(:low) == low and outcome.p_value(:high) == high
  expect outcome.p_value(:either) == min(1.0, 2.0 * min(low, high))
}

test "the mean, deviation and z-score agree with sums of whole numbers" (
  observed: Thousandths,
  scores: List<Thousandths>,
  undefined_rounds: u8,
) {
  outcome = in_thousandths(observed, scores, undefined_rounds)
  n = scores.size
  sum = scores.sum(score => Int(score))
  spread = n * scores.sum(score => Int(score) * score) - sum * sum
  if n > 0 {
    expect outcome.mean() is some(mean) and (mean * 1000.0).is_near(F64(sum) / F64(n), 1e-12)
  }

  if spread == 0 {
    expect outcome.z_score() is none
    return
  }

  expected = (F64(spread) / F64(n * (n - 1))).sqrt()
  expect outcome.standard_deviation() is some(deviation)
    and (deviation * 1000.0).is_near(expected, 1e-12)
  expect outcome.z_score() is some(z)
    and z.is_near(F64(n * observed - sum) / F64(n) / expected, 1e-12)
}

test "two sets of nodes share what two lists of flags do" (changes: List<(Bool, u8, Bool)>) {
  var sets = [NodeSet.empty(256), NodeSet.empty(256)], flags = [[false; 256]; 2]
  for node in 0..256 by 3 {
    sets[0].set(node, true)
    flags[0][node] = true
  }

  for (which, node, value) in changes {
    sets[Int(which)].set(node, value)
    flags[Int(which)][node] = value
  }

  for (a, b) in [(0, 0), (0, 1), (1, 1)] {
    both = List.filled_by(256, node => flags[a][node] and flags[b][node])
    expect sets[a].count_shared(sets[b]) == both.count(is_shared => is_shared)
  }
}
