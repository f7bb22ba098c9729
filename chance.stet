// Compares a score with those that shuffled labels get.

part of wholinks

// Which scores count as being at least as extreme as the observed one.
pub type Tail = high | low | either

pub type ShuffleTest {
  // The score of the real labels, or none if that's undefined.
  pub readonly observed: F64?,
  // The score of each shuffle that had one, in order.
  pub readonly scores: List<F64> = [],
  // The number of shuffles whose score was undefined. They're left out of the statistics.
  pub readonly undefined_rounds: Int = 0,
}

fn ShuffleTest.record(edit self, score: F64?) {
  match score {
    some(defined) => @scores.push(defined)
    none => @undefined_rounds += 1
  }
}

// Scores that differ by no more than this tie. Two arrangements that score the same on paper can
// differ by rounding, and missing those ties would make a pattern look rarer than it is. But heavy
// weights and large numbers squeeze real differences too, so the limit shrinks with the range of
// the scores, until it nears the rounding of a score between -1 and 1.
fn ShuffleTest.tie_limit(self) -> F64 {
  claim 1e-14 <= result <= 1e-9

  var lowest = @observed else F64.infinity(), highest = @observed else -F64.infinity()
  for score in @scores {
    (lowest, highest) = (min(lowest, score), max(highest, score))
  }

  ((highest - lowest) / 1e9).max_ignoring_nan(1e-14).min_ignoring_nan(1e-9)
}

// Returns the shuffles' mean score, or none if they have no scores.
pub fn ShuffleTest.mean(self) -> F64? {
  if @scores.is_empty() { return none }
  math.exact_sum(@scores) / F64(@scores.size)
}

// Returns the sample standard deviation of the shuffles' scores, which shows how large chance
// effects are. It's exactly 0 if they all tie, and none if there are fewer than two.
pub fn ShuffleTest.standard_deviation(self) -> F64? {
  claim (result is none) == (@scores.size < 2)

  if @scores.size < 2 { return none }
  if (try @scores.max()) - (try @scores.min()) <= @tie_limit() { return 0.0 }

  mean = try @mean()
  gaps = @scores.map(score => score - mean)
  (math.exact_dot(gaps, gaps) / F64(gaps.size - 1)).sqrt()
}

// Returns how many standard deviations the observed score is above the shuffles' mean. It's none if
// that score is undefined, or the shuffles' scores don't vary.
pub fn ShuffleTest.z_score(self) -> F64? {
  claim (result is none)
    == (@observed is none or @standard_deviation() is none or @standard_deviation() == 0.0)

  // Shuffles that all score the same never give a number, however their mean is rounded.
  claim if @scores.all(score => score.is_finite() and score == @scores[0]) { result is none }

  deviation = try @standard_deviation()
  if deviation == 0.0 { return none }
  ((try @observed) - (try @mean())) / deviation
}

// Returns the share of arrangements whose score is at least as extreme as the observed one. The
// real labels count as one of them, so it's never 0. For `:either`, it's twice the smaller tail, up
// to 1. It's none if the observed score is undefined, or the shuffles have no scores.
pub fn ShuffleTest.p_value(self, tail: Tail) -> F64? {
  claim (result is none) == (@observed is none or @scores.is_empty())
  claim if result is some(p) { 0.0 < p <= 1.0 }

  observed = try @observed
  if @scores.is_empty() { return none }

  limit = @tie_limit()
  high = 1 + @scores.count(score => observed - score <= limit)
  low = 1 + @scores.count(score => score - observed <= limit)
  arrangements = 1 + @scores.size
  extreme = match tail {
    :high => high
    :low => low
    :either => min(2 * min(high, low), arrangements)
  }

  F64(extreme) / F64(arrangements)
}

// Scores the real labels, and then `rounds` shuffles of a copy of them. Each round shuffles what
// the last one left, by `shuffle(below)`.
pub fn Categorized.test_assortativity<E>(
  self,
  rounds: Size,
  below: fn(Int) -> Int fails E,
) -> ShuffleTest fails Problem | E uses nothing {
  claim if succeeds { result.scores.size + result.undefined_rounds == rounds }
  claim if succeeds { identical(result.observed, @assortativity()) }
  claim if succeeds {
    (result.undefined_rounds == 0 or @is_shuffled_score(none))
      and every score in result.scores { @is_shuffled_score(score) }
  }

  var outcome = ShuffleTest { observed: @assortativity() }, network = copy self
  for _ in 0..rounds {
    invariant network.is_arrangement_of(self)

    network.shuffle(below)
    outcome.record(network.assortativity())
  }

  outcome
}

// Does the same as `Categorized.test_assortativity`, for numbers.
pub fn Measured.test_assortativity<E>(
  self,
  rounds: Size,
  below: fn(Int) -> Int fails E,
) -> ShuffleTest fails Problem | E uses nothing {
  claim if succeeds { result.scores.size + result.undefined_rounds == rounds }
  claim if succeeds { identical(result.observed, @assortativity()) }
  claim if succeeds {
    (result.undefined_rounds == 0 or @is_shuffled_score(none))
      and every score in result.scores { @is_shuffled_score(score) }
  }

  var outcome = ShuffleTest { observed: @assortativity() }, network = copy self
  for _ in 0..rounds {
    invariant network.is_arrangement_of(self)

    network.shuffle(below)
    outcome.record(network.assortativity())
  }

  outcome
}

// Compares the whole graph's count for each role with its counts in `rounds` shuffles. A cutoff
// applies to the real labels and to every shuffle.
pub fn Categorized.test_brokerage<E>(
  self,
  rounds: Size,
  below: fn(Int) -> Int fails E,
  cutoff: Cutoff = no_cutoff,
) -> Map<Role, ShuffleTest> fails Problem | E uses nothing {
  claim if succeeds { @are_tests_of_credit(result, none, rounds, cutoff) }

  var outcomes = tests_by_role(@total_brokerage(cutoff)), network = copy self
  for round in 0..rounds {
    invariant @are_tests_of_credit(outcomes, none, round, cutoff)

    network.shuffle(below)
    counts = network.total_brokerage(cutoff)
    proof credit_is_from_a_shuffle(self, network, none, cutoff, counts)
    record_by_role(edit outcomes, counts)
  }

  outcomes
}

// Does the same for each of `brokers`, in one series of shuffles. A broker's own category is
// shuffled along with the rest.
pub fn Categorized.test_brokers<E>(
  self,
  brokers: [Int],
  rounds: Size,
  below: fn(Int) -> Int fails E,
  cutoff: Cutoff = no_cutoff,
) -> List<Map<Role, ShuffleTest>> fails Problem | E uses nothing {
  require every broker in brokers { 0 <= broker < @graph.node_count }
  claim if succeeds {
    result.size == brokers.size
      and every at, broker in brokers { @are_tests_of_credit(result[at], broker, rounds, cutoff) }
  }

  var counter = PathCounter.new(self), network = copy self
  var outcomes = brokers.map(broker => {
    // Each count leaves the counter ready for the next broker.
    invariant counter.is_clear_for(self)

    tests_by_role(counter.count_through(self, broker, cutoff))
  })

  for round in 0..rounds {
    // A shuffle keeps the graph and the categories, so one counter serves every round.
    invariant network.is_arrangement_of(self)
    invariant counter.is_clear_for(self) and outcomes.size == brokers.size
    invariant every i, tests in outcomes { @are_tests_of_credit(tests, brokers[i], round, cutoff) }

    network.shuffle(below)
    for at, broker in brokers {
      invariant counter.is_clear_for(self) and outcomes.size == brokers.size

      // The brokers that are done have one more round than the rest.
      invariant every i in 0..at {
        @are_tests_of_credit(outcomes[i], brokers[i], round + 1, cutoff)
      }

      invariant every i in at..brokers.size {
        @are_tests_of_credit(outcomes[i], brokers[i], round, cutoff)
      }

      counts = counter.count_through(network, broker, cutoff)
      proof credit_is_from_a_shuffle(self, network, broker, cutoff, counts)
      record_by_role(edit outcomes[at], counts)
    }
  }

  outcomes
}

fn tests_by_role(observed: RoleCounts) -> Map<Role, ShuffleTest> {
  claim every role: Role {
    result.get(role) is some(outcome)
      and identical(outcome.observed, some(F64(observed.of_role(role))))
      and outcome.scores.is_empty()
      and outcome.undefined_rounds == 0
  }

  Map.of(Role.all, role => (role, ShuffleTest { observed: F64(observed.of_role(role)) }))
}

fn record_by_role(edit outcomes: Map<Role, ShuffleTest>, counts: RoleCounts) {
  claim every role: Role {
    if (old outcomes).get(role) is some(before) {
      outcomes.get(role) is some(after)
        and identical(after.observed, before.observed)
        and after.undefined_rounds == before.undefined_rounds
        and identical(after.scores, before.scores + [F64(counts.of_role(role))])
    }
  }

  for role in Role.all { outcomes[role].record(F64(counts.of_role(role))) }
}

// The claims above are written in terms of these definitions.

// In each role, the observed score is the credit that's due, and each round's is what's due after
// some shuffle. With no broker, that's the credit of the whole graph.
spec fn Categorized.are_tests_of_credit(
  self,
  outcomes: Map<Role, ShuffleTest>,
  broker: Int?,
  rounds: Int,
  cutoff: Cutoff,
) -> Bool {
  every role: Role {
    outcomes.get(role) is some(outcome)
      and outcome.observed is some(observed)
      and @is_credit(observed, broker, role, cutoff)
      and outcome.scores.size == rounds
      and outcome.undefined_rounds == 0
      and every score in outcome.scores { @is_shuffled_credit(score, broker, role, cutoff) }
  }
}

spec fn Categorized.is_shuffled_credit(
  self,
  score: F64,
  broker: Int?,
  role: Role,
  cutoff: Cutoff,
) -> Bool {
  opaque
  any other: Categorized {
    other.is_arrangement_of(self) and other.is_credit(score, broker, role, cutoff)
  }
}

spec fn Categorized.is_credit(self, score: F64, broker: Int?, role: Role, cutoff: Cutoff) -> Bool {
  due = if broker is some(node) { @credit(node, role, cutoff) } else { @total_credit(role, cutoff) }

  any paths: Int { paths == due and identical(score, F64(paths)) }
}

spec fn Categorized.is_arrangement_of(self, real: Categorized) -> Bool {
  identical(@graph, real.graph)
    and @categories == real.categories
    and is_shuffle_of(@kinds, real.kinds)
}

spec fn Measured.is_arrangement_of(self, real: Measured) -> Bool {
  identical(@graph, real.graph) and is_shuffle_of(@values, real.values)
}

// Some shuffle really has this score, where none is an undefined one.
spec fn Categorized.is_shuffled_score(self, score: F64?) -> Bool {
  any other: Categorized {
    other.is_arrangement_of(self) and identical(other.assortativity(), score)
  }
}

spec fn Measured.is_shuffled_score(self, score: F64?) -> Bool {
  any other: Measured {
    other.is_arrangement_of(self) and identical(other.assortativity(), score)
  }
}
