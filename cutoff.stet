// Leaves the paths that have a weak step out of brokerage.

part of wholinks

// A step is weak if it falls short of this by more than one part in 1e15. A weak edge still closes
// the paths between its ends.
pub type Cutoff { pub readonly weight: F64 }
  claim @weight.is_finite() and @weight >= 0.0

const no_cutoff = Cutoff { weight: 0.0 }

// The claims of a call that gives no cutoff are about every open path.
claim no_cutoff.weight == 0.0

// Takes any finite number from 0 up. A cutoff of 0 leaves nothing out.
pub fn Cutoff.new(weight: F64) -> Cutoff fails Problem {
  claim succeeds == (0.0 <= weight <= F64.max_value())
  claim if succeeds { result.weight == weight }

  if not weight.is_finite() or weight < 0.0 { fail :bad_cutoff }
  Cutoff { weight }
}

fn Cutoff.keeps_all(self) -> Bool { @weight == 0.0 }

// Rounding some decimals, their sum and the cutoff can lose a third of the allowance, so a step
// that reaches the cutoff on paper is never weak. Near the limit, this arithmetic is exact.
fn Cutoff.leaves_out(self, step: F64) -> Bool {
  claim result == falls_short(step, self)
  claim if step >= @weight { not result }

  (@weight - step) * 1e15 > @weight
}

// Returns a broker's steps on one side that aren't weak.
inline fn Graph.kept_steps(self, broker: Int, side: Side, cutoff: Cutoff) -> Steps {
  proved require 0 <= broker < @node_count
  claim @are_kept(result.nodes(), broker, side, cutoff)
  claim @are_weighed(result.nodes(), result.weights(), broker, side)

  // With no cutoff, sifting would keep every step. But it copies them, and counting around a hub
  // would take twice as long.
  if cutoff.keeps_all() { @steps(broker, side) } else { @sift_steps(broker, side, cutoff) }
}

fn Graph.sift_steps(self, broker: Int, side: Side, cutoff: Cutoff) -> Steps {
  proved require 0 <= broker < @node_count and not cutoff.keeps_all()
  claim @are_kept(result.nodes(), broker, side, cutoff)
  claim @are_weighed(result.nodes(), result.weights(), broker, side)

  steps = @steps(broker, side)
  (others, stored) = (steps.nodes(), steps.weights())
  var nodes = List<Int>(), weights = List<F64>()
  nodes.reserve(others.size)
  weights.reserve(others.size)
  proof stored_steps_are_weighed(self, broker)
  for at, other in others {
    invariant is_rising(nodes) and weights.size == nodes.size
    invariant every node in nodes { at > 0 and node <= others[at - 1] }
    invariant every node: Int {
      nodes.has(node)
        == (others[..at].has(node) and not @is_weak_beside(broker, side, node, cutoff))
    }

    weight = step_weight(stored, at)
    proof its_weight_decides(self, weight, broker, side, other, cutoff)
    if cutoff.leaves_out(weight) { continue }
    nodes.push(other)
    weights.push(weight)
  }

  :sifted(nodes, weights)
}

// The claims about cutoffs are written in terms of these definitions.

spec fn Graph.is_open_and_kept(
  self,
  source: Int,
  broker: Int,
  target: Int,
  cutoff: Cutoff,
) -> Bool {
  @is_open(source, broker, target)
    and not @is_weak_step(source, broker, cutoff)
    and not @is_weak_step(broker, target, cutoff)
}

spec fn Graph.is_weak_step(self, from: Int, to: Int, cutoff: Cutoff) -> Bool {
  opaque
  cutoff.weight > 0.0 and any total: F64 {
    @is_step_weight(total, from, to) and falls_short(total, cutoff)
  }
}

spec fn falls_short(weight: F64, cutoff: Cutoff) -> Bool {
  (cutoff.weight - weight) * 1e15 > cutoff.weight
}
