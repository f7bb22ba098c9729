// Leaves the paths that have a weak step out of brokerage.

part of wholinks

// A step is weak if it falls short of this by more than one part in 1e15. A weak edge still closes
// the paths between its ends.
pub type Cutoff { pub readonly weight: F64 }
  claim @weight.is_finite() and @weight >= 0.0

const no_cutoff = Cutoff { weight: 0.0 }

// The claims of a call that gives no cutoff are about every open path.
claim no_cutoff.weight == 0.0

// Takes any finite number from 0 up. A cutoff of 0 leaves nothing out.
pub fn Cutoff.new(weight: F64) -> Cutoff fails Problem {
  claim succeeds == (0.0 <= weight <= F64.max_value())
  claim if succeeds { result.weight == weight }

  if not weight.is_finite() or weight < 0.0 { fail :bad_cutoff }
  Cutoff { weight }
}

fn Cutoff.keeps_all(self) -> Bool { @weight == 0.0 }

// Rounding some decimals, their sum and the cutoff can lose a third of the allowance, so a step
// that reaches the cutoff on paper is never weak. Near the limit, this arithmetic is exact.
fn Cutoff.leaves_out(self, step: F64) -> Bool {
  claim result == falls_short(step, self)
  claim if step >= @weight { not result }

  (@weight - step) * 1e15 > @weight
}

// Lends `work` the steps that a cutoff keeps, to a broker and on from it.
inline fn Graph.with_kept_steps<T: Owned>(
  self,
  broker: Int,
  cutoff: Cutoff,
  work: fn(Steps, Steps) -> T,
) -> T {
  // With no cutoff, sifting would give the same steps. But it copies them, and counting around a
  // hub would take twice as long.
  if cutoff.keeps_all() { return work(@inward.steps(broker), @outward.steps(broker)) }

  (sources, weights_in) = @sift_steps(broker, :inward, cutoff)
  (targets, weights_out) = @sift_steps(broker, :outward, cutoff)
  work(
    Steps { nodes: sources, weights: weights_in },
    Steps { nodes: targets, weights: weights_out },
  )
}

// Copies the nodes and weights of a broker's steps on one side, without the weak ones.
fn Graph.sift_steps(self, broker: Int, side: Side, cutoff: Cutoff) -> (List<Int>, List<F64>) {
  proved require 0 <= broker < @node_count and not cutoff.keeps_all()
  claim @are_kept(result.0, broker, side, cutoff)
  claim @are_weighed(Steps { nodes: result.0, weights: result.1 }, broker, side)

  steps = if side is :inward { @inward.steps(broker) } else { @outward.steps(broker) }
  var nodes = List<Int>(), weights = List<F64>()
  nodes.reserve(steps.nodes.size)
  weights.reserve(steps.nodes.size)
  proof stored_steps_are_weighed(self, broker)
  for at, other in steps.nodes {
    invariant is_rising(nodes) and weights.size == nodes.size
    invariant every node in nodes { at > 0 and node <= steps.nodes[at - 1] }
    invariant every node: Int {
      nodes.has(node)
        == (steps.nodes[..at].has(node) and not @is_weak_beside(broker, side, node, cutoff))
    }

    weight = steps.weight(at)
    proof its_weight_decides(self, weight, broker, side, other, cutoff)
    if cutoff.leaves_out(weight) { continue }
    nodes.push(other)
    weights.push(weight)
  }

  (nodes, weights)
}

// The claims about cutoffs are written in terms of these definitions.

spec fn Graph.is_open_and_kept(
  self,
  source: Int,
  broker: Int,
  target: Int,
  cutoff: Cutoff,
) -> Bool {
  @is_open(source, broker, target)
    and not @is_weak_step(source, broker, cutoff)
    and not @is_weak_step(broker, target, cutoff)
}

spec fn Graph.is_weak_step(self, from: Int, to: Int, cutoff: Cutoff) -> Bool {
  opaque
  cutoff.weight > 0.0 and any total: F64 {
    @is_step_weight(total, from, to) and falls_short(total, cutoff)
  }
}

spec fn falls_short(weight: F64, cutoff: Cutoff) -> Bool {
  (cutoff.weight - weight) * 1e15 > cutoff.weight
}
