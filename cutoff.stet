// Leaves the paths that have a weak step out of brokerage.

part of wholinks

// A step is weak if it weighs less than this. A weak edge still closes the paths between its ends.
pub type Cutoff { pub readonly weight: F64 }
  claim @weight.is_finite() and @weight >= 0.0

const no_cutoff = Cutoff { weight: 0.0 }

// Takes any finite number from 0 up. A cutoff of 0 leaves nothing out.
pub fn Cutoff.new(weight: F64) -> Cutoff fails Problem {
  claim succeeds == (0.0 <= weight <= F64.max_value())
  claim if succeeds { result.weight == weight }

  if not weight.is_finite() or weight < 0.0 { fail :bad_cutoff }
  Cutoff { weight }
}

fn Cutoff.keeps_all(self) -> Bool { @weight == 0.0 }

fn Cutoff.keeps(self, step: F64) -> Bool { @keeps_all() or not (step < @weight) }

// Returns the positions among a node's neighbors of those whose steps aren't weak.
fn Cutoff.kept_positions(self, others: [Int], steps: read List<F64>?) -> List<Int> {
  var kept = List<Int>()
  kept.reserve(others.size)
  for at in 0..others.size {
    if @keeps(step_weight(steps, at)) { kept.push(at) }
  }

  kept
}

fn Cutoff.kept_neighbors(self, others: [Int], steps: read List<F64>?) -> List<Int> {
  @kept_positions(others, steps).map(at => others[at])
}

// The claims about cutoffs are written in terms of these definitions.

spec fn Graph.is_open_and_kept(
  self,
  source: Int,
  broker: Int,
  target: Int,
  cutoff: Cutoff,
) -> Bool {
  @is_open(source, broker, target)
    and not @is_weak_step(source, broker, cutoff)
    and not @is_weak_step(broker, target, cutoff)
}

spec fn Graph.is_weak_step(self, from: Int, to: Int, cutoff: Cutoff) -> Bool {
  opaque
  cutoff.weight > 0.0
    and any total: F64 { @is_step_weight(total, from, to) and total < cutoff.weight }
}
