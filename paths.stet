// Open two-step paths, and the role of the node in the middle (Gould and Fernandez, 1989).

part of wholinks

// Each comment gives the categories along the path, where the broker is in the middle.
pub type Role =
  | coordinator     // A, A, A
  | gatekeeper      // B, A, A
  | representative  // A, A, B
  | consultant      // B, A, B
  | liaison         // B, A, C
  | unlabeled       // One of the three has no category.

// A path from `source` through a broker to `target`, with no edge from `source` to `target`. Its
// strength is the weight of its lighter step, where a step weighs the total of its edges.
pub data OpenPath { source: Int, target: Int, role: Role, strength: F64 }

fn role_of(source: Int?, broker: Int?, target: Int?) -> Role {
  claim every role: Role { (result == role) == fits_role(role, source, broker, target) }

  (some(from), some(own), some(to)) = (source, broker, target) else return :unlabeled
  match (from == own, to == own) {
    (true, true) => :coordinator
    (false, true) => :gatekeeper
    (true, false) => :representative
    (false, false) => if from == to { :consultant } else { :liaison }
  }
}

// Lists the open paths through one node, in order of source and then target. A path has three
// different nodes, and is listed once however often its edges are repeated. An undirected path is
// listed from each end. A hub can have very many, and `brokerage` counts them without a list.
// With a cutoff, the paths that have a weak step are left out.
pub fn Categorized.open_paths(self, broker: Int, cutoff: Cutoff = no_cutoff) -> List<OpenPath> {
  require 0 <= broker < @graph.node_count
  claim every path in result {
    @is_open_path(broker, path)
      and @graph.is_open_and_kept(path.source, broker, path.target, cutoff)
  }

  claim every source: Int, target: Int {
    if @graph.is_open_and_kept(source, broker, target, cutoff) { has_path(result, source, target) }
  }

  claim is_in_order(result)
  claim every path in result { @graph.has_strength(broker, path) }
  claim every path in result {
    cutoff.weight == 0.0 or not falls_short(path.strength, cutoff)
  }

  claim every role: Role {
    result.count(path => path.role == role) == @credit(broker, role, cutoff)
  }

  into = @graph.kept_steps(broker, :inward, cutoff)
  onward = @graph.kept_steps(broker, :outward, cutoff)
  proof kept_pairs_earn_the_credit(self, into.nodes(), broker, onward.nodes(), cutoff)
  @list_between(into, broker, onward)
}

// Lists the open paths from some of a broker's predecessors to some of its successors.
fn Categorized.list_between(self, into: Steps, broker: Int, onward: Steps) -> List<OpenPath> {
  proved require @graph.are_neighbors(into.nodes(), broker, onward.nodes())
    and is_rising(into.nodes())
  proved require @graph.are_weighed(into.nodes(), into.weights(), broker, :inward)
  proved require @graph.are_weighed(onward.nodes(), onward.weights(), broker, :outward)
  claim every path in result {
    into.nodes().has(path.source)
      and onward.nodes().has(path.target)
      and @is_open_path(broker, path)
  }

  claim every source in into.nodes() {
    every target in onward.nodes() {
      if @graph.is_open(source, broker, target) { has_path(result, source, target) }
    }
  }

  claim is_in_order(result)
  claim every path in result { @graph.has_strength(broker, path) }
  claim every role: Role {
    result.count(path => path.role == role)
      == @open_pairs(into.nodes(), broker, onward.nodes(), role)
  }

  (sources, targets) = (into.nodes(), onward.nodes())
  (weights_in, weights_out) = (into.weights(), onward.weights())
  var paths = List<OpenPath>()
  for at, source in sources {
    // The prover can find this one for itself, but only by its longer search.
    invariant every path in paths {
      sources.has(path.source) and targets.has(path.target) and @is_open_path(broker, path)
    }

    invariant every path in paths { @graph.has_strength(broker, path) }
    invariant is_in_order(paths)
    invariant every path in paths { at > 0 and path.source <= sources[at - 1] }
    invariant every role: Role {
      paths.count(path => path.role == role) == @open_pairs(sources[..at], broker, targets, role)
    }

    invariant every from in sources[..at] {
      every to in targets {
        if @graph.is_open(from, broker, to) { has_path(paths, from, to) }
      }
    }

    direct = @graph.outward.neighbors[source]
    first = step_weight(weights_in, at)
    for position, target in targets {
      invariant every path in paths {
        sources.has(path.source) and targets.has(path.target) and @is_open_path(broker, path)
      }

      invariant every path in paths { @graph.has_strength(broker, path) }
      invariant every from in sources[..at] {
        every to in targets {
          if @graph.is_open(from, broker, to) { has_path(paths, from, to) }
        }
      }

      invariant every to in targets[..position] {
        if @graph.is_open(source, broker, to) { has_path(paths, source, to) }
      }

      invariant is_in_order(paths)
      invariant every path in paths {
        path.source < source
          or (path.source == source and position > 0 and path.target <= targets[position - 1])
      }

      invariant every role: Role {
        paths.count(path => path.role == role)
          == @open_pairs(sources[..at], broker, targets, role)
            + @open_targets(source, broker, targets[..position], role)
      }

      if source == target or is_listed(direct, target) { continue }
      role = role_of(@kinds[source], @kinds[broker], @kinds[target])
      second = step_weight(weights_out, position)
      path = OpenPath { source, target, role, strength: min(first, second) }
      proof lighter_step_is_the_strength(@graph, broker, first, second, path)
      prove @is_open_path(broker, path)
      paths.push(path)
    }
  }

  paths
}

// The claims above are written in terms of these definitions.

spec fn Graph.is_open(self, source: Int, broker: Int, target: Int) -> Bool {
  source != broker
    and broker != target
    and source != target
    and has_edge(@direction, @edges, source, broker)
    and has_edge(@direction, @edges, broker, target)
    and not has_edge(@direction, @edges, source, target)
}

spec fn Categorized.is_open_path(self, broker: Int, path: OpenPath) -> Bool {
  @graph.is_open(path.source, broker, path.target)
    and @kinds.get(path.source) is some(source)
    and @kinds.get(broker) is some(own)
    and @kinds.get(path.target) is some(target)
    and fits_role(path.role, source, own, target)
}

spec fn Graph.has_strength(self, broker: Int, path: OpenPath) -> Bool {
  opaque
  any first: F64, second: F64 {
    @is_step_weight(first, path.source, broker)
      and @is_step_weight(second, broker, path.target)
      and identical(path.strength, min(first, second))
  }
}

spec fn Graph.is_step_weight(self, total: F64, from: Int, to: Int) -> Bool {
  opaque
  is_step_total(total, @direction, @edges, @weights, (from, to))
}

spec fn fits_role(role: Role, source: Int?, broker: Int?, target: Int?) -> Bool {
  is_labeled = source is not none and broker is not none and target is not none
  match role {
    :coordinator => is_labeled and source == broker and broker == target
    :gatekeeper => is_labeled and source != broker and broker == target
    :representative => is_labeled and source == broker and broker != target
    :consultant => is_labeled and source == target and source != broker
    :liaison => is_labeled and source != broker and broker != target and source != target
    :unlabeled => not is_labeled
  }
}

spec fn has_path(paths: [OpenPath], source: Int, target: Int) -> Bool {
  any path in paths { path.source == source and path.target == target }
}

// The order is strict, so no path comes twice.
spec fn is_in_order(paths: [OpenPath]) -> Bool {
  every i in 0..paths.size {
    every j in 0..i {
      (paths[j].source, paths[j].target) < (paths[i].source, paths[i].target)
    }
  }
}
