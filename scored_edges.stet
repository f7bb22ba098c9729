// Gathers the edges that both assortativity scores are worked out from, which are those with a
// label at each end. `labeled_ends` and `labeled_weights` have to line up, so each claims to follow
// `scored_arcs`.

part of wholinks

// Returns the labels at the source and target of each edge that has both. An undirected edge gives
// a pair each way round, so that a score doesn't depend on which end was given first.
fn Graph.labeled_ends<T: Plain>(self, labels: [T?]) -> List<(T, T)> {
  require labels.size == @node_count
  claim every edge in @edges {
    if labels[edge.0] is some(from) and labels[edge.1] is some(to) {
      (any pair in result { identical(pair, (from, to)) })
        and (@direction is :directed or any pair in result { identical(pair, (to, from)) })
    }
  }

  claim every pair in result {
    any edge in @edges {
      labels[edge.0] is some(from)
        and labels[edge.1] is some(to)
        and (identical(pair, (from, to))
          or (@direction is :undirected and identical(pair, (to, from))))
    }
  }

  // Each edge gives the same number of pairs, even a loop or a repeat, in the order of the edges.
  claim are_ends_of(result, scored_arcs(@direction, @edges, labels), labels)

  var ends = List<(T, T)>()
  for (source, target) in @edges {
    from = labels[source] else continue
    to = labels[target] else continue
    ends.push((from, to))
    if @direction is :undirected { ends.push((to, from)) }
  }

  ends
}

// Returns the weight of each pair that `labeled_ends` gives, or none if the graph has no weights.
fn Graph.labeled_weights<T: Plain>(self, labels: [T?]) -> List<F64>? {
  require labels.size == @node_count
  claim (result is none) == (@weights is none)
  claim if result is some(kept) and @weights is some(weights) {
    are_weights_of(kept, scored_arcs(@direction, @edges, labels), weights)
  }

  weights = try @weights
  var kept = List<F64>()
  for at, (source, target) in @edges {
    if labels[source] is none or labels[target] is none { continue }
    kept.push(weights[at])
    if @direction is :undirected { kept.push(weights[at]) }
  }

  kept
}

// The labels themselves are compared, since a computed variance can miss 0 by a rounding error.
fn varies_at_both_ends<T: Plain + Equal>(ends: [(T, T)]) -> Bool {
  first = ends.first() else return false
  ends.any(pair => pair.0 != first.0) and ends.any(pair => pair.1 != first.1)
}

// The claims about scores are written in terms of these definitions.

// What "no variation" means for any score, in terms of the edges as they were given.
spec fn Graph.lacks_variation<T: Exact + Equal>(self, labels: [T?]) -> Bool {
  edges = @edges.filter(edge => labels[edge.0] is not none and labels[edge.1] is not none)
  match @direction {
    :directed => (every a in edges {
      every b in edges { labels[a.0] == labels[b.0] }
    })
      or (every a in edges {
        every b in edges { labels[a.1] == labels[b.1] }
      })
    :undirected => every a in edges {
      every b in edges { labels[a.0] == labels[b.1] }
    }
  }
}

// One way along an edge, which is given by its number.
spec data Arc { edge: Int, source: Int, target: Int }

// Each edge that's labeled at both ends, and then its reverse if the graph is undirected.
spec fn scored_arcs<T: Exact>(direction: Direction, edges: [(Int, Int)], labels: [T?]) -> [Arc] {
  (source, target) = edges.last() else return []
  edge = edges.size - 1
  earlier = scored_arcs(direction, edges[..edge], labels)
  if not (labels.get(source) is some(some(_)) and labels.get(target) is some(some(_))) {
    return earlier
  }

  forward = earlier + [Arc { edge, source, target }]
  if direction is :directed {
    forward
  } else {
    forward + [Arc { edge, source: target, target: source }]
  }
}

spec fn are_ends_of<T: Exact>(ends: [(T, T)], arcs: [Arc], labels: [T?]) -> Bool {
  ends.size == arcs.size and every at, arc in arcs {
    has_label(labels, arc.source, ends[at].0) and has_label(labels, arc.target, ends[at].1)
  }
}

spec fn are_weights_of(kept: [F64], arcs: [Arc], weights: [F64]) -> Bool {
  kept.size == arcs.size
    and every at, arc in arcs { identical(weights.get(arc.edge), some(kept[at])) }
}

spec fn has_label<T: Exact>(labels: [T?], node: Int, label: T) -> Bool {
  labels.get(node) is some(some(own)) and identical(own, label)
}
