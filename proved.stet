// Rules that span several calls. They're proved through the public calls, as a user would make
// them.
import ./wholinks { Categorized, Cutoff, Measured, Problem, Role }

// Looking up the labels of any two nodes gives the number of edges between those labels. Its twin
// for weights needs private definitions, so it's in mixing_weights.stet.
pub proof fn counts_by_name_are_right(network: Categorized, a: Int, b: Int) {
  require 0 <= a < network.graph.node_count, 0 <= b < network.graph.node_count
  claim network.mixing().count(network.label(a), network.label(b))
    == network.graph.edges.count(edge => {
      ends = (network.label(edge.0), network.label(edge.1))
      ends == (network.label(a), network.label(b))
        or (network.graph.direction is :undirected and ends == (network.label(b), network.label(a)))
    })

  prove network.label(a) is not some(name) or network.categories.has(name)
  prove network.label(b) is not some(name) or network.categories.has(name)
  prove network.mixing().categories == network.categories
  prove network.mixing().count(network.label(a), network.label(b)) succeeds
}

// The list of links loses no edge and invents none.
pub proof fn links_add_up_to_the_edges(network: Categorized) {
  claim network.mixing().links().sum(link => link.edges) == network.graph.edges.size
}

// A node gets no credit if everyone who links to it also links directly to everyone it links to,
// however weak those direct links are.
pub proof fn a_bypassed_node_gets_no_credit(
  network: Categorized,
  node: Int,
  role: Role,
  cutoff: Cutoff,
) {
  require network.graph.direction is :directed, 0 <= node < network.graph.node_count
  require every first in network.graph.edges {
    every second in network.graph.edges {
      if first.1 == node and second.0 == node and first.0 != second.1 {
        network.graph.edges.has((first.0, second.1))
      }
    }
  }

  claim network.brokerage(cutoff)[node].of_role(role) == 0
}

// A node's counts are those of its listed paths, whatever the cutoff.
pub proof fn counts_match_the_list(network: Categorized, node: Int, role: Role, cutoff: Cutoff) {
  require 0 <= node < network.graph.node_count
  claim network.brokerage(cutoff)[node].of_role(role)
    == network.open_paths(node, cutoff).count(path => path.role == role)
}

// A shuffle never fails if its random numbers are in range, and nor does a test that shuffles.
pub fn shuffles_succeed(edit kinds: Categorized, edit sizes: Measured, edit numbers: List<Int>)
    fails Problem {
  claim succeeds

  kinds.shuffle(n => next_below(edit numbers, n))
  sizes.shuffle(n => next_below(edit numbers, n))
}

pub fn assortativity_tests_succeed(
  kinds: Categorized,
  sizes: Measured,
  rounds: Size,
  edit numbers: List<Int>,
) fails Problem {
  claim succeeds

  _ = kinds.test_assortativity(rounds, n => next_below(edit numbers, n))
  _ = sizes.test_assortativity(rounds, n => next_below(edit numbers, n))
}

pub fn a_brokerage_test_succeeds(
  kinds: Categorized,
  rounds: Size,
  cutoff: Cutoff,
  edit numbers: List<Int>,
) fails Problem {
  claim succeeds

  _ = kinds.test_brokerage(rounds, n => next_below(edit numbers, n), cutoff)
}

pub fn a_test_of_brokers_succeeds(
  kinds: Categorized,
  brokers: [Int],
  rounds: Size,
  cutoff: Cutoff,
  edit numbers: List<Int>,
) fails Problem {
  require every broker in brokers { 0 <= broker < kinds.graph.node_count }
  claim succeeds

  _ = kinds.test_brokers(brokers, rounds, n => next_below(edit numbers, n), cutoff)
}

// Stands for every valid source of random numbers, since some list gives any series of answers.
fn next_below(edit numbers: List<Int>, limit: Int) -> Int {
  // The source is only asked when there's a choice.
  proved require limit >= 2
  claim 0 <= result < limit

  (numbers.pop() else 0).clamp(0, limit - 1)
}

pub data OutOfNumbers {}

// A claim is only proved for the closures that the package passes. So this passes a source that may
// give any number, or fail, at any point.
pub fn shuffle_with_any_source(
  edit kinds: Categorized,
  edit sizes: Measured,
  brokers: [Int],
  rounds: Size,
  cutoff: Cutoff,
  edit numbers: List<Int>,
) fails Problem | OutOfNumbers {
  require every broker in brokers { 0 <= broker < kinds.graph.node_count }

  _ = kinds.test_brokers(brokers, rounds, _ => next_number(edit numbers), cutoff)
  _ = kinds.test_brokerage(rounds, _ => next_number(edit numbers), cutoff)
  _ = kinds.test_assortativity(rounds, _ => next_number(edit numbers))
  _ = sizes.test_assortativity(rounds, _ => next_number(edit numbers))
  kinds.shuffle(_ => next_number(edit numbers))
  sizes.shuffle(_ => next_number(edit numbers))
}

fn next_number(edit numbers: List<Int>) -> Int fails OutOfNumbers {
  numbers.pop() else fail OutOfNumbers {}
}
