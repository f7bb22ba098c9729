// Small graphs for the other tests. There are few nodes and labels, so that loops, repeated edges
// and ties are common.
import big { Integer }
import wholinks { Categorized, Cutoff, Direction, Graph }

pub const node_count = 6

pub type Node = Int where 0 <= it < node_count
pub type Color = red | green | blue
pub data Sample { direction: Direction, edges: List<(Node, Node)>, colors: [Color?; node_count] }

pub fn Sample.graph(self) -> Graph {
  Graph.new(@direction, node_count, @edges.map(((source, target)) => (Int(source), Int(target))))
}

pub fn Sample.labels(self) -> List<Text?> { @colors.map(color => color.map(it => "{it}")) }

pub fn Sample.numbers(self) -> List<F64?> {
  @colors.map(color => color.map(it => [0.5, 2.0, -7.0][Int(it)]))
}

pub fn Sample.categorized(self) -> Categorized { Categorized.new(@graph(), @labels()) }

// Most weights are near a limit or near 1, so that some edges swamp others and some don't.
pub type Scale = lightest | one | two_to_the_53 | heaviest | power_of_ten(Power)
pub type Power = Int where -99 <= it <= 99
pub data Weight { scale: Scale, step: u8 }

pub fn Weight.value(self) -> F64 {
  factor = 1.0 + F64(@step) / 100.0
  match @scale {
    :lightest => 1e-100 * factor
    :one => factor
    :two_to_the_53 => factor.ldexp(53)
    :heaviest => 1e100 / factor
    :power_of_ten(power) => F64.from_decimal(1, power) * factor
  }
}

pub data WeightedSample {
  direction: Direction,
  edges: List<(Node, Node, Weight)>,
  colors: [Color?; node_count],
}

pub fn WeightedSample.unweighted(self) -> Sample {
  Sample { direction: @direction, edges: @edges.map(edge => (edge.0, edge.1)), colors: @colors }
}

pub fn WeightedSample.triples(self) -> List<(Int, Int, F64)> {
  @edges.map(((source, target, weight)) => (Int(source), Int(target), weight.value()))
}

// An undirected edge leads both ways.
pub fn WeightedSample.arcs(self) -> List<(Int, Int, F64)> {
  var arcs = @triples()
  if @direction is :undirected {
    arcs.append(@triples().map(edge => (edge.1, edge.0, edge.2)))
  }

  arcs
}

pub fn WeightedSample.graph(self) -> Graph { Graph.weighted(@direction, node_count, @triples()) }

pub fn WeightedSample.categorized(self) -> Categorized {
  Categorized.new(@graph(), @unweighted().labels())
}

// Gives the same edges weights from 1 to 4, and then as that many repeats without weights.
pub fn WeightedSample.whole_and_repeated(self) -> (Categorized, Categorized) {
  var whole = List<(Int, Int, F64)>(), repeated = List<(Int, Int)>()
  for (source, target, weight) in @edges {
    times = 1 + Int(weight.step) % 4
    whole.push((source, target, F64(times)))
    repeated.grow_by(times, (source, target))
  }

  labels = @unweighted().labels()
  (
    Categorized.new(Graph.weighted(@direction, node_count, whole), labels),
    Categorized.new(Graph.new(@direction, node_count, repeated), labels),
  )
}

// A graph with a cutoff among its weights, which is often exactly what one of its steps weighs, or
// a few floats above that. A step turns weak between five and ten floats below the cutoff.
pub type Weighing = as_drawn | whole | repeated
pub type Floats = Int where 0 <= it <= 12
pub data CutSample { sample: WeightedSample, weighing: Weighing, edge: u8, floats_above: Floats }

pub fn CutSample.categorized(self) -> Categorized {
  match @weighing {
    :as_drawn => @sample.categorized()
    :whole => @sample.whole_and_repeated().0
    :repeated => @sample.whole_and_repeated().1
  }
}

pub fn CutSample.cutoff(self) -> Cutoff {
  weight = if @weighing is :as_drawn and not @sample.edges.is_empty() {
    @sample.edges[Int(@edge) % @sample.edges.size].2.value()
  } else {
    F64(@edge % 6)
  }

  Cutoff(F64.from_bits(weight.bits() + u64(@floats_above)))
}

// A failure of the caller's own. proved.stet has one too, but it's private to the package.
pub data OutOfNumbers {}

pub type Finite = F64 where it.is_finite()

// Every finite float is a whole number of 2^-1074.
pub fn exactly(x: F64) -> Integer {
  (fraction, exponent) = x.frexp()
  digits = Integer.from_float(fraction.ldexp(53)) else panic("the number is finite")
  digits.shl(exponent + 1074)
}

// Adds up the edges' weights as whole numbers, and rounds once.
pub fn total_weight(edges: [(Int, Int, F64)]) -> F64 {
  var total = Integer.from_int(0)
  for (_, _, weight) in edges { total = total.add(exactly(weight)) }
  total.divide_to_float(exactly(1.0)) else panic("the total is finite")
}

// Each letter is a node's category, and a dot is an unlabeled node.
fn labels_of(letters: Str) -> List<Text?> {
  letters.char_list().map(letter => if letter == '.' { none } else { some("{letter}") })
}

pub fn lettered(direction: Direction, letters: Str, edges: [(Int, Int)]) -> Categorized {
  Categorized.new(Graph.new(direction, letters.size, edges), labels_of(letters))
}

pub fn weighted(direction: Direction, letters: Str, edges: [(Int, Int, F64)]) -> Categorized {
  Categorized.new(Graph.weighted(direction, letters.size, edges), labels_of(letters))
}

// Five journals, and how often they cite each other.
pub const journal_fields: List<Text?> = ["biology", "biology", "physics", "physics", none]

pub const citations: List<(Int, Int, F64)> = [
  (0, 1, 90.0),
  (1, 0, 60.0),
  (2, 3, 40.0),
  (0, 2, 2.0),
  (1, 3, 3.0),
  (3, 0, 5.0),
  (4, 0, 7.5),
]

pub fn journals(edges: [(Int, Int, F64)]) -> Categorized {
  Categorized.new(Graph.weighted(:directed, 5, edges), journal_fields)
}

// An undirected graph with loops, and an edge that's given each way round.
pub fn loops_and_repeats() -> Categorized {
  weighted(:undirected, "aab", [(0, 0, 1.5), (0, 1, 0.25), (1, 2, 0.5), (2, 1, 0.25), (2, 2, 2.0)])
}

// Zachary's karate club (1977), and the side that each member took when it split.
pub const karate_sides = "hhhhhhhhhohhhhoohhohohoooooooooooo"

const karate_friends = """
  0-1 0-2 0-3 0-4 0-5 0-6 0-7 0-8 0-10 0-11 0-12 0-13 0-17 0-19 0-21 0-31 1-2 1-3 1-7 1-13 1-17
  1-19 1-21 1-30 2-3 2-7 2-8 2-9 2-13 2-27 2-28 2-32 3-7 3-12 3-13 4-6 4-10 5-6 5-10 5-16 6-16
  8-30 8-32 8-33 9-33 13-33 14-32 14-33 15-32 15-33 18-32 18-33 19-33 20-32 20-33 22-32 22-33
  23-25 23-27 23-29 23-32 23-33 24-25 24-27 24-31 25-31 26-29 26-33 27-33 28-31 28-33 29-32 29-33
  30-32 30-33 31-32 31-33 32-33
  """

pub const karate_edges: List<(Int, Int)> = karate_friends.words().map(pair => {
  members = pair.split('-').filter_map(member => member.to_int())
  (members[0], members[1])
})
