// Small graphs for the other tests. There are few nodes and labels, so that loops, repeated edges
// and ties are common.
import wholinks { Categorized, Direction, Graph }

pub const node_count = 6

pub type Node = Int where 0 <= it < node_count
pub type Color = red | green | blue
pub data Sample { direction: Direction, edges: List<(Node, Node)>, colors: [Color?; node_count] }

pub fn Sample.graph(self) -> Graph {
  Graph.new(@direction, node_count, @edges.map(((source, target)) => (Int(source), Int(target))))
}

pub fn Sample.labels(self) -> List<Text?> { @colors.map(color => color.map(it => "{it}")) }

pub fn Sample.categorized(self) -> Categorized { Categorized.new(@graph(), @labels()) }

// Makes a graph with a node for each letter, which is its category. A dot is an unlabeled node.
pub fn lettered(direction: Direction, letters: Str, edges: [(Int, Int)]) -> Categorized {
  labels: List<Text?> =
    letters.char_list().map(letter => if letter == '.' { none } else { some("{letter}") })
  Categorized.new(Graph.new(direction, labels.size, edges), labels)
}

// Zachary's karate club (1977), and the side that each member took when it split.
pub const karate_sides = "hhhhhhhhhohhhhoohhohohoooooooooooo"

const karate_friends = """
  0-1 0-2 0-3 0-4 0-5 0-6 0-7 0-8 0-10 0-11 0-12 0-13 0-17 0-19 0-21 0-31 1-2 1-3 1-7 1-13 1-17
  1-19 1-21 1-30 2-3 2-7 2-8 2-9 2-13 2-27 2-28 2-32 3-7 3-12 3-13 4-6 4-10 5-6 5-10 5-16 6-16
  8-30 8-32 8-33 9-33 13-33 14-32 14-33 15-32 15-33 18-32 18-33 19-33 20-32 20-33 22-32 22-33
  23-25 23-27 23-29 23-32 23-33 24-25 24-27 24-31 25-31 26-29 26-33 27-33 28-31 28-33 29-32 29-33
  30-32 30-33 31-32 31-33 32-33
  """

pub const karate_edges: List<(Int, Int)> = karate_friends.words().map(pair => {
  members = pair.split('-').filter_map(member => member.to_int())
  (members[0], members[1])
})
