// Small graphs for the other tests. There are few nodes and labels, so that loops, repeated edges
// and ties are common.
import wholinks { Categorized, Direction, Graph }

pub const node_count = 6

pub type Node = Int where 0 <= it < node_count
pub type Color = red | green | blue
pub data Sample { direction: Direction, edges: List<(Node, Node)>, colors: [Color?; node_count] }

pub fn Sample.graph(self) -> Graph {
  Graph.new(@direction, node_count, @edges.map(((source, target)) => (Int(source), Int(target))))
}

pub fn Sample.labels(self) -> List<Text?> { @colors.map(color => color.map(it => "{it}")) }

pub fn Sample.categorized(self) -> Categorized { Categorized.new(@graph(), @labels()) }

// Makes a graph with a node for each letter, which is its category. A dot is an unlabeled node.
pub fn lettered(direction: Direction, letters: Str, edges: [(Int, Int)]) -> Categorized {
  labels: List<Text?> =
    letters.char_list().map(letter => if letter == '.' { none } else { some("{letter}") })
  Categorized.new(Graph.new(direction, labels.size, edges), labels)
}
