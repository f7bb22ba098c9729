// Reads the table of links, a cell at a time or as a list.

part of wholinks

// Returns the number of edges from one category to another, where none stands for unlabeled nodes.
// In an undirected graph, either order gives the edges between the two. A name that no node has is
// refused, since a misspelled one would otherwise look like a category with no links.
pub fn Mixing.count(self, source: Text?, target: Text?) -> Int fails Problem {
  claim fails == any label in [source, target] { label is some(name) and not @categories.has(name) }

  @count_kinds(@kind_of(source), @kind_of(target))
}

// Returns the total weight of the edges that `count` counts, which is 0 if there are none.
pub fn Mixing.weight(self, source: Text?, target: Text?) -> F64 fails Problem {
  claim fails == any label in [source, target] { label is some(name) and not @categories.has(name) }

  @weigh_kinds(@kind_of(source), @kind_of(target))
}

fn Mixing.kind_of(self, label: Text?) -> Int? fails Problem {
  name = try label
  @kinds_by_name.get(name) else fail :unknown_category(name)
}

fn Mixing.count_kinds(self, source: Int?, target: Int?) -> Int {
  @counts.get(cell_of(@direction, source, target)) else 0
}

fn Mixing.weigh_kinds(self, source: Int?, target: Int?) -> F64 {
  @weigh_cell(cell_of(@direction, source, target), @count_kinds(source, target))
}

fn Mixing.weigh_cell(self, cell: Cell, edges: Int) -> F64 {
  if edges > 0 and @weights is some(weights) { weights[cell] } else { F64(edges) }
}

// Lists the cells that have edges, row by row. Every edge is in exactly one of them.
pub fn Mixing.links(self) -> List<Link> {
  claim result.sum(link => link.edges) == @counts.values().sum()
  claim every link in result {
    link.edges > 0 and link.edges == @count(link.source, link.target)
  }

  claim every link in result { identical(link.weight, @weight(link.source, link.target)) }
  claim result.all_distinct(link => (link.source, link.target))

  last = @categories.size
  @counts.entry_list()
    .sorted_by(entry => (entry.key.0 else last, entry.key.1 else last))
    .map(entry => Link {
      source: entry.key.0.map(kind => @categories[kind]),
      target: entry.key.1.map(kind => @categories[kind]),
      edges: entry.value,
      weight: @weigh_cell(entry.key, entry.value),
    })
}
