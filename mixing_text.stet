// Prints the table of links.

part of wholinks

// Prints each cell's number of edges.
pub Mixing is Shown {
  fn text(self) -> Text {
    @laid_out((source, target) => "{@count_kinds(source, target)}")
  }
}

// Returns the printed table with each cell's weight in place of its count. A cell with no edges
// shows "-", so that a light one doesn't look empty.
pub fn Mixing.weights_text(self, decimals: Size) -> Text {
  @laid_out((source, target) => {
    if @count_kinds(source, target) == 0 { return "-" }
    with_decimals(@weigh_kinds(source, target), decimals)
  })
}

// Puts sources in rows and targets in columns. An undirected table is left blank below its
// diagonal, so that each edge is shown once.
fn Mixing.laid_out(self, cell_text: fn(Int?, Int?) -> Text) -> Text {
  var kinds = List.filled_by(@categories.size, kind => some(kind)), names = @categories.map(heading)
  if @unlabeled_edges > 0 {
    kinds.push(none)
    names.push(unlabeled_heading)
  }

  var rows: List<List<Text>> = [[""] + names]
  for row, source in kinds {
    rows.push(
      [names[row]] + kinds.map(target => {
        is_mirrored = @direction is :undirected and comes_before(target, source)
        if is_mirrored { "" } else { cell_text(source, target) }
      })
    )
  }

  unicode.format_table(rows, [unicode.Align.left] + List.filled(kinds.size, unicode.Align.right))
}

const unlabeled_heading = "(unlabeled)"

// Quotes a name that would look like another, or like the unlabeled nodes. One that begins with a
// quote is quoted too, or it could look like a quoted one.
fn heading(name: Text) -> Text {
  is_unclear = name.is_empty()
    or name == unlabeled_heading
    or unicode.trim(name) != name
    or name.starts_with("\"")

  if is_unclear { "\"{name}\"" } else { name }
}

// `to_fixed` stops at 100 decimals, which is where the digits of the lightest weights begin.
fn with_decimals(weight: F64, decimals: Size) -> Text {
  if decimals <= 100 { return weight.to_fixed(decimals) }

  // No weight is below 1e-100, which is above 2^-333, and a float has 52 bits after its first. So
  // each is a whole number of 2^-385, and 400 bits lose nothing. Nor can they overflow, since a
  // total of weights up to 1e100 is below 2^400.
  units = Integer.from_float(weight.ldexp(400)) else panic("a total of weights is finite")

  // This rounds a tie up, as `to_fixed` does.
  halves = units.mul(Integer.from_int(10).pow(decimals)).shr(399)
  digits = halves.add_int(1).shr(1).decimal().pad_start(decimals + 1, '0')
  point = digits.size - decimals
  "{digits[..point]}.{digits[point..]}"
}
