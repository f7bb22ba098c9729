// How categories are named in the printed tables.
import unicode
import wholinks { Categorized, Graph, Mixing }

fn triangle(labels: [Text?]) -> Mixing {
  Categorized.new(Graph.new(:directed, 3, [(0, 1), (0, 1), (1, 2), (2, 0)]), labels).mixing()
}

test "a category named (unlabeled) doesn't look like the unlabeled nodes" {
  mixing = triangle(["bio", "(unlabeled)", none])
  expect "{mixing}" == """
                   bio  "(unlabeled)"  (unlabeled)
    bio              0              2            0
    "(unlabeled)"    0              0            1
    (unlabeled)      1              0            0

    """

  expect mixing.weights_text(0) == """
                   bio  "(unlabeled)"  (unlabeled)
    bio              -              2            -
    "(unlabeled)"    -              -            1
    (unlabeled)      1              -            -

    """

  expect mixing.count("bio", "(unlabeled)") == 2 and mixing.weight("bio", "(unlabeled)") == 2.0
  expect mixing.links().map(link => link.source) == [some("bio"), some("(unlabeled)"), none]
}

test "a space at the end of a name shows, and so does an empty name" {
  expect "{triangle(["bio", "bio ", ""])}" == """
            bio  "bio "  ""
    bio       0       2   0
    "bio "    0       0   1
    ""        1       0   0

    """
}

test "a name that begins with a quote is quoted, and nothing is escaped" {
  expect "{triangle(["cell bio", `"bio"`, `5" disks`])}" == """
              cell bio  ""bio""  5" disks
    cell bio         0        2         0
    ""bio""          0        0         1
    5" disks         1        0         0

    """
}

test "wide letters and a quoted name line up in an undirected table of weights" {
  graph = Graph.weighted(:undirected, 3, [(1, 0, 2.5), (2, 1, 0.25)])
  expect Categorized.new(graph, ["生物", " a", none]).mixing().weights_text(1) == """
                 生物  " a"  (unlabeled)
    生物            -   2.5            -
    " a"                  -          0.3
    (unlabeled)                        -

    """
}

// What a reader sees above a lone category's column, in both tables, which also heads its row.
fn heading(name: Text) -> Text {
  mixing = Categorized.new(Graph.new(:directed, 1, [(0, 0)]), [name]).mixing()
  expect mixing.weights_text(0) == "{mixing}"
  [top, row] = "{mixing}".lines() else panic("there's one row")
  expect unicode.trim(row.trim_suffix("1")) == unicode.trim(top)
  unicode.trim(top)
}

table Piece | spelling: Str {
  word      | "bio"
  accent    | "é"
  space     | " "
  no_break  | "\u{a0}"
  wide      | "\u{3000}"
  quote     | "\""
  backslash | "\\"
  unlabeled | "(unlabeled)"
}

type Pieces = List<Piece> where it.size <= 4

// So no two of these names print alike, and none looks blank or like the unlabeled nodes.
test "a name can be read back from its heading" (pieces: Pieces) {
  name = pieces.map(piece => piece.spelling).join("")
  seen = heading(name)
  expect seen != "" and seen != "(unlabeled)"
  expect name == if seen.starts_with("\"") { seen[1..seen.size - 1] } else { seen }
}

test "only the ends of a name can call for quotes" (pieces: Pieces) {
  name = "a{pieces.map(piece => piece.spelling).join("")}{each("z", "\"")}"
  expect heading(name) == name
}

test "white space that can't be printed is quoted too" {
  space = each("\t", "\n", "\r", "\u{85}")
  expect heading("bio{space}") == "\"bio\u{fffd}\"" and heading("{space}bio") == "\"\u{fffd}bio\""
}
