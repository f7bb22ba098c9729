// How categories are named in the printed tables.
import wholinks { Categorized, Graph, Mixing }

fn triangle(labels: [Text?]) -> Mixing {
  Categorized.new(Graph.new(:directed, 3, [(0, 1), (0, 1), (1, 2), (2, 0)]), labels).mixing()
}

test "a category named (unlabeled) doesn't look like the unlabeled nodes" {
  mixing = triangle(["bio", "(unlabeled)", none])
  expect "{mixing}" == """
                   bio  "(unlabeled)"  (unlabeled)
    bio              0              2            0
    "(unlabeled)"    0              0            1
    (unlabeled)      1              0            0

    """

  expect mixing.weights_text(0) == """
                   bio  "(unlabeled)"  (unlabeled)
    bio              -              2            -
    "(unlabeled)"    -              -            1
    (unlabeled)      1              -            -

    """

  expect mixing.count("bio", "(unlabeled)") == 2 and mixing.weight("bio", "(unlabeled)") == 2.0
  expect mixing.links().map(link => link.source) == [some("bio"), some("(unlabeled)"), none]
}

test "a space at the end of a name shows, and so does an empty name" {
  expect "{triangle(["bio", "bio ", ""])}" == """
            bio  "bio "  ""
    bio       0       2   0
    "bio "    0       0   1
    ""        1       0   0

    """
}

test "a name that begins with a quote is quoted, and nothing is escaped" {
  expect "{triangle(["cell bio", `"bio"`, `5" disks`])}" == """
              cell bio  ""bio""  5" disks
    cell bio         0        2         0
    ""bio""          0        0         1
    5" disks         1        0         0

    """
}
