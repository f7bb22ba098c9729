import wholinks { Categorized, Graph, Link }
import ./samples {
  WeightedSample, citations, journal_fields, journals, lettered, loops_and_repeats, total_weight,
  weighted,
}

fn journals_by_name() -> Categorized {
  names: List<Text> = ["Cells", "Genes", "Quanta", "Waves", "Digest"]
  edges = citations.map(((source, target, weight)) => (names[source], names[target], weight))
  Categorized.new(Graph.weighted_from_names(:directed, names, edges), journal_fields)
}

test "each of the journals' cells has its edges and their weight" {
  mixing = each(journals(citations), journals_by_name()).mixing()
  expect mixing.links() == [
    Link { source: "biology", target: "biology", edges: 2, weight: 150.0 },
    Link { source: "biology", target: "physics", edges: 2, weight: 5.0 },
    Link { source: "physics", target: "biology", edges: 1, weight: 5.0 },
    Link { source: "physics", target: "physics", edges: 1, weight: 40.0 },
    Link { source: none, target: "biology", edges: 1, weight: 7.5 },
  ]

  expect mixing.weight(none, "biology") == 7.5 and mixing.weight("biology", none) == 0.0
  expect mixing.labeled_weight == 200.0 and mixing.unlabeled_weight == 7.5
}

test "a loop or an undirected edge adds its weight once" {
  mixing = loops_and_repeats().mixing()
  (source, target, edges, weight) =
    each(("a", "a", 2, 1.75), ("a", "b", 2, 0.75), ("b", "a", 2, 0.75), ("b", "b", 1, 2.0))
  expect mixing.count(source, target) == edges and mixing.weight(source, target) == weight
  expect mixing.labeled_weight == 4.5 and mixing.unlabeled_weight == 0.0
}

test "ten tenths weigh exactly 1" {
  mixing = weighted(:directed, "ab", List.filled(10, (0, 1, 0.1))).mixing()
  expect mixing.count("a", "b") == 10 and mixing.weight("a", "b") == 1.0
}

test "light edges aren't lost beside a heavy one, in any order" {
  var edges = List.filled(3, (0, 1, 1.0))
  edges[each(0..3)] = (0, 1, 1e16)
  expect weighted(:directed, "ab", edges).mixing().weight("a", "b") == 10000000000000002.0
}

test "the table's totals aren't added up from rounded cells" {
  edges = [(0, 1, 1e16), (0, 1, 1.0), (1, 0, 1.0)]
  expect weighted(:directed, "ab", edges).mixing().labeled_weight == 10000000000000002.0
  expect weighted(:directed, "a.", edges).mixing().unlabeled_weight == 10000000000000002.0
}

test "every weight is in the cell that counts its edge, and each total is exact" (
  sample: WeightedSample,
) {
  mixing = sample.categorized().mixing()
  labels = sample.unweighted().labels()
  edges = sample.triples()
  for source in labels {
    for target in labels {
      in_cell = edges.filter(((from, to, _)) => {
        ends = (labels[from], labels[to])
        ends == (source, target) or (sample.direction is :undirected and ends == (target, source))
      })

      expect mixing.count(source, target) == in_cell.size
      expect mixing.weight(source, target) == total_weight(in_cell)
    }
  }

  expect mixing.labeled_weight
    == total_weight(edges.filter(edge => labels[edge.0] is not none and labels[edge.1] is not none))
  expect mixing.unlabeled_weight
    == total_weight(edges.filter(edge => labels[edge.0] is none or labels[edge.1] is none))
  for link in mixing.links() {
    expect link.weight == mixing.weight(link.source, link.target)
  }
}

test "whole weights fill the table as repeated edges do" (sample: WeightedSample) {
  (whole, repeated) = sample.whole_and_repeated()
  (mixing, expected) = (whole.mixing(), repeated.mixing())
  expect mixing.links().map(link => (link.source, link.target, link.weight))
    == expected.links().map(link => (link.source, link.target, link.weight))
  expect mixing.labeled_weight == expected.labeled_weight
  expect mixing.unlabeled_weight == expected.unlabeled_weight
  for link in expected.links() {
    expect expected.weight(link.source, link.target) == F64(link.edges)
  }
}

test "weights don't change the printed counts" (sample: WeightedSample) {
  expect "{sample.categorized().mixing()}" == "{sample.unweighted().categorized().mixing()}"
}

test "the journals' weights are printed with a dash for each empty cell" {
  expect journals(citations).mixing().weights_text(1) == """
                 biology  physics  (unlabeled)
    biology        150.0      5.0            -
    physics          5.0     40.0            -
    (unlabeled)      7.5        -            -

    """
}

test "an undirected table shows each weight once, and a light cell isn't a dash" {
  expect weighted(:undirected, "abc", [(1, 0, 0.001), (2, 2, 2.125)]).mixing().weights_text(2)
    == """
         a     b     c
      a  -  0.00     -
      b        -     -
      c           2.13

      """
}

test "without weights, the printed weights are the counts" {
  expect lettered(:directed, "ab", [(0, 1), (0, 1)]).mixing().weights_text(0)
    == "   a  b\na  -  2\nb  -  -\n"
}

fn printed(weight: F64, decimals: Size) -> Text {
  text = weighted(:directed, "a", [(0, 0, weight)]).mixing().weights_text(decimals)
  text.words().last() else panic("the table has a cell")
}

test "there can be enough decimals for the lightest weights" {
  zeros = "0".repeat(99)
  expect printed(1e-100, 100) == "0.{zeros}1"
  expect printed(1.5e-100, 101) == "0.{zeros}15"
  expect printed(9.96e-100, 101) == "0.{zeros[1..]}100"
  expect printed(1e-100, 120) == "0.{zeros}100000000000000001999"
}

test "a tie is rounded up, however many decimals there are" {
  decimals = each(2, 100, 101, 300)

  // This has one decimal too many, and ends in 25.
  expect printed(F64.ldexp(1.0, -decimals - 1), decimals).ends_with("3")
}

test "more decimals only add zeros to a weight that's already exact" {
  weight = each(7.5, 0.1, 1e100)
  expect printed(weight, 1000) == printed(weight, 100) + "0".repeat(900)
}
