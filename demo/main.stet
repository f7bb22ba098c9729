// Do journals cite their own field, and which of them carry ideas between fields?
import random
import unicode
import wholinks { Categorized, Graph, Measured, Role, ShuffleTest }

data Journal { name: Text, field: Text?, founded: F64? }

const journals: List<Journal> = [
  Journal { name: "Cells", field: "biology", founded: 1974.0 },
  Journal { name: "Genes", field: "biology", founded: 1987.0 },
  Journal { name: "Enzymes", field: "biology", founded: 1961.0 },
  Journal { name: "Bonds", field: "chemistry", founded: 1921.0 },
  Journal { name: "Salts", field: "chemistry", founded: 1908.0 },
  Journal { name: "Spectra", field: "chemistry", founded: 1939.0 },
  Journal { name: "Quanta", field: "physics", founded: 1926.0 },
  Journal { name: "Waves", field: "physics", founded: 1893.0 },
  Journal { name: "Digest", field: none, founded: none },
]

// In each pair, the first journal cites the second.
const citations = """
  Cells>Genes Genes>Cells Cells>Enzymes Genes>Enzymes Enzymes>Cells Enzymes>Bonds Enzymes>Spectra
  Bonds>Salts Salts>Bonds Bonds>Spectra Spectra>Salts Spectra>Quanta Quanta>Waves Waves>Quanta
  Digest>Cells Digest>Quanta
  """

fn shown(number: F64?) -> Text { number.map(x => x.to_fixed(3)) else "undefined" }

fn summary(outcome: ShuffleTest) -> Text {
  by_chance = "shuffles give {shown(outcome.mean())} ± {shown(outcome.standard_deviation())}"
  "{shown(outcome.observed)} ({by_chance}, p = {shown(outcome.p_value(:either))})"
}

fn print_brokers(fields: Categorized) {
  var rows: List<List<Text>> = [[""] + Role.all.map(role => "{role}")]
  for node, counts in fields.brokerage() {
    rows.push([journals[node].name] + Role.all.map(role => "{counts.of_role(role)}"))
  }

  Console.print(
    unicode.format_table(rows, [unicode.Align.left] + Role.all.map(_ => unicode.Align.right))
  )
}

fn main() {
  edges: List<(Text, Text)> = citations.words().map(pair => {
    (source, target) = pair.cut('>')
    ("{source}", "{target else panic("each citation has a >")}")
  })

  graph = Graph.from_names(:directed, journals.map(journal => journal.name), edges)
  fields = Categorized.new(graph, journals.map(journal => journal.field))
  ages = Measured.new(graph, journals.map(journal => journal.founded))
  Console.print("Citations, from each row's field to each column's:\n{fields.mixing()}")
  Console.print("Open paths through each journal:")
  print_brokers(fields)

  var rng = random.new(2027)
  by_field = fields.test_assortativity(999, n => rng.below(n))
  by_age = ages.test_assortativity(999, n => rng.below(n))
  roles = fields.test_brokerage(999, n => rng.below(n))
  Console.print("Assortativity by field: {summary(by_field)}")
  Console.print("Assortativity by age:   {summary(by_age)}")
  Console.print("Gatekeeper paths:       {summary(roles[:gatekeeper])}")
}
