// A small species list, and ways to try it on an example.
import ./report
import ./species { SpeciesList }
import ./update

const rows = """
  name,status,accepted_name
  A,accepted
  A1,merged,A
  A2,merged,A
  B,accepted
  W,withdrawn
  Old name,merged,New name
  New name,accepted
  """

pub fn list_with(more_rows: Str) -> SpeciesList { species.parse("{rows}\n{more_rows}") }

pub fn updated(text: Str) -> Text { update.apply(species.parse(rows), text).text }

pub fn reported(text: Str, names_unlisted: Bool = false) -> List<Text> {
  list = species.parse(rows)
  findings = update.apply(list, text).findings
  report.format(list, "t", text, findings, names_unlisted).lines().map(line => "{line}")
}

pub fn nexus_of(trees: Str) -> Text { "#NEXUS begin trees;\n{trees}\nend;" }

pub fn declaring(taxlabels: Str, trees: Str) -> Text {
  "#NEXUS begin taxa; taxlabels {taxlabels}; end; begin trees;\n{trees}\nend;"
}
