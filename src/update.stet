// Applies the species list to the text of one file.
import scan
import ./annotations { Inherited }
import ./merge { Taxon }
import ./names
import ./newick { Parsed }
import ./plan { Plan }
import ./read_back
import ./report { Event, Finding }
import ./rewrite
import ./species { SpeciesList }
import ./warnings

pub data Update { text: Text, findings: List<Finding> }

// Fails if the text isn't Newick, or if nothing would be left of one of its trees.
pub fn apply(list: SpeciesList, text: Str) -> Update {
  var output = "", findings = List<Finding>()
  rest = newick.read_trees(text, parsed => {
    planned = plan.make(parsed.tree, identify(list, parsed))
    if planned.pruned.fates[0] is :removed {
      fail scan.new(text).error_at(parsed.layouts[0].offset, "every tip of this tree is withdrawn")
    }

    report_nodes(list, parsed, planned, edit findings)
    findings.append(warnings.find(list, parsed, planned))
    inherited = annotations.move(parsed, planned, edit findings)
    written = checked_text(list, parsed, planned, inherited)
    output.add(parsed.preface)

    // At the very start of a file, this part of a tip's name would be read as a byte-order mark.
    if output.is_empty() and written.starts_with("\u{feff}") { output.add(" ") }
    output.add(written)
  })

  output.add(rest)
  Update { text: output, findings }
}

fn checked_text(
  list: SpeciesList,
  parsed: Parsed,
  planned: Plan,
  inherited: Map<Size, Inherited>,
) -> Text {
  // This holds because of the check below, which no test can make fail. The claim keeps it there.
  claim read_back.matches(result, planned)

  written = rewrite.tree_text(list, parsed, planned, inherited)
  if not read_back.matches(written, planned) { panic("the new text isn't the planned tree") }
  written
}

fn identify(list: SpeciesList, parsed: Parsed) -> List<Taxon> {
  List.filled_by(parsed.layouts.size, at => {
    if not parsed.tree.nodes[at].is_tip { return Taxon {} }
    name = names.of_label(parsed.layouts[at].label)
    Taxon { species: list.current_name(name), name }
  })
}

fn report_nodes(list: SpeciesList, parsed: Parsed, planned: Plan, edit findings: List<Finding>) {
  for at in 0..planned.taxa.size {
    offset = parsed.layouts[at].offset
    if what_happened(list, planned, at) is some(event) { findings.push(Finding { offset, event }) }
  }
}

fn what_happened(list: SpeciesList, planned: Plan, at: Size) -> Event? {
  if planned.pruned.fates[at] is :bypassed(_) { return :fork_removed }
  name = planned.taxa[at].name
  if name.is_empty() { return none }

  species = planned.taxa[at].species else return :withdrawn(name)
  if not planned.keeps(at) { return :merged(name, species) }
  if species != name { return :renamed(name, species) }
  if list.has(name) { none } else { :unlisted(name) }
}
