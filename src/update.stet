// Applies the species list to the text of one file.
import scan
import ./annotations { Inherited }
import ./merge { Taxon }
import ./names
import ./newick { Parsed }
import ./nexus
import ./notation { Notation }
import ./plan { Plan }
import ./read_back
import ./report { Event, Finding }
import ./rewrite
import ./species { SpeciesList }
import ./splice { Change }
import ./warnings

pub data Update { text: Text, findings: List<Finding> }

// Fails if the text is neither Newick nor NEXUS, or if the list can't be applied to it.
pub fn apply(list: SpeciesList, text: Str) -> Update {
  if nexus.is_nexus(text) { apply_to_nexus(list, text) } else { apply_to_newick(list, text) }
}

fn apply_to_newick(list: SpeciesList, text: Str) -> Update {
  var output = "", findings = List<Finding>()
  rest = newick.read_trees(text, parsed => {
    written = update_tree(list, Notation(:newick), text, parsed, edit findings)
    output.add(parsed.preface)

    // At the very start of a file, this part of a tip's name would be read as a byte-order mark.
    if output.is_empty() and written.starts_with("\u{feff}") { output.add(" ") }
    output.add(written)
  })

  output.add(rest)
  Update { text: output, findings }
}

fn apply_to_nexus(list: SpeciesList, text: Str) -> Update {
  document = nexus.read(text)
  if document.declared.values().first() is some(offset) {
    fail document.error_at(offset, "declared names can't be updated yet")
  }

  var changes = List<Change>(), findings = List<Finding>()
  for tree in document.trees {
    written =
      update_tree(list, Notation(:nexus), text, newick.read_tree_at(tree.start), edit findings)
    changes.push(Change { start: tree.start.offset(), end: tree.end, text: written })
  }

  output = splice.apply(text, changes)
  if output != text and document.dependent_block is some(block) {
    name = block.text.upper_ascii()
    fail document.error_at(
      block.offset,
      "this file would change, but its {name} block refers to names",
    )
  }

  Update { text: output, findings }
}

// Returns the new text of one of the trees in `text`. Fails if nothing would be left of it.
fn update_tree(
  list: SpeciesList,
  notation: Notation,
  text: Str,
  parsed: Parsed,
  edit findings: List<Finding>,
) -> Text {
  planned = plan.make(parsed.tree, identify(list, parsed))
  if planned.pruned.fates[0] is :removed {
    fail scan.new(text).error_at(parsed.layouts[0].offset, "every tip of this tree is withdrawn")
  }

  report_nodes(list, parsed, planned, edit findings)
  findings.append(warnings.find(list, parsed, planned))
  inherited = annotations.move(parsed, planned, edit findings)
  checked_text(list, notation, parsed, planned, inherited)
}

fn checked_text(
  list: SpeciesList,
  notation: Notation,
  parsed: Parsed,
  planned: Plan,
  inherited: Map<Size, Inherited>,
) -> Text {
  // This holds because of the check below, which no test can make fail. The claim keeps it there.
  claim read_back.matches(result, notation, planned)

  written = rewrite.tree_text(list, notation, parsed, planned, inherited)
  if not read_back.matches(written, notation, planned) {
    panic("the new text isn't the planned tree")
  }

  written
}

fn identify(list: SpeciesList, parsed: Parsed) -> List<Taxon> {
  List.filled_by(parsed.layouts.size, at => {
    if not parsed.tree.nodes[at].is_tip { return Taxon {} }
    name = names.of_label(parsed.layouts[at].label)
    Taxon { species: list.current_name(name), name }
  })
}

fn report_nodes(list: SpeciesList, parsed: Parsed, planned: Plan, edit findings: List<Finding>) {
  for at in 0..planned.taxa.size {
    offset = parsed.layouts[at].offset
    if what_happened(list, planned, at) is some(event) { findings.push(Finding { offset, event }) }
  }
}

fn what_happened(list: SpeciesList, planned: Plan, at: Size) -> Event? {
  if planned.pruned.fates[at] is :bypassed(_) { return :fork_removed }
  name = planned.taxa[at].name
  if name.is_empty() { return none }

  species = planned.taxa[at].species else return :withdrawn(name)
  if not planned.keeps(at) { return :merged(name, species) }
  if species != name { return :renamed(name, species) }
  if list.has(name) { none } else { :unlisted(name) }
}
