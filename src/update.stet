// Applies the species list to the text of one file.
import scan
import ./annotations { Inherited }
import ./declared { Declared }
import ./identify
import ./labeling { Labeling }
import ./merge { Taxon }
import ./newick { Parsed }
import ./nexus { Document }
import ./numbering
import ./plan { Plan }
import ./read_back
import ./renaming { NewNames, final_name }
import ./report { Finding }
import ./rewrite
import ./species { SpeciesList }
import ./splice { Change }
import ./warnings

pub data Update { text: Text, findings: List<Finding> }

// Fails if the text is neither Newick nor NEXUS, or if the list can't be applied to it. With
// `is_unique`, renamed tips that would share a name are numbered, unless names are declared.
pub fn apply(list: SpeciesList, text: Str, is_unique: Bool = false) -> Update {
  if nexus.is_nexus(text) {
    apply_to_nexus(list, nexus.read(text), is_unique)
  } else {
    apply_to_newick(list, text, is_unique)
  }
}

fn apply_to_newick(list: SpeciesList, text: Str, is_unique: Bool) -> Update {
  var output = "", findings = List<Finding>()
  rest = newick.read_trees(text, parsed => {
    (planned, new_names) = plan_by_tips(list, text, parsed, is_unique, edit findings)
    written = carry_out(list, :undeclared(:newick), parsed, planned, new_names, edit findings)
    output.add(parsed.preface)

    // At the very start of a file, this part of a tip's name would be read as a byte-order mark.
    if output.is_empty() and written.starts_with("{newick.byte_order_mark}") { output.add(" ") }
    output.add(written)
  })

  output.add(rest)
  Update { text: output, findings }
}

fn apply_to_nexus(list: SpeciesList, document: Document, is_unique: Bool) -> Update {
  claim if succeeds and document.dependent_block is not none { result.text == document.text }

  text = document.text
  settled = Declared(list, document)
  var findings = List<Finding>()
  var changes = settled.changes(edit findings)
  for tree in document.trees {
    parsed = newick.read_tree_at(tree.start)
    (planned, new_names) = if document.declared.is_empty() {
      plan_by_tips(list, text, parsed, is_unique, edit findings)
    } else {
      plan_by_declarations(list, text, parsed, settled)
    }

    written = carry_out(list, settled.labeling(), parsed, planned, new_names, edit findings)
    changes.push(Change {
      start: tree.start.offset(),
      end: tree.end,
      replacement: :verbatim(written),
    })
  }

  output = checked_nexus_text(settled, text, changes)
  if output != text and document.dependent_block is some(block) {
    name = block.text.upper_ascii()
    fail document.error_at(
      block.offset,
      "this file would change, but its {name} block refers to names",
    )
  }

  Update { text: output, findings }
}

fn checked_nexus_text(settled: Declared, text: Str, take changes: List<Change>) -> Text {
  // As in `checked_text`, this keeps the check there.
  claim settled.matches(result)

  output = splice.apply(text, changes)
  if not settled.matches(output) { panic("the new text doesn't declare the settled names") }
  output
}

// Where no names are declared, each tree is planned by itself, and names are reported at its tips.
fn plan_by_tips(
  list: SpeciesList,
  text: Str,
  parsed: Parsed,
  is_unique: Bool,
  edit findings: List<Finding>,
) -> (Plan, NewNames) {
  // Numbering changes nothing in the plan, and is only done if it's asked for.
  claim if succeeds {
    identical(result.0, plan.make(parsed.tree, identify.by_label(list, parsed)))
  }

  claim if succeeds and not is_unique { identical(result.1, renaming.assign(list, result.0)) }

  // With `is_unique`, no renamed tip shares its new name with another tip that stays.
  claim if succeeds and is_unique {
    every a in 0..result.0.taxa.size {
      every b in 0..result.0.taxa.size {
        if a != b and numbering.is_renamed(result.0, a) and numbering.stays(result.0, b) {
          final_name(result.0, result.1, a) != final_name(result.0, result.1, b)
        }
      }
    }
  }

  planned = plan_tree(text, parsed, identify.by_label(list, parsed))
  new_names = if is_unique {
    numbering.assign(list, planned)
  } else {
    renaming.assign(list, planned)
  }

  for at, taxon in planned.taxa {
    if report.event_for(list, taxon, planned.keeps(at), new_names[at]) is some(event) {
      findings.push(Finding { offset: parsed.layouts[at].offset, event })
    }
  }

  (planned, new_names)
}

// Declared names have been settled and reported already, for the whole file.
fn plan_by_declarations(
  list: SpeciesList,
  text: Str,
  parsed: Parsed,
  settled: Declared,
) -> (Plan, NewNames) {
  planned = plan_tree(text, parsed, settled.taxa_of(parsed))
  new_names = renaming.assign(list, planned)
  (planned, new_names)
}

// Fails if nothing would be left of the tree. `text` is that of its whole file.
fn plan_tree(text: Str, parsed: Parsed, take taxa: List<Taxon>) -> Plan {
  planned = plan.make(parsed.tree, taxa)
  if planned.pruned.fates[0] is :removed {
    fail scan.new(text).error_at(parsed.layouts[0].offset, "every tip of this tree is withdrawn")
  }

  planned
}

// Returns the tree's new text, and reports its forks, warnings, labels and comments.
fn carry_out(
  list: SpeciesList,
  labeling: Labeling,
  parsed: Parsed,
  planned: Plan,
  new_names: NewNames,
  edit findings: List<Finding>,
) -> Text {
  proved require planned.fits(parsed.tree)
  require parsed.layouts.size == parsed.tree.nodes.size

  for at, fate in planned.pruned.fates {
    if fate is :bypassed(_) {
      findings.push(Finding { offset: parsed.layouts[at].offset, event: :fork_removed })
    }
  }

  findings.append(warnings.find(list, parsed, planned))
  inherited = annotations.move(parsed, planned, edit findings)
  checked_text(labeling, parsed, planned, new_names, inherited)
}

fn checked_text(
  labeling: Labeling,
  parsed: Parsed,
  planned: Plan,
  new_names: NewNames,
  inherited: Map<Size, Inherited>,
) -> Text {
  // This holds because of the check below, which no test can make fail. The claim keeps it there.
  claim read_back.matches(result, labeling.notation(), planned, new_names)

  written = rewrite.tree_text(labeling, parsed, planned, new_names, inherited)
  if not read_back.matches(written, labeling.notation(), planned, new_names) {
    panic("the new text isn't the planned tree")
  }

  written
}
