// The proofs are about the plan, and it's the text that gets saved. This checks that they agree.
import ./length { Length }
import ./newick
import ./notation { Notation }
import ./plan { Plan }
import ./renaming { NewNames }

// Whether `text` has just the nodes that the plan keeps, with their order, parents, lengths and
// names.
pub fn matches(text: Str, notation: Notation, plan: Plan, new_names: NewNames) -> Bool {
  written = newick.read_first_tree(text) catch _ { return false }
  var kept = List<Size>()
  for at in 0..plan.taxa.size {
    if plan.keeps(at) { kept.push(at) }
  }

  if written.tree.nodes.size != kept.size { return false }
  for index, node in written.tree.nodes {
    planned = plan.pruned.nodes[kept[index]]
    name = if node.is_tip { some(notation.name_of(written.layouts[index].label)) } else { none }
    if node.parent.map(fork => kept[fork]) != planned.parent { return false }
    if name != renaming.final_name(plan, new_names, kept[index]) { return false }
    if not is_same_length(node.length, planned.length) { return false }
  }

  true
}

fn is_same_length(first: Length?, second: Length?) -> Bool {
  match (first, second) {
    (some(a), some(b)) => a.equals(b)
    (none, none) => true
    else => false
  }
}
