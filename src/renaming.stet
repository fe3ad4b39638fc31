// The new names of the tips that are renamed. The steps that write, check and report a tree take
// them from here, and don't need to know whether src/numbering.stet had a hand in them.
import ./merge { Taxon }
import ./plan { Plan }
import ./species { SpeciesList }

// `name` is for comparing, and `spelling` is for writing, as in "Bacillus_A cereus".
pub data NewName { name: Text, spelling: Text }

// This has an entry for just the tips of a tree that stay and are renamed.
pub type NewNames = Map<Size, NewName>

// Returns none if the taxon keeps its name, or is withdrawn.
pub fn new_name(list: SpeciesList, taxon: Taxon) -> NewName? {
  name = try taxon.settled_name()
  if name == taxon.name { return none }
  NewName { name, spelling: list.spelling(name) }
}

// Gives each renamed tip its species' accepted name, even if another tip has that too.
pub fn assign(list: SpeciesList, plan: Plan) -> NewNames {
  claim every at: Size {
    result.get(at)
      == if at < plan.taxa.size and plan.keeps(at) { new_name(list, plan.taxa[at]) } else { none }
  }

  var new_names = NewNames()
  for at, taxon in plan.taxa {
    if plan.keeps(at) and new_name(list, taxon) is some(new) { new_names[at] = new }
  }

  new_names
}

// The name that a node which stays ends up with. A fork has none.
pub fn final_name(plan: Plan, new_names: NewNames, at: Size) -> Str? {
  if plan.taxa[at].species is none { return none }
  if new_names.get(at) is some(new) { new.name } else { plan.taxa[at].name }
}
