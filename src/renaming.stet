// The new names of the tips that are renamed. The steps that write, check and report a tree take
// them from here, and don't need to know whether src/numbering.stet had a hand in them.
import ./merge { Taxon }
import ./plan { Plan }
import ./species { SpeciesList }

// `name` is for comparing, and `spelling` is for writing, as in "Bacillus_A cereus".
pub data NewName { name: Text, spelling: Text }

// This has an item for each node of a tree, which is none unless it's a tip that stays and is
// renamed. Most aren't, so a pointer keeps the list small. A Map would be slower on a large tree.
pub type NewNames = List<Frozen<NewName>?>

// Returns none if the taxon keeps its name, or is withdrawn.
pub fn new_name(list: SpeciesList, taxon: Taxon) -> NewName? {
  name = try taxon.settled_name()
  if name == taxon.name { return none }
  NewName { name, spelling: list.spelling(name) }
}

// Gives each renamed tip its species' accepted name, even if another tip has that too.
pub fn assign(list: SpeciesList, plan: Plan) -> NewNames {
  claim result.size == plan.taxa.size
  claim every at, taxon in plan.taxa {
    if plan.keeps(at) { final_name(plan, result, at) == taxon.settled_name() }
  }

  List.filled_by(plan.taxa.size, at => {
    if plan.keeps(at) { some(Frozen.of(try new_name(list, plan.taxa[at]))) } else { none }
  })
}

// The name that a node which stays ends up with. A fork has none.
pub fn final_name(plan: Plan, new_names: NewNames, at: Size) -> Str? {
  if plan.taxa[at].species is none { return none }
  if new_names[at] is some(new) { new.name } else { plan.taxa[at].name }
}
