// Numbers the renamed tips of a tree that would otherwise share a name, for `--unique`.
import ./names
import ./plan { Plan }
import ./renaming { NewName, NewNames }
import ./species { SpeciesList }

const first_number = 2

pub spec fn stays(plan: Plan, at: Int) -> Bool {
  0 <= at < plan.taxa.size
    and at < plan.pruned.fates.size
    and plan.pruned.fates[at] is :kept
    and plan.taxa[at].species is not none
}

pub spec fn is_renamed(plan: Plan, at: Int) -> Bool {
  stays(plan, at) and plan.taxa[at].species != plan.taxa[at].name
}

// Whether an accepted name goes to a tip that has it already, or to one that comes before `at`.
spec fn is_spoken_for(plan: Plan, species: Text, at: Int) -> Bool {
  any other in 0..plan.taxa.size {
    stays(plan, other)
      and plan.taxa[other].species == species
      and (other < at or not is_renamed(plan, other))
  }
}

spec fn needs_number(plan: Plan, at: Int) -> Bool {
  is_renamed(plan, at)
    and plan.taxa[at].species is some(species)
    and is_spoken_for(plan, species, at)
}

spec fn are_distinct(new_names: NewNames) -> Bool {
  every a in 0..new_names.size {
    every b in 0..new_names.size {
      if a != b and new_names[a] is some(first) and new_names[b] is some(second) {
        first.name != second.name
      }
    }
  }
}

// Gives each renamed tip its species' accepted name, or if that's spoken for, a numbered name such
// as "Poa annua 2".
pub fn assign(list: SpeciesList, plan: Plan) -> NewNames {
  claim result.size == plan.taxa.size
  claim every at, new in result { (new is not none) == is_renamed(plan, at) }
  claim every at, given in result {
    if given is some(new) {
      (plan.taxa[at].species != new.name) == needs_number(plan, at)
    }
  }

  // No new name is another's, and no numbered name is that of any tip's species.
  claim are_distinct(result)
  claim every at, given in result {
    if given is some(new) and needs_number(plan, at) {
      every taxon in plan.taxa { taxon.species != new.name }
    }
  }

  // A numbered name is never on the list, so the list leaves it as it is.
  claim every at, given in result {
    if given is some(new) and needs_number(plan, at) {
      new.name == names.normalize(new.spelling) and not list.has(new.name)
    }
  }

  claim every at, given in result {
    if given is some(new) and needs_number(plan, at) { list.current_name(new.name) == new.name }
  }

  // A species has a next number once some tip has its accepted name.
  var taken = Set<Text>(), next_numbers = Map<Text, Int>()
  for at, taxon in plan.taxa {
    invariant every done in 0..at {
      if plan.taxa[done].species is some(name) { taken.has(name) }
    }

    invariant every name: Text {
      next_numbers.has(name) == any done in 0..at {
        stays(plan, done) and not is_renamed(plan, done) and plan.taxa[done].species == name
      }
    }

    species = taxon.species else continue
    taken.add(species)
    if plan.keeps(at) and taxon.name == species { next_numbers[species] = first_number }
  }

  var new_names = NewNames.filled(plan.taxa.size, none)
  for at, taxon in plan.taxa {
    invariant every name: Text { next_numbers.has(name) == is_spoken_for(plan, name, at) }
    invariant every tip, given in new_names {
      (given is not none) == (tip < at and is_renamed(plan, tip))
    }

    invariant every other in plan.taxa {
      if other.species is some(name) { taken.has(name) }
    }

    invariant every tip, given in new_names {
      if given is some(earlier) {
        taken.has(earlier.name)
          and if needs_number(plan, tip) {
            every other in plan.taxa { other.species != earlier.name }
          } else {
            plan.taxa[tip].species == earlier.name
          }
      }
    }

    invariant every tip, given in new_names {
      if given is some(earlier) and needs_number(plan, tip) {
        earlier.name == names.normalize(earlier.spelling) and not list.has(earlier.name)
      }
    }

    invariant are_distinct(new_names)

    species = taxon.species else continue
    if not plan.keeps(at) or taxon.name == species { continue }

    spelling = list.spelling(species)
    var number = next_numbers.get(species) else {
      new_names[at] = Frozen.of(NewName { name: species, spelling })
      next_numbers[species] = first_number
      continue
    }

    var new = with_number(spelling, number)
    while not is_free(list, taken, new.name) {
      number += 1
      new = with_number(spelling, number)
    }

    taken.add(new.name)
    new_names[at] = Frozen.of(new)
    next_numbers[species] = number + 1
  }

  new_names
}

// No name on the list is free, since a later run would take its tip for that species.
fn is_free(list: SpeciesList, taken: Set<Text>, name: Str) -> Bool {
  not taken.has(name) and not list.has(name)
}

fn with_number(accepted_spelling: Str, number: Int) -> NewName {
  spelling = "{accepted_spelling} {number}"
  NewName { name: names.normalize(spelling), spelling }
}
