// Numbers the renamed tips of a tree that would otherwise share a name, for `--unique`.
import ./names
import ./plan { Plan }
import ./species { SpeciesList }

const first_number = 2

pub spec fn stays(plan: Plan, at: Int) -> Bool {
  0 <= at < plan.taxa.size
    and at < plan.pruned.fates.size
    and plan.pruned.fates[at] is :kept
    and plan.taxa[at].species is not none
}

pub spec fn is_renamed(plan: Plan, at: Int) -> Bool {
  stays(plan, at) and plan.taxa[at].species != plan.taxa[at].name
}

// Whether an accepted name goes to a tip that has it already, or to one that comes before `at`.
spec fn is_spoken_for(plan: Plan, species: Text, at: Int) -> Bool {
  any other in 0..plan.taxa.size {
    stays(plan, other)
      and plan.taxa[other].species == species
      and (other < at or not is_renamed(plan, other))
  }
}

spec fn needs_number(plan: Plan, at: Int) -> Bool {
  is_renamed(plan, at)
    and plan.taxa[at].species is some(species)
    and is_spoken_for(plan, species, at)
}

// Maps each tip that needs a number to the spelling of its new name, such as "Poa annua 2".
pub fn assign(list: SpeciesList, plan: Plan) -> Map<Size, Text> {
  claim every at: Size { result.has(at) == needs_number(plan, at) }

  // No numbered name is another's, or that of any tip's species.
  claim every a, first in result {
    every b, second in result { a == b or names.normalize(first) != names.normalize(second) }
  }

  claim every _, spelling in result {
    every taxon in plan.taxa { taxon.species != names.normalize(spelling) }
  }

  // A numbered name is never on the list, so the list leaves it as it is.
  claim every _, spelling in result { not list.has(names.normalize(spelling)) }
  claim every _, spelling in result {
    list.current_name(names.normalize(spelling)) == names.normalize(spelling)
  }

  // A species has a next number once some tip has its accepted name.
  var taken = Set<Text>(), next_numbers = Map<Text, Int>()
  for at, taxon in plan.taxa {
    invariant every done in 0..at {
      if plan.taxa[done].species is some(name) { taken.has(name) }
    }

    invariant every name: Text {
      next_numbers.has(name) == any done in 0..at {
        stays(plan, done) and not is_renamed(plan, done) and plan.taxa[done].species == name
      }
    }

    species = taxon.species else continue
    taken.add(species)
    if plan.keeps(at) and taxon.name == species { next_numbers[species] = first_number }
  }

  var numbered = Map<Size, Text>()
  for at, taxon in plan.taxa {
    invariant every name: Text { next_numbers.has(name) == is_spoken_for(plan, name, at) }
    invariant every tip: Size { numbered.has(tip) == (tip < at and needs_number(plan, tip)) }
    invariant every other in plan.taxa {
      if other.species is some(name) { taken.has(name) }
    }

    invariant every _, given in numbered {
      taken.has(names.normalize(given))
        and every other in plan.taxa { other.species != names.normalize(given) }
    }

    invariant every a, first in numbered {
      every b, second in numbered { a == b or names.normalize(first) != names.normalize(second) }
    }

    species = taxon.species else continue
    if not plan.keeps(at) or taxon.name == species { continue }

    var number = next_numbers.get(species) else {
      next_numbers[species] = first_number
      continue
    }

    while not is_free(list, taken, spell(list, species, number)) { number += 1 }
    spelling = spell(list, species, number)
    taken.add(names.normalize(spelling))
    numbered[at] = spelling
    next_numbers[species] = number + 1
  }

  numbered
}

// No name on the list is free, since a later run would take its tip for that species.
fn is_free(list: SpeciesList, taken: Set<Text>, spelling: Str) -> Bool {
  name = names.normalize(spelling)
  not taken.has(name) and not list.has(name)
}

fn spell(list: SpeciesList, species: Str, number: Int) -> Text {
  "{list.spelling(species)} {number}"
}
