// Numbers the renamed tips of a tree that would otherwise share a name, for `--unique`.
import ./names
import ./plan { Plan }
import ./species { SpeciesList }

const first_number = 2

// Maps each tip that needs a number to the spelling of its new name, such as "Poa annua 2".
pub fn assign(list: SpeciesList, plan: Plan) -> Map<Size, Text> {
  // A species has a next number once some tip has its accepted name.
  var taken = Set<Text>(), next_numbers = Map<Text, Int>()
  for at, taxon in plan.taxa {
    species = taxon.species else continue
    taken.add(species)
    if plan.keeps(at) and taxon.name == species { next_numbers[species] = first_number }
  }

  var numbered = Map<Size, Text>()
  for at, taxon in plan.taxa {
    species = taxon.species else continue
    if not plan.keeps(at) or taxon.name == species { continue }

    var number = next_numbers.get(species) else {
      next_numbers[species] = first_number
      continue
    }

    while not is_free(list, taken, spell(list, species, number)) { number += 1 }
    spelling = spell(list, species, number)
    taken.add(names.normalize(spelling))
    numbered[at] = spelling
    next_numbers[species] = number + 1
  }

  numbered
}

// A name that the list merges or withdraws isn't free, since a second run would change its tip.
fn is_free(list: SpeciesList, taken: Set<Text>, spelling: Str) -> Bool {
  name = names.normalize(spelling)
  not taken.has(name) and list.current_name(name) == name
}

fn spell(list: SpeciesList, species: Str, number: Int) -> Text {
  "{list.spelling(species)} {number}"
}
