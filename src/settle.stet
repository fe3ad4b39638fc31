// Decides once, for all the trees of a file, what becomes of each name that it declares.
import ./merge { Standing, Taxon }
import ./species { SpeciesList }

pub fn stays_declared(taxon: Taxon) -> Bool { taxon.standing is :chosen | :held_back }

// `declared` is in the order of the file. `apart` has each species that isn't one whole branch in
// some tree.
pub fn decide(list: SpeciesList, declared: [Text], apart: Set<Text>) -> Map<Text, Taxon> {
  chosen = choose_names(list, declared)
  var taxa = Map<Text, Taxon>()
  for name in declared {
    species = list.current_name(name)
    taxa[name] = Taxon { name, species, standing: standing_of(name, species, chosen, apart) }
  }

  taxa
}

// Maps each species to its accepted name if that's declared, or else to its first that is.
fn choose_names(list: SpeciesList, declared: [Text]) -> Map<Text, Text> {
  var chosen = Map<Text, Text>()
  for name in declared {
    species = list.current_name(name) else continue
    if name == species or not chosen.has(species) { chosen[species] = name }
  }

  chosen
}

fn standing_of(name: Str, current: Text?, chosen: Map<Text, Text>, apart: Set<Text>) -> Standing {
  species = current else return :ordinary
  if apart.has(species) { return :held_back }
  if chosen.get(species) == name { :chosen } else { :ordinary }
}
