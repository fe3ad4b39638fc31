// Decides once, for all the trees of a file, what becomes of each name that it declares.
import ./merge { Standing, Taxon }
import ./species { SpeciesList }

pub fn stays_declared(taxon: Taxon) -> Bool { taxon.standing is :chosen | :held_back }

// `declared` is in the order of the file. `apart` has each species that isn't one whole branch in
// some tree.
pub fn decide(list: SpeciesList, declared: [Text], apart: Set<Text>) -> Map<Text, Taxon> {
  claim every name in declared { result.has(name) }
  claim every name, taxon in result {
    declared.has(name) and taxon.name == name and taxon.species == list.current_name(name)
  }

  // Just the species that are apart are held back, and a withdrawn name goes.
  claim every _, taxon in result {
    if taxon.species is some(species) {
      (taxon.standing is :held_back) == apart.has(species)
    } else {
      not stays_declared(taxon)
    }
  }

  // Each new name is of the same species as the old one, and is still declared.
  claim every _, taxon in result {
    if taxon.settled_name() is some(new) {
      list.current_name(new) == taxon.species
        and any _, other in result { stays_declared(other) and other.settled_name() == new }
    }
  }

  // No name comes to be declared twice.
  claim every _, a in result {
    every _, b in result {
      if a.name != b.name and stays_declared(a) and stays_declared(b) {
        a.settled_name() != b.settled_name()
      }
    }
  }

  chosen = choose_names(list, declared)
  var taxa = Map<Text, Taxon>()
  for name in declared {
    invariant every done, taxon in taxa {
      (taxon.standing is :chosen)
        == (taxon.species is some(species)
          and not apart.has(species)
          and chosen.get(species) == done)
    }

    species = list.current_name(name)
    taxa[name] = Taxon { name, species, standing: standing_of(name, species, chosen, apart) }
  }

  // A name that isn't held back is stood for by its species' chosen one.
  prove every _, taxon in taxa {
    if taxon.species is some(species) and not apart.has(species) {
      chosen.get(species) is some(name)
        and taxa.get(name) is some(other)
        and other.standing is :chosen
        and other.species == species
    }
  }

  taxa
}

// Maps each species to its accepted name if that's declared, or else to its first that is.
fn choose_names(list: SpeciesList, declared: [Text]) -> Map<Text, Text> {
  claim every species, name in result { declared.has(name) and list.current_name(name) == species }
  claim every name in declared {
    if list.current_name(name) is some(species) { result.has(species) }
  }

  var chosen = Map<Text, Text>()
  for name in declared {
    species = list.current_name(name) else continue
    if name == species or not chosen.has(species) { chosen[species] = name }
  }

  chosen
}

fn standing_of(name: Str, current: Text?, chosen: Map<Text, Text>, apart: Set<Text>) -> Standing {
  species = current else return :ordinary
  if apart.has(species) { return :held_back }
  if chosen.get(species) == name { :chosen } else { :ordinary }
}
