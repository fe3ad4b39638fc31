// Why counting branches finds the species that are apart: each tip's branch is as large as it can
// be, so a species is together just when all of its tips have the same one.
part of warnings

spec fn has_one_species_each(taxa: [Taxon], branches: [Size]) -> Bool {
  branches.size == taxa.size and every a in 0..taxa.size {
    every b in 0..taxa.size {
      if branches[a] == branches[b]
          and taxa[a].species is not none
          and taxa[b].species is not none {
        taxa[a].species == taxa[b].species
      }
    }
  }
}

// Whether the tips before `end` have the species on more than one branch.
spec fn is_split(taxa: [Taxon], branches: [Size], end: Int, species: Text) -> Bool {
  end <= taxa.size and end <= branches.size and any a in 0..end {
    any b in 0..end {
      taxa[a].species == species and taxa[b].species == species and branches[a] != branches[b]
    }
  }
}

spec fn is_count(
  list: SpeciesList,
  taxa: [Taxon],
  branches: [Size],
  end: Int,
  species: Text,
  found: Int?,
) -> Bool {
  if end > taxa.size { return false }
  is_found = list.has(species) and any at in 0..end { taxa[at].species == species }
  count = found else return not is_found
  is_found and count >= 1 and (count > 1) == is_split(taxa, branches, end, species)
}

proof fn is_together_on_one_branch(
  tree: Tree,
  taxa: [Taxon],
  branches: [Size],
  tip: Int,
  species: Text,
) {
  require merge.are_largest_branches(tree, taxa, branches)
  require 0 <= tip < taxa.size, taxa[tip].species == species
  claim is_together(tree, taxa, species) == not is_split(taxa, branches, taxa.size, species)
}
