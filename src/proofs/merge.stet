// Why a merged branch holds one species: each node's makeup covers its children's, and so all of
// its descendants'.
part of merge

spec fn allows(taxa: [Taxon], makeup: Makeup, species: Text?) -> Bool {
  species is none
    or makeup is :mixed
    or (makeup is :single(tip) and tip < taxa.size and taxa[tip].species == species)
}

spec fn covers(taxa: [Taxon], outer: Makeup, inner: Makeup) -> Bool {
  match inner {
    :empty => true
    :single(tip) => tip >= taxa.size or allows(taxa, outer, taxa[tip].species)
    :mixed => outer is :mixed
  }
}

spec fn are_makeups(tree: Tree, taxa: [Taxon], makeups: [Makeup]) -> Bool {
  makeups.size == taxa.size and taxa.size == tree.nodes.size and every at in 0..taxa.size {
    allows(taxa, makeups[at], taxa[at].species)
      and if tree.nodes[at].parent is some(parent) { covers(taxa, makeups[parent], makeups[at]) }
  }
}

spec fn is_kept_by_member(taxa: [Taxon], branches: [Size], top: Int, found: Group?) -> Bool {
  group = found else return true
  group.keeper < taxa.size
    and group.keeper < branches.size
    and branches[group.keeper] == top
    and taxa[group.keeper].species is not none
}

proof fn is_allowed_above(
  tree: Tree,
  taxa: [Taxon],
  makeups: [Makeup],
  species: Text?,
  at: Int,
  top: Int,
) {
  require are_makeups(tree, taxa, makeups), 0 <= top <= at < taxa.size
  require is_within(tree.nodes, at, top), allows(taxa, makeups[at], species)
  decreases at
  claim allows(taxa, makeups[top], species)

  if at != top {
    is_allowed_above(tree, taxa, makeups, species, parent_of(tree.nodes, at), top)
  }
}

proof fn is_one_species(tree: Tree, taxa: [Taxon], makeups: [Makeup], tip: Int, top: Int) {
  require are_makeups(tree, taxa, makeups), 0 <= top <= tip < taxa.size
  require is_within(tree.nodes, tip, top), makeups[top] is :single(_), taxa[tip].species is not none
  claim has_no_other_species(tree, taxa, top, taxa[tip].species)

  prove every at, taxon in taxa {
    if is_within(tree.nodes, at, top) { allows(taxa, makeups[top], taxon.species) }
  } by {
    if is_within(tree.nodes, at, top) {
      is_allowed_above(tree, taxa, makeups, taxon.species, at, top)
    }
  }
}
