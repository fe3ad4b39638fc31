// Why a merged branch holds one species: each node's makeup covers its children's, and so all of
// its descendants'. And why no merge is missed: a makeup is mixed only if two tips bear that out.
part of merge

spec fn allows(taxa: [Taxon], makeup: Makeup, species: Text?) -> Bool {
  species is none
    or makeup is :mixed
    or (makeup is :single(tip) and tip < taxa.size and taxa[tip].species == species)
}

spec fn covers(taxa: [Taxon], outer: Makeup, inner: Makeup) -> Bool {
  match inner {
    :empty => true
    :single(tip) => tip >= taxa.size or allows(taxa, outer, taxa[tip].species)
    :mixed => outer is :mixed
  }
}

spec fn are_makeups(tree: Tree, taxa: [Taxon], makeups: [Makeup]) -> Bool {
  makeups.size == taxa.size and taxa.size == tree.nodes.size and every at in 0..taxa.size {
    allows(taxa, makeups[at], taxa[at].species)
      and if tree.nodes[at].parent is some(parent) { covers(taxa, makeups[parent], makeups[at]) }
  }
}

spec fn is_kept_by_member(taxa: [Taxon], branches: [Size], top: Int, found: Group?) -> Bool {
  group = found else return true
  group.keeper < taxa.size
    and group.keeper < branches.size
    and branches[group.keeper] == top
    and taxa[group.keeper].species is not none
}

proof fn is_allowed_above(
  tree: Tree,
  taxa: [Taxon],
  makeups: [Makeup],
  species: Text?,
  at: Int,
  top: Int,
) {
  require are_makeups(tree, taxa, makeups), 0 <= top <= at < taxa.size
  require is_within(tree.nodes, at, top), allows(taxa, makeups[at], species)
  decreases at
  claim allows(taxa, makeups[top], species)

  if at != top {
    is_allowed_above(tree, taxa, makeups, species, parent_of(tree.nodes, at), top)
  }
}

proof fn is_one_species(tree: Tree, taxa: [Taxon], makeups: [Makeup], tip: Int, top: Int) {
  require are_makeups(tree, taxa, makeups), 0 <= top <= tip < taxa.size
  require is_within(tree.nodes, tip, top), makeups[top] is :single(_), taxa[tip].species is not none
  claim has_no_other_species(tree, taxa, top, taxa[tip].species)

  prove every at, taxon in taxa {
    if is_within(tree.nodes, at, top) { allows(taxa, makeups[top], taxon.species) }
  } by {
    if is_within(tree.nodes, at, top) {
      is_allowed_above(tree, taxa, makeups, taxon.species, at, top)
    }
  }
}

spec fn is_borne_out(tree: Tree, taxa: [Taxon], top: Int, makeup: Makeup) -> Bool {
  match makeup {
    :empty => true
    :single(tip) => is_living_within(tree, taxa, tip, top)
    :mixed => any a in 0..taxa.size {
      any b in 0..taxa.size {
        is_living_within(tree, taxa, a, top)
          and is_living_within(tree, taxa, b, top)
          and taxa[a].species != taxa[b].species
      }
    }
  }
}

proof fn is_borne_out_above(tree: Tree, taxa: [Taxon], at: Int, makeup: Makeup) {
  require at >= 0, is_borne_out(tree, taxa, at, makeup)
  claim is_borne_out(tree, taxa, parent_of(tree.nodes, at), makeup)

  holds_all_within(tree.nodes, at, parent_of(tree.nodes, at), taxa.size)
}

spec fn follows_its_parent(tree: Tree, makeups: [Makeup], branches: [Size], at: Int) -> Bool {
  parent = parent_of(tree.nodes, at)
  0 <= at < branches.size
    and if 0 <= parent < makeups.size and makeups[parent] is :single(_) {
      branches[at] == branches[parent]
    }
}

proof fn shares_a_branch(
  tree: Tree,
  taxa: [Taxon],
  makeups: [Makeup],
  branches: [Size],
  tip: Int,
  top: Int,
) {
  require are_makeups(tree, taxa, makeups), branches.size == taxa.size, top >= 0
  require every at, makeup in makeups { is_borne_out(tree, taxa, at, makeup) }
  require every at in 0..taxa.size { follows_its_parent(tree, makeups, branches, at) }
  require is_living_within(tree, taxa, tip, top)
  require has_no_other_species(tree, taxa, top, taxa[tip].species)
  claim branches[tip] == branches[top]

  shares_a_branch_from(tree, taxa, makeups, branches, tip, tip, top)
}

proof fn shares_a_branch_from(
  tree: Tree,
  taxa: [Taxon],
  makeups: [Makeup],
  branches: [Size],
  tip: Int,
  at: Int,
  top: Int,
) {
  require are_makeups(tree, taxa, makeups), branches.size == taxa.size, top >= 0
  require every node, makeup in makeups { is_borne_out(tree, taxa, node, makeup) }
  require every node in 0..taxa.size { follows_its_parent(tree, makeups, branches, node) }
  require is_living_within(tree, taxa, tip, at), is_within(tree.nodes, at, top)
  require has_no_other_species(tree, taxa, top, taxa[tip].species)
  decreases at
  claim branches[at] == branches[top]

  if at != top {
    parent = parent_of(tree.nodes, at)
    is_within_ancestors(tree.nodes, tip, at, parent)
    is_allowed_above(tree, taxa, makeups, taxa[tip].species, tip, parent)
    shares_a_branch_from(tree, taxa, makeups, branches, tip, parent, top)
  }
}

spec fn is_member(taxa: [Taxon], branches: [Size], at: Int, top: Int) -> Bool {
  0 <= at < taxa.size
    and at < branches.size
    and branches[at] == top
    and taxa[at].species is not none
}

// Whether `found` is right about the names on the branch `top`, counting just the tips before
// `end`.
spec fn knows_its_synonyms(
  taxa: [Taxon],
  branches: [Size],
  end: Int,
  top: Int,
  found: Group?,
) -> Bool {
  group = found else return every at in 0..end { not is_member(taxa, branches, at, top) }
  group.keeper < taxa.size
    and group.has_synonyms == any at in 0..end {
      is_member(taxa, branches, at, top) and taxa[at].name != taxa[group.keeper].name
    }
    and group.keeper < end
}
