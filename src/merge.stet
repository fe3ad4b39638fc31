// Decides which tips have become one species on one branch, and which of them stands for the rest.
part proofs/merge

import ./tree {
  Tree, holds_all_within, holds_only_itself, is_within, is_within_ancestors, parent_of,
}

// What a file that declares its names has settled for one of them. A chosen name is the one that
// stays for its species. One that's held back is neither renamed nor merged.
pub type Standing = ordinary | chosen | held_back

// What a node was called, and its species now. A fork or a withdrawn tip has no species.
pub data Taxon { name: Text = "", species: Text? = none, standing: Standing = :ordinary }

// The name that it ends up with, apart from any number that `--unique` adds.
pub fn Taxon.settled_name(self) -> Str? {
  species = try @species
  if @standing is :held_back { @name } else { species }
}

// Both lists have an item for each node. `branches` gives each tip the top of the largest branch
// that holds it and no other species. `keepers` gives each merged tip the one that it merges into.
pub data Merges { branches: List<Size>, keepers: List<Size?> }

// The species that a branch holds. A single species is known by one of its tips.
type Makeup = empty | single(tip: Size) | mixed

// The tips of one species on one branch.
data Group { keeper: Size, has_synonyms: Bool = false }

pub spec fn has_no_other_species(tree: Tree, taxa: [Taxon], top: Int, species: Text?) -> Bool {
  every at, taxon in taxa {
    if is_within(tree.nodes, at, top) { taxon.species is none or taxon.species == species }
  }
}

// Whether `tip` may merge into `keeper`: they're of one species, and both on the branch `top`,
// which holds no other.
pub spec fn may_merge(tree: Tree, taxa: [Taxon], tip: Int, keeper: Int, top: Int) -> Bool {
  0 <= tip < taxa.size
    and 0 <= keeper < taxa.size
    and taxa[tip].species is not none
    and taxa[keeper].species == taxa[tip].species
    and is_within(tree.nodes, tip, top)
    and is_within(tree.nodes, keeper, top)
    and has_no_other_species(tree, taxa, top, taxa[tip].species)
}

// Whether the tip `at` is on the branch `top`, and isn't withdrawn.
pub spec fn is_living_within(tree: Tree, taxa: [Taxon], at: Int, top: Int) -> Bool {
  0 <= at < taxa.size and taxa[at].species is not none and is_within(tree.nodes, at, top)
}

// Whether the branch `top` holds just one species, under more than one name.
pub spec fn has_become_one_species(tree: Tree, taxa: [Taxon], top: Int) -> Bool {
  any a in 0..taxa.size {
    any b in 0..taxa.size {
      is_living_within(tree, taxa, a, top)
        and is_living_within(tree, taxa, b, top)
        and taxa[a].name != taxa[b].name
        and has_no_other_species(tree, taxa, top, taxa[a].species)
    }
  }
}

// Whether each tip has the top of the largest branch that holds it and no other species.
pub spec fn are_largest_branches(tree: Tree, taxa: [Taxon], branches: [Size]) -> Bool {
  branches.size == taxa.size
    and (every at, top in branches {
      if taxa[at].species is not none {
        is_within(tree.nodes, at, top) and has_no_other_species(tree, taxa, top, taxa[at].species)
      }
    })
    and every top in 0..taxa.size {
      every at in 0..taxa.size {
        if is_living_within(tree, taxa, at, top)
            and has_no_other_species(tree, taxa, top, taxa[at].species) {
          branches[at] == branches[top]
        }
      }
    }
}

pub fn find_merges(tree: Tree, taxa: [Taxon]) -> Merges {
  require taxa.size == tree.nodes.size
  proved require every at, node in tree.nodes { node.is_tip or taxa[at].species is none }
  claim are_largest_branches(tree, taxa, result.branches) and result.keepers.size == taxa.size
  claim every at, merged_into in result.keepers {
    if merged_into is some(keeper) {
      may_merge(tree, taxa, at, keeper, result.branches[at]) and result.keepers[keeper] is none
    }
  }

  // A tip merges only where there are synonyms, and there all but one do, unless they're held back.
  claim every at, merged_into in result.keepers {
    if merged_into is not none {
      has_become_one_species(tree, taxa, result.branches[at])
        and taxa[at].standing is not :held_back
    }
  }

  claim every top in 0..taxa.size {
    every a in 0..taxa.size {
      every b in 0..a {
        if has_become_one_species(tree, taxa, top)
            and is_living_within(tree, taxa, a, top)
            and is_living_within(tree, taxa, b, top)
            and taxa[a].standing is not :held_back
            and taxa[b].standing is not :held_back {
          result.keepers[a] is not none or result.keepers[b] is not none
        }
      }
    }
  }

  branches = largest_branches(tree, taxa)
  groups = find_groups(taxa, branches)
  var keepers = List<Size?>()
  for at, taxon in taxa {
    invariant keepers.size == at
    invariant every done, merged_into in keepers {
      if merged_into is some(keeper) {
        taxa[done].species is not none
          and keeper != done
          and groups[branches[done]] is some(group)
          and group.keeper == keeper
      }
    }

    invariant every done, merged_into in keepers {
      (merged_into is not none)
        == (taxa[done].species is not none
          and taxa[done].standing is not :held_back
          and groups[branches[done]] is some(group)
          and group.has_synonyms
          and group.keeper != done)
    }

    if taxon.species is not none
        and taxon.standing is not :held_back
        and groups[branches[at]] is some(group)
        and group.has_synonyms
        and group.keeper != at {
      keepers.push(group.keeper)
    } else {
      keepers.push(none)
    }
  }

  Merges { branches, keepers }
}

fn find_makeups(tree: Tree, taxa: [Taxon]) -> List<Makeup> {
  require taxa.size == tree.nodes.size
  claim are_makeups(tree, taxa, result)
  claim every at, makeup in result { is_borne_out(tree, taxa, at, makeup) }

  var makeups = List.filled_by(taxa.size, at => {
    if taxa[at].species is none { Makeup.empty } else { Makeup.single(at) }
  })

  for at in reverse 0..taxa.size {
    invariant every node in 0..taxa.size { allows(taxa, makeups[node], taxa[node].species) }

    invariant every node in 0..taxa.size { is_borne_out(tree, taxa, node, makeups[node]) }

    // Children come after their parents, so a makeup is final before it's added to its parent's.
    invariant every done in at..taxa.size {
      if tree.nodes[done].parent is some(parent) { covers(taxa, makeups[parent], makeups[done]) }
    }

    parent = tree.nodes[at].parent else continue
    proof is_borne_out_above(tree, taxa, at, makeups[at])
    makeups[parent] = combine(taxa, makeups[parent], makeups[at])
  }

  makeups
}

fn combine(taxa: [Taxon], first: Makeup, second: Makeup) -> Makeup {
  match (first, second) {
    (:empty, _) => second
    (_, :empty) => first
    (:single(a), :single(b)) if taxa[a].species == taxa[b].species => first
    else => :mixed
  }
}

pub fn largest_branches(tree: Tree, taxa: [Taxon]) -> List<Size> {
  require taxa.size == tree.nodes.size
  proved require every at, node in tree.nodes { node.is_tip or taxa[at].species is none }
  claim are_largest_branches(tree, taxa, result)

  makeups = find_makeups(tree, taxa)
  var branches = List<Size>()
  for at, node in tree.nodes {
    invariant branches.size == at
    invariant every done, top in branches {
      is_within(tree.nodes, done, top) and (top == done or makeups[top] is :single(_))
    }

    if node.parent is some(parent) and makeups[parent] is :single(_) {
      branches.push(branches[parent])
    } else {
      branches.push(at)
    }
  }

  prove every at, top in branches {
    if taxa[at].species is not none { has_no_other_species(tree, taxa, top, taxa[at].species) }
  } by {
    if top == at {
      holds_only_itself(tree, at)
    } else {
      is_one_species(tree, taxa, makeups, at, top)
    }
  }

  prove every top in 0..taxa.size {
    every at in 0..taxa.size {
      if is_living_within(tree, taxa, at, top)
          and has_no_other_species(tree, taxa, top, taxa[at].species) {
        branches[at] == branches[top]
      }
    }
  } by {
    shares_a_branch(tree, taxa, makeups, branches, at, top)
  }

  branches
}

// Lists each group at the top of its branch. Its keeper is the chosen tip, or the first that
// already had the accepted name, or else the first of all.
fn find_groups(taxa: [Taxon], branches: [Size]) -> List<Group?> {
  claim result.size == taxa.size
  claim every top, found in result { is_kept_by_member(taxa, branches, top, found) }
  claim every top, found in result { knows_its_synonyms(taxa, branches, taxa.size, top, found) }

  var groups = List<Group?>.filled(taxa.size, none)
  for at, taxon in taxa {
    species = taxon.species else continue
    var group = groups[branches[at]] else Group { keeper: at }
    if taxon.name != taxa[group.keeper].name {
      group.has_synonyms = true
      if taxon.name == species or taxon.standing is :chosen { group.keeper = at }
    }

    groups[branches[at]] = group
  }

  groups
}
