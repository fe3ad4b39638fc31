// What becomes of each node of a tree. The claims here are the spec's promises about its shape.
import ./merge { Merges, Taxon, has_become_one_species, may_merge }
import ./prune { Pruned }
import ./tree { Tree, common_ancestor, distance, has_several_children, is_within }

pub data Plan { taxa: List<Taxon>, merges: Merges, pruned: Pruned }

pub fn Plan.keeps(self, at: Size) -> Bool { @pruned.fates[at] is :kept }

// What the later steps need to know of a plan, for their own claims.
pub spec fn Plan.fits(self, tree: Tree) -> Bool {
  size = tree.nodes.size
  @taxa.size == size
    and @pruned.fates.size == size
    and @merges.keepers.size == size
    and merge.are_largest_branches(tree, @taxa, @merges.branches)
    and (every at in 0..size { @pruned.keeps_branch(tree.nodes, at) })
    and every merged_into in @merges.keepers {
      if merged_into is some(keeper) { keeper < size and tree.nodes[keeper].is_tip }
    }
}

pub fn make(tree: Tree, take taxa: List<Taxon>) -> Plan {
  require taxa.size == tree.nodes.size
  require every at, node in tree.nodes { node.is_tip or taxa[at].species is none }
  claim result.taxa == old taxa
  claim result.fits(tree)

  // A withdrawn tip goes.
  claim every at, node in tree.nodes {
    if node.is_tip and result.taxa[at].species is none { not result.keeps(at) }
  }

  // Any other tip stays, or merges into one that stays, on a branch that has become their species.
  claim every at, taxon in result.taxa {
    if taxon.species is not none and not result.keeps(at) {
      result.merges.keepers[at] is some(keeper)
        and may_merge(tree, result.taxa, at, keeper, result.merges.branches[at])
        and has_become_one_species(tree, result.taxa, result.merges.branches[at])
        and result.keeps(keeper)
    }
  }

  // A tip that's held back stays.
  claim every at, taxon in result.taxa {
    if taxon.species is not none and taxon.standing is :held_back { result.keeps(at) }
  }

  // No two others stay on a branch that has become one species.
  claim every top in 0..tree.nodes.size {
    every a in 0..tree.nodes.size {
      every b in 0..a {
        if has_become_one_species(tree, result.taxa, top)
            and tree.nodes[a].is_tip
            and is_within(tree.nodes, a, top)
            and tree.nodes[b].is_tip
            and is_within(tree.nodes, b, top)
            and result.taxa[a].standing is not :held_back
            and result.taxa[b].standing is not :held_back {
          not (result.keeps(a) and result.keeps(b))
        }
      }
    }
  }

  // The distance between any two nodes that stay is exactly what it was.
  claim every a in 0..tree.nodes.size {
    every b in 0..tree.nodes.size {
      if result.keeps(a) and result.keeps(b) {
        distance(result.pruned.nodes, a, b) == distance(tree.nodes, a, b)
      }
    }
  }

  // Any two nodes that stay meet at the fork that they met at before, so they're grouped as they
  // were, whatever their lengths.
  claim every a in 0..tree.nodes.size {
    every b in 0..tree.nodes.size {
      if result.keeps(a) and result.keeps(b) {
        common_ancestor(result.pruned.nodes, a, b) == common_ancestor(tree.nodes, a, b)
      }
    }
  }

  // No fork is left empty, or with just one child unless it had only one all along.
  claim every at, node in tree.nodes {
    if not node.is_tip and result.keeps(at) {
      result.pruned.has_child(at)
        and (result.pruned.has_several_children(at) or not has_several_children(tree.nodes, at))
    }
  }

  merges = merge.find_merges(tree, taxa)
  stays =
    List.filled_by(taxa.size, at => { taxa[at].species is not none and merges.keepers[at] is none })

  Plan { taxa, merges, pruned: prune.prune(tree, stays) }
}
