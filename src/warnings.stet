// Warns of the species whose tips are apart, so that they couldn't all merge.
part proofs/warnings

import ./merge { Taxon, has_no_other_species }
import ./newick { Parsed }
import ./plan { Plan }
import ./report { Finding }
import ./species { SpeciesList }
import ./tree { Tree, is_within }

// Whether some branch holds every tip of the species, and no other species.
pub spec fn is_together(tree: Tree, taxa: [Taxon], species: Text) -> Bool {
  any top in 0..taxa.size {
    has_no_other_species(tree, taxa, top, species) and every at, taxon in taxa {
      if taxon.species == species { is_within(tree.nodes, at, top) }
    }
  }
}

pub spec fn needs_warning(list: SpeciesList, tree: Tree, plan: Plan, at: Int) -> Bool {
  0 <= at < plan.taxa.size
    and at < plan.pruned.fates.size
    and plan.pruned.fates[at] is :kept
    and plan.taxa[at].species is some(species)
    and list.has(species)
    and not is_together(tree, plan.taxa, species)
}

// Whether `finding` is a warning of the tip `at`, at its place and with its names.
pub spec fn warns_of(finding: Finding, parsed: Parsed, plan: Plan, at: Int) -> Bool {
  0 <= at < parsed.layouts.size
    and at < plan.taxa.size
    and finding.offset == parsed.layouts[at].offset
    and finding.event is :apart(name, species, _)
    and name == plan.taxa[at].name
    and plan.taxa[at].species == species
}

pub fn find(list: SpeciesList, parsed: Parsed, plan: Plan) -> List<Finding> {
  proved require plan.fits(parsed.tree), parsed.layouts.size == parsed.tree.nodes.size

  // Each tip that needs a warning gets one, and there's no false alarm.
  claim every at in 0..plan.taxa.size {
    if needs_warning(list, parsed.tree, plan, at) {
      any finding in result { warns_of(finding, parsed, plan, at) }
    }
  }

  claim every finding in result {
    any at in 0..plan.taxa.size {
      needs_warning(list, parsed.tree, plan, at) and warns_of(finding, parsed, plan, at)
    }
  }

  branch_counts = count_branches(list, plan.taxa, plan.merges.branches)
  var findings = List<Finding>()
  for at, taxon in plan.taxa {
    species = taxon.species else continue

    // A species is together just when it's counted on one branch.
    proof is_together_on_one_branch(parsed.tree, plan.taxa, plan.merges.branches, at, species)
    if plan.keeps(at) and branch_counts.get(species) is some(count) and count > 1 {
      offset = parsed.layouts[at].offset
      findings.push(Finding { offset, event: :apart(taxon.name, species, count) })
    }
  }

  findings
}

pub fn species_apart(list: SpeciesList, tree: Tree, taxa: [Taxon]) -> Set<Text> {
  require taxa.size == tree.nodes.size
  require every at, node in tree.nodes { node.is_tip or taxa[at].species is none }
  claim every taxon in taxa {
    if taxon.species is some(species) {
      result.has(species) == (list.has(species) and not is_together(tree, taxa, species))
    }
  }

  claim every species in result {
    any taxon in taxa { taxon.species == species }
  }

  branches = merge.largest_branches(tree, taxa)
  counts = count_branches(list, taxa, branches)
  var apart = Set<Text>()
  for species, count in counts {
    invariant every done: Text {
      apart.has(done) == (not _rest.has(done) and counts.get(done) is some(found) and found > 1)
    }

    if count > 1 { apart.add(species) }
  }

  prove every at, taxon in taxa {
    if taxon.species is some(species) {
      is_together(tree, taxa, species) == not is_split(taxa, branches, taxa.size, species)
    }
  } by {
    if taxon.species is some(species) {
      is_together_on_one_branch(tree, taxa, branches, at, species)
    }
  }

  apart
}

// Counts the separate branches that each species on the list is found on.
fn count_branches(list: SpeciesList, taxa: [Taxon], branches: [Size]) -> Map<Text, Int> {
  proved require branches.size == taxa.size, has_one_species_each(taxa, branches)
  claim every species: Text {
    is_count(list, taxa, branches, taxa.size, species, result.get(species))
  }

  var counts = Map<Text, Int>(), seen = Set<Size>()
  for at, taxon in taxa {
    invariant every species: Text {
      is_count(list, taxa, branches, at, species, counts.get(species))
    }

    invariant every branch: Size {
      seen.has(branch) == any done in 0..at {
        branches[done] == branch and taxa[done].species is some(species) and list.has(species)
      }
    }

    species = taxon.species else continue
    branch = branches[at]
    if list.has(species) and not seen.has(branch) {
      seen.add(branch)
      counts.increment(species)
    }
  }

  counts
}
