// Why pruning keeps the grouping: two kept nodes can't meet at a bypassed fork, since only one of
// its children is left.
part of prune

proof fn meets_in_either_order(nodes: [Node], a: Int, b: Int) {
  decreases max(a + 1, 0) + max(b + 1, 0)
  claim common_ancestor(nodes, a, b) == common_ancestor(nodes, b, a)

  if a > b and b >= 0 { meets_in_either_order(nodes, parent_of(nodes, a), b) }
  if b > a and a >= 0 { meets_in_either_order(nodes, a, parent_of(nodes, b)) }
}

proof fn meets_above_its_branch(nodes: [Node], at: Int, other: Int) {
  require at >= 0, other >= -1, not is_within(nodes, other, at)
  decreases other + 1
  claim common_ancestor(nodes, at, other) == common_ancestor(nodes, parent_of(nodes, at), other)

  if other > at { meets_above_its_branch(nodes, at, parent_of(nodes, other)) }
}

proof fn meets_above_its_joined_branch(
  before: [Node],
  fates: [Fate],
  after: [Node],
  at: Int,
  other: Int,
) {
  require is_pruning(before, fates, after), is_left(fates, at), is_kept(fates, other)
  require not is_within(before, other, at)
  decreases at
  claim common_ancestor(before, at, other) == common_ancestor(before, parent_of(after, at), other)

  meets_above_its_branch(before, at, other)
  parent = parent_of(before, at)
  if is_bypassed(fates, parent) {
    if is_within(before, other, parent) {
      descends_from_the_only_child(before, fates, parent, at, other)
    }

    meets_above_its_joined_branch(before, fates, after, parent, other)
  }
}

proof fn keeps_common_ancestor(before: [Node], fates: [Fate], after: [Node], a: Int, b: Int) {
  require is_pruning(before, fates, after), is_kept(fates, a), is_kept(fates, b)
  decreases a + b + 2
  claim common_ancestor(after, a, b) == common_ancestor(before, a, b)

  if a != b {
    later = max(a, b)
    earlier = min(a, b)
    hangs_from_what_is_kept(before, fates, after, later)
    meets_above_its_joined_branch(before, fates, after, later, earlier)
    keeps_common_ancestor(before, fates, after, parent_of(after, later), earlier)
    meets_in_either_order(before, a, b)
  }
}

proof fn keeps_grouping(before: [Node], fates: [Fate], after: [Node]) {
  require is_pruning(before, fates, after)
  claim every a in 0..fates.size {
    every b in 0..fates.size {
      if fates[a] is :kept and fates[b] is :kept {
        common_ancestor(after, a, b) == common_ancestor(before, a, b)
      }
    }
  } by {
    if fates[a] is :kept and fates[b] is :kept { keeps_common_ancestor(before, fates, after, a, b) }
  }
}

proof fn keeps_branches(before: [Node], pruned: Pruned) {
  require is_pruning(before, pruned.fates, pruned.nodes)
  require every at in 0..before.size { suits_its_children(before, pruned.fates, at) }
  claim every top in 0..before.size { pruned.keeps_branch(before, top) } by {
    keeps_one_branch(before, pruned, top)
  }
}

proof fn keeps_one_branch(before: [Node], pruned: Pruned, top: Int) {
  require is_pruning(before, pruned.fates, pruned.nodes)
  require suits_its_children(before, pruned.fates, top)
  claim pruned.keeps_branch(before, top)

  if pruned.fates[top] is :kept {
    prove every at, fate in pruned.fates {
      if fate is :kept {
        is_within(pruned.nodes, at, top) == is_within(before, at, top)
      }
    }
  }

  if pruned.fates[top] is :bypassed(child) {
    prove every at, fate in pruned.fates {
      if fate is :kept { is_within(before, at, child) == is_within(before, at, top) }
    } by {
      if is_within(before, at, top) {
        descends_from_the_only_child(before, pruned.fates, top, child, at)
      }

      if is_within(before, at, child) { tree.is_within_ancestors(before, at, child, top) }
    }
  }
}
