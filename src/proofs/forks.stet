// Why no fork is left with too few children: each child that's left leads down, through any
// bypassed forks, to a kept node that takes its place.
part of prune

spec fn is_left_under(nodes: [Node], fates: [Fate], child: Int, fork: Int) -> Bool {
  is_left(fates, child) and parent_of(nodes, child) == fork
}

// Whether `survivors` is right about the children of `fork`, counting just the nodes from `from`
// on.
spec fn are_survivors(
  nodes: [Node],
  fates: [Fate],
  from: Int,
  fork: Int,
  survivors: Survivors,
) -> Bool {
  match survivors {
    :zero => true
    :one(child) => child >= from and is_left_under(nodes, fates, child, fork)
    :several => any a in from..nodes.size {
      any b in from..nodes.size {
        a != b and is_left_under(nodes, fates, a, fork) and is_left_under(nodes, fates, b, fork)
      }
    }
  }
}

spec fn suits_its_children(nodes: [Node], fates: [Fate], at: Int) -> Bool {
  if not (0 <= at < nodes.size and nodes.size == fates.size) { return false }
  match fates[at] {
    :kept => nodes[at].is_tip
      or are_survivors(nodes, fates, 0, at, :several)
      or (not has_several_children(nodes, at)
        and any child in 0..nodes.size { is_left_under(nodes, fates, child, at) })
    :bypassed(child) => is_left_under(nodes, fates, child, at)
    :removed => true
  }
}

// The kept node that takes the place of one that's left.
spec fn successor(fates: [Fate], at: Int) -> Int {
  decreases max(fates.size - at, 0)

  if 0 <= at < fates.size and fates[at] is :bypassed(child) and child > at {
    successor(fates, child)
  } else {
    at
  }
}

proof fn takes_its_place(before: [Node], pruned: Pruned, at: Int) {
  require is_pruning(before, pruned.fates, pruned.nodes), is_left(pruned.fates, at)
  require every node in 0..before.size { suits_its_children(before, pruned.fates, node) }
  decreases before.size - at
  claim pruned.is_child(successor(pruned.fates, at), parent_of(pruned.nodes, at))
  claim is_within(before, successor(pruned.fates, at), at)

  if pruned.fates[at] is :bypassed(child) {
    takes_its_place(before, pruned, child)
    tree.is_within_ancestors(before, successor(pruned.fates, at), child, at)
  }
}

proof fn keeps_forks_whole(before: [Node], pruned: Pruned) {
  require is_pruning(before, pruned.fates, pruned.nodes)
  require every node in 0..before.size { suits_its_children(before, pruned.fates, node) }
  claim every at, node in before {
    if not node.is_tip and pruned.fates[at] is :kept {
      pruned.has_child(at)
        and (pruned.has_several_children(at) or not has_several_children(before, at))
    }
  } by {
    if not node.is_tip and pruned.fates[at] is :kept { keeps_fork_whole(before, pruned, at) }
  }
}

proof fn keeps_fork_whole(before: [Node], pruned: Pruned, fork: Int) {
  require is_pruning(before, pruned.fates, pruned.nodes)
  require every node in 0..before.size { suits_its_children(before, pruned.fates, node) }
  require 0 <= fork < before.size, not before[fork].is_tip, pruned.fates[fork] is :kept
  claim pruned.has_child(fork)
  claim pruned.has_several_children(fork) or not has_several_children(before, fork)

  prove every a in 0..before.size {
    if is_left_under(before, pruned.fates, a, fork) { pruned.has_child(fork) }
  } by {
    takes_its_place(before, pruned, a)
  }

  prove every a in 0..before.size {
    every b in 0..before.size {
      if a != b
          and is_left_under(before, pruned.fates, a, fork)
          and is_left_under(before, pruned.fates, b, fork) {
        pruned.has_several_children(fork)
      }
    }
  } by {
    takes_its_place(before, pruned, a)
    takes_its_place(before, pruned, b)
    tree.siblings_are_disjoint(before, a, b, successor(pruned.fates, a))
  }
}
