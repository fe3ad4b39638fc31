// Why pruning keeps distances: a path from a kept node can't turn off at a bypassed fork, since
// nothing else is left there. So it covers either all of a joined branch or none of it.
part of prune

// The place above the root, -1, counts as kept.
pub spec fn is_kept(fates: [Fate], at: Int) -> Bool {
  at == -1 or (0 <= at < fates.size and fates[at] is :kept)
}

spec fn is_left(fates: [Fate], at: Int) -> Bool {
  0 <= at < fates.size and fates[at] is not :removed
}

spec fn is_bypassed(fates: [Fate], at: Int) -> Bool {
  0 <= at < fates.size and fates[at] is :bypassed(_)
}

spec fn is_bypassed_to(fates: [Fate], at: Int, to: Int) -> Bool {
  0 <= at < fates.size and fates[at] is :bypassed(child) and child == to
}

// Whatever is left has a parent that's kept, or that's bypassed in its favor.
spec fn is_connected(before: [Node], fates: [Fate]) -> Bool {
  fates.size == before.size and every at in 0..before.size {
    if is_left(fates, at) {
      is_kept(fates, parent_of(before, at)) or is_bypassed_to(fates, parent_of(before, at), at)
    }
  }
}

spec fn is_joined(before: [Node], fates: [Fate], after: [Node], at: Int) -> Bool {
  parent = parent_of(before, at)
  if is_bypassed(fates, parent) {
    parent_of(after, at) == parent_of(after, parent)
      and length_of(after, at) == length_of(after, parent) + length_of(before, at)
  } else {
    parent_of(after, at) == parent and length_of(after, at) == length_of(before, at)
  }
}

spec fn is_pruning(before: [Node], fates: [Fate], after: [Node]) -> Bool {
  is_connected(before, fates) and every at in 0..before.size { is_joined(before, fates, after, at) }
}

proof fn is_symmetric(nodes: [Node], a: Int, b: Int) {
  decreases max(a + 1, 0) + max(b + 1, 0)
  claim distance(nodes, a, b) == distance(nodes, b, a)

  if a > b and a >= 0 { is_symmetric(nodes, parent_of(nodes, a), b) }
  if b > a and b >= 0 { is_symmetric(nodes, a, parent_of(nodes, b)) }
}

proof fn leaves_by_its_branch(nodes: [Node], at: Int, other: Int) {
  require at >= 0, other >= -1, not is_within(nodes, other, at)
  decreases other + 1
  claim distance(nodes, at, other)
    == length_of(nodes, at) + distance(nodes, parent_of(nodes, at), other)

  if other > at { leaves_by_its_branch(nodes, at, parent_of(nodes, other)) }
}

proof fn descends_from_the_only_child(
  nodes: [Node],
  fates: [Fate],
  fork: Int,
  child: Int,
  at: Int,
) {
  require is_connected(nodes, fates), is_bypassed_to(fates, fork, child)
  require is_left(fates, at), at != fork, is_within(nodes, at, fork)
  decreases at
  claim is_within(nodes, at, child)

  parent = parent_of(nodes, at)
  if parent != fork {
    descends_from_the_only_child(nodes, fates, fork, child, parent)
  }
}

proof fn hangs_from_what_is_kept(before: [Node], fates: [Fate], after: [Node], at: Int) {
  require is_pruning(before, fates, after), is_left(fates, at)
  decreases at
  claim is_kept(fates, parent_of(after, at))

  parent = parent_of(before, at)
  if is_bypassed(fates, parent) { hangs_from_what_is_kept(before, fates, after, parent) }
}

proof fn leaves_by_its_joined_branch(
  before: [Node],
  fates: [Fate],
  after: [Node],
  at: Int,
  other: Int,
) {
  require is_pruning(before, fates, after), is_left(fates, at), is_kept(fates, other)
  require not is_within(before, other, at)
  decreases at
  claim distance(before, at, other)
    == length_of(after, at) + distance(before, parent_of(after, at), other)

  leaves_by_its_branch(before, at, other)
  parent = parent_of(before, at)
  if is_bypassed(fates, parent) {
    if is_within(before, other, parent) {
      descends_from_the_only_child(before, fates, parent, at, other)
    }

    leaves_by_its_joined_branch(before, fates, after, parent, other)
  }
}

proof fn keeps_distance(before: [Node], fates: [Fate], after: [Node], a: Int, b: Int) {
  require is_pruning(before, fates, after), is_kept(fates, a), is_kept(fates, b)
  decreases a + b + 2
  claim distance(after, a, b) == distance(before, a, b)

  if a != b {
    later = max(a, b)
    earlier = min(a, b)
    hangs_from_what_is_kept(before, fates, after, later)
    leaves_by_its_joined_branch(before, fates, after, later, earlier)
    keeps_distance(before, fates, after, parent_of(after, later), earlier)
    is_symmetric(before, a, b)
  }
}

proof fn keeps_distances(before: [Node], fates: [Fate], after: [Node]) {
  require is_pruning(before, fates, after)
  claim every at, fate in fates {
    if fate is :kept { is_kept(fates, parent_of(after, at)) }
  } by {
    if fate is :kept { hangs_from_what_is_kept(before, fates, after, at) }
  }

  claim every a in 0..fates.size {
    every b in 0..fates.size {
      if fates[a] is :kept and fates[b] is :kept { distance(after, a, b) == distance(before, a, b) }
    }
  } by {
    if fates[a] is :kept and fates[b] is :kept { keeps_distance(before, fates, after, a, b) }
  }
}
