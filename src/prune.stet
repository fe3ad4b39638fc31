// Takes tips out of a tree, along with the forks that they leave empty or with a single child.
part proofs/prune, proofs/grouping, proofs/forks

import ./length { Length }
import ./tree {
  Node, Tree, common_ancestor, distance, has_several_children, is_within, length_of, parent_of,
  value_of,
}

// A fork that's left with a single child is bypassed: its branch is joined to that child's.
pub type Fate = kept | bypassed(child: Size) | removed

// Each node has its old position in both lists. The new tree is made of those that are kept.
pub data Pruned { fates: List<Fate>, nodes: List<Node> }

// Whether `at` is a child of `fork` in the new tree.
pub spec fn Pruned.is_child(self, at: Int, fork: Int) -> Bool {
  0 <= at < @fates.size and @fates[at] is :kept and parent_of(@nodes, at) == fork
}

pub spec fn Pruned.has_child(self, fork: Int) -> Bool {
  any at in 0..@fates.size { @is_child(at, fork) }
}

pub spec fn Pruned.has_several_children(self, fork: Int) -> Bool {
  any a in 0..@fates.size {
    any b in 0..@fates.size { a != b and @is_child(a, fork) and @is_child(b, fork) }
  }
}

// Whether `heir` is kept, and holds in the new tree just what's kept of the old branch `top`.
pub spec fn Pruned.stands_for(self, before: [Node], heir: Int, top: Int) -> Bool {
  0 <= heir < @fates.size and @fates[heir] is :kept and every at, fate in @fates {
    if fate is :kept { is_within(@nodes, at, heir) == is_within(before, at, top) }
  }
}

// A kept node stands for itself, and a bypassed fork holds no more than its child does.
pub spec fn Pruned.keeps_branch(self, before: [Node], top: Int) -> Bool {
  0 <= top < @fates.size and match @fates[top] {
    :kept => @stands_for(before, top, top)
    :bypassed(child) => top < child < @fates.size
      and @fates[child] is not :removed
      and every at, fate in @fates {
        if fate is :kept { is_within(before, at, child) == is_within(before, at, top) }
      }
    :removed => true
  }
}

type Survivors = zero | one(child: Size) | several

// `stays` says which of the tips to keep. What it says of forks is ignored.
pub fn prune(tree: Tree, stays: [Bool]) -> Pruned {
  require stays.size == tree.nodes.size
  claim result.fates.size == tree.nodes.size and result.nodes.size == tree.nodes.size

  // Just the chosen tips are kept.
  claim every at, node in tree.nodes {
    if node.is_tip { (result.fates[at] is :kept) == stays[at] }
  }

  // What's kept hangs only from what's kept.
  claim every at, fate in result.fates {
    if fate is :kept { is_kept(result.fates, parent_of(result.nodes, at)) }
  }

  // The distance between any two nodes that are kept is exactly what it was.
  claim every a in 0..tree.nodes.size {
    every b in 0..tree.nodes.size {
      if result.fates[a] is :kept and result.fates[b] is :kept {
        distance(result.nodes, a, b) == distance(tree.nodes, a, b)
      }
    }
  }

  // Any two nodes that are kept meet at the fork that they met at before.
  claim every a in 0..tree.nodes.size {
    every b in 0..tree.nodes.size {
      if result.fates[a] is :kept and result.fates[b] is :kept {
        common_ancestor(result.nodes, a, b) == common_ancestor(tree.nodes, a, b)
      }
    }
  }

  claim every at in 0..tree.nodes.size { result.keeps_branch(tree.nodes, at) }

  // No fork is left empty, or with just one child unless it had only one all along.
  claim every at, node in tree.nodes {
    if not node.is_tip and result.fates[at] is :kept {
      result.has_child(at)
        and (result.has_several_children(at) or not has_several_children(tree.nodes, at))
    }
  }

  fates = decide_fates(tree, stays)
  nodes = join_branches(tree, fates)
  proof keeps_distances(tree.nodes, fates, nodes)
  proof keeps_grouping(tree.nodes, fates, nodes)
  pruned = Pruned { fates, nodes }
  proof keeps_forks_whole(tree.nodes, pruned)
  proof keeps_branches(tree.nodes, pruned)
  pruned
}

// A fork that had one child all along is untouched, so it stays for as long as that child does.
fn decide_fates(tree: Tree, stays: [Bool]) -> List<Fate> {
  require stays.size == tree.nodes.size
  claim is_connected(tree.nodes, result)
  claim every at in 0..result.size { suits_its_children(tree.nodes, result, at) }
  claim every at, node in tree.nodes {
    if node.is_tip { (result[at] is :kept) == stays[at] }
  }

  size = tree.nodes.size
  var fates = List.filled(size, Fate.removed)
  var survivors = List.filled(size, Survivors.zero), has_lost_child = List.filled(size, false)
  for at in reverse 0..size {
    invariant every done in at..size {
      fates[done]
        == fate_of(tree.nodes[done].is_tip, stays[done], survivors[done], has_lost_child[done])
    }

    invariant every done in at..size {
      if fates[done] is not :removed and tree.nodes[done].parent is some(parent) {
        survivors[parent] is :several or (survivors[parent] is :one(child) and child == done)
      }
    }

    invariant every fork in 0..size { are_survivors(tree.nodes, fates, at, fork, survivors[fork]) }
    invariant every fork in 0..size {
      has_lost_child[fork] == any child in at..size {
        parent_of(tree.nodes, child) == fork and fates[child] is :removed
      }
    }

    node = tree.nodes[at]
    fates[at] = fate_of(node.is_tip, stays[at], survivors[at], has_lost_child[at])
    parent = node.parent else continue
    if fates[at] is :removed {
      has_lost_child[parent] = true
    } else {
      survivors[parent] = if survivors[parent] is :zero { :one(at) } else { :several }
    }
  }

  fates
}

fn fate_of(is_tip: Bool, stays: Bool, survivors: Survivors, has_lost_child: Bool) -> Fate {
  if is_tip {
    return if stays { :kept } else { :removed }
  }

  match survivors {
    :zero => :removed
    :one(child) if has_lost_child => :bypassed(child)
    :one(_) | :several => :kept
  }
}

fn join_branches(tree: Tree, fates: [Fate]) -> List<Node> {
  require fates.size == tree.nodes.size
  claim result.size == tree.nodes.size
  claim every at in 0..result.size { is_joined(tree.nodes, fates, result, at) }

  var nodes = List<Node>()
  for at, node in tree.nodes {
    invariant nodes.size == at
    invariant every done, joined in nodes {
      if joined.parent is some(parent) { parent < done }
    }

    if node.parent is some(parent) and fates[parent] is :bypassed(_) {
      above = nodes[parent]
      nodes.push(Node { ..node, parent: above.parent, length: total(above.length, node.length) })
    } else {
      nodes.push(node)
    }
  }

  nodes
}

fn total(upper: Length?, lower: Length?) -> Length? {
  claim value_of(result) == value_of(upper) + value_of(lower)

  if upper is some(first) and lower is some(second) { first.plus(second) } else { upper else lower }
}
