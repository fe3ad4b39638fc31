// The shape of a tree, without its names or its text. The nodes are in a flat list, so that a tree
// of any depth can be walked without recursion.
part proofs/tree

import ./length { Length }

pub data Node {
  parent: Size?,    // The root has none.
  length: Length?,  // This is the length of the branch from the parent, if one is given.
  is_tip: Bool,
}

// A node is known by its position in `nodes`. They're in the order that their text begins in.
pub data Tree { nodes: List<Node> }
  where every at, node in nodes {
    if node.parent is some(parent) { parent < at and not nodes[parent].is_tip } else { at == 0 }
  }

// Returns -1 above the root.
pub spec fn parent_of(nodes: [Node], at: Int) -> Int {
  claim result >= -1 and (at < 0 or result < at)

  if 0 <= at < nodes.size and nodes[at].parent is some(parent) and parent < at {
    parent
  } else {
    -1
  }
}

// A length that isn't given counts as zero.
pub spec fn value_of(given: Length?) -> Int {
  if given is some(known) { known.value() } else { 0 }
}

pub spec fn length_of(nodes: [Node], at: Int) -> Int {
  if 0 <= at < nodes.size { value_of(nodes[at].length) } else { 0 }
}

// Whether the node `at` is `top`, or descends from it.
pub spec fn is_within(nodes: [Node], at: Int, top: Int) -> Bool {
  decreases max(at + 1, 0)
  claim if result { top <= at }

  at == top or (at >= 0 and is_within(nodes, parent_of(nodes, at), top))
}

pub spec fn has_several_children(nodes: [Node], fork: Int) -> Bool {
  any a in 0..nodes.size {
    any b in 0..nodes.size {
      a != b and parent_of(nodes, a) == fork and parent_of(nodes, b) == fork
    }
  }
}

// The lowest node that both nodes are within.
pub spec fn common_ancestor(nodes: [Node], a: Int, b: Int) -> Int {
  decreases max(a + 1, 0) + max(b + 1, 0)
  claim result <= min(a, b)

  if a == b or min(a, b) < 0 { return min(a, b) }
  if a > b {
    common_ancestor(nodes, parent_of(nodes, a), b)
  } else {
    common_ancestor(nodes, a, parent_of(nodes, b))
  }
}

// The total length of the path between two nodes. The later of the two can't be an ancestor of the
// other, so the path starts with the branch above it.
pub spec fn distance(nodes: [Node], a: Int, b: Int) -> Int {
  decreases max(a + 1, 0) + max(b + 1, 0)

  if a == b or max(a, b) < 0 { return 0 }
  if a > b {
    length_of(nodes, a) + distance(nodes, parent_of(nodes, a), b)
  } else {
    length_of(nodes, b) + distance(nodes, a, parent_of(nodes, b))
  }
}
