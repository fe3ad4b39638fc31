// The shape of a tree, without its names or its text. The nodes are in a flat list, so that a tree
// of any depth can be walked without recursion.
import ./length { Length }

pub data Node {
  parent: Size?,    // The root has none.
  length: Length?,  // This is the length of the branch from the parent, if one is given.
  is_tip: Bool,
}

// A node is known by its position in `nodes`. They're in the order that their text begins in.
pub data Tree { nodes: List<Node> }
  where every at, node in nodes {
    if node.parent is some(parent) { parent < at and not nodes[parent].is_tip } else { at == 0 }
  }
