// Facts about any tree.
part of tree

pub proof fn is_within_ancestors(nodes: [Node], at: Int, middle: Int, top: Int) {
  require is_within(nodes, at, middle), is_within(nodes, middle, top)
  decreases max(at + 1, 0)
  claim is_within(nodes, at, top)

  if at != middle {
    is_within_ancestors(nodes, parent_of(nodes, at), middle, top)
  }
}

pub proof fn holds_all_within(nodes: [Node], middle: Int, top: Int, size: Int) {
  require is_within(nodes, middle, top)
  claim every at in 0..size {
    if is_within(nodes, at, middle) { is_within(nodes, at, top) }
  }
}

pub proof fn siblings_are_disjoint(nodes: [Node], a: Int, b: Int, at: Int) {
  require a != b, a >= 0, b >= 0, parent_of(nodes, a) == parent_of(nodes, b)
  claim not (is_within(nodes, at, a) and is_within(nodes, at, b))
}

pub proof fn holds_only_itself(tree: Tree, tip: Int) {
  require 0 <= tip < tree.nodes.size, tree.nodes[tip].is_tip
  claim every at in 0..tree.nodes.size { is_within(tree.nodes, at, tip) == (at == tip) }
}
