import ./newick

// Removes the tips that are called W, and lists each kept node as its label, parent and length.
fn without_w(text: Str) -> Text {
  var parts = List<Text>()
  _ = newick.read_trees(text, parsed => {
    pruned = prune(parsed.tree, parsed.layouts.map(layout => layout.label != "W"))
    for at, node in pruned.nodes {
      if pruned.fates[at] is not :kept { continue }
      parent = node.parent.map(fork => "<{parsed.layouts[fork].label}") else ""
      parts.push("{parsed.layouts[at].label}{parent}:{node.length?.text() else ""}")
    }
  })

  parts.join(" ")
}

test "a fork that's left with one child is joined to it" {
  expect without_w("(((A:0.1,W:9):0.2,W):0.3,B:1)r;") == "r: A<r:0.6 B<r:1"
  expect without_w("((A:1,B:2)x:3,W:4)r:5;") == "x:8 A<x:1 B<x:2"
}

test "a fork that's left with none is removed, and one with two stays" {
  expect without_w("((W,W)x:1,A:2,B:3)r;") == "r: A<r:2 B<r:3"
  expect without_w("(W,(W))r;") == ""
}

test "a fork that always had one child stays" {
  expect without_w("(((A:1,W)x:2)y:3,B)r;") == "r: y<r:3 A<y:3 B<r:"
}

test "a missing length adds nothing" {
  expect without_w("((A,W):2,(B:3,W),(C,W))r;") == "r: A<r:2 B<r:3 C<r:"
}
