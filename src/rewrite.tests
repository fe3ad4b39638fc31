// What's kept of a tree's text and layout.
import ./fixtures { updated }
import ./samples { Sample }
import ./update
import ./species

test "text that the list doesn't touch is kept" {
  text = each(
    "\u{feff}[&R] ( [a [b]] 'A' [c] : [d] +1.50E0 [e] , ((X)) , , :2 ) [f] 'G g' [g] ;",
    "[file]\r\n( [fork]\r\n  A:1, [on A]\r\n  B [on B] \r\n  [last]\r\n):0;\r\n(A,A); [end]",
    "New_name;",
  )

  expect updated(text) == text
}

test "an untouched branch keeps its text, whatever happens beside it" (sample: Sample) {
  branch = sample.input().text.trim_suffix(";")
  list = species.parse("name,status,accepted_name\nP,accepted\nP1,merged,P\nQ,withdrawn")
  expect update.apply(list, "{branch};").text == "{branch};"
  expect update.apply(list, "(Q,(({branch}):1,Q):2,(P1,P));").text == "(({branch}):3,P);"
}

test "each untouched fork of a tree that changes keeps its text" (sample: Sample) {
  result = sample.input().new_text()
  untouched = sample.tree().untouched()
  for (tips, text) in sample.written().forks {
    if tips.all(tip => untouched.has(tip)) { expect result.contains(text) }
  }
}

test "a withdrawn tip takes one comma with it" {
  expect updated(each("(W, A, B);", "(A, W, B);", "(A, B, W);", "(W, A, (W,W), B, W);"))
    == "(A, B);"
}

test "a tree on several lines keeps its layout" {
  expect updated("(\n  W:1,\n  B:1, [b]\n  (\n    W:1,\n    A:1\n  ):1,\n  X:1, [x]\n  W:1\n);")
    == "(\n  B:1, [b]\n  A:2,\n  X:1 [x]\n);"
}

test "a branch that moves up several forks is indented like the topmost" {
  expect updated("(\n B,\n (\n  W,\n  (\n   W,\n   A\n  )\n )\n);") == "(\n B,\n A\n);"
}

test "a comment that ends a line stays with its tip, however lines end" {
  end = each("\n", "\r\n", "\r")
  expect updated("(A, [on A]{end}W, [on W]{end}B);") == "(A, [on A]{end}B);"
}

test "a comment isn't left to read as a neighbor's when the tip between them goes" {
  expect updated("(A, [on A]\n W, B);") == "(A, [on A]\n B);"
  expect updated("(A,(W,\n [on B]\n B));") == "(A,\n [on B]\n B);"
  expect updated("(W,\n [on B]\n B,A);") == "(\n [on B]\n B,A);"
  expect updated("( B\n, A\n  [on A]\n, W\n);") == "( B\n, A [on A]\n\n);"
}
