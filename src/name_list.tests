// Removes each name that has a W from a list, whose keyword is T if it has keys and otherwise L.
fn edited(text: Str, edit findings: List<Finding>) -> Text {
  var input = scan.new(text)
  _ = input.eat_until_one_of(ascii_set("LT"))
  keyword = read_mark(edit input, input.rest[..1]) else panic("the keyword is next")
  list = read(edit input, keyword, has_keys: keyword.text == "T")
  labels: List<Text?> =
    list.entries.map(entry => if entry.name().has('W') { none } else { some("{entry.label.text}") })
  splice.apply(text, list.changes(labels, edit findings))
}

fn without_w(text: Str) -> Text {
  var findings = List<Finding>()
  edited(text, edit findings)
}

test "a removed entry takes one gap and one comma with it" {
  expect without_w(each("L W A B;", "L A W B;", "L A B W;", "L W1 W2 A W3 B W4 W5;")) == "L A B;"
  expect without_w(each("T 3 W, 1 A, 2 B;", "T 1 A, 3 W, 2 B;", "T 1 A, 2 B, 3 W, 4 W2;"))
    == "T 1 A, 2 B;"
  expect without_w("T 3 W,1 A,4 W2,2 B,5 W3;") == "T 1 A,2 B;"
}

test "a removed entry leaves no blank line, however lines end" {
  (before, after) = each(
    ("L\n\tW1\n\tA \n\tW2 W3 \n\tB\n\tW4\n;", "L\n\tA \n\tB\n;"),
    ("L A W1\n  W2 B\n  W3;", "L A\n  B;"),
    ("L\n A\n\n W\n B;", "L\n A\n\n B;"),
    ("T\n 1 W,\n 2 A,\n 3 W2\n ;", "T\n 2 A\n ;"),
    ("T\n 1 A\n ,2 W\n ,3 B\n ,4 W2\n ;", "T\n 1 A\n ,3 B\n ;"),
  )

  end = each("\n", "\r\n", "\r")
  expect without_w(before.replace("\n", end)) == after.replace("\n", end)
}

test "the neighbors of a removed entry don't run together" {
  expect without_w("L'A'W'B';") == "L'A' 'B';"
  expect without_w("L'W'A'W2'B;") == "L A B;"
  expect without_w("T'1'W,2 A;") == "T 2 A;"
}

test "a removed entry's own comments go, and are reported at its name" {
  var findings = List<Finding>()
  expect edited("T\n1 [a] 'W [x]'[b] [c\n[d]], [e]\n2 A;", edit findings) == "T\n2 A;"
  expect findings == ["[a]", "[b]", "[c\n[d]]", "[e]"].map(comment => {
    Finding { offset: 8, event: :comment_removed(comment) }
  })
}

test "every other comment stays, and doesn't join another entry's line" {
  expect without_w("L A [a] W [w]\n [b] B;") == "L A [a]\n [b] B;"
  expect without_w("L\n [1] A\n [2] W\n [below]\n ;") == "L\n [1] A\n [2]\n [below]\n ;"
  expect without_w("T 1 W, [a] 2 A;") == "T [a] 2 A;"
  expect without_w("T\n 1 A, [a]\n 2 W;") == "T\n 1 A [a];"
  expect without_w("T\n 1 A,\n 2 W; [w]\n") == "T\n 1 A\n ; [w]\n"
}

test "a list that loses every entry goes" {
  expect without_w("a;\n T\n  1 W,\n  2 W2;\n b;") == "a;\n b;"
}
