// Removes each name that has a W from a list, whose keyword is T if it has keys and otherwise L.
fn edited(text: Str, edit findings: List<Finding>) -> Text {
  var input = scan.new(text)
  _ = input.eat_until_one_of(ascii_set("LT"))
  keyword = read_mark(edit input, input.rest[..1]) else panic("the keyword is next")
  list = read(edit input, keyword, has_keys: keyword.text == "T")
  labels: List<Text?> =
    list.entries.map(entry => if entry.name().has('W') { none } else { some("{entry.label.text}") })
  splice.apply(text, list.changes(labels, edit findings))
}

fn without_w(text: Str) -> Text {
  var findings = List<Finding>()
  edited(text, edit findings)
}

test "a removed entry takes one gap and one comma with it" {
  expect without_w(each("L W A B;", "L A W B;", "L A B W;", "L W1 W2 A W3 B W4 W5;")) == "L A B;"
  expect without_w(each("T 3 W, 1 A, 2 B;", "T 1 A, 3 W, 2 B;", "T 1 A, 2 B, 3 W, 4 W2;"))
    == "T 1 A, 2 B;"
  expect without_w("T 3 W,1 A,4 W2,2 B,5 W3;") == "T 1 A,2 B;"
}

test "a removed entry leaves no blank line, however lines end" {
  (before, after) = each(
    ("L\n\tW1\n\tA \n\tW2 W3 \n\tB\n\tW4\n;", "L\n\tA \n\tB\n;"),
    ("L A W1\n  W2 B\n  W3;", "L A\n  B;"),
    ("L\n A\n\n W\n B;", "L\n A\n\n B;"),
    ("T\n 1 W,\n 2 A,\n 3 W2\n ;", "T\n 2 A\n ;"),
    ("T\n 1 A\n ,2 W\n ,3 B\n ,4 W2\n ;", "T\n 1 A\n ,3 B\n ;"),
  )

  end = each("\n", "\r\n", "\r")
  expect without_w(before.replace("\n", end)) == after.replace("\n", end)
}

test "the neighbors of a removed entry don't run together" {
  expect without_w("L'A'W'B';") == "L'A' 'B';"
  expect without_w("L'W'A'W2'B;") == "L A B;"
  expect without_w("T'1'W,2 A;") == "T 2 A;"
}

test "a removed entry's own comments go, and are reported at its name" {
  var findings = List<Finding>()
  expect edited("T\n1 [a] 'W [x]'[b] [c\n[d]], [e]\n2 A;", edit findings) == "T\n2 A;"
  expect findings == ["[a]", "[b]", "[c\n[d]]", "[e]"].map(comment => {
    Finding { offset: 8, event: :comment_removed(comment) }
  })
}

test "every other comment stays, and doesn't join another entry's line" {
  expect without_w("L A [a] W [w]\n [b] B;") == "L A [a]\n [b] B;"
  expect without_w("L\n [1] A\n [2] W\n [below]\n ;") == "L\n [1] A\n [2]\n [below]\n ;"
  expect without_w("T 1 W, [a] 2 A;") == "T [a] 2 A;"
  expect without_w("T\n 1 A, [a]\n 2 W;") == "T\n 1 A [a];"
  expect without_w("T\n 1 A,\n 2 W; [w]\n") == "T\n 1 A\n ; [w]\n"
}

test "a list that loses every entry goes" {
  expect without_w("a;\n T\n  1 W,\n  2 W2;\n b;") == "a;\n b;"
}

type Fate = kept | removed | renamed | requoted
data Drawn { is_quoted: Bool, is_key_quoted: Bool, has_space: Bool, fate: Fate }
type Draws = List<Drawn> where 1 <= it.size <= 5

fn spelled(name: Str, is_quoted: Bool) -> Text {
  if is_quoted { "'{name}'" } else { name }
}

// Two words can only touch if just one of them has quotes.
fn add_word(edit text: Text, word: Str, has_space: Bool) {
  is_needed = not text.ends_with(",") and text.ends_with("'") == word.starts_with("'")
  text.add(if has_space or is_needed { " {word}" } else { word })
}

fn list_of(draws: [Drawn], labels: [Text], has_keys: Bool) -> Text {
  var text = "L"
  for at, drawn in draws {
    if has_keys {
      if at > 0 { text.add(",") }
      add_word(edit text, spelled("{at}", drawn.is_key_quoted), drawn.has_space)
    }

    add_word(edit text, labels[at], drawn.has_space)
  }

  text + ";"
}

fn read_list(text: Str, has_keys: Bool) -> NameList {
  var input = scan.new(text)
  keyword = read_mark(edit input, "L") else panic("the keyword is first")
  read(edit input, keyword, has_keys)
}

test "however tightly a list is written, its new names read back, with no needless space" (
  draws: Draws,
  has_keys: Bool,
) {
  old_labels = List.filled_by(draws.size, at => spelled("={at}=", draws[at].is_quoted))
  labels: List<Text?> = List.filled_by(draws.size, at => match draws[at].fate {
    :kept => some(old_labels[at])
    :removed => none
    :renamed => some(spelled("N{at}", draws[at].is_quoted))
    :requoted => some(spelled("N{at}", not draws[at].is_quoted))
  })

  staying = labels.filter_map(label => label)
  if staying.is_empty() { return }

  var findings = List<Finding>()
  text = list_of(draws, old_labels, has_keys).replace(" ", "\t")
  result = splice.apply(text, read_list(text, has_keys).changes(labels, edit findings))
  expect read_list(result, has_keys).entries.map(entry => "{entry.label.text}") == staying
  expect result[1] is ' ' | '\t' | '\''

  // The old gaps are tabs, so each space was added.
  if staying.size == labels.size {
    for at, byte in result.bytes {
      if byte != ' ' { continue }
      sides = [result[at - 1], result[at + 1]]
      expect sides.all(side => side == '\'') or sides.all(side => not "'\t ,;".bytes.has(side))
    }
  }
}
