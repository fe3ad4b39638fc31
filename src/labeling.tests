fn sample() -> Declarations {
  labels: List<Text> = ["'A_a'", "B", "C", "'D-d'"]
  Declarations {
    notation: notation.sample(),
    labels: Map.of(labels, label => (names.of_label(label), label)),
  }
}

test "a key stays a key, and a name stays spelled out" {
  expect sample().tip_label("A a", "'1'", old_name: "Old") == "'1'"
  expect sample().tip_label("A a", "7", old_name: "Old") == "1"
  expect sample().tip_label("A a", "'Old'", old_name: "Old") == "'A_a'"
}

test "a name that has no key is spelled out" {
  expect sample().tip_label("D-d", "7", old_name: "Old") == "'D-d'"
}

test "a name isn't spelled out if it would be read as another's key" {
  expect sample().tip_label("B", "Old", old_name: "Old") == "'3'"
}
