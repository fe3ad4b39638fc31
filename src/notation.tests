fn sample() -> Notation {
  var notation = Notation(:nexus)
  for (key, name) in [("1", "A a"), ("B", "C"), ("'3'", "B")] { notation.add_key(key, name) }
  for label in ["'A_a'", "B", "C", "'D-d'"] { notation.declare(names.of_label(label), label) }
  notation
}

test "a tip is a key, or else a name" {
  expect sample().name_of(each("1", "'1'", "A_a")) == "A a"
  expect sample().name_of("B") == "C"
}

test "a key stays a key, and a name stays spelled out" {
  expect sample().new_label("A_a", "'1'", old_name: "Old") == "'1'"
  expect sample().new_label("A_a", "7", old_name: "Old") == "1"
  expect sample().new_label("A_a", "'Old'", old_name: "Old") == "'A_a'"
}

test "a name that has no key is spelled out" {
  expect sample().new_label("D-d", "7", old_name: "Old") == "'D-d'"
}

test "a name isn't spelled out if it would be read as another's key" {
  expect sample().new_label("B", "Old", old_name: "Old") == "'3'"
  expect sample().can_write(each("B", "D")) and not sample().can_write("1")
}
