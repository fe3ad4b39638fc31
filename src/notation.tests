pub fn sample() -> Notation {
  var notation = Notation()
  for (key, name) in [("1", "A a"), ("B", "C"), ("'3'", "B")] { notation.add_key(key, name) }
  notation
}

test "a tip is a key, or else a name" {
  expect sample().name_of(each("1", "'1'", "A_a")) == "A a"
  expect sample().name_of("B") == "C"
}

test "no tip can stand for a name that has no key, and is another's" {
  expect sample().can_write(each("B", "D")) and not sample().can_write("1")
}
