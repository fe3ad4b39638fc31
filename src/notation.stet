// How the tips of a file stand for names: spelled out, or by the keys of a TRANSLATE.
import ./names

pub type Notation {
  names_by_key: Map<Text, Text> = Map(),
  keys_by_name: Map<Text, Text> = Map(),  // These keys are as they're written.
}

pub fn Notation.new() -> Notation { Notation {} }

pub fn Notation.add_key(edit self, key: Str, name: Str) {
  @names_by_key[names.of_label(key)] = name
  @keys_by_name[name] = key
}

pub fn Notation.key_of(self, name: Str) -> read Text? { @keys_by_name.get(name) }

pub fn Notation.is_key_of(self, label: Str, name: Str) -> Bool {
  @names_by_key.get(names.of_label(label)) == name
}

// A label that could be a key or a name is a key.
pub fn Notation.name_of(self, label: Str) -> Text {
  word = names.of_label(label)
  if @names_by_key.get(word) is some(name) { return name }
  word
}

// No tip can stand for a name that has no key, and is another's.
pub fn Notation.can_write(self, name: Str) -> Bool {
  @keys_by_name.has(name) or not @names_by_key.has(name)
}
