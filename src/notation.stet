// How the tips of a file stand for names: spelled out, or by the keys of a TRANSLATE.
import ./names { Format }

pub type Notation {
  format: Format,
  names_by_key: Map<Text, Text> = Map(),
  keys_by_name: Map<Text, Text> = Map(),  // These keys are as they're written.
  labels_by_name: Map<Text, Text> = Map(),
}

pub fn Notation.new(format: Format) -> Notation { Notation { format } }

pub fn Notation.add_key(edit self, key: Str, name: Str) {
  @names_by_key[names.of_label(key)] = name
  @keys_by_name[name] = key
}

pub fn Notation.key_of(self, name: Str) -> read Text? { @keys_by_name.get(name) }

pub fn Notation.has_same_keys(self, other: Notation) -> Bool {
  @names_by_key == other.names_by_key and @keys_by_name == other.keys_by_name
}

// `label` is the text of the name's first declaration in the new file.
pub fn Notation.declare(edit self, name: Str, label: Str) { @labels_by_name[name] = label }

pub fn Notation.declared_label(self, name: Str) -> read Text? { @labels_by_name.get(name) }

// A label that could be a key or a name is a key.
pub fn Notation.name_of(self, label: Str) -> Text {
  word = names.of_label(label)
  if @names_by_key.get(word) is some(name) { return name }
  word
}

// No tip can stand for a name that has no key, and is another's.
pub fn Notation.can_write(self, name: Str) -> Bool {
  @keys_by_name.has(name) or not @names_by_key.has(name)
}

// Returns the label that makes a tip stand for a new name, which the list spells as `spelling`.
pub fn Notation.new_label(self, spelling: Str, old_label: Str, old_name: Str) -> Text {
  // A declared name is written as its key, or just as it's declared.
  spec new_name = names.normalize(spelling)
  claim if @declared_label(new_name) is some(declared) {
    result == declared
      or @key_of(new_name) == result
      or @names_by_key.get(names.of_label(result)) == new_name
  }

  name = names.normalize(spelling)
  spelled_out = @declared_label(name) else return names.to_label(spelling, old_label, @format)
  if @names_by_key.get(names.of_label(old_label)) == name { return old_label }

  key = @key_of(name) else return spelled_out
  was_key = names.of_label(old_label) != old_name
  if was_key or @name_of(spelled_out) != name { key } else { spelled_out }
}
