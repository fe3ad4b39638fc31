// The two lists in which NEXUS declares names: `TAXLABELS A B;` and `TRANSLATE 1 A, 2 B;`.
import scan
import ./names
import ./newick
import ./splice { Piece }

// An entry is written in this order, and in TAXLABELS it has no key and no comma:
//
//   key label comments , remark
//
// As in a tree, a comment that ends the entry's line belongs to it, even after the comma.
pub data Entry {
  key: Piece?,
  label: Piece,
  whole: Piece,  // This is the key, the label and the comments that follow on the label's line.
  comma: Piece? = none,
  is_comma_on_its_line: Bool = false,
  remark: Piece? = none,
}

pub fn Entry.name(self) -> Text { names.of_label(@label.text) }

pub data NameList { keyword: Piece, entries: List<Entry>, semicolon: Piece }

// Reads what follows the keyword. Fails if that has a name or a key twice.
pub fn read(edit input: scan.Scanner, keyword: Piece, has_keys: Bool) -> NameList {
  var entries = List<Entry>(), seen_keys = Set<Text>(), seen_names = Set<Text>()
  loop {
    entry = read_entry(edit input, has_keys)
    if entry.key is some(key) { add_once(input, "key", key, edit seen_keys) }
    add_once(input, "name", entry.label, edit seen_names)
    entries.push(entry)
    if entry.comma is not none { continue }

    if read_mark(edit input, ";") is some(semicolon) {
      return NameList { keyword, entries, semicolon }
    }

    if has_keys { fail newick.unexpected(input, "a comma or a semicolon") }
  }
}

fn read_entry(edit input: scan.Scanner, has_key: Bool) -> Entry {
  _ = newick.read_filler(edit input)
  start = input.offset()
  key = if has_key { some(read_word(edit input, "key")) } else { none }
  _ = newick.read_filler(edit input)
  label = read_word(edit input, "name")
  _ = input.eat(input.rest[..newick.first_line_comments_size(input.rest)])
  var entry = Entry { key, label, whole: Piece { offset: start, text: input.text_since(start) } }

  gap = newick.read_filler(edit input)
  if has_key { entry.comma = read_mark(edit input, ",") }
  if entry.comma is not none and not newick.has_line_break(gap) {
    entry.is_comma_on_its_line = true
    remark = Piece { offset: input.offset(), text: newick.read_line_end_comments(edit input) }
    if not remark.text.is_empty() { entry.remark = remark }
  }

  entry
}

fn read_word(edit input: scan.Scanner, kind: Str) -> Piece {
  word = Piece { offset: input.offset(), text: newick.read_label(edit input) }
  if names.of_label(word.text).is_empty() { fail input.error_at(word.offset, "expected a {kind}") }
  word
}

fn read_mark(edit input: scan.Scanner, mark: Str) -> Piece? {
  offset = input.offset()
  if input.eat(mark) { Piece { offset, text: input.text_since(offset) } } else { none }
}

fn add_once(input: scan.Scanner, kind: Str, word: Piece, edit seen: Set<Text>) {
  name = names.of_label(word.text)
  if seen.has(name) {
    fail input.error_at(word.offset, "the {kind} {word.text} is in this list twice")
  }

  seen.add(name)
}
