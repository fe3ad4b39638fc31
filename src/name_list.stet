// The two lists in which NEXUS declares names: `TAXLABELS A B;` and `TRANSLATE 1 A, 2 B;`.
import scan
import ./names
import ./newick
import ./report { Finding }
import ./splice { Change, Piece }

// An entry is written in this order, and in TAXLABELS it has no key and no comma:
//
//   key gap label trail , remark
//
// As in a tree, a comment that ends the entry's line belongs to it, even after the comma.
pub data Entry {
  key: Piece?,
  gap: Str,
  label: Piece,
  trail: Str,    // This has just the comments on the label's line.
  whole: Piece,  // This is all of the above.
  comma: Piece? = none,
  is_comma_on_its_line: Bool = false,
  remark: Piece? = none,
}

pub fn Entry.name(self) -> Text { names.of_label(@label.text) }

pub data NameList { keyword: Piece, entries: List<Entry>, semicolon: Piece }

// Gives each entry its new label, and removes those that have none.
pub fn NameList.changes(self, labels: [Text?], edit findings: List<Finding>) -> List<Change> {
  require labels.size == @entries.size

  var changes = List<Change>()
  kept_commas = @commas_to_keep(labels)
  for at, entry in @entries {
    if entry.comma is some(comma) and not kept_commas.has(at) { changes.push(comma.removed()) }
    if labels[at] is some(label) {
      if label != entry.label.text { changes.push(entry.label.replaced_by(:label(label))) }
      continue
    }

    changes.push(entry.whole.removed())
    if entry.remark is some(remark) { changes.push(remark.removed()) }
    for comment in newick.comments_in(entry.gap + entry.trail + (entry.remark?.text else "")) {
      findings.push(Finding { offset: entry.label.offset, event: :comment_removed(comment) })
    }
  }

  // NEXUS has no empty lists.
  if labels.all(label => label is none) {
    changes.extend([@keyword.removed(), @semicolon.removed()])
  }

  changes
}

// One comma is left between two entries that stay. It's the one after the first, unless the list
// starts its lines with commas. A comma is known by the position of the entry before it.
fn NameList.commas_to_keep(self, labels: [Text?]) -> Set<Size> {
  var kept = Set<Size>(), previous: Size? = none
  for at, label in labels {
    if label is none { continue }
    if previous is some(first) {
      kept.add(if @entries[first].is_comma_on_its_line { first } else { at - 1 })
    }

    previous = at
  }

  kept
}

// Reads what follows the keyword. Fails if that has a name or a key twice.
pub fn read(edit input: scan.Scanner, keyword: Piece, has_keys: Bool) -> NameList {
  var entries = List<Entry>(), seen_keys = Set<Text>(), seen_names = Set<Text>()
  loop {
    entry = read_entry(edit input, has_keys)
    if entry.key is some(key) { add_once(input, "key", key, edit seen_keys) }
    add_once(input, "name", entry.label, edit seen_names)
    entries.push(entry)
    if entry.comma is not none { continue }

    if read_mark(edit input, ";") is some(semicolon) {
      return NameList { keyword, entries, semicolon }
    }

    if has_keys { fail newick.unexpected(input, "a comma or a semicolon") }
  }
}

fn read_entry(edit input: scan.Scanner, has_key: Bool) -> Entry {
  _ = newick.read_filler(edit input)
  start = input.offset()
  key = if has_key { some(read_word(edit input, "key")) } else { none }
  gap = newick.read_filler(edit input)
  label = read_word(edit input, "name")
  trail = input.rest[..newick.first_line_comments_size(input.rest)]
  _ = input.eat(trail)
  whole = Piece { offset: start, text: input.text_since(start) }
  var entry = Entry { key, gap, label, trail, whole }

  before_comma = newick.read_filler(edit input)
  if has_key { entry.comma = read_mark(edit input, ",") }
  if entry.comma is not none and not newick.has_line_break(before_comma) {
    entry.is_comma_on_its_line = true
    remark = Piece { offset: input.offset(), text: newick.read_line_end_comments(edit input) }
    if not remark.text.is_empty() { entry.remark = remark }
  }

  entry
}

fn read_word(edit input: scan.Scanner, kind: Str) -> Piece {
  word = Piece { offset: input.offset(), text: newick.read_label(edit input) }
  if names.of_label(word.text).is_empty() { fail input.error_at(word.offset, "expected a {kind}") }
  word
}

fn read_mark(edit input: scan.Scanner, mark: Str) -> Piece? {
  offset = input.offset()
  if input.eat(mark) { Piece { offset, text: input.text_since(offset) } } else { none }
}

fn add_once(input: scan.Scanner, kind: Str, word: Piece, edit seen: Set<Text>) {
  name = names.of_label(word.text)
  if seen.has(name) {
    fail input.error_at(word.offset, "the {kind} {word.text} is in this list twice")
  }

  seen.add(name)
}
