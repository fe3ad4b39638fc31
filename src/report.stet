// Tells the curators what was changed, and what they should look at.
import printf
import ./merge { Taxon }
import ./newick { byte_order_mark }
import ./renaming { NewName }
import ./species { SpeciesList }

pub type Event =
  | renamed(name: Text, new_spelling: Text)
  | merged(name: Text, species: Text)
  | withdrawn(name: Text)
  | held_back(name: Text, species: Text)
  | apart(name: Text, species: Text, branch_count: Int)
  | unlisted(name: Text)
  | fork_removed
  | label_moved(label: Text)
  | label_commented(label: Text)
  | label_removed(label: Text)
  | comment_removed(comment: Text)

// `offset` is a place in the file as it was before the update.
pub data Finding { offset: Size, event: Event }

// What there is to say of a name, at a tip or where it's declared.
pub fn event_for(list: SpeciesList, taxon: Taxon, stays: Bool, new_name: read NewName?) -> Event? {
  name = taxon.name
  if name.is_empty() { return none }

  species = taxon.species else return :withdrawn(name)
  if not stays { return :merged(name, species) }
  if new_name is some(new) { return :renamed(name, new.spelling) }
  if taxon.standing is :held_back and species != name { return :held_back(name, species) }
  if list.has(name) { none } else { :unlisted(name) }
}

fn describe(event: Event, list: SpeciesList) -> Text {
  match event {
    :renamed(name, new_spelling) => "renamed {list.spelling(name)} to {new_spelling}"
    :merged(name, species) => "merged {list.spelling(name)} into {list.spelling(species)}"
    :withdrawn(name) => "removed {list.spelling(name)}, which is withdrawn"
    :held_back(name, species) => "kept the name {list.spelling(name)}, since "
      + "{list.spelling(species)} isn't one branch in every tree"
    :apart(name, species, count) => "warning: {list.spelling(name)} is one of {count} "
      + "separate branches of {list.spelling(species)}"
    :unlisted(name) => "{name} isn't on the list"
    :fork_removed => "removed a fork that was left with one child"
    :label_moved(label) => "moved the label {label} to the fork that now holds its group"
    :label_commented(label) => "kept the label {label} as a comment, since no fork is free for it"
    :label_removed(label) => "removed the label {label}"
    :comment_removed(comment) => "removed the comment {comment.words().list().join(" ")}"
  }
}

// Returns a line for each finding, in the order of the file. A list may cover only a few of a
// tree's species, so the tips that aren't on it are just counted unless `names_unlisted` is set.
pub fn format(
  list: SpeciesList,
  file: Str,
  text: Str,
  take findings: List<Finding>,
  names_unlisted: Bool,
) -> Text {
  findings.sort_by_int(finding => finding.offset)
  var lines = "", position = Position {}, unlisted = 0
  for finding in findings {
    if finding.event is :unlisted(_) and not names_unlisted {
      unlisted += 1
      continue
    }

    position.advance(text, finding.offset)
    add_line(
      edit lines,
      "{file}:{position.line}:{position.column}: {describe(finding.event, list)}",
    )
  }

  if unlisted > 0 {
    add_line(edit lines, "{file}: {unlisted.with_noun("tip isn't", "tips aren't")} on the list")
  }

  lines
}

fn add_line(edit lines: Text, line: Str) { lines.add("{printf.replace_control_chars(line)}\n") }

// Returns the line and column that the report would give, which don't count a byte-order mark.
pub fn place(text: Str, offset: Size) -> Text {
  var position = Position {}
  position.advance(text, offset)
  "{position.line}:{position.column}"
}

// A whole tree is often on one line, so counting each column from its start would be quadratic.
type Position { offset: Size = 0, line: Int = 1, column: Int = 1 }

fn Position.advance(edit self, text: Str, offset: Size) {
  for char in text[@offset..offset].chars {
    if char == '\n' {
      @line += 1
      @column = 1
    } else if char != byte_order_mark {
      @column += 1
    }
  }

  @offset = offset
}
