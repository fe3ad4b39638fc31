// Changes some parts of a text, and keeps the rest.
import ./newick

// A part of a file's text, and where it starts.
pub data Piece { offset: Size, text: Str }

// What takes the place of the text from `start` to `end`.
pub data Change { start: Size, end: Size, replacement: Replacement }

pub type Replacement =
  | verbatim(Text)
  | label(Text)  // This gets a space wherever it would be read as one label with its neighbor.
  | nothing  // Some of the whitespace around a removal goes too, so that it leaves no blank line.

const spaces = ascii_set(" \t")
const separators = ascii_set(",;[]")  // These part a list's words without any whitespace.

pub fn Piece.replaced_by(self, take replacement: Replacement) -> Change {
  Change { start: @offset, end: @offset + @text.size, replacement }
}

pub fn Piece.removed(self) -> Change { @replaced_by(:nothing) }

// The changes may come in any order, but mustn't overlap.
pub fn apply(text: Str, take changes: List<Change>) -> Text {
  changes.sort_by_int(change => change.start)
  var output: Text = text[..(changes.first()?.start else text.size)]
  for at, change in changes {
    next = text[change.end..(changes.get(at + 1)?.start else text.size)]
    match change.replacement {
      :verbatim(new) => {
        output.add(new)
        output.add(next)
      }
      :label(label) => {
        add_apart(edit output, label)
        add_apart(edit output, next)
      }
      :nothing => close_up(edit output, next)
    }
  }

  output
}

// A new label gets a space only where a reader needs one, so `'B'A1` becomes `'B'A`.
fn add_apart(edit output: Text, part: Str) {
  if newick.would_be_one_label(output, part) { output.add(" ") }
  output.add(part)
}

// Adds the text that followed a removal.
fn close_up(edit output: Text, next: Str) {
  kept_size = output.trim_end().size
  rest = next.trim_start()
  gap = joined_gap(output[kept_size..], next[..next.size - rest.size], rest)
  output.truncate(kept_size)
  output.add(if gap.is_empty() and needs_space_after_removal(output, rest) { " " } else { gap[..] })
  output.add(rest)
}

// What's left of the whitespace on the two sides of a removal. `rest` is what comes after that.
fn joined_gap(before: Str, after: Str, rest: Str) -> Text {
  if newick.has_line_break(after) {
    if not newick.has_line_break(before) { return after }

    indent_size = before.bytes.reversed().skip(0, spaces)
    next_lines = after[after.skip(0, spaces)..].trim_prefix("\r").trim_prefix("\n")
    return before[..before.size - indent_size] + next_lines
  }

  // A semicolon moves up to the line before, unless it would bring that line a comment.
  if rest.strip_prefix(";") is some(beyond) and not newick.starts_with_remark(beyond) {
    return after
  }

  if before.is_empty() { after } else { before }
}

// Words that a removed entry stood between stay apart, so `'C'W'X'D` becomes `'C' D` without W and
// X. That's more than `newick.would_be_one_label` asks for, since `'C'D` is read as two labels too.
fn needs_space_after_removal(left: Str, right: Str) -> Bool {
  left.bytes.last() is some(last)
    and right.bytes.first() is some(first)
    and not separators.has(last)
    and not separators.has(first)
}
