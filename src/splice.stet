// Changes some parts of a text, and keeps the rest.
import ./newick

// A part of a file's text, and where it starts.
pub data Piece { offset: Size, text: Str }

// A change with no text is a removal. A label gets a space where it would run into its neighbor.
pub data Change { start: Size, end: Size, text: Text, is_label: Bool = false }

const spaces = ascii_set(" \t")
const separators = ascii_set(",;[]")

pub fn Piece.replaced_by(self, text: Str) -> Change {
  Change { start: @offset, end: @offset + @text.size, text }
}

pub fn Piece.relabeled(self, label: Str) -> Change {
  Change { ..@replaced_by(label), is_label: true }
}

pub fn Piece.removed(self) -> Change { @replaced_by("") }

// The changes may come in any order, but mustn't overlap. A removal also takes some of the
// whitespace around it, so that it leaves no blank line.
pub fn apply(text: Str, take changes: List<Change>) -> Text {
  changes.sort_by_int(change => change.start)
  var output: Text = text[..(changes.first()?.start else text.size)]
  for at, change in changes {
    next = text[change.end..(changes.get(at + 1)?.start else text.size)]
    if change.text.is_empty() {
      close_up(edit output, next)
    } else {
      for part in [change.text[..], next] {
        if change.is_label and newick.would_be_one_label(output, part) { output.add(" ") }
        output.add(part)
      }
    }
  }

  output
}

// Adds the text that followed a removal.
fn close_up(edit output: Text, next: Str) {
  kept_size = output.trim_end().size
  rest = next.trim_start()
  gap = joined_gap(output[kept_size..], next[..next.size - rest.size], rest)
  output.truncate(kept_size)
  output.add(if gap.is_empty() and would_run_together(output, rest) { " " } else { gap[..] })
  output.add(rest)
}

// What's left of the whitespace on the two sides of a removal. `rest` is what comes after that.
fn joined_gap(before: Str, after: Str, rest: Str) -> Text {
  if newick.has_line_break(after) {
    if not newick.has_line_break(before) { return after }

    indent_size = before.bytes.reversed().skip(0, spaces)
    next_lines = after[after.skip(0, spaces)..].trim_prefix("\r").trim_prefix("\n")
    return before[..before.size - indent_size] + next_lines
  }

  // A semicolon moves up to the line before, unless it would bring that line a comment.
  if rest.strip_prefix(";") is some(beyond) and not newick.starts_with_remark(beyond) {
    return after
  }

  if before.is_empty() { after } else { before }
}

fn would_run_together(left: Str, right: Str) -> Bool {
  left.bytes.last() is some(last)
    and right.bytes.first() is some(first)
    and not separators.has(last)
    and not separators.has(first)
}
