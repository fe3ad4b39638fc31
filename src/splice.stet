// Changes some parts of a text, and keeps the rest.

// A part of a file's text, and where it starts.
pub data Piece { offset: Size, text: Str }

pub data Change { start: Size, end: Size, text: Text }

pub fn Piece.replaced_by(self, text: Str) -> Change {
  Change { start: @offset, end: @offset + @text.size, text }
}

// The changes may come in any order, but mustn't overlap.
pub fn apply(text: Str, take changes: List<Change>) -> Text {
  changes.sort_by_int(change => change.start)
  var output = "", done = 0
  for change in changes {
    output.add(text[done..change.start])
    output.add(change.text)
    done = change.end
  }

  output + text[done..]
}
