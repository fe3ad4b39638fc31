// A part of a file's text, and where it starts.
pub data Piece { offset: Size, text: Str }
