// Reads trees in the Newick format, such as `((A:1,B:2)Group:3 [comment],C:4);`. Every byte of a
// tree ends up in a Layout, or is one of its parentheses or commas, so it can be written back.
import scan
import ./length { Length }
import ./tree { Node, Tree }

// The text of one node. A tip and a fork are written in this order:
//
//   indent lead                                          label colon length trail , remark
//   indent lead ( opening CHILDREN closing ) label_gap   label colon length trail , remark
//
// All but the label, the colon and the length are whitespace and comments. A comment that ends a
// line belongs to what's before it, as it would to a reader, even if a comma comes between them.
pub data Layout {
  offset: Size,  // This is where the tip's label or the fork's parenthesis is in the file.
  indent: Str,   // This is only whitespace.
  lead: Str,
  opening: Str = "",
  closing: Str = "",
  label_gap: Str = "",
  label: Str = "",  // This includes any quotes.
  colon: Str = "",  // This includes the whitespace and comments on each side of it.
  length: Str = "",
  trail: Str = "",
  remark: Str = "",
  next_indent: Str = "",  // This is the indent of the next node, if a comma comes before it.
}

// `preface` is all the whitespace and comments since the previous tree.
pub data Parsed { preface: Str, tree: Tree, layouts: List<Layout> }

// Some editors start a file with this. It's kept, but it's no part of the first tree or keyword.
pub const byte_order_mark = '\u{feff}'

const whitespace = ascii_set(" \t\r\n")
const spaces = ascii_set(" \t")
const brackets = ascii_set("[]")
const line_breaks = ascii_set("\r\n")
const word_ends = ascii_set(" \t\r\n()[]':;,")
const skip_stops = ascii_set("[';")

// Starts reading a file, after any byte-order mark.
pub fn scan_file(text: Str) -> scan.Scanner {
  var input = scan.new(text)
  if input.peek() == byte_order_mark { _ = input.next() }
  input
}

// Passes each tree of a file to `handle`, and returns the text that follows the last one.
pub fn read_trees<E>(text: Str, handle: fn(Parsed) fails E) -> Text {
  var input = scan_file(text)
  _ = read_filler(edit input)
  if input.is_at_end() { fail input.error("there's no tree in this file") }

  var previous_end = 0
  while not input.is_at_end() {
    handle(read_tree(edit input, input.text_since(previous_end)))
    previous_end = input.offset()
    _ = read_filler(edit input)
  }

  input.text_since(previous_end)
}

// Reads the tree that `text` starts with.
pub fn read_first_tree(text: Str) -> Parsed { read_tree_at(scan.new(text)) }

pub fn read_tree_at(take input: scan.Scanner) -> Parsed { read_tree(edit input, "") }

// Moves past a tree's semicolon without reading its nodes, so it misses most mistakes.
pub fn skip_tree(edit input: scan.Scanner) {
  loop {
    _ = input.eat_until_one_of(skip_stops)
    if input.eat(";") { return }
    if input.is_at_end() { fail unexpected(input, "a semicolon") }
    _ = if input.peek() == '[' { read_filler(edit input) } else { read_label(edit input) }
  }
}

// Returns the comments in a piece of a Layout, with their brackets.
pub fn comments_in(piece: Str) -> List<Str> {
  var input = scan.new(piece), comments = List<Str>()
  loop {
    _ = input.eat_until('[')
    comments.push(read_comment(edit input) else return comments)
  }
}

pub fn has_line_break(piece: Str) -> Bool { piece.find_in(line_breaks) is not none }

// Whether a piece starts with comments that end their line. After a comma or an opening parenthesis
// on that line, they'd belong to what's before them.
pub fn starts_with_remark(piece: Str) -> Bool {
  var input = scan.new(piece)
  not read_line_end_comments(edit input).is_empty()
}

// Moves all of a piece's comments up to its first line. After a fork's last child, those on later
// lines would belong to the fork.
pub fn with_comments_on_first_line(piece: Str) -> Text {
  size = first_line_comments_size(piece)
  var text: Text = piece[..size]
  for comment in comments_in(piece[size..]) { text.add(" {comment}") }
  text + piece[piece.trim_end().size..]
}

fn read_tree(edit input: scan.Scanner, preface: Str) -> Parsed {
  var nodes = List<Node>(), layouts = List<Layout>(), open_forks = List<Size>()
  loop {
    var at = nodes.size, layout = read_start(edit input)
    is_tip = not input.eat("(")
    if not is_tip { layout.opening = read_line_end_comments(edit input) }
    nodes.push(Node { parent: open_forks.last(), length: none, is_tip })
    layouts.push(layout)
    if not is_tip {
      open_forks.push(at)
      continue
    }

    // This finishes the tip, and then each fork that closes after it.
    loop {
      nodes[at].length = read_label_and_length(edit input, edit layouts[at])
      fork = open_forks.last() else {
        if not input.eat(";") { fail unexpected(input, "a semicolon") }
        return Parsed { preface, tree: Tree { nodes }, layouts }
      }

      if input.eat(",") {
        layouts[at].remark = read_line_end_comments(edit input)
        layouts[at].next_indent = input.rest[..input.rest.skip(0, whitespace)]
        break
      }

      if not input.eat(")") { fail unexpected(input, "a comma or a closing parenthesis") }
      trail = layouts[at].trail
      split = first_line_comments_size(trail)
      layouts[at].trail = trail[..split]
      layouts[fork].closing = trail[split..]
      _ = open_forks.pop()
      at = fork
    }
  }
}

fn read_start(edit input: scan.Scanner) -> Layout {
  indent = input.eat_while(whitespace)
  lead = read_filler(edit input)
  Layout { offset: input.offset(), indent, lead }
}

fn read_label_and_length(edit input: scan.Scanner, edit layout: Layout) -> Length? {
  var after_gap = input
  gap = read_filler(edit after_gap)
  label = read_label(edit after_gap)
  if not label.is_empty() {
    layout.label_gap = gap
    layout.label = label
    input = after_gap
  }

  label_end = input.offset()
  layout.trail = read_filler(edit input)
  if not input.eat(":") { return none }

  _ = read_filler(edit input)
  layout.colon = input.text_since(label_end)
  number_start = input.offset()
  layout.length = input.eat_until_one_of(word_ends)
  layout.trail = read_filler(edit input)
  length.parse(layout.length) catch problem { fail input.error_at(number_start, problem.message) }
}

// Inside quotes, a quote is written twice.
pub fn read_label(edit input: scan.Scanner) -> Str {
  if input.peek() != '\'' { return input.eat_until_one_of(word_ends) }

  start = input.offset()
  while input.eat("'") {
    quoted = input.eat_until('\'')
    if has_line_break(quoted) or not input.eat("'") {
      fail input.error_at(start, "this quote isn't closed on its line")
    }
  }

  input.text_since(start)
}

// Whether the end of `left` and the start of `right` would be read as one label if they touched.
pub fn would_be_one_label(left: Str, right: Str) -> Bool {
  (some(last), some(first)) = (left.bytes.last(), right.bytes.first()) else return false
  (last == '\'' and first == '\'') or not (word_ends.has(last) or word_ends.has(first))
}

// Reads any whitespace and comments.
pub fn read_filler(edit input: scan.Scanner) -> Str {
  start = input.offset()
  loop {
    input.skip_while(whitespace)
    if input.peek() != '[' { return input.text_since(start) }
    _ = read_comment(edit input) else fail input.error("this comment isn't closed")
  }
}

// Reads a comment, which may hold others. If a whole one doesn't come next, it reads nothing.
fn read_comment(edit input: scan.Scanner) -> Str? {
  var ahead = input, depth = 1
  if not ahead.eat("[") { return none }
  while depth > 0 {
    _ = ahead.eat_until_one_of(brackets)
    if ahead.eat("[") { depth += 1 } else if ahead.eat("]") { depth -= 1 } else { return none }
  }

  start = input.offset()
  input = ahead
  input.text_since(start)
}

// Reads the comments that come next, if there's nothing else on the rest of the line.
pub fn read_line_end_comments(edit input: scan.Scanner) -> Str {
  rest = input.rest
  size = first_line_comments_size(rest)
  if size == 0 { return "" }

  next = rest.get(rest.skip(size, spaces)) else return ""
  if line_breaks.has(next) and input.eat(rest[..size]) { rest[..size] } else { "" }
}

// Returns where the comments that `text` starts with end, not counting those on later lines.
pub fn first_line_comments_size(text: Str) -> Size {
  var input = scan.new(text), size = 0
  loop {
    input.skip_while(spaces)
    if read_comment(edit input) is none { return size }
    size = input.offset()
  }
}

pub fn unexpected(input: scan.Scanner, expected: Str) -> scan.ParseError {
  next = input.peek_byte() else return input.error("expected {expected}, but the file ends")
  may_be_name = next == '\'' or not word_ends.has(next)
  hint = if may_be_name { " (a name with spaces or punctuation needs single quotes)" } else { "" }
  input.error("expected {expected}{hint}")
}
