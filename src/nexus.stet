// Finds the trees of a NEXUS file, and the names that it declares. It's a series of blocks, each a
// series of commands, as in `#NEXUS BEGIN TREES; TREE one = (A,B); END;`.
import scan
import ./name_list { NameList }
import ./newick { Parsed }
import ./notation { Notation }
import ./splice { Piece }

// `start` is at the tree's first token, and `end` is just past its semicolon.
pub data TreeText { start: scan.Scanner, end: Size }

pub data Document {
  text: Str,
  notation: Notation,
  trees: List<TreeText> = [],
  ntax: Piece? = none,  // This is the number that the TAXA block gives.
  taxlabels: NameList? = none,
  translate: NameList? = none,
  declared: Map<Text, Piece> = Map(),  // Each name has the label that first declares it.
  dependent_block: Piece? = none,      // This is the name of the first of `dependent_blocks`.
}

// These blocks refer to names, or to their positions, so a change would leave them wrong.
const dependent_blocks: List<Text> = [
  "DATA", "CHARACTERS", "UNALIGNED", "DISTANCES", "SETS", "ASSUMPTIONS", "NOTES", "MRBAYES", "PAUP",
]

// These are the commands that are read in a TAXA or TREES block.
const commands: List<Text> = ["TREE", "UTREE", "TRANSLATE", "TAXLABELS", "DIMENSIONS"]

const signature = "#NEXUS"
const keyword_ends = ascii_set(" \t\r\n()[]'\";,=*")
const tree_name_ends = ascii_set(" \t\r\n[;=")
const punctuation = ascii_set(" \t\r\n()[]\{}/\\,;:=*`+-<>")
const first_word_ends = ascii_set_where(char => punctuation.has(char) or char == '"')
const string_ends = ascii_set("\"\r\n")
const word_chars = ascii_set_where(char => char is 'a'..='z' | 'A'..='Z' | '0'..='9' | '_')

pub fn is_nexus(text: Str) -> Bool {
  start = text.trim_prefix("\u{feff}").trim_start()
  start.first_bytes(signature.size).equals_no_case_ascii(signature)
}

// Fails for any mistake outside the trees themselves. A file may have thousands of those, so
// they're left to be read one at a time.
pub fn read(text: Str) -> Document {
  var input = scan.new(text), blocks = Set<Text>()
  var document = Document { text, notation: Notation(:nexus) }
  _ = input.eat("\u{feff}")
  expect_keyword(edit input, signature)
  while not input.is_at_end() {
    expect_keyword(edit input, "BEGIN")
    name = read_keyword(edit input)
    if name.text.is_empty() { fail input.error("expected the name of a block") }
    expect_semicolon(edit input)

    block = name.text.upper_ascii()
    if block is "TAXA" | "TREES" and blocks.has(block) {
      fail input.error_at(name.offset, "this is a second {block} block")
    }

    blocks.add(block)
    if dependent_blocks.has(block) and document.dependent_block is none {
      document.dependent_block = name
    }

    document.read_block(edit input, block)
    _ = newick.read_filler(edit input)
  }

  if document.trees.is_empty() { fail input.error("there's no tree in this file") }
  document.check_declarations()
  document
}

pub fn Document.error_at(self, offset: Size, message: Str) -> scan.ParseError {
  scan.new(@text).error_at(offset, message)
}

// Returns the declared name that each node of a tree stands for, which is none for a fork. Fails if
// a tip has no such name, or the same one as another tip.
pub fn Document.tip_names(self, parsed: Parsed) -> List<Text?> {
  var tips = List<Text?>(), seen = Set<Size>()
  for at, layout in parsed.layouts {
    if not parsed.tree.nodes[at].is_tip {
      tips.push(none)
      continue
    }

    name = @notation.name_of(layout.label)
    declaration = @declared.get(name) else fail @error_at(layout.offset, "this tip isn't declared")
    if seen.has(declaration.offset) {
      fail @error_at(layout.offset, "{name} is in this tree twice")
    }

    seen.add(declaration.offset)
    tips.push(name)
  }

  tips
}

fn Document.check_declarations(self) {
  count = @taxlabels?.entries.size else 0
  if @ntax is some(ntax) and ntax.text.parse_digits(10) != count {
    fail @error_at(
      ntax.offset,
      "NTAX is wrong, since TAXLABELS has {count.with_noun("name", "names")}",
    )
  }

  taxlabels = @taxlabels else return
  translate = @translate else return
  known = Set.of(taxlabels.entries.map(entry => entry.name()))
  if translate.entries.first_where(entry => not known.has(entry.name())) is some(stray) {
    fail @error_at(stray.label.offset, "{stray.label.text} isn't in TAXLABELS")
  }
}

fn Document.read_block(edit self, edit input: scan.Scanner, block: Str) {
  loop {
    _ = newick.read_filler(edit input)
    start = input
    keyword = read_keyword(edit input)
    command = keyword.text.upper_ascii()
    if command == "BEGIN" or (command.is_empty() and input.is_at_end()) {
      fail input.error_at(keyword.offset, "expected the END of the {block} block")
    }

    match (block, command[..]) {
      (_, "END" | "ENDBLOCK") => return expect_semicolon(edit input)
      ("TAXA", "DIMENSIONS") if @ntax is none => @ntax = read_ntax(edit input)
      ("TAXA", "TAXLABELS") if @taxlabels is none => {
        @taxlabels = @read_names(edit input, keyword, has_keys: false)
      }
      ("TREES", "TRANSLATE") if @translate is none => {
        if not @trees.is_empty() {
          fail input.error_at(keyword.offset, "TRANSLATE has to come before the trees")
        }

        @translate = @read_names(edit input, keyword, has_keys: true)
      }
      ("TAXA", "DIMENSIONS" | "TAXLABELS") | ("TREES", "TRANSLATE") => {
        fail input.error_at(keyword.offset, "this is a second {command}")
      }
      ("TREES", "TREE" | "UTREE") => @trees.push(read_tree_command(edit input))
      ("TAXA" | "TREES", "") => if not input.eat(";") { fail input.error("expected a command") }
      else => {
        input = start
        skip_command(edit input, block)
      }
    }
  }
}

fn read_ntax(edit input: scan.Scanner) -> Piece {
  expect_keyword(edit input, "NTAX")
  expect_equals_sign(edit input)
  number = read_keyword(edit input)
  expect_semicolon(edit input)
  number
}

fn Document.read_names(
  edit self,
  edit input: scan.Scanner,
  take keyword: Piece,
  has_keys: Bool,
) -> NameList {
  list = name_list.read(edit input, keyword, has_keys)
  for entry in list.entries {
    name = entry.name()
    _ = @declared.get_or_insert(name, entry.label)
    if entry.key is some(key) { @notation.add_key(key.text, name) }
  }

  list
}

// A star marks the default tree.
fn read_tree_command(edit input: scan.Scanner) -> TreeText {
  _ = input.eat("*")
  _ = newick.read_filler(edit input)
  is_quoted = input.peek() == '\''
  name = if is_quoted {
    newick.read_label(edit input)
  } else {
    input.eat_until_one_of(tree_name_ends)
  }

  if name.is_empty() { fail input.error("expected the name of a tree") }
  expect_equals_sign(edit input)

  start = input
  newick.skip_tree(edit input)
  TreeText { start, end: input.offset() }
}

// Other programs' commands may have quotes of several lines, or an apostrophe inside a word.
fn skip_command(edit input: scan.Scanner, block: Str) {
  command_start = input.offset()
  is_strict = block is "TAXA" | "TREES"
  loop {
    _ = newick.read_filler(edit input)
    if input.is_at_end() or input.peek() == ';' { return expect_semicolon(edit input) }

    start = input.offset()
    if input.peek_byte() is some('\'' | '"') and skip_quoted(edit input) {
      check_quoted(input, start)
    } else if input.peek() == '\'' {
      fail input.error("this quote isn't closed")
    } else {
      word = if start == command_start {
        input.eat_until_one_of(first_word_ends)
      } else {
        input.eat_until_one_of(punctuation)
      }

      if word.is_empty() { _ = input.next() }
      if is_strict {
        check_unquoted(input, input.text_since(start), command_start)
      }
    }
  }
}

// Returns false if no quote comes next, or it isn't closed.
fn skip_quoted(edit input: scan.Scanner) -> Bool {
  start = input.offset()
  var ahead = input
  if ahead.eat("\"") {
    // FigTree puts strings in these. To NEXUS they're just punctuation, so one may be alone.
    _ = ahead.eat_until_one_of(string_ends)
    if ahead.eat("\"") { input = ahead }
  } else {
    while ahead.eat("'") {
      _ = ahead.eat_until('\'')
      if ahead.eat("'") { input = ahead }
    }
  }

  input.offset() > start
}

// Fails if the quoted text since `start` looks like later commands, swallowed by a stray quote.
fn check_quoted(input: scan.Scanner, start: Size) {
  keyword = keyword_after_semicolon(input.text[start..], input.offset() - start) else return
  fail input.error_at(
    start,
    "this quote runs past a semicolon to {keyword} (look for a stray quote)",
  )
}

// Finds a keyword that's the next word after a semicolon in the quoted text that `text` starts
// with. The closing quote ends the search for that word, unless it's in a comment on the way, as in
// `'90s; [Darwin's] end;`. One pass serves all the semicolons, even those in nested comments.
fn keyword_after_semicolon(text: Str, quoted_size: Size) -> Text? {
  var input = scan.new(text), follows_semicolon = false
  var before_comments = List<Bool>()  // This is what `follows_semicolon` was at each open comment.
  while input.offset() < quoted_size or follows_semicolon or not before_comments.is_empty() {
    word = input.eat_while(word_chars)
    if follows_semicolon and not word.is_empty() {
      keyword = word.upper_ascii()
      if commands.has(keyword) or keyword is "END" | "ENDBLOCK" { return keyword }
      follows_semicolon = false
    }

    match try input.next() {
      ';' => follows_semicolon = input.offset() < quoted_size
      '[' if follows_semicolon or not before_comments.is_empty() => {
        before_comments.push(follows_semicolon)
        follows_semicolon = false
      }
      ']' => if before_comments.pop() == true { follows_semicolon = true }
      else => if input.offset() == quoted_size { follows_semicolon = false }
    }
  }

  none
}

// Fails if this part of a command looks like the next one, run into it by a slip.
fn check_unquoted(input: scan.Scanner, text: Str, command_start: Size) {
  sign = sign_of_command(text) else return
  fail input.error_at(
    command_start,
    "this command has {sign} inside it (look for stray text or a missing semicolon)",
  )
}

fn sign_of_command(text: Str) -> Text? {
  var input = scan.new(text)
  loop {
    word = input.eat_while(word_chars).upper_ascii()
    if commands.has(word) { return word }
    if (try input.next()) is '(' | ')' { return "a parenthesis" }
  }
}

// Reads the whitespace and comments on both sides of it too.
fn read_keyword(edit input: scan.Scanner) -> Piece {
  _ = newick.read_filler(edit input)
  keyword = Piece { offset: input.offset(), text: input.eat_until_one_of(keyword_ends) }
  _ = newick.read_filler(edit input)
  keyword
}

fn expect_keyword(edit input: scan.Scanner, expected: Str) {
  keyword = read_keyword(edit input)
  if not keyword.text.equals_no_case_ascii(expected) {
    fail input.error_at(keyword.offset, "expected {expected}")
  }
}

fn expect_equals_sign(edit input: scan.Scanner) {
  _ = newick.read_filler(edit input)
  if not input.eat("=") { fail input.error("expected an equals sign") }
  _ = newick.read_filler(edit input)
}

fn expect_semicolon(edit input: scan.Scanner) {
  if not input.eat(";") { fail input.error("expected a semicolon") }
}
