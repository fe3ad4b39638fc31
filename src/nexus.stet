// Finds the trees of a NEXUS file, and the names that it declares. It's a series of blocks, each a
// series of commands, as in `#NEXUS BEGIN TREES; TREE one = (A,B); END;`.
import scan
import ./name_list { NameList }
import ./newick
import ./notation { Notation }
import ./slips
import ./splice { Piece }

// `start` is at the tree's first token, and `end` is just past its semicolon.
pub data TreeText { start: scan.Scanner, end: Size }

pub data Document {
  text: Str,
  notation: Notation = Notation(),
  trees: List<TreeText> = [],
  ntax: Piece? = none,  // This is the number that the TAXA block gives.
  taxlabels: NameList? = none,
  translate: NameList? = none,
  declared: Map<Text, Piece> = Map(),  // Each name has the label that first declares it.
  dependent_block: Piece? = none,      // This is the name of the first of `dependent_blocks`.
}

// These blocks refer to names, or to their positions, so a change would leave them wrong.
const dependent_blocks: List<Text> = [
  "DATA", "CHARACTERS", "UNALIGNED", "DISTANCES", "SETS", "ASSUMPTIONS", "NOTES", "MRBAYES", "PAUP",
]

const signature = "#NEXUS"

// A keyword may touch what follows it, as in `ntax=3`, `tree*t` or `taxlabels'A'`.
const keyword_ends = ascii_set(" \t\r\n()[]'\";,=*")

// Programs leave punctuation unquoted in a tree's name, as in `rep.1-2`, so little else ends one.
const tree_name_ends = ascii_set(" \t\r\n[;=")

pub fn is_nexus(text: Str) -> Bool {
  start = newick.scan_file(text).rest.trim_start()
  start.first_bytes(signature.size).equals_no_case_ascii(signature)
}

// Fails for any mistake outside the trees themselves. A file may have thousands of those, so
// they're left to be read one at a time.
pub fn read(text: Str) -> Document {
  var input = newick.scan_file(text), blocks = Set<Text>()
  var document = Document { text }
  expect_keyword(edit input, signature)
  while not input.is_at_end() {
    expect_keyword(edit input, "BEGIN")
    name = read_keyword(edit input)
    if name.text.is_empty() { fail input.error("expected the name of a block") }
    expect_semicolon(edit input)

    block = name.text.upper_ascii()
    if block is "TAXA" | "TREES" and blocks.has(block) {
      fail input.error_at(name.offset, "this is a second {block} block")
    }

    blocks.add(block)
    if dependent_blocks.has(block) and document.dependent_block is none {
      document.dependent_block = name
    }

    document.read_block(edit input, block)
    _ = newick.read_filler(edit input)
  }

  if document.trees.is_empty() { fail input.error("there's no tree in this file") }
  document.check_declarations()
  document
}

pub fn Document.error_at(self, offset: Size, message: Str) -> scan.ParseError {
  scan.new(@text).error_at(offset, message)
}

pub fn Document.name_lists(self) -> List<read NameList> {
  var lists = List<read NameList>()
  if @taxlabels is some(list) { lists.push(list) }
  if @translate is some(list) { lists.push(list) }
  lists
}

fn Document.check_declarations(self) {
  count = @taxlabels?.entries.size else 0
  if @ntax is some(ntax) and ntax.text.parse_digits(10) != count {
    fail @error_at(
      ntax.offset,
      "NTAX is wrong, since TAXLABELS has {count.with_noun("name", "names")}",
    )
  }

  taxlabels = @taxlabels else return
  translate = @translate else return
  known = Set.of(taxlabels.entries.map(entry => entry.name()))
  if translate.entries.first_where(entry => not known.has(entry.name())) is some(stray) {
    fail @error_at(stray.label.offset, "{stray.label.text} isn't in TAXLABELS")
  }
}

// A command that's read here belongs in `slips.known_commands` too, so that no slip can hide it.
fn Document.read_block(edit self, edit input: scan.Scanner, block: Str) {
  loop {
    _ = newick.read_filler(edit input)
    start = input
    keyword = read_keyword(edit input)
    command = keyword.text.upper_ascii()
    if command == "BEGIN" or (command.is_empty() and input.is_at_end()) {
      fail input.error_at(keyword.offset, "expected the END of the {block} block")
    }

    match (block, command[..]) {
      (_, "END" | "ENDBLOCK") => return expect_semicolon(edit input)
      ("TAXA", "DIMENSIONS") if @ntax is none => @ntax = read_ntax(edit input)
      ("TAXA", "TAXLABELS") if @taxlabels is none => {
        @taxlabels = @read_names(edit input, keyword, has_keys: false)
      }
      ("TREES", "TRANSLATE") if @translate is none => {
        if not @trees.is_empty() {
          fail input.error_at(keyword.offset, "TRANSLATE has to come before the trees")
        }

        @translate = @read_names(edit input, keyword, has_keys: true)
      }
      ("TAXA", "DIMENSIONS" | "TAXLABELS") | ("TREES", "TRANSLATE") => {
        fail input.error_at(keyword.offset, "this is a second {command}")
      }
      ("TREES", "TREE" | "UTREE") => @trees.push(read_tree_command(edit input))
      ("TAXA" | "TREES", "") => if not input.eat(";") { fail input.error("expected a command") }
      else => {
        input = start
        slips.skip_command(edit input, is_strict: block is "TAXA" | "TREES")
        expect_semicolon(edit input)
      }
    }
  }
}

fn read_ntax(edit input: scan.Scanner) -> Piece {
  expect_keyword(edit input, "NTAX")
  expect_equals_sign(edit input)
  number = read_keyword(edit input)
  expect_semicolon(edit input)
  number
}

fn Document.read_names(
  edit self,
  edit input: scan.Scanner,
  take keyword: Piece,
  has_keys: Bool,
) -> NameList {
  list = name_list.read(edit input, keyword, has_keys)
  for entry in list.entries {
    name = entry.name()
    _ = @declared.get_or_insert(name, entry.label)
    if entry.key is some(key) { @notation.add_key(key.text, name) }
  }

  list
}

// A star marks the default tree.
fn read_tree_command(edit input: scan.Scanner) -> TreeText {
  _ = input.eat("*")
  _ = newick.read_filler(edit input)
  is_quoted = input.peek() == '\''
  name = if is_quoted {
    newick.read_label(edit input)
  } else {
    input.eat_until_one_of(tree_name_ends)
  }

  if name.is_empty() { fail input.error("expected the name of a tree") }
  expect_equals_sign(edit input)

  start = input
  newick.skip_tree(edit input)
  TreeText { start, end: input.offset() }
}

// Reads the whitespace and comments on both sides of it too.
fn read_keyword(edit input: scan.Scanner) -> Piece {
  _ = newick.read_filler(edit input)
  keyword = Piece { offset: input.offset(), text: input.eat_until_one_of(keyword_ends) }
  _ = newick.read_filler(edit input)
  keyword
}

fn expect_keyword(edit input: scan.Scanner, expected: Str) {
  keyword = read_keyword(edit input)
  if not keyword.text.equals_no_case_ascii(expected) {
    fail input.error_at(keyword.offset, "expected {expected}")
  }
}

fn expect_equals_sign(edit input: scan.Scanner) {
  _ = newick.read_filler(edit input)
  if not input.eat("=") { fail input.error("expected an equals sign") }
  _ = newick.read_filler(edit input)
}

fn expect_semicolon(edit input: scan.Scanner) {
  if not input.eat(";") { fail input.error("expected a semicolon") }
}
