// Slips that could make a passed-over NEXUS command hide a later command or block.
import server/scenarios
import ./fixtures { nexus_of, updated }
import ./main { expect_refused }
import ./nexus { error_in, error_with }

// The commands are on line 3.
fn error_in_block(block: Str, text: Str) -> Text {
  trees = if block == "trees" { "" } else { "end; begin trees;" }
  error_in("begin {block};\n{text}\n{trees} tree t = A; end;")
}

// Each command is one piece, so that a curator's text can go before any of them.
const sound_commands: List<Text> = [
  "begin remarks;",
  "end;",
  "begin taxa;",
  "Dimensions ntax=3;",
  "TAXLABELS A1 W 'B';",
  "end;",
  "begin trees;",
  "translate 1 A1, 2 W, 3 'B';",
  "tree one = ((1,2),'B');",
  `utree two = A1["'];`,
  "endblock;",
]

// Wherever `stray` is put, the file has to be refused, or else updated just as it is without it.
fn expect_read_in_full_or_refused(stray: Str) {
  for place in 0..sound_commands.size {
    for gap in ["\n", " "] {
      text = "#NEXUS {sound_commands[..place].join(gap)}[slot]{sound_commands[place..].join(gap)}"
      result = updated(text.replace("[slot]", stray)) catch scan.ParseError(_) { continue }
      expect result == updated(text).replace("[slot]", stray)
    }
  }
}

table Scrap      | text: Str {
  word           | "title"
  accented       | "Linné"
  hash           | "#"
  equals_sign    | "="
  semicolon      | ";"
  space          | " "
  line_break     | "\n"
  no_break_space | "\u{a0}"
  form_feed      | "\u{c}"
  comment        | "[it's; a tree]"
  quoted         | " 'my (tree)' "
  string         | ` "my (tree)" `
}

type Scraps = List<Scrap> where it.size <= 4

fn text_of(scraps: [Scrap]) -> Text { scraps.map(scrap => scrap.text).join("") }

// Stray text and missing semicolons

const stray_hint = "(look for stray text or a missing semicolon)"

test "stray text before a tree is refused" with scenarios {
  stray = each("# best tree\n", "title Mine\n", "\u{a0}", "\u{c}")
  expect_refused(
    "a.nex",
    "#NEXUS\nbegin trees;\ntranslate 1 A, 2 A1, 3 B, 4 W;\n"
      + "{stray}tree one = ((1,3),(2,4));\ntree two = ((1,2),(3,4));\nend;\n",
    "4:1: this command has TREE inside it {stray_hint}",
  )
}

test "a title that runs into DIMENSIONS is refused" with scenarios {
  expect_refused(
    "a.nex",
    "#NEXUS\nbegin taxa;\ntitle Mine\ndimensions ntax=3;\ntaxlabels A B W;\nend;\n"
      + "begin trees; tree t = ((A,W),B); end;\n",
    "3:1: this command has DIMENSIONS inside it {stray_hint}",
  )
}

test "a command that's passed over in TAXA or TREES can't hold a keyword or a parenthesis" {
  (command, sign) = each(
    ("title my Tree;", "TREE"),
    ("title 'a' [b]\nutree;", "UTREE"),
    ("#translate;", "TRANSLATE"),
    ("\u{a0}taxlabels A;", "TAXLABELS"),
    ("title x.dimensionsé;", "DIMENSIONS"),
    ("title l'tree;", "TREE"),
    ("tre t = (A,B);", "a parenthesis"),
    ("1) first;", "a parenthesis"),
  )

  expect error_with("[c] {command}").starts_with("3:5: this command has {sign} inside it")
  expect error_with("", "[c] {command}").starts_with("5:5: this command has {sign} inside it")
  expect error_in("begin other; {command} end; begin trees; tree t = A; end;") == "no error"
}

test "a command of TAXA is refused in TREES, and the other way around" {
  expect error_with("tree t = A;").starts_with("3:1: this command has TREE inside it")
  expect error_with("", "taxlabels A;").starts_with("5:1: this command has TAXLABELS inside it")
}

test "a keyword may be in quotes, in a comment or part of a longer word" {
  command = each(
    "title 'my (tree)' [a (tree)];",
    `title "my (tree)";`,
    `title"my (tree)";`,
    "title Untitled_Tree_Block trees tree2 subtree;",
    "link taxa = end;",
  )

  expect error_with(command, command) == "no error"
}

test "no stray text leaves a NEXUS file partly updated" (scraps: Scraps) {
  // A word that touched a keyword would misspell it, and that isn't caught.
  expect_read_in_full_or_refused(text_of(scraps) + if scraps.last() == :word { " " } else { "" })
}

// Stray quotes

test "a quote that runs into a tree is refused" with scenarios {
  expect_refused(
    "a.nex",
    "#NEXUS\nbegin trees;\ntitle the '90s;\ntree one = ((A,W),'B');\ntree two = ((A,W),B);\nend;\n",
    "3:11: this quote runs past a semicolon to TREE (look for a stray quote)",
  )
}

test "text in double quotes counts as quoted" with scenarios {
  expect_refused(
    "a.nex",
    "#NEXUS\nbegin trees; tree t = (A1,B); end;\nbegin figtree; set font=\"a; end\"; end;\n",
    "3:25: this quote runs past a semicolon to END (look for a stray quote)",
  )
}

test "an apostrophe in a command's first word doesn't hide a DATA block" with scenarios {
  expect_refused(
    "a.nex",
    "#NEXUS\nbegin remarks; Darwin's notes; end;\n"
      + "begin data; dimensions ntax=3 nchar=1; matrix A 0 W 1 'B' 0; end;\n"
      + "begin trees; tree t = ((A,W),B); end;\n",
    "3:7: this file would change, but its DATA block refers to names",
  )
}

test "an apostrophe inside a word opens no quote" {
  command = each("Darwin's notes;", "notes of Darwin's;", "Linné's;", "curators' notes;", "5'UTR;")
  expect error_in_block(each("taxa", "trees", "other"), command) == "no error"
}

test "a quote is refused if a keyword is the next word after one of its semicolons" {
  block = each("taxa", "trees", "other")
  word = each("end", "EndBlock", "tree", "UTREE", "translate", "taxlabels", "dimensions")
  for quoted in [
    "'a;{word}'",
    "'it''s; b;\n[c; [d]] {word} e'",
    "';\u{a0}# {word}'",
    "\"it's [; {word};\"",
    "'90s; [Darwin's; c] {word}",
  ] {
    expect error_in_block(block, "title {quoted};")
      .starts_with("3:7: this quote runs past a semicolon to {word.upper_ascii()} ")
  }
}

test "a quote may hold other semicolons" {
  quoted = each("'tree; a tree'", "'; trees; end_1; [end] a'", "'a;' end", "'a; [b'", "'[;a]end'")
  expect error_in_block(each("taxa", "trees", "other"), "title {quoted};") == "no error"
}

// A plain search for the word that follows one semicolon. The closing quote ends it, and so does
// another semicolon, unless they're in a comment.
fn next_word(tokens: [Str]) -> Str? {
  var depth = 0
  for token in tokens {
    match token {
      "[" => depth += 1
      "]" => if depth > 0 { depth -= 1 }
      ";" | "'" => if depth == 0 { return none }
      else => if depth == 0 { return token }
    }
  }

  none
}

test "one pass over a quote finds a keyword just when a search from each semicolon does" {
  kinds = [";", "[", "]", "end ", "a "]
  for choice in 0..kinds.size.pow(6) {
    body = List.filled_by(6, at => kinds[choice / kinds.size.pow(at) % kinds.size])
    for inside in 0..=body.size {
      tokens = body[..inside] + ["'"] + body[inside..]
      is_found = List
        .filled_by(inside, at => tokens[at] == ";" and next_word(tokens[at + 1..]) == "end ")
        .has(true)
      quoted = "'{body[..inside].join("")}'"
      expect (keyword_after_semicolon("'{tokens.join("")}", quoted.size) == "END") == is_found
    }
  }
}

test "in one command, the earlier slip gives the error" {
  expect error_in_block("trees", "title {each("tree", "(")} '; end';").starts_with("3:1: ")
  expect error_in_block("trees", "title '; end' {each("tree", "(")};").starts_with("3:7: ")
}

test "no stray quote in a command hides a later command or block" (before: Scraps, after: Scraps) {
  for quote in ["'", "\""] {
    for filler in ["", "\u{a0}", "[a; [b]]", "[Darwin's; in the '50s]"] {
      command = "{text_of(before)}{quote}{text_of(after)};{filler}"
      expect_read_in_full_or_refused(command)

      blocks = "begin remarks; {command} end; begin paup; outgroup 'W' [\"]; end;"
      expect updated(nexus_of("tree t = (A,B,W);") + blocks) fails scan.ParseError { .. }
    }
  }
}
