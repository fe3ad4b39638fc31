// Whole files are checked here. The tests of each rule are beside the module that carries it out.
import ./fixtures { declaring, list_with, nexus_of, reported, updated }
import ./model
import ./name_list
import ./samples { NexusSample, Sample, bare, is_about_a_tip }

test "a tip is renamed in its own style, and a fork isn't" {
  expect updated("(Old_name:1e0 [c],B)A1;") == "(New_name:1e0 [c],B)A1;"
  expect updated("('Old name':1,B);") == "('New name':1,B);"
}

test "text that the list doesn't touch is kept" {
  text = each(
    "\u{feff}[&R] ( [a [b]] 'A' [c] : [d] +1.50E0 [e] , ((X)) , , :2 ) [f] 'G g' [g] ;",
    "[file]\r\n( [fork]\r\n  A:1, [on A]\r\n  B [on B] \r\n  [last]\r\n):0;\r\n(A,A); [end]",
    "New_name;",
  )

  expect updated(text) == text
}

test "a withdrawn tip takes one comma with it" {
  expect updated(each("(W, A, B);", "(A, W, B);", "(A, B, W);", "(W, A, (W,W), B, W);"))
    == "(A, B);"
}

test "a fork with one child left is removed, and the lengths are added" {
  expect updated("(B:1e-1, (W:5,A:0.1):0.2);") == "(B:1e-1, A:0.3);"
  expect updated("(B,(W,A):2,(W,X:1e0):0);") == "(B,A:2,X:1e0);"
  expect updated("[&R] ((A:1,B:2):3,W:4);\n(A:1,W:1);\n") == "[&R] (A:1,B:2):3;\nA:1;\n"
}

test "a merged tip is as far from the others as the tip that it keeps" {
  expect updated("((A1:1,A:2):3,B:4);") == "(A:5,B:4);"
  expect updated("(((A2:1,W:7):1,A1:9):3,B:4);") == "(A:5,B:4);"
}

test "synonyms that are apart are only renamed" {
  expect updated("((A1:1,B:2):3,A:4);") == "((A:1,B:2):3,A:4);"
  expect updated("(A1,A,);") == "(A,A,);"
}

test "a tree on several lines keeps its layout" {
  expect updated("(\n  W:1,\n  B:1, [b]\n  (\n    W:1,\n    A:1\n  ):1,\n  X:1, [x]\n  W:1\n);")
    == "(\n  B:1, [b]\n  A:2,\n  X:1 [x]\n);"
}

test "a branch that moves up several forks is indented like the topmost" {
  expect updated("(\n B,\n (\n  W,\n  (\n   W,\n   A\n  )\n )\n);") == "(\n B,\n A\n);"
}

test "a comment that ends a line stays with its tip, however lines end" {
  end = each("\n", "\r\n", "\r")
  expect updated("(A, [on A]{end}W, [on W]{end}B);") == "(A, [on A]{end}B);"
}

test "a comment isn't left to read as a neighbor's when the tip between them goes" {
  expect updated("(A, [on A]\n W, B);") == "(A, [on A]\n B);"
  expect updated("(A,(W,\n [on B]\n B));") == "(A,\n [on B]\n B);"
  expect updated("(W,\n [on B]\n B,A);") == "(\n [on B]\n B,A);"
  expect updated("( B\n, A\n  [on A]\n, W\n);") == "( B\n, A [on A]\n\n);"
}

test "a tree that would be left empty is refused" {
  expect updated("(A,B);\n (W,W);") fails scan.ParseError { line: 2, column: 2, .. }
}

test "each change is reported at its place in the old text" {
  expect reported("((A1,A2)[é],\n (W,B));") == [
    "t:1:2: removed a fork that was left with one child",
    "t:1:3: renamed A1 to A",
    "t:1:6: merged A2 into A",
    "t:2:2: removed a fork that was left with one child",
    "t:2:3: removed W, which is withdrawn",
  ]
}

test "synonyms that are apart are reported, even once they've been renamed" {
  expect reported("(('é',A1),A);", names_unlisted: true) == [
    "t:1:3: é isn't on the list",
    "t:1:7: renamed A1 to A",
    "t:1:7: warning: A1 is one of 2 separate branches of A",
    "t:1:11: warning: A is one of 2 separate branches of A",
  ]
  expect reported("((B,A),A);").size == 2
  expect reported("((A,A),B);(A,B);").is_empty()
}

test "tips that aren't on the list are counted" {
  expect reported("(X,(Y,X),,A)G;") == ["t: 3 tips aren't on the list"]
  expect reported("X\u{1b};", names_unlisted: true) == ["t:1:1: X\u{fffd} isn't on the list"]
}

test "the text around a NEXUS tree is kept" {
  before =
    "\u{feff}#NEXUS\r\n[A1 W]\r\nbegin other; outgroup W; end; begin trees;\r\ntree A1 [W] = [&R] "
  after = " [W]\r\nend;\r\n[A1]"
  expect updated("{before}((A1,B),W);{after}") == "{before}(A,B);{after}"
}

test "a mistake in a NEXUS tree is reported at its place in the file" {
  expect updated(nexus_of("tree t = (A:x,B);")) fails scan.ParseError { line: 2, column: 13, .. }
  expect updated(nexus_of("tree t = (W,W);")) fails scan.ParseError { line: 2, column: 10, .. }
}

test "a block that refers to names is only refused if the file would change" {
  name = each(
    "data",
    "Characters",
    "UNALIGNED",
    "distances",
    "sets",
    "assumptions",
    "Notes",
    "MrBayes",
    "PAUP",
  )

  block = "\nbegin {name}; end;"
  expect updated(nexus_of("tree t = (A1,B);") + block) fails scan.ParseError {
    line: 4,
    column: 7,
    ..,
  }

  unchanged = nexus_of("tree t = (A,B);") + block
  expect updated(unchanged) == unchanged
}

test "where names are declared, each tip has to be one of them, once" {
  text = declaring("A B", "translate 1 A;\ntree t = (1,{each("2", "X", "", "1", "A")});")
  expect updated(text) fails scan.ParseError { line: 3, column: 13, .. }
}

test "a tip is spelled out if the name that stays has no key" {
  expect updated(declaring("A1 A B", "translate 1 A1;\ntree t = (1,B);"))
    == declaring("A B", "tree t = (A,B);")
}

test "a renamed tip never comes to be read as another name's key" {
  expect updated(nexus_of("translate 1 A1, A B; tree t = (A1,A);"))
    == nexus_of("translate 1 A, A B; tree t = (1,A);")
  expect updated(declaring("A1 B", "translate A B; tree t = (A1,A);")) fails scan.ParseError {
    line: 2,
    column: 26,
    ..,
  }
}

test "a later declaration follows the first, unless its name is untouched" {
  expect updated(declaring("'Old name' 'B'", "translate 1 Old_name, 2 B; tree t = (Old_name,B);"))
    == declaring("'New name' 'B'", "translate 1 'New name', 2 B; tree t = ('New name',B);")
  expect updated(nexus_of("translate 1 A1; tree t = 'A1';") + "begin taxa; taxlabels'A1'B; end;")
    == nexus_of("translate 1 A; tree t = A;") + "begin taxa; taxlabels A B; end;"
}

test "a key that goes isn't left to pass for the name that it looks like" {
  expect updated(
    declaring(
      "'New name' Old_name B",
      "translate 'New_name' Old_name, 2 B; tree t = ('New_name',2);",
    )
  ) == declaring("'New name' B", "translate 2 B; tree t = ('New name',2);")
}

test "a new name gets one space wherever it would run into its neighbor" {
  list = list_with("X,merged,C-d\nC-d,accepted")
  (before, after) =
    each(("X'B'", "'C-d' 'B'"), ("'A1'X'B'", "'A' 'C-d' 'B'"), ("B'W'A1", "B A"), ("'B'A1", "'B'A"))

  expect apply(list, declaring(before, "tree t=B;")).text == declaring(after, "tree t=B;")
  expect apply(list, nexus_of("translate '1'X; tree t=1;")).text
    == nexus_of("translate '1' 'C-d'; tree t=1;")
}

fn numbered(text: Str, more_rows: Str = "") -> Text {
  apply(list_with(more_rows), text, is_unique: true).text
}

test "a number is passed over however its tip is spelled, but not for a fork or another tree" {
  expect numbered("(A1,' A_2',A2,'A 3',A1,A_5,A2);") == "(A,' A_2',A_4,'A 3',A_6,A_5,A_7);"
  expect numbered("A_2;(A,A_02,a_2,A1)A_2;") == "A_2;(A,A_02,a_2,A_2)A_2;"
}

test "a number is passed over if a later tip is renamed to that name" {
  expect numbered("(A,A1,X,X);", "A 2,accepted\nX,merged,A 2") == "(A,A_3,A_2,A_2_2);"
}

test "a number follows the list's spelling, inside any quotes that the name needs" {
  expect numbered("('X',B,'X',X);", "C_d e,accepted\nX,merged,C d e")
    == "('C_d e',B,'C_d e 2',C_d_e_3);"
  expect numbered("(X,C__2,'X');", "C_,accepted\nX,merged,C") == "(C_,C__2,'C_ 3');"
  expect numbered(nexus_of("tree t = (X,X);"), "C-d,accepted\nX,merged,C-d")
    == nexus_of("tree t = ('C-d','C-d 2');")
}

test "a number is passed over if that name is on the list, whatever its status" {
  row = each("A 2,accepted", "A 2,withdrawn", "A_2,merged,B", "A 2,merged,A")
  expect numbered("(A,B,A1);", row) == "(A,B,A_3);"
}

// Each tip is known by its length.
fn names_by_length(text: Str) -> Map<Text, Text> {
  var found = Map<Text, Text>()
  for layout in newick.read_first_tree(text).layouts {
    if not layout.label.is_empty() { found[layout.length] = names.of_label(layout.label) }
  }

  found
}

test "among names that look numbered, no renamed tip shares a name or changes on a second run" {
  more_rows =
    each("", "A 2,withdrawn", "A 2,merged,A", "A 2,merged,B", "A 2,accepted\nX,merged,A 2")
  list = list_with(more_rows)
  labels = ["A", "A1", "A_2", "'A 3'", "X"]
  for choice in 0..labels.size.pow(4) {
    tips = List.filled_by(4, at => "{labels[choice / labels.size.pow(at) % labels.size]}:{at}")
    text = "({tips[0]},({tips[1]},{tips[2]}),{tips[3]},B:4);"
    once = apply(list, text, is_unique: true).text
    for is_unique in [false, true] { expect apply(list, once, is_unique).text == once }

    before = names_by_length(text)
    after = names_by_length(once)
    for tip, name in after {
      if before.get(tip) != name { expect after.count((_, other) => other == name) == 1 }
    }
  }
}

test "the new tree is the model's" (sample: Sample) {
  expect bare(sample.input().new_text())
    == sample.tree().updated(sample.revision.rows()).plain_text()
}

test "what's reported of each tip, and each warning, is the model's" (sample: Sample) {
  expect sample.input().report().filter(is_about_a_tip)
    == sample.tree().tip_report(sample.revision.rows())
}

test "a second run warns of the same synonyms" (sample: Sample) {
  input = sample.input()
  warnings_on = [input.text, input.new_text()].map(text => {
    input.with_text(text)
      .report()
      .filter_map(line => line.cut_text(" is one of ").1.map(rest => "{rest}"))
  })

  expect warnings_on[0] == warnings_on[1]
}

test "a second run changes nothing" (sample: Sample) {
  input = sample.input()
  once = input.new_text()
  expect input.with_text(once).new_text() == once
}

test "an untouched branch keeps its text, whatever happens beside it" (sample: Sample) {
  branch = sample.input().text.trim_suffix(";")
  list = species.parse("name,status,accepted_name\nP,accepted\nP1,merged,P\nQ,withdrawn")
  expect apply(list, "{branch};").text == "{branch};"
  expect apply(list, "(Q,(({branch}):1,Q):2,(P1,P));").text == "(({branch}):3,P);"
}

test "each untouched fork of a tree that changes keeps its text" (sample: Sample) {
  result = sample.input().new_text()
  untouched = sample.tree().untouched()
  for (tips, text) in sample.written().forks {
    if tips.all(tip => untouched.has(tip)) { expect result.contains(text) }
  }
}

test "the trees of one file don't affect each other" (sample: Sample, other: List<model.Step>) {
  input = sample.input()
  second = Sample { ..sample, steps: other }.input()
  text = "{input.text}\n{second.text}"
  expect input.with_text(text).new_text() == "{input.new_text()}\n{second.new_text()}"
  expect input.with_text(text).report() == input.report() + second.report()
}

test "a NEXUS tree with no declared names is treated and reported as in Newick" (sample: Sample) {
  input = sample.input()
  text = nexus_of("tree t = {input.text}")
  expect input.with_text(text).new_text() == nexus_of("tree t = {input.new_text()}")
  expect input.with_text(text).report() == input.report()
}

test "the numbered tree, and what's reported of its tips, is the model's" (sample: Sample) {
  input = sample.input()
  (tree, listed) = (sample.tree(), sample.revision.rows())
  numbers = tree.numbers(listed)
  expect bare(input.new_text(is_unique: true))
    == tree.updated(listed).with_numbers(numbers).plain_text()
  expect input.report(is_unique: true).filter(is_about_a_tip) == tree.tip_report(listed, numbers)
}

test "a second run on a numbered tree changes nothing" (sample: Sample, is_unique: Bool) {
  input = sample.input()
  once = input.new_text(is_unique: true)
  expect input.with_text(once).new_text(is_unique) == once
}

// The pieces of each node's text, apart from a tip's name.
fn pieces_of(text: Str) -> List<newick.Layout> {
  parsed = newick.read_first_tree(text)
  var layouts = copy parsed.layouts
  for at, edit layout in layouts {
    layout.offset = 0
    if parsed.tree.nodes[at].is_tip { layout.label = "" }
  }

  layouts
}

test "numbering changes no shape, length, fork's label, comment or whitespace" (sample: Sample) {
  input = sample.input()
  (plain, unique) = (input.new_text(), input.new_text(is_unique: true))
  expect newick.read_first_tree(unique).tree == newick.read_first_tree(plain).tree
  expect pieces_of(unique) == pieces_of(plain)
}

test "the new NEXUS file is the model's" (sample: NexusSample) {
  expect bare(sample.input().new_text()) == bare(sample.draw.file().updated().text(model.Writer {}))
}

test "what's reported of each declared name, and each warning, is the model's" (
  sample: NexusSample,
) {
  expect sample.input().report().filter(is_about_a_tip) == sample.draw.file().name_report()
}

test "a second run on a NEXUS file changes nothing, and holds back the same names" (
  sample: NexusSample,
) {
  input = sample.input()
  once = input.new_text()
  expect input.with_text(once).new_text() == once
  held = [input.text, once].map(text => {
    input.with_text(text).report().filter(line => line.starts_with("kept the name"))
  })

  expect held[0] == held[1]
}

test "numbering makes no difference where names are declared" (sample: NexusSample) {
  input = sample.input()
  expect apply(input.list, input.text, is_unique: true) == apply(input.list, input.text)
}

test "each comment of a NEXUS file is either kept or quoted, once" (sample: NexusSample) {
  input = sample.input()
  accounted = input.new_text() + input.report().join(" ")
  for at in 0..sample.gaps.size * 4 {
    for mark in ["<{at}>", "[{at}/100]", "[{at}.5]"] {
      expect accounted.count(mark) == input.text.count(mark)
    }
  }
}

// Fails if NTAX is wrong, a name is there twice or a tip isn't declared.
fn names_in_each_tree(text: Str) -> List<Set<Text>> {
  document = nexus.read(text)
  var trees = List<Set<Text>>()
  for tree in document.trees {
    trees.push(Set.of(document.tip_names(newick.read_tree_at(tree.start)).filter_map(tip => tip)))
  }

  trees
}

test "each tree keeps its species, and trees that had the same tips still do" (
  sample: NexusSample,
) {
  input = sample.input()
  list = input.list
  before = names_in_each_tree(input.text)
  after = names_in_each_tree(input.new_text())
  for at, tips in before {
    expect Set.of(after[at].filter_map(name => list.current_name(name)))
      == Set.of(tips.filter_map(name => list.current_name(name)))
    for other in 0..at {
      if before[other] == tips { expect after[other] == after[at] }
    }
  }
}

// The text of each declaration, in the order of the file, and then of each tip that isn't a key.
fn spellings_in(text: Str) -> List<Text> {
  document = nexus.read(text)
  var entries = List<name_list.Entry>()
  if document.taxlabels is some(list) { entries.extend(list.entries) }
  if document.translate is some(list) { entries.extend(list.entries) }
  var labels = entries.sorted_by(entry => entry.label.offset).map(entry => "{entry.label.text}")
  for tree in document.trees {
    for layout in newick.read_tree_at(tree.start).layouts {
      if document.declared.has(names.of_label(layout.label)) { labels.push(layout.label) }
    }
  }

  labels
}

test "no name is newly written in any way but that of its first declaration" (sample: NexusSample) {
  input = sample.input()
  (before, after) = (spellings_in(input.text), spellings_in(input.new_text()))
  for _, spellings in after.group_by(label => names.of_label(label)) {
    for other in spellings.filter(label => label != spellings[0]) {
      expect after.count(label => label == other) <= before.count(label => label == other)
    }
  }
}

// The new name ends up as the first text of its file, and as a tip among others. In quotes, it has
// to be just as the list spells it.
fn expect_a_rename_to_last(name: Str) {
  cell = "\"{name.replace("\"", "\"\"")}\""
  list =
    species.parse("name,status,accepted_name\n{cell},accepted\nOld,merged,{cell}\nGone,withdrawn")
  for text in ["(Old,Gone);", "(Old:1,'Old',Other);"] {
    once = apply(list, text).text
    twice = apply(list, once)
    expect twice.text == once
    if text.contains("'Old'") { expect once.contains(",'{name.trim().replace("'", "''")}',") }
    expect twice.findings.count(finding => finding.event is :unlisted(_)) == text.count("Other")
  }
}

test "a new name may have any character but a line break" {
  for char in List.filled_by(128, code => Char(u8(code)))
      + "\u{85}\u{a0}\u{2028}\u{feff}🦍".char_list() {
    if char is '\n' | '\r' { continue }
    for name in ["{char}x", "x{char}y", "x{char}", "{char}x{char}", "_{char}x{char}_"] {
      expect_a_rename_to_last(name)
    }
  }
}

test "a name that starts with a byte-order mark keeps it, even at the start of a file" {
  once = updated("(\u{feff}W,W);")
  expect once == " \u{feff}W;"
  expect updated(once) == once
}

// Each command is one piece, so that a curator's text can go before any of them.
const sound_commands: List<Text> = [
  "begin remarks;",
  "end;",
  "begin taxa;",
  "Dimensions ntax=3;",
  "TAXLABELS A1 W 'B';",
  "end;",
  "begin trees;",
  "translate 1 A1, 2 W, 3 'B';",
  "tree one = ((1,2),'B');",
  `utree two = A1["'];`,
  "endblock;",
]

// Wherever `stray` is put, the file has to be refused, or else updated just as it is without it.
fn expect_read_in_full_or_refused(stray: Str) {
  for place in 0..sound_commands.size {
    for gap in ["\n", " "] {
      text = "#NEXUS {sound_commands[..place].join(gap)}[slot]{sound_commands[place..].join(gap)}"
      result = updated(text.replace("[slot]", stray)) catch scan.ParseError(_) { continue }
      expect result == updated(text).replace("[slot]", stray)
    }
  }
}

table Scrap      | text: Str {
  word           | "title"
  accented       | "Linné"
  hash           | "#"
  equals_sign    | "="
  semicolon      | ";"
  space          | " "
  line_break     | "\n"
  no_break_space | "\u{a0}"
  form_feed      | "\u{c}"
  comment        | "[it's; a tree]"
  quoted         | " 'my (tree)' "
  string         | ` "my (tree)" `
}

type Scraps = List<Scrap> where it.size <= 4

fn text_of(scraps: [Scrap]) -> Text { scraps.map(scrap => scrap.text).join("") }

test "no stray text leaves a NEXUS file partly updated" (scraps: Scraps) {
  // A word that touched a keyword would misspell it, and that isn't caught.
  expect_read_in_full_or_refused(text_of(scraps) + if scraps.last() == :word { " " } else { "" })
}

test "no stray quote in a command hides a later command or block" (before: Scraps, after: Scraps) {
  for quote in ["'", "\""] {
    for filler in ["", "\u{a0}", "[a; [b]]", "[Darwin's; in the '50s]"] {
      command = "{text_of(before)}{quote}{text_of(after)};{filler}"
      expect_read_in_full_or_refused(command)

      blocks = "begin remarks; {command} end; begin paup; outgroup 'W' [\"]; end;"
      expect updated(nexus_of("tree t = (A,B,W);") + blocks) fails scan.ParseError { .. }
    }
  }
}
