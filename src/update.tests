// Whole files are checked here. The tests of each rule are beside the module that carries it out.
import ./fixtures { nexus_of, updated }
import ./model
import ./samples { NexusSample, Sample, bare, is_about_a_tip }

test "a tree that would be left empty is refused" {
  expect updated("(A,B);\n (W,W);") fails scan.ParseError { line: 2, column: 2, .. }
}

test "the text around a NEXUS tree is kept" {
  before =
    "\u{feff}#NEXUS\r\n[A1 W]\r\nbegin other; outgroup W; end; begin trees;\r\ntree A1 [W] = [&R] "
  after = " [W]\r\nend;\r\n[A1]"
  expect updated("{before}((A1,B),W);{after}") == "{before}(A,B);{after}"
}

test "a mistake in a NEXUS tree is reported at its place in the file" {
  expect updated(nexus_of("tree t = (A:x,B);")) fails scan.ParseError { line: 2, column: 13, .. }
  expect updated(nexus_of("tree t = (W,W);")) fails scan.ParseError { line: 2, column: 10, .. }
}

test "a block that refers to names is only refused if the file would change" {
  name = each(
    "data",
    "Characters",
    "UNALIGNED",
    "distances",
    "sets",
    "assumptions",
    "Notes",
    "MrBayes",
    "PAUP",
  )

  block = "\nbegin {name}; end;"
  expect updated(nexus_of("tree t = (A1,B);") + block) fails scan.ParseError {
    line: 4,
    column: 7,
    ..,
  }

  unchanged = nexus_of("tree t = (A,B);") + block
  expect updated(unchanged) == unchanged
}

test "the new tree is the model's" (sample: Sample) {
  expect bare(sample.input().new_text())
    == sample.tree().updated(sample.revision.rows()).plain_text()
}

test "what's reported of each tip, and each warning, is the model's" (sample: Sample) {
  expect sample.input().report().filter(is_about_a_tip)
    == sample.tree().tip_report(sample.revision.rows())
}

test "a second run changes nothing" (sample: Sample) {
  input = sample.input()
  once = input.new_text()
  expect input.with_text(once).new_text() == once
}

test "the trees of one file don't affect each other" (sample: Sample, other: List<model.Step>) {
  input = sample.input()
  second = Sample { ..sample, steps: other }.input()
  text = "{input.text}\n{second.text}"
  expect input.with_text(text).new_text() == "{input.new_text()}\n{second.new_text()}"
  expect input.with_text(text).report() == input.report() + second.report()
}

test "a NEXUS tree with no declared names is treated and reported as in Newick" (sample: Sample) {
  input = sample.input()
  text = nexus_of("tree t = {input.text}")
  expect input.with_text(text).new_text() == nexus_of("tree t = {input.new_text()}")
  expect input.with_text(text).report() == input.report()
}

test "the new NEXUS file is the model's" (sample: NexusSample) {
  expect bare(sample.input().new_text()) == bare(sample.draw.file().updated().text(model.Writer {}))
}

test "what's reported of each declared name, and each warning, is the model's" (
  sample: NexusSample,
) {
  expect sample.input().report().filter(is_about_a_tip) == sample.draw.file().name_report()
}

test "a second run on a NEXUS file changes nothing, and holds back the same names" (
  sample: NexusSample,
) {
  input = sample.input()
  once = input.new_text()
  expect input.with_text(once).new_text() == once
  held = [input.text, once].map(text => {
    input.with_text(text).report().filter(line => line.starts_with("kept the name"))
  })

  expect held[0] == held[1]
}

// Each command is one piece, so that a curator's text can go before any of them.
const sound_commands: List<Text> = [
  "begin remarks;",
  "end;",
  "begin taxa;",
  "Dimensions ntax=3;",
  "TAXLABELS A1 W 'B';",
  "end;",
  "begin trees;",
  "translate 1 A1, 2 W, 3 'B';",
  "tree one = ((1,2),'B');",
  `utree two = A1["'];`,
  "endblock;",
]

// Wherever `stray` is put, the file has to be refused, or else updated just as it is without it.
fn expect_read_in_full_or_refused(stray: Str) {
  for place in 0..sound_commands.size {
    for gap in ["\n", " "] {
      text = "#NEXUS {sound_commands[..place].join(gap)}[slot]{sound_commands[place..].join(gap)}"
      result = updated(text.replace("[slot]", stray)) catch scan.ParseError(_) { continue }
      expect result == updated(text).replace("[slot]", stray)
    }
  }
}

table Scrap      | text: Str {
  word           | "title"
  accented       | "Linné"
  hash           | "#"
  equals_sign    | "="
  semicolon      | ";"
  space          | " "
  line_break     | "\n"
  no_break_space | "\u{a0}"
  form_feed      | "\u{c}"
  comment        | "[it's; a tree]"
  quoted         | " 'my (tree)' "
  string         | ` "my (tree)" `
}

type Scraps = List<Scrap> where it.size <= 4

fn text_of(scraps: [Scrap]) -> Text { scraps.map(scrap => scrap.text).join("") }

test "no stray text leaves a NEXUS file partly updated" (scraps: Scraps) {
  // A word that touched a keyword would misspell it, and that isn't caught.
  expect_read_in_full_or_refused(text_of(scraps) + if scraps.last() == :word { " " } else { "" })
}

test "no stray quote in a command hides a later command or block" (before: Scraps, after: Scraps) {
  for quote in ["'", "\""] {
    for filler in ["", "\u{a0}", "[a; [b]]", "[Darwin's; in the '50s]"] {
      command = "{text_of(before)}{quote}{text_of(after)};{filler}"
      expect_read_in_full_or_refused(command)

      blocks = "begin remarks; {command} end; begin paup; outgroup 'W' [\"]; end;"
      expect updated(nexus_of("tree t = (A,B,W);") + blocks) fails scan.ParseError { .. }
    }
  }
}
