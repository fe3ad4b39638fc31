// Generated files and lists, for the tests of rules that have to hold for any input.
import ./model
import ./model_list { Revision }
import ./model_nexus
import ./report
import ./species { SpeciesList }
import ./update

// The text of a file, and a list to apply to it.
pub data Input { list: SpeciesList, text: Text }

pub fn Input.new_text(self, is_unique: Bool = false) -> Text {
  update.apply(@list, @text, is_unique).text
}

// The lines of the report, without their places.
pub fn Input.report(self, is_unique: Bool = false) -> List<Text> {
  findings = update.apply(@list, @text, is_unique).findings
  printed = report.format(@list, "t", @text, findings, names_unlisted: true)
  printed.lines().map(line => "{line.cut(' ').1 else panic("a line starts with its place")}")
}

pub fn Input.with_text(self, text: Str) -> Input { Input { ..self, text } }

pub table Gap | text: Str {
  nothing     | ""
  space       | " "
  newline     | "\r\n  "
  note        | "[#]"
  remark      | " [#, (it's) [so];]\n"
  apart       | "\n  [#]\n  "
  facts       | "[&#]"
  figure      | "[$/100]"
  figures     | "[$/100][$.5]"
  aside       | " [$/100]"
}

// Each comment gets its own number, as in [<7>] or [7/100].
fn writer_with(gaps: [Gap]) -> model.Writer {
  model.Writer {
    gaps: List.filled_by(gaps.size * 4, at => {
      gaps[at % gaps.size].text.replace("#", "<$>").replace("$", "{at}")
    }),
  }
}

// A Newick tree.
pub data Sample { steps: List<model.Step>, gaps: List<Gap>, revision: Revision }

pub fn Sample.tree(self) -> model.Branch { model.build(@steps, @revision) }

pub fn Sample.input(self) -> Input {
  var writer = writer_with(@gaps)
  Input { list: species.parse(@revision.text()), text: "{writer.write(@tree())};" }
}

// The writer once it has written the input, when it knows the text of each fork and support value.
pub fn Sample.written(self) -> model.Writer {
  var writer = writer_with(@gaps)
  _ = writer.write(@tree())
  writer
}

// A NEXUS file that declares its names.
pub data NexusSample { draw: model_nexus.Draw, gaps: List<Gap> }

pub fn NexusSample.input(self) -> Input {
  Input { list: species.parse(@draw.revision.text()), text: @draw.file().text(writer_with(@gaps)) }
}

// Takes out the comments and the whitespace that aren't in quotes.
pub fn bare(text: Str) -> Text {
  var kept = "", depth = 0, is_quoted = false
  for char in text.chars {
    if char == '\'' and depth == 0 { is_quoted = not is_quoted }
    if char == '[' and not is_quoted { depth += 1 }
    if is_quoted or (depth == 0 and not char.is_space()) { kept.push_char(char) }
    if char == ']' and not is_quoted { depth -= 1 }
  }

  kept
}

pub fn is_about_a_tip(line: Str) -> Bool {
  not ["a fork", "the label", "the comment"].any(subject => line.contains(subject))
}
