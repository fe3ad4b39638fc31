// Whole files are checked here. The tests of each rule are beside the module that carries it out.
import server/scenarios
import ./fixtures { nexus_of, updated }
import ./main { expect_refused, grass_rows }
import ./model
import ./samples { NexusSample, Sample, bare, is_about_a_tip }

// Newick

test "the new tree is the model's" (sample: Sample) {
  expect bare(sample.input().new_text())
    == sample.tree().updated(sample.revision.rows()).plain_text()
}

test "what's reported of each tip, and each warning, is the model's" (sample: Sample) {
  expect sample.input().report().filter(is_about_a_tip)
    == sample.tree().tip_report(sample.revision.rows())
}

test "a second run changes nothing" (sample: Sample) {
  input = sample.input()
  once = input.new_text()
  expect input.with_text(once).new_text() == once
}

test "the trees of one file don't affect each other" (sample: Sample, other: List<model.Step>) {
  input = sample.input()
  second = Sample { ..sample, steps: other }.input()
  text = "{input.text}\n{second.text}"
  expect input.with_text(text).new_text() == "{input.new_text()}\n{second.new_text()}"
  expect input.with_text(text).report() == input.report() + second.report()
}

test "a tree that would be left empty is refused" {
  expect updated("(A,B);\n (W,W);") fails scan.ParseError { line: 2, column: 2, .. }
}

// NEXUS

test "the new NEXUS file is the model's" (sample: NexusSample) {
  expect bare(sample.input().new_text()) == bare(sample.draw.file().updated().text(model.Writer {}))
}

test "what's reported of each declared name, and each warning, is the model's" (
  sample: NexusSample,
) {
  expect sample.input().report().filter(is_about_a_tip) == sample.draw.file().name_report()
}

test "a second run on a NEXUS file changes nothing, and holds back the same names" (
  sample: NexusSample,
) {
  input = sample.input()
  once = input.new_text()
  expect input.with_text(once).new_text() == once
  held = [input.text, once].map(text => {
    input.with_text(text).report().filter(line => line.starts_with("kept the name"))
  })

  expect held[0] == held[1]
}

test "a NEXUS tree with no declared names is treated and reported as in Newick" (sample: Sample) {
  input = sample.input()
  text = nexus_of("tree t = {input.text}")
  expect input.with_text(text).new_text() == nexus_of("tree t = {input.new_text()}")
  expect input.with_text(text).report() == input.report()
}

test "the text around a NEXUS tree is kept" {
  before =
    "\u{feff}#NEXUS\r\n[A1 W]\r\nbegin other; outgroup W; end; begin trees;\r\ntree A1 [W] = [&R] "
  after = " [W]\r\nend;\r\n[A1]"
  expect updated("{before}((A1,B),W);{after}") == "{before}(A,B);{after}"
}

test "a mistake in a NEXUS tree is reported at its place in the file" {
  expect updated(nexus_of("tree t = (A:x,B);")) fails scan.ParseError { line: 2, column: 13, .. }
  expect updated(nexus_of("tree t = (W,W);")) fails scan.ParseError { line: 2, column: 10, .. }
}

// NEXUS blocks that refer to names

test "a block that refers to names is only refused if the file would change" {
  name = each(
    "data",
    "Characters",
    "UNALIGNED",
    "distances",
    "sets",
    "assumptions",
    "Notes",
    "MrBayes",
    "PAUP",
  )

  block = "\nbegin {name}; end;"
  expect updated(nexus_of("tree t = (A1,B);") + block) fails scan.ParseError {
    line: 4,
    column: 7,
    ..,
  }

  unchanged = nexus_of("tree t = (A,B);") + block
  expect updated(unchanged) == unchanged
}

test "a NEXUS file with characters isn't changed" with scenarios {
  text = """
    #NEXUS
    BEGIN TAXA; DIMENSIONS NTAX=2; TAXLABELS A1 B; END;
    BEGIN CHARACTERS; DIMENSIONS NCHAR=2; FORMAT DATATYPE=DNA;
    MATRIX
    A1 AC
    B AG
    ;
    END;
    BEGIN TREES; TREE t = (A1:1,B:1); END;

    """
  expect_refused(
    "a.nex",
    text,
    "3:7: this file would change, but its CHARACTERS block refers to names",
  )
}

test "a NEXUS file with notes, or commands for MrBayes, isn't changed" with scenarios {
  (block, command) =
    each(("notes", "text taxon=2 text='Type specimen'"), ("mrbayes", "outgroup Nix"))
  text = """
    #NEXUS
    begin taxa; dimensions ntax=3; taxlabels Nix Aira Zea_mays; end;
    begin trees; tree t = (Nix,Aira,Zea_mays); end;
    begin {block}; {command}; end;

    """
  expect_refused(
    "a.nex",
    text,
    "4:7: this file would change, but its {block.upper_ascii()} block refers to names",
    list: grass_rows,
  )
}
