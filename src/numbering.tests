// The rules of `--unique`.
import server/scenarios { read_file, run_command }
import ./fixtures { declaring, list_with, nexus_of }
import ./main { grass_rows, printed, with_files }
import ./newick
import ./samples { NexusSample, Sample, bare, is_about_a_tip }
import ./update

fn numbered(text: Str, more_rows: Str = "") -> Text {
  update.apply(list_with(more_rows), text, is_unique: true).text
}

// Which tips get a number

test "--unique numbers the renamed tips, except in a dry run" with scenarios {
  before = "((Poa_exilis:1,Zea_mays:2):1,(Poa_annua:1,Aira:1):1,'Poa minor':3);\n"
  with_files([("t.csv", grass_rows), ("a.nwk", before)], () => {
    lines: List<Str> = [
      "a.nwk:1:3: renamed Poa exilis to Poa annua 2",
      "a.nwk:1:3: warning: Poa exilis is one of 3 separate branches of Poa annua",
      "a.nwk:1:31: warning: Poa annua is one of 3 separate branches of Poa annua",
      "a.nwk:1:53: renamed Poa minor to Poa annua 3",
      "a.nwk:1:53: warning: Poa minor is one of 3 separate branches of Poa annua",
    ]

    expect run_command("--dry-run --unique t.csv a.nwk")
      == printed(lines + ["1 of 1 file would be changed"])
    expect read_file("a.nwk") == before
    expect run_command("--unique t.csv a.nwk") == printed(lines + ["1 of 1 file changed"])
    expect read_file("a.nwk")
      == "((Poa_annua_2:1,Zea_mays:2):1,(Poa_annua:1,Aira:1):1,'Poa annua 3':3);\n"
  })
}

test "each tree is numbered by itself, after its merges" with scenarios {
  before = "(((Poa_exilis:1,Poa_minor:2):1,Zea_alba:1):1,(Poa_minor:1,Zea_mays:1):1);\n"
    + "(Poa_minor,Aira,Poa_exilis);\n"
  after = "((Poa_annua:2,Zea_mays_2:1):1,(Poa_annua_2:1,Zea_mays:1):1);\n"
    + "(Poa_annua,Aira,Poa_annua_2);\n"
  with_files([("t.csv", grass_rows), ("a.nwk", before)], () => {
    expect run_command("--unique t.csv a.nwk") == printed([
      "a.nwk:1:3: removed a fork that was left with one child",
      "a.nwk:1:4: renamed Poa exilis to Poa annua",
      "a.nwk:1:4: warning: Poa exilis is one of 2 separate branches of Poa annua",
      "a.nwk:1:17: merged Poa minor into Poa annua",
      "a.nwk:1:32: renamed Zea alba to Zea mays 2",
      "a.nwk:1:32: warning: Zea alba is one of 2 separate branches of Zea mays",
      "a.nwk:1:47: renamed Poa minor to Poa annua 2",
      "a.nwk:1:47: warning: Poa minor is one of 2 separate branches of Poa annua",
      "a.nwk:1:59: warning: Zea mays is one of 2 separate branches of Zea mays",
      "a.nwk:2:2: renamed Poa minor to Poa annua",
      "a.nwk:2:2: warning: Poa minor is one of 2 separate branches of Poa annua",
      "a.nwk:2:17: renamed Poa exilis to Poa annua 2",
      "a.nwk:2:17: warning: Poa exilis is one of 2 separate branches of Poa annua",
      "1 of 1 file changed",
    ])
    expect read_file("a.nwk") == after
  })
}

test "a NEXUS file is only numbered if it declares no names" with scenarios {
  declaring =
    "#NEXUS\nbegin trees;\ntranslate 1 Poa_annua, 2 Aira, 3 Poa_exilis;\ntree t = (1,2,3);\nend;\n"
  plain = "#NEXUS\nbegin trees;\ntree t = (Poa_annua,Aira,Poa_exilis);\nend;\n"
  with_files([("t.csv", grass_rows), ("a.nex", plain), ("b.nex", declaring)], () => {
    expect run_command("--unique t.csv a.nex b.nex") == printed([
      "a.nex:3:11: warning: Poa annua is one of 2 separate branches of Poa annua",
      "a.nex:3:26: renamed Poa exilis to Poa annua 2",
      "a.nex:3:26: warning: Poa exilis is one of 2 separate branches of Poa annua",
      "b.nex:3:34: kept the name Poa exilis, since Poa annua isn't one branch in every tree",
      "b.nex:4:11: warning: Poa annua is one of 2 separate branches of Poa annua",
      "b.nex:4:15: warning: Poa exilis is one of 2 separate branches of Poa annua",
      "1 of 2 files changed",
    ])
    expect read_file("a.nex")
      == "#NEXUS\nbegin trees;\ntree t = (Poa_annua,Aira,Poa_annua_2);\nend;\n"
    expect read_file("b.nex") == declaring
  })
}

test "a number follows the list's spelling, inside any quotes that the name needs" {
  expect numbered("('X',B,'X',X);", "C_d e,accepted\nX,merged,C d e")
    == "('C_d e',B,'C_d e 2',C_d_e_3);"
  expect numbered("(X,C__2,'X');", "C_,accepted\nX,merged,C") == "(C_,C__2,'C_ 3');"
  expect numbered(nexus_of("tree t = (X,X);"), "C-d,accepted\nX,merged,C-d")
    == nexus_of("tree t = ('C-d','C-d 2');")
}

test "the numbered tree, and what's reported of its tips, is the model's" (sample: Sample) {
  input = sample.input()
  (tree, listed) = (sample.tree(), sample.revision.rows())
  numbers = tree.numbers(listed)
  expect bare(input.new_text(is_unique: true))
    == tree.updated(listed).with_numbers(numbers).plain_text()
  expect input.report(is_unique: true).filter(is_about_a_tip) == tree.tip_report(listed, numbers)
}

// Which numbers are passed over

test "a number that's in use is passed over, and tips that aren't renamed get none" with scenarios {
  before = "(Poa_annua,Poa_exilis,Poa_annua_2);\n((Zea_alba,Zea_alba),(Aira,Aira));\n"
  with_files([("t.csv", grass_rows), ("a.nwk", before)], () => {
    expect run_command("--unique t.csv a.nwk") == printed([
      "a.nwk:1:2: warning: Poa annua is one of 2 separate branches of Poa annua",
      "a.nwk:1:12: renamed Poa exilis to Poa annua 3",
      "a.nwk:1:12: warning: Poa exilis is one of 2 separate branches of Poa annua",
      "a.nwk:2:3: renamed Zea alba to Zea mays",
      "a.nwk:2:12: renamed Zea alba to Zea mays 2",
      "a.nwk: 1 tip isn't on the list",
      "1 of 1 file changed",
    ])
    expect read_file("a.nwk")
      == "(Poa_annua,Poa_annua_3,Poa_annua_2);\n((Zea_mays,Zea_mays_2),(Aira,Aira));\n"
  })
}

test "a number is passed over however its tip is spelled, but not for a fork or another tree" {
  expect numbered("(A1,' A_2',A2,'A 3',A1,A_5,A2);") == "(A,' A_2',A_4,'A 3',A_6,A_5,A_7);"
  expect numbered("A_2;(A,A_02,a_2,A1)A_2;") == "A_2;(A,A_02,a_2,A_2)A_2;"
}

test "a number is passed over if a later tip is renamed to that name" {
  expect numbered("(A,A1,X,X);", "A 2,accepted\nX,merged,A 2") == "(A,A_3,A_2,A_2_2);"
}

test "a number is passed over if that name is on the list, whatever its status" {
  row = each("A 2,accepted", "A 2,withdrawn", "A_2,merged,B", "A 2,merged,A")
  expect numbered("(A,B,A1);", row) == "(A,B,A_3);"
}

test "--unique doesn't give a tip another species' name" with scenarios {
  list = "name,status,accepted_name\nPoa sp.,accepted,\nPoa sp. 2,accepted,\nPoa x,merged,Poa sp.\n"
    + "B,accepted,\n"
  with_files([("t.csv", list), ("a.nwk", "(Poa_x,B,Poa_sp.);\n")], () => {
    expect run_command("--unique t.csv {each("a.nwk", "a.nwk ./a.nwk")}") == printed([
      "a.nwk:1:2: renamed Poa x to Poa sp. 3",
      "a.nwk:1:2: warning: Poa x is one of 2 separate branches of Poa sp.",
      "a.nwk:1:10: warning: Poa sp. is one of 2 separate branches of Poa sp.",
      "1 of 1 file changed",
    ])
    expect read_file("a.nwk") == "(Poa_sp._3,B,Poa_sp.);\n"
  })
}

// Each tip is known by its length.
fn names_by_length(text: Str) -> Map<Text, Text> {
  var found = Map<Text, Text>()
  for layout in newick.read_first_tree(text).layouts {
    if not layout.label.is_empty() { found[layout.length] = names.of_label(layout.label) }
  }

  found
}

test "among names that look numbered, no renamed tip shares a name or changes on a second run" {
  more_rows =
    each("", "A 2,withdrawn", "A 2,merged,A", "A 2,merged,B", "A 2,accepted\nX,merged,A 2")
  list = list_with(more_rows)
  labels = ["A", "A1", "A_2", "'A 3'", "X"]
  for choice in 0..labels.size.pow(4) {
    tips = List.filled_by(4, at => "{labels[choice / labels.size.pow(at) % labels.size]}:{at}")
    text = "({tips[0]},({tips[1]},{tips[2]}),{tips[3]},B:4);"
    once = update.apply(list, text, is_unique: true).text
    for is_unique in [false, true] { expect update.apply(list, once, is_unique).text == once }

    before = names_by_length(text)
    after = names_by_length(once)
    for tip, name in after {
      if before.get(tip) != name { expect after.count((_, other) => other == name) == 1 }
    }
  }
}

// What numbering leaves alone

test "a second run on a numbered tree changes nothing" (sample: Sample, is_unique: Bool) {
  input = sample.input()
  once = input.new_text(is_unique: true)
  expect input.with_text(once).new_text(is_unique) == once
}

// The pieces of each node's text, apart from a tip's name.
fn pieces_of(text: Str) -> List<newick.Layout> {
  parsed = newick.read_first_tree(text)
  var layouts = copy parsed.layouts
  for at, edit layout in layouts {
    layout.offset = 0
    if parsed.tree.nodes[at].is_tip { layout.label = "" }
  }

  layouts
}

test "numbering changes no shape, length, fork's label, comment or whitespace" (sample: Sample) {
  input = sample.input()
  (plain, unique) = (input.new_text(), input.new_text(is_unique: true))
  expect newick.read_first_tree(unique).tree == newick.read_first_tree(plain).tree
  expect pieces_of(unique) == pieces_of(plain)
}

test "numbering makes no difference where names are declared" (sample: NexusSample) {
  input = sample.input()
  expect update.apply(input.list, input.text, is_unique: true)
    == update.apply(input.list, input.text)
}
