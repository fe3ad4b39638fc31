// How a new name is spelled, where a file doesn't declare its names.
import server/scenarios { read_file, run_command }
import ./fixtures { updated }
import ./main { letter_rows, printed, with_files }
import ./species
import ./update

test "a name is the same however it's spelled" {
  expect of_label(each("Pan_paniscus", "'Pan paniscus'", "'Pan_paniscus '")) == "Pan paniscus"
  expect of_label("'Darwin''s finch'") == "Darwin's finch"
}

test "a new label follows the style of the old one" {
  expect to_label("Pan paniscus", "Old_name", :newick) == "Pan_paniscus"
  expect to_label("Pan paniscus", "'Old name'", :newick) == "'Pan paniscus'"
  expect to_label("Darwin's finch (large)", "Old_name", :newick) == "'Darwin''s finch (large)'"
}

test "NEXUS needs quotes for more punctuation than Newick does" {
  for char in "\{}/\\=*\"`+-<>".chars {
    expect to_label("Poa x{char}y", "Old", :nexus) == "'Poa x{char}y'"
    expect to_label("Poa x{char}y", "Old", :newick) == "Poa_x{char}y"
  }

  expect to_label("Poa sp. #2", "Old", :nexus) == "Poa_sp._#2"
  expect to_label("Poa (x)", "Old", :nexus) == "'Poa (x)'"
}

test "each file's format decides which names need quotes" with scenarios {
  before = "#NEXUS\nBEGIN TREES;\nTREE t = ((A1:1,W:1):1,Old:1);\nEND;\n"
  with_files([("t.csv", letter_rows), ("a.nex", before), ("b.nwk", "(Old,B);\n")], () => {
    expect run_command("t.csv a.nex b.nwk") == printed([
      "a.nex:3:11: removed a fork that was left with one child",
      "a.nex:3:12: renamed A1 to A",
      "a.nex:3:17: removed W, which is withdrawn",
      "a.nex:3:24: renamed Old to Poa x-y",
      "b.nwk:1:2: renamed Old to Poa x-y",
      "2 of 2 files changed",
    ])
    expect read_file("a.nex") == "#NEXUS\nBEGIN TREES;\nTREE t = (A:2,'Poa x-y':1);\nEND;\n"
    expect read_file("b.nwk") == "(Poa_x-y,B);\n"
  })
}

test "a tip is renamed in its own style, and a fork isn't" {
  expect updated("(Old_name:1e0 [c],B)A1;") == "(New_name:1e0 [c],B)A1;"
  expect updated("('Old name':1,B);") == "('New name':1,B);"
}

test "a new name in quotes keeps the list's underscores" with scenarios {
  list = "name,status,accepted_name\nBacillus cereus,merged,Bacillus_A cereus\n"
    + "Bacillus_A cereus,accepted,\nEscherichia coli,accepted,\n"
  after = "('Bacillus_A cereus':1,Escherichia_coli:2);\n"
  with_files([("t.csv", list), ("a.nwk", "('Bacillus cereus':1,Escherichia_coli:2);\n")], () => {
    expect run_command("t.csv a.nwk")
      == printed(["a.nwk:1:2: renamed Bacillus cereus to Bacillus_A cereus", "1 of 1 file changed"])
    expect read_file("a.nwk") == after
    expect run_command("t.csv a.nwk") == printed(["0 of 1 file changed"])
    expect read_file("a.nwk") == after
  })
}

test "a name is spelled as in its first row, without the spaces at its ends" with scenarios {
  list = "name,status,accepted_name\nOld_one,merged,Aus B (Bus) cus\n Aus_B (Bus) cus ,accepted,\n"
    + "Aus B (Bus)_cus,accepted,\nOld two,merged,Dus_C eus\nDus_C eus,accepted,\n"
  with_files([("t.csv", list), ("a.nwk", "(Old_one:1,Old_two:1);\n")], () => {
    expect run_command("t.csv a.nwk") == printed([
      "a.nwk:1:2: renamed Old_one to Aus_B (Bus) cus",
      "a.nwk:1:12: renamed Old two to Dus_C eus",
      "1 of 1 file changed",
    ])
    expect read_file("a.nwk") == "('Aus_B (Bus) cus':1,Dus_C_eus:1);\n"
  })
}

// The new name ends up as the first text of its file, and as a tip among others. In quotes, it has
// to be just as the list spells it.
fn expect_a_rename_to_last(name: Str) {
  cell = "\"{name.replace("\"", "\"\"")}\""
  list =
    species.parse("name,status,accepted_name\n{cell},accepted\nOld,merged,{cell}\nGone,withdrawn")
  for text in ["(Old,Gone);", "(Old:1,'Old',Other);"] {
    once = update.apply(list, text).text
    twice = update.apply(list, once)
    expect twice.text == once
    if text.contains("'Old'") { expect once.contains(",'{name.trim().replace("'", "''")}',") }
    expect twice.findings.count(finding => finding.event is :unlisted(_)) == text.count("Other")
  }
}

test "a new name may have any character but a line break" {
  for char in List.filled_by(128, code => Char(u8(code)))
      + "\u{85}\u{a0}\u{2028}\u{feff}🦍".char_list() {
    if char is '\n' | '\r' { continue }
    for name in ["{char}x", "x{char}y", "x{char}", "{char}x{char}", "_{char}x{char}_"] {
      expect_a_rename_to_last(name)
    }
  }
}

test "a name that starts with a byte-order mark keeps it, even at the start of a file" {
  once = updated("(\u{feff}W,W);")
  expect once == " \u{feff}W;"
  expect updated(once) == once
}
