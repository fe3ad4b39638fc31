fn trees_in(text: Str) -> List<Text> {
  read(text).trees.map(tree => "{text[tree.start.offset()..tree.end]}")
}

// The blocks start on line 2.
fn error_in(blocks: Str) -> Text {
  text = "#NEXUS\n{blocks}"
  _ = read(text) catch e { return "{e.line}:{e.column}: {e.message}" }
  "no error"
}

test "a NEXUS file is known by how it starts" {
  expect is_nexus(each("#NEXUS\n", "#nexus[c]", "\u{feff}#Nexus", "\r\n #NEXUS"))
  expect not is_nexus(each("", "#NEXU", "(#NEXUS,A);", "[#NEXUS] A;", "#NEXUé;"))
}

test "trees are found, whatever their names" {
  head =
    each("tree t=", "TREE * t.1-2 [&p=1] = [&R] ", "Tree*t =", "tree'a; = (''b)' =", "utree t=")
  expect trees_in("#nexus Begin Trees; title x;; {head}(A[;],'B;'); tree u = C;EndBlock; [end]")
    == ["(A[;],'B;');", "C;"]
}

test "nothing in a comment, in quotes or in another block is taken for a tree or a block" {
  other = each(
    "tree t = (X,Y);",
    "[end; [begin data;] it's]",
    "text = 'it''s;\nend; begin data;';",
    `set font="it's [; end;";`,
    `charset 5'UTR = 1-9; gap=";`,
    "matrix end AC begin AG;",
  )

  text = "#NEXUS begin other; {other}\nend; begin trees; tree t = A; end;"
  expect trees_in(text) == ["A;"] and read(text).dependent_block is none
}

test "broken NEXUS is reported with its place" {
  expect error_in("(A,B);") == "2:1: expected BEGIN"
  expect error_in("begin ;") == "2:7: expected the name of a block"
  expect error_in("begin trees tree t = A; end;") == "2:13: expected a semicolon"
  expect error_in("begin trees; tree t = A;") == "2:25: expected the END of the TREES block"
  expect error_in("begin paup; begin trees;") == "2:13: expected the END of the PAUP block"
  expect error_in("begin trees; tree t = A; end") == "2:29: expected a semicolon"
  expect error_in("begin trees; tree = A; end;") == "2:19: expected the name of a tree"
  expect error_in("begin trees; tree t A; end;") == "2:21: expected an equals sign"
  expect error_in("begin trees; tree t = A; (B); end;") == "2:26: expected a command"
  expect error_in("begin trees; tree t = (A") == "2:25: expected a semicolon, but the file ends"
  expect error_in("begin paup; log 'x; end;") == "2:17: this quote isn't closed"
  expect error_in("begin paup; log [x; end;") == "2:17: this comment isn't closed"
  expect error_in("begin paup; log x") == "2:18: expected a semicolon"
}

test "a file needs a tree, and can't have two TAXA or TREES blocks" {
  expect error_in("begin trees; end;") == "2:18: there's no tree in this file"
  expect error_in("begin trees; end; begin Trees;") == "2:25: this is a second TREES block"
  expect error_in("begin taxa; end; begin taxa;") == "2:24: this is a second TAXA block"
}
