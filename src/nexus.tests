fn trees_in(text: Str) -> List<Text> {
  read(text).trees.map(tree => "{text[tree.start.offset()..tree.end]}")
}

// The blocks start on line 2.
pub fn error_in(blocks: Str) -> Text {
  text = "#NEXUS\n{blocks}"
  _ = read(text) catch e { return "{e.line}:{e.column}: {e.message}" }
  "no error"
}

test "a NEXUS file is known by how it starts" {
  expect is_nexus(each("#NEXUS\n", "#nexus[c]", "\u{feff}#Nexus", "\r\n #NEXUS"))
  expect not is_nexus(each("", "#NEXU", "(#NEXUS,A);", "[#NEXUS] A;", "#NEXUé;"))
}

test "trees are found, whatever their names" {
  head =
    each("tree t=", "TREE * t.1-2 [&p=1] = [&R] ", "Tree*t =", "tree'a; = (''b)' =", "utree t=")
  expect trees_in("#nexus Begin Trees; title x;; {head}(A[;],'B;'); tree u = C;EndBlock; [end]")
    == ["(A[;],'B;');", "C;"]
}

test "nothing in a comment, in quotes or in another block is taken for a tree or a block" {
  other = each(
    "tree t = (X,Y);",
    "[end; [begin data;] it's]",
    "text = 'it''s;\nthe end; begin data;';",
    `set font="it's [; the end; begin data;";`,
    "Darwin's notes; setTree '(1,2);';",
    `charset 5'UTR = 1-9; gap=";`,
    "matrix end AC begin AG;",
  )

  text = "#NEXUS begin other; {other}\nend; begin trees; tree t = A; end;"
  expect trees_in(text) == ["A;"] and read(text).dependent_block is none
}

test "broken NEXUS is reported with its place" {
  expect error_in("(A,B);") == "2:1: expected BEGIN"
  expect error_in("begin ;") == "2:7: expected the name of a block"
  expect error_in("begin trees tree t = A; end;") == "2:13: expected a semicolon"
  expect error_in("begin trees; tree t = A;") == "2:25: expected the END of the TREES block"
  expect error_in("begin paup; begin trees;") == "2:13: expected the END of the PAUP block"
  expect error_in("begin trees; tree t = A; end") == "2:29: expected a semicolon"
  expect error_in("begin trees; tree = A; end;") == "2:19: expected the name of a tree"
  expect error_in("begin trees; tree t A; end;") == "2:21: expected an equals sign"
  expect error_in("begin trees; tree t = A; (B); end;") == "2:26: expected a command"
  expect error_in("begin trees; tree t = (A") == "2:25: expected a semicolon, but the file ends"
  expect error_in("begin paup; log 'x; end;") == "2:17: this quote isn't closed"
  expect error_in("begin paup; log [x; end;") == "2:17: this comment isn't closed"
  expect error_in("begin paup; log x") == "2:18: expected a semicolon"
}

test "a file needs a tree, and can't have two TAXA or TREES blocks" {
  expect error_in("begin trees; end;") == "2:18: there's no tree in this file"
  expect error_in("begin trees; end; begin Trees;") == "2:25: this is a second TREES block"
  expect error_in("begin taxa; end; begin taxa;") == "2:24: this is a second TAXA block"
}

// The commands of the TAXA block are on line 3, and those before the tree are on line 5.
pub fn error_with(taxa: Str, translate: Str = "") -> Text {
  error_in("begin taxa;\n{taxa}\nend; begin trees;\n{translate}\ntree t = A; end;")
}

test "each name is known by where it's first declared" {
  taxa = "begin taxa; Dimensions NTax [c] = 3 ; TaxLabels A[c]'B b' C-1; end;"
  trees = "begin trees; Translate 1 B_b, x [c] 'A' ; tree t = A; end;"
  places = ["#NEXUS\n{taxa}\n{trees}", "#NEXUS\n{trees}\n{taxa}"].map(text => {
    read(text).declared.map((name, label) => "{name}@{scan.position(text, label.offset).line}")
  })

  expect places == [["A@2", "B b@2", "C-1@2"], ["B b@2", "A@2", "C-1@3"]]
}

test "declarations that disagree are refused" {
  expect error_with(
    "dimensions ntax={each("1", "3", "x", "", "99999999999999999999")}; taxlabels A B;"
  ) == "3:17: NTAX is wrong, since TAXLABELS has 2 names"
  expect error_with("dimensions ntax=1;") == "3:17: NTAX is wrong, since TAXLABELS has 0 names"
  expect error_with("taxlabels A_b 'A b';") == "3:15: the name 'A b' is in this list twice"
  expect error_with("", "translate 1 A, 2 A;") == "5:18: the name A is in this list twice"
  expect error_with("", "translate 1 A, '1' B;") == "5:16: the key '1' is in this list twice"
  expect error_with("taxlabels A;", "translate 1 A, 2 B;") == "5:18: B isn't in TAXLABELS"
}

test "broken declarations are refused" {
  expect error_with("dimensions nchar=1;") == "3:12: expected NTAX"
  expect error_with("dimensions ntax=1; dimensions ntax=1;") == "3:20: this is a second DIMENSIONS"
  expect error_with("taxlabels A; taxlabels B;") == "3:14: this is a second TAXLABELS"
  expect error_with("taxlabels {each(";", "'';", ", A;")}") == "3:11: expected a name"
  expect error_with("", "translate 1 A,;") == "5:15: expected a key"
  expect error_with("", "translate 1, 2 B;") == "5:12: expected a name"
  expect error_with("", "translate 1 A 2 B;").starts_with("5:15: expected a comma or a semicolon")
  expect error_with("", "translate 1 A; translate 2 B;") == "5:16: this is a second TRANSLATE"
  expect error_with("", "tree s = A; translate 1 A;")
    == "5:13: TRANSLATE has to come before the trees"
}
